// How a night went: for a student, and for the teacher with the rules that never ran.
import error
import format
import json { Json }
import server/http { Request, SignedIn, Staff }
import server/verbs { Verbs }
import ./access { Viewer }
import ./contest
import ./programs { Problem }
import ./reporting { IdleRule, Score }
import ./state { database, State }

pub fn add_routes(edit router: http.Router<Text>) {
  router.read("GET /results", list_own)
  router.read("GET /results/:night", show_own)
  router.read("GET /nights", list_nights)
  router.read("GET /nights/:night", show_night)
}

data Summary is Json { night: Int, result: Text, opponent: Text? = none, score: Score? = none }

// Returns none if the student wasn't entered that night.
fn summarize(state: State, viewer: Viewer, night: Int) -> Summary? {
  if not state.entries.has((night, viewer.student())) { return none }
  (row, seat) = reporting.match_of(state, viewer, night)
    else return Summary { night, result: "bye" }

  opponent = reporting.name_of(state, row.student(seat.other()))
  :played(showings) = row.progress else return Summary { night, result: "waiting", opponent }

  (mine, theirs) = (showings[Int(seat)], showings[Int(seat.other())])
  score = reporting.score_of(mine, theirs)
  Summary { night, result: contest.result_for(mine, theirs).name, opponent, score }
}

// `never_ran` is left out until a match has been played, since no rule has had its chance.
data Report is Json {
  id: Text,
  name: Text,
  summary: format.Flat<Summary>,
  source: Text,
  problems: List<Problem>,
  never_ran: List<IdleRule>?,
}

fn report(state: State, viewer: Viewer, night: Int) -> Report {
  summary = error.found(summarize(state, viewer, night))
  source = viewer.open(error.found(state.entries.get((night, viewer.student()))))
  program = error.found(state.nights.get(night)).program(source)

  var never_ran: List<IdleRule>? = none
  if reporting.match_of(state, viewer, night) is some((row, seat))
      and row.progress is :played(showings) {
    never_ran = reporting.idle_rules(program, showings[Int(seat)].usage)
  }

  Report {
    id: viewer.student(),
    name: reporting.name_of(state, viewer.student()),
    summary: format.Flat(summary),
    source,
    problems: programs.problems_in(program),
    never_ran,
  }
}

type PageSize = Int where 1 <= it <= 200
data Wanted is http.Query { from: Text = "", limit: PageSize = 50 }
data Results is Json { results: List<Summary>, next: Text? }

fn list_own(caller: SignedIn<Text>, request: Request, wanted: Wanted) -> Results {
  database.read(request, state => {
    viewer = access.as_student(state, caller)
    newest_first = state.nights.all().reversed()
    page =
      newest_first.page(wanted.from, wanted.limit, (night, _) => summarize(state, viewer, night))
    Results { results: page.items, next: page.next }
  })
}

fn show_own(caller: SignedIn<Text>, request: Request, night: Int) -> Report {
  database.read(request, state => report(state, access.as_student(state, caller), night))
}

data NightView { night: Int, started_at: Moment, matches: Int }
data Nights is Json { nights: List<NightView>, next: Text? }

fn list_nights(_: Staff<Text>, request: Request, wanted: Wanted) -> Nights {
  database.read(request, state => {
    page = state.nights.all().reversed().page(wanted.from, wanted.limit, (night, row) => {
      NightView { night, started_at: row.started_at, matches: state.matches.count_under(night) }
    })

    Nights { nights: page.items, next: page.next }
  })
}

data NightReport is Json { students: List<Report> }

fn show_night(teacher: Staff<Text>, request: Request, night: Int) -> NightReport {
  database.read(request, state => {
    if not state.nights.has(night) { fail error.not_found() }
    entered = state.students.all().keys().filter(student => state.entries.has((night, student)))
    reports =
      entered.map(student => report(state, access.as_teacher(state, teacher, student), night))
    NightReport { students: reports.sorted_by(each => each.name[..]) }
  })
}
