// The routes for practising before the night, and for looking back at the reports.
import error
import format
import json { Json }
import server/http { Created, Request, SignedIn, Staff }
import server/private_rows { Private }
import server/slots
import server/verbs { Verbs }
import ./access { Viewer }
import ./contest { GameNumber, MatchResult }
import ./explain
import ./practice { FieldNumber, MatchNumber, Opponent, Practice, forager, last_field }
import ./programs { Problem }
import ./reporting { IdleRule, Score }
import ./state { database, practices_kept, Source, State }

pub fn add_routes(edit router: http.Router<Text>) {
  // With a time limit of its own, a practice takes no quick request's slot, and may go on computing
  // on a busy server. This one leaves time for a whole class to send the largest at once.
  router.with(http.Options { time_limit: 5m }, group => group.write("POST /practice", run))

  router.read("GET /practice", list_own)
  router.read("GET /practice/:practice", show_own)
  router.read("GET /students/:student/practice", list_to_teacher)
  router.read("GET /students/:student/practice/:practice", show_to_teacher)
}

// Returns none if the student asks for their saved program and has none.
fn source_of(state: State, viewer: Viewer, opponent: Opponent) -> Source? {
  // The only stored program that a student can play against is their own.
  claim if succeeds and opponent is :saved and result is some(source) {
    state.programs.row(viewer.student()) is some(stored)
      and stored.owner == viewer.student()
      and if viewer.open(stored) returns own { source == own }
  }

  match opponent {
    :forager => forager
    :idle => "always wait"
    :saved => viewer.open(try state.programs.get(viewer.student()))
  }
}

data Wanted is http.Query {
  opponent: Opponent = :forager,
  matches: MatchNumber = 10,
  field: FieldNumber = 1,
}

// The body is the program's text.
fn run(
  caller: SignedIn<Text>,
  request: Request,
  wanted: Wanted,
  body: http.Body,
) -> Created<Report> {
  source = programs.source_in(body)
  if wanted.field + wanted.matches - 1 > last_field {
    fail error.bad_request("the matches would run past field 9,999")
  }

  rival = database.read(request, state => {
    source_of(state, access.as_student(state, caller), wanted.opponent)
  })

  number = in_turn(caller.id, () => {
    save(caller, request, rival.map(other => play(request, [source, other], wanted)))
  })

  saved = database.state()
  Created(report(saved, access.as_student(saved, caller), number))
}

const max_wait = 5s

// Each student has one practice played at a time, so that nobody can take over the server.
fn in_turn(student: Str, work: fn() -> Int fails error.Error) -> Int {
  slots.run_when_free("practice by {student}", () => 1, max_wait, work) else fail error.new(
    429,
    "your other practices are still being played",
    code: "still_practising",
  )
}

// This is done before the write, and in time slices, so that nights and classmates carry on.
fn play(request: Request, sources: [Source; 2], wanted: Wanted) -> Practice {
  request.compute(() => {
    var played = Practice(sources, wanted.opponent, wanted.field)
    for _ in 0..wanted.matches { played = played.after_next_match() }
    played
  })
}

data Numbered is Json { practice: Int }

// The write's response is kept for a day under each idempotency key, so it has only the practice's
// number. Having no opponent is refused inside it, so that a repeat gets that number all the same.
fn save(caller: SignedIn<Text>, request: Request, played: Practice?) -> Int {
  response = database.write(request, caller, (state, tx) => {
    access.require_student(state, tx.user_id)
    row = played
      else fail error.conflict("you have no saved program to play", code: "no_saved_program")
    http.json_of(201, Numbered { practice: keep(edit state, tx.user_id, row) })
  })

  body = response.bytes()?.utf8() else panic("the response is JSON")
  json.try_decode<Numbered>(body)?.practice else panic("the response has the practice's number")
}

// Returns the practice's number. A student's newest is always there, so none is given out twice.
fn keep(edit state: State, student: Str, row: Practice) -> Int {
  number = (state.practices.all().under(student).keys().last()?.1 else 0) + 1
  state.practices.insert((student, number), Private(student, row))
  state.practices.remove((student, number - practices_kept))
  number
}

data Summary is Json {
  practice: Int,
  opponent: Opponent,
  field: Int,
  won: Int,
  drew: Int,
  lost: Int,
  berries: Int,
  opponent_berries: Int,
}

fn summarize(number: Int, row: Practice) -> Summary {
  outcomes = row.matches.map([mine, theirs] => contest.result_for(mine, theirs))
  Summary {
    practice: number,
    opponent: row.opponent,
    field: row.first_field,
    won: outcomes.count(result => result is :won),
    drew: outcomes.count(result => result is :drew),
    lost: outcomes.count(result => result is :lost),
    berries: row.matches.sum([mine, _] => mine.total()),
    opponent_berries: row.matches.sum([_, theirs] => theirs.total()),
  }
}

data MatchView { number: MatchNumber, field: Int, result: MatchResult, score: Score }
MatchView is Json { number as "match" }

fn match_view(row: Practice, number: MatchNumber) -> MatchView {
  [mine, theirs] = row.matches[number - 1]
  MatchView {
    number,
    field: row.field_of(number),
    result: contest.result_for(mine, theirs),
    score: reporting.score_of(mine, theirs),
  }
}

data FirstLoss { match_number: MatchNumber, game: GameNumber, turn: Int, robot: Int, outcome: Text }
FirstLoss is Json { match_number as "match" }

data LostTurns is Json { line: Int, count: Int, first: FirstLoss }

fn lost_turns(row: Practice) -> List<LostTurns> {
  entries = row.losses.map((line, losses) => {
    practice.LostTurn { match_number, game, turn, robot, why } = losses.first
    first = FirstLoss { match_number, game, turn, robot, outcome: explain.lost_turn(why) }
    LostTurns { line, count: losses.count, first }
  })

  entries.sorted_by(entry => entry.line)
}

data Report is Json {
  summary: format.Flat<Summary>,
  source: Text,
  problems: List<Problem>,
  matches: List<MatchView>,
  never_ran: List<IdleRule>,
  lost_turns: List<LostTurns>,
}

fn report(state: State, viewer: Viewer, number: Int) -> Report {
  row = viewer.practice(state, number)
  program = row.program()
  Report {
    summary: format.Flat(summarize(number, row)),
    source: row.sources[0],
    problems: programs.problems_in(program),
    matches: List.filled_by(row.matches.size, at => match_view(row, at + 1)),
    never_ran: reporting.idle_rules(program, row.usage),
    lost_turns: lost_turns(row),
  }
}

fn show_own(caller: SignedIn<Text>, request: Request, practice: Int) -> Report {
  database.read(request, state => report(state, access.as_student(state, caller), practice))
}

fn show_to_teacher(teacher: Staff<Text>, request: Request, student: Str, practice: Int) -> Report {
  database.read(
    request,
    state => report(state, access.as_teacher(state, teacher, student), practice),
  )
}

data Practices is Json { practices: List<Summary> }

fn list(state: State, viewer: Viewer) -> Practices {
  newest_first = state.practices.all().under(viewer.student()).reversed().keys()
  Practices {
    practices: newest_first.map(((_, number)) => summarize(number, viewer.practice(state, number))),
  }
}

fn list_own(caller: SignedIn<Text>, request: Request) -> Practices {
  database.read(request, state => list(state, access.as_student(state, caller)))
}

fn list_to_teacher(teacher: Staff<Text>, request: Request, student: Str) -> Practices {
  database.read(request, state => list(state, access.as_teacher(state, teacher, student)))
}
