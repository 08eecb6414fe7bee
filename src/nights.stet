// Runs the tournament. One change starts a night, by copying the programs and saving the pairs.
// Each match is then played in a change of its own, so a restart carries on where it stopped.
import error
import json { Json }
import random
import zone { Zone }
import server/http { Request, Response, Staff }
import server/jobs
import server/saved_state { Tx }
import server/verbs { Verbs }
import ./access
import ./history { Match, MatchKey, Night }
import ./pairing { Entrant }
import ./standings
import ./state { database, State }

const starting_hour = 2

pub fn add_routes(edit router: http.Router<Text>, local: Zone) {
  router.write("POST /nights", start_extra_night)
  router.background(() => jobs.daily(database, "night", local, start_on_schedule, starting_hour))
  router.background(() => jobs.when_due(database, s => s.matches.times(it => it.due), play_match))
}

fn start_on_schedule(edit state: State, edit tx: Tx) { _ = start_night(edit state, tx.now) }

data Started is Json { night: Int }

fn start_extra_night(teacher: Staff<Text>, request: Request) -> Response {
  database.write(request, teacher, (state, tx) => {
    if state.matches.all_by(it => it.due.index).count() > 0 {
      fail error.conflict("the last night's matches are still being played", code: "still_playing")
    }

    night = start_night(edit state, tx.now)
      else fail error.conflict("a night needs two students with programs", code: "too_few_programs")
    http.json_of(201, Started { night })
  })
}

// Returns the night's number, or none if there's no match to play.
fn start_night(edit state: State, now: Moment) -> Int? {
  var students = state.programs.all().keys()
  if students.size < 2 { return none }

  // Chance breaks ties in the ranking, and not who joined first.
  var rng = random.new(new_seed())
  rng.shuffle(edit students)
  drawn = pairing.pair(students.map(student => entrant(state, student, students)))

  night = state.nights.size() + 1
  state.nights.insert(night, Night { started_at: now, bye: drawn.bye.map(id => students[id]) })
  for (student, program) in state.programs.all().to_list() {
    state.entries.insert((night, student), program)
  }

  for place, (first, second) in drawn.pairs {
    row = Match {
      students: [students[first], students[second]],
      seed: new_seed(),
      progress: :due(now),
    }

    state.matches.insert((night, place), row)
  }

  night
}

fn new_seed() -> Int { Random.below(1 << 62) }

fn entrant(state: State, student: Str, everyone: [Text]) -> Entrant {
  record = standings.record_of(state, student)
  Entrant {
    points: record.points(),
    byes: record.byes,
    is_new: record.matches() == 0,
    meetings: everyone.map(other => state.matches.count_by(it => it.meetings, (student, other))),
  }
}

fn play_match(edit state: State, edit _tx: Tx, key: MatchKey) {
  // What's saved is the score of both games, between the programs that were entered that night.
  claim (old state).matches.row(key) is some(drawn)
    and state.matches.row(key) is some(saved)
    and saved.progress is :played(showings)
    and access.contest_for(old state, key.0, drawn).is_scored_by(showings)

  var row = state.matches.get(key) else panic("a match that's due is there")
  row.progress = :played(access.contest_for(state, key.0, row).play())
  state.matches.put(key, row)
}
