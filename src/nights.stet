// Runs the tournament. One change starts a night, by copying the programs and saving the pairs.
// Each match is then played in a change of its own, so a restart carries on where it stopped.
part proofs/nights

import error
import json { Json }
import random
import zone { Zone }
import server/http { Request, Response, Staff }
import server/jobs
import server/saved_state { Tx }
import server/verbs { Verbs }
import ./access
import ./history { Match, MatchKey, Matches, Night, adds_match, have_met }
import ./language { latest_edition }
import ./pairing { Entrant, Id, Outlook, Pairing }
import ./standings
import ./state { database, State }

const starting_hour = 2

pub fn add_routes(edit router: http.Router<Text>, local: Zone) {
  router.write("POST /nights", start_extra_night)
  router.background(() => jobs.daily(database, "night", local, start_on_schedule, starting_hour))
  router.background(() => jobs.when_due(database, s => s.matches.times(it => it.due), play_match))
}

// If this fails, `jobs.daily` tries it again within a minute.
fn start_on_schedule(edit state: State, edit tx: Tx) { _ = start_night(edit state, tx.now) }

data Started is Json { night: Int }

fn start_extra_night(teacher: Staff<Text>, request: Request) -> Response {
  database.write(request, teacher, (state, tx) => {
    night = start_night(edit state, tx.now)
      else fail error.conflict("a night needs two students with programs", code: "too_few_programs")
    http.json_of(201, Started { night })
  })
}

// Returns the night's number, or none if there's no match to play.
inline fn start_night(edit state: State, now: Moment) -> Int? {
  claim fails == (old state).is_playing()
  claim if succeeds { (result is not none) == ((old state).programs.size() >= 2) }

  // Students are paired by their records, so those have to be complete.
  if state.is_playing() {
    fail error.conflict("the last night's matches are still being played", code: "still_playing")
  }

  var students = state.programs.all().keys()
  if students.size < 2 { return none }

  // Chance breaks ties in the ranking, and not who joined first.
  var rng = random.new(new_seed())
  rng.shuffle(edit students)

  night = state.nights.size() + 1
  draw_night(edit state, night, students, now)
  night
}

fn draw_night(edit state: State, night: Int, students: [Text], now: Moment) {
  proved require are_distinct(students)
  proved require every student: Text {
    students.has(student) == (state.programs.row(student) is not none)
  }

  claim (old state).nights.row(night) is none
    and state.nights.differs_only_at((old state).nights, night)
  claim if (old state).is_valid() { state.is_valid() }

  // Each program is entered, and gets one match or the bye.
  claim if (old state).is_valid() {
    state.nights.row(night) is some(row) and every student: Text {
      if state.programs.row(student) is some(program) {
        state.entries.row((night, student)) == program
          and if state.matches.count_by(it => it.seats, (student, night)) returns count {
            count == if row.bye == student { 0 } else { 1 }
          }
      }
    }
  }

  // No new match repeats a saved one, if these students can be paired so that none does.
  claim if pairing.matching_is_exact() and can_avoid_rematches(old state.matches, students) {
    every key: MatchKey {
      if (old state).matches.row(key) is none and state.matches.row(key) is some(row) {
        not have_met(old state.matches, row.students[0], row.students[1])
      }
    }
  }

  // The showcase is gone if its match was drawn, and otherwise it stays.
  claim if (old state).showcase is some(picked)
      and adds_match(old state.matches, state.matches, picked.students()) {
    state.showcase is none
  } else {
    state.showcase == (old state).showcase
  }

  showcase = showcase_among(state, students)
  drawn = pair_by_history(state, students, showcase)
  if showcase is some((one, other)) and drawn.has_pair(one, other) { state.showcase = none }

  bye = drawn.bye.map(id => students[id])
  state.nights.insert(night, Night { started_at: now, bye, edition: latest_edition })
  enter_programs(edit state, night)
  add_matches(edit state, night, students, drawn.pairs, now)
  proof if (old state).is_valid() { seats_add_up(state.matches, night, students, drawn) }
}

spec fn can_avoid_rematches(matches: Matches, students: [Text]) -> Bool {
  any way: Pairing {
    way.seats_everyone(students.size) and is_fresh(way, matches, students)
  }
}

spec fn is_fresh(way: Pairing, matches: Matches, students: [Text]) -> Bool {
  every pair in way.pairs {
    students.get(pair.0) is some(one)
      and students.get(pair.1) is some(other)
      and not have_met(matches, one, other)
  }
}

// What the next draw would do with the showcase, or none if one of its two has no program in.
pub fn showcase_outlook(state: State) -> Outlook? {
  students = state.programs.all().keys()
  showcase = try showcase_among(state, students)
  entrants = students.map(student => entrant(state, student, students))
  pairing.pair_with_showcase(entrants, showcase).outlook
}

// Returns none unless both of the showcase's students are among these.
fn showcase_among(state: State, students: [Text]) -> (Id, Id)? {
  [one, other] = (try state.showcase).students()
  (try students.find(one), try students.find(other))
}

fn pair_by_history(state: State, students: [Text], showcase: (Id, Id)?) -> Pairing {
  claim result.seats_everyone(students.size)
  claim if pairing.matching_is_exact() and can_avoid_rematches(state.matches, students) {
    is_fresh(result, state.matches, students)
  }

  entrants = students.map(student => entrant(state, student, students))

  prove pairing.histories_agree(entrants)

  if showcase is some(pair) {
    pairing.pair_with_showcase(entrants, pair).pairing
  } else {
    pairing.pair_as_usual(entrants)
  }
}

fn enter_programs(edit state: State, night: Int) {
  claim every student: Text {
    if state.programs.row(student) is some(program) {
      state.entries.row((night, student)) == program
    }
  }

  claim every key: (Int, Text) {
    if (old state).entries.row(key) is some(entry) {
      identical(state.entries.row(key), some(entry))
    }
  }

  for (student, program) in state.programs.all().to_list() {
    state.entries.insert((night, student), program)
  }
}

fn add_matches(edit state: State, night: Int, students: [Text], pairs: [(Id, Id)], now: Moment) {
  claim every place, pair in pairs {
    state.matches.row((night, place)) is some(row)
      and students.get(pair.0) == row.students[0]
      and students.get(pair.1) == row.students[1]
      and row.progress is :due(_)
  }

  claim every key: MatchKey {
    if key.0 == night and 0 <= key.1 < pairs.size {
      (old state).matches.row(key) is none
    } else {
      identical(state.matches.row(key), (old state).matches.row(key))
    }
  }

  for place, (first, second) in pairs {
    row = Match {
      students: [students[first], students[second]],
      seed: new_seed(),
      progress: :due(now),
    }

    state.matches.insert((night, place), row)
  }
}

fn new_seed() -> Int { Random.below(1 << 62) }

fn entrant(state: State, student: Str, everyone: [Text]) -> Entrant {
  claim result.meetings.size == everyone.size
  claim every id, other in everyone {
    (result.meetings[id] > 0) == have_met(state.matches, student, other)
  }

  record = standings.record_of(state, student)

  // Unlike the record, this counts a match that's still being played, as an outlook has to.
  drawn_matches = state.matches.all_by(it => it.seats).under(student).count()
  Entrant {
    points: record.points(),
    nights: record.matches() + record.byes,
    matches_since_bye: matches_since_bye(state, student),
    is_new: drawn_matches == 0,
    meetings: everyone.map(other => times_met(state.matches, student, other)),
  }
}

// This is all of their matches if they've never had a bye, since nights count from 1.
fn matches_since_bye(state: State, student: Str) -> Size {
  last_bye = state.nights.all_with_key(it => it.bye, student).keys().last() else 0
  state.matches.all_by(it => it.seats).under(student).after((student, last_bye)).count()
}

fn times_met(matches: Matches, one: Str, other: Str) -> Size {
  claim (result > 0) == have_met(matches, one, other)

  matches.count_by(it => it.meetings, (one, other))
}

fn play_match(edit state: State, edit _tx: Tx, key: MatchKey) {
  // What's saved is the score of both games, between the programs that were entered that night.
  claim (old state).matches.row(key) is some(drawn)
    and state.matches.row(key) is some(saved)
    and saved.progress is :played(showings)
    and access.contest_for(old state, key.0, drawn).is_scored_by(showings)

  var row = state.matches.get(key) else panic("a match that's due is there")
  if row.progress is :played(_) { panic("a match that's due hasn't been played") }
  row.progress = :played(access.contest_for(state, key.0, row).play())
  state.matches.put(key, row)
}
