// The stored data, and the rules that every change to it follows.
import server/private_rows { Private }
import server/saved_state { Tx }
import server/store
import ./history { Match, MatchIndexes, MatchKey, Night, NightIndexes }
import ./practice { Practice }

pub const teacher_role = 1
pub const max_students = 100   // A night is paired in one change, which has about a second.
pub const practices_kept = 20  // for each student

pub data Student { name: Text }

pub type Source = Text where it.size <= 8_000 and it.lines().size <= 100

pub data Submission { source: Source }

// Two students whom the teacher wants to meet, in the order that they were given.
pub type Showcase { one: Text, other: Text } where one != other

pub Showcase is store.Row
pub Showcase is Equal

pub fn Showcase.new(one: Str, other: Str) -> Showcase { Showcase { one, other } }

// Who they are is only for the teacher to see, so package.stet lists the modules that may ask.
pub fn Showcase.students(self) -> [Text; 2] { [@one, @other] }

pub type State {
  pub students: store.Table<Text, Student> = store.Table(),  // by member id
  pub programs: store.Table<Text, Private<Submission>> = store.Table(),  // by student
  pub nights: store.Table<Int, Night, store.InMemory, NightIndexes> = store.Table(),  // from 1
  pub matches: store.Table<MatchKey, Match, store.InMemory, MatchIndexes> = store.Table(),

  // Each program as it was when a night began, by night and student.
  pub entries: store.Table<(Int, Text), Private<Submission>> = store.Table(),

  // By student, and their own count from 1.
  pub practices: store.Table<(Text, Int), Private<Practice>> = store.Table(),

  pub showcase: Showcase? = none,

  // This tells a start whether the password has changed, since an account's own hash can't be read.
  pub teacher_password_hash: Text? = none,
}

pub State is store.Tables

pub const database = saved_state.Database<State>.new()

pub State is saved_state.Stored {
  keeps_members = true
  keeps_jobs = true

  fn rules(before: State, after: State, edit tx: Tx) {
    // A new table won't compile until it's listed here.
    State {
      students,
      programs,
      nights,
      matches,
      entries,
      practices,
      showcase,
      teacher_password_hash: _,
    } = after

    is_own_seat = students.all_changes(before.students, (id, _, student) => {
      if student is none { tx.role >= teacher_role } else { id == tx.user_id }
    })

    kept_is_own_seat =
      tx.keeps_rule("students enroll themselves, and only the teacher removes them", is_own_seat)
    proved require kept_is_own_seat

    has_room = students.size() <= max_students
    tx.guard_rule("a class has at most 100 students", has_room, message: "The class is full.")

    is_own_program = programs.all_changes(before.programs, (id, _, program) => match program {
      some(stored) => id == tx.user_id and stored.owner == id
      none => id == tx.user_id or not students.has(id)
    })

    kept_is_own_program =
      tx.keeps_rule("only its student changes a program, until they're removed", is_own_program)
    proved require kept_is_own_program

    // A night enters every program, so one that outlived its student would go on playing.
    is_enrolled = programs.all_changes(
      before.programs,
      (id, _, now) => now is none or students.has(id),
    )
      and students.all_changes(
        before.students,
        (id, _, now) => now is not none or not programs.has(id),
      )

    kept_is_enrolled = tx.keeps_rule("only someone in the class has a program", is_enrolled)
    proved require kept_is_enrolled

    is_history_kept = nights.all_old_rows(before.nights, _ => false)
      and entries.all_old_rows(before.entries, _ => false)
      and matches.all_changes(before.matches, (key, was, now) => match was {
        none => not before.nights.has(key.0) and now?.progress is some(:due(_))
        some(row) => is_first_scoring(row, now)
      })

    kept_is_history_kept =
      tx.keeps_rule("a night is drawn once, and a match is scored once", is_history_kept)
    proved require kept_is_history_kept

    is_in_turn = nights.all_changes(before.nights, (_, _, _) => not before.is_playing())
    kept_is_in_turn = tx.keeps_rule("a night waits for every earlier match's score", is_in_turn)
    proved require kept_is_in_turn

    is_everyone_drawn = nights.all_changes(before.nights, (number, _, night) => {
      programs.all().keys().all(student => {
        byes = if night?.bye == student { 1 } else { 0 }
        entries.get((number, student)) == programs.get(student)
          and matches.count_by(it => it.seats, (student, number)) + byes == 1
      })
    })

    tx.guard_rule("each program is entered, and gets one match or the bye", is_everyone_drawn)

    // That rule's proof needs to know that a new night has no matches yet. Only tests skip proofs.
    if not tx.skips_proof {
      proved require if before.is_valid() { after.is_valid() }
      proved require if before.is_valid() { is_everyone_drawn }
    }

    is_own_practice = practices.all_changes(before.practices, (key, was, now) => match now {
      some(stored) => was is none and key.0 == tx.user_id and stored.owner == key.0
      none => not students.has(key.0) or practices.has((key.0, key.1 + practices_kept))
    })

    kept_is_own_practice = tx.keeps_rule(
      "only its student adds a practice, and it stays as it is until they have 20 newer ones",
      is_own_practice,
    )
    proved require kept_is_own_practice

    is_practice_enrolled = practices.all_changes(
      before.practices,
      (key, _, now) => now is none or students.has(key.0),
    )
      and students.all_changes(
        before.students,
        (id, _, now) => now is not none or practices.count_under(id) == 0,
      )

    kept_is_practice_enrolled =
      tx.keeps_rule("only someone in the class has practices", is_practice_enrolled)
    proved require kept_is_practice_enrolled

    is_practice_apart = practices.all_changes(
      before.practices,
      (_, _, now) => now is none or has_same_tournament(before, after),
    )

    kept_is_practice_apart = tx.keeps_rule("practising changes nothing else", is_practice_apart)
    proved require kept_is_practice_apart

    // Starting an extra night doesn't count as the teacher's changing the showcase.
    may_change = tx.role >= teacher_role and nights.all_changes(before.nights, (_, _, _) => false)
    is_showcase_kept = if draws_showcase(before, after) {
      showcase is none
    } else {
      showcase == before.showcase or may_change
    }

    kept_is_showcase_kept = tx.keeps_rule(
      "a showcase ends when its match is drawn, and otherwise only the teacher changes it",
      is_showcase_kept,
    )
    proved require kept_is_showcase_kept

    kept_is_showcase_enrolled = tx.keeps_rule(
      "a showcase's students are in the class",
      after.is_showcase_enrolled() or not before.is_showcase_enrolled(),
    )
    proved require kept_is_showcase_enrolled
  }
}

// Whether a change adds a match between the two students who were waiting for one.
fn draws_showcase(before: State, after: State) -> Bool {
  claim result
    == (before.showcase is some(waiting)
      and history.adds_match(before.matches, after.matches, waiting.students()))

  picked = before.showcase else return false
  meetings = after.matches.all_with_key(it => it.meetings, (picked.one, picked.other))
  meetings.keys().any(key => not before.matches.has(key))
}

fn State.is_showcase_enrolled(self) -> Bool {
  picked = @showcase else return true
  @students.has(picked.one) and @students.has(picked.other)
}

fn has_same_tournament(before: State, after: State) -> Bool {
  State {
    students,
    programs,
    nights,
    matches,
    entries,
    practices: _,
    showcase,
    teacher_password_hash,
  } = after

  students.all_changes(before.students, (_, _, _) => false)
    and programs.all_changes(before.programs, (_, _, _) => false)
    and nights.all_changes(before.nights, (_, _, _) => false)
    and matches.all_changes(before.matches, (_, _, _) => false)
    and entries.all_changes(before.entries, (_, _, _) => false)
    and showcase == before.showcase
    and teacher_password_hash == before.teacher_password_hash
}

pub fn State.is_playing(self) -> Bool {
  claim result == any key: MatchKey { @matches.row(key) is some(row) and row.progress is :due(_) }

  not @matches.all_by(it => it.due.index).keys().is_empty()
}

// Every match belongs to a night, and has both of its programs to be played with.
pub spec fn State.is_valid(self) -> Bool {
  every key: MatchKey {
    if @matches.row(key) is some(row) {
      @nights.row(key.0) is not none
        and @entries.row((key.0, row.students[0])) is not none
        and @entries.row((key.0, row.students[1])) is not none
    }
  }
}

pub proof fn new_state_is_valid() { claim State {}.is_valid() }

fn is_first_scoring(was: Match, now: Match?) -> Bool {
  was.progress is :due(_)
    and now is some(row)
    and row.students == was.students
    and row.seed == was.seed
}
