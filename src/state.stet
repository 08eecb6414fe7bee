// The stored data, and the rules that every change to it follows.
part state_rules

import server/private_rows { Private }
import server/saved_state { Tx }
import server/store
import ./history { Match, MatchIndexes, MatchKey, Night, NightIndexes }
import ./practice { Practice }

pub const teacher_role = 1
pub const max_students = 100   // A night is paired in one change, which has about a second.
pub const practices_kept = 20  // for each student

pub data Student { name: Text }

pub type Source = Text where it.size <= 8_000 and it.lines().size <= 100

pub data Submission { source: Source }

// Two students whom the teacher wants to meet, in the order that they were given.
pub type Showcase { one: Text, other: Text } where one != other

pub Showcase is store.Row
pub Showcase is Equal

pub fn Showcase.new(one: Str, other: Str) -> Showcase { Showcase { one, other } }

// Who they are is only for the teacher to see, so package.stet lists the modules that may ask.
pub fn Showcase.students(self) -> [Text; 2] { [@one, @other] }

pub type State {
  pub students: store.Table<Text, Student> = store.Table(),  // by member id
  pub programs: store.Table<Text, Private<Submission>> = store.Table(),  // by student
  pub nights: store.Table<Int, Night, store.InMemory, NightIndexes> = store.Table(),  // from 1
  pub matches: store.Table<MatchKey, Match, store.InMemory, MatchIndexes> = store.Table(),

  // Each program as it was when a night began, by night and student.
  pub entries: store.Table<(Int, Text), Private<Submission>> = store.Table(),

  // By student, and their own count from 1.
  pub practices: store.Table<(Text, Int), Private<Practice>> = store.Table(),

  pub showcase: Showcase? = none,

  // This tells a start whether the password has changed. teacher.stet says why it's needed.
  pub teacher_password_hash: Text? = none,
}

pub State is store.Tables

pub const database = saved_state.Database<State>.new()

pub State is saved_state.Stored {
  keeps_members = true
  keeps_jobs = true

  // The rules are in state_rules.stet.
  fn rules(before: State, after: State, edit tx: Tx) {
    // A new table won't compile until it's listed here, as a reminder to give it rules.
    State {
      students: _,
      programs: _,
      nights: _,
      matches: _,
      entries: _,
      practices: _,
      showcase: _,
      teacher_password_hash: _,
    } = after

    student_rules(before, after, edit tx)
    program_rules(before, after, edit tx)
    night_rules(before, after, edit tx)
    practice_rules(before, after, edit tx)
    showcase_rules(before, after, edit tx)

    // Only tests skip proofs. This line has to be here, since a function passes its helpers' proofs
    // on to each route and job only if it has a `proved require` of its own.
    if not tx.skips_proof {
      proved require if before.is_valid() { after.is_valid() }
    }
  }
}

pub fn State.is_playing(self) -> Bool {
  claim result == any key: MatchKey { @matches.row(key) is some(row) and row.progress is :due(_) }

  not @matches.all_by(it => it.due.index).keys().is_empty()
}

// Every match belongs to a night, and has both of its programs to be played with.
pub spec fn State.is_valid(self) -> Bool {
  every key: MatchKey {
    if @matches.row(key) is some(row) {
      @nights.row(key.0) is not none
        and @entries.row((key.0, row.students[0])) is not none
        and @entries.row((key.0, row.students[1])) is not none
    }
  }
}

pub proof fn new_state_is_valid() { claim State {}.is_valid() }
