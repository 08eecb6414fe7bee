// The stored data, and the rules that every change to it follows.
import server/private_rows { Private }
import server/saved_state { Tx }
import server/store

pub const teacher_role = 1
pub const max_students = 100  // A night is paired in one change, which has about a second.

pub data Student { name: Text }

pub type Source = Text where it.size <= 8_000 and it.lines().size <= 100

pub data Submission { source: Source }

pub type State {
  pub students: store.Table<Text, Student> = store.Table(),              // by member id
  pub programs: store.Table<Text, Private<Submission>> = store.Table(),  // by student
}

pub State is store.Tables

pub const database = saved_state.Database<State>.new()

pub State is saved_state.Stored {
  keeps_members = true

  fn rules(before: State, after: State, edit tx: Tx) {
    // A new table won't compile until it's listed here.
    State { students, programs } = after

    is_own_seat = students.all_changes(before.students, (id, _, student) => {
      if student is none { tx.role >= teacher_role } else { id == tx.user_id }
    })

    tx.guard_rule("students enroll themselves, and only the teacher removes them", is_own_seat)

    has_room = students.size() <= max_students
    tx.guard_rule("a class has at most 100 students", has_room, message: "The class is full.")

    is_own_program = programs.all_changes(before.programs, (id, _, program) => match program {
      some(stored) => id == tx.user_id and stored.owner == id
      none => id == tx.user_id or not students.has(id)
    })

    tx.guard_rule("only its student changes a program, until they're removed", is_own_program)
  }
}
