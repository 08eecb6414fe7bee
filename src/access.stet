// Who may read whose programs. Handlers look inside a stored program only through this module.
import error
import server/http { SignedIn, Staff }
import server/private_rows { Private, Reader }
import ./contest { Contest }
import ./history { Match }
import ./language { Program }
import ./practice { Practice }
import ./state { Source, State, Submission }

// Leave to see one student's work.
pub check Viewer { reader: Reader }

pub fn require_student(state: State, id: Str) {
  if not state.students.has(id) { fail error.forbidden("only a student can do this") }
}

pub fn as_student(state: State, caller: SignedIn<Text>) -> Viewer {
  claim if succeeds { result.reader.owner == caller.id }

  require_student(state, caller.id)
  Viewer { reader: private_rows.read_as(caller.id) }
}

// The teacher may see the work of anyone in the class.
pub fn as_teacher(state: State, _teacher: Staff<Text>, student: Str) -> Viewer {
  claim if succeeds { result.reader.owner == student }

  if not state.students.has(student) { fail error.not_found() }
  Viewer { reader: private_rows.read_as(student) }
}

pub fn Viewer.student(self) -> Str { @reader.owner }

pub fn Viewer.open(self, stored: Private<Submission>) -> Source {
  claim if succeeds { stored.owner == @reader.owner }

  error.found(stored.read(@reader)?.source)
}

pub fn Viewer.practice(self, state: State, number: Int) -> Practice {
  claim if succeeds {
    state.practices.row((@reader.owner, number)) is some(stored) and stored.owner == @reader.owner
  }

  stored = error.found(state.practices.get((@student(), number)))
  error.found(stored.read(@reader))
}

// Opens both programs of a match, as they were when its night began. It's needed to play or replay
// the match, and package.stet lists the modules that may call it.
pub fn contest_for(state: State, night: Int, row: Match) -> Contest {
  claim result.seed == row.seed
  claim every seat, student in row.students {
    state.entries.row((night, student)) is some(entry)
      and entry.read(private_rows.read_as(student)) is some(submission)
      and state.nights.row(night) is some(drawn)
      and result.programs[seat] == drawn.program(submission.source)
  }

  [first, second] = row.students
  Contest {
    seed: row.seed,
    programs: [entered(state, night, first), entered(state, night, second)],
  }
}

fn entered(state: State, night: Int, student: Str) -> Program {
  entry = state.entries.get((night, student)) else panic("whoever is paired has an entry")
  submission = entry.read(private_rows.read_as(student)) else panic("an entry is its student's")
  drawn = state.nights.get(night) else panic("every match belongs to a night")
  drawn.program(submission.source)
}
