// Joining the class, logging in, and the teacher's list of who is in it.
import error
import json { Json }
import settings
import sha256
import server/account
import server/http { Anyone, NoLimit, Request, Response, SignedIn, Staff }
import server/members
import server/rate
import server/saved_state
import server/verbs { Verbs }
import ./state { database, Student }

pub fn add_routes(edit router: http.Router<Text>) {
  router.write("POST /logout", log_out)
  router.read("GET /students", list_students)
  router.write("DELETE /students/:student", remove_student)

  // These hash a password, so they get a longer time limit.
  router.with(members.slow, group => {
    group.write("POST /join", join)
    group.write("POST /login", log_in)
  })
}

// The code that the teacher hands out.
pub data ClassCode { hash: [u8; 32] }

// This slows down guesses at the class code, and lets a full class join from one address.
type JoinAttempts {}

JoinAttempts is http.Limit {
  rate = rate.Rate { name: "joins", n: 600, per: 1h, burst: 600 }
}

data Join is Json { name: Text, password: account.Password, class_code: Text }
pub data StudentView is Json { id: Text, name: Text }

fn join(_: Anyone<JoinAttempts>, request: Request, form: Join) -> Response {
  // The code comes first, or a 409 would tell a stranger which names are taken.
  expected = settings.Given<ClassCode>.get().hash
  if not sha256.constant_time_eq(sha256.sha256(form.class_code), expected) {
    fail error.forbidden("that isn't the class code", code: "wrong_class_code")
  }

  login = members.Login(form.name, form.password)
  members.sign_up_and_log_in(
    request,
    login,
    database,
    (saved_state.Draft { state, tx }, member) => {
      state.students.insert(tx.user_id, Student { name: member.name })
      http.json_of(201, StudentView { id: member.id, name: member.name })
    },
  )
}

// server/members limits this one itself.
fn log_in(_: Anyone<NoLimit>, request: Request) -> Response {
  members.log_in_by_name(request, database)
}

fn log_out(caller: SignedIn<Text>, request: Request) -> Response {
  members.log_out(request, caller, database)
}

data ClassList is Json { students: List<StudentView> }

fn list_students(_: Staff<Text>, request: Request) -> ClassList {
  database.read(request, state => {
    students = state.students.all().to_list().map(((id, row)) => StudentView { id, name: row.name })
    ClassList { students: students.sorted_by(student => student.name[..]) }
  })
}

fn remove_student(teacher: Staff<Text>, request: Request, student: Str) -> Response {
  database.write(request, teacher, (state, tx) => {
    if not state.students.has(student) { fail error.not_found() }
    members.remove_account(edit tx, student, members.as_staff(teacher), database)
    state.students.remove(student)
    state.programs.remove(student)
    _ = state.practices.remove_range(:under(student))
    if state.showcase is some(picked) and picked.students().has(student) { state.showcase = none }
    http.empty(204)
  })
}
