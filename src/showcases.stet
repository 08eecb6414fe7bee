// The teacher's pick of two students to meet on the next night.
import error
import json { Json }
import server/http { Request, Response, Staff }
import server/verbs { Verbs }
import ./accounts { StudentView }
import ./nights
import ./state { database, Showcase, State }

pub fn add_routes(edit router: http.Router<Text>) {
  claim before http.Router.adds(_, route, _) { route.entry is :staff }

  router.write("PUT /showcase", pick)
  router.write("DELETE /showcase", cancel)
  router.read("GET /showcase", show)
}

data Pick is Json { students: [Text; 2] }
data ShowcaseView is Json { students: List<StudentView>, outlook: Text }

fn view_of(state: State) -> ShowcaseView {
  students = error.found(state.showcase).students().map(id => {
    student = state.students.get(id) else panic("a showcase's students are in the class")
    StudentView { id, name: student.name }
  })

  ShowcaseView { students, outlook: nights.showcase_outlook(state)?.name else "no_program" }
}

fn pick(teacher: Staff<Text>, request: Request, form: Pick) -> Response {
  [one, other] = form.students
  if one == other {
    fail error.bad_request("a showcase needs two different students")
  }

  database.write(request, teacher, (state, _) => {
    if not state.students.has(one) or not state.students.has(other) { fail error.not_found() }
    state.showcase = Showcase(one, other)
    http.json_of(200, view_of(state))
  })
}

fn cancel(teacher: Staff<Text>, request: Request) -> Response {
  database.write(request, teacher, (state, _) => {
    state.showcase = none
    http.empty(204)
  })
}

fn show(_: Staff<Text>, request: Request) -> ShowcaseView {
  database.read(request, state => view_of(state))
}
