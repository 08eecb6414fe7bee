// Each student's program for the coming night.
import error
import json { Json }
import server/http { Request, Response, SignedIn, Staff }
import server/private_rows { Private }
import server/saved_state
import server/verbs { Verbs }
import ./access { Viewer }
import ./language { Program }
import ./parser
import ./state { database, Source, State, Submission }

pub fn add_routes(edit router: http.Router<Text>) {
  router.write("PUT /program", submit)
  router.write("DELETE /program", withdraw)
  router.read("GET /program", show_own)
  router.read("GET /students/:student/program", show_to_teacher)
}

pub data Problem is Json { line: Int, text: Text, message: Text }
data ProgramView is Json { source: Text, rule_count: Int, problems: List<Problem> }

pub fn problems_in(program: Program) -> List<Problem> {
  program.lines.filter_map(line => {
    :unreadable(message) = line.meaning else return none
    Problem { line: line.number, text: line.text, message }
  })
}

fn view_of(source: Str) -> ProgramView {
  program = parser.parse(source)
  problems = problems_in(program)
  ProgramView { source, rule_count: program.lines.size - problems.size, problems }
}

pub fn source_in(body: http.Body) -> Source {
  text = body.bytes.utf8() else fail error.bad_request("a program has to be UTF-8 text")
  source =
    Source.of(text) else fail error.new(413, "a program can have at most 100 lines and 8,000 bytes")
  if parser.parse(source).lines.is_empty() {
    fail error.bad_request(
      "no rules were found; with curl, check the file's name and send it with --data-binary",
      code: "no_rules",
    )
  }

  source
}

// The body is the program's text. One with problems is saved too, and the reply lists them.
fn submit(caller: SignedIn<Text>, request: Request, body: http.Body) -> ProgramView {
  // A body with no rules never replaces a saved program.
  claim before saved_state.Database.write {
    body.bytes.utf8() is some(text) and parser.parse(text).lines.size > 0
  }

  source = source_in(body)

  // The write's own response is kept for a day under each idempotency key, so it's left empty. A
  // repeat has the same body, and so gets the same view.
  _ = database.write(request, caller, (state, tx) => {
    access.require_student(state, tx.user_id)
    state.programs.put(tx.user_id, Private(tx.user_id, Submission { source }))
    http.empty(204)
  })

  view_of(source)
}

// A student with no program sits the nights out.
fn withdraw(caller: SignedIn<Text>, request: Request) -> Response {
  database.write(request, caller, (state, tx) => {
    if not state.programs.has(tx.user_id) { fail error.not_found() }
    state.programs.remove(tx.user_id)
    http.empty(204)
  })
}

fn show_own(caller: SignedIn<Text>, request: Request) -> ProgramView {
  database.read(request, state => show(state, access.as_student(state, caller)))
}

fn show_to_teacher(teacher: Staff<Text>, request: Request, student: Str) -> ProgramView {
  database.read(request, state => show(state, access.as_teacher(state, teacher, student)))
}

fn show(state: State, viewer: Viewer) -> ProgramView {
  view_of(viewer.open(error.found(state.programs.get(viewer.student()))))
}
