// Helpers for the scenes, which run the real server on a simulated network, disk and clock.
import json
import server/scenarios { Reply, TestClient, anonymous, as_user }
import ./main

pub fn with_server(scene: fn()) { with_server_in("UTC", scene) }

pub const usual_settings: List<Text> = [
  "CLASS_CODE=blackberry-jam",
  "TEACHER_NAME=teacher",
  "TEACHER_PASSWORD=teacher password",
]

pub fn with_server_in(time_zone: Str, scene: fn()) {
  settings: List<Text> = usual_settings + ["TIME_ZONE={time_zone}"]
  scenarios.run(main.main, settings: settings, scene)
}

pub fn ask_to_join(name: Str, class_code: Str = "blackberry-jam") -> Reply {
  form = json.object().put("name", name).put("password", usual_login(name).password)
  anonymous().post("/join", form.put("class_code", class_code).finish())
}

pub fn enroll(name: Str) -> TestClient { as_user(name).with_login(ask_to_join(name)) }

pub fn ask_to_log_in(name: Str, password: Str) -> Reply {
  anonymous().post("/login", json.object().put("name", name).put("password", password).finish())
}

pub data Login { name: Text, password: Text }

// The login of the usual teacher, or of a student who joined by `ask_to_join`.
pub fn usual_login(name: Str) -> Login { Login { name, password: "{name} password" } }

pub fn Login.client(self) -> TestClient {
  as_user(@name).with_login(ask_to_log_in(@name, @password))
}

pub fn log_in(name: Str) -> TestClient { usual_login(name).client() }

pub fn enter(name: Str, source: Str) -> TestClient {
  student = enroll(name)
  submit(student, source)
  student
}

pub fn submit(student: TestClient, source: Str) {
  expect student.put("/program", source, :text).status() == 200
}

pub fn withdraw(student: TestClient) { expect student.delete("/program").status() == 204 }

pub fn practise(student: TestClient, source: Str, query: Str = "") -> Reply {
  student.post(if query.is_empty() { "/practice" } else { "/practice?{query}" }, source, :text)
}

// Has the teacher start a night, and waits for its matches.
pub fn play_night(teacher: TestClient) {
  expect teacher.post("/nights", "").status() == 201
  scenarios.wait(3s)
}

// The rows of a list in a reply, each of which can be read as a reply is.
pub fn rows_of(reply: Reply, list: Str) -> List<Reply> {
  List.filled_by(reply.int_at("{list}.size"), at => {
    Reply { end: reply.end, body: reply.json_at("{list}.{at}") }
  })
}

pub fn id_of(teacher: TestClient, name: Str) -> Text {
  class = rows_of(teacher.get("/students"), "students")
  found = class.first_where(row => row.text_at("name") == name) else panic("no such student")
  found.text_at("id")
}

// The teacher's report on each student who was entered that night, in order of name.
pub fn reports_of(teacher: TestClient, night: Int) -> List<Reply> {
  rows_of(teacher.get("/nights/{night}"), "students")
}

pub fn remove(teacher: TestClient, name: Str) {
  expect teacher.delete("/students/{id_of(teacher, name)}").status() == 204
}

pub fn pick_showcase(teacher: TestClient, one: Str, other: Str) {
  ids: List<Text> = [id_of(teacher, one), id_of(teacher, other)]
  expect teacher.put("/showcase", json.object().put("students", ids).finish()).status() == 200
}
