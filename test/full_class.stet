// Runs the built server at its largest: a full class, each with about the slowest program that
// fits, a kill in the middle of the night, and a student who keeps sending the largest practice.
//
// Its time limits are for an optimized build, so run it with `--thorough` or `--optimized`.
import exec
import json { Json }
import settings
import tasks
import web

const class_size = 100

data Login is Json { name: Text, password: Text }
data Join is Json { name: Text, password: Text, class_code: Text }
data Session is Json { token: Text }

// Every robot tests every condition, on each of its twenty passes.
const slowest = "if {"a=a and ".repeat(7)}a*b>c/9 then pick\n".repeat(99) + "always again"

fn start() -> exec.Child {
  program = settings.program("PROGRAM") else panic("PROGRAM isn't set")
  options = exec.Start {
    output: :pipe,
    error: :inherit,
    overrides: exec.any_environment(),
    settings: [
      exec.EnvVar { name: "CLASS_CODE", value: "blackberry-jam" },
      exec.EnvVar { name: "TEACHER_NAME", value: "teacher" },
      exec.EnvVar { name: "TEACHER_PASSWORD", value: "a long password" },
    ],
  }

  :started(server) = exec.start(program, options) else panic("the server didn't start")
  if Exec.stream(server, :output)?.next() is none { panic("the server didn't start") }
  server
}

fn client(url: Url, token: Str) -> web.Client {
  web.Client { site: web.site(url), auth: web.bearer_from_secret(copy token, url) }
}

fn join(url: Url, name: Str) -> web.Client {
  form = Join { name, password: "a long password", class_code: "blackberry-jam" }
  client(
    url,
    web.Client { site: web.site(url) }.post_json<Session>("/join", json.encode(form)).token,
  )
}

data Standing { drew: Int }
data Standings is Json { standings: List<Standing> }

fn wait_for_draws(teacher: web.Client, draws: Int) {
  for _ in 0..3_000 {
    if teacher.get_json<Standings>("/standings").standings.all(row => row.drew == draws) { return }
    _ = tasks.sleep(100ms)
  }

  panic("the night didn't end with a draw for each student")
}

fn expect_count(api: web.Client, path: Url, list: Str, count: Int) {
  reply = json.parse(api.get(path).body)
  if reply.at(list).items().count() != count { panic("a reply has the wrong number of {list}") }
}

data Student { id: Text, name: Text, opponent: Text? }
data Students is Json { students: List<Student> }

// Picks the first and the last student by name.
fn pick_showcase(teacher: web.Client) {
  class = teacher.get_json<Students>("/students").students
  ids: List<Text> = [class[0].id, class[class_size - 1].id]
  reply = teacher.request("/showcase", web.Request {
    method: "PUT",
    body: :bytes("application/json", json.object().put("students", ids).finish()),
  })

  if json.parse(reply.body).at("outlook").text() != "meets" { panic("the showcase would wait") }
}

fn expect_showcase_drawn(teacher: web.Client) {
  class = teacher.get_json<Students>("/nights/1").students
  if class[0].opponent != class[class_size - 1].name { panic("the showcase wasn't drawn") }
}

const forager: [u8] = embed "../examples/forager.txt"
const largest: Url = "/practice?opponent=saved&matches=20"

// Returns the reply's status, and how long it took.
fn practise(student: web.Client, path: Url, source: [u8]) -> (u16, Duration) {
  began = Clock.monotonic()
  call = web.Request {
    method: "POST",
    body: :bytes("text/plain", source),
    effect: :once,
    timeout: 60s,
  }

  :response(reply) = student.send(path, call) else panic("a practice got no reply")
  (reply.status, Clock.monotonic() - began)
}

fn expect_practice(student: web.Client, path: Url, source: [u8], limit: Duration) -> Duration {
  (status, took) = practise(student, path, source)
  if status != 201 or took > limit { panic("a practice got {status} after {took}") }
  took
}

// One student keeps 40 of the largest practices waiting, from the start of a night, while a
// classmate sends 30 ordinary ones.
fn crowd_a_night(teacher: web.Client, greedy: web.Client, classmate: web.Client) {
  _ = teacher.post("/nights", :empty)
  until = Clock.monotonic() + 8s
  tasks.each_index(41, task => {
    if task == 0 {
      waits = List.filled_by(30, _ => expect_practice(classmate, "/practice", forager, 2s))
      Console.print("A classmate waited for at most {waits.max() else 0s}.")
      wait_for_draws(teacher, 2)
    } else {
      while Clock.monotonic() < until {
        (status, _) = practise(greedy, largest, slowest)
        if status is not 201 | 429 { panic("a practice that had to wait got {status}") }
      }
    }
  })
}

fn main() {
  url = settings.url("URL") else panic("URL isn't set")
  var server = start()
  login = json.encode(Login { name: "teacher", password: "a long password" })
  teacher =
    client(url, web.Client { site: web.site(url) }.post_json<Session>("/login", login).token)

  students = List.filled_by(class_size, number => join(url, "student{number}"))
  for student in students {
    _ = student.request("/program", web.Request {
      method: "PUT",
      body: :bytes("text/plain", slowest),
    })
  }

  pick_showcase(teacher)
  began = Clock.monotonic()
  _ = teacher.post("/nights", :empty)
  _ = tasks.sleep(500ms)
  _ = exec.stop(server, :kill, 0s)
  server = start()
  wait_for_draws(teacher, 1)
  Console.print("The night took {Clock.monotonic() - began}.")

  expect_count(teacher, "/nights/1", "students", class_size)
  expect_showcase_drawn(teacher)
  expect_count(students[0], "/results/1/games/1", "turns", 100)
  expect_count(students[0], "/results/1/games/2/turns/100/robots/3", "steps", 2_000)

  Console.print("The largest practice took {expect_practice(students[0], largest, slowest, 10s)}.")
  expect_count(students[0], "/practice/1", "matches", 20)
  expect_count(students[0], "/practice/1/matches/20/games/1", "turns", 100)
  expect_count(students[0], "/practice/1/matches/20/games/2/turns/100/robots/3", "steps", 2_000)
  crowd_a_night(teacher, students[0], students[1])
  if exec.stop(server, :term, 10s) is not :exited(0) { panic("the server didn't stop cleanly") }
}
