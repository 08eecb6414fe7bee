import tasks
import server/scenarios { TestClient, kill, start }
import ./classroom {
  Login, ask_to_join, ask_to_log_in, enroll, enter, id_of, pick_showcase, remove, usual_login,
  with_server,
}
import ./main
import ./samples { idler }

test "joining takes the class code, and outlasts a crash" with scenarios {
  with_server(() => {
    expect ask_to_join("bo").status() == 201
    joined = ask_to_join("ann")
    expect joined.status() == 201
    expect ask_to_join("cy", class_code: "").status() == 403
    expect ask_to_join("ann", class_code: "a guess").status() == 403

    kill()
    start([])
    class = classroom.log_in("teacher").get("/students")
    expect class.int_at("students.size") == 2 and class.text_at("students.0.name") == "ann"
    expect joined.text_at("id") == id_of(classroom.log_in("teacher"), "ann")
  })
}

test "when two students ask for one name, only one gets it" with scenarios {
  with_server(() => {
    statuses = simulate(only: [], () => tasks.map_index(2, _ => ask_to_join("ann").status()))
    expect statuses.sorted() == [201, 409]
    expect classroom.log_in("teacher").get("/students").int_at("students.size") == 1
  })
}

test "only the teacher removes a student, who is then signed out" with scenarios {
  with_server(() => {
    (teacher, ann) = (classroom.log_in("teacher"), enroll("ann"))
    id = id_of(teacher, "ann")
    expect ann.delete("/students/{id}").status() == 403
    expect teacher.delete("/students/{id}").status() == 204
    expect teacher.delete("/students/{id}").status() == 404
    expect ann.post("/logout", "").status() == 401
    expect teacher.get("/students").int_at("students.size") == 0
  })
}

test "logging out ends that token, and not the student's others" with scenarios {
  with_server(() => {
    first = enter("ann", idler)
    second = Login { ..usual_login("ann"), name: "ANN" }.client()
    expect first.post("/logout", "").status() == 204
    expect first.get("/program").status() == 401 and second.get("/program").status() == 200
  })
}

test "a new class code shuts out the old one, and not those who have joined" with scenarios {
  with_server(() => {
    ann = enter("ann", idler)
    kill()
    start(["CLASS_CODE=raspberry-tart"])

    refused = ask_to_join("cy")
    expect refused.status() == 403 and refused.text_at("error") == "wrong_class_code"
    expect ask_to_join("cy", class_code: "raspberry-tart").status() == 201
    expect ann.get("/program").text_at("source") == idler
  })
}

const first_login = usual_login("teacher")

fn Login.status(self) -> Int { ask_to_log_in(@name, @password).status() }

fn restart_as(login: Login) {
  kill()
  start(["TEACHER_NAME={login.name}", "TEACHER_PASSWORD={login.password}"])
}

test "a new name or password for the teacher ends every earlier login and token" with scenarios {
  with_server(() => {
    var earlier: List<(Login, TestClient)> = [(first_login, first_login.client())]
    (teacher, ann, _) = (earlier[0].1, enter("ann", idler), enter("bo", idler))
    pick_showcase(teacher, "ann", "bo")
    showcase = teacher.get("/showcase").body
    restart_as(first_login)
    expect teacher.get("/showcase").body == showcase

    for login in [
      Login { name: "teacher", password: "another long password" },
      Login { name: "tutor", password: "a third long password" },
      Login { name: "teacher", password: "a fourth long password" },
    ] {
      restart_as(login)
      for (was, token) in earlier {
        expect was.status() == 401 and token.get("/students").status() == 401
      }

      earlier.push((login, login.client()))
      expect login.client().get("/showcase").body == showcase
      expect ann.get("/program").text_at("source") == idler
      expect scenarios.count_writes_containing(login.password) == 0
    }
  })
}

test "missing or unusable settings, or a student's name, change no account" with scenarios {
  with_server(() => {
    (ann, teacher) = (enroll("ann"), first_login.client())
    for login in [
      Login { name: "", password: "" },
      Login { name: "teacher", password: "x" },
      Login { name: "tutor", password: "x" },
      Login { name: "ann", password: "another long password" },
    ] {
      restart_as(login)
      expect first_login.status() == 200 and teacher.get("/students").status() == 200
      expect ask_to_log_in("ann", "another long password").status() == 401
      for student in [ann, classroom.log_in("ann")] {
        expect student.get("/students").status() == 403
      }
    }
  })
}

table Name | text: Str              | is_usable: Bool {
  teacher  | "teacher"              | true
  capitals | "TEACHER"              | true
  address  | "tutor@school.example" | true
  ann      | "ann"                  | true
  missing  | ""                     | false
  slashed  | "a/b"                  | false
}

table Password | text: Str                 | is_usable: Bool {
  first        | "teacher password"        | true
  second       | "another long password"   | true
  padded       | " another long password " | true
  missing      | ""                        | false
  common       | "password"                | false
  two_lines    | "another long\npassword"  | false
}

type Step = restart(Name, Password) | join(Name) | remove_newest

// Who should be able to sign in as what. Names are in lower case.
data Accounts {
  login: Login,
  token: TestClient,
  students: List<Text> = [],
  ended_tokens: List<TestClient> = [],
  ever_given: List<Login>,
}

fn Accounts.take_step(edit self, step: Step) {
  match step {
    :restart(name, password) => {
      restart_as(Login { name: name.text, password: password.text })
      given = Login { name: name.text.lower_ascii(), password: password.text }
      is_usable = name.is_usable and password.is_usable and not @students.has(given.name)
      if not given.name.is_empty() and not given.password.is_empty() {
        @ever_given.push_unique(given)
      }

      if is_usable and given != @login {
        @ended_tokens.push(replace(edit @token, given.client()))
        @login = given
      }
    }
    :join(name) => if name.is_usable {
      wanted = name.text.lower_ascii()
      is_free = wanted != @login.name and not @students.has(wanted)
      expect ask_to_join(wanted).status() == if is_free { 201 } else { 409 }
      if is_free { @students.push(wanted) }
    }
    :remove_newest => if @students.pop() is some(name) { remove(@token, name) }
  }
}

fn expect_one_teacher_throughout(steps: [Step]) {
  var model = Accounts {
    login: first_login,
    token: first_login.client(),
    ever_given: [first_login],
  }

  for step in steps {
    model.take_step(step)
    for teacher in [model.token, model.login.client()] {
      expect teacher.get("/students").int_at("students.size") == model.students.size
    }

    for token in model.ended_tokens { expect token.get("/students").status() == 401 }

    students = model.students.map(name => usual_login(name))
    for login in students { expect login.client().get("/students").status() == 403 }
    for login in model.ever_given {
      if login != model.login and not students.has(login) { expect login.status() == 401 }
    }
  }
}

type Steps = List<Step> where it.size <= 8

test "only the latest usable login has a teacher's rights, whatever came before" (steps: Steps)
    with scenarios {
  set_time_limit(2m)
  with_server(() => expect_one_teacher_throughout(steps))
}

test "a login that comes back doesn't bring back its tokens, even by way of a student's name"
    with scenarios {
  with_server(() => expect_one_teacher_throughout([
    :restart(:capitals, :first),
    :restart(:address, :first),
    :restart(:address, :first),
    :join(:teacher),
    :restart(:teacher, :second),
    :remove_newest,
    :restart(:teacher, :first),
    :restart(:teacher, :padded),
    :restart(:teacher, :two_lines),
    :restart(:slashed, :second),
    :restart(:teacher, :first),
  ]))
}

test "a new server refuses an unusable login, but starts with no teacher's name" with scenarios {
  (name, password) = each(("teacher", "x"), ("teacher", ""), ("a/b", "teacher password"), ("", ""))
  scenarios.run(main.main, autostart: false, settings: classroom.usual_settings, () => {
    since = scenarios.checkpoint()
    start(["TEACHER_NAME={name}", "TEACHER_PASSWORD={password}"])
    if name.is_empty() {
      expect ask_to_join("ann").status() == 201
    } else {
      expect since.exit_codes() == [2]
    }
  })
}

test "whatever fails as it starts, a server never runs with the login that it was to replace"
    with scenarios {
  set_time_limit(5m)
  login = Login { name: "tutor", password: "another long password" }
  with_server(() => {
    leaked = first_login.client()
    simulate(() => restart_as(login))
    expect first_login.status() == 401 and leaked.get("/students").status() == 401
    expect login.client().get("/students").status() == 200
  })
}
