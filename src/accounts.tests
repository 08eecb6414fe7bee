import tasks
import server/scenarios { TestClient, kill, start }
import ./classroom { ask_to_join, ask_to_log_in, enroll, enter, pick_showcase, with_server }
import ./samples { idler }

test "joining takes the class code, and outlasts a crash" with scenarios {
  with_server(() => {
    expect ask_to_join("bo").status() == 201
    expect ask_to_join("ann").status() == 201
    expect ask_to_join("cy", class_code: "").status() == 403
    expect ask_to_join("ann", class_code: "a guess").status() == 403

    kill()
    start([])
    class = classroom.log_in("teacher").get("/students")
    expect class.int_at("students.size") == 2 and class.text_at("students.0.name") == "ann"
  })
}

test "when two students ask for one name, only one gets it" with scenarios {
  with_server(() => {
    statuses = simulate(only: [], () => tasks.map_index(2, _ => ask_to_join("ann").status()))
    expect statuses.sorted() == [201, 409]
    expect classroom.log_in("teacher").get("/students").int_at("students.size") == 1
  })
}

test "only the teacher removes a student, who is then signed out" with scenarios {
  with_server(() => {
    (teacher, ann) = (classroom.log_in("teacher"), enroll("ann"))
    id = teacher.get("/students").text_at("students.0.id")
    expect ann.delete("/students/{id}").status() == 403
    expect teacher.delete("/students/{id}").status() == 204
    expect teacher.delete("/students/{id}").status() == 404
    expect ann.post("/logout", "").status() == 401
    expect teacher.get("/students").int_at("students.size") == 0
  })
}

data Login { name: Text, password: Text }

const first_login = Login { name: "teacher", password: "teacher password" }

fn Login.status(self) -> Int { ask_to_log_in(@name, @password).status() }

fn Login.token(self) -> TestClient {
  scenarios.as_user(@name).with_login(ask_to_log_in(@name, @password))
}

fn restart_as(login: Login) {
  kill()
  start(["TEACHER_NAME={login.name}", "TEACHER_PASSWORD={login.password}"])
}

test "a new name or password for the teacher ends every earlier login and token" with scenarios {
  with_server(() => {
    var earlier: List<(Login, TestClient)> = [(first_login, first_login.token())]
    (teacher, ann, _) = (earlier[0].1, enter("ann", idler), enter("bo", idler))
    pick_showcase(teacher, "ann", "bo")
    showcase = teacher.get("/showcase").body
    restart_as(first_login)
    expect teacher.get("/showcase").body == showcase

    for login in [
      Login { name: "teacher", password: "another long password" },
      Login { name: "tutor", password: "a third long password" },
      Login { name: "teacher", password: "a fourth long password" },
    ] {
      restart_as(login)
      for (was, token) in earlier {
        expect was.status() == 401 and token.get("/students").status() == 401
      }

      earlier.push((login, login.token()))
      expect login.token().get("/showcase").body == showcase
      expect ann.get("/program").text_at("source") == idler
      expect scenarios.count_writes_containing(login.password) == 0
    }
  })
}

test "missing or unusable settings, or a student's name, change no account" with scenarios {
  with_server(() => {
    (ann, teacher) = (enroll("ann"), first_login.token())
    for login in [
      Login { name: "", password: "" },
      Login { name: "teacher", password: "x" },
      Login { name: "tutor", password: "x" },
      Login { name: "ann", password: "another long password" },
    ] {
      restart_as(login)
      expect first_login.status() == 200 and teacher.get("/students").status() == 200
      expect ask_to_log_in("ann", "another long password").status() == 401
      for student in [ann, classroom.log_in("ann")] {
        expect student.get("/students").status() == 403
      }
    }
  })
}
