import tasks
import server/scenarios { kill, start }
import ./classroom { ask_to_join, enroll, with_server }

test "joining takes the class code, and outlasts a crash" with scenarios {
  with_server(() => {
    expect ask_to_join("bo").status() == 201
    expect ask_to_join("ann").status() == 201
    expect ask_to_join("cy", class_code: "").status() == 403
    expect ask_to_join("ann", class_code: "a guess").status() == 403

    kill()
    start([])
    class = classroom.log_in("teacher").get("/students")
    expect class.int_at("students.size") == 2 and class.text_at("students.0.name") == "ann"
  })
}

test "when two students ask for one name, only one gets it" with scenarios {
  with_server(() => {
    statuses = simulate(only: [], () => tasks.map_index(2, _ => ask_to_join("ann").status()))
    expect statuses.sorted() == [201, 409]
    expect classroom.log_in("teacher").get("/students").int_at("students.size") == 1
  })
}

test "only the teacher removes a student, who is then signed out" with scenarios {
  with_server(() => {
    (teacher, ann) = (classroom.log_in("teacher"), enroll("ann"))
    id = teacher.get("/students").text_at("students.0.id")
    expect ann.delete("/students/{id}").status() == 403
    expect teacher.delete("/students/{id}").status() == 204
    expect teacher.delete("/students/{id}").status() == 404
    expect ann.post("/logout", "").status() == 401
    expect teacher.get("/students").int_at("students.size") == 0
  })
}
