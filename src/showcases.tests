import server/scenarios { TestClient, anonymous }
import ./classroom { enroll, enter, id_of, log_in, pick_showcase, with_server }

fn body_of(ids: List<Text>) -> Text { json.object().put("students", ids).finish() }

// The names in the showcase, or none if there isn't one.
fn picked(teacher: TestClient) -> Text? {
  reply = teacher.get("/showcase")
  if reply.status() == 404 { return none }
  "{reply.text_at("students.0.name")} and {reply.text_at("students.1.name")}"
}

fn remove(teacher: TestClient, name: Str) {
  expect teacher.delete("/students/{id_of(teacher, name)}").status() == 204
}

test "a showcase is shown in the order given, and needs no programs" with scenarios {
  with_server(() => {
    (teacher, _, _) = (log_in("teacher"), enroll("ann"), enroll("di"))
    expect picked(teacher) is none

    class = teacher.get("/students")
    expected = "\{\"students\":[{class.json_at("students.1")},{class.json_at("students.0")}]}"
    reply = teacher.put("/showcase", body_of([id_of(teacher, "di"), id_of(teacher, "ann")]))
    expect reply.status() == 200 and reply.body == expected
    expect teacher.get("/showcase").body == expected
  })
}

test "a refusal leaves the showcase as it was" with scenarios {
  with_server(() => {
    (teacher, student, _, _) = (log_in("teacher"), enroll("ann"), enroll("bo"), enroll("cy"))
    (ann, bo, cy) = (id_of(teacher, "ann"), id_of(teacher, "bo"), id_of(teacher, "cy"))
    remove(teacher, "cy")
    pick_showcase(teacher, "ann", "bo")

    not_two: List<List<Text>> = [[], [ann], [ann, bo, cy], [ann, ann], [cy, cy]]
    for ids in not_two {
      expect teacher.put("/showcase", body_of(ids)).status() == 400
    }

    for body in ["", `{}`, `{"students":null}`, `{"students":"ab"}`, `{"students":[1,2]}`] {
      expect teacher.put("/showcase", body).status() == 400
    }

    unknown: List<Text> = [cy, "", "bo", "\u{0}", "x".repeat(60_000)]
    for id in unknown {
      expect teacher.put("/showcase", body_of([ann, id])).status() == 404
      expect teacher.put("/showcase", body_of([id, ann])).status() == 404
    }

    for (caller, status) in [(student, 403), (anonymous(), 401)] {
      expect caller.put("/showcase", body_of([bo, ann])).status() == status
      expect caller.put("/showcase", "").status() == status
      expect caller.get("/showcase").status() == status
      expect caller.delete("/showcase").status() == status
    }

    expect picked(teacher) == "ann and bo"
  })
}

test "removing either student cancels the showcase, and so can the teacher" with scenarios {
  leaver = each("ann", "bo")
  with_server(() => {
    teacher = log_in("teacher")
    for name in ["ann", "bo", "cy"] { _ = enroll(name) }
    pick_showcase(teacher, "ann", "bo")
    remove(teacher, "cy")
    expect picked(teacher) == "ann and bo"

    remove(teacher, leaver)
    expect picked(teacher) is none
    _ = enroll(leaver)
    expect picked(teacher) is none

    pick_showcase(teacher, "ann", "bo")
    for _ in 0..2 { expect teacher.delete("/showcase").status() == 204 }
    expect picked(teacher) is none
  })
}
