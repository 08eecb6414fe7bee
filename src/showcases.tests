import random
import tasks
import server/scenarios { TestClient, anonymous, day, kill, start, wait }
import ./classroom {
  enroll, enter, id_of, log_in, pick_showcase, play_night, remove, reports_of, submit, with_server,
  withdraw,
}
import ./samples { gatherer, idler }

fn body_of(ids: List<Text>) -> Text { json.object().put("students", ids).finish() }

// The names in the showcase, or none if there isn't one.
fn picked(teacher: TestClient) -> Text? {
  reply = teacher.get("/showcase")
  if reply.status() == 404 { return none }
  "{reply.text_at("students.0.name")} and {reply.text_at("students.1.name")}"
}

test "a showcase is shown in the order given, and needs no programs" with scenarios {
  with_server(() => {
    (teacher, _, _) = (log_in("teacher"), enroll("ann"), enroll("di"))
    expect picked(teacher) is none

    class = teacher.get("/students")
    students = "{class.json_at("students.1")},{class.json_at("students.0")}"
    expected = "\{\"students\":[{students}],\"outlook\":\"no_program\"}"
    reply = teacher.put("/showcase", body_of([id_of(teacher, "di"), id_of(teacher, "ann")]))
    expect reply.status() == 200 and reply.body == expected
    expect teacher.get("/showcase").body == expected
  })
}

test "a refusal leaves the showcase as it was" with scenarios {
  with_server(() => {
    (teacher, student, _, _) = (log_in("teacher"), enroll("ann"), enroll("bo"), enroll("cy"))
    (ann, bo, cy) = (id_of(teacher, "ann"), id_of(teacher, "bo"), id_of(teacher, "cy"))
    remove(teacher, "cy")
    pick_showcase(teacher, "ann", "bo")

    not_two: List<List<Text>> = [[], [ann], [ann, bo, cy], [ann, ann], [cy, cy]]
    for ids in not_two {
      expect teacher.put("/showcase", body_of(ids)).status() == 400
    }

    for body in ["", `{}`, `{"students":null}`, `{"students":"ab"}`, `{"students":[1,2]}`] {
      expect teacher.put("/showcase", body).status() == 400
    }

    unknown: List<Text> = [cy, "", "bo", "\u{0}", "x".repeat(60_000)]
    for id in unknown {
      expect teacher.put("/showcase", body_of([ann, id])).status() == 404
      expect teacher.put("/showcase", body_of([id, ann])).status() == 404
    }

    for (caller, status) in [(student, 403), (anonymous(), 401)] {
      expect caller.put("/showcase", body_of([bo, ann])).status() == status
      expect caller.put("/showcase", "").status() == status
      expect caller.get("/showcase").status() == status
      expect caller.delete("/showcase").status() == status
    }

    expect picked(teacher) == "ann and bo"
  })
}

test "removing either student cancels the showcase, and so can the teacher" with scenarios {
  leaver = each("ann", "bo")
  with_server(() => {
    teacher = log_in("teacher")
    for name in ["ann", "bo", "cy"] { _ = enroll(name) }
    pick_showcase(teacher, "ann", "bo")
    remove(teacher, "cy")
    expect picked(teacher) == "ann and bo"

    remove(teacher, leaver)
    expect picked(teacher) is none
    _ = enroll(leaver)
    expect picked(teacher) is none

    pick_showcase(teacher, "ann", "bo")
    for _ in 0..2 { expect teacher.delete("/showcase").status() == 204 }
    expect picked(teacher) is none
  })
}

// A night's matches and its bye, in order of name, as in "ann-cy bo".
fn draw_of(teacher: TestClient, night: Int) -> Text {
  reports_of(teacher, night)
    .filter_map(row => {
      name = row.text_at("name")
      if row.text_at("result") == "bye" { return some(name) }
      opponent = row.text_at("opponent")
      if name < opponent { some("{name}-{opponent}") } else { none }
    })
    .join(" ")
}

// Enters these students, and returns their teacher.
fn class_of(names: [Str]) -> TestClient {
  for name in names { _ = enter(name, idler) }
  log_in("teacher")
}

test "the two meet on the next night, in a match that counts" with scenarios {
  is_scheduled = each(false, true)
  with_server(() => {
    (_, teacher) = (enter("ann", gatherer), class_of(["bo", "cy", "di"]))
    pick_showcase(teacher, "di", "ann")
    expect picked(teacher) == "di and ann"

    if is_scheduled { wait(day) } else { play_night(teacher) }
    expect draw_of(teacher, 1) == "ann-di bo-cy" and picked(teacher) is none
    standings = teacher.get("/standings")
    expect standings.text_at("standings.0.name") == "ann"
    expect standings.int_at("standings.0.points") == 2
  })
}

test "the bye and the other pairs are settled among the rest" with scenarios {
  set_time_limit(2m)
  (entering, opponent, expected) =
    each((6, "flo", "ann-flo bo-cy di-ed"), (5, "di", "ann-di bo-cy ed"))
  with_server(() => {
    // Each letter is a night on which they won, drew or lost against Zed.
    records = [("ann", "w"), ("bo", "wd"), ("cy", "d"), ("di", "dl"), ("ed", "dll"), ("flo", "l")]
    (teacher, zed) = (log_in("teacher"), enroll("zed"))
    students = records.map(((name, results)) => {
      student = enroll(name)
      for result in results.bytes {
        submit(student, if result == 'w' { gatherer } else { idler })
        submit(zed, if result == 'l' { gatherer } else { idler })
        play_night(teacher)
      }

      withdraw(student)
      student
    })

    withdraw(zed)
    for student in students[..entering] { submit(student, idler) }
    pick_showcase(teacher, "ann", opponent)
    play_night(teacher)
    expect draw_of(teacher, 11) == expected
  })
}

test "of three students, the one who isn't picked has the bye" with scenarios {
  with_server(() => {
    teacher = class_of(["ann", "bo", "cy"])
    pick_showcase(teacher, "ann", "bo")
    play_night(teacher)
    expect draw_of(teacher, 1) == "ann-bo cy"
  })
}

test "a showcase waits until both have a program in" with scenarios {
  with_server(() => {
    teacher = log_in("teacher")
    (ann, bo, cy, di) = (enroll("ann"), enroll("bo"), enroll("cy"), enroll("di"))
    pick_showcase(teacher, "ann", "cy")
    expect teacher.post("/nights", "").status() == 409

    for student in [ann, bo] { submit(student, idler) }
    play_night(teacher)
    expect draw_of(teacher, 1) == "ann-bo" and picked(teacher) == "ann and cy"

    for student in [cy, di] { submit(student, idler) }
    play_night(teacher)
    expect draw_of(teacher, 2) == "ann-cy bo-di" and picked(teacher) is none
  })
}

test "a showcase waits for as long as it would cause a needless rematch" with scenarios {
  // Only Ann and Bo have met, and either pick would have them meet again.
  (one, other) = each(("ann", "bo"), ("cy", "di"))
  with_server(() => {
    play_night(class_of(["ann", "bo"]))
    teacher = class_of(["cy", "di"])
    pick_showcase(teacher, one, other)
    for night in 2..=3 {
      play_night(teacher)
      expect draw_of(teacher, night) != "ann-bo cy-di" and picked(teacher) == "{one} and {other}"
    }

    play_night(teacher)
    expect draw_of(teacher, 4) == "ann-bo cy-di" and picked(teacher) is none
  })
}

test "a showcase waits while one of the two takes their turn at the bye" with scenarios {
  with_server(() => {
    play_night(class_of(["ann", "zed"]))
    withdraw(log_in("zed"))
    teacher = class_of(["bo", "cy"])
    pick_showcase(teacher, "ann", "bo")
    play_night(teacher)
    expect draw_of(teacher, 2) == "ann bo-cy" and picked(teacher) == "ann and bo"
    play_night(teacher)
    expect draw_of(teacher, 3) == "ann-bo cy" and picked(teacher) is none
  })
}

test "the latest pick outlasts a crash, and so does its being used" with scenarios {
  with_server(() => {
    teacher = class_of(["ann", "bo", "cy", "di"])
    pick_showcase(teacher, "ann", "bo")
    pick_showcase(teacher, "ann", "cy")
    kill()
    start([])
    expect picked(teacher) == "ann and cy"

    play_night(teacher)
    kill()
    start([])
    expect draw_of(teacher, 1) == "ann-cy bo-di" and picked(teacher) is none
  })
}

test "a repeat under an idempotency key doesn't bring back a used showcase" with scenarios {
  with_server(() => {
    teacher = class_of(["ann", "bo"])
    repeating = teacher.with_header("idempotency-key", "lesson")
    pick_showcase(repeating, "ann", "bo")
    play_night(teacher)
    pick_showcase(repeating, "ann", "bo")
    expect picked(teacher) is none
  })
}

test "whatever fails, a showcase is either still waiting or drawn" with scenarios {
  set_time_limit(5m)
  with_server(() => {
    teacher = class_of(["ann", "bo", "cy", "di"])
    pick_showcase(teacher, "ann", "di")
    simulate(() => {
      _ = teacher.post("/nights", "")
      wait(3s)
    })

    if teacher.get("/nights").int_at("nights.size") == 0 {
      expect picked(teacher) == "ann and di"
    } else {
      expect draw_of(teacher, 1) == "ann-di bo-cy" and picked(teacher) is none
    }
  })
}

test "a pick that's made as a night starts is used then, or kept for the next" with scenarios {
  set_time_limit(5m)
  with_server(() => {
    teacher = class_of(["ann", "bo", "cy", "di"])
    pick_showcase(teacher, "ann", "bo")
    body = body_of([id_of(teacher, "ann"), id_of(teacher, "cy")])
    statuses = simulate(only: [], () => tasks.map_index(2, task => match task {
      0 => teacher.post("/nights", "").status()
      else => teacher.put("/showcase", body).status()
    }))

    expect statuses == [201, 200]
    expect (draw_of(teacher, 1) == "ann-cy bo-di" and picked(teacher) is none)
      or (draw_of(teacher, 1) == "ann-bo cy-di" and picked(teacher) == "ann and cy")
  })
}

test "a student who is removed as they're picked is left in no showcase" with scenarios {
  set_time_limit(5m)
  with_server(() => {
    teacher = class_of(["ann", "bo"])
    (ann, bo) = (id_of(teacher, "ann"), id_of(teacher, "bo"))
    statuses = simulate(only: [], () => tasks.map_index(2, task => match task {
      0 => teacher.delete("/students/{bo}").status()
      else => teacher.put("/showcase", body_of([ann, bo])).status()
    }))

    expect statuses is [204, 200 | 404] and picked(teacher) is none
  })
}

test "a student is sent the same whether or not a showcase is waiting" with scenarios {
  with_server(() => {
    (ann, teacher) = (enter("ann", idler), class_of(["bo", "cy"]))
    play_night(teacher)
    paths = ["/showcase", "/standings", "/program", "/results", "/results/1"]
    sent = paths.map(path => ann.get(path).body)
    pick_showcase(teacher, "ann", "bo")
    expect paths.map(path => ann.get(path).body) == sent
  })
}

fn outlook(teacher: TestClient) -> Text { teacher.get("/showcase").text_at("outlook") }

fn outlook_on_picking(teacher: TestClient, one: Str, other: Str) -> Text {
  teacher.put("/showcase", body_of([id_of(teacher, one), id_of(teacher, other)])).text_at("outlook")
}

test "the outlook says that a showcase waits for programs, or to avoid a rematch" with scenarios {
  with_server(() => {
    (teacher, students) = (log_in("teacher"), ["ann", "bo", "cy", "di"].map(name => enroll(name)))
    expect outlook_on_picking(teacher, "ann", "bo") == "no_program"
    for student in students { submit(student, idler) }
    expect outlook(teacher) == "meets"
    play_night(teacher)
    expect draw_of(teacher, 1) == "ann-bo cy-di"

    expect outlook_on_picking(teacher, "ann", "bo") == "rematch"
    for expected in ["rematch", "meets"] {
      play_night(teacher)
      expect outlook(teacher) == expected
    }

    play_night(teacher)
    expect draw_of(teacher, 4) == "ann-bo cy-di"
  })
}

test "the outlook follows who has a program in, and gives the first reason to wait" with scenarios {
  with_server(() => {
    play_night(class_of(["ann", "zed"]))
    withdraw(log_in("zed"))
    teacher = class_of(["bo", "cy"])
    (ann, bo, cy) = (log_in("ann"), log_in("bo"), log_in("cy"))
    expect outlook_on_picking(teacher, "ann", "bo") == "bye"
    withdraw(cy)
    expect outlook(teacher) == "meets"
    for student in [ann, bo] {
      withdraw(student)
      expect outlook(teacher) == "no_program"
    }

    submit(cy, idler)
    play_night(class_of(["di"]))
    for student in [ann, bo] { submit(student, idler) }
    expect outlook(teacher) == "rematch"

    // This would be a rematch, and would give Bo the bye out of turn too.
    withdraw(ann)
    expect outlook_on_picking(teacher, "cy", "di") == "rematch"
  })
}

test "a repeat under an idempotency key gets the first outlook, though it has changed"
    with scenarios {
  with_server(() => {
    teacher = class_of(["ann", "bo", "cy", "di"])
    repeating = teacher.with_header("idempotency-key", "lesson")
    body = body_of([id_of(teacher, "ann"), id_of(teacher, "bo")])
    expect repeating.put("/showcase", body).text_at("outlook") == "meets"

    withdraw(log_in("bo"))
    repeat = repeating.put("/showcase", body)
    expect repeat.status() == 200 and repeat.text_at("outlook") == "meets"
    expect outlook(teacher) == "no_program"
  })
}

test "a showcase is drawn just when its outlook was to meet, even in the middle of the night before" (
  seed: Int,
) with scenarios {
  set_time_limit(2m)
  with_server(() => {
    var rng = random.new(seed), names = List.filled_by(rng.between(3, 7), at => "student{at}")
    (teacher, students) = (log_in("teacher"), names.map(name => enroll(name)))
    for entered in 0..students.size + 2 {
      if students.get(entered) is some(newcomer) {
        submit(newcomer, [idler, gatherer][rng.below(2)])
      }

      if entered == 0 { continue }

      // The pick gets in ahead of some of this night's scores, which take a while to save.
      rng.shuffle(edit names)
      scenarios.set_disk_fault(:slow(2s))
      expect teacher.post("/nights", "").status() == 201
      foreseen = outlook_on_picking(teacher, names[0], names[1])
      scenarios.set_disk_fault(:ok)
      wait(10s)
      expect outlook(teacher) == foreseen

      play_night(teacher)
      is_drawn = draw_of(teacher, 2 * entered).contains(names[..2].sorted().join("-"))
      expect is_drawn == (foreseen == "meets")
    }
  })
}
