import tasks
import server/private_rows { Private }
import server/scenarios { TestClient, day, kill, move_clock, start, wait }
import ./classroom {
  enroll, enter, id_of, log_in, play_night, reports_of, rows_of, with_server, with_server_in,
}
import ./contest { Showing }
import ./history { Progress }
import ./samples { gatherer, idler }
import ./state { Showcase, Submission }

// Each row is a name, and then points, wins, draws, losses and byes.
fn table_of(client: TestClient) -> List<Text> {
  columns = ["name", "points", "won", "drew", "lost", "byes"]
  rows_of(client.get("/standings"), "standings")
    .map(row => { columns.map(column => row.text_at(column)).join(" ") })
}

test "a night is played at two in the class's time zone, by those who have a program"
    with scenarios {
  with_server_in("America/New_York", () => {  // It's just after four in the morning there.
    (ann, _, _) = (enter("ann", gatherer), enter("bo", "always fly"), enroll("cy"))
    wait(21h + 50m)
    expect table_of(ann) == ["ann 0 0 0 0 0", "bo 0 0 0 0 0", "cy 0 0 0 0 0"]
    wait(20m)
    expect table_of(ann) == ["ann 2 1 0 0 0", "bo 0 0 0 1 0", "cy 0 0 0 0 0"]
    wait(day)
    expect table_of(ann)[0] == "ann 4 2 0 0 0"
  })
}

test "a server that was down for some nights plays one when it's back" with scenarios {
  with_server(() => {
    (ann, _) = (enter("ann", idler), enter("bo", idler))
    kill()
    move_clock(day * 3)
    start([])
    wait(1m)
    expect table_of(ann) == ["ann 1 0 1 0 0", "bo 1 0 1 0 0"]
  })
}

test "a lone student plays no night, and only the teacher starts an extra one" with scenarios {
  with_server(() => {
    ann = enter("ann", gatherer)
    expect log_in("teacher").post("/nights", "").text_at("error") == "too_few_programs"
    expect ann.post("/nights", "").status() == 403
    wait(day)
    expect table_of(ann) == ["ann 0 0 0 0 0"]
  })
}

test "three students each meet the others and take a bye in three nights" with scenarios {
  with_server(() => {
    (ann, _, _) = (enter("ann", gatherer), enter("bo", "always again"), enter("cy", idler))
    teacher = log_in("teacher")
    for _ in 0..3 { play_night(teacher) }
    expect table_of(ann) == ["ann 5 2 0 0 1", "bo 2 0 1 1 1", "cy 2 0 1 1 1"]
  })
}

test "winners meet winners on the second night, and nobody meets twice" {
  var state = State {}, tx = saved_state.fake_tx("", Moment.epoch())
  for (name, source) in [
    ("ann", gatherer),
    ("bo", samples.wanderer),
    ("cy", ""),
    ("di", gatherer),
  ] {
    state.programs.put(name, Private(name, Submission { source }))
  }

  state.nights.put(1, Night { started_at: tx.now, bye: none })
  for (place, students) in [(0, ["ann", "cy"]), (1, ["bo", "di"])] {
    for name in students {
      state.entries.put((1, name), state.programs.get(name) else panic("it's in"))
    }

    state.matches.put((1, place), Match {
      students: [students[0], students[1]],
      seed: 1,
      progress: :due(tx.now),
    })

    play_match(edit state, edit tx, (1, place))
  }

  expect start_night(edit state, tx.now) == 2
  for place in 0..2 { play_match(edit state, edit tx, (2, place)) }
  expect start_night(edit state, tx.now) == 3
  expect state.matches.get((2, 0))?.students.sorted() == ["ann", "di"]
  for other in ["bo", "cy", "di"] {
    expect state.matches.count_by(it => it.meetings, ("ann", other)) == 1
  }
}

test "whatever fails, a night's matches are each counted once" with scenarios {
  set_time_limit(5m)
  with_server(() => {
    for name in ["ann", "bo", "cy", "di"] { _ = enter(name, idler) }
    teacher = log_in("teacher").with_header("idempotency-key", "tonight")
    simulate(() => {
      _ = teacher.post("/nights", "")
      wait(3s)
    })

    expect teacher.post("/nights", "").int_at("night") == 1
    wait(2m)
    expect table_of(teacher).all(row => row.ends_with(" 1 0 1 0 0"))
  })
}

test "a night starts cleanly while students change their programs" with scenarios {
  set_time_limit(5m)
  with_server(() => {
    (ann, _, cy, teacher) =
      (enter("ann", idler), enter("bo", idler), enter("cy", idler), log_in("teacher"))
    statuses = simulate(only: [], () => tasks.map_index(3, task => match task {
      0 => teacher.post("/nights", "").status()
      1 => ann.put("/program", "always pick", :text).status()
      else => cy.delete("/program").status()
    }))

    wait(3s)
    expect statuses == [201, 200, 204]
    rows = table_of(teacher)
    expect rows.count(row => row.ends_with(" 1 0 1 0 0")) == 2
    expect rows.count(row => row.ends_with(" 1 0 0 0 1"))
      == scenarios.stored_rows("entries").size - 2
  })
}

test "until its match is played, a night has no replay and can't be followed" with scenarios {
  with_server(() => {
    (ann, _, teacher) = (enter("ann", gatherer), enter("bo", idler), log_in("teacher"))
    id = id_of(teacher, "ann")
    replays = ["/results/1/games/1", "/results/1/games/2/turns/1/robots/1"]

    // The teacher asks twice at once, and the match's score takes a while to save.
    scenarios.set_disk_fault(:slow(2s))
    asked = tasks.map_index(2, _ => teacher.post("/nights", "")).sorted_by(reply => reply.status())
    expect asked[0].status() == 201 and is_still_playing(asked[1])

    result = ann.get("/results/1")
    expect result.text_at("result") == "waiting" and result.text_at("opponent") == "bo"
    expect not result.contains("score") and not result.contains("never_ran")
    expect ann.get("/results").json_at("results")
      == `[{"night":1,"result":"waiting","opponent":"bo"}]`
    expect teacher.get("/nights/1").json_at("students.0") == result.body
    expect table_of(ann) == ["ann 0 0 0 0 0", "bo 0 0 0 0 0"]
    for path in replays {
      expect is_still_playing(ann.get(path))
        and is_still_playing(teacher.get("/students/{id}{path}"))
    }

    scenarios.set_disk_fault(:ok)
    wait(1m)
    expect ann.get("/results").int_at("results.size") == 1
    expect ann.get("/results/1").text_at("result") == "won"
    expect replays.all(path => ann.get(path).status() == 200)
    expect teacher.post("/nights", "").int_at("night") == 2
  })
}

fn is_still_playing(reply: scenarios.Reply) -> Bool {
  reply.status() == 409 and reply.text_at("error") == "still_playing"
}

test "a night that was cut short is finished before the next is drawn from its results"
    with scenarios {
  set_time_limit(2m)
  with_server(() => {
    for number in 0..16 {
      _ = enter("student{number.zero_pad(2)}", "if turn > {100 - 5 * number} then wait\n{gatherer}")
    }

    // The server dies just after a night is drawn, and is down until the next is due.
    teacher = log_in("teacher")
    scenarios.set_disk_fault(:slow(2s))
    expect teacher.post("/nights", "").status() == 201
    kill()
    scenarios.set_disk_fault(:ok)
    move_clock(day)
    start([])
    wait(2m)

    // Winners meet winners, apart from one if their number is odd.
    won = reports_of(teacher, 1).filter(row => row.text_at("result") == "won")
    winners = won.map(row => row.text_at("name"))
    next = reports_of(teacher, 2).filter(row => winners.has(row.text_at("name")))
    expect winners.size >= 4 and next.size == winners.size
    expect next.count(row => not winners.has(row.text_at("opponent"))) == winners.size % 2
    expect teacher.get("/nights").int_at("nights.size") == 2
  })
}

test "a night from before editions keeps its reading of a program, and the next has today's" {
  var state = State {}, tx = saved_state.fake_tx("", Moment.epoch())
  state.nights.put(1, Night { started_at: tx.now, bye: none })
  state.matches.put((1, 0), Match { students: ["ann", "bo"], seed: 1, progress: :due(tx.now) })
  for name in ["ann", "bo"] {
    program = Private(name, Submission { source: "\u{a0}\n{gatherer}" })
    state.programs.put(name, program)
    state.entries.put((1, name), program)
  }

  play_match(edit state, edit tx, (1, 0))
  expect start_night(edit state, tx.now) == 2
  play_match(edit state, edit tx, (2, 0))
  for (night, forfeits) in [(1, 600), (2, 0)] {
    expect state.matches.get((night, 0))?.progress is some(:played(showings))
      and showings[0].forfeits == forfeits
  }
}

test "a first match that's still being played counts toward the outlook's bye" {
  var state = State {}
  for name in ["ann", "bo", "cy"] {
    state.programs.put(name, Private(name, Submission { source: idler }))
  }

  // Cy has had a bye since his only match, so Ann's puts her ahead of him.
  now = Moment.epoch()
  drew: Progress = :played([Showing { usage: [] }, Showing { usage: [] }])
  state.matches.put((1, 0), Match { students: ["cy", "zed"], seed: 1, progress: drew })
  state.nights.put(2, Night { started_at: now, bye: "cy" })
  state.matches.put((2, 0), Match {
    students: ["ann", "zed"],
    seed: 1,
    progress: each(drew, Progress.due(now)),
  })

  state.showcase = Showcase("ann", "bo")
  expect showcase_outlook(state) == :bye
}
