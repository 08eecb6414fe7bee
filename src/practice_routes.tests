import tasks
import server/scenarios { Reply, TestClient, kill, start, wait }
import ./classroom {
  enroll, enter, id_of, log_in, play_night, practise, submit, with_server, withdraw,
}
import ./samples { idler }

const a_replay = "/matches/1/games/2"
const a_decision = "/matches/1/games/2/turns/9/robots/3"

fn report_in(reply: Reply) -> Report { json.decode<Report>(reply.body) }

test "the forager draws with itself on fields 1 to 10, and isn't saved" with scenarios {
  with_server(() => {
    ann = enroll("ann")
    reply = practise(ann, forager)
    expect reply.status() == 201 and reply.text_at("opponent") == "forager"
    expect ["practice", "field", "won", "drew", "lost"].map(name => reply.int_at(name))
      == [1, 1, 0, 10, 0]
    expect reply.text_at("source") == forager and reply.int_at("matches.size") == 10

    for at, played in report_in(reply).matches {
      expect reply.int_at("matches.{at}.match") == at + 1 and played.field == at + 1
      expect reply.text_at("matches.{at}.result") == "drew"
      expect played.score.opponent_berries.reversed() == played.score.berries[..]
    }

    expect reply.int_at("berries") > 0 and ann.get("/practice/1").body == reply.body
    expect ann.get("/program").status() == 404 and ann.get("/results").json_at("results") == "[]"
  })
}

const clumsy = """
  if turn > 90 and robot = 2 then mark 10, wait
  if turn = 5 and robot = 3 then move toward rival
  if carrying = 3 then drop
  always wait
  always pick
  """

test "a report has the lost turns in line order, and the rules that never ran" with scenarios {
  with_server(() => {
    reply = practise(enroll("ann"), clumsy, "opponent=idle&matches=3")
    told = report_in(reply)
    expect reply.int_at("drew") == 3 and reply.int_at("berries") == 0
    expect told.matches.map(played => played.score.forfeited_turns) == [22, 22, 22]
    expect told.lost_turns.map(lost => (lost.line, lost.count)) == [(1, 60), (2, 6)]
    expect reply.json_at("lost_turns.0.first")
      .starts_with(`{"match":1,"game":1,"turn":91,"robot":2,`)
    expect reply.json_at("lost_turns.1.first")
      == `{"match":1,"game":1,"turn":5,"robot":3,`
        + `"outcome":"Lost this turn, because it saw no rival to move toward."}`
    expect told.never_ran.map(rule => (rule.line, rule.why))
      == [(3, :never_true), (5, :never_reached)]
  })
}

test "problems, rules and lost turns are those of the program that was sent" with scenarios {
  faulty = "if robot = 1 then again\nif see berries then pick\nalways wait"
  with_server(() => {
    ann = enroll("ann")
    told = report_in(practise(ann, faulty, "opponent=idle&matches=1"))
    expect told.problems.map(problem => problem.line) == [2]
    expect told.lost_turns.map(lost => (lost.line, lost.count)) == [(1, 200), (2, 400)]
    expect told.lost_turns.map(lost => (lost.first.game, lost.first.turn, lost.first.robot))
      == [(1, 1, 1), (1, 1, 2)]

    submit(ann, faulty)
    reply = practise(ann, "always wait", "opponent=saved")
    for part in ["problems", "lost_turns", "never_ran"] { expect reply.json_at(part) == "[]" }
  })
}

test "a decision stops at the rule whose condition divides by zero" with scenarios {
  with_server(() => {
    ann = enroll("ann")
    expect practise(ann, "if 6 / a > 1 then pick\nalways wait", "opponent=idle").status() == 201
    told = ann.get("/practice/1/matches/1/games/1/turns/1/robots/1")
    expect told.int_at("steps.size") == 1 and told.int_at("steps.0.line") == 1
    expect told.text_at("steps.0.verdict") == "One of its conditions couldn't be worked out."
    expect told.text_at("outcome") == "Lost this turn, because it divided by zero."
  })
}

test "what isn't allowed is refused, and takes no number" with scenarios {
  with_server(() => {
    (ann, _) = (enroll("ann"), enter("bo", forager))
    for query in [
      "matches=0", "matches=21", "field=0", "field=9999&matches=2", "field=9991", "opponent=bo",
      "field=10000&matches=1", "field=-1", "matches=1.5", "matches=two", "opponent=Idle",
      "matches=", "field=", "opponent=", "matches=1&matches=2", "field=9223372036854775807",
    ] {
      expect (query, practise(ann, forager, query).status()) == (query, 400)
    }

    expect ann.call_with_bytes("POST", "/practice", [0xff]).status() == 400
    expect practise(ann, "#".repeat(8_001)).status() == 413
    expect practise(ann, "always wait\n".repeat(101)).status() == 413
    expect practise(ann, forager, "opponent=saved").status() == 409
    expect practise(log_in("teacher"), forager).status() == 403

    expect practise(ann, forager, "field=9999&matches=1").int_at("practice") == 1
    expect practise(ann, idler, "field=9990").int_at("matches.9.field") == 9_999
  })
}

test "a name that the query doesn't know is ignored" with scenarios {
  with_server(() => {
    reply = practise(enter("ann", forager), "always wait", "oponent=saved&match=3")
    expect reply.status() == 201 and reply.text_at("opponent") == "forager"
    expect reply.int_at("matches.size") == 10
  })
}

test "a repeat gets the first report and takes no number, and little is kept for it"
    with scenarios {
  (source, query) = ("\u{1}".repeat(8_000), "opponent=saved&matches=1")
  with_server(() => {
    ann = enter("ann", forager)
    keyed = ann.with_header("idempotency-key", "first try")
    first = practise(keyed, source, query)
    withdraw(ann)
    expect practise(ann, idler, "matches=1").int_at("practice") == 2

    again = practise(keyed, source, query)
    expect again.status() == 201 and again.body == first.body
    expect practise(keyed, idler, query).text_at("error") == "key_reused"
    expect practise(ann, idler, "matches=1").int_at("practice") == 3
    expect scenarios.stored_rows("kit_keys_used").sum(row => row.value.size) < 1_000
  })
}

fn numbers_in(reply: Reply) -> List<Int> {
  json.decode<Practices>(reply.body).practices.map(summary => summary.practice)
}

test "the list has each practice's totals, newest first" with scenarios {
  with_server(() => {
    ann = enroll("ann")
    expect ann.get("/practice").body == `{"practices":[]}`

    _ = practise(ann, idler, "opponent=idle&matches=2&field=5")
    scores = report_in(practise(ann, samples.gatherer, "matches=8")).matches.map(each => each.score)
    mine = scores.map(score => score.berries.sum())
    theirs = scores.map(score => score.opponent_berries.sum())
    margins = List.filled_by(8, at => mine[at] - theirs[at])
    expect margins.any(margin => margin > 0) and margins.any(margin => margin < 0)

    listed = ann.get("/practice")
    expect listed.int_at("practices.size") == 2
    expect listed.json_at("practices.0") == json.encode(Summary {
      practice: 2,
      opponent: :forager,
      field: 1,
      won: margins.count(margin => margin > 0),
      drew: margins.count(margin => margin == 0),
      lost: margins.count(margin => margin < 0),
      berries: mine.sum(),
      opponent_berries: theirs.sum(),
    })

    expect listed.json_at("practices.1")
      == `{"practice":1,"opponent":"idle","field":5,`
        + `"won":0,"drew":2,"lost":0,"berries":0,"opponent_berries":0}`
  })
}

test "each student's newest 20 are kept through a power cut, and no number is reused"
    with scenarios {
  with_server(() => {
    (ann, bo) = (enroll("ann"), enroll("bo"))
    for _ in 0..2 { _ = practise(bo, idler, "matches=1") }
    for number in 1..=22 {
      expect practise(ann, idler, "matches=1").int_at("practice") == number
    }

    scenarios.power_loss()
    start([])

    expect numbers_in(ann.get("/practice")) == List.filled_by(20, at => 22 - at)
    expect ann.get("/practice/3").status() == 200 and numbers_in(bo.get("/practice")) == [2, 1]
    for gone in ["0", "2", "23", "-1", "x", "2{a_replay}", "2{a_decision}"] {
      expect ann.get("/practice/{gone}").status() == 404
    }

    expect practise(ann, idler, "matches=1").int_at("practice") == 23
    expect scenarios.stored_rows("practices").size == 22
  })
}

test "only its student and the teacher see a practice, until the student is removed"
    with scenarios {
  with_server(() => {
    (ann, bo, cy, teacher) = (enroll("ann"), enroll("bo"), enroll("cy"), log_in("teacher"))
    hers = "/students/{id_of(teacher, "ann")}"
    for student in [ann, cy] { _ = practise(student, forager, "matches=1") }

    paths: List<Text> = [
      "/practice",
      "/practice/1",
      "/practice/1{a_replay}",
      "/practice/1{a_decision}",
    ]
    expect paths[1..].all(path => bo.get(path).status() == 404)
    expect numbers_in(bo.get("/practice")) == []
    for path in paths {
      expect ann.get(path).status() == 200
      expect teacher.get("{hers}{path}").body == ann.get(path).body
      expect bo.get("{hers}{path}").status() == 403 and teacher.get(path).status() == 403
    }

    _ = practise(ann, forager, "matches=1")
    expect teacher.delete(hers).status() == 204
    for path in paths { expect teacher.get("{hers}{path}").status() == 404 }
    expect scenarios.stored_rows("practices").size == 1 and numbers_in(cy.get("/practice")) == [1]

    back = enroll("ann")
    expect numbers_in(back.get("/practice")) == []
    expect practise(back, forager, "matches=1").int_at("practice") == 1
  })
}

// Both replays of a match, and some decisions from each.
fn games_of(student: TestClient, number: Int, place: Int) -> List<Text> {
  [1, 2].flat_map(game => {
    ["", "/turns/1/robots/1", "/turns/47/robots/2", "/turns/100/robots/3"].map(part => {
      reply = student.get("/practice/{number}/matches/{place}/games/{game}{part}")
      expect reply.status() == 200
      copy reply.body
    })
  })
}

test "a field's number gives everyone the same games, even after a restart" with scenarios {
  with_server(() => {
    (ann, bo) = (enroll("ann"), enroll("bo"))
    hers = practise(ann, forager, "opponent=idle&field=7&matches=3")
    her_games = games_of(ann, 1, 2)
    expect her_games != games_of(ann, 1, 1)
    kill()
    start([])

    his = practise(bo, forager, "opponent=idle&field=8&matches=1")
    expect his.json_at("matches.0.score") == hers.json_at("matches.1.score")
    expect games_of(bo, 1, 1) == her_games

    _ = practise(bo, "always wait", "field=8&matches=1")
    for game in 1..=2 {
      before = bo.get("/practice/1/matches/1/games/{game}")
      after = bo.get("/practice/2/matches/1/games/{game}")
      expect after.json_at("start") == before.json_at("start")
      expect before.text_at("opponent") == "idle" and after.text_at("opponent") == "forager"
    }

    for path in [
      "0/games/1", "4/games/1", "21/games/1", "1/games/3", "1/games/1/turns/101/robots/1",
      "1/games/1/turns/1/robots/4",
    ] {
      expect ann.get("/practice/1/matches/{path}").status() == 404
    }
  })
}

test "a practice against the saved program stays as it was, whatever is saved later"
    with scenarios {
  with_server(() => {
    ann = enter("ann", forager)
    reply = practise(ann, "always wait", "opponent=saved&matches=2")
    expect reply.int_at("lost") == 2 and ann.get("/program").text_at("source") == forager
    expect ann.get("/practice/1{a_replay}").text_at("opponent") == "saved"
    games = [games_of(ann, 1, 1), games_of(ann, 1, 2)]

    submit(ann, "always wait")
    expect practise(ann, "always wait", "opponent=saved&matches=2").int_at("drew") == 2
    withdraw(ann)
    kill()
    start([])

    expect ann.get("/practice/1").body == reply.body
    expect [games_of(ann, 1, 1), games_of(ann, 1, 2)] == games
    expect practise(ann, "always wait", "opponent=saved").status() == 409
  })
}

// The parts of a replay that a report is made from.
data SeenMove { robot: Int, fired: List<Int>, line: Int?, outcome: Text }
data SeenTurn { turn: Int, robots: List<SeenMove>, berries: Int, opponent_berries: Int }
data SeenGame is Json { turns: List<SeenTurn> }

fn is_lost(move: SeenMove) -> Bool { move.outcome.starts_with("Lost this turn") }

test "a report says just what can be counted from its replays" (
  mine: List<(u8, u8)>,
  theirs: List<(u8, u8)>,
  field: u8,
) with scenarios {
  source = samples.mixed_up(mine)
  with_server(() => {
    ann = enter("ann", samples.mixed_up(theirs))
    told = report_in(practise(ann, source, "opponent=saved&matches=2&field={Int(field) + 1}"))

    var fired = Set<Int>(), lost = List<(Int?, FirstLoss)>()
    for played in told.matches {
      for game in 1..=2 {
        body = ann.get("/practice/1/matches/{played.number}/games/{game}").body
        turns = json.decode<SeenGame>(body).turns
        expect turns[99].berries == played.score.berries[game - 1]
        expect turns[99].opponent_berries == played.score.opponent_berries[game - 1]
        for SeenTurn { turn, robots, .. } in turns {
          for move in robots { fired.extend(move.fired) }
          for SeenMove { robot, line, outcome, .. } in robots.filter(move => is_lost(move)) {
            lost.push((line, FirstLoss { match_number: played.number, game, turn, robot, outcome }))
          }
        }
      }

      expect played.score.forfeited_turns
        == lost.count(((_, at)) => at.match_number == played.number)
    }

    lines = List.filled_by(source.lines().size, at => at + 1)
    expect told.never_ran.map(rule => rule.line) == lines.filter(line => not fired.has(line))
    for rule in told.never_ran.filter(each => each.why is not :unreadable) {
      expect (rule.why is :went_wrong) == lost.any(each => each.0 == rule.line)
    }

    expect told.lost_turns == lines.filter_map(line => {
      on_line = lost.filter(each => each.0 == line)
      LostTurns { line, count: on_line.size, first: try on_line.first()?.1 }
    })
  })
}

test "standings, pairing and the bye are as if nobody had practised" with scenarios {
  set_time_limit(2m)
  with_server(() => {
    (ann, zed, teacher) = (enter("ann", forager), enter("zed", idler), log_in("teacher"))
    (bo, cy) = (enroll("bo"), enroll("cy"))
    play_night(teacher)
    withdraw(ann)
    submit(bo, idler)
    play_night(teacher)

    before = ["/standings", "/results", "/program"].map(path => copy bo.get(path).body)
    expect practise(cy, forager, "matches=20").status() == 201
    expect practise(bo, forager, "opponent=idle&matches=20").int_at("won") == 20
    expect ["/standings", "/results", "/program"].map(path => copy bo.get(path).body) == before

    withdraw(zed)
    for student in [ann, cy] { submit(student, idler) }
    play_night(teacher)
    expect bo.get("/results/3").text_at("result") == "bye"
    expect ann.get("/results/3").text_at("opponent") == "cy"
  })
}

test "whatever fails, a practice that's repeated is kept once" with scenarios {
  set_time_limit(5m)
  with_server(() => {
    ann = enroll("ann").with_header("idempotency-key", "once")
    first = simulate(() => practise(ann, "always wait", "opponent=idle&matches=1"))
    wait(1m)
    if first.end is :status(201) { expect ann.get("/practice/1").body == first.body }
    expect practise(ann, "always wait", "opponent=idle&matches=1").int_at("practice") == 1
    expect numbers_in(ann.get("/practice")) == [1]
  })
}

test "a student who is removed as they practise leaves no practice behind" with scenarios {
  set_time_limit(5m)
  with_server(() => {
    (ann, teacher) = (enroll("ann"), log_in("teacher"))
    id = id_of(teacher, "ann")
    statuses = simulate(only: [], () => tasks.map_index(2, task => match task {
      0 => practise(ann, idler, "opponent=idle&matches=1").status()
      else => teacher.delete("/students/{id}").status()
    }))

    // She's refused by sign-in or by the route, according to when she's removed.
    expect statuses[0] is 201 | 401 | 403 and statuses[1] == 204
    expect scenarios.stored_rows("practices").is_empty()
  })
}

test "practices that come at once, in the middle of a night, each get their own number"
    with scenarios {
  set_time_limit(5m)
  with_server(() => {
    (ann, bo, teacher) = (enter("ann", idler), enter("bo", idler), log_in("teacher"))
    replies = simulate(only: [], () => tasks.map_index(4, task => match task {
      0 | 1 => practise(ann, "{idler} # Try {task}", "opponent=idle&matches=1")
      2 => practise(bo, idler, "opponent=saved&matches=1")
      else => teacher.post("/nights", "")
    }))

    expect replies.all(reply => reply.status() == 201) and replies[2].int_at("practice") == 1
    expect numbers_in(ann.get("/practice")) == [2, 1]
    for task, reply in replies[..2] {
      expect reply.text_at("source") == "{idler} # Try {task}"
      expect ann.get("/practice/{reply.int_at("practice")}").body == reply.body
    }

    wait(3s)
    expect ann.get("/results/1").text_at("result") == "drew"
  })
}

test "a practice that waits too long behind its student's own is refused, and nobody else's is"
    with scenarios {
  with_server(() => {
    (ann, bo) = (enroll("ann"), enroll("bo"))
    scenarios.set_disk_fault(:slow(6s))
    replies = tasks.map([ann, ann, bo], student => practise(student, idler, "matches=1"))
    scenarios.set_disk_fault(:ok)

    hers = replies[..2].sorted_by(reply => reply.status())
    expect hers.map(reply => reply.status()) == [201, 429] and replies[2].status() == 201
    expect hers[1].text_at("error") == "still_practising"
    expect practise(ann, idler, "matches=1").int_at("practice") == 2
  })
}
