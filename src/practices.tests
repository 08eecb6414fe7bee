import server/scenarios { Reply, TestClient, kill, start }
import ./classroom { enroll, enter, log_in, practise, submit, with_server, withdraw }

fn report_in(reply: Reply) -> Report { json.decode<Report>(reply.body) }

test "the sample draws with itself on fields 1 to 10, and isn't saved" with scenarios {
  with_server(() => {
    ann = enroll("ann")
    reply = practise(ann, sample)
    expect reply.status() == 201 and reply.text_at("opponent") == "forager"
    expect ["practice", "field", "won", "drew", "lost"].map(name => reply.int_at(name))
      == [1, 1, 0, 10, 0]
    expect reply.text_at("source") == sample and reply.int_at("matches.size") == 10

    for at, played in report_in(reply).matches {
      expect reply.int_at("matches.{at}.match") == at + 1 and played.field == at + 1
      expect reply.text_at("matches.{at}.result") == "drew"
      expect played.score.opponent_berries.reversed() == played.score.berries[..]
    }

    expect reply.int_at("berries") > 0 and ann.get("/practice/1").body == reply.body
    expect ann.get("/program").status() == 404 and ann.get("/results").json_at("results") == "[]"
  })
}

const clumsy = """
  if turn > 90 and robot = 2 then mark 10, wait
  if turn = 5 and robot = 3 then move toward rival
  if carrying = 3 then drop
  always wait
  always pick
  """

test "a report has the lost turns in line order, and the rules that never ran" with scenarios {
  with_server(() => {
    reply = practise(enroll("ann"), clumsy, "opponent=idle&matches=3")
    told = report_in(reply)
    expect reply.int_at("drew") == 3 and reply.int_at("berries") == 0
    expect told.matches.map(played => played.score.forfeited_turns) == [22, 22, 22]
    expect told.lost_turns.map(lost => (lost.line, lost.count)) == [(1, 60), (2, 6)]
    expect reply.json_at("lost_turns.0.first")
      .starts_with(`{"match":1,"game":1,"turn":91,"robot":2,`)
    expect reply.json_at("lost_turns.1.first")
      == `{"match":1,"game":1,"turn":5,"robot":3,`
        + `"outcome":"Lost this turn, because it saw no rival to move toward."}`
    expect told.never_ran.map(rule => (rule.line, rule.why))
      == [(3, :never_true), (5, :never_reached)]
  })
}

test "problems, rules and lost turns are those of the program that was sent" with scenarios {
  faulty = "if robot = 1 then again\nif see berries then pick\nalways wait"
  with_server(() => {
    ann = enroll("ann")
    told = report_in(practise(ann, faulty, "opponent=idle&matches=1"))
    expect told.problems.map(problem => problem.line) == [2]
    expect told.lost_turns.map(lost => (lost.line, lost.count)) == [(1, 200), (2, 400)]
    expect told.lost_turns.map(lost => (lost.first.game, lost.first.turn, lost.first.robot))
      == [(1, 1, 1), (1, 1, 2)]

    submit(ann, faulty)
    reply = practise(ann, "always wait", "opponent=saved")
    for list in ["problems", "lost_turns", "never_ran"] { expect reply.json_at(list) == "[]" }
  })
}

test "what isn't allowed is refused, and takes no number" with scenarios {
  with_server(() => {
    (ann, _) = (enroll("ann"), enter("bo", sample))
    for query in [
      "matches=0", "matches=21", "field=0", "field=9999&matches=2", "field=9991", "opponent=bo",
      "field=10000&matches=1", "field=-1", "matches=1.5", "matches=two", "opponent=Idle",
      "matches=", "field=", "opponent=", "matches=1&matches=2", "field=9223372036854775807",
    ] {
      expect (query, practise(ann, sample, query).status()) == (query, 400)
    }

    expect ann.call_with_bytes("POST", "/practice", [0xff]).status() == 400
    expect practise(ann, "#".repeat(8_001)).status() == 413
    expect practise(ann, "always wait\n".repeat(101)).status() == 413
    expect practise(ann, sample, "opponent=saved").status() == 409
    expect practise(log_in("teacher"), sample).status() == 403

    expect practise(ann, sample, "field=9999&matches=1").int_at("practice") == 1
    expect practise(ann, "", "field=9990").int_at("matches.9.field") == 9_999
  })
}

test "a repeat gets the first report and takes no number, and little is kept for it"
    with scenarios {
  (source, query) = ("\u{1}".repeat(8_000), "opponent=saved&matches=1")
  with_server(() => {
    ann = enter("ann", sample)
    keyed = ann.with_header("idempotency-key", "first try")
    first = practise(keyed, source, query)
    withdraw(ann)
    expect practise(ann, "", "matches=1").int_at("practice") == 2

    again = practise(keyed, source, query)
    expect again.status() == 201 and again.body == first.body
    expect practise(keyed, "", query).text_at("error") == "key_reused"
    expect practise(ann, "", "matches=1").int_at("practice") == 3
    expect scenarios.stored_rows("kit_keys_used").sum(row => row.value.size) < 1_000
  })
}
