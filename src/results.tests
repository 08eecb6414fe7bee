import server/scenarios { TestClient, day, kill, start, wait }
import ./classroom { enroll, enter, log_in, play_night, practise, remove, with_server }
import ./reporting { Idleness }
import ./samples { gatherer, idler }

const muddled = """
  # Bo's first try
  if turn > 100 then pick
  if robot = 1 then wait
  if robot = 2 then set a to 1 / 0, wait
  always move east
  if here is berry then pick
  always fly
  """

test "the teacher sees which rules never ran, and why" with scenarios {
  with_server(() => {
    (_, _, teacher) = (enter("ann", "always wait"), enter("bo", muddled), log_in("teacher"))
    play_night(teacher)

    night = teacher.get("/nights/1")
    expect night.json_at("students.0.never_ran") == "[]"
    expect night.int_at("students.1.score.forfeited_turns") == 200
    expect night.int_at("students.1.problems.0.line") == 7
    expect night.json_at("students.1.never_ran") == json.encode([
      IdleRule { line: 2, text: "if turn > 100 then pick", why: :never_true },
      IdleRule { line: 6, text: "if here is berry then pick", why: :never_reached },
      IdleRule { line: 7, text: "always fly", why: :unreadable },
    ])

    expect teacher.get("/nights").int_at("nights.0.matches") == 1
    expect teacher.get("/nights/2").status() == 404
  })
}

const always_wrong = "if 6 / a > 1 then pick\nalways wait"
const sometimes_wrong = """
  if turn = 7 and robot = 2 and 999 + 1 > 0 then pick
  if turn > 100 and 6 / a > 1 then pick
  if turn = 9 then mark 10, wait
  if turn = 20 then set a to 1, wait
  if turn > 18 and 6 / a > 1 then wait
  """

test "a rule that never ran went wrong if its conditions lost a turn" with scenarios {
  with_server(() => {
    students = [enter("ann", always_wrong), enter("bo", sometimes_wrong)]
    teacher = log_in("teacher")
    play_night(teacher)
    night = teacher.get("/nights/1")

    for row, (forfeits, second) in [(600, Idleness.never_reached), (14, :never_true)] {
      result = students[row].get("/results/1")
      expect result.int_at("score.forfeited_turns") == forfeits
      never_ran = json.decode<List<IdleRule>>(result.json_at("never_ran"))
      expect never_ran.map(rule => (rule.line, rule.why)) == [(1, :went_wrong), (2, second)]
      expect night.json_at("students.{row}") == result.body

      practice = practise(students[row], result.text_at("source"), "opponent=idle")
      expect practice.json_at("never_ran") == result.json_at("never_ran")
    }

    kill()
    start([])
    expect teacher.get("/nights/1").body == night.body
  })
}

test "both students see one result, for the programs as they were that night" with scenarios {
  with_server(() => {
    (ann, bo) = (enter("ann", gatherer), enter("bo", samples.wanderer))
    wait(day)
    _ = ann.put("/program", "always fly", :text)

    (hers, his) = (ann.get("/results/1"), bo.get("/results/1"))
    expect hers.text_at("result") == "won" and his.text_at("result") == "lost"
    expect hers.text_at("opponent") == "bo" and his.text_at("opponent") == "ann"
    expect hers.json_at("score.berries") == his.json_at("score.opponent_berries")
    expect hers.text_at("source") == gatherer and hers.int_at("problems.size") == 0
  })
}

test "a bye has no rules that never ran, and a night that's sat out isn't listed" with scenarios {
  with_server(() => {
    (_, _, cy) = (enter("ann", idler), enter("bo", idler), enroll("cy"))
    teacher = log_in("teacher")
    play_night(teacher)
    expect cy.get("/results").int_at("results.size") == 0 and cy.get("/results/1").status() == 404

    // Ann and Bo have met, so one of them takes the bye.
    _ = cy.put("/program", idler, :text)
    play_night(teacher)
    night = teacher.get("/nights/2")
    resting = if night.text_at("students.0.result") == "bye" { 0 } else { 1 }
    expect night.text_at("students.{resting}.result") == "bye"
    expect not night.json_at("students.{resting}").contains("never_ran")
    expect cy.get("/results").int_at("results.size") == 1
  })
}

test "results come in pages, newest first, and outlast the opponent's removal" with scenarios {
  with_server(() => {
    (ann, _, teacher) = (enter("ann", idler), enter("bo", idler), log_in("teacher"))
    for _ in 0..3 { play_night(teacher) }
    remove(teacher, "bo")

    page = ann.get("/results?limit=2")
    expect page.int_at("results.0.night") == 3 and page.int_at("results.size") == 2
    rest = ann.get("/results?from={page.text_at("next")}")
    expect rest.int_at("results.0.night") == 1
    expect rest.text_at("results.0.opponent") == "a former student"
    expect teacher.get("/nights/1").int_at("students.size") == 1
  })
}

test "nights come in pages too, and a page has 1 to 200" with scenarios {
  with_server(() => {
    (ann, _, teacher) = (enter("ann", idler), enter("bo", idler), log_in("teacher"))
    for _ in 0..3 { play_night(teacher) }

    page = teacher.get("/nights?limit=2")
    expect page.int_at("nights.size") == 2
    for row, night in [3, 2] {
      expect page.int_at("nights.{row}.night") == night and page.int_at("nights.{row}.matches") == 1
    }

    rest = teacher.get("/nights?from={page.text_at("next")}")
    expect rest.int_at("nights.size") == 1 and rest.int_at("nights.0.night") == 1
    expect json.parse(rest.body).root().get("next") is none

    for (limit, status) in [(0, 400), (201, 400), (200, 200)] {
      expect teacher.get("/nights?limit={limit}").status() == status
      expect ann.get("/results?limit={limit}").status() == status
    }
  })
}

// Text that's pasted from a web page or a word processor has these.
test "a line that only looks blank costs a student nothing" with scenarios {
  space = each("\u{a0}", "\u{3000}", "\u{b}", "\u{200b}", "\u{feff}")
  pasted = "# Mine\n{space}\n{space} {space}# An indented comment\n{gatherer}"
  with_server(() => {
    (ann, _) = (enter("ann", pasted), enter("bo", gatherer))
    play_night(log_in("teacher"))

    result = ann.get("/results/1")
    expect result.int_at("score.forfeited_turns") == 0 and result.text_at("result") == "drew"
    expect result.int_at("problems.size") == 0 and ann.get("/program").int_at("problems.size") == 0
    expect ann.get("/results/1/games/1/turns/1/robots/1").int_at("steps.0.line") == 4
  })
}
