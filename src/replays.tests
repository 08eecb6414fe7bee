import server/scenarios { kill, start }
import ./classroom { enroll, enter, id_of, log_in, play_night, with_server }
import ./parser { parse }
import ./practice { forager }
import ./samples { gatherer, idler, wanderer }

test "each student's replays end with their score, whatever has changed since" with scenarios {
  set_time_limit(2m)
  with_server(() => {
    (ann, bo, teacher) = (enter("ann", gatherer), enter("bo", wanderer), log_in("teacher"))
    play_night(teacher)
    _ = ann.put("/program", "always wait", :text)
    kill()
    start([])

    for student in [ann, bo] {
      score = student.get("/results/1")
      for game_number in 1..=2 {
        last = json.parse(student.get("/results/1/games/{game_number}").json_at("turns.99"))
        for column in ["berries", "opponent_berries"] {
          expect last.at(column).int() == score.int_at("score.{column}.{game_number - 1}")
        }
      }
    }

    id = id_of(teacher, "ann")
    for path in ["/results/1/games/2", "/results/1/games/2/turns/9/robots/3"] {
      expect teacher.get("/students/{id}{path}").body == ann.get(path).body
      expect bo.get("/students/{id}{path}").status() == 403
    }
  })
}

test "a bye has a result, but no replay" with scenarios {
  with_server(() => {
    (students, teacher) = (["ann", "bo", "cy"].map(name => enter(name, idler)), log_in("teacher"))
    play_night(teacher)
    resting = students.first_where(each => each.get("/results/1").text_at("result") == "bye")
      else panic("one of three has the bye")

    result = resting.get("/results/1")
    expect result.status() == 200
    for path in ["/results/1/games/1", "/results/1/games/1/turns/1/robots/1"] {
      expect resting.get(path).status() == 404
      expect teacher.get("/students/{result.text_at("id")}{path}").status() == 404
    }
  })
}

test "a replay outlasts the opponent's removal, but not their name" with scenarios {
  with_server(() => {
    (ann, _, teacher) = (enter("ann", gatherer), enter("bo", wanderer), log_in("teacher"))
    play_night(teacher)
    (replay, his) = (ann.get("/results/1/games/1"), "/students/{id_of(teacher, "bo")}")
    expect replay.text_at("opponent") == "bo"

    expect teacher.delete(his).status() == 204
    expect ann.get("/results/1/games/1").body
      == replay.body.replace(`"opponent":"bo"`, `"opponent":"a former student"`)
    expect teacher.get("{his}/results/1/games/1").status() == 404
  })
}

test "a 404 names the part of the path that doesn't fit" with scenarios {
  with_server(() => {
    (ann, teacher) = (enroll("ann"), log_in("teacher"))
    for (reader, root) in [(ann, ""), (teacher, "/students/{id_of(teacher, "ann")}")] {
      for (game, field) in [
        ("/results/1/games/3", "number"),
        ("/practice/1/matches/1/games/3", "number"),
        ("/practice/1/matches/21/games/1", "place"),
      ] {
        for rest in ["", "/turns/1/robots/1"] {
          reply = reader.get("{root}{game}{rest}")
          expect reply.status() == 404 and reply.text_at("field") == field
        }
      }
    }
  })
}

const counter = """
  # Counts to two, and then sets off.
  if a < 2 then set a to a + 1, again
  if robot = 3 then set b to 1, mark 10, wait
  if turn = 1 then move east
  """

test "a replay says which rules fired, and explains one decision" with scenarios {
  with_server(() => {
    (ann, _) = (enter("ann", counter), enter("bo", idler))
    play_night(log_in("teacher"))

    for game_number in 1..=2 {
      replay = ann.get("/results/1/games/{game_number}")
      expect replay.text_at("start.2").starts_with("1 ")
      expect replay.text_at("turns.0.field.2").starts_with(": 1 ")
      expect replay.json_at("turns.0.robots.0") == json.encode(Move {
        robot: 1,
        fired: [2, 2, 4],
        line: 4,
        rule: "if turn = 1 then move east",
        outcome: "Moved east.",
      })

      expect replay.text_at("turns.1.robots.0.outcome") == "Waited, because no rule fitted."
    }

    moved = ann.get("/results/1/games/1/turns/1/robots/1")
    expect moved.int_at("steps.size") == 5 and moved.int_at("memory_after.a") == 2
    expect moved.text_at("steps.3.verdict") == `Skipped, because "robot = 3" was false.`

    faulty = ann.get("/results/1/games/2/turns/100/robots/3")
    expect faulty.text_at("outcome").starts_with("Lost this turn, because a chalk mark")
    expect faulty.json_at("memory_after") == `{"a":0,"b":0,"c":0,"d":0}`

    for path in [
      "2/games/1", "1/games/3", "1/games/1/turns/101/robots/1", "1/games/1/turns/1/robots/4",
    ] {
      expect ann.get("/results/{path}").status() == 404
    }
  })
}

// Plays a match, and returns one of its games as it's shown to the student who entered `source`.
fn recorded(
  source: Str,
  rival: Str = "",
  seed: Int = 1,
  seat: Seat = :first,
  game_number: GameNumber = 1,
) -> Recording {
  var programs = [parse(rival), parse(rival)]
  programs[Int(seat)] = parse(source)
  contest = Contest { seed, programs }
  Recording { contest, game_number, seat, opponent: "bo", scored: contest.play() }
}

fn Recording.usage(self) -> List<contest.Usage> { @scored[Int(@seat)].usage }

fn Recording.moves_of_both_games(self) -> List<Move> {
  [1, 2].flat_map(game_number => moves_in(Recording { ..self, game_number }.replay()))
}

fn moves_in(replay: Replay) -> List<Move> { replay.turns.flat_map(frame => frame.robots) }

test "a rule is counted as having run just when a replay shows it firing" (
  seed: Int,
  picks: List<(u8, u8)>,
  seat: Seat,
) {
  by_seat: [Text; 2] = [samples.mixed_up(picks), wanderer]
  recording = recorded(by_seat[Int(seat)], by_seat[Int(seat.other())], seed, seat)
  shown = Set.of(recording.moves_of_both_games().flat_map(move => move.fired))
  for index, line in parse(by_seat[Int(seat)]).lines {
    expect shown.has(line.number) == (recording.usage()[index].fired > 0)
  }
}

// Why a readable rule never fired, going by the replays alone.
fn why_idle(moves: [Move], line: Int) -> Str {
  if moves.any(move => move.line == line) { return "went_wrong" }

  was_passed = moves.any(move => {
    (move.line else return true) > line or move.fired.any(later => later > line)
  })

  if was_passed { "never_true" } else { "never_reached" }
}

test "why a rule never ran is what the replays show" (
  seed: Int,
  above: List<(u8, u8)>,
  seat: Seat,
) {
  // This is never true, and divides by zero if a robot gets to it with nothing in its basket.
  source = samples.mixed_up(above).replace(gatherer, "if 9 / carrying = 2 then pick\n{gatherer}")
  by_seat = [source, samples.mixed_up(above)]
  recording = recorded(by_seat[Int(seat)], by_seat[Int(seat.other())], seed, seat)
  moves = recording.moves_of_both_games()
  for rule in reporting.idle_rules(parse(by_seat[Int(seat)]), recording.usage()) {
    expected = if rule.text.ends_with("fly") { "unreadable" } else { why_idle(moves, rule.line) }
    expect (rule.text, rule.why.name) == (rule.text, expected)
  }
}

test "a replay that wouldn't match its score isn't shown" {
  var recording = recorded(gatherer)
  recording.scored[1].berries[0] = 1
  expect recording.replay() fails error.Error { status: 500, .. }
}

// All that Bo can be shown of one game against this program.
fn shown_to_bo(rival: Str, seat: Seat, game_number: GameNumber) -> (Replay, List<Explanation>) {
  recording = recorded("if see chalk then move north\n{gatherer}", rival, 5, seat, game_number)
  (recording.replay(), List.filled_by(9, at => recording.explanation(at * 10 + 1, at % 3 + 1)))
}

test "a student can't tell apart two rival programs whose robots move alike" {
  (seat, game_number) = (each(Seat.all), each(1..=2))
  expect shown_to_bo("always set a to 5, mark 3, move east", seat, game_number)
    == shown_to_bo("if robot > 3 then pick\nalways move east\nalways fly", seat, game_number)
}

// Another program with the same actions, which keeps other numbers and chalk on other lines. It
// forfeits wherever the original waits, and the original mustn't read chalk.
fn disguised(source: Str) -> Text {
  rules =
    source.replace(" a ", " c ").replace(" a,", " c,").replace("then wait", "then mark 10, pick")
  "# Top secret\nif robot > 3 then pick\n{rules.replace("then ", "then set d to turn, mark 7, ")}\nfly"
}

test "a rival's rules, numbers, chalk and forfeits show in no replay, on any field" (
  seed: Int,
  picks: List<(u8, u8)>,
  seat: Seat,
  game_number: GameNumber,
  turn: TurnNumber,
) {
  rules = samples.mixed_up(picks).lines().filter(line => not line.contains("chalk")).join("\n")
  rival = "if dice = 1 then wait\n{rules}"

  // Bo's robots follow Ann's, so that they're often where she has chalked.
  spy = "if see chalk then move north\nif see rival then move toward rival\n{gatherer}"
  shown = [rival, disguised(rival)].map(source => {
    recording = recorded(spy, source, seed, seat, game_number)
    (recording.replay(), List.filled_by(3, robot => recording.explanation(turn, robot + 1)))
  })

  expect shown[0] == shown[1]
}

// What a student is told of one decision, against a program that does nothing.
fn explained(
  source: Str,
  seed: Int = 1,
  turn: TurnNumber = 1,
  robot: RobotNumber = 1,
) -> Explanation {
  recorded(source, seed: seed).explanation(turn, robot)
}

test "a rule that loses the turn before its `again` isn't said to go back to the top" {
  told = explained("always set a to a + 600, again")
  expect told.steps.map(step => step.verdict) == ["Fired, and went back to the top.", "Fired."]
  expect told.outcome == "Lost this turn, because 1200 isn't between -999 and 999."
}

test "each step of an explanation leads where it says" (
  seed: Int,
  picks: List<(u8, u8)>,
  turn: TurnNumber,
  robot: RobotNumber,
) {
  source = "if dice > 4 then set d to d + 400, again\n{samples.mixed_up(picks)}"
  steps = explained(source, seed, turn, robot).steps
  for at, step in steps {
    next = steps.get(at + 1)?.line
    expect step.verdict.contains("back to the top") == (next == 1)
    expect step.verdict.starts_with("Skipped") == (next == step.line + 1)
  }
}

test "a replay shows the start of a long rule, and the other replies show it whole" with scenarios {
  (source, start_of_it) = ("\u{1}".repeat(8_000), "\u{1}".repeat(200) + "…")
  with_server(() => {
    (ann, _, teacher) = (enter("ann", source), enter("bo", "always wait"), log_in("teacher"))
    play_night(teacher)

    id = id_of(teacher, "ann")
    for (reader, root) in [(ann, ""), (teacher, "/students/{id}")] {
      for game_number in 1..=2 {
        path = "{root}/results/1/games/{game_number}"
        body = reader.get(path).body
        expect body.size < 500_000
        expect moves_in(json.decode<Replay>(body)).count(move => move.rule == start_of_it) == 300
        expect reader.get("{path}/turns/1/robots/1").text_at("steps.0.rule") == source
      }
    }

    for part in ["source", "problems.0.text"] { expect ann.get("/program").text_at(part) == source }
    for part in ["source", "problems.0.text", "never_ran.0.text"] {
      expect ann.get("/results/1").text_at(part) == source
      expect teacher.get("/nights/1").text_at("students.0.{part}") == source
    }
  })
}

test "a rule is cut after 200 characters, and not bytes" {
  longest = "é".repeat(200)
  expect recorded(longest).replay().turns[0].robots[0].rule == longest
  expect recorded("{longest}é").replay().turns[0].robots[0].rule == "{longest}…"
}

type Padding = Int where 1 <= it <= 400

// The robots fire as many rules as a turn allows, and end on a long one or on whatever was pasted.
fn long_winded(padding: Padding, pasted: Str) -> Text {
  rules = """
    if a < 19 then set a to a + 1, again
    if dice > 2{"\u{c}".repeat(padding)}then set a to 0, move east
    {pasted.replace("\n", " ").repeat(8_000 / (pasted.size + 1))}
    """
  rules.first_bytes(8_000)
}

test "any program's replay is small, and quotes the first 200 characters of each rule" (
  padding: Padding,
  pasted: Text,
) {
  recording = recorded(long_winded(padding, pasted))
  replay = recording.replay()
  expect json.encode(replay).size < 500_000

  for line in recording.program().lines {
    var quoted = ""
    for character in line.text.char_list().first_items(200) { quoted.push_char(character) }
    if quoted != line.text { quoted.add("…") }
    expect moves_in(replay).all(move => move.line != line.number or move.rule == quoted)
  }

  // The whole rule plays, even if its ending isn't shown.
  unpadded = recorded(long_winded(1, pasted)).replay()
  expect moves_in(replay).map(move => (move.line, move.outcome))
    == moves_in(unpadded).map(move => (move.line, move.outcome))
  expect moves_in(replay).any(move => move.line == 2 and move.outcome == "Moved east.")
}

test "a decision shows the home that the robots are standing on" with scenarios {
  with_server(() => {
    (ann, _, teacher) = (enter("ann", "always wait"), enter("bo", "always wait"), log_in("teacher"))
    play_night(teacher)

    id = id_of(teacher, "ann")
    for (reader, root) in [(ann, ""), (teacher, "/students/{id}")] {
      for game_number in 1..=2 {
        reply = reader.get("{root}/results/1/games/{game_number}/turns/1/robots/2")
        told = json.decode<Explanation>(reply.body)
        expect told.ground.map(row => row[..5]) == ["# # :", "# # :", "# # :", "# # :", "# # :"]
        expect told.saw.map(row => row[..5]) == ["# # F", "# # :", "# # @", "# # :", "# # F"]
      }
    }
  })
}

test "a decision's ground shows the berry under a robot, and not the chalk" {
  recording = recorded(forager)
  var on_berries = 0, on_chalk = 0
  recording.play((_, turns) => {
    for turn in turns {
      fired = move_of(recording.program(), turn).fired
      told = explanation_of(recording.program(), turn)
      if fired.has(5) {
        expect middle_of(told.ground) == "*" and middle_of(told.saw) == "@"
        on_berries += 1
      }

      if fired.has(7) {
        expect middle_of(told.ground) == "." and middle_of(told.chalk) == "1"
        on_chalk += 1
      }
    }
  })

  expect on_berries > 0 and on_chalk > 0
}

fn middle_of(picture: [Text]) -> Str { picture[2][4..5] }

// A square of the field, counted from that side's own north-west corner.
fn ground_at(game: Game, side: Side, x: Int, y: Int) -> Text {
  if not (0 <= x < 15 and 0 <= y < 9) { return "#" }
  at = if side is :west { 15 * y + x } else { 15 * (8 - y) + 14 - x }
  if game.field.is_rock[at] { return "#" }
  if game.field.berries[at] > 0 { "*" } else if x == 0 { ":" } else { "." }
}

test "a decision's ground is the field around the robot as its turn began, from either side" (
  seed: Int,
  picks: List<(u8, u8)>,
  seat: Seat,
  game_number: GameNumber,
) {
  source = samples.mixed_up(picks)
  recording = recorded(source, source, seed, seat, game_number)
  side = recording.side()
  var before = Game(seed)
  recording.play((game, turns) => {
    for robot, turn in turns {
      place = before.places[3 * Int(side) + robot].seen_from(side)
      expect explanation_of(recording.program(), turn).ground == List.filled_by(5, row => {
        y = place.y + row - 2
        List.filled_by(5, column => ground_at(before, side, place.x + column - 2, y)).join(" ")
      })
    }

    before = game
  })
}

test "a practice's replay is a night's on that field, with the student west in game 1" {
  row = Practice([gatherer, wanderer], :saved, 7).after_next_match()
  game_number = each(1..=2)
  var night = recorded(gatherer, wanderer, seed: 7, game_number: game_number)
  night.opponent = "saved"
  practised = of_practice(row, 1, game_number)
  expect (practised.side() is :west) == (game_number == 1)
  expect practised.replay() == night.replay()
  expect practised.explanation(50, 2) == night.explanation(50, 2)
}
