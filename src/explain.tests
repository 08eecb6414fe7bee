import ./parser { parse }

// The first turn of the west team's first robot.
fn first_turn(source: Str) -> RobotTurn {
  var game = Game(1)
  game.play_turn(parse(source), parse(""))[0]
}

fn told(source: Str) -> Text { outcome(first_turn(source)) }

expect told("always move east") == "Moved east."
expect told("always move west") == "Tried to move west, but bumped into a wall."
expect told("if robot = 1 then move south\nalways move north").contains("another robot")
expect told("always pick") == "Tried to pick, but there was no berry here."
expect told("always drop") == "Tried to drop, but wasn't carrying anything."
expect told("always wait") == "Waited."
expect told(each("", "if a = 0 then set a to 1, again")) == "Waited, because no rule fitted."
expect told("always move toward rival") == "Lost this turn, because it saw no rival to move toward."
expect told("always again").starts_with("Lost this turn, because it was still going round")

test "each rule that was looked at has its verdict" {
  source = "if a = 1 and see rival then pick\nif a = 0 then set a to 1, again\nalways fly"
  (program, decision) = (parse(source), first_turn(source).decision)
  expect List.filled_by(decision.checks.size, step => verdict(program, decision, step)) == [
    `Skipped, because "a = 1" was false.`,
    "Fired, and went back to the top.",
    `Skipped, because "see rival" was false.`,
    `Skipped, because "a = 0" was false.`,
    `Can't be read. Expected set, mark, move, pick, drop, wait or again, but found "fly".`,
  ]
  expect deciding_line(program, decision)?.number == 3
}

expect deciding_line(parse("if bumped then pick"), first_turn("if bumped then pick").decision)
  is none

test "each team sees its home on the left, and only its own chalk" {
  var game = Game(1)
  _ = game.play_turn(parse("if robot = 1 then mark 5, move north"), parse(""))
  (west, east) = (picture(game, :west), picture(game, :east))
  expect west.map(row => row[..1]).join("") == ":1+:2:3::"
  expect east.map(row => row[..1]).join("") == "::1:2:3::"
  expect west.map(row => row[28..]).join("") == "..R.R.R.."
  expect east.map(row => row[28..]).join("") == "..R.R..R."

  view = game.play_turn(parse(""), parse(""))[1].senses.view
  expect surroundings(view).map(row => row[..5]) == ["# # +", "# # :", "# # @", "# # :", "# # F"]
  expect chalk_marks(view)[0] == "0 0 5 0 0"
}
