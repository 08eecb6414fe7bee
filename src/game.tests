import ./parser { parse }
import ./samples

// A bare field, where the robots are wherever a test puts them.
fn bare(places: [(field.Column, field.Row)]) -> Game {
  Game {
    seed: 1,
    field: Field { is_rock: [false; area], berries: [0; area] },
    places: places.map(((x, y)) => Square { x, y }),
  }
}

fn Game.turn(edit self, west: Str, east: Str = "") -> List<Effect> {
  @play_turn(parse(west), parse(east)).map(turn => turn.effect)
}

fn Game.count_berries(self) -> Int {
  @field.berries.sum(count => Int(count))
    + @robots.sum(robot => Int(robot.carrying))
    + @delivered.sum()
}

test "each team goes away from its own home by moving east" {
  var game = Game(1)
  _ = game.turn("always move east", "always move east")
  expect game.places.map(at => (at.x, at.y)) == [(1, 2), (1, 4), (1, 6), (13, 6), (13, 4), (13, 2)]
}

test "a robot bumps into a rock, the edge or a robot, and knows it next turn" {
  var game = bare([(3, 0), (3, 2), (14, 4), (5, 0), (9, 8), (0, 6)])
  game.field.is_rock[Square { x: 4, y: 2 }.index()] = true
  expect game.turn("always move east", "always move east")
    == [:hit_robot, :hit_wall, :hit_wall, :hit_robot, :moved, :hit_wall]
  expect game.turn("", "if bumped then pick")[3..] == [:no_berry, :waited, :no_berry]
  expect game.robots.all(robot => not robot.was_bumped)
}

test "a robot picks one berry a turn, up to three, and only scores at its own home" {
  var game = bare([(1, 0), (14, 2), (5, 5), (9, 0), (9, 2), (9, 4)])
  for at in game.places.first_items(2) { game.field.berries[at.index()] = 3 }
  game.robots[1].carrying = 2

  expect game.turn("always pick")[..3] == [:picked, :picked, :no_berry]
  expect game.turn("always pick")[..3] == [:picked, :basket_full, :no_berry]
  _ = game.turn("if robot = 1 then move west")
  expect game.turn("always drop")[..3] == [:delivered(2), :not_home, :not_home]
  expect game.delivered == [2, 0] and game.robots[1].carrying == 3
}

test "chalk is for teammates, who see it from the next turn on" {
  var game = bare([(5, 4), (6, 4), (0, 0), (4, 4), (9, 0), (9, 2)])
  west = "if robot = 1 then mark 7, wait\nalways set a to chalk west, wait"
  east = "if see chalk then pick"
  _ = game.turn(west, east)
  expect game.robots[1].memory[0] == 0
  expect game.turn(west, east)[3] == :waited and game.robots[1].memory[0] == 7
}

test "a robot sees the field from its own side" {
  var game = bare([(12, 4), (0, 0), (0, 2), (13, 4), (13, 5), (9, 0)])
  east = "if east is rival and north is friend and see home and see wall then pick"
  expect game.turn("if see home and robot = 1 then pick", east)
    == [:waited, :waited, :waited, :no_berry, :waited, :waited]
}

test "a game in which one robot is faulty goes just as if that robot had waited" {
  fault = each("again", "set a to 5, mark 4, set b to 1 / 0, pick", "mark 12, move east")
  faulty = parse("if robot = 2 and dice > 2 then {fault}\n{samples.gatherer}")
  waiting = parse("if robot = 2 and dice > 2 then wait\n{samples.gatherer}")
  rival = parse(samples.gatherer)

  var with_fault = Game(7), with_wait = Game(7), forfeits = 0
  while not with_fault.is_over() {
    forfeits += with_fault.play_turn(faulty, rival).count(turn => turn.effect is :forfeited)
    _ = with_wait.play_turn(waiting, rival)
    expect with_fault == with_wait
  }

  expect forfeits > 50 and with_fault.delivered[0] > 0
}

test "whatever the programs, robots stay apart and off rocks, and no berry is made or lost" (
  seed: Int,
  west_picks: List<(u8, u8)>,
  east_picks: List<(u8, u8)>,
) {
  (west, east) = (parse(samples.mixed_up(west_picks)), parse(samples.mixed_up(east_picks)))
  var game = Game(seed)
  berries = game.count_berries()
  while not game.is_over() {
    starts = copy game.places
    _ = game.play_turn(west, east)
    expect Set.of(game.places).size == 6 and game.count_berries() == berries
    for id, end in game.places {
      expect not game.field.is_rock[end.index()]
      expect (end.x - starts[id].x).abs() + (end.y - starts[id].y).abs() <= 1
    }
  }
}
