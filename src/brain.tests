import ./parser
import ./senses { Luck, Sighting, View }

// The robot is in the middle. A digit is a chalk mark.
fn view_of(picture: Str) -> View {
  rows = picture.words().list()
  View(offset => match rows[offset.south + 2][offset.east + 2] {
    '@' => Sighting { occupant: :itself }
    'H' => Sighting { occupant: :itself, is_home: true }
    '#' => Sighting { is_wall: true }
    '*' => Sighting { has_berry: true }
    'F' => Sighting { occupant: :friend }
    'R' => Sighting { occupant: :rival }
    other => Sighting { chalk: other.to_digit(10) else 0 }
  })
}

const meadow = "..... ..... ..@.. ..... ....."

fn run(source: Str, picture: Str = meadow, luck: Luck = 0) -> Decision {
  senses = Senses {
    view: view_of(picture),
    memory: [0, 0, 0, 7],
    carrying: 2,
    turn: 40,
    robot: 3,
    dice: 5,
    luck,
  }

  decide(parser.parse(source), senses)
}

fn plan_for(source: Str, picture: Str = meadow, luck: Luck = 0) -> Plan {
  :acts(plan) = run(source, picture, luck).outcome else panic("it forfeited")
  plan
}

fn holds(condition: Str, picture: Str = meadow) -> Bool {
  plan_for("if {condition} then pick", picture).action is :pick
}

// Every action that some luck leads to.
fn choices(ending: Str, picture: Str) -> List<Action> {
  var found = List<Action>()
  for luck in 0..12 {
    found.push_unique(plan_for("always {ending}", picture, luck).action)
  }

  found
}

test "the first rule whose conditions all hold fires" {
  decision = run("if carrying = 2 and bumped then drop\nif turn > 1 then pick\nalways wait")
  expect decision.checks
    == [Check { line: 0, verdict: :skipped(1) }, Check { line: 1, verdict: :fired }]
  expect decision.outcome is :acts(Plan { action: :pick, .. })
}

expect plan_for("") == Plan { action: :wait, memory: [0, 0, 0, 7], chalk: 0 }

test "conditions ask about the squares in sight" {
  picture = "....* ..#.. .F@4. ..R.. ....."
  expect holds("north is wall and west is friend and south is rival and east is chalk", picture)
  expect holds("see berry and not see home and here is not friend and chalk east = 4", picture)
  expect holds("east is free", picture)
  expect not holds("{each("north", "south", "west", "here")} is free", picture)
}

test "conditions compare numbers" {
  expect holds("carrying = 2 and turn = 40 and robot = 3 and dice = 5 and d = 7 and a = 0")
  expect holds("d + 2 = 9 and d - 9 = -2 and d * 3 = 21 and d / 2 = 3 and d % 4 = 3")
  expect holds("-7 / 2 = -3 and -7 % 2 = -1")
  expect holds("d != 8 and d < 8 and d <= 7 and d > 6 and d >= 7")
  expect not holds(each("d != 7", "d < 7", "d <= 6", "d > 7", "d >= 8", "d = 6"))
}

test "`again` starts from the top, with what has been written down" {
  source = "if here is chalk then set b to chalk + a, drop\nalways set a to 2, mark a * 4, again"
  expect plan_for(source) == Plan { action: :drop, memory: [2, 10, 0, 7], chalk: 8 }
}

test "a robot may start from the top 20 times, and no more" {
  expect plan_for("if a < 19 then set a to a + 1, again").memory[0] == 19
  expect run("if a < 20 then set a to a + 1, again").outcome == :forfeits(:endless)
  expect run("always again").checks.size == 20
}

test "a fault forfeits the turn" {
  expect run("if d / a > 0 then pick").outcome == :forfeits(:divided_by_zero)
  expect run("always set b to d % a, pick").outcome == :forfeits(:divided_by_zero)
  expect run("always set a to 999 + 1, pick").outcome == :forfeits(:number_too_large(1000))
  expect run("always mark 10, pick").outcome == :forfeits(:bad_mark(10))
  expect run("always move toward berry").outcome == :forfeits(:not_in_sight(:berry))
  expect run("always fly\nalways pick").outcome == :forfeits(:unreadable_line)
}

test "a fault that isn't reached costs nothing" {
  expect plan_for("always pick\nalways fly").action == :pick
  expect plan_for("if a != 0 and d / a > 0 then drop\nalways pick").action == :pick
}

test "a robot moves toward the nearest, and goes round what's in the way" {
  expect choices("move toward berry", "*.... ...*. ..@.. ..... .....")
    == [:step(:north), :step(:east)]
  expect choices("move toward berry", "..... ..#*. ..@.. ..... .....") == [:step(:east)]
  expect choices("move toward berry", "..... ..F.. .R@#* ..... .....") == [:step(:south)]
  expect choices("move toward berry", "..... ..... ..@#* ..... .....")
    == [:step(:north), :step(:south), :step(:west)]
  expect choices("move toward rival", "..... ..R.. ..@.. ..... .....") == [:wait]
}

test "a robot finds its way home without seeing it" {
  expect choices("move toward home", meadow) == [:step(:west)]
  expect choices("move toward home", "..... ..... .#@.. ..... .....")
    == [:step(:north), :step(:south)]
  expect choices("move toward home", "##... ##... ##H.. ##... ##...") == [:wait]
}

test "a random move is to a free square" {
  expect choices("move randomly", meadow).size == 4
  expect choices("move randomly", "..... ..#.. .F@R. ..... .....") == [:step(:south)]
  expect choices("move randomly", "..... ..#.. .F@R. ..#.. .....") == [:wait]
}
