// Programs for tests to play with.

pub const gatherer = """
  if here is home and carrying > 0 then drop
  if bumped then move randomly
  if carrying = 3 then move toward home
  if carrying > 0 and turn > 85 then move toward home
  if here is berry then pick
  if see berry then move toward berry
  if dice > 3 and east is free then move east
  always move randomly
  """

pub const idler = "always wait"

pub const wanderer = """
  if here is home and carrying > 0 then drop
  if carrying > 0 then move toward home
  if here is berry then pick
  always move randomly
  """

const conditions: List<Text> = [
  "bumped", "dice > 3", "here is berry", "see rival", "see berry", "carrying > 0", "robot = 2",
  "a < 5", "chalk east > chalk", "here is home", "east is free", "9 / b = 1",
]

const actions: List<Text> = [
  "move east",
  "move north",
  "move toward rival",
  "move toward berry",
  "move toward home",
  "pick",
  "drop",
  "move randomly",
  "set a to a + 1, again",
  "mark dice, move east",
  "mark a * 3, pick",
  "set b to turn * a, move west",
  "again",
  "fly",
]

// A program of arbitrary rules, some of them faulty, on top of one that gets about.
pub fn mixed_up(picks: [(u8, u8)]) -> Text {
  rules = picks.first_items(6).map(((condition, action)) => {
    "if {conditions[condition % 12]} then {actions[action % 14]}\n"
  })

  rules.join("") + gatherer
}
