// Puts the game into pictures and sentences, from one team's side.
import ./brain { Decision, Fault, max_passes }
import ./field { Side, Square, height, width }
import ./game { Game, RobotTurn, basket_size, number_of, side_of }
import ./language { Line, Program, max_number }
import ./senses { Sighting, View, in_sight, sight }

pub const legend = "1 2 3 your robots, R rival, * berries, + your chalk, # wall, : your home"

fn symbol_for(square: Sighting) -> Str {
  if square.occupant is :rival { return "R" }
  if square.is_wall { return "#" }
  if square.has_berry { return "*" }
  if square.chalk > 0 { return "+" }
  if square.is_home { ":" } else { "." }
}

fn rows_of(symbols: [Text], row_size: Size) -> List<Text> {
  symbols.chunks(row_size).map(row => row.join(" "))
}

// The whole field, with that side's home on the left. The other team's chalk isn't shown.
pub fn picture(game: Game, side: Side) -> List<Text> {
  symbols: List<Text> = field.squares.map(seen => {
    square = seen.seen_from(side)
    if game.places.find(square) is some(id) and side_of(id) == side { return "{number_of(id)}" }
    copy symbol_for(game.team_view(side).sighting(square))
  })

  rows_of(symbols, width)
}

pub proof fn picture_keeps_rival_secret(one: Game, other: Game, side: Side) {
  require one.looks_like(other, side)

  claim picture(one, side) == picture(other, side)
}

// What one robot saw. It's the @ in the middle.
pub fn surroundings(view: View) -> List<Text> {
  symbols: List<Text> = in_sight.map(offset => match view.at(offset).occupant {
    :itself => "@"
    :friend => "F"
    :rival | :nobody => copy symbol_for(view.at(offset))
  })

  rows_of(symbols, 2 * sight + 1)
}

// The same squares, with the robots and the chalk taken away.
pub fn ground(view: View) -> List<Text> {
  symbols: List<Text> = in_sight.map(offset => {
    copy symbol_for(Sighting { ..view.at(offset), occupant: :nobody, chalk: 0 })
  })

  rows_of(symbols, 2 * sight + 1)
}

pub fn chalk_marks(view: View) -> List<Text> {
  rows_of(in_sight.map(offset => "{view.at(offset).chalk}"), 2 * sight + 1)
}

// The rule that the turn ended on, or none if the robot got past them all.
pub fn deciding_line(program: Program, decision: Decision) -> read Line? {
  last = try decision.checks.last()
  if last.verdict is :skipped(_) { none } else { program.lines[last.line] }
}

// What came of looking at one rule. `step` is a position in the decision's checks.
pub fn verdict(program: Program, decision: Decision, step: Size) -> Text {
  check = decision.checks[step]
  went_on = step + 1 < decision.checks.size
  match (program.lines[check.line].meaning, check.verdict) {
    (:unreadable(message), _) => "Can't be read. {message}"
    (:rule(rule), :skipped(at)) => "Skipped, because \"{rule.conditions[at].text}\" was false."
    (:rule(_), :fired) if went_on => "Fired, and went back to the top."
    (:rule(_), :fired) => "Fired."
    (:rule(_), :faulted) => "One of its conditions couldn't be worked out."
  }
}

// What the robot did, or why it couldn't.
pub fn outcome(turn: RobotTurn) -> Text {
  plan = match turn.decision.outcome {
    :forfeits(fault) => return lost_turn(fault)
    :acts(plan) => plan
  }

  way = if plan.action is :step(direction) { direction.name } else { "" }
  match turn.effect {
    :moved => "Moved {way}."
    :hit_wall => "Tried to move {way}, but bumped into a wall."
    :hit_robot => "Tried to move {way}, but another robot was there or wanted the same square."
    :picked => "Picked a berry."
    :no_berry => "Tried to pick, but there was no berry here."
    :basket_full => "Tried to pick, but was already carrying {basket_size}."
    :delivered(0) => "Tried to drop, but wasn't carrying anything."
    :delivered(count) => "Delivered {count.with_noun("berry", "berries")}."
    :not_home => "Tried to drop, but wasn't at home."
    :waited => if turn.decision.checks.last()?.verdict is some(:fired) {
      "Waited."
    } else {
      "Waited, because no rule fitted."
    }
    :forfeited => panic("a robot with a plan doesn't forfeit")
  }
}

pub fn lost_turn(fault: Fault) -> Text { "Lost this turn, because {reason_for(fault)}." }

fn reason_for(fault: Fault) -> Text {
  match fault {
    :unreadable_line => "it reached a line that can't be read"
    :divided_by_zero => "it divided by zero"
    :number_too_large(number) => "{number} isn't between -{max_number} and {max_number}"
    :bad_mark(number) => "a chalk mark has to be from 0 to 9, and not {number}"
    :not_in_sight(thing) => "it saw no {thing.name} to move toward"
    :endless => "it was still going round after {max_passes} passes through its rules"
  }
}
