// A match: two games on one field, with the students changing sides between them.
import ./brain { Decision }
import ./field { Side }
import ./game { Game, RobotTurn, side_of }
import ./language { Program }

// The first student starts in the west.
pub type Seat = first | second

pub fn Seat.other(self) -> Seat {
  if self is :first { :second } else { :first }
}

pub type GameNumber = Int where 1 <= it <= 2

pub table side_for(seat: Seat, number: GameNumber) -> Side {
  :first  | 1 => :west
  :second | 2 => :west
  _       | _ => :east
}

// Each student gets each side once, and the two are never on the same one.
claim every seat: Seat { side_for(seat, 1) != side_for(seat, 2) }
claim every number: GameNumber { side_for(:first, number) != side_for(:second, number) }

// All that decides how a match goes. `programs` is by Seat.
pub data Contest { seed: Int, programs: [Program; 2] }

// A game after that many turns. Both start from one field, and the second swaps the programs.
pub spec fn Contest.game_after(self, number: GameNumber, turns: Int) -> Game? {
  decreases turns

  if turns <= 0 { return opening(@seed) }
  game = try @game_after(number, turns - 1)
  [first, second] = @programs
  if number == 1 { game.after_turn(first, second) } else { game.after_turn(second, first) }
}

// This is optional only because growing a field isn't proved never to panic.
fn opening(seed: Int) -> Game? { Game(seed) }

// Each student has what their own program delivered from the west in one game, and from the east in
// the other.
pub spec fn Contest.is_scored_by(self, showings: [Showing; 2]) -> Bool {
  @game_after(1, 100) is some(one)
    and @game_after(2, 100) is some(two)
    and showings[0].berries == [one.delivered[0], two.delivered[1]]
    and showings[1].berries == [one.delivered[1], two.delivered[0]]
}

// Plays one game to its end, and shows `watch` the result of each turn. Scoring and replays both go
// through here. The dice belong to the sides of the field, so each student gets the same luck.
pub fn Contest.play_game(self, number: GameNumber, watch: fn(Game, [RobotTurn])) -> Game {
  claim terminates
  claim result.turns_played == 100
  claim @game_after(number, 100) == result

  west: Seat = if side_for(:first, number) is :west { :first } else { :second }
  var game = Game(@seed)
  while not game.is_over() {
    invariant @game_after(number, game.turns_played) == game

    turns = game.play_turn(@programs[Int(west)], @programs[Int(west.other())])
    watch(game, turns)
  }

  game
}

// How often robots got as far as a rule, and how often it then fired or couldn't be judged.
// `faulted` is 0 for a match that was played before it was counted.
pub data Usage { reached: Int = 0, fired: Int = 0, faulted: Int = 0 }

pub fn Usage.add(edit self, more: Usage) {
  // A new counter won't compile until it's listed here.
  Usage { reached, fired, faulted } = more

  @reached += reached
  @fired += fired
  @faulted += faulted
}

// How one student's program did. `berries` is by game. `usage` follows the program's lines, but is
// empty in a practice's matches, since `Practice.usage` has one total for them all.
pub data Showing { berries: [Int; 2] = [0, 0], forfeits: Int = 0, usage: List<Usage> }

pub fn Showing.total(self) -> Int { @berries[0] + @berries[1] }

fn Showing.count(edit self, decision: Decision) {
  if decision.outcome is :forfeits(_) { @forfeits += 1 }
  for check in decision.checks {
    @usage[check.line].reached += 1
    if check.verdict is :fired { @usage[check.line].fired += 1 }
    if check.verdict is :faulted { @usage[check.line].faulted += 1 }
  }
}

// The result is by Seat.
pub fn Contest.play(self) -> [Showing; 2] {
  // A match that couldn't finish would hold up every later night.
  claim never panics except [field.grow, Showing.count]
  claim terminates

  claim @is_scored_by(result)

  @play_watched((_, _, _) => {})
}

// Plays the match, and shows `watch` each robot's turn, in order of game, turn and robot.
pub fn Contest.play_watched(self, watch: fn(Seat, GameNumber, RobotTurn)) -> [Showing; 2] {
  claim @is_scored_by(result)

  var showings = [blank_showing(@programs[0]), blank_showing(@programs[1])]
  for number in 1..=2 {
    ended = @play_game(number, (_, turns) => {
      for id, turn in turns {
        seat: Seat = if side_for(:first, number) == side_of(id) { :first } else { :second }
        showings[Int(seat)].count(turn.decision)
        watch(seat, number, turn)
      }
    })

    for seat in Seat.all {
      showings[Int(seat)].berries[number - 1] = ended.delivered[Int(side_for(seat, number))]
    }
  }

  showings
}

// It makes no difference to either total which student is drawn first.
pub proof fn seats_are_fair(one_way: Contest, other_way: Contest) {
  require other_way.seed == one_way.seed
  require other_way.programs[0] == one_way.programs[1]
    and other_way.programs[1] == one_way.programs[0]

  claim if one_way.play() returns these and other_way.play() returns those {
    every seat in 0..2 { these[seat].berries.sum() == those[1 - seat].berries.sum() }
  }

  prove every turns in 0..=100 {
    one_way.game_after(1, turns) == other_way.game_after(2, turns)
  }

  prove every turns in 0..=100 {
    one_way.game_after(2, turns) == other_way.game_after(1, turns)
  }
}

fn blank_showing(program: Program) -> Showing {
  Showing { usage: List.filled(program.lines.size, Usage {}) }
}

pub type MatchResult = won | drew | lost

pub fn result_for(mine: Showing, theirs: Showing) -> MatchResult {
  claim (result is :won) == (mine.berries.sum() > theirs.berries.sum())
  claim (result is :lost) == (mine.berries.sum() < theirs.berries.sum())

  if mine.total() > theirs.total() {
    :won
  } else if mine.total() == theirs.total() {
    :drew
  } else {
    :lost
  }
}
