// One game: two teams on a field, a turn at a time.
//
// Replays aren't stored, but played again from the seed and the programs. So a change to how a game
// goes, here or in the modules that this uses, has to keep the old way for matches already played.
part turn_rules, proofs/game

import random
import ./brain { Action, Decision, Outcome, Plan }
import ./field { Field, Side, Square, area }
import ./language { Program }
import ./movement
import ./senses { Chalk, Memory, Occupant, Senses, Sighting, View, offset_of }

pub const turn_count = 100
pub const team_size = 3
pub const robot_count = 2 * team_size
pub const basket_size = 3

// The west team's robots come first.
pub type RobotId = Int where 0 <= it < robot_count

pub fn side_of(id: RobotId) -> Side {
  if id < team_size { :west } else { :east }
}

// A robot's number within its team.
pub fn number_of(id: RobotId) -> Int { id % team_size + 1 }

pub type Basket = Int where 0 <= it <= basket_size

pub data Robot { memory: Memory = [0; 4], carrying: Basket = 0, was_bumped: Bool = false }

// What came of a robot's turn.
pub type Effect =
  | moved
  | hit_wall
  | hit_robot
  | picked
  | no_berry
  | basket_full
  | delivered(Basket)
  | not_home
  | waited
  | forfeited

pub data RobotTurn { senses: Senses, decision: Decision, effect: Effect }

type TurnsPlayed = Int where 0 <= it <= turn_count

pub type Game {
  seed: Int,
  pub readonly turns_played: TurnsPlayed = 0,
  pub readonly field: Field,
  pub readonly places: List<Square>,  // by RobotId
  pub readonly robots: [Robot; robot_count] = [Robot {}; robot_count],
  pub readonly chalk: [[Chalk; area]; 2] = [[0; area]; 2],  // by Side, and then by square
  pub readonly delivered: [Int; 2] = [0, 0],                // by Side
} where places.size == robot_count
  claim movement.are_apart(@places)
  claim @delivered[0] >= 0 and @delivered[1] >= 0
  claim @field.berries.sum() + @robots.sum(robot => robot.carrying) + @delivered.sum() <= 3 * area

pub fn Game.new(seed: Int) -> Game {
  places = List.filled_by(robot_count, id => {
    Square { x: 0, y: 2 * number_of(id) }.seen_from(side_of(id))
  })

  Game { seed, field: field.grow(seed), places }
}

pub fn Game.is_over(self) -> Bool { @turns_played == turn_count }

spec fn Game.berries_in_all(self) -> Int {
  @field.berries.sum() + @robots.sum(robot => robot.carrying) + @delivered.sum()
}

spec fn Game.is_untouched(self, before: Game, id: RobotId) -> Bool {
  at = before.places[id].index()
  @robots[id].memory == before.robots[id].memory
    and @robots[id].carrying == before.robots[id].carrying
    and @field.berries[at] == before.field.berries[at]
    and @chalk[0][at] == before.chalk[0][at]
    and @chalk[1][at] == before.chalk[1][at]
}

// Every robot decides before any of them acts. The result is by RobotId.
pub fn Game.play_turn(edit self, west: Program, east: Program) -> List<RobotTurn> {
  require not @is_over()

  claim never panics
  claim @turns_played == old @turns_played + 1
  claim @berries_in_all() == (old self).berries_in_all()

  // A robot only loses its turn to a fault in its own decision.
  claim result.size == robot_count
  claim every id in 0..robot_count {
    (result[id].effect is :forfeited) == (result[id].decision.outcome is :forfeits(_))
  }

  // A robot that forfeits stays as it was, and so does the square that it's on.
  claim every id in 0..robot_count {
    if result[id].effect is :forfeited {
      @places[id] == old @places[id] and @is_untouched(old self, id)
    }
  }

  // Each robot decides by its own team's program, from the game as it was when the turn began.
  claim every id in 0..robot_count { result[id].senses == (old self).senses_of(id) }
  claim every id in 0..robot_count {
    result[id].decision == brain.decide(if id < 3 { west } else { east }, result[id].senses)
  }

  // Then they all act at once.
  spec outcomes = result.map(turn => turn.decision.outcome)
  claim @follows_from(old self, outcomes)
  claim every id in 0..robot_count { result[id].effect == (old self).effect_for(id, outcomes) }

  sensed = List.filled_by(robot_count, id => @senses_of(id))
  decisions = List.filled_by(robot_count, id => {
    brain.decide(if side_of(id) is :west { west } else { east }, sensed[id])
  })

  effects = @carry_out(decisions.map(decision => decision.outcome))
  @turns_played += 1
  List.filled_by(robot_count, id => {
    RobotTurn { senses: sensed[id], decision: decisions[id], effect: effects[id] }
  })
}

// A claim can't call `play_turn`, since that edits the game, so it calls this.
pub fn Game.after_turn(self, west: Program, east: Program) -> Game? {
  if @is_over() { return none }
  var next = copy self
  _ = next.play_turn(west, east)
  next
}

fn Game.senses_of(self, id: RobotId) -> Senses {
  // Each robot rolls its own dice each turn, so that no program can disturb another robot's luck.
  var rng = random.stream(@seed, 1 + @turns_played * robot_count + id)
  Senses {
    view: @team_view(side_of(id)).view_from(@places[id]),
    memory: @robots[id].memory,
    carrying: @robots[id].carrying,
    turn: @turns_played + 1,
    robot: number_of(id),
    was_bumped: @robots[id].was_bumped,
    dice: 1 + rng.below(6),
    luck: rng.below(12),
  }
}

// All that one team can see of a game. It has nothing of the other team's but where its robots are.
pub type TeamView { side: Side, field: read Field, places: [Square], chalk: [Chalk] }
  where places.size == robot_count, chalk.size == area

pub fn Game.team_view(self, side: Side) -> TeamView {
  TeamView { side, field: @field, places: @places, chalk: @chalk[Int(side)] }
}

fn TeamView.view_from(self, place: Square) -> View {
  View(offset => {
    square = place.moved(@side, offset) else return Sighting { is_wall: true }
    seen = @sighting(square)
    if square == place { Sighting { ..seen, occupant: :itself } } else { seen }
  })
}

pub fn TeamView.sighting(self, square: Square) -> Sighting {
  occupant: Occupant = match @places.find(square) {
    none => :nobody
    some(id) => if side_of(id) == @side { :friend } else { :rival }
  }

  Sighting {
    is_wall: @field.is_rock[square.index()],
    is_home: square.is_home_of(@side),
    has_berry: @field.berries[square.index()] > 0,
    occupant,
    chalk: @chalk[square.index()],
  }
}

// Apart from moving, a robot only changes itself and the square that it's on. No two share a
// square, so the order of this loop doesn't matter.
fn Game.carry_out(edit self, outcomes: [Outcome]) -> List<Effect> {
  require outcomes.size == robot_count

  claim @turns_played == old @turns_played
  claim @berries_in_all() == (old self).berries_in_all()
  claim result.size == robot_count
  claim every id in 0..robot_count { (result[id] is :forfeited) == (outcomes[id] is :forfeits(_)) }
  claim every id in 0..robot_count {
    if outcomes[id] is :forfeits(_) {
      @places[id] == old @places[id] and @is_untouched(old self, id)
    }
  }

  claim @follows_from(old self, outcomes)
  claim every id in 0..robot_count { result[id] == (old self).effect_for(id, outcomes) }

  wishes = List.filled_by(robot_count, id => @wish(id, outcomes[id]))
  ends = movement.settle(@places, wishes)
  var effects = List<Effect>()
  for id in 0..robot_count {
    invariant every done in 0..id { @has_acted(old self, done, outcomes[done]) }
    invariant every done in 0..id {
      @robots[done].was_bumped
        == (action_of(outcomes[done]) is :step(_) and ends[done] == @places[done])
    }

    invariant every later in id..robot_count { @is_untouched(old self, later) }
    invariant @has_scored(old self, outcomes, id)
    invariant @keeps_the_rest(old self)
    invariant effects.size == id
    invariant every done in 0..id { effects[done] == (old self).effect_for(done, outcomes) }

    effects.push(@act(id, outcomes[id], wishes[id], ends[id]))
  }

  @places = ends
  effects
}

// The square that a robot would end on if it had the field to itself.
fn Game.wish(self, id: RobotId, outcome: Outcome) -> Square {
  spec aim = @aim(id, action_of(outcome))
  claim (Int(result.x), Int(result.y)) == if @is_open(aim) { aim } else { @spot(id) }

  :acts(Plan { action: :step(direction), .. }) = outcome else return @places[id]
  target = @places[id].moved(side_of(id), offset_of(direction)) else return @places[id]
  if @field.is_rock[target.index()] { @places[id] } else { target }
}

fn Game.act(edit self, id: RobotId, outcome: Outcome, wish: Square, end: Square) -> Effect {
  claim @places == old @places and @turns_played == old @turns_played
  claim @berries_in_all() == (old self).berries_in_all()
  claim (result is :forfeited) == (outcome is :forfeits(_))
  claim if outcome is :acts(plan) {
    result == match plan.action {
      :step(_) if wish == @places[id] => :hit_wall
      :step(_) => if end == @places[id] { :hit_robot } else { :moved }
      action => (old self).effect_in_place(id, action)
    }
  }

  claim every other in 0..robot_count {
    if other != id or result is :forfeited { @is_untouched(old self, other) }
  }

  claim @has_acted(old self, id, outcome) and @keeps_the_rest(old self)
  claim @delivered[id / 3] == old @delivered[id / 3] + (old self).dropped_by(id, outcome)
  claim @delivered[1 - id / 3] == old @delivered[1 - id / 3]
  claim @robots[id].was_bumped
    == (action_of(outcome) is :step(_) and (wish == @places[id] or end == @places[id]))
  claim every other in 0..robot_count { other == id or @robots[other] == old @robots[other] }

  :acts(plan) = outcome else {
    @robots[id].was_bumped = false
    return :forfeited
  }

  start = @places[id]
  effect: Effect = match plan.action {
    :step(_) => if wish == start { :hit_wall } else if end == start { :hit_robot } else { :moved }
    :pick => @pick(id)
    :drop => @drop(id)
    :wait => :waited
  }

  @chalk[Int(side_of(id))][start.index()] = plan.chalk
  @robots[id].memory = plan.memory
  @robots[id].was_bumped = effect is :hit_wall | :hit_robot
  effect
}

fn Game.pick(edit self, id: RobotId) -> Effect {
  at = @places[id].index()
  if @field.berries[at] == 0 { return :no_berry }
  if @robots[id].carrying == basket_size { return :basket_full }

  @field.berries[at] -= 1
  @robots[id].carrying += 1
  :picked
}

fn Game.drop(edit self, id: RobotId) -> Effect {
  if not @places[id].is_home_of(side_of(id)) { return :not_home }

  berries = @robots[id].carrying
  @robots[id].carrying = 0
  @delivered[Int(side_of(id))] += berries
  :delivered(berries)
}
