// What a turn does, as README.md tells it to students. Only claims use this. Each rule reads just
// the game as the turn began and what the robots chose, so none can depend on who acts first.
part of game

// To everyone else, a robot that forfeits is one that waits.
spec fn action_of(outcome: Outcome) -> Action {
  if outcome is :acts(plan) { plan.action } else { :wait }
}

// The column and row that a robot is making for. The east team's compass is turned round.
spec fn Game.aim(self, id: RobotId, action: Action) -> (Int, Int) {
  Square { x, y } = @places[id]
  stride = if id < 3 { 1 } else { -1 }
  match action {
    :step(:north) => (x, y - stride)
    :step(:east) => (x + stride, y)
    :step(:south) => (x, y + stride)
    :step(:west) => (x - stride, y)
    :pick | :drop | :wait => (x, y)
  }
}

spec fn Game.is_open(self, at: (Int, Int)) -> Bool {
  0 <= at.0 < 15 and 0 <= at.1 < 9 and not @field.is_rock[at.1 * 15 + at.0]
}

spec fn Game.spot(self, id: RobotId) -> (Int, Int) { (@places[id].x, @places[id].y) }

// A robot steps just onto an open square that was empty, and that no other is stepping onto.
spec fn Game.lets_step(self, id: RobotId, outcomes: [Outcome]) -> Bool {
  require outcomes.size == robot_count

  aim = @aim(id, action_of(outcomes[id]))
  @is_open(aim) and every other in 0..robot_count {
    @spot(other) != aim and (other == id or @aim(other, action_of(outcomes[other])) != aim)
  }
}

spec fn Game.has_moved(self, before: Game, id: RobotId, outcomes: [Outcome]) -> Bool {
  require outcomes.size == robot_count

  action = action_of(outcomes[id])
  if before.lets_step(id, outcomes) {
    @spot(id) == before.aim(id, action) and not @robots[id].was_bumped
  } else {
    @spot(id) == before.spot(id) and @robots[id].was_bumped == (action is :step(_))
  }
}

spec fn Game.picked_by(self, id: RobotId, outcome: Outcome) -> Int {
  can_pick = @field.berries[@places[id].index()] > 0 and @robots[id].carrying < 3
  if action_of(outcome) is :pick and can_pick { 1 } else { 0 }
}

spec fn Game.is_at_home(self, id: RobotId) -> Bool {
  @places[id].x == if id < 3 { 0 } else { 14 }
}

spec fn Game.dropped_by(self, id: RobotId, outcome: Outcome) -> Int {
  if action_of(outcome) is :drop and @is_at_home(id) { @robots[id].carrying } else { 0 }
}

// A robot's numbers and berries, and the square that it began on, follow from its own choice alone.
spec fn Game.has_acted(self, before: Game, id: RobotId, outcome: Outcome) -> Bool {
  (at, team) = (before.places[id].index(), id / 3)
  (picked, dropped) = (before.picked_by(id, outcome), before.dropped_by(id, outcome))
  (memory, chalk) = match outcome {
    :acts(plan) => (plan.memory, plan.chalk)
    :forfeits(_) => (before.robots[id].memory, before.chalk[team][at])
  }

  @robots[id].memory == memory
    and @robots[id].carrying == before.robots[id].carrying + picked - dropped
    and @field.berries[at] == before.field.berries[at] - picked
    and @chalk[team][at] == chalk
    and @chalk[1 - team][at] == before.chalk[1 - team][at]
}

// What a replay says came of a robot's turn.
spec fn Game.effect_for(self, id: RobotId, outcomes: [Outcome]) -> Effect {
  require outcomes.size == robot_count

  :acts(plan) = outcomes[id] else return :forfeited
  if plan.action is not :step(_) { return @effect_in_place(id, plan.action) }
  if @lets_step(id, outcomes) { return :moved }
  if @is_open(@aim(id, plan.action)) { :hit_robot } else { :hit_wall }
}

spec fn Game.effect_in_place(self, id: RobotId, action: Action) -> Effect {
  match action {
    :pick if @field.berries[@places[id].index()] == 0 => :no_berry
    :pick => if @robots[id].carrying < 3 { :picked } else { :basket_full }
    :drop => if @is_at_home(id) { :delivered(@robots[id].carrying) } else { :not_home }
    :step(_) | :wait => :waited
  }
}

spec fn Game.has_same_square(self, before: Game, at: Int) -> Bool {
  require 0 <= at < area

  @field.berries[at] == before.field.berries[at]
    and @chalk[0][at] == before.chalk[0][at]
    and @chalk[1][at] == before.chalk[1][at]
}

// The dice, the rocks and every square that had no robot on it stay as they were.
spec fn Game.keeps_the_rest(self, before: Game) -> Bool {
  @seed == before.seed and @field.is_rock == before.field.is_rock and every at in 0..area {
    (any id in 0..robot_count { before.places[id].index() == at }) or @has_same_square(before, at)
  }
}

// Each team scores what its own robots drop at home. Only the first `count` robots have acted.
spec fn Game.has_scored(self, before: Game, outcomes: [Outcome], count: Int) -> Bool {
  require outcomes.size == robot_count

  var west = before.delivered[0], east = before.delivered[1]
  for id in 0..3 {
    if id < count { west += before.dropped_by(id, outcomes[id]) }
    if id + 3 < count { east += before.dropped_by(id + 3, outcomes[id + 3]) }
  }

  @delivered[0] == west and @delivered[1] == east
}

// This leaves nothing open: one game follows from `before` and those outcomes, which are by
// RobotId.
spec fn Game.follows_from(self, before: Game, outcomes: [Outcome]) -> Bool {
  outcomes.size == robot_count
    and every id in 0..robot_count { @has_moved(before, id, outcomes) }
    and every id in 0..robot_count { @has_acted(before, id, outcomes[id]) }
    and @has_scored(before, outcomes, robot_count)
    and @keeps_the_rest(before)
}
