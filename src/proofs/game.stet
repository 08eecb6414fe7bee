// A team learns nothing of its rival but what the rival's robots do: not their rules, numbers or
// chalk, and not whether one that stood still had forfeited.
part of game

// These differ at most in the other team's chalk, and in what its robots remember.
pub spec fn Game.looks_like(self, other: Game, side: Side) -> Bool {
  @seed == other.seed
    and @turns_played == other.turns_played
    and @field == other.field
    and @places == other.places
    and @delivered == other.delivered
    and @chalk[Int(side)] == other.chalk[Int(side)]
    and every id in 0..robot_count {
      @robots[id].carrying == other.robots[id].carrying
        and if side_of(id) == side { @robots[id] == other.robots[id] }
    }
}

// Plays a turn of two games that look alike to a team, against two different rivals. If the rivals'
// robots choose the same actions, the team's robots have the same turns, and the games still look
// alike. Nothing calls this: it's here to be proved.
pub fn keeps_rival_secret(
  edit one: Game,
  edit other: Game,
  side: Side,
  programs: [Program; 2],
  other_programs: [Program; 2],
) -> ProofOnly<Bool> fails nothing {
  require not one.is_over(), not other.is_over()
  proved require one.looks_like(other, side), programs[Int(side)] == other_programs[Int(side)]

  claim result

  these = one.play_turn(programs[0], programs[1])
  those = other.play_turn(other_programs[0], other_programs[1])

  spec act_alike = every id in 0..robot_count {
    side_of(id) == side
      or action_of(these[id].decision.outcome) == action_of(those[id].decision.outcome)
  }

  prove every id in 0..robot_count {
    if side_of(id) == side {
      these[id].senses == those[id].senses and these[id].decision == those[id].decision
    }
  }

  proof if act_alike {
    goes_alike(
      old one,
      old other,
      one,
      other,
      side,
      these.map(turn => turn.decision.outcome),
      those.map(turn => turn.decision.outcome),
    )
  }

  proof_only(
    if act_alike {
      one.looks_like(other, side)
        and every id in 0..robot_count { side_of(id) != side or these[id] == those[id] }
    }
  )
}

proof fn goes_alike(
  one: Game,
  other: Game,
  one_after: Game,
  other_after: Game,
  side: Side,
  these: [Outcome],
  those: [Outcome],
) {
  require one.looks_like(other, side), one_after.turns_played == other_after.turns_played
  require one_after.follows_from(one, these), other_after.follows_from(other, those)
  require every id in 0..robot_count {
    action_of(these[id]) == action_of(those[id])
      and if side_of(id) == side { these[id] == those[id] }
  }

  claim one_after.looks_like(other_after, side)
  claim every id in 0..robot_count {
    side_of(id) != side or one.effect_for(id, these) == other.effect_for(id, those)
  }

  prove every id in 0..robot_count { one.lets_step(id, these) == other.lets_step(id, those) }
  prove every id in 0..robot_count {
    side_of(id) != side or one.effect_for(id, these) == other.effect_for(id, those)
  }

  prove every id in 0..robot_count { one_after.places[id] == other_after.places[id] }
  prove every at in 0..area { one_after.field.berries[at] == other_after.field.berries[at] }
  prove every at in 0..area {
    one_after.chalk[Int(side)][at] == other_after.chalk[Int(side)][at]
  }
}
