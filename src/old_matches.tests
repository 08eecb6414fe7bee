// Replays are played again from a seed and two programs, so a match has to go the same way in every
// release. If a test here fails, matches that are already stored won't replay as they were scored.
// That includes teaching the parser a line that it couldn't read before.
import codec
import sha256 { Sha256 }
import ./brain { Check }
import ./contest { Contest }
import ./game { Game, RobotTurn }
import ./language { Comparison, Direction, Operator, Slot, Thing }
import ./parser { parse }

const pinned: [u8] = embed "golden/matches.txt"

// Both teams play this, and one has a row's rule on top. It isn't a shared sample, since an edit
// would change every row.
const base = """
  if here is home and carrying > 0 then drop
  if bumped then move randomly
  if carrying = 3 then mark dice, move toward home
  if here is berry then set a to a + 1, pick
  if see berry then move toward berry
  if dice > 3 then mark robot, move east
  always move randomly
  """

data Row { seed: Int, outcome: Text, rule: Text }

fn rows() -> List<Row> {
  pinned.utf8_lossy().lines().filter(line => not line.starts_with("//")).map(line => {
    [seed, outcome, rule] = line.split('|').list() else panic("a row has three columns")
    Row {
      seed: seed.trim().to_int() else panic("a seed is a number"),
      outcome: outcome.trim(),
      rule: rule.trim(),
    }
  })
}

fn contest_with(seed: Int, rule: Str) -> Contest {
  Contest { seed, programs: [parse("{rule}\n{base}"), parse(base)] }
}

// The digest has what happened and not a replay's sentences, which are free to be reworded.
fn outcome_of(seed: Int, rule: Str) -> Text {
  contest = contest_with(seed, rule)
  var digest = Sha256(), totals = [0, 0]
  for number in 1..=2 {
    ended = contest.play_game(number, (game, turns) => {
      for id, turn in turns { digest.add("{game.places[id].index()} {record_of(turn)}\n") }
    })

    digest.add("{ended.field.is_rock} {ended.field.berries} {ended.chalk} {ended.delivered}\n")
    totals[0] += ended.delivered[number - 1]
    totals[1] += ended.delivered[2 - number]
  }

  "{totals[0].zero_pad(2)}:{totals[1].zero_pad(2)} {codec.hex(digest.digest()[..6])}"
}

fn record_of(turn: RobotTurn) -> Text {
  RobotTurn { senses, decision, effect } = turn
  checks = decision.checks.map(Check { line, verdict } => "{line} {verdict}").join(",")
  outcome = match decision.outcome {
    :acts(plan) => "{plan.action} {plan.memory} {plan.chalk}"
    :forfeits(fault) => "{fault}"
  }

  "{senses.dice} {senses.carrying} {senses.was_bumped} {senses.memory} {checks} {outcome} {effect}"
}

test "each pinned match goes turn for turn as it always has" {
  for row in rows() {
    expect (row.rule, outcome_of(row.seed, row.rule)) == (row.rule, row.outcome)
  }
}

test "each thing, direction, slot and symbol of the language is in a pinned rule" {
  readable = rows().filter(row => parse(row.rule).lines[0].meaning is :rule(_))
  words = readable.flat_map(row => row.rule.words().map(word => copy word))
  expect Thing.all.all(thing => words.has(thing.name))
  expect Direction.all.all(direction => words.has(direction.name))
  expect Slot.all.all(slot => words.has(slot.name))
  expect Operator.all.all(operator => words.has(operator.symbol))
  expect Comparison.all.all(comparison => words.has(comparison.symbol))
}

test "each kind of forfeit happens in a pinned match" {
  var kinds = Set<Text>()
  for row in rows() {
    _ = contest_with(row.seed, row.rule).play_game(
      1,
      (_, turns) => for turn in turns {
        if turn.decision.outcome is :forfeits(fault) { kinds.add(kind_of(fault)) }
      },
    )
  }

  expect kinds.size == 6
}

table kind_of(fault: brain.Fault) -> Str {
  :unreadable_line     => "unreadable"
  :divided_by_zero     => "division"
  :number_too_large(_) => "too large"
  :bad_mark(_)         => "mark"
  :not_in_sight(_)     => "not in sight"
  :endless             => "endless"
}
