// Replays, which are made by playing the game again. Each is from one student's side, and shows
// where their rival's robots went but nothing of why. Their routes are in replay_routes.stet.
import error
import json { Json }
import ./access { Viewer }
import ./contest { Contest, GameNumber, Seat, Showing }
import ./explain
import ./field { Side }
import ./game { Game, RobotTurn, team_size, turn_count }
import ./language { Program }
import ./practice { MatchNumber, Practice }
import ./reporting
import ./senses { Memory }
import ./state { State }

pub type TurnNumber = Int where 1 <= it <= turn_count
pub type RobotNumber = Int where 1 <= it <= team_size

// One game that a student played, and how it was scored.
pub type Recording {
  contest: Contest,
  game_number: GameNumber,
  seat: Seat,
  opponent: Text,
  scored: [Showing; 2],
}

pub fn of_night(state: State, viewer: Viewer, night: Int, game_number: GameNumber) -> Recording {
  (row, seat) = error.found(reporting.match_of(state, viewer, night))
  :played(scored) = row.progress
    else fail error.conflict("that match hasn't been played yet", code: "still_playing")

  opponent = reporting.name_of(state, row.student(seat.other()))
  Recording { contest: access.contest_for(state, night, row), game_number, seat, opponent, scored }
}

pub fn of_practice(row: Practice, match_number: MatchNumber, game_number: GameNumber) -> Recording {
  scored = error.found(row.matches.get(match_number - 1))
  Recording {
    contest: row.contest(match_number),
    game_number,
    seat: :first,
    opponent: row.opponent.name,
    scored,
  }
}

fn Recording.side(self) -> Side { contest.side_for(@seat, @game_number) }

fn Recording.program(self) -> read Program { @contest.programs[Int(@seat)] }

// Shows `watch` the game after each turn, and the turns of this student's robots only.
fn Recording.play(self, watch: fn(Game, [RobotTurn])) {
  first = if @side() is :west { 0 } else { team_size }
  ended =
    @contest.play_game(@game_number, (game, turns) => watch(game, turns[first..first + team_size]))
  for seat in Seat.all {
    berries = ended.delivered[Int(contest.side_for(seat, @game_number))]
    if berries != @scored[Int(seat)].berries[@game_number - 1] {
      fail error.other("a replay doesn't end with the score that was saved")
    }
  }
}

// `fired` has the line of each rule that fired, which is several if one ended with `again`. `line`
// and `rule` are where the turn ended, and are left out if no rule fitted.
data Move is Json { robot: Int, fired: List<Int>, line: Int?, rule: Text?, outcome: Text }

// `field` and the berries are as they were after the turn.
data Frame { turn: Int, robots: List<Move>, field: List<Text>, berries: Int, opponent_berries: Int }
pub data Replay is Json { opponent: Text, legend: Text, start: List<Text>, turns: List<Frame> }

pub fn Recording.replay(self) -> Replay {
  var frames = List<Frame>()
  @play((game, turns) => frames.push(Frame {
    turn: game.turns_played,
    robots: turns.map(turn => move_of(@program(), turn)),
    field: explain.picture(game, @side()),
    berries: game.delivered[Int(@side())],
    opponent_berries: game.delivered[Int(contest.side_for(@seat.other(), @game_number))],
  }))

  start = explain.picture(Game(@contest.seed), @side())
  Replay { opponent: @opponent, legend: explain.legend, start, turns: frames }
}

fn move_of(program: Program, turn: RobotTurn) -> Move {
  fired = turn.decision.checks.filter(check => check.verdict is :fired)
  last = explain.deciding_line(program, turn.decision)
  Move {
    robot: turn.senses.robot,
    fired: fired.map(check => program.lines[check.line].number),
    line: last?.number,
    rule: last.map(line => excerpt(line.text)),
    outcome: explain.outcome(turn),
  }
}

const max_excerpt_chars = 200

// A replay quotes a rule for every move of the game, so a long one is cut.
fn excerpt(rule: Str) -> Text {
  if rule.char_count() <= max_excerpt_chars { return rule }
  "{rule.first_chars(max_excerpt_chars)}…"
}

data Remembered { a: Int, b: Int, c: Int, d: Int }
data Step { line: Int, rule: Text, verdict: Text }

// One decision: what the robot knew, each rule that it looked at, and what came of it.
pub data Explanation is Json {
  saw: List<Text>,
  ground: List<Text>,
  chalk: List<Text>,
  carrying: Int,
  dice: Int,
  bumped: Bool,
  memory_before: Remembered,
  steps: List<Step>,
  outcome: Text,
  memory_after: Remembered,
}

pub fn Recording.explanation(self, turn: TurnNumber, robot: RobotNumber) -> Explanation {
  var found: Explanation? = none
  @play((game, turns) => {
    if game.turns_played == turn { found = explanation_of(@program(), turns[robot - 1]) }
  })

  found else panic("a game plays every turn")
}

fn explanation_of(program: Program, turn: RobotTurn) -> Explanation {
  RobotTurn { senses, decision, .. } = turn
  steps = List.filled_by(decision.checks.size, step => {
    line = program.lines[decision.checks[step].line]
    Step { line: line.number, rule: line.text, verdict: explain.verdict(program, decision, step) }
  })

  after = if decision.outcome is :acts(plan) { plan.memory } else { senses.memory }
  Explanation {
    saw: explain.surroundings(senses.view),
    ground: explain.ground(senses.view),
    chalk: explain.chalk_marks(senses.view),
    carrying: senses.carrying,
    dice: senses.dice,
    bumped: senses.was_bumped,
    memory_before: remembered(senses.memory),
    steps,
    outcome: explain.outcome(turn),
    memory_after: remembered(after),
  }
}

fn remembered(memory: Memory) -> Remembered {
  [a, b, c, d] = memory
  Remembered { a, b, c, d }
}
