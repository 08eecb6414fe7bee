// What the reports and replays of nights and practices have in common.
import json { Json }
import ./access { Viewer }
import ./contest { Seat, Showing, Usage }
import ./history { Match }
import ./language { Line, Program }
import ./state { State }

// A student's match on that night and their seat in it, unless they had the bye or sat it out.
pub fn match_of(state: State, viewer: Viewer, night: Int) -> (Match, Seat)? {
  (_, row) = try state.matches.find(it => it.seats, (viewer.student(), night))
  (row, if row.student(:first) == viewer.student() { :first } else { :second })
}

// A student who is removed stays in their opponents' results, without a name.
pub fn name_of(state: State, student: Str) -> Text {
  state.students.get(student)?.name else "a former student"
}

// `berries` are by game.
pub data Score { berries: [Int; 2], opponent_berries: [Int; 2], forfeited_turns: Int }

pub fn score_of(mine: Showing, theirs: Showing) -> Score {
  Score { berries: mine.berries, opponent_berries: theirs.berries, forfeited_turns: mine.forfeits }
}

pub type Idleness = unreadable | went_wrong | never_reached | never_true

// Says why a rule never ran, or returns none if it did.
fn idleness(line: Line, usage: Usage) -> Idleness? {
  claim (result is none) == (usage.fired > 0)

  if usage.fired > 0 { return none }
  if line.meaning is :unreadable(_) { return :unreadable }
  if usage.faulted > 0 { return :went_wrong }
  if usage.reached == 0 { :never_reached } else { :never_true }
}

pub data IdleRule is Json { line: Int, text: Text, why: Idleness }

pub fn idle_rules(program: Program, usage: [Usage]) -> List<IdleRule> {
  var idle = List<IdleRule>()
  for index, line in program.lines {
    if idleness(line, usage[index]) is some(why) {
      idle.push(IdleRule { line: line.number, text: line.text, why })
    }
  }

  idle
}
