// Runs a program for one robot's turn. It changes nothing: the game applies what it decides.
part rulebook

import ./language {
  Comparison, Direction, Ending, Expression, Line, Note, Number, Program, Question, Rule, Thing,
  Value,
}
import ./senses { Chalk, Memory, Offset, Senses, here, offset_of }

// How many times a robot may start from the top of its rules in one turn.
pub const max_passes = 20

pub type Action = step(Direction) | pick | drop | wait

// `chalk` is the mark to leave on the square that the robot starts the turn on.
pub data Plan { action: Action, memory: Memory, chalk: Chalk }

pub type Fault =
  | unreadable_line
  | divided_by_zero
  | number_too_large(Int)
  | bad_mark(Int)
  | not_in_sight(Thing)
  | endless

// A forfeit holds no plan, so nothing that its rules wrote down can take effect.
pub type Outcome = acts(Plan) | forfeits(Fault)

// `skipped` has the position of the first condition that was false. A rule has `fired` once its
// conditions hold, even if its actions then go wrong.
pub type Verdict = skipped(Size) | fired | faulted

// `line` is a position in the program's lines.
pub data Check { line: Size, verdict: Verdict }

// `checks` has every rule that the robot looked at, in order.
pub data Decision { checks: List<Check>, outcome: Outcome }

pub fn decide(program: Program, senses: Senses) -> Decision {
  // No program can crash the game or hold it up.
  claim never panics
  claim terminates
  claim result.checks.size <= max_passes * program.lines.size
  claim every check in result.checks { check.line < program.lines.size }

  // It forfeits just when the rulebook says so, and otherwise does as the first rule that fits
  // says.
  claim result.outcome.is_by_the_book(program, senses)

  // A student who takes no risk never loses a turn.
  claim if program.lines.all(line => line.meaning is :rule(rule) and is_harmless(rule)) {
    result.outcome is :acts(_)
  }

  var mind = Mind { senses, memory: senses.memory, chalk: senses.view.at(here).chalk }
  var checks = List<Check>()
  spec fresh = mind
  for pass in 0..max_passes {
    invariant checks.size <= pass * program.lines.size

    spec whole = fresh.turn(program, max_passes)
    spec rest = mind.turn(program, max_passes - pass)

    invariant if whole returns end { rest returns same and same == end }
    invariant if whole fails fault { rest fails fault }

    found = mind.run_first_match(program, edit checks) catch fault {
      return Decision { checks, outcome: :forfeits(fault) }
    }

    if found is some(action) {
      plan = Plan { action, memory: mind.memory, chalk: mind.chalk }
      return Decision { checks, outcome: :acts(plan) }
    }
  }

  Decision { checks, outcome: :forfeits(:endless) }
}

// What the robot senses, and what it has written down so far this turn.
type Mind { senses: Senses, memory: Memory, chalk: Chalk }

// Returns none if the rule that fired ends with `again`.
fn Mind.run_first_match(edit self, program: Program, edit checks: List<Check>) -> Action? {
  claim checks.size <= old checks.size + program.lines.size
  claim @senses == old @senses
  spec pass = (old self).pass(program)
  claim if pass fails fault { fails fault }
  claim if pass returns (noted, ending) {
    succeeds
      and self == noted
      and if result is some(action) {
        action.carries_out(ending, @senses)
      } else {
        ending is :again
      }
  }

  for index, line in program.lines {
    spec whole = @first_fit(program.lines, 0)
    spec rest = @first_fit(program.lines, index)

    invariant self == old self
    invariant if whole fails fault { rest fails fault } else { rest == whole }

    :rule(rule) = line.meaning else {
      checks.push(Check { line: index, verdict: :faulted })
      fail Fault.unreadable_line
    }

    verdict = @judge(rule) catch fault {
      checks.push(Check { line: index, verdict: :faulted })
      fail fault
    }

    checks.push(Check { line: index, verdict })
    if verdict is :fired {
      for at, note in rule.notes {
        spec all = (old self).with_notes(rule.notes, 0)
        spec others = @with_notes(rule.notes, at)

        invariant if all fails fault { others fails fault } else { others == all }

        @write_down(note)
      }

      return @action_for(rule.ending)
    }
  }

  :wait
}

fn Mind.judge(self, rule: Rule) -> Verdict {
  spec fits = @meets_all(rule.conditions, 0)
  claim if fits fails fault { fails fault } else { succeeds and (result is :fired) == fits }

  for index, condition in rule.conditions {
    if @answer(condition.question) == condition.is_negated { return :skipped(index) }
  }

  :fired
}

fn Mind.answer(self, question: Question) -> Bool {
  claim same as Mind.is_so

  match question {
    :square_is(direction, :chalk) => @chalk_at(direction) > 0
    :square_is(direction, thing) => @senses.view.at(place(direction)).is_a(thing)
    :sees(thing) => @senses.view.nearest(thing) is not none
    :bumped => @senses.was_bumped
    :compare(left, comparison, right) => compare(@work_out(left), comparison, @work_out(right))
  }
}

fn place(direction: Direction?) -> Offset { offset_of(direction else return here) }

// A robot can read a mark that it made earlier in the same turn.
fn Mind.chalk_at(self, direction: Direction?) -> Chalk {
  if direction is none { @chalk } else { @senses.view.at(place(direction)).chalk }
}

fn compare(left: Number, comparison: Comparison, right: Number) -> Bool {
  match comparison {
    :equal => left == right
    :unequal => left != right
    :less => left < right
    :at_most => left <= right
    :greater => left > right
    :at_least => left >= right
  }
}

fn Mind.work_out(self, expression: Expression) -> Number {
  claim same as Mind.exactly

  match expression {
    :value(value) => @value_of(value)
    :arithmetic(first, operator, second) => calculate(@value_of(first), operator, @value_of(second))
  }
}

fn calculate(left: Number, operator: language.Operator, right: Number) -> Number {
  exact: Int = match operator {
    :plus => left + right
    :minus => left - right
    :times => left * right
    :divide => if right == 0 { fail Fault.divided_by_zero } else { left / right }
    :remainder => if right == 0 { fail Fault.divided_by_zero } else { left % right }
  }

  Number.of(exact) else fail Fault.number_too_large(exact)
}

fn Mind.value_of(self, value: Value) -> Number {
  match value {
    :literal(number) => number
    :remembered(slot) => @memory[Int(slot)]
    :carrying => @senses.carrying
    :turn => @senses.turn
    :robot => @senses.robot
    :dice => @senses.dice
    :chalk(direction) => @chalk_at(direction)
  }
}

fn Mind.write_down(edit self, note: Note) {
  spec noted = (old self).with_note(note)
  claim if noted fails fault { fails fault } else { succeeds and self == noted }

  match note {
    :set(slot, expression) => @memory[Int(slot)] = @work_out(expression)
    :mark(expression) => {
      number = @work_out(expression)
      @chalk = Chalk.of(number) else fail Fault.bad_mark(number)
    }
  }
}

fn Mind.action_for(self, ending: Ending) -> Action? {
  match ending {
    :move(direction) => :step(direction)
    :move_toward(thing) => @step_toward(thing)
    :move_randomly => @free_step(_ => true) else :wait
    :pick => :pick
    :drop => :drop
    :wait => :wait
    :again => none
  }
}

fn Mind.step_toward(self, thing: Thing) -> Action {
  // A robot always knows the way home, which is the whole west edge.
  if thing is :home {
    if @senses.view.at(here).is_home { return :wait }
    return @free_step(way => way.east < 0) else @free_step(way => way.east == 0) else :wait
  }

  goal = @senses.view.nearest(thing) else fail Fault.not_in_sight(thing)
  closer = @free_step(way => way.east * goal.east + way.south * goal.south > 0)
  if closer is some(step) { return step }

  // Going round can't help if what's in the way is the goal itself.
  if goal.steps() == 1 { :wait } else { @free_step(_ => true) else :wait }
}

// Picks one of the free squares next to the robot that `is_wanted` accepts.
fn Mind.free_step(self, is_wanted: fn(Offset) -> Bool) -> Action? {
  ways = Direction.all.filter(direction => {
    is_wanted(offset_of(direction)) and @senses.view.at(offset_of(direction)).is_a(:free)
  })

  if ways.is_empty() { none } else { :step(ways[@senses.luck % ways.size]) }
}
