// What a program means, as README.md tells it to students. Only claims use this. It shares only the
// robot's senses with the code that runs a program, so that a slip in that code can't change both.
part of brain

// Whether this is what the rulebook gives a robot with that program and those senses.
pub spec fn Outcome.is_by_the_book(self, program: Program, senses: Senses) -> Bool {
  fresh = Mind { senses, memory: senses.memory, chalk: senses.view.at(here).chalk }
  (mind, ending) = fresh.turn(program, passes_left: 20) catch fault {
    return self == :forfeits(fault)
  }

  self is :acts(plan)
    and plan.memory == mind.memory
    and plan.chalk == mind.chalk
    and plan.action.carries_out(ending, senses)
}

// This leaves open which free square a robot chooses, and when it finds none worth stepping to.
spec fn Action.carries_out(self, ending: Ending, senses: Senses) -> Bool {
  match ending {
    :move(direction) => self == :step(direction)
    :move_toward(_) | :move_randomly =>
      self is :wait or (self is :step(way) and senses.view.at(offset_of(way)).is_a(:free))
    :pick => self is :pick
    :drop => self is :drop
    :wait => self is :wait
    :again => false
  }
}

// What the robot has noted by the end of its turn, and the ending that it comes to.
spec fn Mind.turn(self, program: Program, passes_left: Int) -> (Mind, Ending) fails Fault {
  decreases passes_left

  if passes_left <= 0 { fail Fault.endless }
  (noted, ending) = @pass(program)
  if ending is :again { noted.turn(program, passes_left - 1) } else { (noted, ending) }
}

spec fn Mind.pass(self, program: Program) -> (Mind, Ending) fails Fault {
  rule = @first_fit(program.lines, 0) else return (self, :wait)
  noted = @with_notes(rule.notes, 0)
  if rule.ending is :move_toward(thing) and thing is not :home {
    if @senses.view.nearest(thing) is none { fail Fault.not_in_sight(thing) }
  }

  (noted, rule.ending)
}

spec fn Mind.first_fit(self, lines: [Line], from: Int) -> Rule? fails Fault {
  decreases lines.size - from
  claim if lines.all(line => line.meaning is :rule(rule) and is_harmless(rule)) {
    succeeds and if result is some(rule) { is_harmless(rule) }
  }

  line = try lines.get(from)
  :rule(rule) = line.meaning else fail Fault.unreadable_line
  if @meets_all(rule.conditions, 0) { rule } else { @first_fit(lines, from + 1) }
}

// The conditions after one that's false aren't worked out, so they can't go wrong.
spec fn Mind.meets_all(self, conditions: [language.Condition], from: Int) -> Bool fails Fault {
  decreases conditions.size - from
  claim if conditions.all(condition => is_safe_to_ask(condition.question)) { succeeds }

  condition = conditions.get(from) else return true
  @is_so(condition.question) != condition.is_negated and @meets_all(conditions, from + 1)
}

spec fn Mind.is_so(self, question: Question) -> Bool fails Fault {
  match question {
    :square_is(none, :chalk) => @chalk != 0
    :square_is(none, thing) => @senses.view.at(here).is_a(thing)
    :square_is(some(direction), thing) => @senses.view.at(offset_of(direction)).is_a(thing)
    :sees(thing) => @senses.view.nearest(thing) is not none
    :bumped => @senses.was_bumped
    :compare(left, comparison, right) => {
      excess = @exactly(left) - @exactly(right)
      match comparison {
        :equal => excess == 0
        :unequal => excess != 0
        :less => excess < 0
        :at_most => excess <= 0
        :greater => excess > 0
        :at_least => excess >= 0
      }
    }
  }
}

spec fn Mind.with_notes(self, notes: [Note], from: Int) -> Mind fails Fault {
  decreases notes.size - from
  claim if notes.all(note => is_safe_to_note(note)) { succeeds }
  claim if succeeds { result.senses == @senses }

  note = notes.get(from) else return self
  @with_note(note).with_notes(notes, from + 1)
}

spec fn Mind.with_note(self, note: Note) -> Mind fails Fault {
  var noted = self
  match note {
    :set(slot, expression) => noted.memory[Int(slot)] = @exactly(expression)
    :mark(expression) => {
      mark = @exactly(expression)
      if mark < 0 or mark > 9 { fail Fault.bad_mark(mark) }
      noted.chalk = mark
    }
  }

  noted
}

spec fn Mind.exactly(self, expression: Expression) -> Number fails Fault {
  match expression {
    :value(value) => @number_for(value)
    :arithmetic(first, operator, second) => {
      (left, right) = (@number_for(first), @number_for(second))
      if operator is :divide | :remainder and right == 0 { fail Fault.divided_by_zero }
      number = match operator {
        :plus => left + right
        :minus => left - right
        :times => left * right
        :divide => left / right
        :remainder => left % right
      }

      if number < -999 or number > 999 { fail Fault.number_too_large(number) }
      number
    }
  }
}

spec fn Mind.number_for(self, value: Value) -> Number {
  match value {
    :literal(number) => number
    :remembered(slot) => @memory[Int(slot)]
    :carrying => @senses.carrying
    :turn => @senses.turn
    :robot => @senses.robot
    :dice => @senses.dice
    :chalk(none) => @chalk
    :chalk(some(direction)) => @senses.view.at(offset_of(direction)).chalk
  }
}

// A rule that takes none of the risks that students are warned about.
spec fn is_harmless(rule: Rule) -> Bool {
  rule.conditions.all(condition => is_safe_to_ask(condition.question))
    and rule.notes.all(note => is_safe_to_note(note))
    and rule.ending is :move(_) | :move_toward(:home) | :move_randomly | :pick | :drop | :wait
}

spec fn is_safe_to_ask(question: Question) -> Bool {
  :compare(left, _, right) = question else return true
  left is :value(_) and right is :value(_)
}

spec fn is_safe_to_note(note: Note) -> Bool {
  note is :set(_, :value(_)) | :mark(:value(:literal(0..=9)))
}
