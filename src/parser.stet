// Reads a program. Any text is one, since a line with a mistake is kept along with what's wrong.
import ./language {
  Comparison, Condition, Direction, Edition, Ending, Expression, Line, Meaning, Note, Number,
  Operator, Program, Question, Rule, Slot, Thing, Value, latest_edition, max_number,
}

pub fn parse(source: Str) -> Program { parse_in(latest_edition, source) }

pub fn parse_in(edition: Edition, source: Str) -> Program {
  claim never panics
  claim terminates

  var lines = List<Line>()

  // Some editors begin a file with a byte order mark.
  for index, whole in source.trim_prefix("\u{feff}").lines() {
    text = whole.cut('#').0.trim()
    is_blank = if edition == 1 { text.is_empty() } else { text.is_blank() }
    if not is_blank {
      lines.push(Line { number: index + 1, text, meaning: meaning_of(text) })
    }
  }

  Program { lines }
}

type Mistake { message: Text }

fn meaning_of(text: Str) -> Meaning {
  var words = Words { all: split_words(text.lower_ascii()) }
  rule = words.rule() catch mistake { return :unreadable(mistake.message) }
  :rule(rule)
}

// Symbols need no spaces around them, so "a>=1" is three words.
fn split_words(text: Str) -> List<Text> {
  var spaced = "", previous: Char = ' '
  for character in text.chars {
    is_one_symbol = character == '=' and previous is '<' | '>' | '!' | '='
    if (is_symbol(character) or is_symbol(previous)) and not is_one_symbol { spaced.push(' ') }
    spaced.push_char(if character.is_space() { ' ' } else { character })
    previous = character
  }

  spaced.words().map(word => copy word)
}

fn is_symbol(character: Char) -> Bool {
  character is ',' | '+' | '-' | '*' | '/' | '%' | '=' | '<' | '>' | '!'
}

// A line's words, and how many of them have been read.
type Words { all: List<Text>, at: Size = 0 } where at <= all.size

// Reads the next word if `recognize` knows it.
fn Words.accept_as<T: Plain>(edit self, recognize: fn(Str) -> T?) -> T? {
  found = try recognize(try @all.get(@at))
  @at += 1
  found
}

fn Words.accept(edit self, wanted: Str) -> Bool {
  @accept_as(word => if word == wanted { some(()) } else { none }) is not none
}

fn Words.expected(self, wanted: Str) -> Mistake {
  word = @all.get(@at) else return Mistake { message: "Expected {wanted}, but the line ended." }
  Mistake { message: "Expected {wanted}, but found \"{word}\".{odd_character_advice(word)}" }
}

// A character outside printable ASCII may be invisible, or look just like the right one.
fn odd_character_advice(word: Str) -> Text {
  odd = word.chars.first_where(character => character is not ' '..='~') else return ""
  " Rules can't use its character U+{Int(odd).hex(4).upper_ascii()}, so type that part again."
}

fn Words.rule(edit self) -> Rule {
  var conditions = List<Condition>(), notes = List<Note>()
  if @accept("if") {
    conditions.push(@condition())
    while @accept("and") { conditions.push(@condition()) }
    if not @accept("then") { fail @expected(`"and" or "then"`) }
  } else if not @accept("always") {
    fail @expected(`"if" or "always"`)
  }

  while @note() is some(note) {
    notes.push(note)
    if not @accept(",") {
      fail @expected("a comma and then move, pick, drop, wait or again")
    }
  }

  ending = @ending()
  if @at < @all.size { fail @expected("the rule to end there") }
  Rule { conditions, notes, ending }
}

fn Words.condition(edit self) -> Condition {
  start = @at
  var is_negated = @accept("not")
  direction = @accept_as(word => Direction.from_name(word))
  question: Question = if direction is not none or @accept("here") {
    if not @accept("is") { fail @expected(`"is"`) }
    if @accept("not") { is_negated = not is_negated }
    :square_is(direction, @thing())
  } else if @accept("see") {
    :sees(@thing())
  } else if @accept("bumped") {
    :bumped
  } else {
    @comparison()
  }

  Condition { text: @all[start..@at].join(" "), is_negated, question }
}

fn Words.comparison(edit self) -> Question {
  left = @expression(`a condition, such as "here is berry", "see chalk" or "carrying > 0"`)
  comparison = @accept_as(word => Comparison.all.filter(each => each.symbol == word).pop())
    else fail @expected("=, !=, <, <=, > or >=")
  :compare(left, comparison, @expression())
}

fn Words.thing(edit self) -> Thing {
  @accept_as(word => Thing.from_name(word))
    else fail @expected("berry, wall, home, friend, rival, chalk or free")
}

const any_value = "a number, a, b, c, d, carrying, turn, robot, dice or chalk"

fn Words.expression(edit self, wanted: Str = any_value) -> Expression {
  left = @value(wanted)
  operator = @accept_as(word => Operator.all.filter(each => each.symbol == word).pop())
    else return :value(left)
  :arithmetic(left, operator, @value(any_value))
}

fn Words.value(edit self, wanted: Str) -> Value {
  if @accept_as(word => Slot.from_name(word)) is some(slot) { return :remembered(slot) }
  if @accept("carrying") { return :carrying }
  if @accept("turn") { return :turn }
  if @accept("robot") { return :robot }
  if @accept("dice") { return :dice }
  if @accept("chalk") {
    return :chalk(
      if @accept("here") { none } else { @accept_as(word => Direction.from_name(word)) }
    )
  }

  is_negative = @accept("-")
  if @accept_as(word => Number.of(try word.to_int())) is some(number) {
    return :literal(if is_negative { -number } else { number })
  }

  is_numeral = is_negative or (@all.get(@at) is some(word) and word.bytes.all(b => b.is_digit()))
  fail @expected(if is_numeral { "a number from -{max_number} to {max_number}" } else { wanted })
}

fn Words.note(edit self) -> Note? {
  if @accept("mark") { return :mark(@expression()) }
  if not @accept("set") { return none }

  slot = @accept_as(word => Slot.from_name(word)) else fail @expected("a, b, c or d")
  if not @accept("to") { fail @expected(`"to"`) }
  :set(slot, @expression())
}

fn Words.ending(edit self) -> Ending {
  if @accept("pick") { return :pick }
  if @accept("drop") { return :drop }
  if @accept("wait") { return :wait }
  if @accept("again") { return :again }
  if not @accept("move") { fail @expected("set, mark, move, pick, drop, wait or again") }

  if @accept("randomly") { return :move_randomly }
  if @accept("toward") { return :move_toward(@thing()) }
  direction = @accept_as(word => Direction.from_name(word))
    else fail @expected("north, east, south, west, toward or randomly")
  :move(direction)
}
