// The rule language, as it is once a program has been read. README.md describes it for students.

// A night is always replayed in the edition of the language that it was played in. In the first,
// only ASCII spaces made a blank line.
pub const latest_edition = 2

pub type Edition = Int where 1 <= it <= latest_edition

pub const max_number = 999

pub type Number = Int where -max_number <= it <= max_number

// Directions are a team's own: its home is always to the west.
pub type Direction = north | east | south | west

pub type Thing = berry | wall | home | friend | rival | chalk | free

// The numbers that a robot remembers from turn to turn.
pub type Slot = a | b | c | d

pub type Value =
  | literal(Number)
  | remembered(Slot)
  | carrying
  | turn
  | robot
  | dice
  | chalk(Direction?)  // None is the robot's own square.

pub table Operator | symbol: Str {
  plus             | "+"
  minus            | "-"
  times            | "*"
  divide           | "/"
  remainder        | "%"
}

pub type Expression = value(Value) | arithmetic(Value, Operator, Value)

pub table Comparison | symbol: Str {
  equal              | "="
  unequal            | "!="
  less               | "<"
  at_most            | "<="
  greater            | ">"
  at_least           | ">="
}

pub type Question =
  | square_is(Direction?, Thing)  // None is the robot's own square.
  | sees(Thing)
  | bumped
  | compare(Expression, Comparison, Expression)

pub data Condition { text: Text, is_negated: Bool, question: Question }

// Something that a rule writes down before it ends. It takes no time.
pub type Note = set(Slot, Expression) | mark(Expression)

pub type Ending = move(Direction) | move_toward(Thing) | move_randomly | pick | drop | wait | again

pub data Rule { conditions: List<Condition>, notes: List<Note>, ending: Ending }

// A line that can't be read stays in the program, and stops any robot that reaches it.
pub type Meaning = rule(Rule) | unreadable(Text)

// `number` counts blank lines and comments too, as the student's editor does.
pub data Line { number: Int, text: Text, meaning: Meaning }

pub data Program { lines: List<Line> }
