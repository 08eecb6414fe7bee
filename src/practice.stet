// A practice: a run of matches on numbered fields, between a student's program and a sparring
// partner. It holds all that its report and replays need, so nothing that's saved later affects it.
import ./contest { Contest, Showing, Usage }
import ./language { Edition, Program, latest_edition }
import ./parser
import ./state { Source }

pub const last_field = 9_999
pub const max_matches = 20

// A field's number is its seed.
pub type FieldNumber = Int where 1 <= it <= last_field
pub type MatchNumber = Int where 1 <= it <= max_matches

pub type Opponent = forager | idle | saved

// What's by Seat has the student first, which gives them the west side in game 1.
pub data Practice {
  edition: Edition,
  sources: [Source; 2],  // by Seat
  opponent: Opponent,
  first_field: FieldNumber,

  // Each match by Seat. To save room, the showings leave out their usage.
  matches: List<[Showing; 2]>,

  // The student's usage, over all the matches.
  usage: List<Usage>,
}

// A practice that has played no match yet.
pub fn Practice.new(
  take sources: [Source; 2],
  opponent: Opponent,
  first_field: FieldNumber,
) -> Practice {
  usage = List.filled(parser.parse_in(latest_edition, sources[0]).lines.size, Usage {})
  Practice { edition: latest_edition, sources, opponent, first_field, matches: [], usage }
}

// The program that the student sent, as it was read then.
pub fn Practice.program(self) -> Program { parser.parse_in(@edition, @sources[0]) }

pub fn Practice.field_of(self, number: MatchNumber) -> Int { @first_field + number - 1 }

// Scoring and replays both start from this.
pub fn Practice.contest(self, number: MatchNumber) -> Contest {
  Contest {
    seed: @field_of(number),
    programs: [@program(), parser.parse_in(@edition, @sources[1])],
  }
}

pub fn Practice.after_next_match(self) -> Practice {
  require @matches.size < max_matches

  [mine, theirs] = @contest(@matches.size + 1).play()
  var next = copy self
  next.matches.push([Showing { ..mine, usage: [] }, Showing { ..theirs, usage: [] }])
  for index, usage in mine.usage {
    next.usage[index].reached += usage.reached
    next.usage[index].fired += usage.fired
  }

  next
}
