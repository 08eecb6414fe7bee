// A practice: a run of matches on numbered fields, between a student's program and a sparring
// partner. It holds all that its report and replays need, so nothing that's saved later affects it.
import ./brain { Fault }
import ./contest { Contest, GameNumber, Showing, Usage }
import ./explain
import ./game { RobotTurn }
import ./language { Edition, Program, latest_edition }
import ./parser
import ./state { Source }

pub const last_field = 9_999
pub const max_matches = 20

// A field's number is its seed.
pub type FieldNumber = Int where 1 <= it <= last_field
pub type MatchNumber = Int where 1 <= it <= max_matches

pub type Opponent = forager | idle | saved

const forager_file: [u8] = embed "../examples/forager.txt"
pub const forager: Source = forager_file.utf8_lossy()

pub data LostTurn { match_number: MatchNumber, game: GameNumber, turn: Int, robot: Int, why: Fault }

// The turns that one line cost the student's robots.
pub data Losses { count: Int, first: LostTurn }

// What's by Seat has the student first, which gives them the west side in game 1.
pub data Practice {
  edition: Edition,
  sources: [Source; 2],  // by Seat
  opponent: Opponent,
  first_field: FieldNumber,

  // Each match by Seat. To save room, the showings leave out their usage.
  matches: List<[Showing; 2]>,

  // These are the student's, over all the matches. `losses` is by line number.
  usage: List<Usage>,
  losses: Map<Int, Losses> = Map(),
}

// A practice that has played no match yet.
pub fn Practice.new(
  take sources: [Source; 2],
  opponent: Opponent,
  first_field: FieldNumber,
) -> Practice {
  usage = List.filled(parser.parse_in(latest_edition, sources[0]).lines.size, Usage {})
  Practice { edition: latest_edition, sources, opponent, first_field, matches: [], usage }
}

// The program that the student sent, as it was read then.
pub fn Practice.program(self) -> Program { parser.parse_in(@edition, @sources[0]) }

pub fn Practice.field_of(self, number: MatchNumber) -> Int { @first_field + number - 1 }

// Scoring and replays both start from this.
pub fn Practice.contest(self, number: MatchNumber) -> Contest {
  claim result.seed == @first_field + number - 1
  claim every seat in 0..2 {
    result.programs[seat] == parser.parse_in(@edition, @sources[seat])
  }

  Contest {
    seed: @field_of(number),
    programs: [@program(), parser.parse_in(@edition, @sources[1])],
  }
}

pub fn Practice.after_next_match(self) -> Practice {
  require @matches.size < max_matches

  // The score that's kept is that of the games which a replay of this match will play.
  claim result.matches.size == @matches.size + 1
  claim result.contest(@matches.size + 1).is_scored_by(result.matches[@matches.size])

  // Earlier matches keep their scores, and all that their replays start from.
  claim result.matches[..@matches.size] == @matches[..]
  claim result.edition == @edition and result.sources == @sources
  claim result.first_field == @first_field

  number = @matches.size + 1
  contest = @contest(number)
  var next = copy self
  [mine, theirs] = contest.play_watched((seat, game, turn) => {
    if seat is :first { next.count_loss(contest.programs[0], number, game, turn) }
  })

  next.matches.push([Showing { ..mine, usage: [] }, Showing { ..theirs, usage: [] }])
  for index, usage in mine.usage { next.usage[index].add(usage) }

  next
}

// Turns come in the order that they're played, so the first that's counted is the earliest.
fn Practice.count_loss(
  edit self,
  program: Program,
  match_number: MatchNumber,
  game: GameNumber,
  turn: RobotTurn,
) {
  :forfeits(why) = turn.decision.outcome else return
  line = explain.deciding_line(program, turn.decision) else panic("a turn is lost on some line")
  first = LostTurn { match_number, game, turn: turn.senses.turn, robot: turn.senses.robot, why }
  @losses.get_or_insert(line.number, Losses { count: 0, first }).count += 1
}
