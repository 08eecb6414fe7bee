// The rows that record nights and matches. Records and who has met whom are counted from their
// indexes, so there's no second copy to drift.
import server/store
import ./contest { Seat, Showing }
import ./language { Edition, Program }
import ./parser

pub data Night { started_at: Moment, bye: Text?, edition: Edition = 1 }

// Reads a program that was entered in this night, as it was read then.
pub fn Night.program(self, source: Str) -> Program { parser.parse_in(@edition, source) }

pub data NightIndexes { bye: store.Index<Text> }

pub NightIndexes is store.Indexes<Int, Night> {
  fn add_keys(edit self, _number: Int, night: Night) {
    if night.bye is some(student) { @bye.add(student) }
  }
}

// The night's number, and the match's place within that night.
pub type MatchKey = (Int, Int)

pub type Progress = due(Moment) | played([Showing; 2])

// The students and their showings are by Seat.
pub data Match { students: [Text; 2], seed: Int, progress: Progress }

pub fn Match.student(self, seat: Seat) -> Str { @students[Int(seat)] }

spec fn Match.is_between(self, one: Str, other: Str) -> Bool {
  [first, second] = @students
  (first == one and second == other) or (first == other and second == one)
}

pub data MatchIndexes {
  seats: store.Index<(Text, Int)>,      // a student and a night
  meetings: store.Index<(Text, Text)>,  // a student and their opponent
  results: store.Index<(Text, Text)>,   // a student and the name of a MatchResult
  due: store.Due,
}

pub type Matches = store.Table<MatchKey, Match, store.InMemory, MatchIndexes>

// A match counts from when it's drawn, whether or not it has been played.
pub spec fn have_met(matches: Matches, one: Str, other: Str) -> Bool {
  any key: MatchKey {
    matches.row(key) is some(row)
      and ((row.students[0] == one and row.students[1] == other)
        or (row.students[0] == other and row.students[1] == one))
  }
}

pub spec fn adds_match(before: Matches, after: Matches, students: [Text; 2]) -> Bool {
  any key: MatchKey {
    before.row(key) is none
      and after.row(key) is some(row)
      and row.is_between(students[0], students[1])
  }
}

pub MatchIndexes is store.Indexes<MatchKey, Match> {
  fn add_keys(edit self, key: MatchKey, row: Match) {
    claim every seat: (Text, Int) {
      @seats.has(seat)
        == ((old @seats).has(seat)
          or seat == (row.students[0], key.0)
          or seat == (row.students[1], key.0))
    }

    claim every pair: (Text, Text) {
      @meetings.has(pair)
        == ((old @meetings).has(pair)
          or pair == (row.students[0], row.students[1])
          or pair == (row.students[1], row.students[0]))
    }

    // The standings count each student's own result, and nothing until there's a score.
    claim every counted: (Text, Text) {
      @results.has(counted)
        == ((old @results).has(counted)
          or (row.progress is :played([first, second])
            and (counted == (row.students[0], contest.result_for(first, second).name)
              or counted == (row.students[1], contest.result_for(second, first).name))))
    }

    if row.progress is :due(time) { @due.add(time) }

    // A proof about `all_by` can't see through a loop here.
    @add_seat(key.0, row, :first)
    @add_seat(key.0, row, :second)
  }
}

fn MatchIndexes.add_seat(edit self, night: Int, row: Match, seat: Seat) {
  student = row.student(seat)
  @seats.add_unique((student, night))
  @meetings.add((student, row.student(seat.other())))
  if row.progress is :played(showings) {
    result = contest.result_for(showings[Int(seat)], showings[Int(seat.other())])
    @results.add((student, result.name))
  }
}
