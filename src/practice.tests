import ./field
import ./parser { parse }
import ./samples { gatherer, mixed_up, wanderer }

fn played(source: Source, rival: Source, first_field: FieldNumber, count: MatchNumber) -> Practice {
  var practice = Practice([source, rival], :saved, first_field)
  for _ in 0..count { practice = practice.after_next_match() }
  practice
}

type Few = Int where 1 <= it <= 3

test "a practice's matches go as a night's would on those fields, and its usage adds them up" (
  mine: List<(u8, u8)>,
  theirs: List<(u8, u8)>,
  first_field: FieldNumber,
  count: Few,
) {
  practice = played(mixed_up(mine), mixed_up(theirs), first_field, count)
  programs = [parse(mixed_up(mine)), parse(mixed_up(theirs))]
  nights = List.filled_by(count, at => Contest { seed: first_field + at, programs }.play())
  expect practice.matches.size == count
  for at, night in nights {
    for seat in 0..2 {
      expect practice.matches[at][seat] == Showing { ..night[seat], usage: [] }
    }
  }

  expect practice.usage == List.filled_by(programs[0].lines.size, line => Usage {
    reached: nights.sum(night => night[0].usage[line].reached),
    fired: nights.sum(night => night[0].usage[line].fired),
    faulted: nights.sum(night => night[0].usage[line].faulted),
  })
}

// If this fails, kept practices won't replay as they were scored.
test "a field's number gives the same match in every release" {
  scores = [1, 9_999].map(field => {
    played(gatherer, wanderer, field, 1).matches[0].map(showing => showing.berries)
  })

  expect scores == [[[40, 40], [14, 16]], [[18, 39], [10, 1]]]
}

test "every number has a field of its own" {
  layouts = List.filled_by(last_field, at => {
    practice = Practice(["", ""], :idle, at + 1)
    "{field.grow(practice.contest(1).seed).berries}"
  })

  expect Set.of(layouts).size == last_field
}

fn lost_at(turn: Int, robot: Int, why: Fault) -> LostTurn {
  LostTurn { match_number: 1, game: 1, turn, robot, why }
}

test "a lost turn is counted under the line that it ended on, and only for the student" {
  source = """
    # The robots go round between the first two rules.
    if robot = 2 and a = 0 then set a to 1, again
    if robot = 2 then set a to 0, again
    if robot = 3 and 1 / chalk = 1 then wait
    if turn = 100 then mark 10, wait
    """
  expect played(source, "always fly", 1, 2).losses == Map.of_pairs([
    (3, Losses { count: 400, first: lost_at(1, 2, :endless) }),
    (4, Losses { count: 400, first: lost_at(1, 3, :divided_by_zero) }),
    (5, Losses { count: 4, first: lost_at(100, 1, :bad_mark(10)) }),
  ])

  expect played("always wait", source, 1, 2).losses.is_empty()
}
