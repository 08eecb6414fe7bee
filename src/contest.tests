import ./parser { parse }
import ./samples { gatherer, mixed_up, wanderer }

fn play(seed: Int, first: Str, second: Str) -> [Showing; 2] {
  Contest { seed, programs: [parse(first), parse(second)] }.play()
}

test "it makes no difference who starts on which side" (
  seed: Int,
  ann: List<(u8, u8)>,
  bo: List<(u8, u8)>,
) {
  one_way = play(seed, mixed_up(ann), mixed_up(bo))
  other_way = play(seed, mixed_up(bo), mixed_up(ann))
  for seat in 0..2 {
    swapped = other_way[1 - seat]
    expect one_way[seat] == Showing { ..swapped, berries: [swapped.berries[1], swapped.berries[0]] }
  }
}

test "a program draws with itself, though one side of the field is better" {
  [first, second] = play(3, gatherer, gatherer)
  expect result_for(first, second) == :drew and first.berries[0] != first.berries[1]
}

test "a better program wins" {
  [first, second] = play(each(0..10), wanderer, gatherer)
  expect result_for(first, second) == :lost and result_for(second, first) == :won
}

test "an endless program forfeits its turns, and its rival plays on" {
  [endless, rival] = play(1, "always again", gatherer)
  expect endless.forfeits == 600 and endless.total() == 0
  expect rival.forfeits == 0 and rival == play(1, "", gatherer)[1]
}

test "rules are counted over both games" {
  source = "if turn = 1 then wait\nif turn > 100 then pick\nif robot = 1 then fly\nalways drop"
  expect play(1, gatherer, source)[1].usage == [
    Usage { reached: 600, fired: 6 },
    Usage { reached: 594, fired: 0 },
    Usage { reached: 594, fired: 0, faulted: 594 },
    Usage { reached: 0, fired: 0 },
  ]
}

// If this fails, the game has changed, and stored matches won't replay as they were scored.
test "a match goes the same way in every release" {
  rival = """
    if robot = 1 and see rival then move toward rival
    if dice = 6 then mark turn % 11, move east
    if chalk west > 7 then set a to a + 1, move north
    {gatherer}
    """
  expect play(2027, gatherer, rival).map(showing => (showing.berries, showing.forfeits))
    == [([23, 20], 0), ([9, 12], 9)]
}
