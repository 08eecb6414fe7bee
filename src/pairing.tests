import random
import ./tutte

fn class_of(points: [Int], met: [(Id, Id)] = []) -> List<Entrant> {
  var class = points.map(total => {
    Entrant {
      points: total,
      nights: 50,
      matches_since_bye: 0,
      is_new: false,
      meetings: List.filled(points.size, 0),
    }
  })

  record_meetings(edit class, met)
  class
}

fn record_meetings(edit class: List<Entrant>, pairs: [(Id, Id)]) {
  for (one, other) in pairs {
    class[one].meetings[other] += 1
    class[other].meetings[one] += 1
  }
}

expect pair_as_usual([]) == Pairing { pairs: [], bye: none }
expect pair_as_usual(class_of([0])) == Pairing { pairs: [], bye: 0 }
expect pair_as_usual(class_of([0, 9, 1, 8])).pairs == [(1, 3), (2, 0)]
expect pair_as_usual(class_of([9, 8, 1, 0], met: [(0, 1)])).pairs == [(0, 2), (1, 3)]

// Each record is a student's points and nights.
fn class_with(records: [(Int, Int)]) -> List<Entrant> {
  var class = class_of(records.map(record => record.0))
  for id, (_, nights) in records { class[id].nights = nights }
  class
}

test "points a night are compared with no rounding" {
  class = class_with([(9_998, 9_999), (10_001, 10_000), (9_999, 10_000), (1, 1), (10_000, 9_999)])
  expect pair_as_usual(class) == Pairing { pairs: [(4, 1), (3, 2)], bye: 0 }
}

test "equal points a night are a tie, whoever has more in all" {
  expect pair_as_usual(class_with([(1, 3), (3, 9), (2, 6), (4, 12)])).pairs == [(0, 1), (2, 3)]
}

test "no night yet is level with no points, and below any" {
  expect pair_as_usual(class_with([(0, 5), (0, 0), (0, 3), (1, 9)])).pairs == [(3, 0), (1, 2)]
}

test "the leaders are split up if that spares the last two a rematch" {
  expect pair_as_usual(class_of([9, 8, 1, 0], met: [(2, 3)])).pairs == [(0, 2), (1, 3)]
}

test "the bye goes to the lowest ranked who has played most since one, and last to a newcomer" {
  var class = class_of([4, 2, 0])
  expect pair_as_usual(class).bye == 2
  class[2].is_new = true
  expect pair_as_usual(class).bye == 1
  class[0].matches_since_bye = 1
  expect pair_as_usual(class).bye == 0
  class[1].matches_since_bye = 1
  expect pair_as_usual(class).bye == 1
}

test "a student takes a second bye if that's the only way to avoid a rematch" {
  var class = class_of([4, 2, 0], met: [(0, 1), (0, 2)])
  for id in [1, 2] { class[id].matches_since_bye = 1 }
  expect pair_as_usual(class) == Pairing { pairs: [(1, 2)], bye: 0 }
}

test "once everyone has met, the class goes round again" {
  var class = class_of([6, 4, 2, 0])
  for _ in 0..9 { record_meetings(edit class, pair_as_usual(class).pairs) }
  expect class[0].meetings == [0, 3, 3, 3] and class[1].meetings == [3, 0, 3, 3]
}

// Tries every way to pair `left`, with one sitting out if there's an odd number.
fn fewest_rematches(class: [Entrant], left: [Id]) -> Int {
  if left.size < 2 { return 0 }

  var fewest = if left.size % 2 == 1 { fewest_rematches(class, left[1..]) } else { left.size }
  for other in left[1..] {
    rest = fewest_rematches(class, left[1..].filter(id => id != other))
    fewest = min(fewest, rest + if class[left[0]].meetings[other] > 0 { 1 } else { 0 })
  }

  fewest
}

fn expect_best_pairing(class: [Entrant]) {
  everyone: List<Id> = List.filled_by(class.size, id => id)
  Pairing { pairs, bye } = pair_as_usual(class)
  var seated = pairs.flat_map(((one, other)) => [one, other])
  if bye is some(id) { seated.push(id) }
  expect seated.sorted() == everyone

  rematches = pairs.count(((one, other)) => class[one].meetings[other] > 0)
  expect rematches == fewest_rematches(class, everyone)

  // The proof about the bye stops short of nights that have to have a rematch.
  resting = class[bye else return]
  for id, entrant in class {
    if not entrant.is_new and entrant.matches_since_bye > resting.matches_since_bye {
      expect fewest_rematches(class, everyone.filter(other => other != id)) > rematches
    }
  }
}

test "every history of up to six students gets the fewest rematches there could be" {
  size = each(2..=6)
  var possible = List<(Id, Id)>()
  for one in 0..size {
    for other in 0..one { possible.push((one, other)) }
  }

  for history in 0..1 << possible.size {
    var class = class_of(List.filled(size, 0))
    for bit, met in possible {
      if ((history >> bit) & 1) == 1 { record_meetings(edit class, [met]) }
    }

    expect_best_pairing(class)
  }
}

test "larger classes get the fewest rematches too" (seed: Int) {
  var rng = random.new(seed)
  var class = class_of(List.filled_by(rng.between(7, 10), _ => rng.below(6)))
  crowding = rng.float()
  for one in 0..class.size {
    class[one].matches_since_bye = rng.below(3)
    class[one].is_new = rng.chance(0.2)
    for other in 0..one {
      for _ in 0..2 {
        if rng.chance(crowding) { record_meetings(edit class, [(one, other)]) }
      }
    }
  }

  expect_best_pairing(class)
  expect fewest_by_algebra(class) == fewest_rematches(class, List.filled_by(class.size, id => id))
}

fn fewest_by_algebra(class: [Entrant]) -> Int {
  class.size / 2 - tutte.most_pairs(class.size, (one, other) => class[one].meetings[other] == 0)
}

// Each has only a few left to meet, so a pairing with no rematch is hard to find, or just missing.
test "classes of up to 100 get the fewest rematches" (seed: Int) {
  var rng = random.new(seed)
  var class = class_of(List.filled_by(rng.between(11, 100), _ => rng.below(40)))
  strangers_each = 1.0 + 6.0 * rng.float()
  for one in 0..class.size {
    class[one].matches_since_bye = rng.below(3)
    for other in 0..one {
      if not rng.chance(strangers_each / F64(class.size)) {
        record_meetings(edit class, List.filled(rng.between(1, 2), (one, other)))
      }
    }
  }

  rematches = pair_as_usual(class).pairs.count(((one, other)) => class[one].meetings[other] > 0)
  expect rematches == fewest_by_algebra(class)
}

// The proof about rematches supposes this of any links at all, even repeats and loops.
test "the graph library's matching is as large as any" (seed: Int) {
  var rng = random.new(seed)
  count = rng.between(1, each(8, 100))
  allowed = List.filled_by(rng.below(4 * count), _ => (rng.below(count), rng.below(count)))
  linked = Set.of(allowed)
  expect most_pairs(count, allowed)
    == tutte.most_pairs(count, (one, other) => linked.has((one, other)) or linked.has((other, one)))
}

expect most_pairs(0, []) == 0

test "a full class avoids rematches when the nearest opponent is always the wrong one" {
  // The lower half have all met each other, so each of them needs someone from the upper half.
  var class = class_of(List.filled_by(100, id => 100 - id))
  for one in 50..100 {
    for other in 50..one { record_meetings(edit class, [(one, other)]) }
  }

  pairs = pair_as_usual(class).pairs
  expect pairs.size == 50 and pairs.all(((higher, lower)) => lower == higher + 50)
}

test "a showcase's two meet, and the rest are paired by rank" {
  expect pair_with_showcase(class_of([0, 0]), (1, 0)).pairing.pairs == [(1, 0)]
  expect pair_with_showcase(class_of([5, 4, 3, 2, 1, 0]), (0, 5)).pairing.pairs
    == [(1, 2), (3, 4), (0, 5)]
  expect pair_with_showcase(class_of([4, 3, 2, 1, 0]), (0, 4)).pairing
    == Pairing { pairs: [(1, 2), (0, 4)], bye: 3 }
}

test "a showcase is ignored if it would give its two, or any others, a needless rematch" {
  class = class_of([3, 2, 1, 0], met: [each((0, 3), (1, 2))])
  expect pair_with_showcase(class, (0, 3)).pairing.pairs == [(0, 1), (2, 3)]
}

test "a showcase may add a rematch to a night that has to have one" {
  class = class_of([3, 2, 1, 0], met: [(0, 1), (0, 2), (0, 3), (1, 2)])
  expect pair_with_showcase(class, (0, 3)).pairing.pairs == [(1, 2), (0, 3)]
}

test "a showcase is ignored if one of its two is due the bye, unless another is equally due" {
  var class = class_of([2, 1, 0])
  class[2].matches_since_bye = 1
  expect pair_with_showcase(class, (1, 2)).pairing.bye == 2
  class[0].matches_since_bye = 1
  expect pair_with_showcase(class, (1, 2)).pairing.bye == 0
}

test "a showcase may leave the bye to a newcomer, if nobody has played since their own" {
  var class = class_of([2, 1, 0])
  class[2].is_new = true
  expect pair_with_showcase(class, (0, 1)).pairing.bye == 2
}

// Works out by trying every pairing whether the two should meet, and who may then have the bye.
fn expect_fair_showcase(class: [Entrant], showcase: (Id, Id)) {
  everyone: List<Id> = List.filled_by(class.size, id => id)
  rest = everyone.filter(id => id != showcase.0 and id != showcase.1)
  rematches = fewest_rematches(class, rest) + min(class[showcase.0].meetings[showcase.1], 1)
  is_needless_rematch = rematches > 0 and fewest_rematches(class, everyone) == 0
  can_meet = not is_needless_rematch and longest_run(class, rest) >= longest_run(class, everyone)

  ShowcaseDraw { outlook, pairing: drawn } = pair_with_showcase(class, showcase)
  expect outlook == if can_meet { :meets } else if is_needless_rematch { :rematch } else { :bye }
  expect can_meet == (drawn.pairs.has(showcase) or drawn.pairs.has((showcase.1, showcase.0)))
  if can_meet {
    expect drawn.pairs.count(((one, other)) => class[one].meetings[other] > 0) == rematches
    if drawn.bye is some(id) {
      expect class[id].matches_since_bye == longest_run(class, rest)
    }
  } else {
    expect drawn == pair_as_usual(class)
  }
}

// The most matches since a bye, of those whose bye would add no rematch. It's 0 if there's no bye.
fn longest_run(class: [Entrant], ids: [Id]) -> Int {
  if ids.size % 2 == 0 { return 0 }

  fewest = fewest_rematches(class, ids)
  could_rest = ids.filter(id => fewest_rematches(class, ids.filter(other => other != id)) == fewest)
  could_rest.map(id => class[id].matches_since_bye).max() else panic("someone has the bye")
}

test "a showcase is ignored only for a needless rematch or a bye out of turn" (seed: Int) {
  var rng = random.new(seed)
  var class = class_of(List.filled_by(rng.between(2, 8), _ => rng.below(6)))
  crowding = rng.float()
  for one in 0..class.size {
    class[one].is_new = rng.chance(0.2)
    if not class[one].is_new { class[one].matches_since_bye = rng.below(3) }
    for other in 0..one {
      if rng.chance(crowding) { record_meetings(edit class, [(one, other)]) }
    }
  }

  for one in 0..class.size {
    for other in 0..one { expect_fair_showcase(class, (one, other)) }
  }
}
