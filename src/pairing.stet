// Pairs the students for one night.
//
// Avoiding rematches comes first, and similar records second. Going down the ranking, each student
// gets the nearest opponent that still lets the rest be paired with the fewest rematches. A maximum
// matching answers that exactly, so a pairing with no rematch is never missed.
//
// That's `pair_as_usual`. If the teacher has picked a showcase, `pair_with_showcase`, in
// showcase_pairing.stet, decides between that and a pairing in which its two students meet.
part showcase_pairing, proofs/pairing

import graph

// A position in the list of entrants.
pub type Id = Size

pub data Entrant {
  points: Int,
  nights: Int,  // their matches and byes
  matches_since_bye: Size,
  is_new: Bool,
  meetings: List<Size>,  // by Id
}

// Whether they have more points a night. Multiplying out compares the two fractions exactly.
// Someone with no night yet has no points either, and counts as 0/1, since 0/0 would tie with
// everyone.
fn Entrant.outranks(self, other: Entrant) -> Bool {
  @points * max(other.nights, 1) > other.points * max(@nights, 1)
}

pub data Pairing { pairs: List<(Id, Id)>, bye: Id? }

pub fn Pairing.has_pair(self, one: Id, other: Id) -> Bool {
  @pairs.has((one, other)) or @pairs.has((other, one))
}

pub spec fn Pairing.seats_for(self, id: Int) -> Int {
  byes = if @bye is some(resting) and resting == id { 1 } else { 0 }
  @pairs.count(pair => pair.0 == id) + @pairs.count(pair => pair.1 == id) + byes
}

pub spec fn Pairing.seats_everyone(self, count: Int) -> Bool {
  every id in 0..count { @seats_for(id) == 1 }
    and every pair in @pairs { pair.0 < count and pair.1 < count }
    and if @bye is some(id) { id < count and count % 2 == 1 } else { count % 2 == 0 }
}

pub spec fn has_not_met(entrants: [Entrant], one: Int, other: Int) -> Bool {
  entrants.get(one) is some(entrant) and entrant.meetings.get(other) == 0
}

pub spec fn are_strangers(entrants: [Entrant], one: Id, other: Id) -> Bool {
  has_not_met(entrants, one, other) and has_not_met(entrants, other, one)
}

pub spec fn histories_agree(entrants: [Entrant]) -> Bool {
  every one in 0..entrants.size {
    every other in 0..entrants.size {
      has_not_met(entrants, one, other) == has_not_met(entrants, other, one)
    }
  }
}

pub spec fn Pairing.has_no_rematch(self, entrants: [Entrant]) -> Bool {
  every pair in @pairs { are_strangers(entrants, pair.0, pair.1) }
}

// It seats everyone, and has no rematch.
spec fn Pairing.is_fresh_for(self, entrants: [Entrant]) -> Bool {
  @seats_everyone(entrants.size) and @has_no_rematch(entrants)
}

spec fn is_owed_bye_before(one: Entrant, other: Entrant) -> Bool {
  not one.is_new and (other.is_new or one.matches_since_bye > other.matches_since_bye)
}

// The graph library says that its matching leaves nobody out whenever that's possible, but has no
// claim for it. So the claims about rematches suppose it, and pairing.tests tests it.
pub spec fn matching_is_exact() -> Bool {
  opaque

  every count: Size {
    every links: List<Link> {
      if most_pairs(count, links) returns found {
        (2 * found == count) == can_pair_off(count, links)
      }
    }
  }
}

// Pairs the whole class, with no showcase. Students with equal points a night keep the order that
// they're given in.
pub fn pair_as_usual(entrants: [Entrant]) -> Pairing {
  require entrants.all(entrant => entrant.meetings.size == entrants.size)

  // Everyone is in exactly one pair, or else has the bye.
  claim result.seats_everyone(entrants.size)
  claim result.pairs.size == entrants.size / 2

  // There's no rematch if any pairing at all has none.
  claim if matching_is_exact() and histories_agree(entrants) {
    every other: Pairing {
      if other.is_fresh_for(entrants) { result.has_no_rematch(entrants) }
    }
  }

  // Nobody is passed over for the bye if some pairing with no rematch would give it to them.
  claim if matching_is_exact() and histories_agree(entrants) and result.bye is some(resting) {
    every other: Pairing {
      if other.is_fresh_for(entrants) {
        other.bye is some(id) and not is_owed_bye_before(entrants[id], entrants[resting])
      }
    }
  }

  waiting = ranking(entrants)
  prove every other: Pairing {
    if other.is_fresh_for(entrants) {
      can_pair_afresh(entrants, waiting)
        and if other.bye is some(id) { can_rest(entrants, waiting, id) }
    }
  } by {
    at_the_start(other, entrants, waiting)
  }

  pair_among(entrants, waiting)
}

fn ranking(entrants: [Entrant]) -> List<Id> {
  claim result.size == entrants.size
  claim every id in result { id < entrants.size }
  claim every id in 0..entrants.size { result.count(other => other == id) == 1 }

  var ids: List<Id> = List.filled_by(entrants.size, id => id)
  ids.sort_with((one, other) => entrants[one].outranks(entrants[other]))
  ids
}

// Settles the bye and the pairs among just these entrants.
fn pair_among(entrants: [Entrant], ranked: [Id]) -> Pairing {
  proved require every id in ranked { id < entrants.size }

  spec can_avoid = is_in_reach(entrants, ranked)
  claim every id in 0..entrants.size { result.seats_for(id) == ranked.count(other => other == id) }
  claim result.pairs.size == ranked.size / 2
  claim every pair in result.pairs { pair.0 < entrants.size and pair.1 < entrants.size }
  claim if result.bye is some(id) {
    id < entrants.size and ranked.size % 2 == 1
  } else {
    ranked.size % 2 == 0
  }

  claim if can_avoid { result.has_no_rematch(entrants) }
  claim if can_avoid and result.bye is some(resting) {
    every id in 0..entrants.size {
      if can_rest(entrants, ranked, id) { not is_owed_bye_before(entrants[id], entrants[resting]) }
    }
  }

  var waiting = copy ranked, pairing = Pairing { pairs: [], bye: none }
  if waiting.size % 2 == 1 { pairing.bye = waiting.remove(choose_bye(entrants, waiting)) }

  while not waiting.is_empty() {
    invariant every id in waiting { id < entrants.size }
    invariant if can_avoid {
      can_pair_afresh(entrants, waiting) and pairing.has_no_rematch(entrants)
    }

    invariant every id in 0..entrants.size {
      pairing.seats_for(id) + waiting.count(other => other == id)
        == ranked.count(other => other == id)
    }

    (higher, lower) = choose_pair(entrants, waiting)
    opponent = waiting.remove(lower)
    pairing.pairs.push((waiting.remove(higher), opponent))
  }

  pairing
}

// The functions below work with places in `waiting`, which is in order of rank.
type Link = (Int, Int)

// The bye goes to the lowest ranked of those who've played most since their last, and last to a
// newcomer, but never to someone whose absence would add a rematch.
fn choose_bye(entrants: [Entrant], waiting: [Id]) -> Size {
  claim result < waiting.size
  claim if is_in_reach(entrants, waiting) and waiting.size % 2 == 1 {
    can_pair_afresh(entrants, waiting.without(result))
  }

  claim if is_in_reach(entrants, waiting) and waiting.size % 2 == 1 {
    every id in 0..entrants.size {
      if can_rest(entrants, waiting, id) {
        not is_owed_bye_before(entrants[id], entrants[waiting[result]])
      }
    }
  }

  nobody = waiting.size
  in_turn = List.filled_by(waiting.size, place => (nobody, place)).sorted_by(((_, place)) => {
    (entrants[waiting[place]].is_new, -entrants[waiting[place]].matches_since_bye, -place)
  })

  prove every link in in_turn { link.0 == nobody and 0 <= link.1 < nobody }

  strangers = links(entrants, waiting, times_met: 0)
  chosen = first_affordable(nobody + 1, in_turn, strangers)
  proof if is_in_reach(entrants, waiting) and waiting.size % 2 == 1 {
    fresh_means_linked(in_turn + strangers, entrants, waiting)
    prove every partners: Partners {
      if partners.are_fresh(entrants, waiting) and partners.of(nobody) == chosen.1 {
        can_pair_afresh(entrants, waiting.without(chosen.1))
      }
    } by {
      after_the_bye(entrants, waiting, partners, chosen.1)
    }

    prove every partners: Partners {
      if partners.are_fresh(entrants, waiting) {
        in_turn.has((nobody, partners.of(nobody)))
          and can_pair_off_with(nobody + 1, in_turn + strangers, (nobody, partners.of(nobody)))
      }
    }
  }

  chosen.1
}

// Pairs the highest ranked student who has an opponent among the pairs that have met least. So once
// rematches can't be avoided, the class goes round again and doesn't repeat the same few.
fn choose_pair(entrants: [Entrant], waiting: [Id]) -> Link {
  claim 0 <= result.0 < result.1 < waiting.size
  claim if is_in_reach(entrants, waiting) and waiting.size % 2 == 0 {
    are_strangers(entrants, waiting[result.0], waiting[result.1])
      and can_pair_afresh(entrants, waiting.without(result.1).without(result.0))
  }

  var fewest = Int.max_value()
  for place, id in waiting {
    invariant fewest >= 0
    invariant fewest == 0 or every one in 0..place {
      every other in one + 1..waiting.size {
        not has_not_met(entrants, waiting[one], waiting[other])
      }
    }

    for other in waiting[place + 1..] { fewest = min(fewest, entrants[id].meetings[other]) }
  }

  all = links(entrants, waiting, times_met: fewest)
  own_count = all.partition_point(link => link.0 == all[0].0)
  chosen = first_affordable(waiting.size, all[..own_count], all[own_count..])
  proof if is_in_reach(entrants, waiting) and waiting.size % 2 == 0 {
    fresh_means_linked(all, entrants, waiting)
    prove every partners: Partners {
      if partners.are_fresh(entrants, waiting) and partners.of(chosen.0) == chosen.1 {
        can_pair_afresh(entrants, waiting.without(chosen.1).without(chosen.0))
      }
    } by {
      after_a_pair(entrants, waiting, partners, chosen.0, chosen.1)
    }
  }

  chosen
}

// The pairs who have met that many times, in order of the higher place and then of the lower.
fn links(entrants: [Entrant], waiting: [Id], times_met: Int) -> List<Link> {
  claim every link in result { 0 <= link.0 < link.1 < waiting.size }
  claim every later in 0..result.size {
    every earlier in 0..later { result[earlier].0 <= result[later].0 }
  }

  claim if times_met == 0 {
    every other in 0..waiting.size {
      every one in 0..other {
        result.has((one, other)) == has_not_met(entrants, waiting[one], waiting[other])
      }
    }
  }

  var found = List<Link>()
  for place, id in waiting {
    invariant every link in found { 0 <= link.0 < link.1 < waiting.size and link.0 < place }
    invariant times_met != 0 or every one in 0..place {
      every other in one + 1..waiting.size {
        if has_not_met(entrants, waiting[one], waiting[other]) { found.has((one, other)) }
      }
    }

    invariant times_met != 0
      or every link in found { has_not_met(entrants, waiting[link.0], waiting[link.1]) }

    for other in place + 1..waiting.size {
      if entrants[id].meetings[waiting[other]] == times_met { found.push((place, other)) }
    }
  }

  found
}

// `choices` are all the links of one place. Returns the first that's in some maximum matching.
//
// Allowing more choices never shrinks the matching, so a binary search finds the fewest that reach
// its full size, and that matching has to use the last of them. If it needs none, any of them can
// be swapped in, so the first will do.
fn first_affordable(place_count: Size, choices: [Link], others: [Link]) -> Link {
  spec is_possible = matching_is_exact()
    and are_one_places_links(place_count, choices, others)
    and can_pair_off(place_count, choices + others)
  claim choices.has(result)
  claim if is_possible { can_pair_off_with(place_count, choices + others, result) }
  claim if is_possible {
    any at in 0..choices.size {
      choices[at] == result and every earlier in 0..at {
        not can_pair_off_with(place_count, choices + others, choices[earlier])
      }
    }
  }

  best = most_pairs(place_count, choices + others)

  var too_few = 0, enough = choices.size
  while too_few + 1 < enough {
    // The first `enough` choices let everyone be paired, and the first `too_few` don't.
    invariant if is_possible {
      too_few < enough
        and can_pair_off(place_count, choices[..enough] + others)
        and (too_few == 0 or not can_pair_off(place_count, choices[..too_few] + others))
    }

    count = (too_few + enough) / 2
    allowed = choices[..count] + others
    if most_pairs(place_count, allowed) < best { too_few = count } else { enough = count }
  }

  proof if is_possible {
    last_choice_is_used(place_count, choices, others, enough - 1)
  }

  choices[enough - 1]
}

fn most_pairs(place_count: Size, allowed: [Link]) -> Int {
  claim 2 * result <= place_count

  network = graph.Network.undirected(place_count, allowed) else panic("links join known places")
  network.maximum_matching().count(partner => partner is not none) / 2
}
