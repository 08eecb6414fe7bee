// Why a pairing with no rematch is never missed. If the students who are waiting can be paired
// afresh, each choice is part of one way to do it, and the rest of that way pairs those who are
// left.
part of pairing

// Each place's partner.
spec data Partners { places: List<Int> }

spec fn Partners.of(self, place: Int) -> Int { @places.get(place) else -1 }

spec fn Partners.pairs_off(self, count: Int) -> Bool {
  every place in 0..count {
    0 <= @of(place) < count and @of(place) != place and @of(@of(place)) == place
  }
}

spec fn joins(links: [Link], one: Int, other: Int) -> Bool {
  any link in links {
    (link.0 == one and link.1 == other) or (link.0 == other and link.1 == one)
  }
}

spec fn Partners.keeps_to(self, count: Int, links: [Link]) -> Bool {
  @pairs_off(count) and every place in 0..count { joins(links, place, @of(place)) }
}

spec fn can_pair_off(count: Int, links: [Link]) -> Bool {
  any partners: Partners { partners.keeps_to(count, links) }
}

spec fn can_pair_off_with(count: Int, links: [Link], link: Link) -> Bool {
  any partners: Partners {
    partners.keeps_to(count, links) and partners.of(link.0) == link.1
  }
}

// In an odd class, whoever has the bye is paired with one more place at the end.
spec fn Partners.are_fresh(self, entrants: [Entrant], waiting: [Id]) -> Bool {
  @pairs_off(waiting.size + waiting.size % 2) and every place, id in waiting {
    if waiting.get(@of(place)) is some(other) { are_strangers(entrants, id, other) }
  }
}

spec fn can_pair_afresh(entrants: [Entrant], waiting: [Id]) -> Bool {
  any partners: Partners { partners.are_fresh(entrants, waiting) }
}

// Whether that student can have the bye, and the rest be paired with no rematch.
spec fn can_rest(entrants: [Entrant], waiting: [Id], id: Int) -> Bool {
  any partners: Partners {
    partners.are_fresh(entrants, waiting)
      and waiting.get(partners.of(waiting.size)) is some(resting)
      and resting == id
  }
}

// Whether the code is bound to pair these students with no rematch.
spec fn is_in_reach(entrants: [Entrant], waiting: [Id]) -> Bool {
  matching_is_exact()
    and histories_agree(entrants)
    and every id in waiting { id < entrants.size }
    and can_pair_afresh(entrants, waiting)
}

// Where a place was before two were taken out, and where it is afterward.
spec fn former(place: Int, low: Int, high: Int) -> Int {
  if place < low { place } else if place + 1 < high { place + 1 } else { place + 2 }
}

spec fn latter(place: Int, low: Int, high: Int) -> Int {
  if place < low { place } else if place < high { place - 1 } else { place - 2 }
}

spec fn Partners.without(self, count: Int, low: Int, high: Int) -> Partners {
  opaque

  claim every place in 0..count - 2 {
    result.of(place) == latter(@of(former(place, low, high)), low, high)
  }

  Partners {
    places: range_list(0, count - 2).map(place => latter(@of(former(place, low, high)), low, high)),
  }
}

proof fn the_rest_pair_off(partners: Partners, count: Int, low: Int, high: Int) {
  require partners.pairs_off(count), 0 <= low < high < count, partners.of(low) == high

  claim partners.without(count, low, high).pairs_off(count - 2)
}

proof fn after_a_pair(entrants: [Entrant], waiting: [Id], partners: Partners, low: Int, high: Int) {
  require partners.are_fresh(entrants, waiting), waiting.size % 2 == 0
  require 0 <= low < high < waiting.size, partners.of(low) == high

  claim can_pair_afresh(entrants, waiting.without(high).without(low))

  the_rest_pair_off(partners, waiting.size, low, high)
}

proof fn after_the_bye(entrants: [Entrant], waiting: [Id], partners: Partners, place: Int) {
  require partners.are_fresh(entrants, waiting), waiting.size % 2 == 1
  require 0 <= place < waiting.size, partners.of(waiting.size) == place

  claim can_pair_afresh(entrants, waiting.without(place))

  the_rest_pair_off(partners, waiting.size + 1, place, waiting.size)
}

// These links join just the strangers, and join everyone to the bye if there is one.
spec fn links_strangers(links: [Link], entrants: [Entrant], waiting: [Id]) -> Bool {
  every one in 0..waiting.size {
    (waiting.size % 2 == 0 or joins(links, one, waiting.size)) and every other in 0..waiting.size {
      one == other
        or joins(links, one, other) == are_strangers(entrants, waiting[one], waiting[other])
    }
  }
}

proof fn fresh_means_linked(links: [Link], entrants: [Entrant], waiting: [Id]) {
  require links_strangers(links, entrants, waiting)

  claim every partners: Partners {
    partners.are_fresh(entrants, waiting)
      == partners.keeps_to(waiting.size + waiting.size % 2, links)
  }

  claim can_pair_afresh(entrants, waiting) == can_pair_off(waiting.size + waiting.size % 2, links)
}

spec fn are_one_places_links(count: Int, choices: [Link], others: [Link]) -> Bool {
  (place, _) = choices.first() else return false
  0 <= place < count
    and every link in choices { link.0 == place }
    and every link in others { link.0 != place and link.1 != place }
}

proof fn last_choice_is_used(count: Int, choices: [Link], others: [Link], last: Int) {
  require are_one_places_links(count, choices, others), 0 <= last < choices.size
  require can_pair_off(count, choices[..last + 1] + others)
  require last == 0 or not can_pair_off(count, choices[..last] + others)

  claim can_pair_off_with(count, choices + others, choices[last])
  claim every earlier in 0..last {
    not can_pair_off_with(count, choices + others, choices[earlier])
  }
}

pub spec fn Pairing.place_of(self, id: Id) -> Int? {
  @pairs.find_where(pair => pair.0 == id or pair.1 == id)
}

proof fn has_one_place(pairing: Pairing, id: Id) {
  require pairing.seats_for(id) == 1

  claim (pairing.place_of(id) is none) == (pairing.bye == id)
  claim every place, pair in pairing.pairs {
    (pair.0 == id or pair.1 == id) == (pairing.place_of(id) == place)
  }
}

spec fn Pairing.opponent_of(self, id: Id) -> Id? {
  pair = @pairs[try @place_of(id)]
  if pair.0 == id { pair.1 } else { pair.0 }
}

proof fn opponents_are_mutual(pairing: Pairing, entrants: [Entrant], id: Id) {
  require pairing.is_fresh_for(entrants), id < entrants.size

  claim match pairing.opponent_of(id) {
    none => pairing.bye == id
    some(other) => other < entrants.size
      and other != id
      and pairing.opponent_of(other) == id
      and are_strangers(entrants, id, other)
      and pairing.bye != id
  }

  has_one_place(pairing, id)
  if pairing.opponent_of(id) is some(other) { has_one_place(pairing, other) }
}

spec fn Pairing.partner_in(self, waiting: [Id], place: Int) -> Int {
  opaque

  partner = if waiting.get(place) is some(id) { @opponent_of(id) } else { @bye }
  if partner is some(id) { waiting.find(id) else -1 } else { waiting.size }
}

spec fn Pairing.partners_in(self, waiting: [Id]) -> Partners {
  count = waiting.size + waiting.size % 2
  Partners { places: range_list(0, count).map(place => @partner_in(waiting, place)) }
}

proof fn is_found_there(ids: [Id], place: Int, id: Int) {
  require 0 <= place < ids.size, ids[place] == id, ids.count(other => other == id) == 1

  claim ids.find(ids[place]) == place
}

proof fn partners_are_mutual(pairing: Pairing, entrants: [Entrant], waiting: [Id], place: Int) {
  require pairing.is_fresh_for(entrants)
  require waiting.size == entrants.size, 0 <= place < waiting.size + waiting.size % 2
  require every at, id in waiting { id < entrants.size and waiting.find(id) == at }
  require every id: Id { id >= entrants.size or waiting.find(id) is not none }

  spec partner = pairing.partner_in(waiting, place)
  claim 0 <= partner < waiting.size + waiting.size % 2 and partner != place
  claim pairing.partner_in(waiting, partner) == place
  claim if max(place, partner) < waiting.size {
    are_strangers(entrants, waiting[place], waiting[partner])
  }

  if (waiting.get(place) else pairing.bye) is some(id) {
    opponents_are_mutual(pairing, entrants, id)
  }
}

// Any pairing with no rematch shows that the whole ranking can be paired afresh.
proof fn at_the_start(pairing: Pairing, entrants: [Entrant], waiting: [Id]) {
  require pairing.is_fresh_for(entrants)
  require waiting.size == entrants.size, every id in waiting { id < entrants.size }
  require every id in 0..entrants.size { waiting.count(other => other == id) == 1 }

  claim pairing.partners_in(waiting).are_fresh(entrants, waiting)
  claim can_pair_afresh(entrants, waiting)
  claim if pairing.bye is some(id) { can_rest(entrants, waiting, id) }

  spec count = waiting.size + waiting.size % 2
  spec partners = pairing.partners_in(waiting)

  prove every at, id in waiting { waiting.find(id) == at } by { is_found_there(waiting, at, id) }
  prove every place in 0..count {
    other = partners.of(place)
    0 <= other < count
      and other != place
      and partners.of(other) == place
      and if max(place, other) < waiting.size {
        are_strangers(entrants, waiting[place], waiting[other])
      }
  } by {
    partners_are_mutual(pairing, entrants, waiting, place)
  }
}

proof fn the_rest_are_fresh(
  partners: Partners,
  entrants: [Entrant],
  waiting: [Id],
  low: Int,
  high: Int,
) {
  require partners.are_fresh(entrants, waiting)
  require 0 <= low < high < waiting.size, partners.of(low) == high

  spec count = waiting.size + waiting.size % 2
  spec rest = waiting.without(high).without(low)
  claim can_pair_afresh(entrants, rest)
  claim if waiting.size % 2 == 1 and waiting.get(partners.of(waiting.size)) is some(id) {
    can_rest(entrants, rest, id)
  }

  the_rest_pair_off(partners, count, low, high)
}

// If one pair is taken out of a pairing with no rematch, the rest can keep their pairs and the bye.
proof fn without_a_pair(pairing: Pairing, entrants: [Entrant], waiting: [Id], low: Int, high: Int) {
  require pairing.is_fresh_for(entrants), 0 <= low < high < waiting.size
  require waiting.size == entrants.size, every id in waiting { id < entrants.size }
  require every id in 0..entrants.size { waiting.count(other => other == id) == 1 }
  require pairing.has_pair(waiting[low], waiting[high])

  spec rest = waiting.without(high).without(low)
  claim can_pair_afresh(entrants, rest)
  claim if pairing.bye is some(id) { can_rest(entrants, rest, id) }

  spec partners = pairing.partners_in(waiting)
  at_the_start(pairing, entrants, waiting)
  has_one_place(pairing, waiting[low])
  is_found_there(waiting, high, waiting[high])
  prove if pairing.bye is some(id) { waiting.get(partners.of(waiting.size)) == id }

  the_rest_are_fresh(partners, entrants, waiting, low, high)
}
