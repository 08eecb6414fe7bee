// Pairs the students for one night.
//
// Avoiding rematches comes first, and similar records second. Going down the ranking, each student
// gets the nearest opponent that still lets the rest be paired with the fewest rematches. A maximum
// matching answers that exactly, so a pairing with no rematch is never missed.
import graph

// A position in the list of entrants.
pub type Id = Size

pub data Entrant { points: Int, byes: Int, is_new: Bool, meetings: List<Int> }  // by Id

pub data Pairing { pairs: List<(Id, Id)>, bye: Id? }

pub spec fn Pairing.seats_for(self, id: Int) -> Int {
  byes = if @bye is some(resting) and resting == id { 1 } else { 0 }
  @pairs.count(pair => pair.0 == id) + @pairs.count(pair => pair.1 == id) + byes
}

pub spec fn Pairing.place_of(self, id: Id) -> Int? {
  @pairs.find_where(pair => pair.0 == id or pair.1 == id)
}

pub proof fn has_one_place(pairing: Pairing, id: Id) {
  require pairing.seats_for(id) == 1

  claim (pairing.place_of(id) is none) == (pairing.bye == id)
  claim every place, pair in pairing.pairs {
    (pair.0 == id or pair.1 == id) == (pairing.place_of(id) == place)
  }
}

// Students with equal points keep the order that they're given in.
pub fn pair(entrants: [Entrant]) -> Pairing {
  require entrants.all(entrant => entrant.meetings.size == entrants.size)

  // Everyone is in exactly one pair, or else has the bye.
  claim every id in 0..entrants.size { result.seats_for(id) == 1 }
  claim result.pairs.size == entrants.size / 2

  var waiting: List<Id> = List.filled_by(entrants.size, id => id)
  waiting.sort_by(id => -entrants[id].points)

  var pairing = Pairing { pairs: [], bye: none }
  if waiting.size % 2 == 1 { pairing.bye = waiting.remove(choose_bye(entrants, waiting)) }

  while not waiting.is_empty() {
    invariant every id in 0..entrants.size {
      pairing.seats_for(id) + waiting.count(other => other == id) == 1
    }

    (higher, lower) = choose_pair(entrants, waiting)
    opponent = waiting.remove(lower)
    pairing.pairs.push((waiting.remove(higher), opponent))
  }

  pairing
}

// The functions below work with places in `waiting`, which is in order of rank.
type Link = (Int, Int)

// The bye goes to the lowest ranked of those who've had fewest, and last to a newcomer, but never
// to someone whose absence would add a rematch.
fn choose_bye(entrants: [Entrant], waiting: [Id]) -> Size {
  nobody = waiting.size
  in_turn = List.filled_by(waiting.size, place => (nobody, place)).sorted_by(((_, place)) => {
    (entrants[waiting[place]].is_new, entrants[waiting[place]].byes, -place)
  })

  first_affordable(nobody + 1, in_turn, links(entrants, waiting, times_met: 0)).1
}

// Pairs the highest ranked student who has an opponent among the pairs that have met least. So once
// rematches can't be avoided, the class goes round again and doesn't repeat the same few.
fn choose_pair(entrants: [Entrant], waiting: [Id]) -> Link {
  var fewest = Int.max_value()
  for place, id in waiting {
    for other in waiting[place + 1..] { fewest = min(fewest, entrants[id].meetings[other]) }
  }

  all = links(entrants, waiting, times_met: fewest)
  own_count = all.partition_point(link => link.0 == all[0].0)
  first_affordable(waiting.size, all[..own_count], all[own_count..])
}

// The pairs who have met that many times, in order of the higher place and then of the lower.
fn links(entrants: [Entrant], waiting: [Id], times_met: Int) -> List<Link> {
  var found = List<Link>()
  for place, id in waiting {
    for other in place + 1..waiting.size {
      if entrants[id].meetings[waiting[other]] == times_met { found.push((place, other)) }
    }
  }

  found
}

// `choices` are all the links of one place. Returns the first that's in some maximum matching.
//
// Allowing more choices never shrinks the matching, so a binary search finds the fewest that reach
// its full size, and that matching has to use the last of them. If it needs none, any of them can
// be swapped in, so the first will do.
fn first_affordable(place_count: Size, choices: [Link], others: [Link]) -> Link {
  best = most_pairs(place_count, choices + others)
  counts = List.filled_by(choices.size, index => index + 1)
  choices[
    counts.partition_point(count => most_pairs(place_count, choices[..count] + others) < best)
  ]
}

fn most_pairs(place_count: Size, allowed: [Link]) -> Int {
  network = graph.Network.undirected(place_count, allowed) else panic("links join known places")
  network.maximum_matching().count(partner => partner is not none) / 2
}
