// Pairs the students on a night when both of a showcase's two have entered.
part of pairing

// Whether the two meet, or else why they wait.
pub type Outlook = meets | rematch | bye

pub data ShowcaseDraw { outlook: Outlook, pairing: Pairing }

// Has the showcase's two students meet, and pairs the rest as usual. But if that would cost anyone
// a needless rematch or a bye out of turn (NOTES.md's rules 3 and 9), it ignores the showcase.
//
// Neither the entrants' order nor their points affect the outlook, so it can be told before the
// night's ties are broken, or the last night's matches are scored.
pub fn pair_with_showcase(entrants: [Entrant], showcase: (Id, Id)) -> ShowcaseDraw {
  claim result.pairing.seats_everyone(entrants.size)

  // The two meet if the outlook says so, and otherwise it's as though there were no showcase.
  claim if result.outlook is :meets {
    result.pairing.pairs.has(showcase)
  } else {
    result.pairing == pair_as_usual(entrants)
  }

  // A showcase causes no rematch if any pairing at all, with it or without, has none.
  claim if matching_is_exact() and histories_agree(entrants) {
    every other: Pairing {
      if other.is_fresh_for(entrants) { result.pairing.has_no_rematch(entrants) }
    }
  }

  // Nor does it give someone the bye, if such a pairing gives it to one who has played more.
  claim if matching_is_exact()
      and histories_agree(entrants)
      and result.pairing.bye is some(resting) {
    every other: Pairing {
      if other.is_fresh_for(entrants) {
        other.bye is some(id) and not has_played_more(entrants[id], entrants[resting])
      }
    }
  }

  // The two meet if they can fairly.
  claim if matching_is_exact()
      and histories_agree(entrants)
      and every entrant in entrants { not entrant.is_new or entrant.matches_since_bye == 0 } {
    every other: Pairing {
      if other.is_fair_to(entrants) and other.pairs.has(showcase) {
        result.pairing.pairs.has(showcase)
      }
    }
  }

  (wanted, usual) = (force_showcase(entrants, showcase), pair_as_usual(entrants))
  outlook = judge(entrants, wanted, usual)
  ShowcaseDraw { outlook, pairing: if outlook is :meets { wanted } else { usual } }
}

fn judge(entrants: [Entrant], wanted: Pairing, usual: Pairing) -> Outlook {
  is_needless_rematch = wanted.has_rematch(entrants) and not usual.has_rematch(entrants)
  is_bye_out_of_turn = wanted.bye is some(resting)
    and usual.bye is some(due)
    and entrants[resting].matches_since_bye < entrants[due].matches_since_bye

  if is_needless_rematch { :rematch } else if is_bye_out_of_turn { :bye } else { :meets }
}

// Pairs these two with each other, whatever that costs the rest.
fn force_showcase(entrants: [Entrant], two: (Id, Id)) -> Pairing {
  require two.0 != two.1, two.0 < entrants.size, two.1 < entrants.size

  claim result.seats_everyone(entrants.size) and result.pairs.has(two)

  // It does as well as any pairing of these two that has no rematch.
  claim if matching_is_exact() and histories_agree(entrants) {
    every other: Pairing {
      if other.is_fresh_for(entrants) and other.pairs.has(two) {
        result.has_no_rematch(entrants)
          and if other.bye is some(id) and result.bye is some(resting) {
            not is_owed_bye_before(entrants[id], entrants[resting])
          }
      }
    }
  }

  var rest = ranking(entrants)
  first = rest.find(two.0) else panic("every entrant is ranked")
  second = rest.find(two.1) else panic("every entrant is ranked")
  (low, high) = (min(first, second), max(first, second))
  spec ranked = rest
  _ = rest.remove(high)
  _ = rest.remove(low)
  prove every other: Pairing {
    if other.is_fresh_for(entrants) and other.pairs.has(two) {
      can_pair_afresh(entrants, rest) and if other.bye is some(id) { can_rest(entrants, rest, id) }
    }
  } by {
    without_a_pair(other, entrants, ranked, low, high)
  }

  var pairing = pair_among(entrants, rest)
  pairing.pairs.push(two)
  pairing
}

fn Pairing.has_rematch(self, entrants: [Entrant]) -> Bool {
  @pairs.any(((one, other)) => entrants[one].meetings[other] > 0)
}

// It has no rematch, and no other such pairing gives the bye to someone who has played more.
spec fn Pairing.is_fair_to(self, entrants: [Entrant]) -> Bool {
  @is_fresh_for(entrants) and every other: Pairing {
    if other.is_fresh_for(entrants) and other.bye is some(id) and @bye is some(resting) {
      entrants[id].matches_since_bye <= entrants[resting].matches_since_bye
    }
  }
}

spec fn has_played_more(one: Entrant, other: Entrant) -> Bool {
  not one.is_new and one.matches_since_bye > other.matches_since_bye
}
