// Pairs students who are known by their ids. This is the only file here that the server imports.
import ./matching { Matching }
import ./preferences { Preferences }

// `roommates` is in the order of the ids. It doesn't say who is tempted, which would give away
// something of their rankings.
pub data Pairing { roommates: List<Text?>, temptations: Size }

// Each student has one ranking, which may list only the others, and each of them once.
pub fn pair(ids: [Text], rankings: [List<Text>]) -> Pairing {
  require ids.size == rankings.size
  claim result.is_right_for(ids, rankings)

  found = matching.find(numbered(ids, rankings))
  roommates = List.filled_by(ids.size, student => {
    partner = found.partners[student]
    if partner == student { none } else { some(copy ids[partner]) }
  })

  Pairing { roommates, temptations: found.tempted.size }
}

fn numbered(ids: [Text], rankings: [List<Text>]) -> Preferences {
  // The algorithm is given the same rankings, in the same order.
  claim are_numbered(ids, rankings, result)

  var numbers = Map<Text, Size>()
  for number, id in ids {
    invariant every known, at in numbers { ids.get(at) == known }

    numbers[id] = number
  }

  lists = rankings.map(ranking => ranking.map(id => numbers[id]))
  Preferences.of(lists) else panic("nobody ranks themselves, or anyone twice")
}

// It's a right answer for these rankings, with each student's number turned back into their id.
pub spec fn Pairing.is_right_for(self, ids: [Text], rankings: [List<Text>]) -> Bool {
  any wishes: Preferences {
    any found: Matching {
      are_numbered(ids, rankings, wishes) and found.is_right_for(wishes) and @names(ids, found)
    }
  }
}

pub spec fn are_numbered(ids: [Text], rankings: [List<Text>], wishes: Preferences) -> Bool {
  wishes.size() == rankings.size and every student, ranking in rankings {
    wishes.lists[student].size == ranking.size
      and every place, id in ranking { ids.get(wishes.lists[student][place]) == id }
  }
}

pub spec fn Pairing.names(self, ids: [Text], found: Matching) -> Bool {
  @temptations == found.tempted.size
    and @roommates.size == found.partners.size
    and every student, partner in found.partners {
      if partner == student {
        @roommates[student] is none
      } else {
        partner < ids.size and @roommates[student] == ids[partner]
      }
    }
}
