// Pairs students who are known by their ids. This is the only file here that the server imports.
import ./matching
import ./preferences { Preferences }

// `roommates` is in the order of the ids. It doesn't say who is tempted, which would give away
// something of their rankings.
pub data Pairing { roommates: List<Text?>, temptations: Size }

// Each student has one ranking, which may list only the others, and each of them once.
pub fn pair(ids: [Text], rankings: [List<Text>]) -> Pairing {
  require ids.size == rankings.size

  found = matching.find(numbered(ids, rankings))
  roommates = List.filled_by(ids.size, student => {
    partner = found.partners[student]
    if partner == student { none } else { some(copy ids[partner]) }
  })

  Pairing { roommates, temptations: found.tempted.size }
}

fn numbered(ids: [Text], rankings: [List<Text>]) -> Preferences {
  // The algorithm is given the same rankings, in the same order.
  claim result.size() == rankings.size and every student, ranking in rankings {
    result.lists[student].size == ranking.size
      and every place, id in ranking { ids.get(result.lists[student][place]) == id }
  }

  var numbers = Map<Text, Size>()
  for number, id in ids {
    invariant every known, at in numbers { ids.get(at) == known }

    numbers[id] = number
  }

  lists = rankings.map(ranking => ranking.map(id => numbers[id]))
  Preferences.of(lists) else panic("nobody ranks themselves, or anyone twice")
}
