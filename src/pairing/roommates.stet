// Pairs students who are known by their ids. This is the only file here that the server imports.
import ./matching
import ./preferences { Preferences }

// `roommates` is in the order of the ids. It doesn't say who is tempted, which would give away
// something of their rankings.
pub data Pairing { roommates: List<Text?>, temptations: Size }

// Each student has one ranking, which may list only the others, and each of them once.
pub fn pair(ids: [Text], rankings: [List<Text>]) -> Pairing {
  require ids.size == rankings.size

  found = matching.find(numbered(ids, rankings))
  roommates = List.filled_by(ids.size, student => {
    partner = found.partners[student]
    if partner == student { none } else { some(copy ids[partner]) }
  })

  Pairing { roommates, temptations: found.tempted.size }
}

fn numbered(ids: [Text], rankings: [List<Text>]) -> Preferences {
  var numbers = Map<Text, Size>()
  for number, id in ids { numbers[id] = number }
  lists = rankings.map(
    ranking => ranking.map(id => numbers.get(id) else panic("a ranking has only classmates"))
  )
  Preferences.of(lists) else panic("nobody ranks themselves, or anyone twice")
}

test "roommates come back by id" {
  found = pair(["cy", "ann", "bo"], [["ann", "bo"], [], ["cy"]])
  expect found == Pairing { roommates: ["bo", none, "cy"], temptations: 0 }
}
