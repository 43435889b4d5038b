// Pairs students who are known by their ids. This is the only file here that the server imports.
import ./leftovers
import ./matching { Matching }
import ./preferences { Preferences }

pub type Applicant = leftovers.Applicant

// `roommates` is in the order of the applicants. It doesn't say who is tempted, or which pairs came
// from backups, which would give away something of their rankings.
pub data Pairing { roommates: List<Text?>, temptations: Size, backup_pairs: Size }

// Each student has one ranking, which may list only the others, and each of them once.
pub fn pair(applicants: [Applicant], rankings: [List<Text>]) -> Pairing {
  require applicants.size == rankings.size
  claim result.is_right_for(ids_of(applicants), applicants, rankings)
  claim if by_rankings_alone(ids_of(applicants), rankings) returns alone { result.keeps(alone) }

  ids = ids_of(applicants)
  wishes = numbered(ids, rankings)
  first = matching.find(wishes)
  found = first.with_backups(wishes, applicants)
  roommates = named(ids, found.partners)
  newly_paired = found.partners.count(student => found.partners[student] != first.partners[student])
  Pairing { roommates, temptations: found.tempted.size, backup_pairs: newly_paired / 2 }
}

// Everyone's roommate, had there been no second step. Only claims call this.
pub fn by_rankings_alone(ids: [Text], rankings: [List<Text>]) -> List<Text?> {
  named(ids, matching.find(numbered(ids, rankings)).partners)
}

pub spec fn Pairing.keeps(self, earlier: [Text?]) -> Bool {
  @roommates.size == earlier.size
    and every at, roommate in earlier { roommate is none or @roommates[at] == roommate }
}

fn named(ids: [Text], partners: [Size]) -> List<Text?> {
  List.filled_by(ids.size, student => {
    partner = partners[student]
    if partner == student { none } else { some(copy ids[partner]) }
  })
}

pub fn ids_of(applicants: [Applicant]) -> List<Text> { applicants.map(applicant => applicant.id) }

fn numbered(ids: [Text], rankings: [List<Text>]) -> Preferences {
  // The algorithm is given the same rankings, in the same order.
  claim are_numbered(ids, rankings, result)

  var numbers = Map<Text, Size>()
  for number, id in ids {
    invariant every known, at in numbers { ids.get(at) == known }

    numbers[id] = number
  }

  lists = rankings.map(ranking => ranking.map(id => numbers[id]))
  Preferences.of(lists) else panic("nobody ranks themselves, or anyone twice")
}

// It's a right answer for these rankings, with each student's number turned back into their id.
pub spec fn Pairing.is_right_for(
  self,
  ids: [Text],
  applicants: [Applicant],
  rankings: [List<Text>],
) -> Bool {
  any wishes: Preferences {
    any found: Matching {
      are_numbered(ids, rankings, wishes)
        and found.is_final_for(wishes, applicants)
        and @names(ids, found)
    }
  }
}

pub spec fn are_numbered(ids: [Text], rankings: [List<Text>], wishes: Preferences) -> Bool {
  wishes.size() == rankings.size and every student, ranking in rankings {
    wishes.lists[student].size == ranking.size
      and every place, id in ranking { ids.get(wishes.lists[student][place]) == id }
  }
}

pub spec fn Pairing.names(self, ids: [Text], found: Matching) -> Bool {
  @temptations == found.tempted.size
    and @roommates.size == found.partners.size
    and every student, partner in found.partners {
      if partner == student {
        @roommates[student] is none
      } else {
        partner < ids.size and @roommates[student] == ids[partner]
      }
    }
}
