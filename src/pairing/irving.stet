// Irving's stable roommates algorithm (1985), for lists that may leave people out. Each student
// counts as their own last choice, so that being unpaired needs no special case.
import ./preferences { Preferences }
import ./rotations
import ./shortlists { Shortlists }

pub fn stable_pairing(wishes: Preferences) -> List<Size>? {
  // What it finds is stable, and it gives up only if no pairing at all is stable.
  claim if result is some(partners) { wishes.is_stable(partners) }
  claim if result is none {
    every partners: List<Size> { not wishes.is_stable(partners) }
  }

  claim never panics
  claim terminates

  everyone = List.filled_by(wishes.size(), student => Size(student))

  // In the first phase, everyone proposes.
  var table = Shortlists(wishes)
  if not table.settle(wishes, everyone) { return none }

  // The second phase removes rotations, until each shortlist has just one student on it.
  while everyone.first_where(student => table.best[student] < table.worst[student])
      is some(undecided) {
    // Every proposal is held, and if there was a stable pairing, one is still left.
    invariant table.is_settled(wishes)
    invariant table.keeps_any(wishes)
      or every partners: List<Size> { not wishes.is_stable(partners) }
    decreases table.worst.sum()

    member = rotations.break_up(wishes, edit table, undecided)
    if not table.settle(wishes, [member]) { return none }
  }

  partners = everyone.map(student => table.first(wishes, student))

  proof shortlists.decided_is_stable(wishes, table, partners)
  partners
}
