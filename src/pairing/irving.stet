// Irving's stable roommates algorithm (1985), for lists that may leave people out. Each student
// counts as their own last choice, so that being unpaired needs no special case.
import ./preferences { Preferences }
import ./rotations
import ./shortlists { Shortlists }

// Returns a stable pairing, or none if there isn't one.
pub fn stable_pairing(wishes: Preferences) -> List<Size>? {
  everyone = List.filled_by(wishes.size(), student => Size(student))

  // In the first phase, everyone proposes.
  var table = Shortlists(wishes)
  if not table.settle(wishes, everyone) { return none }

  // The second phase removes rotations. Once one member has been turned down, the proposals that
  // follow move each of the others on too.
  while everyone.first_where(student => table.best[student] < table.worst[student])
      is some(undecided) {
    member = rotations.find(wishes, table, undecided)[0]
    favorite = table.first(wishes, member)
    table.worst[favorite] -= 1
    if not table.settle(wishes, [member]) { return none }
  }

  everyone.map(student => table.first(wishes, student))
}
