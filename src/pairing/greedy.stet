// The fallback for when no pairing is stable.
import ./preferences { Preferences }

// Takes the keenest pair, then the keenest of the students who are left, and so on.
pub fn pairing(wishes: Preferences) -> List<Size> {
  claim wishes.is_pairing(result) and wishes.wastes_no_pair(result)

  var partners = List.filled_by(wishes.size(), student => Size(student))
  pairs = wishes.mutual_pairs().sorted_by(((one, other)) => reluctance(wishes, one, other))
  for done, (one, other) in pairs {
    invariant wishes.is_pairing(partners)
    invariant every pair in pairs[..done] {
      partners[pair.0] != pair.0 or partners[pair.1] != pair.1
    }

    if partners[one] == one and partners[other] == other {
      partners[one] = other
      partners[other] = one
    }
  }

  partners
}

// Pairs go by the sum of their ranks. Of two that tie, the more even one goes first.
fn reluctance(wishes: Preferences, one: Size, other: Size) -> (Int, Int) {
  (there, back) = (wishes.rank(one, other), wishes.rank(other, one))
  (there + back, max(there, back))
}
