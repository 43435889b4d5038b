// Chooses the pairing to publish.
import ./greedy
import ./irving
import ./leftovers { Applicant }
import ./preferences { Preferences }

// `tempted` has each two students who would rather be together, with the lower number first.
pub data Matching { partners: List<Size>, tempted: Set<(Size, Size)> }

// The first step, which goes by the rankings alone.
pub fn find(wishes: Preferences) -> Matching {
  // Whenever a stable pairing exists, this one is stable.
  claim if any partners: List<Size> { wishes.is_stable(partners) } {
    wishes.is_stable(result.partners)
  }

  // Nobody has to live with someone they didn't list, or is left out needlessly.
  claim wishes.is_pairing(result.partners) and wishes.wastes_no_pair(result.partners)

  // The temptations that it reports are just those that remain.
  claim are_all_tempted(wishes, result.partners, result.tempted)
  claim result.tempted.is_empty() == wishes.is_stable(result.partners)

  partners = irving.stable_pairing(wishes) else greedy.pairing(wishes)
  tempted = tempted_pairs(wishes, partners)
  Matching { partners, tempted }
}

// The second step. It leaves nobody worse off, so it can end a temptation but never start one.
pub fn Matching.with_backups(self, wishes: Preferences, applicants: [Applicant]) -> Matching {
  require applicants.size == wishes.size()
  proved require @is_right_for(wishes)
  claim result.is_final_for(wishes, applicants)
  claim leftovers.keeps_pairs(@partners, result.partners)

  partners = leftovers.pairing(wishes, applicants, @partners)
  tempted = @tempted.filter(((one, other)) => wishes.are_tempted(partners, one, other))
  Matching { partners, tempted }
}

pub spec fn Matching.is_final_for(self, wishes: Preferences, applicants: [Applicant]) -> Bool {
  leftovers.is_full_pairing(wishes, applicants, @partners)
    and are_all_tempted(wishes, @partners, @tempted)
    and every others: List<Size> {
      if wishes.is_stable(others) { @tempted.is_empty() }
    }
}

// All that `find` claims, for its callers to pass on.
pub spec fn Matching.is_right_for(self, wishes: Preferences) -> Bool {
  wishes.is_pairing(@partners)
    and wishes.wastes_no_pair(@partners)
    and are_all_tempted(wishes, @partners, @tempted)
    and @tempted.is_empty() == wishes.is_stable(@partners)
    and every others: List<Size> {
      if wishes.is_stable(others) { wishes.is_stable(@partners) }
    }
}

spec fn are_all_tempted(wishes: Preferences, partners: [Size], pairs: Set<(Size, Size)>) -> Bool {
  require partners.size == wishes.size()

  every one: Size {
    every other: Size {
      pairs.has((one, other))
        == (one < other < wishes.size() and wishes.are_tempted(partners, one, other))
    }
  }
}

fn tempted_pairs(wishes: Preferences, partners: [Size]) -> Set<(Size, Size)> {
  require partners.size == wishes.size()
  proved require wishes.is_pairing(partners)
  claim are_all_tempted(wishes, partners, result)

  Set.of(wishes.mutual_pairs().filter(((one, other)) => wishes.are_tempted(partners, one, other)))
}
