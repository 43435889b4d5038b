// Carries what pairing/ proves about numbered students over to the saved rows. None of this runs.
//
// Each lemma's steps build its claim a piece at a time, which the prover can't find for itself.
part of stability

import ./pairing/leftovers { Applicant }
import ./pairing/matching { Matching }
import ./pairing/preferences { Preferences }
import ./pairing/roommates { Pairing }

// `ids` has each of the round's students once.
pub spec fn Class.has_roll(self, ids: [Text]) -> Bool {
  ids.all_distinct(id => id) and every id: Text { ids.has(id) == @is_in(id) }
}

// `wishes` puts the students in the same order as their saved rankings do.
spec fn Class.is_numbered_as(self, ids: [Text], wishes: Preferences) -> Bool {
  @has_roll(ids) and wishes.size() == ids.size and every student in 0..ids.size {
    every one in 0..ids.size {
      wishes.has_ranked(student, one) == @ranking_of(ids[student]).has(ids[one])
        and every other in 0..ids.size {
          if wishes.has_ranked(student, one) and wishes.has_ranked(student, other) {
            (wishes.rank(student, one) < wishes.rank(student, other))
              == would_rather(@ranking_of(ids[student]), ids[one], ids[other])
          }
        }
    }
  }
}

// `applicants` has the saved habits, backup and former roommates of each of `ids`.
pub spec fn Class.has_applicants(self, ids: [Text], applicants: [Applicant]) -> Bool {
  applicants.size == ids.size and every at, id in ids {
    applicants[at].id == id
      and @students.row(id)?.profile.habits == applicants[at].habits
      and identical(applicants[at].backup, @backup_of(id))
      and every other: Text {
        applicants[at].former_roommates.has(other) == @is_former_roommate(id, other)
      }
  }
}

spec fn Class.lists_as(self, ids: [Text], wishes: Preferences, applicants: [Applicant]) -> Bool {
  wishes.size() == ids.size and applicants.size == ids.size and every one in 0..ids.size {
    every other in 0..ids.size {
      one == other
        or leftovers.has_listed(wishes, applicants, one, other) == @has_listed(ids[one], ids[other])
    }
  }
}

// `placements` and `partners` give everyone the same roommate.
spec fn Class.agree(self, ids: [Text], placements: Placements, partners: [Size]) -> Bool {
  partners.size == ids.size and every student, partner in partners {
    partner < ids.size
      and placements.row((@round, ids[student])) is some(placement)
      and if partner == student {
        placement.roommate is none
      } else {
        placement.roommate == ids[partner]
      }
  }
}

proof fn same_pairing(
  class: Class,
  ids: [Text],
  wishes: Preferences,
  placements: Placements,
  partners: [Size],
) {
  require class.is_numbered_as(ids, wishes) and class.agree(ids, placements, partners)
  claim class.is_pairing_by_rankings(placements) == wishes.is_pairing(partners)
}

proof fn same_full_pairing(
  class: Class,
  ids: [Text],
  wishes: Preferences,
  applicants: [Applicant],
  placements: Placements,
  partners: [Size],
) {
  require class.has_roll(ids) and class.agree(ids, placements, partners)
  require class.lists_as(ids, wishes, applicants)
  require leftovers.is_full_pairing(wishes, applicants, partners)
  claim class.is_pairing(placements) and class.wastes_no_pair(placements)
}

proof fn same_temptation(
  class: Class,
  ids: [Text],
  wishes: Preferences,
  placements: Placements,
  partners: [Size],
  one: Size,
  other: Size,
) {
  require class.is_numbered_as(ids, wishes) and class.agree(ids, placements, partners)
  require one < ids.size and other < ids.size
  claim class.are_tempted(placements, ids[one], ids[other])
    == (one != other and wishes.are_tempted(partners, one, other))
}

proof fn same_stability(
  class: Class,
  ids: [Text],
  wishes: Preferences,
  placements: Placements,
  partners: [Size],
) {
  require class.is_numbered_as(ids, wishes) and class.agree(ids, placements, partners)
  claim (class.is_pairing_by_rankings(placements) and class.tempts_nobody(placements))
    == wishes.is_stable(partners)

  same_pairing(class, ids, wishes, placements, partners)
  if wishes.is_pairing(partners) {
    prove every one in 0..ids.size {
      every other in 0..ids.size {
        class.are_tempted(placements, ids[one], ids[other])
          == wishes.are_tempted(partners, one, other)
      }
    }
  }
}

// Any stable pairing that could be saved is one that the algorithm's claims cover.
proof fn can_be_numbered(class: Class, ids: [Text], wishes: Preferences, placements: Placements) {
  require class.is_numbered_as(ids, wishes)
  require class.is_pairing_by_rankings(placements) and class.tempts_nobody(placements)
  claim any partners: List<Size> { wishes.is_stable(partners) }

  partners = ids.map(id => Size(ids.find(class.roommate_of(placements, id) else id) else 0))
  same_stability(class, ids, wishes, placements, partners)
}

proof fn same_count(
  class: Class,
  ids: [Text],
  wishes: Preferences,
  applicants: [Applicant],
  placements: Placements,
  found: Matching,
) {
  require class.is_numbered_as(ids, wishes) and class.agree(ids, placements, found.partners)
  require found.is_final_for(wishes, applicants)
  claim any pairs: List<(Text, Text)> {
    pairs.size == found.tempted.size and class.are_all_tempted(placements, pairs)
  }

  prove every one in 0..ids.size {
    every other in 0..ids.size {
      class.are_tempted(placements, ids[one], ids[other])
        == (one != other and wishes.are_tempted(found.partners, one, other))
    }
  } by {
    same_temptation(class, ids, wishes, placements, found.partners, one, other)
  }

  numbers = found.tempted.keys()
  prove every pair in numbers {
    found.tempted.has((pair.0, pair.1)) and pair.0 < pair.1 < ids.size
  }

  pairs = numbers.map(pair => (ids[pair.0], ids[pair.1]))
  prove pairs.all_distinct(pair => pair)
  prove every (one, other) in pairs { class.are_tempted(placements, one, other) }
  prove every (one, other) in pairs { not pairs.has((other, one)) }
  prove every other in 0..ids.size {
    every one in 0..other {
      if wishes.are_tempted(found.partners, one, other) {
        found.tempted.has((one, other)) and pairs.has((ids[one], ids[other]))
      }
    }
  }

  prove pairs.size == found.tempted.size and class.are_all_tempted(placements, pairs)
}

proof fn carries_over(
  class: Class,
  ids: [Text],
  wishes: Preferences,
  applicants: [Applicant],
  placements: Placements,
  found: Matching,
) {
  require class.is_numbered_as(ids, wishes) and class.agree(ids, placements, found.partners)
  require class.has_applicants(ids, applicants) and found.is_final_for(wishes, applicants)
  claim class.is_right_result(placements, found.tempted.size)

  same_full_pairing(class, ids, wishes, applicants, placements, found.partners)
  same_count(class, ids, wishes, applicants, placements, found)
  prove (found.tempted.size == 0) == class.tempts_nobody(placements)
  prove every others: Placements {
    if class.is_pairing_by_rankings(others) and class.tempts_nobody(others) {
      found.tempted.size == 0
    }
  } by {
    can_be_numbered(class, ids, wishes, others)
  }
}

// Dropping those who have left doesn't change the order of the rest.
proof fn keeps_order(class: Class, ranking: [Text], one: Text, other: Text) {
  require class.is_in(one) and class.is_in(other)
  claim would_rather(ranking.filter(id => class.is_in(id)), one, other)
    == would_rather(ranking, one, other)

  if ranking.size > 0 { keeps_order(class, ranking[..ranking.size - 1], one, other) }
}

// `rankings` has the saved ranking of each of `ids`, without those who have left.
pub spec fn Class.is_read_as(self, ids: [Text], rankings: [List<Text>]) -> Bool {
  @has_roll(ids) and rankings.size == ids.size and every at, id in ids {
    identical(rankings[at], @ranking_of(id).filter(other => @is_in(other)))
  }
}

pub spec fn Class.is_saved_as(self, ids: [Text], pairing: Pairing, placements: Placements) -> Bool {
  pairing.roommates.size == ids.size and every at, id in ids {
    placements.row((@round, id)) is some(placement) and placement.roommate == pairing.roommates[at]
  }
}

proof fn same_place(
  ids: [Text],
  rankings: [List<Text>],
  wishes: Preferences,
  student: Size,
  other: Size,
) {
  require ids.all_distinct(id => id) and roommates.are_numbered(ids, rankings, wishes)
  require student < rankings.size and other < ids.size
  claim wishes.lists[student].find(other) == rankings[student].find(ids[other])
}

proof fn numbering_keeps_order(
  class: Class,
  ids: [Text],
  rankings: [List<Text>],
  wishes: Preferences,
) {
  require class.is_read_as(ids, rankings) and roommates.are_numbered(ids, rankings, wishes)
  claim class.is_numbered_as(ids, wishes)

  prove every student in 0..ids.size {
    every one in 0..ids.size {
      wishes.has_ranked(student, one) == class.ranking_of(ids[student]).has(ids[one])
    }
  } by {
    same_place(ids, rankings, wishes, student, one)
  }

  prove every student in 0..ids.size {
    every one in 0..ids.size {
      every other in 0..ids.size {
        if wishes.has_ranked(student, one) and wishes.has_ranked(student, other) {
          (wishes.rank(student, one) < wishes.rank(student, other))
            == would_rather(class.ranking_of(ids[student]), ids[one], ids[other])
        }
      }
    }
  } by {
    same_place(ids, rankings, wishes, student, one)
    same_place(ids, rankings, wishes, student, other)
    keeps_order(class, class.ranking_of(ids[student]), ids[one], ids[other])
  }
}

// Any table that has this pairing, and leaves the earlier rounds as they were, is a right result.
pub spec fn Class.is_right_once_saved(self, ids: [Text], pairing: Pairing) -> Bool {
  every placements: Placements {
    if @is_saved_as(ids, pairing, placements) and @has_history_of(placements) {
      Class { ..self, history: placements }.is_right_result(placements, pairing.temptations)
    }
  }
}

// Saving what `roommates.pair` returns gives a right result.
pub proof fn saving_is_right(
  class: Class,
  ids: [Text],
  applicants: [Applicant],
  rankings: [List<Text>],
  pairing: Pairing,
) {
  require class.is_read_as(ids, rankings) and class.has_applicants(ids, applicants)
  require pairing.is_right_for(ids, applicants, rankings)
  claim class.is_right_once_saved(ids, pairing)

  prove every wishes: Preferences {
    every found: Matching {
      every placements: Placements {
        if roommates.are_numbered(ids, rankings, wishes)
            and found.is_final_for(wishes, applicants)
            and pairing.names(ids, found)
            and class.is_saved_as(ids, pairing, placements)
            and class.has_history_of(placements) {
          Class { ..class, history: placements }.is_right_result(placements, pairing.temptations)
        }
      }
    }
  } by {
    numbering_keeps_order(Class { ..class, history: placements }, ids, rankings, wishes)
    carries_over(Class { ..class, history: placements }, ids, wishes, applicants, placements, found)
  }
}
