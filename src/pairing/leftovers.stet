// The second step of the pairing, in which backups pair those whom the rankings left over.
import /share/habits { Habit, Habits }
import /src/state { Backup }
import ./preferences { Preferences }

// What this step needs to know of a student, besides their ranking.
pub data Applicant { id: Text, habits: Habits, backup: Backup, former_roommates: Set<Text> }

pub fn Applicant.accepts(self, other: Applicant) -> Bool {
  @backup.accepts(other.id, other.habits) and not @former_roommates.has(other.id)
}

fn cover_each_other(one: Applicant, other: Applicant) -> Bool {
  one.accepts(other) and other.accepts(one)
}

fn Applicant.habits_shared_with(self, other: Applicant) -> Int {
  claim 0 <= result <= Habit.all.size

  Habit.all.count(habit => @habits.level(habit) == other.habits.level(habit))
}

// `one` has ranked `other`, or has a backup that covers them.
pub spec fn has_listed(
  wishes: Preferences,
  applicants: [Applicant],
  one: Size,
  other: Size,
) -> Bool {
  require applicants.size == wishes.size() and one < wishes.size() and other < wishes.size()

  wishes.has_ranked(one, other) or applicants[one].accepts(applicants[other])
}

// Everyone has one roommate or is unpaired, and roommates have both listed each other.
pub spec fn is_pairing(wishes: Preferences, applicants: [Applicant], partners: [Size]) -> Bool {
  partners.size == wishes.size()
    and applicants.size == wishes.size()
    and every student, partner in partners {
      partner < partners.size
        and partners[partner] == student
        and (partner == student or has_listed(wishes, applicants, student, partner))
    }
}

// It's a pairing, in which no two who have listed each other are both unpaired.
pub spec fn is_full_pairing(
  wishes: Preferences,
  applicants: [Applicant],
  partners: [Size],
) -> Bool {
  is_pairing(wishes, applicants, partners) and every high in 0..partners.size {
    every low in 0..high {
      if has_listed(wishes, applicants, low, high) and has_listed(wishes, applicants, high, low) {
        not are_free(partners, low, high)
      }
    }
  }
}

pub spec fn keeps_pairs(earlier: [Size], later: [Size]) -> Bool {
  later.size == earlier.size
    and every student, partner in earlier { partner == student or later[student] == partner }
}

// `first` is the pairing by rankings alone, which leaves no two over who ranked each other.
pub fn pairing(wishes: Preferences, applicants: [Applicant], first: [Size]) -> List<Size> {
  require applicants.size == wishes.size() and first.size == wishes.size()
  proved require wishes.is_pairing(first) and wishes.wastes_no_pair(first)
  claim is_full_pairing(wishes, applicants, result) and keeps_pairs(first, result)

  var partners: List<Size> = first
  pair_ranked(wishes, applicants, edit partners)
  spec after_ranked = partners
  for shared in reverse 0..=Habit.all.size {
    invariant is_pairing(wishes, applicants, partners) and keeps_pairs(after_ranked, partners)
    invariant every high in 0..partners.size {
      every low in 0..high {
        if cover_each_other(applicants[low], applicants[high])
            and applicants[low].habits_shared_with(applicants[high]) > shared {
          not are_free(partners, low, high)
        }
      }
    }

    pair_alike(applicants, shared, edit partners)
  }

  partners
}

// Two students, of whom one ranked the other at `place`, and is covered by their backup.
data Offer { place: Int, shared: Int, low: Size, high: Size }

fn offers(wishes: Preferences, applicants: [Applicant], first: [Size]) -> List<Offer> {
  proved require is_pairing(wishes, applicants, first)
  claim every offer in result {
    offer.low < offer.high < first.size
      and has_listed(wishes, applicants, offer.low, offer.high)
      and has_listed(wishes, applicants, offer.high, offer.low)
  }

  claim every one, list in wishes.lists {
    every other in list { is_offered(applicants, first, result, one, other) }
  }

  var found = List<Offer>()
  for one, list in wishes.lists {
    for place, other in list {
      if are_free(first, one, other) and applicants[other].accepts(applicants[one]) {
        shared = applicants[one].habits_shared_with(applicants[other])
        found.push(Offer { place, shared, low: min(one, other), high: max(one, other) })
      }
    }
  }

  found
}

// If both are left over, and `other` accepts `one`, there's an offer for them.
spec fn is_offered(
  applicants: [Applicant],
  first: [Size],
  found: [Offer],
  one: Size,
  other: Size,
) -> Bool {
  require applicants.size == first.size and one < first.size and other < first.size

  if are_free(first, one, other) and applicants[other].accepts(applicants[one]) {
    any offer in found {
      offer.low == min(one, other) and offer.high == max(one, other)
    }
  } else {
    true
  }
}

fn pair_ranked(wishes: Preferences, applicants: [Applicant], edit partners: List<Size>) {
  proved require is_pairing(wishes, applicants, partners)
  claim is_pairing(wishes, applicants, partners) and keeps_pairs(old partners, partners)
  claim every one, list in wishes.lists {
    every other in list {
      if applicants[other].accepts(applicants[one]) { not are_free(partners, one, other) }
    }
  }

  in_turn =
    offers(wishes, applicants, partners).sorted_by(it => (it.place, -it.shared, it.low, it.high))
  for at, offer in in_turn {
    invariant is_pairing(wishes, applicants, partners) and keeps_pairs(old partners, partners)
    invariant every done in in_turn[..at] { not are_free(partners, done.low, done.high) }

    if are_free(partners, offer.low, offer.high) { partners.swap(offer.low, offer.high) }
  }
}

// Takes the pairs who cover each other, and share just this many habits. A large class has millions
// of those, so this finds them in order, and doesn't list and sort them.
fn pair_alike(applicants: [Applicant], shared: Int, edit partners: List<Size>) {
  proved require partners.size == applicants.size
  claim keeps_pairs(old partners, partners)
  claim every wishes: Preferences {
    if is_pairing(wishes, applicants, old partners) { is_pairing(wishes, applicants, partners) }
  }

  claim has_taken(applicants, shared, partners, applicants.size)

  for low, one in applicants {
    if partners[low] != low or not one.backup.is_on { continue }
    for high in low + 1..applicants.size {
      invariant every passed in low + 1..high {
        not is_waiting(applicants, shared, partners, low, passed)
      }

      other = applicants[high]
      if partners[high] == high
          and one.habits_shared_with(other) == shared
          and cover_each_other(one, other) {
        partners.swap(low, high)
        break
      }
    }
  }
}

// No such pair is left whose lower number is below `limit`.
spec fn has_taken(applicants: [Applicant], shared: Int, partners: [Size], limit: Int) -> Bool {
  require partners.size == applicants.size

  every high in 0..partners.size {
    every low in 0..min(high, limit) { not is_waiting(applicants, shared, partners, low, high) }
  }
}

spec fn is_waiting(
  applicants: [Applicant],
  shared: Int,
  partners: [Size],
  low: Size,
  high: Size,
) -> Bool {
  require partners.size == applicants.size and low < high < partners.size

  are_free(partners, low, high)
    and applicants[low].habits_shared_with(applicants[high]) == shared
    and cover_each_other(applicants[low], applicants[high])
}

fn are_free(partners: [Size], one: Size, other: Size) -> Bool {
  require one < partners.size and other < partners.size

  partners[one] == one and partners[other] == other
}
