// The second step of the pairing, in which backups pair those whom the rankings left over.
import /share/habits { Habit, Habits }
import /src/state { Backup }
import ./preferences { Preferences }

// What this step needs to know of a student, besides their ranking.
pub data Applicant { id: Text, habits: Habits, backup: Backup }

pub fn Applicant.accepts(self, other: Applicant) -> Bool { @backup.accepts(other.id, other.habits) }

fn Applicant.habits_shared_with(self, other: Applicant) -> Int {
  Habit.all.count(habit => @habits.level(habit) == other.habits.level(habit))
}

// `first` is the pairing by rankings alone, which leaves no two over who ranked each other.
pub fn pairing(wishes: Preferences, applicants: [Applicant], first: [Size]) -> List<Size> {
  require applicants.size == wishes.size() and first.size == wishes.size()

  var partners: List<Size> = first
  pair_ranked(wishes, applicants, edit partners)
  for shared in reverse 0..=Habit.all.size { pair_alike(applicants, shared, edit partners) }

  partners
}

// Two students, of whom one ranked the other at `place`, and is covered by their backup.
data Offer { place: Int, shared: Int, low: Size, high: Size }

fn offers(wishes: Preferences, applicants: [Applicant], first: [Size]) -> List<Offer> {
  var found = List<Offer>()
  for one, list in wishes.lists {
    for place, other in list {
      if are_free(first, one, other) and applicants[other].accepts(applicants[one]) {
        shared = applicants[one].habits_shared_with(applicants[other])
        found.push(Offer { place, shared, low: min(one, other), high: max(one, other) })
      }
    }
  }

  found
}

fn pair_ranked(wishes: Preferences, applicants: [Applicant], edit partners: List<Size>) {
  in_turn =
    offers(wishes, applicants, partners).sorted_by(it => (it.place, -it.shared, it.low, it.high))
  for offer in in_turn {
    if are_free(partners, offer.low, offer.high) { partners.swap(offer.low, offer.high) }
  }
}

// Takes the pairs who cover each other, and share just this many habits. A large class has millions
// of those, so this finds them in order, and doesn't list and sort them.
fn pair_alike(applicants: [Applicant], shared: Int, edit partners: List<Size>) {
  for low, one in applicants {
    if partners[low] != low or not one.backup.is_on { continue }
    for high in low + 1..applicants.size {
      other = applicants[high]
      if partners[high] == high
          and one.habits_shared_with(other) == shared
          and one.accepts(other)
          and other.accepts(one) {
        partners.swap(low, high)
        break
      }
    }
  }
}

fn are_free(partners: [Size], one: Size, other: Size) -> Bool {
  require one < partners.size and other < partners.size

  partners[one] == one and partners[other] == other
}
