// Who would like to live with whom, and what it means for a pairing to be stable.
//
// Here students are numbered from 0. A pairing is a list of everyone's partner, in which
// a student who is unpaired is their own partner. A list is a ranking, and backups play no part
// here.

// Each student's list has the classmates that they could live with, best first.
pub type Preferences { pub readonly lists: List<List<Size>> }
  claim are_well_formed(@lists)

// Returns none unless each list has only other students, and has each of them once.
pub fn Preferences.of(take lists: List<List<Size>>) -> Preferences? {
  claim if result is some(wishes) { identical(wishes.lists, lists) }

  if are_well_formed(lists) { Preferences { lists } } else { none }
}

fn are_well_formed(lists: [List<Size>]) -> Bool {
  every student, list in lists {
    every place, other in list {
      other < lists.size and other != student and list.find(other) == place
    }
  }
}

pub fn Preferences.size(self) -> Size { @lists.size }

pub fn Preferences.has_ranked(self, student: Size, other: Size) -> Bool {
  require student < @size()

  @lists[student].has(other)
}

pub fn Preferences.are_mutual(self, one: Size, other: Size) -> Bool {
  require one < @size() and other < @size()

  @has_ranked(one, other) and @has_ranked(other, one)
}

// Each two students who have ranked each other, with the lower number first.
pub fn Preferences.mutual_pairs(self) -> List<(Size, Size)> {
  claim every pair in result { pair.0 < pair.1 < @size() and @are_mutual(pair.0, pair.1) }
  claim every other in 0..@size() {
    every one in 0..other {
      if @are_mutual(one, other) { result.has((one, other)) }
    }
  }

  var pairs = List<(Size, Size)>()
  for one, list in @lists {
    invariant every done in 0..one {
      every other in done + 1..@size() {
        if @are_mutual(done, other) { pairs.has((done, other)) }
      }
    }

    others = list.filter(other => one < other and @has_ranked(other, one))
    pairs.append(others.map(other => (Size(one), other)))
  }

  pairs
}

// Where `student` puts `other`, from 0 for their first choice. Being unpaired comes after everyone
// that they ranked, and before anyone that they didn't.
pub fn Preferences.rank(self, student: Size, other: Size) -> Int {
  require student < @size()
  claim result >= 0 and (result < @lists[student].size) == @has_ranked(student, other)
  claim if result <= @lists[student].size { (@lists[student].get(result) else student) == other }

  list = @lists[student]
  if other == student { list.size } else { list.find(other) else (list.size + 1) }
}

// Whom `student` puts at this rank. At the end of their list, that's themselves.
pub fn Preferences.choice(self, student: Size, rank: Int) -> Size {
  require student < @size()
  claim result < @size()
  claim if 0 <= rank <= @lists[student].size { @rank(student, result) == rank }

  @lists[student].get(rank) else student
}

// Everyone has one roommate or is unpaired, and roommates have both ranked each other.
pub fn Preferences.is_pairing(self, partners: [Size]) -> Bool {
  partners.size == @size() and every student, partner in partners {
    partner < @size()
      and partners[partner] == student
      and (partner == student or @has_ranked(student, partner))
  }
}

// Whether these two would both rather be with each other than where they are.
pub fn Preferences.are_tempted(self, partners: [Size], one: Size, other: Size) -> Bool {
  require partners.size == @size() and one < @size() and other < @size()

  @rank(one, other) < @rank(one, partners[one])
    and @rank(other, one) < @rank(other, partners[other])
}

pub fn Preferences.is_stable(self, partners: [Size]) -> Bool {
  @is_pairing(partners) and every one in 0..@size() {
    every other in 0..@size() { not @are_tempted(partners, one, other) }
  }
}

// No two students who have ranked each other are both unpaired.
pub spec fn Preferences.wastes_no_pair(self, partners: [Size]) -> Bool {
  require partners.size == @size()

  every other in 0..@size() {
    every one in 0..other {
      if @are_mutual(one, other) { partners[one] != one or partners[other] != other }
    }
  }
}
