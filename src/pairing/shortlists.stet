// The table that Irving's algorithm narrows down.
import ./preferences { Preferences }

// For each student, the best and the worst rank that they may still get. Two students are on each
// other's shortlists for as long as neither ranks the other below their worst.
pub data Shortlists { best: List<Int>, worst: List<Int> }

// At first everything is possible, down to being unpaired.
pub fn Shortlists.new(wishes: Preferences) -> Shortlists {
  Shortlists {
    best: List.filled(wishes.size(), 0),
    worst: wishes.lists.map(list => Int(list.size)),
  }
}

pub fn Shortlists.first(self, wishes: Preferences, student: Size) -> Size {
  wishes.choice(student, @best[student])
}

pub fn Shortlists.last(self, wishes: Preferences, student: Size) -> Size {
  wishes.choice(student, @worst[student])
}

// The best rank, from `start` on, that's still on a student's shortlist.
pub fn Shortlists.next_rank(self, wishes: Preferences, student: Size, start: Int) -> Int? {
  for rank in start..=@worst[student] {
    other = wishes.choice(student, rank)
    if wishes.rank(other, student) <= @worst[other] { return rank }
  }

  none
}

// A student proposes to the first on their shortlist, who drops everyone that they like less.
// Returns whoever was last on that one's shortlist, or none if there's nobody to propose to.
fn Shortlists.propose(edit self, wishes: Preferences, student: Size) -> Size? {
  @best[student] = try @next_rank(wishes, student, @best[student])
  asked = @first(wishes, student)
  dropped = @last(wishes, asked)
  @worst[asked] = wishes.rank(asked, student)
  dropped
}

// The waiting students propose, and so does anyone who is dropped, until every proposal is held.
// Returns false if someone's shortlist runs out.
pub fn Shortlists.settle(edit self, wishes: Preferences, take waiting: List<Size>) -> Bool {
  while waiting.pop() is some(student) {
    dropped = @propose(wishes, student) else return false
    if dropped != student { waiting.push(dropped) }
  }

  true
}
