// The table that Irving's algorithm narrows down.
part shortlists_proof

import ./preferences { Preferences }

// For each student, the best and the worst rank that they may still get. Two students are on each
// other's shortlists for as long as neither ranks the other below their worst.
pub data Shortlists { best: List<Int>, worst: List<Int> }

// At first everything is possible, down to being unpaired.
pub fn Shortlists.new(wishes: Preferences) -> Shortlists {
  claim result.is_sound(wishes)
  claim every student, list in wishes.lists { result.worst[student] == list.size }

  Shortlists {
    best: List.filled(wishes.size(), 0),
    worst: wishes.lists.map(list => Int(list.size)),
  }
}

pub fn Shortlists.first(self, wishes: Preferences, student: Size) -> Size {
  wishes.choice(student, @best[student])
}

pub fn Shortlists.last(self, wishes: Preferences, student: Size) -> Size {
  wishes.choice(student, @worst[student])
}

// The best rank, from `start` on, that's still on a student's shortlist.
pub fn Shortlists.next_rank(self, wishes: Preferences, student: Size, start: Int) -> Int? {
  proved require @is_sound(wishes) and student < wishes.size() and start >= 0
  claim if result is some(found) { start <= found <= @worst[student] }
  claim if result is some(found) {
    wishes.rank(wishes.choice(student, found), student) <= @worst[wishes.choice(student, found)]
  }

  claim every other in 0..wishes.size() {
    if start <= wishes.rank(student, other) < (result else (@worst[student] + 1)) {
      wishes.rank(other, student) > @worst[other]
    }
  }

  for rank in start..=@worst[student] {
    other = wishes.choice(student, rank)
    if wishes.rank(other, student) <= @worst[other] { return rank }
  }

  none
}

// A student proposes to the first on their shortlist, who drops everyone that they like less.
// Returns whoever was last on that one's shortlist, or none if there's nobody to propose to.
fn Shortlists.propose(edit self, wishes: Preferences, student: Size) -> Size? {
  proved require @is_sound(wishes) and student < wishes.size()
  claim @is_sound(wishes)

  // No stable pairing is lost, since in any that's dropped, these two would be tempted.
  claim every partners: List<Size> {
    if (old self).keeps(wishes, partners) { result is not none and @keeps(wishes, partners) }
  }

  claim if result is some(loser) {
    loser < wishes.size() and @is_held(wishes, student) and every other in 0..wishes.size() {
      if other != loser and (old self).is_held(wishes, other) { @is_held(wishes, other) }
    }
  }

  claim if result is some(loser) {
    @worst.sum() + (if loser == student { 0 } else { 1 }) <= (old @worst).sum()
  }

  @best[student] = try @next_rank(wishes, student, @best[student])
  asked = @first(wishes, student)
  dropped = @last(wishes, asked)
  @worst[asked] = wishes.rank(asked, student)
  dropped
}

// The waiting students propose, and so does anyone who is dropped, until every proposal is held.
// Returns false if someone's shortlist runs out.
pub fn Shortlists.settle(edit self, wishes: Preferences, take waiting: List<Size>) -> Bool {
  proved require @is_settled_but_for(wishes, waiting)
  claim @is_sound(wishes)
  claim if result {
    @is_settled(wishes) and 0 <= @worst.sum() <= (old @worst).sum()
  }

  claim every partners: List<Size> {
    if (old self).keeps(wishes, partners) { result and @keeps(wishes, partners) }
  }

  while waiting.pop() is some(student) {
    invariant @is_settled_but_for(wishes, waiting) and @worst.sum() <= (old @worst).sum()
    invariant every partners: List<Size> {
      if (old self).keeps(wishes, partners) { @keeps(wishes, partners) }
    }

    decreases @worst.sum() + waiting.size

    dropped = @propose(wishes, student) else return false
    if dropped != student { waiting.push(dropped) }
  }

  true
}
