// What the proofs say about shortlists. None of this runs.
part of shortlists

// Nobody's best rank is below their worst, and everyone above their best has dropped them.
pub spec fn Shortlists.is_sound(self, wishes: Preferences) -> Bool {
  @best.size == wishes.size()
    and @worst.size == wishes.size()
    and every student in 0..wishes.size() {
      0 <= @best[student] <= @worst[student] <= wishes.lists[student].size
        and every other in 0..wishes.size() {
          if wishes.rank(student, other) < @best[student] {
            wishes.rank(other, student) > @worst[other]
          }
        }
    }
}

// A student's proposal is held if they're last on the shortlist of whoever is first on theirs.
pub spec fn Shortlists.is_held(self, wishes: Preferences, student: Size) -> Bool {
  require @is_sound(wishes) and student < wishes.size()

  asked = @first(wishes, student)
  @worst[asked] == wishes.rank(asked, student)
}

pub spec fn Shortlists.is_settled(self, wishes: Preferences) -> Bool {
  @is_sound(wishes) and every student in 0..wishes.size() { @is_held(wishes, student) }
}

pub spec fn Shortlists.is_settled_but_for(self, wishes: Preferences, waiting: [Size]) -> Bool {
  @is_sound(wishes)
    and (every student in waiting { student < wishes.size() })
    and every student in 0..wishes.size() { waiting.has(student) or @is_held(wishes, student) }
}

// This pairing is stable, and hasn't been ruled out.
pub spec fn Shortlists.keeps(self, wishes: Preferences, partners: [Size]) -> Bool {
  require @worst.size == wishes.size()

  wishes.is_stable(partners) and every student in 0..wishes.size() {
    wishes.rank(student, partners[student]) <= @worst[student]
  }
}

pub spec fn Shortlists.keeps_any(self, wishes: Preferences) -> Bool {
  require @worst.size == wishes.size()

  any partners: List<Size> { @keeps(wishes, partners) }
}

// There are as many proposals as students, and nobody holds two, so everyone holds one.
pub proof fn everyone_holds_a_proposal(wishes: Preferences, table: Shortlists) {
  require table.is_settled(wishes)
  claim every student in 0..wishes.size() {
    table.first(wishes, table.last(wishes, student)) == student
  }

  prove every student in 0..wishes.size() {
    table.last(wishes, table.first(wishes, student)) == student
  }

  firsts = range_list(0, wishes.size()).map(student => Int(table.first(wishes, student)))
  pigeonhole_in_range(firsts, asked => asked, 0, wishes.size())
}

// Once each shortlist is down to one student, anyone better has dropped its owner.
pub proof fn decided_is_stable(wishes: Preferences, table: Shortlists, partners: [Size]) {
  require table.is_settled(wishes) and partners.size == wishes.size()
  require every student in 0..wishes.size() {
    table.best[student] == table.worst[student]
      and partners[student] == table.first(wishes, student)
  }

  claim wishes.is_stable(partners)
}
