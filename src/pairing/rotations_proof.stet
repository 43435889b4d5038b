// Why removing a rotation never loses the last stable pairing. None of this runs.
//
// The argument follows Gusfield and Irving, The Stable Marriage Problem (1989), section 4.2.
part of rotations

spec fn next_place(ring: [Size], at: Int) -> Int {
  if at + 1 == ring.size { 0 } else { at + 1 }
}

spec fn previous_place(ring: [Size], at: Int) -> Int {
  if at == 0 { ring.size - 1 } else { at - 1 }
}

spec fn is_undecided(wishes: Preferences, table: Shortlists, student: Size) -> Bool {
  require table.is_sound(wishes)

  student < wishes.size() and table.best[student] < table.worst[student]
}

// `other` is on the student's shortlist, and only their first choice is above.
spec fn is_second(wishes: Preferences, table: Shortlists, student: Size, other: Size) -> Bool {
  require table.is_sound(wishes) and student < wishes.size() and other < wishes.size()

  table.best[student] < wishes.rank(student, other) <= table.worst[student]
    and wishes.rank(other, student) <= table.worst[other]
    and every between in 0..wishes.size() {
      if table.best[student] < wishes.rank(student, between) < wishes.rank(student, other) {
        wishes.rank(between, student) > table.worst[between]
      }
    }
}

spec fn is_rotation(wishes: Preferences, table: Shortlists, ring: [Size]) -> Bool {
  require table.is_sound(wishes)

  ring.size > 0
    and (every at in 0..ring.size {
      ring[at] < wishes.size() and every before in 0..at { ring[before] != ring[at] }
    })
    and every at in 0..ring.size {
      is_second(wishes, table, ring[at], table.first(wishes, ring[next_place(ring, at)]))
    }
}

// In a stable pairing, if one member has their first choice, they all do. Otherwise the member
// before them would tempt that choice away.
proof fn all_have_their_first(
  wishes: Preferences,
  table: Shortlists,
  ring: [Size],
  partners: [Size],
) {
  require table.is_settled(wishes) and is_rotation(wishes, table, ring)
  require table.keeps(wishes, partners) and partners[ring[0]] == table.first(wishes, ring[0])
  claim every member in ring { partners[member] == table.first(wishes, member) }

  prove every at in 0..ring.size { partners[ring[at]] == table.first(wishes, ring[at]) } by {
    has_their_first(wishes, table, ring, partners, at)
  }
}

proof fn has_their_first(
  wishes: Preferences,
  table: Shortlists,
  ring: [Size],
  partners: [Size],
  at: Int,
) {
  require table.is_settled(wishes) and is_rotation(wishes, table, ring) and 0 <= at < ring.size
  require table.keeps(wishes, partners) and partners[ring[0]] == table.first(wishes, ring[0])
  decreases ring.size - at
  claim partners[ring[at]] == table.first(wishes, ring[at])

  if at + 1 < ring.size { has_their_first(wishes, table, ring, partners, at + 1) }
  next = ring[next_place(ring, at)]
  second = table.first(wishes, next)
  prove is_second(wishes, table, ring[at], second)
  prove partners[second] == next and table.is_held(wishes, next)
  prove not wishes.are_tempted(partners, ring[at], second)
}

// A student's partner, once every member has moved on to the next member's partner.
spec fn moved_on(ring: [Size], partners: [Size], student: Size) -> Size {
  require student < partners.size and every member in ring { member < partners.size }

  if ring.find(student) is some(at) { return partners[ring[next_place(ring, at)]] }
  if ring.find(partners[student]) is some(at) { return ring[previous_place(ring, at)] }
  partners[student]
}

// A stable pairing in which every member of a rotation has their first choice.
spec fn can_move_on(
  wishes: Preferences,
  table: Shortlists,
  ring: [Size],
  partners: [Size],
) -> Bool {
  table.is_settled(wishes)
    and is_rotation(wishes, table, ring)
    and table.keeps(wishes, partners)
    and every member in ring { partners[member] == table.first(wishes, member) }
}

// A member's partner has their last choice, so they can't be a member too.
proof fn partner_is_no_member(
  wishes: Preferences,
  table: Shortlists,
  ring: [Size],
  partners: [Size],
  member: Size,
) {
  require can_move_on(wishes, table, ring, partners) and ring.has(member)
  claim not ring.has(partners[member])

  prove table.is_held(wishes, member)

  if ring.find(partners[member]) is some(at) {
    prove is_second(wishes, table, ring[at], table.first(wishes, ring[next_place(ring, at)]))
  }
}

// Moving on gives members their second choices, and leaves nobody else worse off.
proof fn one_moves_on(
  wishes: Preferences,
  table: Shortlists,
  ring: [Size],
  partners: [Size],
  student: Size,
) {
  require can_move_on(wishes, table, ring, partners) and student < wishes.size()

  spec partner = moved_on(ring, partners, student)
  claim partner < wishes.size() and moved_on(ring, partners, partner) == student
  claim if ring.has(student) {
    is_second(wishes, table, student, partner)
  } else {
    wishes.rank(student, partner) <= wishes.rank(student, partners[student])
  }

  if ring.find(student) is some(at) {
    next = ring[next_place(ring, at)]
    partner_is_no_member(wishes, table, ring, partners, next)
    prove ring.find(next) == next_place(ring, at)
  } else if ring.find(partners[student]) is some(at) {
    before = previous_place(ring, at)
    prove ring.find(ring[before]) == before and next_place(ring, before) == at
    prove is_second(wishes, table, ring[before], student)
    prove table.is_held(wishes, ring[at])
  }
}

// The only one whom a member now prefers is their first choice, who likes them least of all.
proof fn moving_on_is_stable(
  wishes: Preferences,
  table: Shortlists,
  ring: [Size],
  partners: [Size],
  moved: [Size],
) {
  require can_move_on(wishes, table, ring, partners) and moved.size == wishes.size()
  require every student in 0..wishes.size() { moved[student] == moved_on(ring, partners, student) }
  claim table.keeps(wishes, moved)

  prove every student in 0..wishes.size() {
    moved[student] < wishes.size()
      and moved[moved[student]] == student
      and wishes.rank(student, moved[student]) <= table.worst[student]
  } by {
    one_moves_on(wishes, table, ring, partners, student)
  }

  prove wishes.is_pairing(moved)
  prove every one in 0..wishes.size() {
    every other in 0..wishes.size() { not wishes.are_tempted(moved, one, other) }
  } by {
    one_moves_on(wishes, table, ring, partners, one)
    one_moves_on(wishes, table, ring, partners, other)
    prove table.is_held(wishes, one) and table.is_held(wishes, other)
  }
}

// If a stable pairing is left, so is one in which the first member doesn't get their first choice.
proof fn can_do_without(wishes: Preferences, table: Shortlists, ring: [Size], partners: [Size]) {
  require table.is_settled(wishes)
    and is_rotation(wishes, table, ring)
    and table.keeps(wishes, partners)
  claim any others: List<Size> {
    table.keeps(wishes, others) and others[ring[0]] != table.first(wishes, ring[0])
  }

  if partners[ring[0]] == table.first(wishes, ring[0]) {
    all_have_their_first(wishes, table, ring, partners)
    moved = range_list(0, wishes.size()).map(student => moved_on(ring, partners, student))
    moving_on_is_stable(wishes, table, ring, partners, moved)

    // That's the pairing that's claimed to exist.
    one_moves_on(wishes, table, ring, partners, ring[0])
    prove table.keeps(wishes, moved) and moved[ring[0]] != table.first(wishes, ring[0])
  }
}

// So that member's first choice can drop them.
proof fn dropping_is_safe(wishes: Preferences, table: Shortlists, ring: [Size], after: Shortlists) {
  require table.is_settled(wishes) and is_rotation(wishes, table, ring)

  spec favorite = table.first(wishes, ring[0])

  require after.best == table.best
    and after.worst == table.worst.with_item_at(favorite, table.worst[favorite] - 1)

  claim after.is_settled_but_for(wishes, [ring[0]])
  claim if table.keeps_any(wishes) { after.keeps_any(wishes) }

  prove is_second(wishes, table, ring[0], table.first(wishes, ring[next_place(ring, 0)]))
  prove table.is_held(wishes, ring[0]) and table.is_held(wishes, favorite)
  prove is_undecided(wishes, table, favorite)
  prove every partners: List<Size> {
    if table.keeps(wishes, partners) and partners[ring[0]] != favorite {
      after.keeps(wishes, partners)
    }
  }

  prove every partners: List<Size> {
    if table.keeps(wishes, partners) { after.keeps_any(wishes) }
  } by {
    can_do_without(wishes, table, ring, partners)
  }
}
