// A rotation is a ring of students in which each one's second choice is the next one's first.
part rotations_proof

import ./preferences { Preferences }
import ./shortlists { Shortlists }

// Finds a rotation, and has one member's first choice drop them. Returns that member. The proposals
// that follow move each of the other members on too.
pub fn break_up(wishes: Preferences, edit table: Shortlists, start: Size) -> Size {
  proved require table.is_settled(wishes) and is_undecided(wishes, table, start)
  claim table.is_settled_but_for(wishes, [result]) and table.worst.sum() < (old table).worst.sum()
  claim if (old table).keeps_any(wishes) { table.keeps_any(wishes) }

  ring = find(wishes, table, start)
  favorite = table.first(wishes, ring[0])
  spec before = table
  table.worst[favorite] -= 1
  proof dropping_is_safe(wishes, before, ring, table)
  ring[0]
}

// Walks from a student who still has a choice, until the walk meets itself.
fn find(wishes: Preferences, table: Shortlists, start: Size) -> List<Size> {
  proved require table.is_settled(wishes) and is_undecided(wishes, table, start)
  claim is_rotation(wishes, table, result)

  var path = List<Size>(), student = start
  loop {
    invariant every at in 0..path.size {
      path[at] < wishes.size() and every before in 0..at { path[before] != path[at] }
    }

    invariant every at in 0..path.size {
      is_second(wishes, table, path[at], table.first(wishes, path.get(at + 1) else student))
    }

    decreases wishes.size() - path.size

    proof pigeonhole_in_range(path, it => it, 0, wishes.size())
    if path.find(student) is some(at) { return copy path[at..] }
    path.push(student)
    student = rival(wishes, table, student)
  }
}

// Whoever has this student's second choice as their first.
fn rival(wishes: Preferences, table: Shortlists, student: Size) -> Size {
  proved require table.is_settled(wishes) and is_undecided(wishes, table, student)
  claim result < wishes.size() and is_second(wishes, table, student, table.first(wishes, result))
  claim is_undecided(wishes, table, result)

  proof shortlists.everyone_holds_a_proposal(wishes, table)
  second = table.next_rank(wishes, student, table.best[student] + 1)
    else panic("a student whose first and last differ has a second choice")

  table.last(wishes, wishes.choice(student, second))
}
