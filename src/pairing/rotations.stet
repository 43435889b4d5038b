// A rotation is a ring of students in which each one's second choice is the next one's first.
import ./preferences { Preferences }
import ./shortlists { Shortlists }

// Walks from a student who still has a choice, until the walk meets itself.
pub fn find(wishes: Preferences, table: Shortlists, start: Size) -> List<Size> {
  var path = List<Size>(), student = start
  loop {
    if path.find(student) is some(at) { return copy path[at..] }
    path.push(student)
    student = rival(wishes, table, student)
  }
}

// Whoever has this student's second choice as their first.
fn rival(wishes: Preferences, table: Shortlists, student: Size) -> Size {
  second = table.next_rank(wishes, student, table.best[student] + 1)
    else panic("a student whose first and last differ has a second choice")

  table.last(wishes, wishes.choice(student, second))
}
