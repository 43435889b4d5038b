// Checks a result against the saved rankings, as a round closes. It shares no code with pairing/,
// so it would notice a slip in what's given to the algorithm, or in how its answer is saved.
import ../share/habits { Habit, Habits }
import ../share/ticks { Ticks }
import ./state { Backup }

// What one student asked for, whom they once lived with, how they live, and what they got.
pub data Case {
  best_first: List<Text>,
  backup: Backup,
  former_roommates: Set<Text>,
  habits: Habits,
  roommate: Text?,
}

pub fn roommates_are_mutual(cases: Map<Text, Case>) -> Bool {
  cases.all((id, case) => {
    roommate = case.roommate else return true
    theirs = cases.get(roommate) else return false
    roommate != id and theirs.roommate == id and has_listed(case, roommate, theirs.habits)
  })
}

fn has_listed(case: Case, other: Str, theirs: Habits) -> Bool {
  if case.backup.excluded.has(other) { return false }
  if case.best_first.has(other) { return true }
  if case.former_roommates.has(other) { return false }
  Ticks { sleep, tidiness, noise, guests, warmth, smoking } = case.backup.ticks
  boxes = [sleep, tidiness, noise, guests, warmth, smoking].map(it => [it.low, it.middle, it.high])
  case.backup.is_on and Habit.all.all(habit => boxes[Int(habit)][Int(theirs.level(habit))])
}

// The first step pairs only students who ranked each other, and leaves no two of those over.
pub fn count_backup_pairs(cases: Map<Text, Case>) -> Int {
  cases.count((id, case) => {
    roommate = case.roommate else return false
    theirs = cases.get(roommate) else return false
    id < roommate and not (case.best_first.has(roommate) and theirs.best_first.has(id))
  })
}

pub fn count_temptations(cases: Map<Text, Case>) -> Int {
  var count = 0
  for id, case in cases {
    count += preferred(case)
      .count(other => id < other and cases.get(other) is some(theirs) and preferred(theirs).has(id))
  }

  count
}

// The classmates that a student would rather have than what they got.
fn preferred(case: Case) -> [Text] {
  place = case.best_first.find_where(id => case.roommate == id) else case.best_first.size
  case.best_first[..place]
}
