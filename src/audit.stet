// Checks a result against the saved rankings, as a round closes. It shares no code with pairing/,
// so it would notice a slip in what's given to the algorithm, or in how its answer is saved.
import server/saved_state { Tx }
import ../share/habits { Habit, Habits }
import ../share/ticks { Ticks }
import ./state { Backup, Outcome, Ranking, State }

// What one student asked for, whom they once lived with, how they live, and what they got.
data Case {
  best_first: List<Text>,
  backup: Backup,
  former_roommates: Set<Text>,
  habits: Habits,
  roommate: Text?,
}

// State.rules calls this, so a result that fails it isn't saved.
pub fn check_result(db: State, number: Int, outcome: Outcome, edit tx: Tx) {
  var cases = Map<Text, Case>()
  for row in db.placements.all().under(number) {
    (_, student) = row.key()
    Ranking { best_first, backup, .. } = db.read_ranking(number, student)
    cases[student] = Case {
      best_first,
      backup,
      former_roommates: db.former_roommates(number, student),
      habits: db.students.get(student)?.profile.habits
        else panic("everyone in a round has a profile"),
      roommate: row.value().roommate,
    }
  }

  tx.guard_rule(
    "every student has a roommate or is unpaired",
    cases.keys() == db.students_in(number),
  )
  tx.guard_rule("roommates have each other, and listed each other", roommates_are_mutual(cases))
  tx.guard_rule(
    "the count of temptations is right",
    count_temptations(cases) == outcome.temptations,
  )
  tx.guard_rule(
    "the count of pairs from backups is right",
    count_backup_pairs(cases) == outcome.backup_pairs,
  )
}

fn roommates_are_mutual(cases: Map<Text, Case>) -> Bool {
  cases.all((id, case) => {
    roommate = case.roommate else return true
    theirs = cases.get(roommate) else return false
    roommate != id and theirs.roommate == id and has_listed(case, roommate, theirs.habits)
  })
}

fn has_listed(case: Case, other: Str, theirs: Habits) -> Bool {
  if case.backup.excluded.has(other) { return false }
  if case.best_first.has(other) { return true }
  if case.former_roommates.has(other) { return false }
  Ticks { sleep, tidiness, noise, guests, warmth, smoking } = case.backup.ticks
  boxes = [sleep, tidiness, noise, guests, warmth, smoking].map(it => [it.low, it.middle, it.high])
  case.backup.is_on and Habit.all.all(habit => boxes[Int(habit)][Int(theirs.level(habit))])
}

// The first step pairs only students who ranked each other, and leaves no two of those over.
fn count_backup_pairs(cases: Map<Text, Case>) -> Int {
  cases.count((id, case) => {
    roommate = case.roommate else return false
    theirs = cases.get(roommate) else return false
    id < roommate and not (case.best_first.has(roommate) and theirs.best_first.has(id))
  })
}

fn count_temptations(cases: Map<Text, Case>) -> Int {
  var count = 0
  for id, case in cases {
    count += preferred(case)
      .count(other => id < other and cases.get(other) is some(theirs) and preferred(theirs).has(id))
  }

  count
}

// The classmates that a student would rather have than what they got.
fn preferred(case: Case) -> [Text] {
  place = case.best_first.find_where(id => case.roommate == id) else case.best_first.size
  case.best_first[..place]
}
