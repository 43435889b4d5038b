// What a student is told once their round has closed. It leaves out whether the pairing was stable,
// which in a small round would give the others' rankings away.
import server/backend { User }
import ../share/habits { Habits }
import ./access
import ./account
import ./profiles { Profile }
import ./state { State }

pub data Roommate { name: Text, email: Text, profile: Profile }

// With no roommate, the student is unpaired.
pub data MyResult { round_title: Text, my_habits: Habits, roommate: Roommate? }

export query mine(user: User, db: State) -> MyResult? {
  // A student is sent their own latest result, and nothing else. An ended pair leaves them none.
  claim succeeds and match result {
    some(sent) => any round: Int {
      is_latest(db, user.id, round) and is_result_of(db, user.id, round, sent)
    }
    none => db.students.row(user.id) is none
      or (every round: Int { not was_placed(db, user.id, round) })
      or any round: Int {
        is_latest(db, user.id, round) and db.placements.row((round, user.id))?.is_ended == true
      }
  }

  number = try access.last_closed_round(db, user)

  // This shows the prover which round the claim's `any` stands for.
  prove is_latest(db, user.id, number)
  if access.own_pair_is_ended(db, user, number) { return none }
  MyResult {
    round_title: try db.rounds.get(number)?.title,
    my_habits: try access.own_profile(db, user)?.habits,
    roommate: access.own_roommate(db, user, number).map(((id, student)) => Roommate {
      name: account.name_of(db, id),
      email: student.email,
      profile: student.profile,
    }),
  }
}

spec fn was_placed(db: State, student: Text, round: Int) -> Bool {
  db.rounds.row(round) is not none and db.placements.row((round, student)) is not none
}

pub spec fn is_latest(db: State, student: Text, round: Int) -> Bool {
  was_placed(db, student, round) and every other: Int {
    if was_placed(db, student, other) { other <= round }
  }
}

// The patterns name every field, so a new one won't compile until this says what it holds.
spec fn is_result_of(db: State, student: Text, round: Int, sent: MyResult) -> Bool {
  MyResult { round_title, my_habits, roommate } = sent
  db.rounds.row(round)?.title == round_title
    and db.students.row(student)?.profile.habits == my_habits
    and db.placements.row((round, student))?.is_ended == false
    and match (db.placements.row((round, student))?.roommate, roommate) {
      (some(id), some(Roommate { name, email, profile })) => name == (db.names.row(id) else "")
        and db.students.row(id)?.email == email
        and db.students.row(id)?.profile == profile
      (none, none) => true
      else => false
    }
}
