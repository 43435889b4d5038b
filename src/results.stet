// What a student is told once their round has closed. It leaves out whether the pairing was stable,
// which in a small round would give the others' rankings away.
import server/backend { User }
import ../share/habits { Habits }
import ./access
import ./account
import ./profiles { Profile }
import ./state { State }

pub data Roommate { name: Text, email: Text, profile: Profile }

// With no roommate, the student is unpaired.
pub data MyResult { round_title: Text, my_habits: Habits, roommate: Roommate? }

export query mine(user: User, db: State) -> MyResult? {
  number = try access.last_closed_round(db, user)
  MyResult {
    round_title: try db.rounds.get(number)?.title,
    my_habits: try access.own_profile(db, user)?.habits,
    roommate: access.own_roommate(db, user, number).map(((id, student)) => Roommate {
      name: account.name_of(db, id),
      email: student.email,
      profile: student.profile,
    }),
  }
}
