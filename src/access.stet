// Who may see and do what. Queries and mutations get their rows from these functions, and don't
// test the user themselves.
import calls
import server/backend { User }
import ./roles { Role }
import ./state { Profile, State }

pub fn check_is_student(user: User) {
  if user.role >= Role.officer.rank() {
    fail calls.forbidden("That's for students. Housing officers can't take part in a round.")
  }
}

pub fn own_profile(db: State, user: User) -> Profile? { db.students.get(user.id)?.profile }
