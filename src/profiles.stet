// A student's own profile.
import calls { Edit }
import server/backend { Tx, User }
import ./access
import ./state { State, Student }

pub type Profile = state.Profile

export query mine(user: User, db: State) -> Profile? {
  access.check_is_student(user)
  access.own_profile(db, user)
}

export mutation save(user: User, edit db: State, edit tx: Tx, change: Edit<Profile?>) -> Profile? {
  access.check_is_student(user)
  profile = change.over(access.own_profile(db, user))
    else fail calls.invalid("Fill in your profile before you save it.")

  email = tx.members.get(user.id)?.name else panic("whoever is signed in has an account")
  db.students.put(user.id, Student { email, profile })
  profile
}
