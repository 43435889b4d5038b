// The students in a round, as officers see them.
import fields
import server/backend { Staff }
import ./access
import ./account
import ./profiles { Profile }
import ./rounds
import ./state { State }

pub data Contact { name: Text, email: Text }

pub data Row {
  key id: Text,
  name: Text,
  email: Text,
  profile: Profile,
  ranked: Int,
  roommate: Contact?,
}

pub Row is fields.Fields

export query students(staff: Staff, db: State, number: Int) -> List<Row> { rows(db, staff, number) }

pub fn rows(db: State, staff: Staff, number: Int) -> List<Row> {
  db.students_in(number).map(id => {
    student = access.student_for_office(db, staff, id)
    roommate_id = db.placements.get((number, id))?.roommate
    Row {
      id,
      name: account.name_of(db, id),
      email: student.email,
      profile: student.profile,
      ranked: access.ranking_size(db, staff, number, id),
      roommate: roommate_id.map(other => Contact {
        name: account.name_of(db, other),
        email: access.student_for_office(db, staff, other).email,
      }),
    }
  })
}

export mutation take_out(_: Staff, edit db: State, number: Int, student: Text) {
  _ = rounds.still_open(db, number)
  db.remove_entry(number, student)
}
