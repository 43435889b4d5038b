// The students in a round, as officers see them.
import fields
import server/backend { Staff, Tx }
import ./access
import ./account
import ./notices
import ./profiles { Profile }
import ./rounds
import ./state { Notice, State }

pub data Contact { id: Text, name: Text, email: Text }

pub data Row {
  key id: Text,
  name: Text,
  email: Text,
  profile: Profile,
  ranked: Int,
  has_backup: Bool,
  roommate: Contact?,
  is_ended: Bool,
}

pub Row is fields.Fields

export query students(staff: Staff, db: State, number: Int) -> List<Row> {
  claim succeeds and result == rows(db, staff, number)

  rows(db, staff, number)
}

pub fn rows(db: State, staff: Staff, number: Int) -> List<Row> {
  // Everyone in the round is listed once, with the roommate that was saved for them.
  claim result.all_distinct(row => row.id)
  claim every id: Text {
    (any row in result { row.id == id }) == (db.entries.row((number, id)) is not none)
  }

  claim every row in result {
    is_contact(db, row.id, row.name, row.email)
      and row.is_ended == (db.placements.row((number, row.id))?.is_ended == true)
      and match db.placements.row((number, row.id))?.roommate {
        some(id) => row.roommate is some(shown)
          and shown.id == id
          and is_contact(db, id, shown.name, shown.email)
        none => row.roommate is none
      }
  }

  db.students_in(number).map(id => {
    student = access.student_for_office(db, staff, id)
    placement = db.placements.get((number, id))
    roommate_id = placement?.roommate
    Row {
      id,
      name: account.name_of(db, id),
      email: student.email,
      profile: student.profile,
      ranked: access.ranking_size(db, staff, number, id),
      has_backup: access.has_backup(db, staff, number, id),
      roommate: roommate_id.map(other => Contact {
        id: other,
        name: account.name_of(db, other),
        email: access.student_for_office(db, staff, other).email,
      }),
      is_ended: placement?.is_ended == true,
    }
  })
}

spec fn is_contact(db: State, id: Text, name: Text, email: Text) -> Bool {
  name == (db.names.row(id) else "") and db.students.row(id)?.email == email
}

export mutation take_out(staff: Staff, edit db: State, edit tx: Tx, number: Int, student: Text) {
  // Whoever is taken out is told. Otherwise nothing changes, and no mail is queued.
  claim if succeeds and (old db).entries.row((number, student)) is not none {
    db.entries.row((number, student)) is none
      and db.notices.row(student) == Notice { round: number, reason: :taken_out }
      and db.notices.differs_only_at((old db).notices, student)
  } else {
    identical(db, old db) and identical(tx, old tx)
  }

  _ = rounds.still_open(db, number)
  if not db.entries.has((number, student)) { return }
  db.remove_entry(number, student)
  notices.give(edit db, edit tx, staff, student, Notice { round: number, reason: :taken_out })
}
