// How a student is told that they've been left without a roommate.
import server/backend { Staff, Tx, User }
import ./access
import ./result_mail
import ./state { Notice, State }

// Each holds its round's title.
pub type MyNotice = unpaired(Text) | pair_ended(Text)

// Mails the student, and puts the notice on their home page.
pub fn give(edit db: State, edit tx: Tx, staff: Staff, student: Text, notice: Notice) {
  db.notices.put(student, notice)
  address = access.student_for_office(db, staff, student).email
  result_mail.queue_notice(edit tx, address, notice.reason)
}

export query mine(user: User, db: State) -> MyNotice? {
  if access.own_notice(db, user) is some(notice) {
    title = try db.rounds.get(notice.round)?.title
    return match notice.reason {
      :pair_ended => :pair_ended(title)
    }
  }

  if access.find_entrant(db, user) is not none { return none }
  number = try access.last_closed_round(db, user)
  if not access.was_unpaired(db, user, number) { return none }
  :unpaired(try db.rounds.get(number)?.title)
}
