// How a student is told that they've been left without a roommate.
import server/backend { Staff, Tx, User }
import ./access
import ./student_mail
import ./results
import ./state { Notice, State }

// Each holds its round's title.
pub type MyNotice = unpaired(Text) | pair_ended(Text) | taken_out(Text)

// Mails the student, and puts the notice on their home page.
pub fn give(edit db: State, edit tx: Tx, staff: Staff, student: Text, notice: Notice) {
  db.notices.put(student, notice)
  address = access.student_for_office(db, staff, student).email
  student_mail.queue_notice(edit tx, address, notice.reason)
}

export query mine(user: User, db: State) -> MyNotice? {
  // A student is sent the office's notice to them if there is one, and otherwise at most that their
  // latest result left them unpaired.
  claim succeeds and match db.notices.row(user.id) {
    some(notice) => result == db.rounds.row(notice.round).map(round => match notice.reason {
      :pair_ended => MyNotice.pair_ended(round.title)
      :taken_out => MyNotice.taken_out(round.title)
    })
    none => result is none or any number: Int {
      results.is_latest(db, user.id, number)
        and db.placements.row((number, user.id))?.roommate is none
        and result is some(:unpaired(title))
        and db.rounds.row(number)?.title == title
    }
  }

  if access.own_notice(db, user) is some(notice) {
    title = try db.rounds.get(notice.round)?.title
    return match notice.reason {
      :pair_ended => :pair_ended(title)
      :taken_out => :taken_out(title)
    }
  }

  if access.find_entrant(db, user) is not none { return none }
  number = try access.last_closed_round(db, user)
  if not access.was_unpaired(db, user, number) { return none }
  :unpaired(try db.rounds.get(number)?.title)
}
