// How an officer ends a pair, as when one of the two has dropped out.
import calls
import server/backend { Staff, Tx }
import ./account
import ./notices
import ./state { Notice, Placement, State }

pub data CurrentPair { round_title: Text, roommate_name: Text }

// The pair that keeps this student and their roommate from joining another round.
export query current(_: Staff, db: State, student: Text) -> CurrentPair? {
  claim succeeds and match result {
    some(pair) => any number: Int {
      db.is_still_paired(number, student)
        and db.rounds.row(number)?.title == pair.round_title
        and db.placements.row((number, student))?.roommate is some(id)
        and pair.roommate_name == (db.names.row(id) else "")
    }
    none => every number: Int { not db.is_still_paired(number, student) }
  }

  ((number, _), placement) = try db.placements.find(it => it.paired, student)
  roommate = placement.roommate else panic("the index has only pairs")
  CurrentPair {
    round_title: db.rounds.get(number)?.title else panic("a result is from a round"),
    roommate_name: account.name_of(db, roommate),
  }
}

// `student` is either of the two. The call names their round, so that one from an old screen can't
// end a later pair.
export mutation end(staff: Staff, edit db: State, edit tx: Tx, number: Int, student: Text) {
  spec earlier = (old db).placements.row((number, student))
  claim succeeds == (earlier?.roommate is not none)

  // Mail is queued in `tx`, so ending a pair again sends nothing.
  claim if earlier?.is_ended == true { identical(db, old db) and identical(tx, old tx) }

  // It ends this pair, and no other.
  claim if succeeds { not db.is_still_paired(number, student) }
  claim every key: (Int, Text) {
    (key.0 == number and (key.1 == student or earlier?.roommate == key.1))
      or identical(db.placements.row(key), (old db).placements.row(key))
  }

  // Both students are told, and nobody else is.
  claim if succeeds and earlier?.is_ended == false {
    every id: Text {
      db.notices.row(id)
        == if id == student or earlier?.roommate == id {
          some(Notice { round: number, reason: :pair_ended })
        } else {
          (old db).notices.row(id)
        }
    }
  }

  placement = db.placements.get((number, student))
  roommate =
    placement?.roommate else fail calls.not_found("That student wasn't paired in this round.")
  if placement?.is_ended == true { return }
  end_for(edit db, edit tx, staff, number, student, roommate)
  end_for(edit db, edit tx, staff, number, roommate, student)
}

fn end_for(edit db: State, edit tx: Tx, staff: Staff, number: Int, student: Text, roommate: Text) {
  if db.placements.get((number, student))?.roommate != roommate {
    panic("roommates have each other")
  }

  db.placements.put((number, student), Placement { roommate, is_ended: true })
  notices.give(edit db, edit tx, staff, student, Notice { round: number, reason: :pair_ended })
}
