// How an officer ends a pair, as when one of the two has dropped out.
import calls
import server/backend { Staff }
import ./state { Placement, State }

// `student` is either of the two. The call names their round, so that one from an old screen can't
// end a later pair.
export mutation end(_: Staff, edit db: State, number: Int, student: Text) {
  spec earlier = (old db).placements.row((number, student))
  claim succeeds == (earlier?.roommate is not none)
  claim if earlier?.is_ended == true { identical(db, old db) }

  // It ends this pair, and no other.
  claim if succeeds { not db.is_still_paired(number, student) }
  claim every key: (Int, Text) {
    (key.0 == number and (key.1 == student or earlier?.roommate == key.1))
      or identical(db.placements.row(key), (old db).placements.row(key))
  }

  placement = db.placements.get((number, student))
  roommate =
    placement?.roommate else fail calls.invalid("That student wasn't paired in this round.")
  if placement?.is_ended == true { return }
  end_for(edit db, number, student, roommate)
  end_for(edit db, number, roommate, student)
}

fn end_for(edit db: State, number: Int, student: Text, roommate: Text) {
  if db.placements.get((number, student))?.roommate != roommate {
    panic("roommates have each other")
  }

  db.placements.put((number, student), Placement { roommate, is_ended: true })
}
