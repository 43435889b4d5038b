// Closing a round pairs its students and publishes the result, in one change.
import calls { Seen }
import server/backend { Staff, Tx }
import ./access
import ./pairing/roommates
import ./student_mail
import ./rounds { Turnout }
import ./stability
import ./state { Outcome, Placement, Round, State }

// `seen` is the turnout that the officer was shown, since closing can't be undone.
export mutation close(staff: Staff, edit db: State, edit tx: Tx, number: Int, seen: Seen<Turnout>) {
  // Nothing else refuses it, and privacy.stet proves that these refusals give no ranking away.
  claim succeeds == (closable(old db, staff, number, seen) succeeds)
  claim if fails {
    fails calls.CallError(refusal)
      and closable(old db, staff, number, seen) fails reason
      and identical(refusal, reason)
  }

  // A backup never changes a pair that the rankings alone would make.
  spec ids = (old db).students_in(number)
  claim every rankings: List<List<Text>> {
    if succeeds
        and stability.class_of(old db, number).is_read_as(ids, rankings)
        and roommates.by_rankings_alone(ids, rankings) returns alone {
      every at, id in ids {
        alone[at] is none or db.placements.row((number, id))?.roommate == alone[at]
      }
    }
  }

  round = closable(db, staff, number, seen)
  students = db.students_in(number)
  pairing = access.pair_students(db, staff, number, students)
  for at, student in students {
    invariant every key: (Int, Text) {
      (key.0 == number and students.has(key.1))
        or identical(db.placements.row(key), (old db).placements.row(key))
    }

    invariant every done in 0..at {
      db.placements.row((number, students[done])) is some(placement)
        and placement.roommate == pairing.roommates[done]
        and not placement.is_ended
    }

    db.placements.put((number, student), Placement { roommate: pairing.roommates[at] })
  }

  outcome = Outcome {
    closed_at: tx.now,
    temptations: pairing.temptations,
    backup_pairs: pairing.backup_pairs,
  }

  db.rounds.put(number, Round { ..round, outcome })
  student_mail.queue_results(
    edit tx,
    students.map(id => access.student_for_office(db, staff, id).email),
  )
}

pub fn closable(db: State, staff: Staff, number: Int, seen: Seen<Turnout>) -> Round {
  round = rounds.still_open(db, number)
  seen.check_unchanged(
    rounds.summary(db, staff, number).turnout,
    message: "Students have joined, left, begun ranking or turned a backup on or off since you looked. Check the numbers, and try again.",
  )

  round
}
