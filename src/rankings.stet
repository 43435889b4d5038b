// A student's own ranking. Each change is about one classmate, so changes from two devices add up
// and don't overwrite each other.
import calls
import server/backend { User }
import ../share/habits { Habits }
import ../share/ordering
import ./access { Entrant }
import ./account
import ./backups
import ./marks { Mark }
import ./rounds { Details }
import ./stability
import ./state { Ranking, State }

// Someone who has left the round counts again if they come back.
pub data Choice { key id: Text, name: Text, has_left: Bool, mark: Mark? }

pub data MyRanking { round: Int, details: Details, classmates: List<Choice> }

const changed_elsewhere = "Your ranking was changed somewhere else. Check it, and try again."

// The ranking that a round's result is proved against.
spec fn saved(db: State, round: Int, student: Text) -> List<Text> {
  stability.class_of(db, round).ranking_of(student)
}

export query mine(user: User, db: State) -> MyRanking {
  // A student is sent all of their saved ranking. So unless their backup is on, they can't be
  // paired with anyone who isn't on it.
  claim if succeeds {
    result.classmates.map(classmate => classmate.id) == saved(db, result.round, user.id)
  }

  claim if succeeds {
    every choice in result.classmates { is_marked_rightly(db, result.round, user.id, choice) }
  }

  viewer = access.viewer(db, user)
  ranking = access.own_ranking(db, viewer)
  MyRanking {
    round: viewer.round,
    details: rounds.details_of(rounds.still_open(db, viewer.round)),
    classmates: ranking.best_first.map(id => Choice {
      id,
      name: account.name_of(db, id),
      has_left: not db.entries.has((viewer.round, id)),
      mark: marks.find(db, viewer, ranking, id),
    }),
  }
}

// Just those who are in the round, with other habits than the student accepted, have a mark.
spec fn is_marked_rightly(db: State, round: Int, student: Text, choice: Choice) -> Bool {
  is_in = db.entries.row((round, choice.id)) is not none
  accepted = db.accepted_habits(round, student, choice.id)
  current = db.students.row(choice.id)?.profile.habits
  match choice.mark {
    some(mark) =>
      is_in and accepted != current and accepted == mark.accepted and current == mark.current
    none => not is_in or accepted is none or accepted == current
  }
}

// Adds a classmate at the end, and lifts any exclusion of them.
export mutation add(user: User, edit db: State, round: Int, classmate: Text) {
  spec earlier = saved(old db, round, user.id)
  claim if succeeds { db.entries.row((round, classmate)) is not none }
  claim if succeeds {
    saved(db, round, user.id)
      == if earlier.has(classmate) { earlier } else { earlier + [classmate] }
  }

  // It accepts a new classmate's habits as they are now. Adding someone twice doesn't clear a mark.
  claim every id: Text {
    db.accepted_habits(round, user.id, id)
      == if succeeds and id == classmate and not earlier.has(id) {
        db.students.row(id)?.profile.habits
      } else {
        (old db).accepted_habits(round, user.id, id)
      }
  }

  claim if succeeds {
    not backups.saved(db, round, user.id).excluded.has(classmate)
  }

  claim backups.differ_only_at(
    classmate,
    backups.saved(old db, round, user.id),
    backups.saved(db, round, user.id),
  )

  entrant = access.entrant(db, user, round)
  if classmate == entrant.id { fail calls.invalid("You can't rank yourself.") }
  if not db.entries.has((round, classmate)) {
    fail calls.invalid("That classmate isn't in this round anymore.")
  }

  var ranking = access.own_ranking(db, entrant)
  if not ranking.best_first.has(classmate) {
    ranking.best_first.push(classmate)
    ranking.accepted[classmate] = access.profile_in_round(db, entrant, classmate).habits
  }

  ranking.backup.excluded.swap_remove(classmate)
  save(edit db, entrant, ranking)
}

export mutation remove(user: User, edit db: State, round: Int, classmate: Text) {
  // It's never refused while the student is in an open round.
  claim succeeds == ((old db).is_open(round) and (old db).entries.row((round, user.id)) is not none)
  claim if succeeds {
    saved(db, round, user.id) == saved(old db, round, user.id).filter(id => id != classmate)
  }

  claim every id: Text {
    id == classmate
      or db.accepted_habits(round, user.id, id) == (old db).accepted_habits(round, user.id, id)
  }

  // It doesn't exclude them.
  claim identical(backups.saved(db, round, user.id), backups.saved(old db, round, user.id))

  entrant = access.entrant(db, user, round)
  var ranking = access.own_ranking(db, entrant)
  ranking.remove(classmate)
  save(edit db, entrant, ranking)
}

// Puts a classmate just ahead of `before`, or last if that's none.
export mutation move(user: User, edit db: State, round: Int, classmate: Text, before: Text?) {
  claim if succeeds {
    ordering.is_moved(saved(old db, round, user.id), saved(db, round, user.id), classmate, before)
  }

  claim every id: Text {
    db.accepted_habits(round, user.id, id) == (old db).accepted_habits(round, user.id, id)
  }

  entrant = access.entrant(db, user, round)
  var ranking = access.own_ranking(db, entrant)
  edit ids = ranking.best_first
  if not ids.has(classmate) or (before is some(next) and not ids.has(next)) {
    fail calls.invalid(changed_elsewhere)
  }

  ordering.move(edit ids, classmate, before)
  save(edit db, entrant, ranking)
}

// `shown` is the classmate's habits as they were on the screen, so a change since then stays
// marked.
export mutation keep(user: User, edit db: State, round: Int, classmate: Text, shown: Habits) {
  claim saved(db, round, user.id) == saved(old db, round, user.id)
  claim every id: Text {
    db.accepted_habits(round, user.id, id)
      == if succeeds and id == classmate {
        some(shown)
      } else {
        (old db).accepted_habits(round, user.id, id)
      }
  }

  entrant = access.entrant(db, user, round)
  var ranking = access.own_ranking(db, entrant)
  if not ranking.best_first.has(classmate) { fail calls.invalid(changed_elsewhere) }
  ranking.accepted[classmate] = shown
  save(edit db, entrant, ranking)
}

fn save(edit db: State, entrant: Entrant, take ranking: Ranking) {
  db.save_ranking(entrant.round, entrant.id, ranking)
}
