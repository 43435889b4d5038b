// A student's own ranking. Each change is about one classmate, so changes from two devices add up
// and don't overwrite each other.
import calls
import server/backend { User }
import ../share/ordering
import ./access { Entrant }
import ./account
import ./rounds { Details }
import ./stability
import ./state { State }

// Someone who has left the round counts again if they come back.
pub data Choice { key id: Text, name: Text, has_left: Bool }

pub data MyRanking { round: Int, details: Details, classmates: List<Choice> }

// The ranking that a round's result is proved against.
spec fn saved(db: State, round: Int, student: Text) -> List<Text> {
  stability.class_of(db, round).ranking_of(student)
}

export query mine(user: User, db: State) -> MyRanking {
  // A student is shown all of their saved ranking, so they can't be paired with anyone who isn't on
  // their screen.
  claim if succeeds {
    result.classmates.map(classmate => classmate.id) == saved(db, result.round, user.id)
  }

  viewer = access.viewer(db, user)
  MyRanking {
    round: viewer.round,
    details: rounds.details_of(rounds.still_open(db, viewer.round)),
    classmates: access.own_ranking(db, viewer).map(id => Choice {
      id,
      name: account.name_of(db, id),
      has_left: not db.entries.has((viewer.round, id)),
    }),
  }
}

// Adds a classmate at the end.
export mutation add(user: User, edit db: State, round: Int, classmate: Text) {
  spec earlier = saved(old db, round, user.id)
  claim if succeeds { db.entries.row((round, classmate)) is not none }
  claim if succeeds {
    saved(db, round, user.id)
      == if earlier.has(classmate) { earlier } else { earlier + [classmate] }
  }

  entrant = access.entrant(db, user, round)
  if classmate == entrant.id { fail calls.invalid("You can't rank yourself.") }
  if not db.entries.has((round, classmate)) {
    fail calls.invalid("That classmate isn't in this round anymore.")
  }

  var ids = access.own_ranking(db, entrant)
  if not ids.has(classmate) { ids.push(classmate) }
  save(edit db, entrant, ids)
}

export mutation remove(user: User, edit db: State, round: Int, classmate: Text) {
  // It's never refused while the student is in an open round.
  claim succeeds == ((old db).is_open(round) and (old db).entries.row((round, user.id)) is not none)
  claim if succeeds {
    saved(db, round, user.id) == saved(old db, round, user.id).filter(id => id != classmate)
  }

  entrant = access.entrant(db, user, round)
  var ids = access.own_ranking(db, entrant)
  ids.retain(id => id != classmate)
  save(edit db, entrant, ids)
}

// Puts a classmate just ahead of `before`, or last if that's none.
export mutation move(user: User, edit db: State, round: Int, classmate: Text, before: Text?) {
  claim if succeeds {
    ordering.is_moved(saved(old db, round, user.id), saved(db, round, user.id), classmate, before)
  }

  entrant = access.entrant(db, user, round)
  var ids = access.own_ranking(db, entrant)
  if not ids.has(classmate) or (before is some(next) and not ids.has(next)) {
    fail calls.invalid("Your ranking was changed somewhere else. Check it, and try again.")
  }

  ordering.move(edit ids, classmate, before)
  save(edit db, entrant, ids)
}

fn save(edit db: State, entrant: Entrant, take best_first: List<Text>) {
  db.save_ranking(entrant.round, entrant.id, best_first)
}
