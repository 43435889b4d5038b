// A student's own backup, which says who else they'd live with if their ranking finds nobody.
import calls { Edit }
import server/backend { User }
import ../share/ticks { Ticks }
import ./access { Entrant }
import ./account
import ./stability { class_of }
import ./state { Backup, Ranking, State }

// Someone who has left the round, or hasn't joined it, has no card. So they're shown by name.
pub data Absentee { key id: Text, name: Text }

// `covered` is how many classmates it covers now. `excluded_leavers` also has those who never
// joined, and keeps its name because that's part of the reply.
pub data MyBackup {
  round: Int,
  is_on: Bool,
  ticks: Ticks,
  covered: Size,
  excluded_leavers: List<Absentee>,
}

// The backup that a round's result is proved against.
pub spec fn saved(db: State, round: Int, student: Text) -> Backup {
  class_of(db, round).backup_of(student)
}

// The two are the same, apart from whether they exclude this classmate.
pub spec fn differ_only_at(classmate: Text, earlier: Backup, later: Backup) -> Bool {
  later.is_on == earlier.is_on and later.ticks == earlier.ticks and every id: Text {
    id == classmate or later.excluded.has(id) == earlier.excluded.has(id)
  }
}

export query mine(user: User, db: State) -> MyBackup {
  viewer = access.viewer(db, user)
  ranking = access.own_ranking(db, viewer)
  absent = ranking.backup.excluded.keys().filter(id => not db.entries.has((viewer.round, id)))
  MyBackup {
    round: viewer.round,
    is_on: ranking.backup.is_on,
    ticks: ranking.backup.ticks,
    covered: covered(db, viewer, ranking).size,
    excluded_leavers: absent.map(id => Absentee { id, name: account.name_of(db, id) }),
  }
}

// The ids of the classmates that a student's backup covers now.
pub fn covered(db: State, viewer: Entrant, ranking: Ranking) -> List<Text> {
  spec class = class_of(db, viewer.round)
  proved require identical(ranking.best_first, class.ranking_of(viewer.id))
  proved require identical(ranking.backup, class.backup_of(viewer.id))
  claim every id: Text { result.has(id) == class.covers(viewer.id, id) }

  if not ranking.backup.is_on { return [] }
  ranked = Set.of(ranking.best_first)
  former_roommates = access.own_former_roommates(db, viewer)
  access.classmates(db, viewer).filter(id => {
    not ranked.has(id)
      and not former_roommates.has(id)
      and access.habits_in_round(db, viewer, id) is some(habits)
      and ranking.backup.accepts(id, habits)
  })
}

export mutation set_on(user: User, edit db: State, round: Int, is_on: Bool) {
  claim if succeeds {
    identical(saved(db, round, user.id), Backup { ..saved(old db, round, user.id), is_on })
  }

  entrant = access.entrant(db, user, round)
  var ranking = access.own_ranking(db, entrant)
  ranking.backup.is_on = is_on
  db.save_ranking(round, entrant.id, ranking)
}

export mutation set_ticks(user: User, edit db: State, round: Int, change: Edit<Ticks>) -> Ticks {
  claim if succeeds {
    identical(saved(db, round, user.id), Backup { ..saved(old db, round, user.id), ticks: result })
  }

  entrant = access.entrant(db, user, round)
  var ranking = access.own_ranking(db, entrant)
  chosen = change.over(ranking.backup.ticks)
  ranking.backup.ticks = chosen
  db.save_ranking(round, entrant.id, ranking)
  chosen
}

// Someone who has left can still be excluded from the ranking, since they may come back.
export mutation exclude(user: User, edit db: State, round: Int, classmate: Text) {
  spec earlier = class_of(old db, round)
  claim if succeeds {
    saved(db, round, user.id).excluded.has(classmate)
      and differ_only_at(classmate, earlier.backup_of(user.id), saved(db, round, user.id))
      and class_of(db, round).ranking_of(user.id)
        == earlier.ranking_of(user.id).filter(id => id != classmate)
  }

  // It's never refused while the two are in an open round.
  claim if (old db).is_open(round)
      and earlier.is_in(user.id)
      and earlier.is_in(classmate)
      and classmate != user.id {
    succeeds
  }

  entrant = access.entrant(db, user, round)
  if classmate == entrant.id { fail calls.invalid("You can't exclude yourself.") }
  var ranking = access.own_ranking(db, entrant)
  is_known = ranking.best_first.has(classmate) or ranking.backup.excluded.has(classmate)
  if not is_known and not db.entries.has((round, classmate)) {
    fail calls.invalid("That classmate isn't in this round anymore.")
  }

  ranking.remove(classmate)
  ranking.backup.excluded.add(classmate)
  db.save_ranking(round, entrant.id, ranking)
}

export mutation undo_exclusion(user: User, edit db: State, round: Int, classmate: Text) {
  claim if succeeds { not saved(db, round, user.id).excluded.has(classmate) }
  claim differ_only_at(classmate, saved(old db, round, user.id), saved(db, round, user.id))

  entrant = access.entrant(db, user, round)
  var ranking = access.own_ranking(db, entrant)
  ranking.backup.excluded.swap_remove(classmate)
  db.save_ranking(round, entrant.id, ranking)
}
