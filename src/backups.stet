// A student's own backup, which says who else they'd live with if their ranking finds nobody.
import calls { Edit }
import server/backend { User }
import ../share/ticks { Ticks }
import ./access { Entrant }
import ./account
import ./state { Ranking, State }

// Someone who has left the round has no card, so they're shown by name.
pub data Leaver { key id: Text, name: Text }

// `covered` is how many classmates it covers now.
pub data MyBackup {
  round: Int,
  is_on: Bool,
  ticks: Ticks,
  covered: Size,
  excluded_leavers: List<Leaver>,
}

export query mine(user: User, db: State) -> MyBackup {
  viewer = access.viewer(db, user)
  ranking = access.own_ranking(db, viewer)
  leavers = ranking.backup.excluded.keys().filter(id => not db.entries.has((viewer.round, id)))
  MyBackup {
    round: viewer.round,
    is_on: ranking.backup.is_on,
    ticks: ranking.backup.ticks,
    covered: covered(db, viewer, ranking).size,
    excluded_leavers: leavers.map(id => Leaver { id, name: account.name_of(db, id) }),
  }
}

// The ids of the classmates that a student's backup covers now.
pub fn covered(db: State, viewer: Entrant, ranking: Ranking) -> List<Text> {
  if not ranking.backup.is_on { return [] }
  ranked = Set.of(ranking.best_first)
  access.classmates(db, viewer).filter(id => {
    not ranked.has(id)
      and access.habits_in_round(db, viewer, id) is some(habits)
      and ranking.backup.accepts(id, habits)
  })
}

export mutation set_on(user: User, edit db: State, round: Int, is_on: Bool) {
  entrant = access.entrant(db, user, round)
  var ranking = access.own_ranking(db, entrant)
  ranking.backup.is_on = is_on
  db.save_ranking(round, entrant.id, ranking)
}

export mutation set_ticks(user: User, edit db: State, round: Int, change: Edit<Ticks>) -> Ticks {
  entrant = access.entrant(db, user, round)
  var ranking = access.own_ranking(db, entrant)
  chosen = change.over(ranking.backup.ticks)
  ranking.backup.ticks = chosen
  db.save_ranking(round, entrant.id, ranking)
  chosen
}

// Someone who has left can still be excluded from the ranking, since they may come back.
export mutation exclude(user: User, edit db: State, round: Int, classmate: Text) {
  entrant = access.entrant(db, user, round)
  if classmate == entrant.id { fail calls.invalid("You can't exclude yourself.") }
  var ranking = access.own_ranking(db, entrant)
  if ranking.backup.excluded.has(classmate) { return }
  if not db.entries.has((round, classmate)) and not ranking.best_first.has(classmate) {
    fail calls.invalid("That classmate isn't in this round anymore.")
  }

  ranking.remove(classmate)
  ranking.backup.excluded.add(classmate)
  db.save_ranking(round, entrant.id, ranking)
}

export mutation undo_exclusion(user: User, edit db: State, round: Int, classmate: Text) {
  entrant = access.entrant(db, user, round)
  var ranking = access.own_ranking(db, entrant)
  ranking.backup.excluded.swap_remove(classmate)
  db.save_ranking(round, entrant.id, ranking)
}
