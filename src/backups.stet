// A student's own backup, which says who else they'd live with if their ranking finds nobody.
import calls { Edit }
import server/backend { User }
import ../share/ticks { Ticks }
import ./access { Entrant }
import ./state { Ranking, State }

// `covered` is how many classmates it covers now.
pub data MyBackup { round: Int, is_on: Bool, ticks: Ticks, covered: Size }

export query mine(user: User, db: State) -> MyBackup {
  viewer = access.viewer(db, user)
  ranking = access.own_ranking(db, viewer)
  MyBackup {
    round: viewer.round,
    is_on: ranking.backup.is_on,
    ticks: ranking.backup.ticks,
    covered: covered(db, viewer, ranking).size,
  }
}

// The ids of the classmates that a student's backup covers now.
pub fn covered(db: State, viewer: Entrant, ranking: Ranking) -> List<Text> {
  if not ranking.backup.is_on { return [] }
  ranked = Set.of(ranking.best_first)
  access.classmates(db, viewer).filter(id => {
    not ranked.has(id)
      and access.habits_in_round(db, viewer, id) is some(habits)
      and ranking.backup.accepts(habits)
  })
}

export mutation set_on(user: User, edit db: State, round: Int, is_on: Bool) {
  entrant = access.entrant(db, user, round)
  var ranking = access.own_ranking(db, entrant)
  ranking.backup.is_on = is_on
  db.save_ranking(round, entrant.id, ranking)
}

export mutation set_ticks(user: User, edit db: State, round: Int, change: Edit<Ticks>) -> Ticks {
  entrant = access.entrant(db, user, round)
  var ranking = access.own_ranking(db, entrant)
  chosen = change.over(ranking.backup.ticks)
  ranking.backup.ticks = chosen
  db.save_ranking(round, entrant.id, ranking)
  chosen
}
