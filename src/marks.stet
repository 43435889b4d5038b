// The marks on a student's ranking, which show whose habits have changed since they were added or
// kept.
import ../share/habits { Habits }
import ./access { Entrant }
import ./state { Ranking, State }

pub data Mark { accepted: Habits, current: Habits }

pub fn find(db: State, viewer: Entrant, ranking: Ranking, classmate: Str) -> Mark? {
  accepted = try ranking.accepted.get(classmate)
  current = try access.habits_in_round(db, viewer, classmate)
  if current == accepted { none } else { Mark { accepted, current } }
}
