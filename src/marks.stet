// The marks on a student's ranking, which show whose habits have changed since they were added or
// kept.
import ../share/habits { Habits }
import ./access { Entrant }
import ./state { Ranking, State }

pub data Mark { accepted: Habits, current: Habits }

pub fn find(db: State, viewer: Entrant, ranking: Ranking, classmate: Str) -> Mark? {
  // Classmates may no longer see the profile of someone who has left.
  if not db.entries.has((viewer.round, classmate)) { return none }
  accepted = try ranking.accepted.get(classmate)
  current = access.profile_in_round(db, viewer, classmate).habits
  if current == accepted { none } else { Mark { accepted, current } }
}
