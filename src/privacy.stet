// Proves that what a student is sent doesn't depend on anyone else's ranking. Nothing calls this.
//
// Closing a round works the rankings into its result, which access.tests covers instead.
import server/backend { User }
import server/private_rows { Private }
import ../share/habits { Habit }
import ./classmates
import ./entries
import ./profiles
import ./rankings
import ./results
import ./state { Ranking, State }

// Sets one student's ranking to anything at all, or removes it.
pub data Secret { round: Int, student: Text, ranking: Private<Ranking>? }

fn Secret.apply(self, edit db: State) {
  match @ranking {
    some(ranking) => db.rankings.put((@round, @student), ranking)
    none => db.rankings.remove((@round, @student))
  }
}

type Reply<T, E> = sent(T) | refused(E)

fn reply<T, E>(query: fn() -> T fails E) -> Reply<T, E> {
  :sent(query() catch refusal { return :refused(refusal) })
}

pub fn home_is_the_same(edit db: State, user: User, secret: Secret) -> ProofOnly<Bool>
    fails nothing {
  claim result

  if secret.student == user.id { return proof_only(true) }
  before =
    reply(() => (entries.progress(user, db), profiles.mine(user, db), results.mine(user, db)))
  secret.apply(edit db)
  after = reply(() => (entries.progress(user, db), profiles.mine(user, db), results.mine(user, db)))
  proof_only(identical(before, after))
}

pub fn own_ranking_is_the_same(edit db: State, user: User, secret: Secret) -> ProofOnly<Bool>
    fails nothing {
  claim result

  if secret.student == user.id { return proof_only(true) }
  before = reply(() => rankings.mine(user, db))
  secret.apply(edit db)
  after = reply(() => rankings.mine(user, db))
  proof_only(identical(before, after))
}

pub fn classmates_are_the_same(
  edit db: State,
  user: User,
  secret: Secret,
  search: Text,
  must_share: Habit?,
  page: Int,
) -> ProofOnly<Bool> fails nothing {
  claim result

  before = reply(() => classmates.browse(user, db, search, must_share, page))
  secret.apply(edit db)
  after = reply(() => classmates.browse(user, db, search, must_share, page))
  proof_only(identical(before, after))
}
