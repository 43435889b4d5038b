// How a student joins the open round, and leaves it.
import calls
import server/backend { Tx, User }
import ./access
import ./backups
import ./join_codes
import ./marks
import ./rounds { Details }
import ./stability
import ./state { Backup, Entry, Ranking, State }

// The open round as a student sees it. The counts are 0 until they've joined.
pub data OpenRound {
  number: Int,
  details: Details,
  has_joined: Bool = false,
  classmates: Int = 0,
  ranked: Int = 0,
  marked: Int = 0,
  has_backup: Bool = false,
  covered: Int = 0,
}

// How far a student has got.
pub data Progress { has_profile: Bool, round: OpenRound? }

export query progress(user: User, db: State) -> Progress {
  Progress { has_profile: access.own_profile(db, user) is not none, round: open_round(db, user) }
}

fn open_round(db: State, user: User) -> OpenRound? {
  number = try db.open_round()
  details = rounds.details_of(try db.rounds.get(number))
  entrant = access.find_entrant(db, user) else return OpenRound { number, details }
  ranking = access.own_ranking(db, entrant)
  OpenRound {
    number,
    details,
    has_joined: true,
    classmates: access.classmates(db, entrant).size,
    ranked: db.still_in(number, ranking.best_first).size,
    marked: ranking.best_first.count(id => marks.find(db, entrant, ranking, id) is not none),
    has_backup: ranking.backup.is_on,
    covered: backups.covered(db, entrant, ranking).size,
  }
}

export mutation join(user: User, edit db: State, edit tx: Tx, number: Int, code: Text) {
  claim if succeeds and (old db).entries.row((number, user.id)) is none {
    state.starts_with_last_exclusions(old db, stability.class_of(db, number), user.id)
  }

  // A request that arrives twice doesn't undo what the student has done since.
  claim if (old db).entries.row((number, user.id)) is not none { identical(db, old db) }

  access.check_is_still_student(tx, user)
  round = rounds.still_open(db, number)
  if db.has_roommate(user.id) { fail calls.invalid("You already have a roommate.") }
  if access.own_profile(db, user) is none {
    fail calls.invalid("Write your profile first, so that classmates know who you are.")
  }

  if not join_codes.matches(code, round.join_code) {
    fail calls.invalid(
      "That isn't this round's code. Check it with the housing office.",
      field: "code",
    )
  }

  if not db.entries.has((number, user.id)) {
    backup = Backup { excluded: access.own_last_exclusions(db, user) }
    db.entries.insert((number, user.id), Entry { joined_at: tx.now })
    db.notices.remove(user.id)

    // Saving moves `backup`, so the proof keeps a copy. Its step says that the saved row reads back
    // as that, which the prover is otherwise slow to find.
    spec first_backup = backup
    db.save_ranking(number, user.id, Ranking { best_first: [], backup })
    prove identical(stability.class_of(db, number).backup_of(user.id), first_backup)
  }
}

export mutation leave(user: User, edit db: State, number: Int) {
  entrant = access.entrant(db, user, number)
  db.remove_entry(entrant.round, entrant.id)
}
