// Who may see and do what. Queries and mutations get their rows from these functions, and don't
// test the user themselves.
import calls
import server/backend { Staff, Tx, User }
import ../share/habits { Habits }
import ./pairing/roommates { Applicant, Pairing }
import ./results
import ./roles { Role }
import ./rounds
import ./stability
import ./state { Notice, Profile, Ranking, State, Student }

pub fn check_is_student(user: User) { check_student_rank(user.role) }

// `user` is from when the request came in, and another change may have had its turn since. So this
// reads the account again.
pub fn check_is_still_student(tx: Tx, user: User) {
  check_is_student(user)
  member = tx.members.get(user.id) else fail calls.refusal(:signed_out)
  if member.disabled { fail calls.refusal(:signed_out) }
  check_student_rank(member.role)
}

fn check_student_rank(rank: Int) {
  if rank >= Role.officer.rank() {
    fail calls.forbidden("That's for students. Housing officers can't take part in a round.")
  }
}

pub fn own_profile(db: State, user: User) -> Profile? { db.students.get(user.id)?.profile }

// A user who is in the open round. Only this module can make one, so an export can't skip the
// check, or ask as someone else.
pub check Entrant { pub readonly round: Int, pub readonly id: Text }

spec fn Entrant.is_taking_part(self, db: State) -> Bool {
  db.rounds.row(@round) is some(round)
    and round.outcome is none
    and db.entries.row((@round, @id)) is not none
}

pub fn find_entrant(db: State, user: User) -> Entrant? {
  claim if result is some(found) { found.id == user.id and found.is_taking_part(db) }

  round = try db.open_round()
  if db.entries.has((round, user.id)) { Entrant { round, id: user.id } } else { none }
}

pub fn viewer(db: State, user: User) -> Entrant {
  find_entrant(db, user) else fail calls.forbidden(
    "You aren't in an open round. If yours has closed, your result is on the home page."
  )
}

// A change names its round, so that one from an old screen can't land in a later round.
pub fn entrant(db: State, user: User, round: Int) -> Entrant {
  claim if succeeds { result.id == user.id and result.is_taking_part(db) }

  _ = rounds.still_open(db, round)
  if not db.entries.has((round, user.id)) { fail calls.forbidden("You aren't in this round.") }
  Entrant { round, id: user.id }
}

// The ids of the others in the round.
pub fn classmates(db: State, viewer: Entrant) -> List<Text> {
  db.students_in(viewer.round).filter(id => id != viewer.id)
}

pub fn profile_in_round(db: State, viewer: Entrant, id: Str) -> Profile {
  if not db.entries.has((viewer.round, id)) { fail calls.not_found() }
  student(db, id).profile
}

// Someone who has left no longer shares their habits with the round.
pub fn habits_in_round(db: State, viewer: Entrant, id: Str) -> Habits? {
  if db.entries.has((viewer.round, id)) { student(db, id).profile.habits } else { none }
}

pub fn student_for_office(db: State, _: Staff, id: Str) -> Student { student(db, id) }

fn student(db: State, id: Str) -> Student {
  db.students.get(id) else panic("nobody joins a round without a profile")
}

// ## Results

pub fn last_closed_round(db: State, user: User) -> Int? {
  db.rounds.all().keys().last_where(round => db.placements.has((round, user.id)))
}

pub fn own_pair_is_ended(db: State, user: User, round: Int) -> Bool {
  db.placements.get((round, user.id))?.is_ended == true
}

// The id and the details of the user's roommate from this round, unless their pair was ended.
pub fn own_roommate(db: State, user: User, round: Int) -> (Text, Student)? {
  if own_pair_is_ended(db, user, round) { return none }
  id = try db.placements.get((round, user.id))?.roommate
  (id, student(db, id))
}

pub fn own_former_roommates(db: State, viewer: Entrant) -> Set<Text> {
  db.former_roommates(viewer.round, viewer.id)
}

pub fn own_notice(db: State, user: User) -> Notice? { db.notices.get(user.id) }

pub fn was_unpaired(db: State, user: User, round: Int) -> Bool {
  db.placements.get((round, user.id)) is some(placement) and placement.roommate is none
}

// ## Rankings
// main.stet claims that only these functions and the rules look inside one.

pub fn own_ranking(db: State, viewer: Entrant) -> Ranking {
  claim before State.read_ranking(_, _, owner) { owner == viewer.id }

  db.read_ranking(viewer.round, viewer.id)
}

// Whom the user was excluding at the close of their latest closed round.
pub fn own_last_exclusions(db: State, user: User) -> Set<Text> {
  claim before State.read_backup(_, _, owner) { owner == user.id }
  claim every other: Text {
    result.has(other) == any closed: Int {
      results.is_latest(db, user.id, closed)
        and stability.class_of(db, closed).has_excluded(user.id, other)
    }
  }

  round = last_closed_round(db, user) else return Set()

  // This shows the prover which round the claim's `any` stands for.
  prove results.is_latest(db, user.id, round)
  db.read_backup(round, user.id).excluded
}

// This counts classmates who have left too. Otherwise an officer could take one out, and see whose
// count went down.
pub fn ranking_size(db: State, _: Staff, round: Int, id: Str) -> Size {
  claim result == stability.class_of(db, round).ranking_of(id).size

  db.read_ranking_size(round, id)
}

pub fn has_backup(db: State, _: Staff, round: Int, id: Str) -> Bool {
  claim result == stability.class_of(db, round).backup_of(id).is_on

  db.read_backup_is_on(round, id)
}

// The rankings and backups go straight to the algorithm, and only its answer comes back.
pub fn pair_students(db: State, _: Staff, round: Int, ids: [Text]) -> Pairing {
  spec class = stability.class_of(db, round)
  proved require class.has_roll(ids)
  claim result.roommates.size == ids.size
  claim class.is_right_once_saved(ids, result)

  // A backup never changes a pair that the rankings alone would make.
  claim every saved: List<List<Text>> {
    if class.is_read_as(ids, saved) and roommates.by_rankings_alone(ids, saved) returns alone {
      result.keeps(alone)
    }
  }

  rankings = ids.map(id => db.still_in(round, db.read_ranking(round, id).best_first))
  applicants = ids.map(id => Applicant {
    id,
    habits: student(db, id).profile.habits,
    backup: db.read_backup(round, id),
    former_roommates: db.former_roommates(round, id),
  })

  pairing = roommates.pair(applicants, rankings)

  // `pair` is proved right for these lists, and the lemma carries that over to the saved rows.
  proof stability.saving_is_right(class, ids, applicants, rankings, pairing)

  pairing
}
