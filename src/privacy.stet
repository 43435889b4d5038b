// Proves that what a student is told doesn't depend on anyone else's ranking, and that what an
// officer is told depends only on the rankings' lengths, and on whose backup is on. A ranking
// includes its backup, its exclusions and the habits that its marks come from. Nothing calls this.
//
// Each proof makes the same call on two servers that differ only in their rankings. Closing a round
// works the rankings into its result, which access.tests covers instead.
import calls { Edit, Seen }
import server/backend { Now, Staff, Tx, User }
import ../share/habits { Habit, Habits }
import ../share/ticks { Ticks }
import ./account
import ./backups
import ./classmates { Standing }
import ./closing
import ./entries
import ./notices
import ./pairs
import ./people
import ./profiles
import ./rankings
import ./results
import ./roles { Role }
import ./roster
import ./rounds
import ./stability
import ./state { Profile, State }

// Everyone else's rankings may be anything at all.
spec fn are_alike_to(student: Text, db: State, twin: State) -> Bool {
  db.differs_only_in_rankings(twin) and every round: Int {
    identical(
      db.saved_rankings().row((round, student)),
      twin.saved_rankings().row((round, student)),
    )
  }
}

type Reply<T, E> = sent(T) | refused(E)

fn reply<T, E>(call: fn() -> T fails E) -> Reply<T, E> {
  :sent(call() catch refusal { return :refused(refusal) })
}

// ## Students' queries

pub type StudentQuery =
  | name
  | progress
  | profile
  | result
  | notice
  | ranking
  | backup
  | browse(search: Text, must_share: Habit?, page: Int, only: Standing?)

type StudentAnswer =
  | name(Text)
  | progress(entries.Progress)
  | profile(Profile?)
  | result(results.MyResult?)
  | notice(notices.MyNotice?)
  | ranking(rankings.MyRanking)
  | backup(backups.MyBackup)
  | browse(classmates.Found)

fn StudentQuery.ask(self, user: User, db: State) -> StudentAnswer {
  match self {
    :name => :name(account.my_name(user, db))
    :progress => :progress(entries.progress(user, db))
    :profile => :profile(profiles.mine(user, db))
    :result => :result(results.mine(user, db))
    :notice => :notice(notices.mine(user, db))
    :ranking => :ranking(rankings.mine(user, db))
    :backup => :backup(backups.mine(user, db))
    :browse(search, must_share, page, only) =>
      :browse(classmates.browse(user, db, search, must_share, page, only))
  }
}

pub fn queries_hide_others_rankings(
  db: State,
  twin: State,
  user: User,
  query: StudentQuery,
) -> ProofOnly<Bool> fails nothing {
  proved require are_alike_to(user.id, db, twin)
  claim result

  told = reply(() => query.ask(user, db))
  twin_told = reply(() => query.ask(user, twin))

  // The prover needs the queries one at a time. Browsing is the longest, and needs its own step.
  prove if query is :browse(_, _, _, _) { identical(told, twin_told) }
  prove identical(told, twin_told) by { cases query }
  proof_only(identical(told, twin_told))
}

// ## Students' changes

pub type StudentChange =
  | save_profile(Edit<Profile?>)
  | join(round: Int, code: Text)
  | leave(round: Int)
  | add(round: Int, classmate: Text)
  | remove(round: Int, classmate: Text)
  | move(round: Int, classmate: Text, before: Text?)
  | keep(round: Int, classmate: Text, shown: Habits)
  | set_on(round: Int, is_on: Bool)
  | set_ticks(round: Int, change: Edit<Ticks>)
  | exclude(round: Int, classmate: Text)
  | undo_exclusion(round: Int, classmate: Text)

type Saved = profile(Profile?) | ticks(Ticks)

// Only saving a profile or ticks has a result.
fn StudentChange.make(self, user: User, edit db: State, edit tx: Tx) -> Saved? {
  match self {
    :save_profile(change) => return :profile(profiles.save(user, edit db, edit tx, change))
    :join(round, code) => entries.join(user, edit db, edit tx, round, code)
    :leave(round) => entries.leave(user, edit db, round)
    :add(round, classmate) => rankings.add(user, edit db, round, classmate)
    :remove(round, classmate) => rankings.remove(user, edit db, round, classmate)
    :move(round, classmate, before) => rankings.move(user, edit db, round, classmate, before)
    :keep(round, classmate, shown) => rankings.keep(user, edit db, round, classmate, shown)
    :set_on(round, is_on) => backups.set_on(user, edit db, round, is_on)
    :set_ticks(round, change) => return :ticks(backups.set_ticks(user, edit db, round, change))
    :exclude(round, classmate) => backups.exclude(user, edit db, round, classmate)
    :undo_exclusion(round, classmate) => backups.undo_exclusion(user, edit db, round, classmate)
  }

  none
}

// The servers are still alike afterward, so no series of calls tells the student more.
pub fn changes_hide_others_rankings(
  edit db: State,
  edit twin: State,
  edit tx: Tx,
  edit twin_tx: Tx,
  user: User,
  change: StudentChange,
) -> ProofOnly<Bool> fails nothing {
  proved require are_alike_to(user.id, db, twin) and identical(tx, twin_tx)
  claim result

  told = reply(() => change.make(user, edit db, edit tx))
  twin_told = reply(() => change.make(user, edit twin, edit twin_tx))

  // The prover doesn't manage the replies and the servers at once, so this settles the replies.
  prove identical(told, twin_told)
  proof_only(identical(told, twin_told) and are_alike_to(user.id, db, twin))
}

// Here the student's own ranking differs too, and none of it reaches another table or a mail.
pub fn changes_copy_no_ranking(
  edit db: State,
  edit twin: State,
  edit tx: Tx,
  edit twin_tx: Tx,
  user: User,
  change: StudentChange,
  twin_change: StudentChange,
) -> ProofOnly<Bool> fails nothing {
  proved require db.differs_only_in_rankings(twin) and identical(tx, twin_tx)
  proved require identical(change, twin_change)
    or (change.is_to_ranking() and twin_change.is_to_ranking())
  claim result

  _ = reply(() => change.make(user, edit db, edit tx))
  _ = reply(() => twin_change.make(user, edit twin, edit twin_tx))
  proof_only(db.differs_only_in_rankings(twin) and identical(tx, twin_tx))
}

// Even the arguments of these are secret.
spec fn StudentChange.is_to_ranking(self) -> Bool {
  not (self is :save_profile(_) | :join(_, _) | :leave(_))
}

// To everyone else, the server is alike before and after a "Keep", so they can't tell that it was
// pressed.
pub fn keeping_is_unseen(edit db: State, user: User, round: Int, classmate: Text, shown: Habits) {
  claim are_alike_to_officers(db, old db)
  claim every other: Text { other == user.id or are_alike_to(other, db, old db) }

  rankings.keep(user, edit db, round, classmate, shown)
}

// ## Officers

// The rankings may list anyone, in any order, as long as each keeps its length. The backups may
// have any ticks and exclusions.
spec fn are_alike_to_officers(db: State, twin: State) -> Bool {
  db.differs_only_in_rankings(twin) and every round: Int {
    every student: Text {
      stability.class_of(db, round).ranking_of(student).size
          == stability.class_of(twin, round).ranking_of(student).size
        and stability.class_of(db, round).backup_of(student).is_on
          == stability.class_of(twin, round).backup_of(student).is_on
    }
  }
}

// The spreadsheet is made from the roster.
pub type OfficerQuery = all_rounds | round(number: Int) | roster(number: Int) | pair(student: Text)

type OfficerAnswer =
  | all_rounds(List<rounds.Summary>)
  | round(rounds.Summary)
  | roster(List<roster.Row>)
  | pair(pairs.CurrentPair?)

fn OfficerQuery.ask(self, staff: Staff, db: State) -> OfficerAnswer {
  match self {
    :all_rounds => :all_rounds(rounds.list(staff, db))
    :round(number) => :round(rounds.one(staff, db, number))
    :roster(number) => :roster(roster.students(staff, db, number))
    :pair(student) => :pair(pairs.current(staff, db, student))
  }
}

pub fn officers_queries_hide_rankings(
  db: State,
  twin: State,
  staff: Staff,
  query: OfficerQuery,
) -> ProofOnly<Bool> fails nothing {
  proved require are_alike_to_officers(db, twin)
  claim result

  told = reply(() => query.ask(staff, db))
  twin_told = reply(() => query.ask(staff, twin))

  // This query goes through every round, and isn't proved unless it has a step to itself.
  prove if query is :all_rounds { identical(told, twin_told) }
  proof_only(identical(told, twin_told))
}

pub type OfficerChange =
  | update(number: Int, change: Edit<rounds.Details>)
  | take_out(number: Int, student: Text)
  | end_pair(number: Int, student: Text)

// Only an update has a result.
fn OfficerChange.make(
  self,
  staff: Staff,
  edit db: State,
  edit tx: Tx,
  now: Now,
) -> rounds.Details? {
  match self {
    :update(number, change) => return rounds.update(staff, edit db, now, number, change)
    :take_out(number, student) => roster.take_out(staff, edit db, edit tx, number, student)
    :end_pair(number, student) => pairs.end(staff, edit db, edit tx, number, student)
  }

  none
}

pub fn officers_changes_hide_rankings(
  edit db: State,
  edit twin: State,
  edit tx: Tx,
  edit twin_tx: Tx,
  staff: Staff,
  now: Now,
  change: OfficerChange,
) -> ProofOnly<Bool> fails nothing {
  proved require are_alike_to_officers(db, twin) and identical(tx, twin_tx)
  claim result

  told = reply(() => change.make(staff, edit db, edit tx, now))
  twin_told = reply(() => change.make(staff, edit twin, edit twin_tx, now))

  // The prover gets stuck unless it takes the changes one at a time. These go from the replies to
  // each table that a change writes, and then to the whole server.
  prove identical(told, twin_told) by { cases change }
  prove identical(db.entries, twin.entries) by { cases change }
  prove if change is :end_pair(_, _) { identical(db.placements, twin.placements) }
  prove identical(db.notices, twin.notices) by { cases change }
  prove db.differs_only_in_rankings(twin) by { cases change }
  prove are_alike_to_officers(db, twin) by { cases change }
  proof_only(identical(told, twin_told) and are_alike_to_officers(db, twin))
}

// These are officers' changes too, with the same claim. They're apart because they go through the
// store's accounts, and the prover gives up on all five at once.
pub type AccountChange = set_role(id: Text, role: Role) | set_disabled(id: Text, is_disabled: Bool)

fn AccountChange.make(self, staff: Staff, edit db: State, edit tx: Tx) {
  match self {
    :set_role(id, role) => people.set_role(staff, edit db, edit tx, id, role)
    :set_disabled(id, is_disabled) => people.set_disabled(staff, edit db, edit tx, id, is_disabled)
  }
}

pub fn account_changes_hide_rankings(
  edit db: State,
  edit twin: State,
  edit tx: Tx,
  edit twin_tx: Tx,
  staff: Staff,
  change: AccountChange,
) -> ProofOnly<Bool> fails nothing {
  proved require are_alike_to_officers(db, twin) and identical(tx, twin_tx)
  claim result

  told = reply(() => change.make(staff, edit db, edit tx))
  twin_told = reply(() => change.make(staff, edit twin, edit twin_tx))
  proof_only(identical(told, twin_told) and are_alike_to_officers(db, twin))
}

// The result depends on the rankings, but whether and why closing is refused doesn't.
pub fn closing_is_refused_alike(
  db: State,
  twin: State,
  staff: Staff,
  number: Int,
  seen: Seen<rounds.Turnout>,
) -> ProofOnly<Bool> fails nothing {
  proved require are_alike_to_officers(db, twin)
  claim result

  told = reply(() => closing.closable(db, staff, number, seen))
  twin_told = reply(() => closing.closable(twin, staff, number, seen))
  proof_only(identical(told, twin_told))
}
