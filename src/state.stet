// What the server saves. Rows are held in memory, and each change is synced to a log on disk before
// the reply is sent. `State.rules`, at the end, says what every change has to pass.
part rules
part soundness

import time
import server/members
import server/private_rows { Private }
import server/saved_state { Tx }
import server/store
import ../share/habits { Habits }
import ../share/ticks { Ticks, all_ticked }
import ./audit
import ./results
import ./roles { Role }
import ./stability

// A form shows the message that follows each `where`.
pub type UserName = Text
  where not it.is_blank() and it.char_count() <= 100, "Enter a name of up to 100 characters."

pub type Subject = Text where it.char_count() <= 60, "Keep this to 60 characters."

pub type About = Text
  where not it.is_blank() and it.char_count() <= 400,
    "Say a little about yourself, in up to 400 characters."

// What a student tells their classmates.
pub data Profile { subject: Subject, about: About, habits: Habits }

// `email` is only for their roommate and the office.
pub data Student { email: Text, profile: Profile }

pub type Title = Text
  where not it.is_blank() and it.char_count() <= 80, "Enter a name of up to 80 characters."

// A round is open until it has an outcome. `due` is only advice to the students.
pub data Round { title: Title, due: time.Date, join_code: Text, outcome: Outcome? = none }

// `temptations` is how many pairs of students would both rather be together, and `backup_pairs` is
// how many pairs the second step made.
pub data Outcome { closed_at: Moment, temptations: Size, backup_pairs: Size = 0 }

pub data Entry { joined_at: Moment }

pub data Ranking {
  // The ids of the classmates that a student could live with. Any who leave the round stay here,
  // but don't count unless they come back.
  best_first: List<Text>,

  // Each one's habits as the student accepted them, by id. Earlier releases saved none.
  accepted: Map<Text, Habits> = Map(),

  // As part of the ranking, it's just as private, and is deleted with it.
  backup: Backup = Backup {},
}

pub fn Ranking.remove(edit self, classmate: Text) {
  claim if (old @best_first).all_distinct(id => id) { @best_first.all_distinct(id => id) }

  @best_first.retain(id => id != classmate)
  _ = @accepted.swap_remove(classmate)
}

// Who else a student would live with, if their ranking finds nobody. `excluded` has classmates'
// ids, and may have some who aren't in the round, since they've left it or were carried over.
pub data Backup { is_on: Bool = false, ticks: Ticks = all_ticked, excluded: Set<Text> = Set() }

pub fn Backup.accepts(self, classmate: Str, theirs: Habits) -> Bool {
  @is_on and @ticks.allow(theirs) and not @excluded.has(classmate)
}

// What a student got when their round closed. With no roommate, they're unpaired. If the office
// ends their pair, `roommate` still says who it was.
pub data Placement { roommate: Text?, is_ended: Bool = false }

// Both are by student.
pub data PlacementIndexes { paired: store.Index<Text>, ended: store.Index<Text> }

pub PlacementIndexes is store.Indexes<(Int, Text), Placement> {
  fn add_keys(edit self, key: (Int, Text), placement: Placement) {
    // The key is unique, so the store refuses to give anyone two roommates at once.
    if placement.roommate is not none and not placement.is_ended { @paired.add_unique(key.1) }
    if placement.is_ended { @ended.add(key.1) }
  }
}

pub type Reason = pair_ended | taken_out

// Why the office has left a student without a roommate. It's kept until they next join a round, so
// it's always newer than their results.
pub data Notice { round: Int, reason: Reason }

pub type State {
  // By user id. Show these to others, and not email addresses.
  pub names: store.Table<Text, UserName> = store.Table(),
  pub students: store.Table<Text, Student> = store.Table(),  // by user id
  pub rounds: store.Table<Int, Round> = store.Table(),       // numbered from 1
  pub notices: store.Table<Text, Notice> = store.Table(),    // by user id

  // These are by round and student.
  pub entries: store.Table<(Int, Text), Entry> = store.Table(),
  rankings: store.Table<(Int, Text), Private<Ranking>> = store.Table(),
  pub placements: store.Table<(Int, Text), Placement, store.InMemory, PlacementIndexes> =
    store.Table(),
}

pub State is store.Tables

pub fn State.is_open(self, number: Int) -> Bool {
  @rounds.get(number) is some(round) and round.outcome is none
}

// Only the newest round can be open.
pub fn State.open_round(self) -> Int? {
  if @is_open(@rounds.size()) { @rounds.size() } else { none }
}

pub fn State.students_in(self, number: Int) -> List<Text> {
  claim result.all_distinct(id => id)
  claim every id: Text { result.has(id) == (@entries.row((number, id)) is not none) }

  @entries.keys_in(:under(number)).map(key => key.1)
}

pub fn State.still_in(self, number: Int, ids: [Text]) -> List<Text> {
  ids.filter(id => @entries.has((number, id)))
}

pub fn State.has_roommate(self, student: Str) -> Bool {
  claim result == any number: Int { @is_still_paired(number, student) }

  @placements.count_by(it => it.paired, student) > 0
}

// The ids of a student's roommates from before this round, whose pairs the office has ended.
pub fn State.former_roommates(self, number: Int, student: Str) -> Set<Text> {
  claim every id: Text {
    result.has(id) == stability.class_of(self, number).is_former_roommate(student, id)
  }

  earlier = @placements.all_with_key(it => it.ended, student).keys().filter(key => key.0 < number)

  // The claim is about rows, so these say that the index gives just the ended pairs' keys.
  prove every key in earlier {
    key.0 < number and key.1 == student and @placements.row(key)?.is_ended == true
  }

  prove every round: Int {
    if round < number and @placements.row((round, student))?.is_ended == true {
      earlier.has((round, student))
    }
  }

  Set.of(earlier.filter_map(key => @placements.get(key)?.roommate))
}

// The table is private, since even whether it has a row says something of a ranking. This gives it
// to proofs.
pub spec fn State.saved_rankings(self) -> store.Table<(Int, Text), Private<Ranking>> { @rankings }

pub spec fn State.accepted_habits(self, number: Int, student: Text, classmate: Text) -> Habits? {
  stored = try @rankings.row((number, student))
  (try stored.read(private_rows.read_as(student))).accepted.get(classmate)
}

pub spec fn State.differs_only_in_rankings(self, twin: State) -> Bool {
  // A new table won't compile until it's listed here.
  State { names, students, rounds, notices, entries, rankings: _, placements } = twin
  identical(@names, names)
    and identical(@students, students)
    and identical(@rounds, rounds)
    and identical(@notices, notices)
    and identical(@entries, entries)
    and identical(@placements, placements)
}

// main.stet lists who may call this, and the other `read_` functions.
pub fn State.read_ranking(self, number: Int, student: Str) -> Ranking {
  stored = @rankings.get((number, student)) else return Ranking { best_first: [] }
  stored.read(private_rows.read_as(student)) else panic("a ranking is its student's")
}

pub fn State.read_ranking_size(self, number: Int, student: Str) -> Size {
  @read_part(number, student, ranking => Size(ranking.best_first.size)) else 0
}

pub fn State.read_backup(self, number: Int, student: Str) -> Backup {
  @read_part(number, student, ranking => copy ranking.backup) else Backup {}
}

pub fn State.read_backup_is_on(self, number: Int, student: Str) -> Bool {
  @read_part(number, student, ranking => ranking.backup.is_on) else false
}

// This is asked of a whole class at a time, so it doesn't copy the ranking.
fn State.read_part<T: Owned>(self, number: Int, student: Str, part_of: fn(Ranking) -> T) -> T? {
  @rankings.read((number, student), stored => {
    part_of(stored.read(private_rows.read_as(student)) else panic("a ranking is its student's"))
  })
}

pub fn State.save_ranking(edit self, number: Int, student: Str, take ranking: Ranking) {
  // With these, a change only has to show the rules of the one ranking that it saves.
  claim if (old self).ranks_nobody_excluded() and ranking.has_nobody_excluded() {
    @ranks_nobody_excluded()
  }

  claim if (old self).rankings_are_well_formed()
      and not ranking.best_first.has(student)
      and ranking.best_first.all_distinct(id => id) {
    @rankings_are_well_formed()
  }

  @rankings.put((number, student), Private(student, ranking))
}

pub fn State.remove_entry(edit self, number: Int, student: Str) {
  @entries.remove((number, student))
  @rankings.remove((number, student))
}

pub const database = saved_state.Database<State>.new()

// Users sign in with an email address that they've shown is theirs. Their session is in a cookie.
pub const store_options: saved_state.Options = saved_state.Options {
  members: members.Options {
    token_transport: :cookie,
    names: :confirmed_emails,
    // So that an admin who leaves can be removed by another.
    top_role: Role.admin.rank(),
  },
}

pub State is saved_state.Stored {
  keeps_members = true
  keeps_jobs = true
  staff_role = Role.officer.rank()  // The lowest rank for an export that takes `Staff`.

  // This runs after every change, whichever mutation, job or sign-up made it. If a rule is broken,
  // nothing is saved. The rules themselves are in rules.stet, soundness.stet and audit.stet.
  fn rules(before: State, after: State, edit tx: Tx) {
    // A new table won't compile until it's listed here. Give it a rule too.
    State { names: _, students: _, rounds, notices: _, entries: _, rankings: _, placements: _ } =
      after

    // These are only checked.
    names_are_set_by_owner_or_staff(before, after, edit tx)
    only_newest_round_is_open(before, after, edit tx)

    // These are checked, and proved too.
    profiles_are_written_by_owner(before, after, edit tx)
    rounds_are_run_by_officers(before, after, edit tx)
    closed_rounds_never_change(before, after, edit tx)
    students_enter_themselves(before, after, edit tx)
    only_students_join(before, after, edit tx)
    rankings_are_changed_by_owner(before, after, edit tx)
    rankings_go_with_entries(before, after, edit tx)
    closed_classes_never_change(before, after, edit tx)
    results_are_only_ended(before, after, edit tx)
    pairs_end_for_both(before, after, edit tx)
    notices_last_until_joining(before, after, edit tx)

    // These are only proved, and never run. Only tests can skip a proof.
    if not tx.skips_proof {
      proved require rows_stay_sound(before, after)
      proved require joiners_bring_exclusions(before, after)
      proved require closing_publishes_right_result(before, after)
    }

    // As a round closes, separate code checks its result again.
    if before.open_round() is some(number) and rounds.get(number)?.outcome is some(outcome) {
      audit.check_result(after, number, outcome, edit tx)
    }
  }
}
