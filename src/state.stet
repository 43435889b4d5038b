// What the server saves, and the rules that it follows. Rows are held in memory, and each change is
// synced to a log on disk before the reply is sent.
part soundness

import time
import server/members
import server/private_rows { Private }
import server/saved_state
import server/store
import ../share/habits { Habits }
import ../share/ticks { Ticks, all_ticked }
import ./audit
import ./results
import ./roles { Role }
import ./stability

// A form shows the message that follows each `where`.
pub type UserName = Text
  where not it.is_blank() and it.char_count() <= 100, "Enter a name of up to 100 characters."

pub type Subject = Text where it.char_count() <= 60, "Keep this to 60 characters."

pub type About = Text
  where not it.is_blank() and it.char_count() <= 400,
    "Say a little about yourself, in up to 400 characters."

// What a student tells their classmates.
pub data Profile { subject: Subject, about: About, habits: Habits }

// `email` is only for their roommate and the office.
pub data Student { email: Text, profile: Profile }

pub type Title = Text
  where not it.is_blank() and it.char_count() <= 80, "Enter a name of up to 80 characters."

// A round is open until it has an outcome. `due` is only advice to the students.
pub data Round { title: Title, due: time.Date, join_code: Text, outcome: Outcome? = none }

// `temptations` is how many pairs of students would both rather be together, and `backup_pairs` is
// how many pairs the second step made.
pub data Outcome { closed_at: Moment, temptations: Size, backup_pairs: Size = 0 }

pub data Entry { joined_at: Moment }

pub data Ranking {
  // The ids of the classmates that a student could live with. Any who leave the round stay here,
  // but don't count unless they come back.
  best_first: List<Text>,

  // Each one's habits as the student accepted them, by id. Earlier releases saved none.
  accepted: Map<Text, Habits> = Map(),

  // As part of the ranking, it's just as private, and is deleted with it.
  backup: Backup = Backup {},
}

pub fn Ranking.remove(edit self, classmate: Text) {
  claim if (old @best_first).all_distinct(id => id) { @best_first.all_distinct(id => id) }

  @best_first.retain(id => id != classmate)
  _ = @accepted.swap_remove(classmate)
}

// Who else a student would live with, if their ranking finds nobody. `excluded` has classmates'
// ids, and may have some who aren't in the round, since they've left it or were carried over.
pub data Backup { is_on: Bool = false, ticks: Ticks = all_ticked, excluded: Set<Text> = Set() }

pub fn Backup.accepts(self, classmate: Str, theirs: Habits) -> Bool {
  @is_on and @ticks.allow(theirs) and not @excluded.has(classmate)
}

// What a student got when their round closed. With no roommate, they're unpaired. If the office
// ends their pair, `roommate` still says who it was.
pub data Placement { roommate: Text?, is_ended: Bool = false }

// Both are by student.
pub data PlacementIndexes { paired: store.Index<Text>, ended: store.Index<Text> }

pub PlacementIndexes is store.Indexes<(Int, Text), Placement> {
  fn add_keys(edit self, key: (Int, Text), placement: Placement) {
    // The key is unique, so the store refuses to give anyone two roommates at once.
    if placement.roommate is not none and not placement.is_ended { @paired.add_unique(key.1) }
    if placement.is_ended { @ended.add(key.1) }
  }
}

pub type Reason = pair_ended | taken_out

// Why the office has left a student without a roommate. It's kept until they next join a round, so
// it's always newer than their results.
pub data Notice { round: Int, reason: Reason }

pub type State {
  // By user id. Show these to others, and not email addresses.
  pub names: store.Table<Text, UserName> = store.Table(),
  pub students: store.Table<Text, Student> = store.Table(),  // by user id
  pub rounds: store.Table<Int, Round> = store.Table(),       // numbered from 1
  pub notices: store.Table<Text, Notice> = store.Table(),    // by user id

  // These are by round and student.
  pub entries: store.Table<(Int, Text), Entry> = store.Table(),
  rankings: store.Table<(Int, Text), Private<Ranking>> = store.Table(),
  pub placements: store.Table<(Int, Text), Placement, store.InMemory, PlacementIndexes> =
    store.Table(),
}

pub State is store.Tables

pub fn State.is_open(self, number: Int) -> Bool {
  @rounds.get(number) is some(round) and round.outcome is none
}

// Only the newest round can be open.
pub fn State.open_round(self) -> Int? {
  if @is_open(@rounds.size()) { @rounds.size() } else { none }
}

pub fn State.students_in(self, number: Int) -> List<Text> {
  claim result.all_distinct(id => id)
  claim every id: Text { result.has(id) == (@entries.row((number, id)) is not none) }

  @entries.keys_in(:under(number)).map(key => key.1)
}

pub fn State.still_in(self, number: Int, ids: [Text]) -> List<Text> {
  ids.filter(id => @entries.has((number, id)))
}

pub fn State.has_roommate(self, student: Str) -> Bool {
  claim result == any number: Int { @is_still_paired(number, student) }

  @placements.count_by(it => it.paired, student) > 0
}

// The ids of a student's roommates from before this round, whose pairs the office has ended.
pub fn State.former_roommates(self, number: Int, student: Str) -> Set<Text> {
  claim every id: Text {
    result.has(id) == stability.class_of(self, number).is_former_roommate(student, id)
  }

  earlier = @placements.all_with_key(it => it.ended, student).keys().filter(key => key.0 < number)
  prove every key in earlier {
    key.0 < number and key.1 == student and @placements.row(key)?.is_ended == true
  }

  prove every round: Int {
    if round < number and @placements.row((round, student))?.is_ended == true {
      earlier.has((round, student))
    }
  }

  Set.of(earlier.filter_map(key => @placements.get(key)?.roommate))
}

// The table is private, since even whether it has a row says something of a ranking. This gives it
// to proofs.
pub spec fn State.saved_rankings(self) -> store.Table<(Int, Text), Private<Ranking>> { @rankings }

pub spec fn State.accepted_habits(self, number: Int, student: Text, classmate: Text) -> Habits? {
  stored = try @rankings.row((number, student))
  (try stored.read(private_rows.read_as(student))).accepted.get(classmate)
}

pub spec fn State.differs_only_in_rankings(self, twin: State) -> Bool {
  // A new table won't compile until it's listed here.
  State { names, students, rounds, notices, entries, rankings: _, placements } = twin
  identical(@names, names)
    and identical(@students, students)
    and identical(@rounds, rounds)
    and identical(@notices, notices)
    and identical(@entries, entries)
    and identical(@placements, placements)
}

// main.stet lists who may call this, and the other `read_` functions.
pub fn State.read_ranking(self, number: Int, student: Str) -> Ranking {
  stored = @rankings.get((number, student)) else return Ranking { best_first: [] }
  stored.read(private_rows.read_as(student)) else panic("a ranking is its student's")
}

pub fn State.read_ranking_size(self, number: Int, student: Str) -> Size {
  @read_part(number, student, ranking => Size(ranking.best_first.size)) else 0
}

pub fn State.read_backup(self, number: Int, student: Str) -> Backup {
  @read_part(number, student, ranking => copy ranking.backup) else Backup {}
}

pub fn State.read_backup_is_on(self, number: Int, student: Str) -> Bool {
  @read_part(number, student, ranking => ranking.backup.is_on) else false
}

// This is asked of a whole class at a time, so it doesn't copy the ranking.
fn State.read_part<T: Owned>(self, number: Int, student: Str, part_of: fn(Ranking) -> T) -> T? {
  @rankings.read((number, student), stored => {
    part_of(stored.read(private_rows.read_as(student)) else panic("a ranking is its student's"))
  })
}

pub fn State.save_ranking(edit self, number: Int, student: Str, take ranking: Ranking) {
  // With these, a change only has to show the rules of the one ranking that it saves.
  claim if (old self).ranks_nobody_excluded() and ranking.has_nobody_excluded() {
    @ranks_nobody_excluded()
  }

  claim if (old self).rankings_are_well_formed()
      and not ranking.best_first.has(student)
      and ranking.best_first.all_distinct(id => id) {
    @rankings_are_well_formed()
  }

  @rankings.put((number, student), Private(student, ranking))
}

pub fn State.remove_entry(edit self, number: Int, student: Str) {
  @entries.remove((number, student))
  @rankings.remove((number, student))
}

pub const database = saved_state.Database<State>.new()

// Users sign in with an email address that they've shown is theirs. Their session is in a cookie.
pub const store_options: saved_state.Options = saved_state.Options {
  members: members.Options {
    token_transport: :cookie,
    names: :confirmed_emails,
    // So that an admin who leaves can be removed by another.
    top_role: Role.admin.rank(),
  },
}

pub State is saved_state.Stored {
  keeps_members = true
  keeps_jobs = true
  staff_role = Role.officer.rank()  // The lowest rank for an export that takes `Staff`.

  // This runs after every change, whichever mutation, job or sign-up made it. If a rule is broken,
  // nothing is saved. Those with a `proved require` are also proved for every change.
  fn rules(before: State, after: State, edit tx: saved_state.Tx) {
    // A new table won't compile until it's listed here. Give it a rule, or write `name: _`.
    State { names, students, rounds, notices, entries, rankings, placements } = after
    is_officer = tx.role >= Role.officer.rank()

    only_own_name = names.all_changes(before.names, (member_id, _, _) => member_id == tx.user_id)
    tx.guard_rule("only staff can set someone else's name", only_own_name or is_officer)

    only_own_profile = students.all_changes(before.students, (id, _, _) => id == tx.user_id)
    kept_profiles = tx.keeps_rule("a student writes only their own profile", only_own_profile)
    proved require kept_profiles

    only_officers = rounds.all_changes(before.rounds, (_, _, _) => is_officer)
    kept_officers = tx.keeps_rule("only an officer opens, edits or closes a round", only_officers)
    proved require kept_officers

    stays_closed = rounds.all_old_rows(before.rounds, round => round.outcome is none)
    kept_closed = tx.keeps_rule("a closed round never changes", stays_closed)
    proved require kept_closed

    one_at_a_time = rounds.all_changes(before.rounds, (number, _, _) => {
      number == rounds.size() and not after.is_open(number - 1)
    })

    tx.guard_rule("only the newest round can be open", one_at_a_time)

    own_entry = entries.all_changes(before.entries, ((_, student), _, entry) => {
      student == tx.user_id or (is_officer and entry is none)
    })

    kept_entries =
      tx.keeps_rule("students enter themselves, and an officer can only take them out", own_entry)
    proved require kept_entries

    // `tx.role` is from when the request came in, so this reads the account too.
    is_barred = is_officer
      or (tx.members.get(tx.user_id) is some(member)
        and (member.disabled or member.role >= Role.officer.rank()))
    only_students =
      entries.all_changes(before.entries, (_, _, entry) => entry is none or not is_barred)
    kept_out = tx.keeps_rule("an officer or a disabled student can't join a round", only_students)
    proved require kept_out

    own_ranking = rankings.all_changes(before.rankings, (key, _, ranking) => match ranking {
      some(saved) => key.1 == tx.user_id and saved.owner == tx.user_id and entries.has(key)
      none => not entries.has(key)
    })

    kept_rankings =
      tx.keeps_rule("while a student is in a round, only they change their ranking", own_ranking)
    proved require kept_rankings

    goes_too = entries.all_changes(
      before.entries,
      (key, _, entry) => entry is not none or not rankings.has(key),
    )
    kept_none = tx.keeps_rule("a student who leaves or is taken out loses their ranking", goes_too)
    proved require kept_none

    while_open = entries.all_changes(before.entries, ((number, _), _, _) => after.is_open(number))
      and rankings.all_changes(before.rankings, ((number, _), _, _) => after.is_open(number))
    kept_frozen = tx.keeps_rule("a closed round's students and rankings never change", while_open)
    proved require kept_frozen

    only_at_closing = placements.all_changes(before.placements, ((number, _), earlier, later) => {
      (before.is_open(number) and not after.is_open(number))
        or (earlier is some(kept) and later == Placement { ..kept, is_ended: true })
    })

    kept_results = tx.keeps_rule(
      "a result is written as its round closes, and can then only be ended",
      only_at_closing,
    )
    proved require kept_results

    ends_for_both = placements.all_changes(before.placements, ((number, student), _, later) => {
      later?.is_ended != true
        or (is_officer
          and later?.roommate is some(other)
          and placements.get((number, other)) == Placement { roommate: student, is_ended: true })
    })

    kept_pairs = tx.keeps_rule("only an officer ends a pair, and for both of them", ends_for_both)
    proved require kept_pairs

    until_joining = notices.all_changes(before.notices, (student, _, notice) => {
      has_joined = student == tx.user_id and entries.size() > before.entries.size()
      if notice is none { has_joined } else { is_officer }
    })
      and entries.all_changes(before.entries, ((_, student), _, entry) => {
        entry is none or not notices.has(student)
      })

    kept_notices =
      tx.keeps_rule("a notice is from an officer, and lasts until its student joins", until_joining)
    proved require kept_notices

    // These are only proved, and never run. Only tests can skip a proof.
    if not tx.skips_proof {
      proved require if before.has_one_open_round_at_most() { after.has_one_open_round_at_most() }
      proved require if before.entries_are_whole() { after.entries_are_whole() }
      proved require if before.rankings_are_well_formed() { after.rankings_are_well_formed() }
      proved require if before.ranks_nobody_excluded() { after.ranks_nobody_excluded() }
      proved require if before.pairs_are_whole() { after.pairs_are_whole() }
      proved require if before.has_one_open_round_at_most()
          and before.entries_are_whole()
          and before.pairs_nobody_twice() {
        after.pairs_nobody_twice()
      }

      proved require if before.has_one_open_round_at_most()
          and before.entries_are_whole()
          and before.pairs_are_whole()
          and before.pairs_nobody_twice()
          and before.notices_are_current() {
        after.notices_are_current()
      }

      // Whatever puts a student in a round has to bring their exclusions along.
      proved require every key: (Int, Text) {
        if before.entries.row(key) is none and entries.row(key) is not none {
          starts_with_last_exclusions(before, stability.class_of(after, key.0), key.1)
        }
      }

      // Whatever closes a round has to publish a right result.
      proved require every number: Int {
        if before.rounds.row(number)?.outcome is none
            and rounds.row(number)?.outcome is some(outcome) {
          stability.class_of(after, number).is_right_result(placements, outcome.temptations)
        }
      }
    }

    if before.open_round() is some(number) and rounds.get(number)?.outcome is some(outcome) {
      after.audit_result(number, outcome, edit tx)
    }
  }
}

fn State.audit_result(self, number: Int, outcome: Outcome, edit tx: saved_state.Tx) {
  var cases = Map<Text, audit.Case>()
  for row in @placements.all().under(number) {
    (_, student) = row.key()
    Ranking { best_first, backup, .. } = @read_ranking(number, student)
    cases[student] = audit.Case {
      best_first,
      backup,
      former_roommates: @former_roommates(number, student),
      habits: @students.get(student)?.profile.habits
        else panic("everyone in a round has a profile"),
      roommate: row.value().roommate,
    }
  }

  tx.guard_rule("every student has a roommate or is unpaired", cases.keys() == @students_in(number))
  tx.guard_rule(
    "roommates have each other, and listed each other",
    audit.roommates_are_mutual(cases),
  )
  tx.guard_rule(
    "the count of temptations is right",
    audit.count_temptations(cases) == outcome.temptations,
  )
  tx.guard_rule(
    "the count of pairs from backups is right",
    audit.count_backup_pairs(cases) == outcome.backup_pairs,
  )
}
