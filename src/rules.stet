// The rules about a single change to the tables, in the order that State.rules applies them.
part of state

fn is_by_officer(tx: Tx) -> Bool { tx.role >= Role.officer.rank() }

// ## Checked as the server runs, and not proved

fn names_are_set_by_owner_or_staff(before: State, after: State, edit tx: Tx) {
  tx.guard_rule(
    "only staff can set someone else's name",
    after.names.all_changes(before.names, (id, _, _) => id == tx.user_id) or is_by_officer(tx),
  )
}

fn only_newest_round_is_open(before: State, after: State, edit tx: Tx) {
  tx.guard_rule(
    "only the newest round can be open",
    after.rounds.all_changes(before.rounds, (number, _, _) => {
      number == after.rounds.size() and not after.is_open(number - 1)
    }),
  )
}

// ## Checked as the server runs, and proved too
// Each `proved require` is passed up to every change that the server can make, which has to prove
// it.

fn profiles_are_written_by_owner(before: State, after: State, edit tx: Tx) {
  is_kept = tx.keeps_rule(
    "a student writes only their own profile",
    after.students.all_changes(before.students, (id, _, _) => id == tx.user_id),
  )
  proved require is_kept
}

fn rounds_are_run_by_officers(before: State, after: State, edit tx: Tx) {
  is_kept = tx.keeps_rule(
    "only an officer opens, edits or closes a round",
    after.rounds.all_changes(before.rounds, (_, _, _) => is_by_officer(tx)),
  )
  proved require is_kept
}

fn closed_rounds_never_change(before: State, after: State, edit tx: Tx) {
  is_kept = tx.keeps_rule(
    "a closed round never changes",
    after.rounds.all_old_rows(before.rounds, round => round.outcome is none),
  )
  proved require is_kept
}

fn students_enter_themselves(before: State, after: State, edit tx: Tx) {
  is_kept = tx.keeps_rule(
    "students enter themselves, and an officer can only take them out",
    after.entries.all_changes(before.entries, ((_, student), _, entry) => {
      student == tx.user_id or (is_by_officer(tx) and entry is none)
    }),
  )
  proved require is_kept
}

fn only_students_join(before: State, after: State, edit tx: Tx) {
  // `tx.role` is from when the request came in, so this reads the account too.
  is_barred = is_by_officer(tx)
    or (tx.members.get(tx.user_id) is some(member)
      and (member.disabled or member.role >= Role.officer.rank()))
  is_kept = tx.keeps_rule(
    "an officer or a disabled student can't join a round",
    after.entries.all_changes(before.entries, (_, _, entry) => entry is none or not is_barred),
  )
  proved require is_kept
}

fn rankings_are_changed_by_owner(before: State, after: State, edit tx: Tx) {
  State { entries, rankings, .. } = after
  is_kept = tx.keeps_rule(
    "while a student is in a round, only they change their ranking",
    rankings.all_changes(before.rankings, (key, _, ranking) => match ranking {
      some(saved) => key.1 == tx.user_id and saved.owner == tx.user_id and entries.has(key)
      none => not entries.has(key)
    }),
  )
  proved require is_kept
}

fn rankings_go_with_entries(before: State, after: State, edit tx: Tx) {
  State { entries, rankings, .. } = after
  is_kept = tx.keeps_rule(
    "a student who leaves or is taken out loses their ranking",
    entries.all_changes(
      before.entries,
      (key, _, entry) => entry is not none or not rankings.has(key),
    ),
  )
  proved require is_kept
}

fn closed_classes_never_change(before: State, after: State, edit tx: Tx) {
  State { entries, rankings, .. } = after
  is_kept = tx.keeps_rule(
    "a closed round's students and rankings never change",
    entries.all_changes(before.entries, ((number, _), _, _) => after.is_open(number))
      and rankings.all_changes(before.rankings, ((number, _), _, _) => after.is_open(number)),
  )
  proved require is_kept
}

fn results_are_only_ended(before: State, after: State, edit tx: Tx) {
  State { placements, .. } = after
  is_kept = tx.keeps_rule(
    "a result is written as its round closes, and can then only be ended",
    placements.all_changes(before.placements, ((number, _), earlier, later) => {
      (before.is_open(number) and not after.is_open(number))
        or (earlier is some(kept) and later == Placement { ..kept, is_ended: true })
    }),
  )
  proved require is_kept
}

fn pairs_end_for_both(before: State, after: State, edit tx: Tx) {
  State { placements, .. } = after
  is_kept = tx.keeps_rule(
    "only an officer ends a pair, and for both of them",
    placements.all_changes(before.placements, ((number, student), _, later) => {
      later?.is_ended != true
        or (is_by_officer(tx)
          and later?.roommate is some(other)
          and placements.get((number, other)) == Placement { roommate: student, is_ended: true })
    }),
  )
  proved require is_kept
}

fn notices_last_until_joining(before: State, after: State, edit tx: Tx) {
  State { notices, entries, .. } = after
  is_kept = tx.keeps_rule(
    "a notice is from an officer, and lasts until its student joins",
    notices.all_changes(before.notices, (student, _, notice) => {
      has_joined = student == tx.user_id and entries.size() > before.entries.size()
      if notice is none { has_joined } else { is_by_officer(tx) }
    })
      and entries.all_changes(before.entries, ((_, student), _, entry) => {
        entry is none or not notices.has(student)
      }),
  )
  proved require is_kept
}

// ## Only proved

// Whatever puts a student in a round has to bring their exclusions along.
spec fn joiners_bring_exclusions(before: State, after: State) -> Bool {
  every key: (Int, Text) {
    if before.entries.row(key) is none and after.entries.row(key) is not none {
      starts_with_last_exclusions(before, stability.class_of(after, key.0), key.1)
    }
  }
}

// A student excludes just those whom their latest closed round ended with, and has chosen nothing
// else yet.
pub spec fn starts_with_last_exclusions(
  before: State,
  joined: stability.Class,
  student: Text,
) -> Bool {
  joined.ranking_of(student).is_empty()
    and not joined.backup_of(student).is_on
    and joined.backup_of(student).ticks == all_ticked
    and every other: Text {
      joined.has_excluded(student, other) == any closed: Int {
        results.is_latest(before, student, closed)
          and stability.class_of(before, closed).has_excluded(student, other)
      }
    }
}

// Whatever closes a round has to publish a right result.
spec fn closing_publishes_right_result(before: State, after: State) -> Bool {
  every number: Int {
    if before.rounds.row(number)?.outcome is none
        and after.rounds.row(number)?.outcome is some(outcome) {
      stability.class_of(after, number).is_right_result(after.placements, outcome.temptations)
    }
  }
}
