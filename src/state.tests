// These tests break each rule in `State.rules` on purpose. The mutations never do, so nothing else
// would notice if a rule were weakened or removed.

import ./helpers { due_in_march, sample_profile }

const officer = Role.officer.rank()

fn sample_round(is_closed: Bool = false) -> Round {
  outcome = if is_closed {
    some(Outcome { closed_at: Moment.epoch(), temptations: 0 })
  } else {
    none
  }

  Round { title: "Fall", due: due_in_march(15).due, join_code: "ABCD-EFGH", outcome }
}

const entry = Entry { joined_at: Moment.epoch() }

fn set_ranking(edit current: State, number: Int, student: Str, best_first: List<Text>) {
  current.rankings.put((number, student), Private(student, Ranking { best_first }))
}

// Round 1 has closed, with only Ann in it. Round 2 is open, and there Ann has ranked Bo and Cy, and
// Bo has ranked Ann.
fn sample_state() -> State {
  var sample = State {}
  sample.rounds.put(1, sample_round(is_closed: true))
  sample.entries.put((1, "ann"), entry)
  sample.rounds.put(2, sample_round())
  for student in ["ann", "bo", "cy"] {
    sample.students.put(student, Student { email: "", profile: sample_profile("Hi.") })
    sample.entries.put((2, student), entry)
  }

  set_ranking(edit sample, 2, "ann", ["bo", "cy"])
  set_ranking(edit sample, 2, "bo", ["ann"])
  sample
}

// Returns whether the rules let `user_id` make this edit.
fn is_allowed(user_id: Str, role: Int = 0, make_edit: fn(edit State)) -> Bool {
  is_allowed_from(sample_state(), user_id, role, make_edit)
}

fn is_allowed_from(before: State, user_id: Str, role: Int, make_edit: fn(edit State)) -> Bool {
  var after = copy before, tx = saved_state.fake_tx(user_id, Moment.epoch(), role)
  make_edit(edit after)
  saved_state.run_rules(before, after, edit tx)
  tx.broken_rule is none  // It's an Error, whose text() is the rule's message, or else its name.
}

test "only staff can set someone else's name" {
  expect is_allowed("ann", current => current.names.put("ann", "Ann"))
  expect not is_allowed("bo", current => current.names.put("ann", "Ann"))
  expect is_allowed("bo", officer, current => current.names.put("ann", "Ann"))
}

test "a student writes only their own profile" {
  ann = Student { email: "ann@example.com", profile: sample_profile("I bake.") }
  expect is_allowed("ann", current => current.students.put("ann", ann))
  expect not is_allowed("bo", each(0, officer), current => current.students.put("ann", ann))
}

test "only an officer opens, edits or closes a round" {
  renamed = Round { ..sample_round(), title: "Spring" }
  expect is_allowed("olga", officer, current => current.rounds.put(2, renamed))
  expect not is_allowed("ann", current => current.rounds.put(2, renamed))
}

test "a closed round never changes" {
  var before = sample_state()
  before.rounds.remove(2)
  var after = copy before, tx = saved_state.fake_tx("olga", Moment.epoch(), officer)
  after.rounds.put(1, sample_round())
  saved_state.run_rules(before, after, edit tx)
  expect tx.broken_rule is not none
}

test "only the newest round can be open" {
  expect not is_allowed(
    "olga",
    officer,
    current => current.rounds.put(each(0, 3, 4), sample_round()),
  )
}

test "students enter themselves, and an officer can only take them out" {
  expect is_allowed("di", current => current.entries.put((2, "di"), entry))
  expect not is_allowed("olga", each(0, officer), current => current.entries.put((2, "di"), entry))
  expect is_allowed("olga", officer, current => current.remove_entry(2, "ann"))
  expect not is_allowed("bo", current => current.remove_entry(2, "ann"))
}

test "an officer can't join a round" {
  expect not is_allowed("olga", officer, current => current.entries.put((2, "olga"), entry))
}

test "a closed round's students and rankings never change" {
  expect not is_allowed("ann", current => set_ranking(edit current, 1, "ann", ["bo"]))
  expect not is_allowed("ann", current => current.remove_entry(1, "ann"))
  expect not is_allowed("di", current => current.entries.put((1, "di"), entry))
}

test "while a student is in a round, only they change their ranking" {
  expect is_allowed("ann", current => set_ranking(edit current, 2, "ann", ["cy"]))
  expect not is_allowed("bo", each(0, officer), current => set_ranking(edit current, 2, "ann", [
    "bo",
  ]))
  expect not is_allowed("olga", officer, current => current.rankings.remove((2, "ann")))
  expect not is_allowed("di", current => set_ranking(edit current, 2, "di", ["ann"]))
}

test "a student who leaves or is taken out loses their ranking" {
  expect is_allowed("ann", current => current.remove_entry(2, "ann"))
  expect not is_allowed("ann", current => current.entries.remove((2, "ann")))
  expect not is_allowed("olga", officer, current => current.entries.remove((2, "ann")))
}

test "a result is only written as its round closes" {
  unpaired = Placement { roommate: none }
  expect not is_allowed(
    "olga",
    officer,
    current => current.placements.put((each(1, 2), "ann"), unpaired),
  )
}

// Whether round 2 may close with these roommates for Ann, Bo and Cy.
fn may_publish(
  roommates: [Text?],
  temptations: Size,
  backup_pairs: Size = 0,
  cys_backup: Backup? = none,
  anns_former_roommate: Text? = none,
) -> Bool {
  var before = sample_state()
  if anns_former_roommate is some(former) { set_pair(edit before, "ann", former, true) }
  if cys_backup is some(backup) {
    before.save_ranking(2, "cy", Ranking { best_first: [], backup })
  }

  is_allowed_from(before, "olga", officer, current => {
    for at, roommate in roommates {
      current.placements.put((2, ["ann", "bo", "cy"][at]), Placement { roommate })
    }

    outcome = Outcome { closed_at: Moment.epoch(), temptations, backup_pairs }
    current.rounds.put(2, Round { ..sample_round(), outcome })
  })
}

test "every student has a roommate or is unpaired" {
  expect may_publish(["bo", "ann", none], 0)
  expect not may_publish(["bo", "ann"], 0)
}

test "roommates have each other, and listed each other" {
  temptations = Size(each(0, 1))
  expect not may_publish(["cy", none, "ann"], temptations, backup_pairs: Size(each(0, 1)))
  expect not may_publish(["bo", none, none], temptations)
}

test "the count of temptations is right" {
  expect may_publish([none, none, none], 1)
  expect not may_publish([none, none, none], 0)
  expect not may_publish(["bo", "ann", none], 1)
}

test "a backup lists a roommate only if it's on, has their answers ticked and doesn't exclude them" {
  willing = Backup { is_on: true }
  var choosy = copy willing
  choosy.ticks.warmth.middle = false
  backup =
    each(copy willing, choosy, Backup {}, Backup { ..willing, excluded: Set.of([Text("ann")]) })
  expect may_publish(["cy", none, "ann"], 1, backup_pairs: 1, cys_backup: backup)
    == (backup == willing)
}

test "a backup doesn't list a former roommate, though a ranking can" {
  former = each("cy", "bo")
  willing = Backup { is_on: true }
  expect may_publish(
    ["cy", none, "ann"],
    1,
    backup_pairs: 1,
    cys_backup: willing,
    anns_former_roommate: former,
  ) == (former != "cy")
  expect may_publish(["bo", "ann", none], 0, anns_former_roommate: former)
}

test "the count of pairs from backups is right" {
  expect not may_publish(["cy", none, "ann"], 1, cys_backup: Backup { is_on: true })
  expect not may_publish(["bo", "ann", none], 0, backup_pairs: 1)
}

test "nobody has two roommates at once" {
  var current = sample_state()
  current.placements.put((1, "ann"), Placement { roommate: "di" })
  current.placements.put((1, "bo"), Placement { roommate: none })
  expect current.placements.has_conflict((2, "ann"), Placement { roommate: "cy" })
  expect not current.placements.has_conflict((2, "bo"), Placement { roommate: "cy" })
  current.placements.put((1, "ann"), Placement { roommate: "di", is_ended: true })
  expect not current.placements.has_conflict((2, "ann"), Placement { roommate: "cy" })
}

fn set_pair(edit current: State, one: Text, other: Text, is_ended: Bool) {
  current.placements.put((1, one), Placement { roommate: other, is_ended })
  current.placements.put((1, other), Placement { roommate: one, is_ended })
}

// In round 1, Di and Ed are still a pair, and Flo and Gus no longer are.
fn state_with_pairs() -> State {
  var sample = sample_state()
  set_pair(edit sample, "di", "ed", false)
  set_pair(edit sample, "flo", "gus", true)
  sample
}

test "only an officer ends a pair, and for both of them" {
  before = state_with_pairs()
  expect is_allowed_from(
    before,
    "olga",
    officer,
    current => set_pair(edit current, "di", "ed", true),
  )
  expect not is_allowed_from(before, "di", 0, current => set_pair(edit current, "di", "ed", true))
  expect not is_allowed_from(before, "olga", officer, current => {
    current.placements.put((1, "di"), Placement { roommate: "ed", is_ended: true })
  })
}

test "ending a pair can't be undone, and doesn't rewrite who was paired" {
  before = state_with_pairs()
  (one, other, is_ended) = each(("flo", "gus", false), ("di", "flo", true))
  expect not is_allowed_from(before, "olga", officer, current => {
    set_pair(edit current, one, other, is_ended)
  })

  expect not is_allowed_from(before, "olga", officer, current => {
    for student in ["di", "ed"] { current.placements.remove((1, student)) }
  })
}

test "a notice is from an officer, and lasts until its student joins" {
  notice = Notice { round: 2, reason: :taken_out }
  expect is_allowed("olga", officer, current => current.notices.put("di", notice))
  expect not is_allowed("ann", current => current.notices.put("di", notice))

  var before = sample_state()
  before.notices.put("di", notice)
  (joins, loses_notice) = (each(true, false), each(true, false))
  is_kept = is_allowed_from(before, "di", 0, current => {
    if joins { current.entries.put((2, "di"), entry) }
    if loses_notice { current.notices.remove("di") }
  })

  expect is_kept == (joins == loses_notice)
}
