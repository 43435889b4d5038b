import tasks
import test_tabs { css }
import server/scenarios { TestClient, kill, start }
import ../share/habits
import ../share/ticks { Answers, all_ticked }
import ./account { joined }
import ./classmates
import ./closing { close_round }
import ./entries { entered }
import ./main { play }
import ./pairs { open_with }
import ./people { id_of }
import ./rankings { Trio, classmate_id, rank, ranked_names, trio }
import ./roster
import ./rounds

pub fn turn_on(students: [TestClient]) {
  for student in students { student.send(Server.backups.set_on(1, true)) }
}

pub const no_smokers: Ticks = Ticks {
  ..all_ticked,
  smoking: Answers { low: true, middle: false, high: false },
}

// The call that saves these ticks over the student's current ones.
pub fn ticking(student: TestClient, chosen: Ticks) -> calls.ExportCall<Ticks> {
  backup = student.send(Server.backups.mine())
  Server.backups.set_ticks(backup.round, Edit.of(backup.ticks, chosen))
}

// What the home page and the ranking screen both say of a student's backup.
fn coverage(student: TestClient) -> Text {
  tab = student.open_tab("/")
  at_home = tab.texts(css(".coverage"))
  tab.click("Rank your classmates")
  expect tab.texts(css(".coverage")) == at_home
  tab.close()
  at_home.join("")
}

pub fn excluding(student: TestClient, name: Str) -> calls.ExportCall<()> {
  Server.backups.exclude(1, classmate_id(student, name))
}

// Each card's name and standing.
pub fn standings(student: TestClient) -> List<Text> {
  cards = student.send(Server.classmates.browse("", none, 1)).classmates
  cards.map(card => "{card.name}: {card.standing?.name else "neither"}")
}

pub fn rejoin(officer: TestClient, student: TestClient) {
  student.send(Server.entries.join(1, officer.send(Server.rounds.one(1)).join_code))
}

test "a backup starts off, and covers later joiners but nobody who is ranked or has left"
    with scenarios, test_tabs {
  play(() => {
    Trio { officer, ann, cy, .. } = trio()
    expect coverage(ann) == "Your backup is off."
    ann.open_tab("/ranking").click("Backup")
    _ = entered("di", officer.send(Server.rounds.one(1)))
    expect coverage(ann) == "Your backup covers 3 classmates now."
    rank(ann, ["bo"])
    cy.send(Server.entries.leave(1))
    expect coverage(ann) == "Your backup covers 1 classmate now."
  })
}

test "each box stands for its own answer" with scenarios, test_tabs {
  set_time_limit(2m)
  play(() => {
    Trio { officer, ann, .. } = trio()
    _ = entered("di", officer.send(Server.rounds.one(1)), :low)
    turn_on([ann])
    tab = ann.open_tab("/ranking")
    for at, habit in habits.Habit.all {
      for level in habits.Level.all {
        tab.click("Choose habits")
        tab.click(habit.answer(level))
        tab.click("Save")
        Ticks { sleep, tidiness, noise, guests, warmth, smoking } =
          ann.send(Server.backups.mine()).ticks
        expect [sleep, tidiness, noise, guests, warmth, smoking][at]
          == Answers { low: level != :low, middle: level != :middle, high: level != :high }
        expect tab.is_visible("Your backup covers 2 classmates now.")

        tab.click("Choose habits")
        tab.click(habit.answer(level))
        tab.click("Save")
      }
    }
  })
}

test "a habit with no tick is refused, and changes nothing" with scenarios, test_tabs {
  play(() => {
    Trio { ann, .. } = trio()
    tab = ann.open_tab("/ranking")
    tab.click("Choose habits")
    for answer in ["Early to bed", "Bed by midnight", "Night owl", "Spotless"] { tab.click(answer) }
    tab.click("Save")
    expect tab.is_visible("Tick at least one answer.")
    expect ann.send(Server.backups.mine()).ticks == all_ticked
  })
}

test "the server refuses a habit with no tick too" with scenarios {
  play(() => {
    Trio { ann, .. } = trio()
    all = `{"low":true,"middle":true,"high":true}`
    rest =
      ["tidiness", "noise", "guests", "warmth", "smoking"].map(it => "\"{it}\":{all}").join(",")
    for is_ticked in [false, true] {
      sleep = "\{\"low\":false,\"middle\":false,\"high\":{is_ticked}}"
      change = "\{\"was\":\{\"sleep\":{all},{rest}},\"now\":\{\"sleep\":{sleep},{rest}}}"
      reply = ann.post("/_calls/backups/set_ticks", "\{\"round\":1,\"change\":{change}}")
      expect reply.status() == if is_ticked { 200 } else { 400 }
    }
  })
}

test "ticks outlast turning it off, a restart and a form that's out of date" with scenarios {
  play(() => {
    Trio { ann, .. } = trio()
    late = ticking(ann, Ticks { ..all_ticked, sleep: no_smokers.smoking })
    turn_on([ann])
    _ = ann.send(ticking(ann, no_smokers))
    ann.send(Server.backups.set_on(1, false))
    kill()
    start([])
    expect ann.send(late) fails e and e.code == "changed_elsewhere"
    backup = ann.send(Server.backups.mine())
    expect not backup.is_on and backup.ticks == no_smokers
  })
}

test "a backup goes whenever the ranking does, and doesn't carry over" with scenarios {
  how = each("leaves", "is taken out", "is unpaired")
  play(() => {
    Trio { officer, ann, bo, .. } = trio()
    fresh = ann.send(Server.backups.mine())
    turn_on([ann])
    _ = ann.send(ticking(ann, no_smokers))
    ann.send(excluding(ann, "bo"))
    match how {
      "leaves" => ann.send(Server.entries.leave(1))
      "is taken out" => officer.send(Server.roster.take_out(1, id_of(officer, "ann")))
      else => close_round(officer)
    }

    if how == "is unpaired" {
      _ = open_with(officer, "Late", [ann, bo])
    } else {
      rejoin(officer, ann)
    }

    expect MyBackup { ..ann.send(Server.backups.mine()), round: 1 } == fresh
    expect standings(ann)[0] == "bo: neither"
  })
}

test "only those in the round have a backup" with scenarios {
  play(() => {
    Trio { officer, ann, .. } = trio()
    for outsider in [joined("mal"), copy officer] {
      expect outsider.send(Server.backups.mine()) fails e and e.kind is :forbidden
      expect outsider.send(excluding(ann, "bo")) fails e and e.kind is :forbidden
      expect turn_on([outsider]) fails e and e.kind is :forbidden
      expect outsider.send(ticking(ann, no_smokers)) fails e and e.kind is :forbidden
    }
  })
}

// ## Exclusions

test "cards show who is covered or excluded, and either can be listed alone"
    with scenarios, test_tabs {
  play(() => {
    Trio { officer, ann, .. } = trio()
    _ = entered("di", officer.send(Server.rounds.one(1)))
    rank(ann, ["bo", "di"])
    tab = ann.open_tab("/ranking")
    tab.type("Show", "covered")
    expect tab.is_visible("Nobody matches that.")
    tab.click("Backup")
    expect tab.texts(css("article h3")) == ["cy"]

    tab.type("Show", "")
    tab.click("Exclude bo")
    expect tab.texts(css(".verdict .end")) == ["Excluded", "Your #1", "Covered"]
    tab.type("Show", "excluded")
    expect tab.texts(css("article h3")) == ["bo"] and tab.is_visible("1 classmate")
    tab.click("Undo exclusion of bo")
    expect standings(ann) == ["bo: covered", "di: neither", "cy: covered"]
    expect ranked_names(ann) == ["di"]
  })
}

test "ranking a classmate lifts their exclusion, and removing them doesn't bring it back"
    with scenarios {
  play(() => {
    Trio { ann, .. } = trio()
    for name in ["bo", "cy"] { ann.send(excluding(ann, name)) }
    turn_on([ann])
    rank(ann, ["bo"])
    expect standings(ann) == ["bo: neither", "cy: excluded"]
    ann.send(Server.rankings.remove(1, classmate_id(ann, "bo")))
    expect standings(ann) == ["bo: covered", "cy: excluded"]
  })
}

test "a ranked classmate who has left can be excluded, and that can be undone"
    with scenarios, test_tabs {
  is_undone = each(false, true)
  play(() => {
    Trio { officer, ann, bo, .. } = trio()
    rank(ann, ["bo"])
    turn_on([ann])
    bo.send(Server.entries.leave(1))
    tab = ann.open_tab("/ranking?only=excluded")
    tab.click("Exclude bo")
    expect ranked_names(ann).is_empty() and tab.texts(css(".leavers .name")) == ["bo"]
    if is_undone { tab.click("Undo exclusion of bo") }
    rejoin(officer, bo)
    expect standings(ann)[0] == if is_undone { "bo: covered" } else { "bo: excluded" }
  })
}

test "a student can't exclude themselves, or a stranger" with scenarios {
  play(() => {
    Trio { officer, ann, bo, .. } = trio()
    expect ann.send(excluding(bo, "ann")) fails e and e.message == "You can't exclude yourself."
    for id in [id_of(officer, "admin"), "nobody"] {
      expect ann.send(Server.backups.exclude(1, id)) fails e
        and e.message == "That classmate isn't in this round anymore."
    }
  })
}

test "changes from several devices add up, and leave nobody both ranked and excluded"
    with scenarios {
  play(() => {
    Trio { ann, .. } = trio()
    racing = [
      ann.new_call(excluding(ann, "bo")),
      ann.new_call(Server.rankings.add(1, classmate_id(ann, "bo"))),
      ann.new_call(Server.backups.set_on(1, true)),
    ]
    statuses = simulate(only: [], () => tasks.map_index(3, i => racing[i].send().status()))
    expect statuses == [200, 200, 200]
    expect standings(ann)
      == [if ranked_names(ann) == ["bo"] { "bo: neither" } else { "bo: excluded" }, "cy: covered"]
  })
}
