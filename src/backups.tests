import test_tabs { css }
import server/scenarios { kill, start }
import ../share/habits
import ../share/ticks { Answers, all_ticked }
import ./entries
import ./helpers {
  Trio, close_round, coverage, entered, excluding, id_of, joined, no_smokers, open_a_round, rank,
  rejoin, standings, ticking, trio, turn_on,
}
import ./main { play }
import ./roster

test "a backup starts off, and covers later joiners but nobody who is ranked or has left"
    with scenarios, test_tabs {
  play(() => {
    Trio { round, ann, cy, .. } = trio()
    expect coverage(ann) == "Your backup is off."
    ann.open_tab("/ranking").click("Backup")
    _ = entered("di", round)
    expect coverage(ann) == "Your backup covers 3 classmates now."
    rank(ann, ["bo"])
    cy.send(Server.entries.leave(1))
    expect coverage(ann) == "Your backup covers 1 classmate now."
  })
}

test "a student with a backup isn't warned that they won't be paired" with scenarios, test_tabs {
  play(() => {
    tab = trio().ann.open_tab("/ranking")
    expect tab.has_text(css("aside"), "you won't be paired")
    tab.click("Backup")
    expect not tab.has_text(css("aside"), "you won't be paired")
  })
}

test "each box stands for its own answer" with scenarios, test_tabs {
  set_time_limit(2m)
  play(() => {
    Trio { round, ann, .. } = trio()
    _ = entered("di", round, :low)
    turn_on([ann])
    tab = ann.open_tab("/ranking")
    for at, habit in habits.Habit.all {
      for level in habits.Level.all {
        tab.click("Choose habits")
        tab.click(habit.answer(level))
        tab.click("Save")
        Ticks { sleep, tidiness, noise, guests, warmth, smoking } =
          ann.send(Server.backups.mine()).ticks
        expect [sleep, tidiness, noise, guests, warmth, smoking][at]
          == Answers { low: level != :low, middle: level != :middle, high: level != :high }
        expect tab.is_visible("Your backup covers 2 classmates now.")

        tab.click("Choose habits")
        tab.click(habit.answer(level))
        tab.click("Save")
      }
    }
  })
}

test "a habit with no tick is refused, and changes nothing" with scenarios, test_tabs {
  play(() => {
    Trio { ann, .. } = trio()
    tab = ann.open_tab("/ranking")
    tab.click("Choose habits")
    for answer in ["Early to bed", "Bed by midnight", "Night owl", "Spotless"] { tab.click(answer) }
    tab.click("Save")
    expect tab.is_visible("Tick at least one answer.")
    expect ann.send(Server.backups.mine()).ticks == all_ticked
  })
}

test "the server refuses a habit with no tick too" with scenarios {
  play(() => {
    Trio { ann, .. } = trio()
    all = `{"low":true,"middle":true,"high":true}`
    rest =
      ["tidiness", "noise", "guests", "warmth", "smoking"].map(it => "\"{it}\":{all}").join(",")
    for is_ticked in [false, true] {
      sleep = "\{\"low\":false,\"middle\":false,\"high\":{is_ticked}}"
      change = "\{\"was\":\{\"sleep\":{all},{rest}},\"now\":\{\"sleep\":{sleep},{rest}}}"
      reply = ann.post("/_calls/backups/set_ticks", "\{\"round\":1,\"change\":{change}}")
      expect reply.status() == if is_ticked { 200 } else { 400 }
    }
  })
}

test "ticks outlast turning it off, a restart and a form that's out of date" with scenarios {
  play(() => {
    Trio { ann, .. } = trio()
    late = ticking(ann, Ticks { ..all_ticked, sleep: no_smokers.smoking })
    turn_on([ann])
    _ = ann.send(ticking(ann, no_smokers))
    ann.send(Server.backups.set_on(1, false))
    kill()
    start([])
    expect ann.send(late) fails e and e.code == "changed_elsewhere"
    backup = ann.send(Server.backups.mine())
    expect not backup.is_on and backup.ticks == no_smokers
  })
}

test "a backup goes whenever the ranking does, and only its exclusions carry over" with scenarios {
  how = each("leaves", "is taken out", "is unpaired")
  play(() => {
    Trio { officer, ann, bo, .. } = trio()
    fresh = ann.send(Server.backups.mine())
    turn_on([ann])
    _ = ann.send(ticking(ann, no_smokers))
    ann.send(excluding(ann, "bo"))
    match how {
      "leaves" => ann.send(Server.entries.leave(1))
      "is taken out" => officer.send(Server.roster.take_out(1, id_of(officer, "ann")))
      else => close_round(officer)
    }

    if how == "is unpaired" {
      open_a_round(officer, "Late", [ann, bo])
    } else {
      rejoin(officer, ann)
    }

    expect MyBackup { ..ann.send(Server.backups.mine()), round: 1 } == fresh
    expect standings(ann)[0] == if how == "is unpaired" { "bo: excluded" } else { "bo: neither" }
  })
}

test "only those in the round have a backup" with scenarios {
  play(() => {
    Trio { officer, ann, .. } = trio()
    for outsider in [joined("mal"), copy officer] {
      expect outsider.send(Server.backups.mine()) fails e and e.kind is :forbidden
      expect outsider.send(excluding(ann, "bo")) fails e and e.kind is :forbidden
      expect turn_on([outsider]) fails e and e.kind is :forbidden
      expect outsider.send(ticking(ann, no_smokers)) fails e and e.kind is :forbidden
    }
  })
}
