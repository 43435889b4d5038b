import tasks
import test_tabs { css }
import server/scenarios { TestClient, checkpoint, kill, start, wait }
import ../share/habits
import ../share/ticks { Answers, all_ticked }
import ./entries
import ./helpers {
  Trio, classmate_id, close_round, closing_call, coverage, edit_profile, end_pair, entered,
  excluding, id_of, joined, no_smokers, open_a_round, open_with_backups, published, rank,
  ranked_names, rejoin, result_at_closing, roommate_of, sample_profile, set_smoking, signed_in,
  standings, ticking, trio, turn_on, write_profile,
}
import ./main { play }
import ./rankings
import ./roster
import ./rounds

test "a backup starts off, and covers later joiners but nobody who is ranked or has left"
    with scenarios, test_tabs {
  play(() => {
    Trio { round, ann, cy, .. } = trio()
    expect coverage(ann) == "Your backup is off."
    ann.open_tab("/ranking").click("Backup")
    _ = entered("di", round)
    expect coverage(ann) == "Your backup covers 3 classmates now."
    rank(ann, ["bo"])
    cy.send(Server.entries.leave(1))
    expect coverage(ann) == "Your backup covers 1 classmate now."
  })
}

test "a student with a backup isn't warned that they won't be paired" with scenarios, test_tabs {
  play(() => {
    tab = trio().ann.open_tab("/ranking")
    expect tab.has_text(css("aside"), "you won't be paired")
    tab.click("Backup")
    expect not tab.has_text(css("aside"), "you won't be paired")
  })
}

test "each box stands for its own answer" with scenarios, test_tabs {
  set_time_limit(2m)
  play(() => {
    Trio { round, ann, .. } = trio()
    _ = entered("di", round, :low)
    turn_on([ann])
    tab = ann.open_tab("/ranking")
    for at, habit in habits.Habit.all {
      for level in habits.Level.all {
        tab.click("Choose habits")
        tab.click(habit.answer(level))
        tab.click("Save")
        Ticks { sleep, tidiness, noise, guests, warmth, smoking } =
          ann.send(Server.backups.mine()).ticks
        expect [sleep, tidiness, noise, guests, warmth, smoking][at]
          == Answers { low: level != :low, middle: level != :middle, high: level != :high }
        expect tab.is_visible("Your backup covers 2 classmates now.")

        tab.click("Choose habits")
        tab.click(habit.answer(level))
        tab.click("Save")
      }
    }
  })
}

test "a habit with no tick is refused, and changes nothing" with scenarios, test_tabs {
  play(() => {
    Trio { ann, .. } = trio()
    tab = ann.open_tab("/ranking")
    tab.click("Choose habits")
    for answer in ["Early to bed", "Bed by midnight", "Night owl", "Spotless"] { tab.click(answer) }
    tab.click("Save")
    expect tab.is_visible("Tick at least one answer.")
    expect ann.send(Server.backups.mine()).ticks == all_ticked
  })
}

test "the server refuses a habit with no tick too" with scenarios {
  play(() => {
    Trio { ann, .. } = trio()
    all = `{"low":true,"middle":true,"high":true}`
    rest =
      ["tidiness", "noise", "guests", "warmth", "smoking"].map(it => "\"{it}\":{all}").join(",")
    for is_ticked in [false, true] {
      sleep = "\{\"low\":false,\"middle\":false,\"high\":{is_ticked}}"
      change = "\{\"was\":\{\"sleep\":{all},{rest}},\"now\":\{\"sleep\":{sleep},{rest}}}"
      reply = ann.post("/_calls/backups/set_ticks", "\{\"round\":1,\"change\":{change}}")
      expect reply.status() == if is_ticked { 200 } else { 400 }
    }
  })
}

test "ticks outlast turning it off, a restart and a form that's out of date" with scenarios {
  play(() => {
    Trio { ann, .. } = trio()
    late = ticking(ann, Ticks { ..all_ticked, sleep: no_smokers.smoking })
    turn_on([ann])
    _ = ann.send(ticking(ann, no_smokers))
    ann.send(Server.backups.set_on(1, false))
    kill()
    start([])
    expect ann.send(late) fails e and e.code == "changed_elsewhere"
    backup = ann.send(Server.backups.mine())
    expect not backup.is_on and backup.ticks == no_smokers
  })
}

test "a backup goes whenever the ranking does, and only its exclusions carry over" with scenarios {
  how = each("leaves", "is taken out", "is unpaired")
  play(() => {
    Trio { officer, ann, bo, .. } = trio()
    fresh = ann.send(Server.backups.mine())
    turn_on([ann])
    _ = ann.send(ticking(ann, no_smokers))
    ann.send(excluding(ann, "bo"))
    match how {
      "leaves" => ann.send(Server.entries.leave(1))
      "is taken out" => officer.send(Server.roster.take_out(1, id_of(officer, "ann")))
      else => close_round(officer)
    }

    if how == "is unpaired" {
      open_a_round(officer, "Late", [ann, bo])
    } else {
      rejoin(officer, ann)
    }

    expect MyBackup { ..ann.send(Server.backups.mine()), round: 1 } == fresh
    expect standings(ann)[0] == if how == "is unpaired" { "bo: excluded" } else { "bo: neither" }
  })
}

test "only those in the round have a backup" with scenarios {
  play(() => {
    Trio { officer, ann, .. } = trio()
    for outsider in [joined("mal"), copy officer] {
      expect outsider.send(Server.backups.mine()) fails e and e.kind is :forbidden
      expect outsider.send(excluding(ann, "bo")) fails e and e.kind is :forbidden
      expect turn_on([outsider]) fails e and e.kind is :forbidden
      expect outsider.send(ticking(ann, no_smokers)) fails e and e.kind is :forbidden
    }
  })
}

// ## Exclusions

test "cards show who is covered or excluded, and either can be listed alone"
    with scenarios, test_tabs {
  play(() => {
    Trio { round, ann, .. } = trio()
    _ = entered("di", round)
    rank(ann, ["bo", "di"])
    tab = ann.open_tab("/ranking")
    tab.type("Show", "covered")
    expect tab.is_visible("Nobody matches that.")
    tab.click("Backup")
    expect tab.texts(css("article h3")) == ["cy"]

    tab.type("Show", "")
    tab.click("Exclude bo")
    expect tab.texts(css(".verdict .end")) == ["Excluded", "Your #1", "Covered"]
    tab.type("Show", "excluded")
    expect tab.texts(css("article h3")) == ["bo"] and tab.is_visible("1 classmate")
    tab.click("Undo exclusion of bo")
    expect standings(ann) == ["bo: covered", "di: neither", "cy: covered"]
    expect ranked_names(ann) == ["di"]
  })
}

test "ranking a classmate lifts their exclusion, and removing them doesn't bring it back"
    with scenarios {
  play(() => {
    Trio { ann, .. } = trio()
    for name in ["bo", "cy"] { ann.send(excluding(ann, name)) }
    turn_on([ann])
    rank(ann, ["bo"])
    expect standings(ann) == ["bo: neither", "cy: excluded"]
    ann.send(Server.rankings.remove(1, classmate_id(ann, "bo")))
    expect standings(ann) == ["bo: covered", "cy: excluded"]
  })
}

test "a ranked classmate who has left can be excluded, and that can be undone"
    with scenarios, test_tabs {
  is_undone = each(false, true)
  play(() => {
    Trio { officer, ann, bo, .. } = trio()
    rank(ann, ["bo"])
    turn_on([ann])
    bo.send(Server.entries.leave(1))
    tab = ann.open_tab("/ranking?only=excluded")
    tab.click("Exclude bo")
    expect ranked_names(ann).is_empty() and tab.texts(css(".leavers .name")) == ["bo"]
    if is_undone { tab.click("Undo exclusion of bo") }
    rejoin(officer, bo)
    expect standings(ann)[0] == if is_undone { "bo: covered" } else { "bo: excluded" }
  })
}

test "a student can't exclude themselves, or a stranger" with scenarios {
  play(() => {
    Trio { officer, ann, bo, .. } = trio()
    expect ann.send(excluding(bo, "ann")) fails e and e.message == "You can't exclude yourself."
    for id in [id_of(officer, "admin"), "nobody"] {
      expect ann.send(Server.backups.exclude(1, id)) fails e
        and e.message == "That classmate isn't in this round anymore."
    }
  })
}

test "changes from several devices add up, and leave nobody both ranked and excluded"
    with scenarios {
  play(() => {
    Trio { ann, .. } = trio()
    racing = [
      ann.new_call(excluding(ann, "bo")),
      ann.new_call(Server.rankings.add(1, classmate_id(ann, "bo"))),
      ann.new_call(Server.backups.set_on(1, true)),
    ]
    statuses = simulate(only: [], () => tasks.map_index(3, i => racing[i].send().status()))
    expect statuses == [200, 200, 200]
    expect standings(ann)
      == [if ranked_names(ann) == ["bo"] { "bo: neither" } else { "bo: excluded" }, "cy: covered"]
  })
}

// ## Exclusions in later rounds

// Ann and Cy were alone in "Fall". She excluded him, and both were unpaired.
fn after_an_exclusion() -> (TestClient, TestClient, TestClient) {
  officer = signed_in("admin")
  round = open_a_round(officer)
  (ann, cy) = (entered("ann", round), entered("cy", round))
  turn_on([ann, cy])
  ann.send(excluding(ann, "cy"))
  expect result_at_closing(officer) == ["ann alone", "cy alone"]
  (officer, ann, cy)
}

test "a student doesn't get someone whom she excluded in her last round" with scenarios, test_tabs {
  play(() => {
    (officer, ann, cy) = after_an_exclusion()
    open_a_round(officer, "Spring", [ann])
    expect coverage(ann) == "Your backup is off."
    tab = ann.open_tab("/ranking?only=excluded")
    expect tab.texts(css(".leavers .name")) == ["cy"] and tab.count(css("article")) == 0
    expect tab.is_visible("Isn't in this round, and stays excluded if they join")

    rejoin(officer, cy, 2)
    turn_on([ann, cy], 2)
    tab.reload()
    expect tab.texts(css("article h3")) == ["cy"]
      and tab.texts(css(".verdict .end")) == ["Excluded"]
    expect coverage(ann) == "Your backup covers 0 classmates now."
    expect cy.open_tab("/ranking?only=excluded").is_visible("Nobody matches that.")
    expect coverage(cy) == "Your backup covers 1 classmate now."
    expect result_at_closing(officer, 2) == ["ann alone", "cy alone"]
  })
}

test "rejoining starts from the closed round's exclusions, and one that's undone by closing is gone"
    with scenarios {
  is_taken_out = each(false, true)
  play(() => {
    (officer, ann, cy) = after_an_exclusion()
    open_with_backups(officer, "Spring", [ann, cy])
    expect result_at_closing(officer, 2) == ["ann alone", "cy alone"]
    open_with_backups(officer, "Summer", [ann])
    expect result_at_closing(officer, 3) == ["ann alone"]

    open_a_round(officer, "Winter", [ann, cy])
    expect standings(ann) == ["cy: excluded"]
    undoing = Server.backups.undo_exclusion(4, id_of(officer, "cy"))
    ann.send(undoing)
    if is_taken_out {
      officer.send(Server.roster.take_out(4, id_of(officer, "ann")))
    } else {
      ann.send(Server.entries.leave(4))
    }

    rejoin(officer, ann, 4)
    expect standings(ann) == ["cy: excluded"]
    ann.send(undoing)
    rejoin(officer, ann, 4)
    expect standings(ann) == ["cy: neither"]
    turn_on([ann, cy], 4)
    expect result_at_closing(officer, 4) == ["ann + cy"]

    end_pair(officer, "ann", 4)
    open_a_round(officer, "Next", [ann])
    expect ann.send(Server.backups.mine()).excluded_leavers.is_empty()
  })
}

test "a round that a student skipped, or left before it closed, isn't her latest" with scenarios {
  did_join = each(false, true)
  play(() => {
    (officer, ann, cy) = after_an_exclusion()
    open_a_round(officer, "Spring", [cy])
    if did_join {
      rejoin(officer, ann, 2)
      ann.send(Server.backups.undo_exclusion(2, id_of(officer, "cy")))
      ann.send(Server.entries.leave(2))
    }

    close_round(officer, 2)
    open_a_round(officer, "Summer", [ann, cy])
    expect standings(ann) == ["cy: excluded"]
  })
}

test "screens say that leaving or being taken out deletes only that round's changes to exclusions"
    with scenarios, test_tabs {
  play(() => {
    (officer, ann, _) = after_an_exclusion()
    open_a_round(officer, "Spring", [ann])
    (home, office) = (ann.open_tab("/"), officer.open_tab("/rounds/2"))
    afterward = "start with any exclusions from your latest closed round."
    home.click("Leave the round")
    expect home.has_text(css("dialog"), "and so will this round's changes to your exclusions.")
    expect home.has_text(css("dialog"), afterward)
    home.click("Cancel")

    office.click("Take out ann")
    expect office.has_text(css("dialog"), "and so will this round's changes to their exclusions.")
    office.click("Take out")
    home.reload()
    expect home.has_text(css(".alert"), "that round's changes to your exclusions.")
    expect home.has_text(css(".alert"), afterward)
  })
}

// ## Closing

test "backups pair those left over, and never change a pair that the rankings make" with scenarios {
  has_di_one = each(true, false)
  play(() => {
    Trio { officer, round, ann, bo, cy } = trio(cy: :middle)
    di = entered("di", round)
    rank(ann, ["cy", "bo"])
    rank(bo, ["ann"])
    turn_on([cy])
    if has_di_one { turn_on([di]) }
    expect result_at_closing(officer).join(", ")
      == if has_di_one { "ann + bo, cy + di" } else { "ann + bo, cy alone, di alone" }
    report = officer.send(Server.rounds.one(1)).report
    expect report?.temptations == 0 and report?.backup_pairs == Int(has_di_one)
    expect report?.pairs == 1 + Int(has_di_one)
  })
}

test "habits count as they are at closing, unless the classmate is ranked"
    with scenarios, test_tabs {
  story = each("he changes", "she ranks him", "he changes after closing")
  play(() => {
    officer = signed_in("admin")
    round = open_a_round(officer)
    ann = entered("ann", round)
    turn_on([ann])
    _ = ann.send(ticking(ann, no_smokers))
    bo = entered("bo", round)
    set_smoking(bo, :low)
    turn_on([bo])
    expect coverage(ann) == "Your backup covers 1 classmate now."

    if story == "she ranks him" { rank(ann, ["bo"]) }
    if story != "he changes after closing" {
      set_smoking(bo, :high)
      expect coverage(ann) == "Your backup covers 0 classmates now."
      expect ann.send(Server.entries.progress()).round?.marked == Int(story == "she ranks him")
    }

    close_round(officer)
    set_smoking(bo, :high)
    kill()
    start([])
    is_paired = story != "he changes"
    expect published(officer).join(", ")
      == if is_paired { "ann + bo" } else { "ann alone, bo alone" }
    expect officer.send(Server.rounds.one(1)).report?.backup_pairs == Int(is_paired)
  })
}

test "a better place beats shared habits, and counts only those still in the round" with scenarios {
  has_di_left = each(false, true)
  play(() => {
    Trio { officer, round, ann, bo, cy } = trio(cy: :middle)
    di = entered("di", round)
    write_profile(bo, sample_profile("I'm bo.", :high))
    turn_on([cy])
    rank(ann, ["di", "cy"])
    rank(bo, ["cy"])
    if has_di_left { di.send(Server.entries.leave(1)) }
    expect result_at_closing(officer).join(", ")
      == if has_di_left { "ann + cy, bo alone" } else { "ann alone, bo + cy, di alone" }
  })
}

test "a ranking goes first, then shared habits, and then the lowest ids" with scenarios {
  (is_night_owl, ranks_cy, expected) = each(
    (true, false, "ann alone, bo + cy, di alone"),
    (true, true, "ann + cy, bo alone, di alone"),
    (false, false, "ann + bo, cy alone, di alone"),
  )
  play(() => {
    Trio { officer, round, ann, bo, cy } = trio(cy: :middle)
    _ = entered("di", round)
    turn_on([ann, bo, cy])
    if is_night_owl {
      edit_profile(ann, profile => { profile.habits.sleep = :high })
    }

    if ranks_cy { rank(ann, ["cy"]) }
    expect result_at_closing(officer).join(", ") == expected
  })
}

test "an exclusion keeps two apart through a rejoining, and a removal doesn't" with scenarios {
  is_excluded = each(true, false)
  play(() => {
    Trio { officer, ann, bo, .. } = trio()
    rank(ann, ["bo"])
    rank(bo, ["ann"])
    turn_on([ann, bo])
    ann.send(
      if is_excluded {
        excluding(ann, "bo")
      } else {
        Server.rankings.remove(1, classmate_id(ann, "bo"))
      }
    )
    expect ranked_names(ann).is_empty()

    bo.send(Server.entries.leave(1))
    rejoin(officer, bo)
    expect not bo.send(Server.backups.mine()).is_on
    rank(bo, ["ann"])
    for is_on in [false, true] { ann.send(Server.backups.set_on(1, is_on)) }
    expect standings(ann)[0] == if is_excluded { "bo: excluded" } else { "bo: covered" }
    expect result_at_closing(officer).join(", ")
      == if is_excluded { "ann alone, bo alone, cy alone" } else { "ann + bo, cy alone" }
  })
}

test "temptations are counted after both steps" with scenarios {
  (has_di_one, cys_ranking, expected, temptations) = each(
    (false, ["di", "ann", "bo"], "ann + bo, cy alone, di alone", 1),
    (true, ["di", "ann", "bo"], "ann + bo, cy + di", 0),
    (true, ["ann", "bo", "di"], "ann + bo, cy + di", 1),
  )
  play(() => {
    Trio { officer, round, ann, bo, cy } = trio(cy: :middle)
    di = entered("di", round)
    rank(ann, ["bo", "cy"])
    rank(bo, ["cy", "ann"])
    rank(cy, cys_ranking)
    if has_di_one { turn_on([di]) }
    expect result_at_closing(officer).join(", ") == expected
    expect officer.send(Server.rounds.one(1)).report?.temptations == temptations
  })
}

test "an exclusion that races the closing either counts or is refused" with scenarios {
  play(() => {
    Trio { officer, ann, bo, .. } = trio()
    turn_on([ann, bo])
    racing = [ann.new_call(excluding(ann, "bo")), officer.new_call(closing_call(officer))]
    statuses = simulate(only: [], () => tasks.map_index(2, i => racing[i].send().status()))
    expect statuses == [if roommate_of(ann) == "bo" { 400 } else { 200 }, 200]
  })
}

test "a pair from backups is in the spreadsheet, and is ended, like any other" with scenarios {
  play(() => {
    Trio { officer, ann, bo, .. } = trio()
    turn_on([ann, bo])
    close_round(officer)
    expect officer.get("/rounds/1/roommates.csv").body.lines()[1]
      == `"ann","ann@example.com","paired","bo","bo@example.com"`
    before = officer.send(Server.rounds.one(1))
    end_pair(officer, "bo")
    expect roommate_of(ann) is none and roommate_of(bo) is none
    expect officer.send(Server.rounds.one(1)) == before
  })
}

fn screen_at(student: TestClient, address: Str) -> Text {
  tab = student.open_tab(address)
  shown = tab.screen()
  tab.close()
  shown
}

// Ann's screens before and after closing, and then her mail.
fn all_that_ann_sees(does_bo_rank_her: Bool) -> List<Text> {
  var seen = List<Text>()
  play(() => {
    Trio { officer, ann, bo, .. } = trio()
    rank(ann, ["bo"])
    if does_bo_rank_her { rank(bo, ["ann"]) } else { turn_on([bo]) }
    (since, addresses) = (checkpoint(), ["/", "/ranking"])
    for address in addresses { seen.push(screen_at(ann, address)) }
    close_round(officer)
    expect roommate_of(ann) == "bo"
    for address in addresses { seen.push(screen_at(ann, address)) }
    wait(1m)
    for mail in since.outgoing_calls("MAIL ann@example.com") { seen.push(mail.body) }
  })

  seen
}

test "a student's screens and mail don't say which step paired them" with scenarios, test_tabs {
  seen = all_that_ann_sees(true)
  expect seen.size == 5 and seen == all_that_ann_sees(false)
}

test "roommates with nothing in common aren't told that they chose each other"
    with scenarios, test_tabs {
  play(() => {
    Trio { officer, ann, cy, .. } = trio()
    turn_on([ann, cy])
    close_round(officer)
    expect ann.open_tab("/").texts(css("#in-common p"))
      == ["None of your answers match, so there's plenty to talk about."]
  })
}

// ## What officers see

test "an officer sees whose backup is on, isn't warned of them, and is told how many pairs they made"
    with scenarios, test_tabs {
  play(() => {
    Trio { officer, round, ann, bo, cy } = trio(cy: :middle)
    di = entered("di", round)
    _ = entered("ed", round)
    rank(ann, ["cy", "bo"])
    rank(bo, ["ann"])
    turn_on([ann, cy, di])
    tab = officer.open_tab("/rounds/1")
    expect tab.texts(css(".stats dd")) == ["5", "2", "3", "3"]
    expect tab.texts(css("tbody tr > :nth-child(4)")) == ["On", "Off", "On", "On", "Off"]
    expect tab.count(css("tbody .warning")) == 1

    tab.click("Close the round")
    expect tab.has_text(css("dialog"), "1 student hasn't ranked anyone or turned on a backup")
    tab.click("Close and pair")
    expect tab.is_visible("This pairing is stable.")
    expect tab.texts(css(".stats dd")) == ["5", "2", "1", "1", "0"]
    expect not tab.has_text(css("#paired"), "Backup")
  })
}

test "closing is refused if the number of backups has changed, but not for ticks or exclusions"
    with scenarios {
  play(() => {
    Trio { officer, ann, .. } = trio()
    first_look = closing_call(officer)
    turn_on([ann])
    expect officer.send(first_look) fails e and e.message.contains("since you looked")

    second_look = closing_call(officer)
    no_owls = Ticks { ..all_ticked, sleep: Answers { low: true, middle: true, high: false } }
    _ = ann.send(ticking(ann, no_owls))
    ann.send(excluding(ann, "bo"))
    too_late = [
      ann.new_call(Server.backups.set_on(1, false)),
      ann.new_call(ticking(ann, all_ticked)),
      ann.new_call(excluding(ann, "cy")),
      ann.new_call(Server.backups.undo_exclusion(1, classmate_id(ann, "bo"))),
    ]

    officer.send(second_look)
    for call in too_late { expect call.send().contains("This round has closed") }
  })
}
