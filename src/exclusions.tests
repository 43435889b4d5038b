// Excluding a classmate, in one round and in the next.
import tasks
import test_tabs { css }
import server/scenarios { TestClient }
import ./backups
import ./entries
import ./helpers {
  Trio, classmate_id, close_round, coverage, end_pair, entered, excluding, id_of, open_a_round,
  open_with_backups, rank, ranked_names, rejoin, result_at_closing, signed_in, standings, trio,
  turn_on,
}
import ./main { play }
import ./rankings
import ./roster

test "cards show who is covered or excluded, and either can be listed alone"
    with scenarios, test_tabs {
  play(() => {
    Trio { round, ann, .. } = trio()
    _ = entered("di", round)
    rank(ann, ["bo", "di"])
    tab = ann.open_tab("/ranking")
    tab.type("Show", "covered")
    expect tab.is_visible("Nobody matches that.")
    tab.click("Backup")
    expect tab.texts(css("article h3")) == ["cy"]

    tab.type("Show", "")
    tab.click("Exclude bo")
    expect tab.texts(css(".verdict .end")) == ["Excluded", "Your #1", "Covered"]
    tab.type("Show", "excluded")
    expect tab.texts(css("article h3")) == ["bo"] and tab.is_visible("1 classmate")
    tab.click("Undo exclusion of bo")
    expect standings(ann) == ["bo: covered", "di: neither", "cy: covered"]
    expect ranked_names(ann) == ["di"]
  })
}

test "ranking a classmate lifts their exclusion, and removing them doesn't bring it back"
    with scenarios {
  play(() => {
    Trio { ann, .. } = trio()
    for name in ["bo", "cy"] { ann.send(excluding(ann, name)) }
    turn_on([ann])
    rank(ann, ["bo"])
    expect standings(ann) == ["bo: neither", "cy: excluded"]
    ann.send(Server.rankings.remove(1, classmate_id(ann, "bo")))
    expect standings(ann) == ["bo: covered", "cy: excluded"]
  })
}

test "a ranked classmate who has left can be excluded, and that can be undone"
    with scenarios, test_tabs {
  is_undone = each(false, true)
  play(() => {
    Trio { officer, ann, bo, .. } = trio()
    rank(ann, ["bo"])
    turn_on([ann])
    bo.send(Server.entries.leave(1))
    tab = ann.open_tab("/ranking?only=excluded")
    tab.click("Exclude bo")
    expect ranked_names(ann).is_empty() and tab.texts(css(".leavers .name")) == ["bo"]
    if is_undone { tab.click("Undo exclusion of bo") }
    rejoin(officer, bo)
    expect standings(ann)[0] == if is_undone { "bo: covered" } else { "bo: excluded" }
  })
}

test "a student can't exclude themselves, or a stranger" with scenarios {
  play(() => {
    Trio { officer, ann, bo, .. } = trio()
    expect ann.send(excluding(bo, "ann")) fails e and e.message == "You can't exclude yourself."
    for id in [id_of(officer, "admin"), "nobody"] {
      expect ann.send(Server.backups.exclude(1, id)) fails e
        and e.message == "That classmate isn't in this round anymore."
    }
  })
}

test "changes from several devices add up, and leave nobody both ranked and excluded"
    with scenarios {
  play(() => {
    Trio { ann, .. } = trio()
    racing = [
      ann.new_call(excluding(ann, "bo")),
      ann.new_call(Server.rankings.add(1, classmate_id(ann, "bo"))),
      ann.new_call(Server.backups.set_on(1, true)),
    ]
    statuses = simulate(only: [], () => tasks.map_index(3, i => racing[i].send().status()))
    expect statuses == [200, 200, 200]
    expect standings(ann)
      == [if ranked_names(ann) == ["bo"] { "bo: neither" } else { "bo: excluded" }, "cy: covered"]
  })
}

// ## In later rounds

// Ann and Cy were alone in "Fall". She excluded him, and both were unpaired.
fn after_an_exclusion() -> (TestClient, TestClient, TestClient) {
  officer = signed_in("admin")
  round = open_a_round(officer)
  (ann, cy) = (entered("ann", round), entered("cy", round))
  turn_on([ann, cy])
  ann.send(excluding(ann, "cy"))
  expect result_at_closing(officer) == ["ann alone", "cy alone"]
  (officer, ann, cy)
}

test "a student doesn't get someone whom she excluded in her last round" with scenarios, test_tabs {
  play(() => {
    (officer, ann, cy) = after_an_exclusion()
    open_a_round(officer, "Spring", [ann])
    expect coverage(ann) == "Your backup is off."
    tab = ann.open_tab("/ranking?only=excluded")
    expect tab.texts(css(".leavers .name")) == ["cy"] and tab.count(css("article")) == 0
    expect tab.is_visible("Isn't in this round, and stays excluded if they join")

    rejoin(officer, cy, 2)
    turn_on([ann, cy], 2)
    tab.reload()
    expect tab.texts(css("article h3")) == ["cy"]
      and tab.texts(css(".verdict .end")) == ["Excluded"]
    expect coverage(ann) == "Your backup covers 0 classmates now."
    expect cy.open_tab("/ranking?only=excluded").is_visible("Nobody matches that.")
    expect coverage(cy) == "Your backup covers 1 classmate now."
    expect result_at_closing(officer, 2) == ["ann alone", "cy alone"]
  })
}

test "rejoining starts from the closed round's exclusions, and one that's undone by closing is gone"
    with scenarios {
  is_taken_out = each(false, true)
  play(() => {
    (officer, ann, cy) = after_an_exclusion()
    open_with_backups(officer, "Spring", [ann, cy])
    expect result_at_closing(officer, 2) == ["ann alone", "cy alone"]
    open_with_backups(officer, "Summer", [ann])
    expect result_at_closing(officer, 3) == ["ann alone"]

    open_a_round(officer, "Winter", [ann, cy])
    expect standings(ann) == ["cy: excluded"]
    undoing = Server.backups.undo_exclusion(4, id_of(officer, "cy"))
    ann.send(undoing)
    if is_taken_out {
      officer.send(Server.roster.take_out(4, id_of(officer, "ann")))
    } else {
      ann.send(Server.entries.leave(4))
    }

    rejoin(officer, ann, 4)
    expect standings(ann) == ["cy: excluded"]
    ann.send(undoing)
    rejoin(officer, ann, 4)
    expect standings(ann) == ["cy: neither"]
    turn_on([ann, cy], 4)
    expect result_at_closing(officer, 4) == ["ann + cy"]

    end_pair(officer, "ann", 4)
    open_a_round(officer, "Next", [ann])
    expect ann.send(Server.backups.mine()).excluded_leavers.is_empty()
  })
}

test "a round that a student skipped, or left before it closed, isn't her latest" with scenarios {
  did_join = each(false, true)
  play(() => {
    (officer, ann, cy) = after_an_exclusion()
    open_a_round(officer, "Spring", [cy])
    if did_join {
      rejoin(officer, ann, 2)
      ann.send(Server.backups.undo_exclusion(2, id_of(officer, "cy")))
      ann.send(Server.entries.leave(2))
    }

    close_round(officer, 2)
    open_a_round(officer, "Summer", [ann, cy])
    expect standings(ann) == ["cy: excluded"]
  })
}

test "screens say that leaving or being taken out deletes only that round's changes to exclusions"
    with scenarios, test_tabs {
  play(() => {
    (officer, ann, _) = after_an_exclusion()
    open_a_round(officer, "Spring", [ann])
    (home, office) = (ann.open_tab("/"), officer.open_tab("/rounds/2"))
    afterward = "start with any exclusions from your latest closed round."
    home.click("Leave the round")
    expect home.has_text(css("dialog"), "and so will this round's changes to your exclusions.")
    expect home.has_text(css("dialog"), afterward)
    home.click("Cancel")

    office.click("Take out ann")
    expect office.has_text(css("dialog"), "and so will this round's changes to their exclusions.")
    office.click("Take out")
    home.reload()
    expect home.has_text(css(".alert"), "that round's changes to your exclusions.")
    expect home.has_text(css(".alert"), afterward)
  })
}
