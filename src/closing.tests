import tasks
import test_tabs { css }
import server/scenarios { TestClient, kill, start }
import ../share/ticks { Answers, Ticks, all_ticked }
import ./backups
import ./classmates
import ./entries
import ./helpers {
  Trio, classmate_id, close_round, closing_call, due_in_march, entered, excluding, open_a_round,
  published, rank, ranked_names, signed_in, stable_trio, ticking, trio, turn_on,
}
import ./main { play }
import ./rankings
import ./roster
import ./rounds

// Each likes the next one best, so whoever is left out tempts one of the other two.
fn unstable_trio() -> Trio {
  class = trio()
  rank(class.ann, ["bo", "cy"])
  rank(class.bo, ["cy", "ann"])
  rank(class.cy, ["ann", "bo"])
  class
}

fn temptations(officer: TestClient) -> Size? {
  officer.send(Server.rounds.one(1)).report?.temptations
}

test "the stable pairing is published, and lasts through a restart" with scenarios {
  play(() => {
    Trio { officer, .. } = stable_trio()
    close_round(officer)
    kill()
    start([])
    expect published(officer) == ["ann + cy", "bo alone"] and temptations(officer) == 0
  })
}

// Greed would put Ann with Bo, though she and Cy would both rather be together.
test "the stable pairing is published, even where the greedy one differs" with scenarios {
  play(() => {
    Trio { officer, round, ann, bo, cy } = trio()
    _ = (entered("di", round), entered("ed", round))
    rank(ann, ["cy", "bo"])
    rank(bo, ["ann"])
    rank(cy, ["di", "ed", "ann"])
    close_round(officer)
    expect published(officer) == ["ann + cy", "bo alone", "di alone", "ed alone"]
    expect temptations(officer) == 0
  })
}

test "with no stable pairing, the officer is told how many temptations remain" with scenarios {
  play(() => {
    Trio { officer, .. } = unstable_trio()
    close_round(officer)
    expect published(officer).count(line => line.ends_with("alone")) == 1
    expect temptations(officer) == 1
  })
}

test "nobody is paired with someone who didn't list them, or who has left" with scenarios {
  play(() => {
    Trio { officer, ann, bo, cy, .. } = stable_trio()
    bo.send(Server.rankings.remove(1, classmate_id(bo, "ann")))
    cy.send(Server.entries.leave(1))
    expect ranked_names(ann) == ["cy (left)", "bo"]
    close_round(officer)
    expect published(officer) == ["ann alone", "bo alone"] and temptations(officer) == 0
  })
}

test "only an officer who has seen the current turnout can close a round" with scenarios {
  play(() => {
    Trio { officer, ann, .. } = trio()
    closing = closing_call(officer)
    expect ann.send(closing) fails e and e.kind is :forbidden
    rank(ann, ["bo"])
    expect officer.send(closing) fails e and e.message.contains("since you looked")
  })
}

test "closing is refused if the number of backups has changed, but not for ticks or exclusions"
    with scenarios {
  play(() => {
    Trio { officer, ann, .. } = trio()
    first_look = closing_call(officer)
    turn_on([ann])
    expect officer.send(first_look) fails e and e.message.contains("since you looked")

    second_look = closing_call(officer)
    no_owls = Ticks { ..all_ticked, sleep: Answers { low: true, middle: true, high: false } }
    _ = ann.send(ticking(ann, no_owls))
    ann.send(excluding(ann, "bo"))
    too_late = [
      ann.new_call(Server.backups.set_on(1, false)),
      ann.new_call(ticking(ann, all_ticked)),
      ann.new_call(excluding(ann, "cy")),
      ann.new_call(Server.backups.undo_exclusion(1, classmate_id(ann, "bo"))),
    ]

    officer.send(second_look)
    for call in too_late { expect call.send().contains("This round has closed") }
  })
}

test "nothing in a closed round can change, even once the next is open" with scenarios {
  play(() => {
    Trio { officer, bo, .. } = stable_trio()
    (ann_id, code) = (classmate_id(bo, "ann"), officer.send(Server.rounds.one(1)).join_code)
    close_round(officer)
    bo.send(Server.entries.join(2, open_a_round(officer).join_code))
    replies = [
      bo.post_call(Server.rankings.add(1, ann_id)),
      bo.post_call(Server.rankings.move(1, ann_id, none)),
      bo.post_call(Server.rankings.remove(1, ann_id)),
      bo.post_call(Server.entries.leave(1)),
      bo.post_call(Server.entries.join(1, code)),
      officer.post_call(Server.roster.take_out(1, ann_id)),
      officer.post_call(Server.rounds.update(1, calls.Edit.of(due_in_march(15), due_in_march(20)))),
      officer.post_call(Server.rounds.replace_code(1)),
      officer.post_call(closing_call(officer)),
    ]

    for reply in replies { expect reply.contains("This round has closed") }
  })
}

test "a later round takes the unpaired and latecomers, but nobody who has a roommate"
    with scenarios {
  play(() => {
    Trio { officer, ann, bo, .. } = stable_trio()
    close_round(officer)
    second = open_a_round(officer)
    joining = Server.entries.join(2, second.join_code)
    expect ann.send(joining) fails e and e.message == "You already have a roommate."
    expect ann.send(Server.classmates.browse("", none, 1)) fails e and e.kind is :forbidden
    bo.send(joining)
    rank(entered("di", second), ["bo"])
    rank(bo, ["di"])
    close_round(officer, 2)
    expect published(officer, 2) == ["bo + di"]
    expect published(officer, 1) == ["ann + cy", "bo alone"]
  })
}

test "a change that races two officers' closing either counts or is refused" with scenarios {
  play(() => {
    Trio { officer, ann, .. } = stable_trio()
    closing = officer.new_call(closing_call(officer))
    racing = [
      ann.new_call(Server.rankings.remove(1, classmate_id(ann, "cy"))),
      copy closing,
      closing,
    ]
    worked = simulate(only: [], () => tasks.map_index(3, i => racing[i].send().status() == 200))
    expect worked[1] != worked[2]
    expect published(officer)[0] == if worked[0] { "ann + bo" } else { "ann + cy" }
  })
}

test "a round closes once and whole, even if the server crashes or its disk fails" with scenarios {
  set_time_limit(5m)
  play(() => {
    Trio { officer, .. } = stable_trio()
    (same_call, closing) = (officer.with_header("idempotency-key", "close"), closing_call(officer))
    _ = simulate(() => same_call.post_call(closing))
    same_call.send(closing)
    expect published(officer) == ["ann + cy", "bo alone"]
  })
}

// ## Through the page

test "an officer is warned, closes the round, and reads the stable result"
    with scenarios, test_tabs {
  play(() => {
    Trio { officer, round, .. } = stable_trio()
    _ = entered("di", round)
    tab = officer.open_tab("/rounds/1")
    tab.click("Close the round")
    expect tab.has_text(
      css("dialog"),
      "1 student hasn't ranked anyone or turned on a backup, and will be unpaired.",
    )
    tab.click("Close and pair")
    expect tab.is_visible("This pairing is stable.")
    expect tab.texts(css(".stats dt"))
      == ["Students", "Pairs", "Pairs from backups", "Unpaired", "Temptations"]
    expect tab.texts(css(".stats dd")) == ["4", "1", "0", "2", "0"]
    expect tab.texts(css("#unpaired .name")) == ["bo", "di"]
    expect tab.texts(css("#paired .name")) == ["ann", "cy", "cy", "ann"]
    expect tab.texts(css("#paired tbody tr > :nth-child(4)"))
      == ["cy@example.com", "ann@example.com"]

    tab.click("Rounds")
    expect tab.texts(css(".round > *")) == ["Fall", "Stable", "1 pair, 2 unpaired"]
    expect tab.is_visible("Open another round")
  })
}

test "the page says plainly that no stable pairing exists" with scenarios, test_tabs {
  play(() => {
    // A second ring of three leaves a second temptation.
    Trio { officer, round, .. } = unstable_trio()
    (di, ed, flo, _) =
      (entered("di", round), entered("ed", round), entered("flo", round), entered("gus", round))
    rank(di, ["ed", "flo"])
    rank(ed, ["flo", "di"])
    rank(flo, ["di", "ed"])
    close_round(officer)

    tab = officer.open_tab("/rounds")
    expect tab.texts(css(".round > *")) == ["Fall", "No stable pairing", "2 pairs, 3 unpaired"]
    tab.click("Fall")
    expect tab.is_visible("No stable pairing exists for these rankings.")
    expect tab.has_text(css(".alert"), "2 temptations remain.")
    expect tab.texts(css(".stats dd")) == ["7", "2", "0", "3", "2"]
  })
}

test "a round that nobody joined can be closed" with scenarios, test_tabs {
  play(() => {
    officer = signed_in("admin")
    close_round(officer, open_a_round(officer).number)
    tab = officer.open_tab("/rounds/1")
    expect tab.texts(css(".stats dd")) == ["0", "0", "0", "0", "0"]
      and tab.is_visible("Nobody was paired.")
  })
}
