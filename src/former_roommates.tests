// What an ended pair means for its two students in later rounds.
import test_tabs { css }
import server/scenarios { TestClient, kill, start }
import ./backups
import ./entries
import ./helpers {
  Trio, close_round, coverage, end_pair, entered, excluding, id_of, open_a_round, open_with_backups,
  rank, rejoin, result_at_closing, signed_in, standings, trio, turn_on,
}
import ./main { play }
import ./rounds

// Backups paired Ann and Bo in "Fall", and an officer ended their pair. Cy and Di were unpaired.
fn after_an_ended_pair() -> Trio {
  class = trio(cy: :middle)
  _ = entered("di", class.round)
  turn_on([class.ann, class.bo])
  expect result_at_closing(class.officer) == ["ann + bo", "cy alone", "di alone"]
  end_pair(class.officer, "ann")
  class
}

// The names on the cards that say "Former roommate".
fn labeled_cards(student: TestClient) -> List<Text> {
  tab = student.open_tab("/ranking")
  labeled = tab.texts(css("article h3")).filter(name => {
    tab.type("Search", "I'm {name}.")
    tab.is_visible("Former roommate")
  })

  tab.close()
  labeled
}

// A closed round's pairs, pairs from backups, unpaired students and temptations.
fn counts(officer: TestClient, number: Int) -> (Int, Int, Int, Int) {
  report = officer.send(Server.rounds.one(number)).report else panic("the round has closed")
  (report.pairs, report.backup_pairs, report.unpaired, report.temptations)
}

test "former roommates who are alone in a round cover nobody, and are unpaired"
    with scenarios, test_tabs {
  play(() => {
    Trio { officer, ann, bo, .. } = after_an_ended_pair()
    open_with_backups(officer, "Spring", [ann, bo])
    for student in [ann, bo] {
      expect coverage(student) == "Your backup covers 0 classmates now."
    }

    expect labeled_cards(ann) == ["bo"] and labeled_cards(bo) == ["ann"]
    expect result_at_closing(officer, 2) == ["ann alone", "bo alone"]
      and counts(officer, 2) == (0, 0, 2, 0)
    expect officer.open_tab("/rounds/2").is_visible("This pairing is stable.")
  })
}

test "former roommates each get someone else, in every later round" with scenarios, test_tabs {
  play(() => {
    Trio { officer, ann, bo, cy, .. } = after_an_ended_pair()
    di = signed_in("di")
    open_with_backups(officer, "Spring", [ann, bo, cy, di])
    expect coverage(ann) == "Your backup covers 2 classmates now."
    expect coverage(cy) == "Your backup covers 3 classmates now."
    expect labeled_cards(ann) == ["bo"] and labeled_cards(cy).is_empty()
    expect result_at_closing(officer, 2) == ["ann + cy", "bo + di"]
    expect counts(officer, 2) == (2, 2, 0, 0)

    for name in ["cy", "bo"] { end_pair(officer, name, 2) }
    kill()
    start([])
    open_with_backups(officer, "Summer", [ann, bo, cy, di])
    expect labeled_cards(ann) == ["bo", "cy"]
    expect ann.open_tab("/ranking?only=covered").texts(css("article h3")) == ["di"]
    expect result_at_closing(officer, 3) == ["ann + di", "bo + cy"]
    expect counts(officer, 1) == (1, 1, 2, 0) and counts(officer, 2) == (2, 2, 0, 0)
  })
}

test "a backup still covers someone else who ranks its student" with scenarios {
  play(() => {
    Trio { officer, ann, bo, cy, .. } = after_an_ended_pair()
    di = signed_in("di")
    open_with_backups(officer, "Spring", [ann, bo, cy, di])
    rank(cy, ["bo"])
    expect result_at_closing(officer, 2) == ["ann + di", "bo + cy"]
  })
}

test "former roommates are paired again only if both rank each other" with scenarios {
  (does_ann_rank, does_bo_rank) = each((true, false), (false, true), (true, true))
  play(() => {
    Trio { officer, ann, bo, .. } = after_an_ended_pair()
    open_with_backups(officer, "Spring", [ann, bo])
    if does_ann_rank { rank(ann, ["bo"]) }
    if does_bo_rank { rank(bo, ["ann"]) }
    close_round(officer, 2)
    expect counts(officer, 2)
      == if does_ann_rank and does_bo_rank { (1, 0, 0, 0) } else { (0, 0, 2, 0) }
  })
}

test "it isn't an exclusion, and outlasts rejoining and undoing one" with scenarios, test_tabs {
  play(() => {
    Trio { officer, ann, bo, .. } = after_an_ended_pair()
    open_with_backups(officer, "Spring", [ann, bo])
    ann.send(Server.entries.leave(2))
    expect bo.send(Server.backups.mine()).excluded_leavers.is_empty()
    rejoin(officer, ann, 2)
    turn_on([ann], 2)
    tab = ann.open_tab("/ranking?only=excluded")
    expect tab.is_visible("Nobody matches that.")

    tab.type("Show", "")
    tab.click("Exclude bo")
    expect tab.texts(css(".verdict .end")) == ["Excluded"] and tab.is_visible("Former roommate")
    tab.click("Undo exclusion of bo")
    expect tab.is_visible("Former roommate")
    expect coverage(ann) == "Your backup covers 0 classmates now."
    expect result_at_closing(officer, 2) == ["ann alone", "bo alone"]
  })
}

test "a card says so with the backup off, and beside a rank" with scenarios, test_tabs {
  play(() => {
    Trio { officer, ann, bo, .. } = after_an_ended_pair()
    open_a_round(officer, "Spring", [ann, bo])
    tab = ann.open_tab("/ranking")
    tab.click("Add bo")
    expect tab.is_visible("Your #1") and tab.is_visible("Former roommate")
    expect tab.is_visible("You can be paired again only if you both rank each other.")
  })
}

test "two who were only unpaired together aren't former roommates" with scenarios, test_tabs {
  play(() => {
    Trio { officer, round, ann, bo, .. } = trio(cy: :middle)
    _ = entered("di", round)
    expect result_at_closing(officer) == ["ann alone", "bo alone", "cy alone", "di alone"]
    open_with_backups(officer, "Spring", [ann, bo])
    expect standings(ann) == ["bo: covered"] and standings(bo) == ["ann: covered"]
    expect labeled_cards(ann).is_empty() and labeled_cards(bo).is_empty()
    expect result_at_closing(officer, 2) == ["ann + bo"]
  })
}

// In "Fall", Ann excluded Cy, and backups paired her with Bo until an officer ended that. All three
// are now in "Spring", with their backups on.
fn after_an_exclusion_and_an_ended_pair() -> Trio {
  class = trio(cy: :middle)
  class.ann.send(excluding(class.ann, "cy"))
  turn_on([class.ann, class.bo])
  expect result_at_closing(class.officer) == ["ann + bo", "cy alone"]
  end_pair(class.officer, "ann")
  open_with_backups(class.officer, "Spring", [class.ann, class.bo, class.cy])
  class
}

test "a backup covers neither a former roommate nor someone who is still excluded"
    with scenarios, test_tabs {
  play(() => {
    Trio { officer, ann, bo, cy, .. } = after_an_exclusion_and_an_ended_pair()
    expect labeled_cards(ann) == ["bo"]
    tab = ann.open_tab("/ranking?only=excluded")
    expect tab.texts(css("article h3")) == ["cy"]
      and tab.texts(css(".verdict .end")) == ["Excluded"]
    expect coverage(ann) == "Your backup covers 0 classmates now."
    expect coverage(bo) == "Your backup covers 1 classmate now."
    expect coverage(cy) == "Your backup covers 2 classmates now."
    expect result_at_closing(officer, 2) == ["ann alone", "bo + cy"]
    expect counts(officer, 2) == (1, 1, 1, 0)
  })
}

test "once an exclusion of someone who isn't in the round is undone, it can't be made again"
    with scenarios {
  play(() => {
    Trio { officer, ann, .. } = after_an_exclusion_and_an_ended_pair()
    close_round(officer, 2)
    open_a_round(officer, "Summer", [ann])
    excluding_cy = Server.backups.exclude(3, id_of(officer, "cy"))
    expect ann.send(Server.backups.mine()).excluded_leavers.map(it => it.name) == ["cy"]
    ann.send(Server.backups.undo_exclusion(3, id_of(officer, "cy")))
    expect ann.send(excluding_cy) fails e
      and e.message == "That classmate isn't in this round anymore."
  })
}
