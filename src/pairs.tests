import test_tabs { BrowserTab, css }
import server/scenarios { TestClient, becomes_true, kill, start }
import ./backups
import ./entries
import ./helpers {
  Trio, after_fall, choose, close_round, coverage, end_pair, entered, id_of, open_a_round,
  open_with_backups, rank, rejoin, result_at_closing, roommate_of, signed_in, standings, trio,
  turn_on,
}
import ./main { play }
import ./people
import ./results
import ./rounds

test "an officer confirms and ends a pair, and the round keeps its counts and its verdict"
    with scenarios, test_tabs {
  play(() => {
    Trio { officer, ann, bo, .. } = after_fall()
    tab = officer.open_tab("/rounds/1")
    tab.click("End pair for bo")
    expect tab.is_visible("End the pair of bo and ann?")
    expect tab.has_text(
      css("dialog"),
      "In later rounds they'll be former roommates: a backup will never pair them, so they can be paired again only if both rank each other.",
    )
    tab.click("Cancel")
    expect roommate_of(ann) == "bo"

    tab.click("End pair for bo")
    tab.click("End the pair")
    expect tab.texts(css("#paired .name")) == ["ann", "bo", "bo", "ann"]
    expect tab.texts(css("#paired tbody tr > :nth-child(5)")) == ["Ended", "Ended"]
    expect tab.is_visible("This pairing is stable.")
    expect tab.texts(css(".stats dd")) == ["3", "1", "0", "1", "0"]
    expect tab.texts(css("#unpaired .name")) == ["cy"]
    expect ann.send(Server.results.mine()) is none and bo.send(Server.results.mine()) is none
    expect officer.get("/rounds/1/roommates.csv").body.lines()[1..] == [
      `"ann","ann@example.com","ended","",""`,
      `"bo","bo@example.com","ended","",""`,
      `"cy","cy@example.com","unpaired","",""`,
    ]
  })
}

test "only an officer can end a pair, and only one that a closed round made" with scenarios {
  play(() => {
    Trio { officer, ann, cy, .. } = after_fall()
    expect ann.send(Server.pairs.end(1, id_of(officer, "ann"))) fails e and e.kind is :forbidden
    open_a_round(officer, "Late", [cy])
    for (name, number) in [("cy", 1), ("admin", 1), ("cy", 2), ("ann", 2), ("ann", 3)] {
      expect end_pair(officer, name, number) fails e
        and e.message == "That student wasn't paired in this round."
    }

    expect roommate_of(ann) == "bo"
  })
}

test "disabling doesn't end a pair, and ending it frees a student for a round that's already open"
    with scenarios {
  play(() => {
    Trio { officer, ann, .. } = after_fall()
    joining = Server.entries.join(2, open_a_round(officer, "Late").join_code)
    officer.send(Server.people.set_disabled(id_of(officer, "bo"), true))
    expect roommate_of(ann) == "bo"
    expect ann.send(joining) fails e and e.message == "You already have a roommate."
    end_pair(officer, "bo")
    ann.send(joining)
  })
}

// ## Dropouts

// The question that the People screen asks, and what it says under that. It's left unanswered.
fn question_before(officer: TestClient, name: Str, item: Str) -> Text {
  tab = officer.open_tab("/people")
  choose(tab, name, item)
  asked = tab.texts(css("dialog[open]")).join("")
  tab.close()
  asked
}

// Each row of a closed round's table, as "student + roommate". A star stands for "Disabled".
fn marked_rows(tab: BrowserTab) -> List<Text> {
  [students, roommates] = [1, 3].map(column => {
    cell = "#paired tbody tr > :nth-child({column})"
    (names, texts) = (tab.texts(css("{cell} .name")), tab.texts(css(cell)))
    List.filled_by(names.size, at => {
      if texts[at].ends_with("Disabled") { Text("{names[at]}*") } else { copy names[at] }
    })
  }) else panic("there are two columns")

  List.filled_by(students.size, at => Text("{students[at]} + {roommates[at]}"))
}

const ann_is_stuck =
  "Their roommate from “Fall”, ann, can't join another round until the pair is ended there."

test "the office is told that a dropout's roommate is stuck until their pair is ended"
    with scenarios, test_tabs {
  play(() => {
    Trio { officer, ann, .. } = after_fall()
    joining = Server.entries.join(2, open_a_round(officer, "Spring").join_code)
    asked = question_before(officer, "cy", "Disable")
    expect asked.contains("Disable cy?") and not asked.contains("roommate")

    (office, fall) = (officer.open_tab("/people"), officer.open_tab("/rounds/1"))
    sheet = copy officer.get("/rounds/1/roommates.csv").body
    expect marked_rows(fall) == ["ann + bo", "bo + ann"]
    choose(office, "bo", "Disable")
    expect office.is_visible("Disable bo?") and office.has_text(css("dialog"), ann_is_stuck)
    office.click("Go ahead")
    expect becomes_true(5s, () => marked_rows(fall) == ["ann + bo*", "bo* + ann"])
    expect officer.get("/rounds/1/roommates.csv").body == sheet
    expect ann.send(joining) fails e and e.message == "You already have a roommate."

    fall.click("End pair for bo")
    fall.click("End the pair")
    ann.send(joining)
    asked_later = question_before(officer, "ann", "Disable")
    expect asked_later.contains("Disable ann?") and not asked_later.contains("roommate")
  })
}

type History = never_joined | unpaired | paired | ended | paired_again

// What Bo is shown of his own result says whom the office has to be told about.
test "every question that would remove a student names the roommate that they have now"
    with scenarios, test_tabs {
  set_time_limit(2m)
  history = each(History.all)
  (item, is_disabled) =
    each(("Disable", false), ("Make officer", false), ("Make admin", false), ("Make officer", true))
  play(() => {
    Trio { officer, round, ann, bo, cy } = trio(cy: :middle)
    _ = entered("di", round)
    if history is :never_joined { bo.send(Server.entries.leave(1)) }
    if history is :paired | :ended | :paired_again { turn_on([ann, bo]) }
    close_round(officer)
    if history is :ended | :paired_again { end_pair(officer, "bo") }
    if history is :paired_again {
      open_with_backups(officer, "Spring", [bo, cy])
      close_round(officer, 2)
    }

    shown = bo.send(Server.results.mine())
    expect (shown?.roommate is not none) == (history is :paired | :paired_again)
    officer.send(Server.people.set_disabled(id_of(officer, "bo"), is_disabled))
    asked = question_before(officer, "bo", item)
    if shown is some(mine) and mine.roommate is some(roommate) {
      expect asked.contains(
        "“{mine.round_title}”, {roommate.name}, can't join another round until the pair is ended there."
      )
    } else {
      expect not asked.contains("roommate") and asked.is_empty() == is_disabled
    }
  })
}

test "a closed round's table marks just those who are disabled now, on both sides"
    with scenarios, test_tabs {
  set_time_limit(2m)
  is_ended = each(false, true)
  are_disabled = [each(false, true), each(false, true), each(false, true), each(false, true)]
  play(() => {
    Trio { officer, round, ann, bo, cy } = trio(cy: :middle)
    di = entered("di", round)
    turn_on([ann, bo, cy, di])
    expect result_at_closing(officer) == ["ann + bo", "cy + di"]
    if is_ended { end_pair(officer, "ann") }
    var shown = List<Text>()
    for at, name in ["ann", "bo", "cy", "di"] {
      for is_disabled in [true, are_disabled[at]] {
        officer.send(Server.people.set_disabled(id_of(officer, name), is_disabled))
      }

      shown.push(if are_disabled[at] { "{name}*" } else { name })
    }

    expect marked_rows(officer.open_tab("/rounds/1"))
      == [(0, 1), (1, 0), (2, 3), (3, 2)].map(((one, other)) => "{shown[one]} + {shown[other]}")
  })
}

// ## Former roommates

// Backups paired Ann and Bo in "Fall", and an officer ended their pair. Cy and Di were unpaired.
fn after_an_ended_pair() -> Trio {
  class = trio(cy: :middle)
  _ = entered("di", class.round)
  turn_on([class.ann, class.bo])
  expect result_at_closing(class.officer) == ["ann + bo", "cy alone", "di alone"]
  end_pair(class.officer, "ann")
  class
}

// The names on the cards that say "Former roommate".
fn labeled_cards(student: TestClient) -> List<Text> {
  tab = student.open_tab("/ranking")
  labeled = tab.texts(css("article h3")).filter(name => {
    tab.type("Search", "I'm {name}.")
    tab.is_visible("Former roommate")
  })

  tab.close()
  labeled
}

// A closed round's pairs, pairs from backups, unpaired students and temptations.
fn counts(officer: TestClient, number: Int) -> (Int, Int, Int, Int) {
  report = officer.send(Server.rounds.one(number)).report else panic("the round has closed")
  (report.pairs, report.backup_pairs, report.unpaired, report.temptations)
}

test "former roommates who are alone in a round cover nobody, and are unpaired"
    with scenarios, test_tabs {
  play(() => {
    Trio { officer, ann, bo, .. } = after_an_ended_pair()
    open_with_backups(officer, "Spring", [ann, bo])
    for student in [ann, bo] {
      expect coverage(student) == "Your backup covers 0 classmates now."
    }

    expect labeled_cards(ann) == ["bo"] and labeled_cards(bo) == ["ann"]
    expect result_at_closing(officer, 2) == ["ann alone", "bo alone"]
      and counts(officer, 2) == (0, 0, 2, 0)
    expect officer.open_tab("/rounds/2").is_visible("This pairing is stable.")
  })
}

test "former roommates each get someone else, in every later round" with scenarios, test_tabs {
  play(() => {
    Trio { officer, ann, bo, cy, .. } = after_an_ended_pair()
    di = signed_in("di")
    open_with_backups(officer, "Spring", [ann, bo, cy, di])
    expect coverage(ann) == "Your backup covers 2 classmates now."
    expect coverage(cy) == "Your backup covers 3 classmates now."
    expect labeled_cards(ann) == ["bo"] and labeled_cards(cy).is_empty()
    expect result_at_closing(officer, 2) == ["ann + cy", "bo + di"]
    expect counts(officer, 2) == (2, 2, 0, 0)

    for name in ["cy", "bo"] { end_pair(officer, name, 2) }
    kill()
    start([])
    open_with_backups(officer, "Summer", [ann, bo, cy, di])
    expect labeled_cards(ann) == ["bo", "cy"]
    expect ann.open_tab("/ranking?only=covered").texts(css("article h3")) == ["di"]
    expect result_at_closing(officer, 3) == ["ann + di", "bo + cy"]
    expect counts(officer, 1) == (1, 1, 2, 0) and counts(officer, 2) == (2, 2, 0, 0)
  })
}

test "a backup still covers someone else who ranks its student" with scenarios {
  play(() => {
    Trio { officer, ann, bo, cy, .. } = after_an_ended_pair()
    di = signed_in("di")
    open_with_backups(officer, "Spring", [ann, bo, cy, di])
    rank(cy, ["bo"])
    expect result_at_closing(officer, 2) == ["ann + di", "bo + cy"]
  })
}

test "former roommates are paired again only if both rank each other" with scenarios {
  (does_ann_rank, does_bo_rank) = each((true, false), (false, true), (true, true))
  play(() => {
    Trio { officer, ann, bo, .. } = after_an_ended_pair()
    open_with_backups(officer, "Spring", [ann, bo])
    if does_ann_rank { rank(ann, ["bo"]) }
    if does_bo_rank { rank(bo, ["ann"]) }
    close_round(officer, 2)
    expect counts(officer, 2)
      == if does_ann_rank and does_bo_rank { (1, 0, 0, 0) } else { (0, 0, 2, 0) }
  })
}

test "it isn't an exclusion, and outlasts rejoining and undoing one" with scenarios, test_tabs {
  play(() => {
    Trio { officer, ann, bo, .. } = after_an_ended_pair()
    open_with_backups(officer, "Spring", [ann, bo])
    ann.send(Server.entries.leave(2))
    expect bo.send(Server.backups.mine()).excluded_leavers.is_empty()
    rejoin(officer, ann, 2)
    turn_on([ann], 2)
    tab = ann.open_tab("/ranking?only=excluded")
    expect tab.is_visible("Nobody matches that.")

    tab.type("Show", "")
    tab.click("Exclude bo")
    expect tab.texts(css(".verdict .end")) == ["Excluded"] and tab.is_visible("Former roommate")
    tab.click("Undo exclusion of bo")
    expect tab.is_visible("Former roommate")
    expect coverage(ann) == "Your backup covers 0 classmates now."
    expect result_at_closing(officer, 2) == ["ann alone", "bo alone"]
  })
}

test "a card says so with the backup off, and beside a rank" with scenarios, test_tabs {
  play(() => {
    Trio { officer, ann, bo, .. } = after_an_ended_pair()
    open_a_round(officer, "Spring", [ann, bo])
    tab = ann.open_tab("/ranking")
    tab.click("Add bo")
    expect tab.is_visible("Your #1") and tab.is_visible("Former roommate")
    expect tab.is_visible("You can be paired again only if you both rank each other.")
  })
}

test "two who were only unpaired together aren't former roommates" with scenarios, test_tabs {
  play(() => {
    Trio { officer, round, ann, bo, .. } = trio(cy: :middle)
    _ = entered("di", round)
    expect result_at_closing(officer) == ["ann alone", "bo alone", "cy alone", "di alone"]
    open_with_backups(officer, "Spring", [ann, bo])
    expect standings(ann) == ["bo: covered"] and standings(bo) == ["ann: covered"]
    expect labeled_cards(ann).is_empty() and labeled_cards(bo).is_empty()
    expect result_at_closing(officer, 2) == ["ann + bo"]
  })
}
