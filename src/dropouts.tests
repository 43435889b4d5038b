// What the office is told of a student who has a roommate, before and after disabling them.
import test_tabs { BrowserTab, css }
import server/scenarios { TestClient, becomes_true }
import ./entries
import ./helpers {
  Trio, after_fall, choose, close_round, end_pair, entered, id_of, open_a_round, open_with_backups,
  result_at_closing, trio, turn_on,
}
import ./main { play }
import ./people
import ./results

// The question that the People screen asks, and what it says under that. It's left unanswered.
fn question_before(officer: TestClient, name: Str, item: Str) -> Text {
  tab = officer.open_tab("/people")
  choose(tab, name, item)
  asked = tab.texts(css("dialog[open]")).join("")
  tab.close()
  asked
}

// Each row of a closed round's table, as "student + roommate". A star stands for "Disabled".
fn marked_rows(tab: BrowserTab) -> List<Text> {
  [students, roommates] = [1, 3].map(column => {
    cell = "#paired tbody tr > :nth-child({column})"
    (names, texts) = (tab.texts(css("{cell} .name")), tab.texts(css(cell)))
    List.filled_by(names.size, at => {
      if texts[at].ends_with("Disabled") { Text("{names[at]}*") } else { copy names[at] }
    })
  }) else panic("there are two columns")

  List.filled_by(students.size, at => Text("{students[at]} + {roommates[at]}"))
}

const ann_is_stuck =
  "Their roommate from “Fall”, ann, can't join another round until the pair is ended there."

test "the office is told that a dropout's roommate is stuck until their pair is ended"
    with scenarios, test_tabs {
  play(() => {
    Trio { officer, ann, .. } = after_fall()
    joining = Server.entries.join(2, open_a_round(officer, "Spring").join_code)
    asked = question_before(officer, "cy", "Disable")
    expect asked.contains("Disable cy?") and not asked.contains("roommate")

    (office, fall) = (officer.open_tab("/people"), officer.open_tab("/rounds/1"))
    sheet = copy officer.get("/rounds/1/roommates.csv").body
    expect marked_rows(fall) == ["ann + bo", "bo + ann"]
    choose(office, "bo", "Disable")
    expect office.is_visible("Disable bo?") and office.has_text(css("dialog"), ann_is_stuck)
    office.click("Go ahead")
    expect becomes_true(5s, () => marked_rows(fall) == ["ann + bo*", "bo* + ann"])
    expect officer.get("/rounds/1/roommates.csv").body == sheet
    expect ann.send(joining) fails e and e.message == "You already have a roommate."

    fall.click("End pair for bo")
    fall.click("End the pair")
    ann.send(joining)
    asked_later = question_before(officer, "ann", "Disable")
    expect asked_later.contains("Disable ann?") and not asked_later.contains("roommate")
  })
}

type History = never_joined | unpaired | paired | ended | paired_again

// What Bo is shown of his own result says whom the office has to be told about.
test "every question that would remove a student names the roommate that they have now"
    with scenarios, test_tabs {
  set_time_limit(2m)
  history = each(History.all)
  (item, is_disabled) =
    each(("Disable", false), ("Make officer", false), ("Make admin", false), ("Make officer", true))
  play(() => {
    Trio { officer, round, ann, bo, cy } = trio(cy: :middle)
    _ = entered("di", round)
    if history is :never_joined { bo.send(Server.entries.leave(1)) }
    if history is :paired | :ended | :paired_again { turn_on([ann, bo]) }
    close_round(officer)
    if history is :ended | :paired_again { end_pair(officer, "bo") }
    if history is :paired_again {
      open_with_backups(officer, "Spring", [bo, cy])
      close_round(officer, 2)
    }

    shown = bo.send(Server.results.mine())
    expect (shown?.roommate is not none) == (history is :paired | :paired_again)
    officer.send(Server.people.set_disabled(id_of(officer, "bo"), is_disabled))
    asked = question_before(officer, "bo", item)
    if shown is some(mine) and mine.roommate is some(roommate) {
      expect asked.contains(
        "“{mine.round_title}”, {roommate.name}, can't join another round until the pair is ended there."
      )
    } else {
      expect not asked.contains("roommate") and asked.is_empty() == is_disabled
    }
  })
}

test "a closed round's table marks just those who are disabled now, on both sides"
    with scenarios, test_tabs {
  set_time_limit(2m)
  is_ended = each(false, true)
  are_disabled = [each(false, true), each(false, true), each(false, true), each(false, true)]
  play(() => {
    Trio { officer, round, ann, bo, cy } = trio(cy: :middle)
    di = entered("di", round)
    turn_on([ann, bo, cy, di])
    expect result_at_closing(officer) == ["ann + bo", "cy + di"]
    if is_ended { end_pair(officer, "ann") }
    var shown = List<Text>()
    for at, name in ["ann", "bo", "cy", "di"] {
      for is_disabled in [true, are_disabled[at]] {
        officer.send(Server.people.set_disabled(id_of(officer, name), is_disabled))
      }

      shown.push(if are_disabled[at] { "{name}*" } else { name })
    }

    expect marked_rows(officer.open_tab("/rounds/1"))
      == [(0, 1), (1, 0), (2, 3), (3, 2)].map(((one, other)) => "{shown[one]} + {shown[other]}")
  })
}
