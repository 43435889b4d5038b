import test_tabs { css }
import server/scenarios { day, move_clock }
import ./helpers { due_in_march, joined, open_a_round, signed_in }
import ./main { play }

test "an officer opens a round, but not for a date that has passed" with scenarios, test_tabs {
  play(() => {
    tab = signed_in("admin").open_tab("/")
    tab.type("Name", "Fall")
    tab.type("Rankings are due", "2027-02-27")
    tab.click("Open round")
    expect tab.is_visible("That date has already passed.")
    tab.type("Rankings are due", "2027-03-01")
    tab.click("Open round")
    expect tab.address() == "/rounds/1" and tab.is_visible("Rankings are due today.")

    tab.click("Edit")
    tab.type("Rankings are due", "2027-03-20")
    tab.click("Save")
    tab.click("Rounds")
    expect tab.has_text(css(".round"), "Rankings are due on Mar 20, 2027.")
    expect not tab.is_visible("Open round")
  })
}

test "an officer copies the join code, and replaces it" with scenarios, test_tabs {
  play(() => {
    officer = signed_in("admin")
    first_code = open_a_round(officer).join_code
    tab = officer.open_tab("/rounds/1")
    tab.click("Copy")
    expect tab.copied() == first_code
    tab.click("Replace")
    tab.click("Replace it")
    second_code = officer.send(Server.rounds.one(1)).join_code
    expect second_code != first_code and tab.is_visible(second_code)
  })
}

test "a round that's overdue stays open, and can still be renamed" with scenarios, test_tabs {
  play(() => {
    _ = signed_in("admin").send(Server.rounds.open(due_in_march(2)))
    move_clock(day * 3)
    officer = signed_in("admin")
    renamed = Details { ..due_in_march(2), title: "Spring" }
    expect officer.send(Server.rounds.update(1, Edit.of(due_in_march(2), renamed))) == renamed
    tab = officer.open_tab("/rounds/1")
    expect tab.is_visible("Rankings were due on Mar 2, 2027, but the round is still open.")
  })
}

test "only officers run rounds, and one at a time" with scenarios {
  play(() => {
    (officer, ann) = (signed_in("admin"), joined("ann"))
    expect open_a_round(ann) fails e and e.kind is :forbidden
    open_a_round(officer)
    expect open_a_round(officer) fails e and e.message.contains("already open")
    expect ann.send(Server.rounds.one(1)) fails e and e.kind is :forbidden
    expect officer.send(Server.rounds.one(2)) fails e and e.message == "There's no such round."
  })
}

test "a day is past only once it has ended everywhere" {
  due = due_in_march(1).due
  check_not_past(due, due.start_of_day() + 35h)
  expect check_not_past(due, due.start_of_day() + 36h) fails _
}
