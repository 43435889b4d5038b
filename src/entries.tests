import test_tabs { css }
import server/scenarios
import ./helpers { entered, joined, open_a_round, sample_profile, signed_in, write_profile }
import ./main { play }
import ./rounds

test "a student is led from their profile into the round, and can leave it"
    with scenarios, test_tabs {
  play(() => {
    ann = joined("ann")
    tab = ann.open_tab("/")
    expect tab.texts(css("[aria-current=step] h2")) == ["Say how you live"]
    expect tab.has_text(css("main"), "No round is open right now.")

    round = open_a_round(signed_in("admin"))
    _ = (entered("bo", round), entered("cy", round), joined("di"))
    write_profile(ann, sample_profile("I bake."))
    tab.reload()
    tab.type("Join code", "AAAA-AAAA")
    tab.click("Join the round")
    expect tab.is_visible("That isn't this round's code. Check it with the housing office.")
    tab.type("Join code", round.join_code.lower_ascii())
    tab.click("Join the round")
    expect tab.is_visible("You're in “Fall” with 2 classmates so far.")

    tab.click("Leave the round")
    tab.click("Leave")
    expect tab.texts(css("[aria-current=step] h2")) == ["Join your class"]
  })
}

test "joining takes a student, a profile and the current code" with scenarios {
  play(() => {
    (officer, ann) = (signed_in("admin"), joined("ann"))
    joining = Server.entries.join(1, open_a_round(officer).join_code)
    expect officer.send(joining) fails e and e.kind is :forbidden
    expect ann.send(joining) fails e and e.message.starts_with("Write your profile first")
    write_profile(ann, sample_profile("I bake."))
    officer.send(Server.rounds.replace_code(1))
    expect ann.send(joining) fails e and e.message.starts_with("That isn't this round's code.")
    expect ann.send(Server.entries.leave(1)) fails e and e.message == "You aren't in this round."
  })
}

test "a student's page is never sent the join code" with scenarios, test_tabs {
  play(() => {
    round = open_a_round(signed_in("admin"))
    received = joined("mal").open_tab("/").received_text()
    expect received.contains("Fall") and not received.contains(round.join_code)
  })
}
