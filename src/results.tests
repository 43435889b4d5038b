import test_tabs { css }
import server/scenarios { becomes_true }
import ./helpers {
  Trio, close_round, edit_profile, entered, joined, open_a_round, rank, sample_profile, stable_trio,
  trio, turn_on, write_profile,
}
import ./main { play }

test "a student meets their roommate as soon as the round closes" with scenarios, test_tabs {
  play(() => {
    Trio { officer, ann, cy, .. } = stable_trio()
    var profile = sample_profile("I sing.")
    (profile.habits.sleep, profile.habits.guests) = (:high, :low)
    write_profile(cy, profile)
    tab = ann.open_tab("/")
    close_round(officer)

    expect becomes_true(15s, () => tab.is_visible("Your roommate is cy"))
    expect tab.is_visible("cy@example.com") and tab.is_visible("“I sing.”")
    expect tab.attribute("Say hello", "href") == "mailto:cy@example.com"
    expect tab.texts(css("#in-common small")) == ["Tidiness", "Noise", "Temperature", "Smoking"]
    expect tab.texts(css("#differing small"))
      == ["You: Bed by midnight. Them: Night owl.", "You: Weekend guests. Them: Rarely hosts."]
    expect cy.open_tab("/").is_visible("Your roommate is ann")
    expect joined("mal").send(Server.results.mine()) is none
  })
}

test "roommates who gave the same answers are told so, and an empty subject isn't shown"
    with scenarios, test_tabs {
  play(() => {
    Trio { officer, ann, bo, .. } = trio()
    edit_profile(bo, profile => { profile.subject = "" })
    turn_on([ann, bo])
    close_round(officer)

    hers = ann.open_tab("/")
    expect hers.texts(css("#in-common small"))
      == ["Sleep", "Tidiness", "Noise", "Guests", "Temperature", "Smoking"]
    expect hers.is_visible("You gave all the same answers.")
    expect not hers.has_text(css("main"), "Studying")
    expect bo.open_tab("/").is_visible("Studying History")
  })
}

test "an unpaired student is told so, and can try again in the next round"
    with scenarios, test_tabs {
  play(() => {
    Trio { officer, bo, .. } = stable_trio()
    close_round(officer)
    second = open_a_round(officer)
    tab = bo.open_tab("/")
    expect tab.is_visible("You weren't paired in “Fall”.")
    tab.type("Join code", second.join_code)
    tab.click("Join the round")
    expect not tab.is_visible("You weren't paired in “Fall”.")

    rank(entered("di", second), ["bo"])
    rank(bo, ["di"])
    close_round(officer, 2)
    expect becomes_true(15s, () => tab.is_visible("Your roommate is di"))
  })
}

test "a student who is still ranking as the round closes is told, and led to their result"
    with scenarios, test_tabs {
  play(() => {
    Trio { officer, ann, .. } = stable_trio()
    tab = ann.open_tab("/ranking")
    tab.set_network(:late_request(2s))
    tab.click("Remove cy")
    close_round(officer)
    expect becomes_true(15s, () => tab.has_text(css("body"), "This round has closed"))
    tab.set_network(:ok)
    expect becomes_true(15s, () => tab.is_visible("Go to the home page"))
    tab.click("Go to the home page")
    expect tab.is_visible("Your roommate is cy")
  })
}
