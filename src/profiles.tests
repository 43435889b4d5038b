import test_tabs { css, open_tab }
import server/scenarios { anonymous }
import ../share/habits { Habits }
import ./helpers { join_by_form, joined, sample_profile, signed_in, write_profile }
import ./main { play }

test "a new student writes a profile, and has to answer every question" with scenarios, test_tabs {
  play(() => {
    tab = open_tab("/profile")
    join_by_form(tab, "ann")
    tab.type("About you", "I bake.")
    for answer in ["Night owl", "Mostly tidy", "Needs quiet", "Open door", "Mild room"] {
      tab.click(answer)
    }

    tab.click("Save profile")
    expect tab.count(css(".field-error")) == 1
    expect signed_in("ann").send(Server.profiles.mine()) is none

    tab.click("Never smokes")
    tab.click("Save profile")
    habits = Habits {
      sleep: :high,
      tidiness: :middle,
      noise: :low,
      guests: :high,
      warmth: :middle,
      smoking: :low,
    }

    expect signed_in("ann").send(Server.profiles.mine())
      == Profile { subject: "", about: "I bake.", habits }
    tab.click("Profile")
    expect tab.is_checked("Night owl") and tab.value("About you") == "I bake."
  })
}

test "a profile has to be short" with scenarios, test_tabs {
  play(() => {
    ann = joined("ann")
    write_profile(ann, sample_profile("I bake."))
    tab = ann.open_tab("/profile")
    tab.type("About you", "a".repeat(401))
    tab.click("Save profile")
    expect tab.is_visible("Say a little about yourself, in up to 400 characters.")
  })
}

test "a form that's out of date doesn't overwrite a profile" with scenarios {
  play(() => {
    ann = joined("ann")
    write_profile(ann, sample_profile("From my laptop."))
    late = Server.profiles.save(Edit.of(none, some(sample_profile("From my phone."))))
    expect ann.send(late) fails e and e.code == "changed_elsewhere"
    expect ann.send(Server.profiles.mine())?.about == "From my laptop."
  })
}

test "only students have profiles" with scenarios {
  play(() => {
    saving = Server.profiles.save(Edit.of(none, some(sample_profile("Hello."))))
    expect signed_in("admin").send(saving) fails e and e.kind is :forbidden
    expect anonymous().send(saving) fails e and e.kind is :signed_out
  })
}
