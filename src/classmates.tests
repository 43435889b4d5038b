import test_tabs { css }
import server/scenarios { wait }
import ../share/habits { Habits }
import ./helpers { Trio, entered, open_a_round, sample_profile, signed_in, trio, write_profile }
import ./main { play }

test "classmates are shown with what they share, the most alike first" with scenarios, test_tabs {
  play(() => {
    Trio { round, ann, .. } = trio()
    habits = Habits {
      sleep: :high,
      tidiness: :middle,
      noise: :low,
      guests: :high,
      warmth: :middle,
      smoking: :low,
    }

    di = entered("di", round)
    write_profile(di, Profile { subject: "Geology", about: "I climb.", habits })

    tab = ann.open_tab("/ranking")
    expect tab.texts(css("article h3")) == ["bo", "di", "cy"] and tab.is_visible("3 classmates")
    expect tab.texts(css(".verdict small"))
      == [6, 2, 0].map(count => "{count} of 6 habits in common")

    tab.type("Habit in common", "tidiness")
    expect tab.texts(css("article h3")) == ["bo", "di"]
    tab.type("Search", "geo")
    wait(1s)
    expect tab.texts(css("article .badge"))
      == ["Night owl", "Mostly tidy", "Needs quiet", "Open door", "Mild room", "Never smokes"]
    expect tab.texts(css("article .badge.primary")) == ["Mostly tidy", "Mild room"]
    tab.type("Habit in common", "sleep")
    expect tab.is_visible("Nobody matches that.")
  })
}

test "a search ignores case, accents and the spaces around it" with scenarios {
  play(() => {
    Trio { ann, bo, .. } = trio()
    write_profile(bo, sample_profile("I run a Café."))
    for search in ["cafe", "CAFÉ", "cafe\u{301}", " café ", "café\u{3000}", "\u{a0}café"] {
      found = ann.send(Server.classmates.browse(search, none, 1))
      expect found.classmates.map(classmate => classmate.name) == ["bo"]
    }
  })
}

test "a search that looks blank doesn't say that the round is empty" with scenarios, test_tabs {
  play(() => {
    tab = trio().ann.open_tab("/ranking")
    tab.type("Search", each("\u{3000}", "\u{200b}"))
    wait(1s)
    expect not tab.has_text(css("main"), "You're the first one here.")
  })
}

test "a large class comes in pages, which leave nobody out" with scenarios, test_tabs {
  set_time_limit(2m)
  play(() => {
    round = open_a_round(signed_in("admin"))
    ann = entered("ann", round)
    first_tab = ann.open_tab("/ranking")
    expect first_tab.has_text(css("main"), "You're the first one here.")
    first_tab.close()

    for number in 10..36 { _ = entered("s{number}", round) }
    tab = ann.open_tab("/ranking")
    expect tab.texts(css("article h3")) == List.filled_by(24, i => "s{i + 10}")
    tab.click("Page 2")
    expect tab.texts(css("article h3")) == ["s34", "s35"] and tab.is_visible("26 classmates")
    expect ann.send(Server.classmates.browse("", none, Int.max_value())).page == 2
  })
}
