import tasks
import test_tabs { css }
import server/scenarios { anonymous, kill, start, wait }
import ./classmates
import ./entries
import ./helpers { Trio, classmate_id, close_round, joined, rank, ranked_names, rejoin, trio }
import ./main { play }
import ./results

test "a ranking is added to, reordered and cut, and lasts through a crash" with scenarios {
  play(() => {
    Trio { ann, bo, .. } = trio()
    rank(ann, ["bo", "cy", "bo"])
    moving = Server.rankings.move(1, classmate_id(ann, "cy"), classmate_id(ann, "bo"))
    ann.send(moving)
    kill()
    start([])
    expect ranked_names(ann) == ["cy", "bo"] and ranked_names(bo).is_empty()

    // A move from a screen that's behind mustn't bring back someone who was taken off.
    ann.send(Server.rankings.remove(1, classmate_id(ann, "cy")))
    expect ann.send(moving) fails e and e.message.contains("changed somewhere else")
    expect ranked_names(ann) == ["bo"]
  })
}

test "changes from two devices at once are both kept" with scenarios {
  play(() => {
    Trio { ann, .. } = trio()
    names = ["bo", "cy"]
    _ = simulate(only: [], () => tasks.map_index(2, i => rank(ann, [names[i]])))
    expect ranked_names(ann).sorted() == ["bo", "cy"]
  })
}

test "only those in the round can browse, rank or be ranked" with scenarios {
  play(() => {
    Trio { officer, ann, bo, .. } = trio()
    adding_ann = Server.rankings.add(1, classmate_id(bo, "ann"))
    for outsider in [joined("mal"), copy officer] {
      expect outsider.send(Server.classmates.browse("", none, 1)) fails e and e.kind is :forbidden
      expect outsider.send(adding_ann) fails e and e.kind is :forbidden
    }

    expect anonymous().send(adding_ann) fails e and e.kind is :signed_out
    expect ann.send(adding_ann) fails e and e.message == "You can't rank yourself."
    expect ann.send(Server.rankings.add(1, "nobody")) fails e
      and e.message.contains("isn't in this round")
  })
}

test "someone who leaves loses their ranking, but not their place in the others'" with scenarios {
  play(() => {
    Trio { officer, ann, bo, .. } = trio()
    rank(ann, ["bo", "cy"])
    rank(bo, ["ann"])
    bo.send(Server.entries.leave(1))
    expect ranked_names(ann) == ["bo (left)", "cy"]
      and ann.send(Server.entries.progress()).round?.ranked == 1
    rejoin(officer, bo)
    expect ranked_names(ann) == ["bo", "cy"] and ranked_names(bo).is_empty()
  })
}

// ## Through the page

test "a student builds a ranking, reorders it, and takes someone off" with scenarios, test_tabs {
  play(() => {
    Trio { ann, .. } = trio()
    tab = ann.open_tab("/")
    tab.click("Rank your classmates")
    tab.click("Add bo")
    tab.click("Add cy")
    tab.press_in("Move cy", "enter")
    tab.press("arrowup")
    tab.press("enter")
    expect tab.texts(css(".ranking .name")) == ["cy", "bo"] and ranked_names(ann) == ["cy", "bo"]
    expect tab.texts(css(".ranking .place")) == ["1", "2"]
    expect tab.texts(css(".verdict strong")) == ["Your #2", "Your #1"]

    tab.click("Remove cy")
    tab.click("Home")
    expect tab.has_text(css("main"), "You've ranked 1 of 2.") and ranked_names(ann) == ["bo"]
  })
}

test "a student can take off a classmate who has left, and isn't paired with them if they return"
    with scenarios, test_tabs {
  play(() => {
    Trio { officer, ann, bo, .. } = trio()
    rank(ann, ["bo"])
    bo.send(Server.entries.leave(1))

    tab = ann.open_tab("/ranking")
    expect not tab.has_text(
      css("aside"),
      "With an empty ranking and no backup, you won't be paired.",
    )
    expect tab.texts(css(".ranking .badge")) == ["Has left"]
    tab.click("Remove bo")
    expect tab.has_text(css("aside"), "With an empty ranking and no backup, you won't be paired.")

    rejoin(officer, bo)
    rank(bo, ["ann"])
    close_round(officer)
    expect ann.send(Server.results.mine()) is some(hers) and hers.roommate is none
  })
}

test "a classmate is added once, whatever the network does" with scenarios, test_tabs {
  play(() => {
    Trio { ann, .. } = trio()
    tab = ann.open_tab("/ranking")
    tab.set_network(each(:lost_request(1), :lost_reply(1), :repeat(5s)))
    tab.click("Add bo")
    wait(45s)
    expect ranked_names(ann) == ["bo"] and tab.texts(css(".ranking .name")) == ["bo"]
  })
}

test "a move shows at once, and goes back if it can't be saved" with scenarios, test_tabs {
  play(() => {
    Trio { ann, .. } = trio()
    rank(ann, ["bo", "cy"])
    tab = ann.open_tab("/ranking")
    tab.set_network(:offline)
    tab.press_in("Move cy", "enter")
    tab.press("arrowup")
    tab.press("enter")
    expect tab.texts(css(".ranking .name")) == ["cy", "bo"]
    wait(1m)
    expect tab.texts(css(".ranking .name")) == ["bo", "cy"]
  })
}
