import tasks
import test_tabs { css }
import server/scenarios { TestClient, checkpoint, kill, start, wait }
import ../share/habits { Level }
import ./entries
import ./helpers {
  Trio, classmate_id, close_round, edit_profile, keeping, mail_counts, rank, ranked_names, rejoin,
  roommate_of, set_smoking, trio,
}
import ./main { play }
import ./rankings

// Ann has ranked Bo, who never smokes.
fn with_bo_ranked() -> Trio {
  class = trio()
  set_smoking(class.bo, :low)
  rank(class.ann, ["bo"])
  class
}

// What a student's home page says of their marks, and then each change that their ranking shows.
fn shown_to(student: TestClient) -> List<Text> {
  tab = student.open_tab("/")
  counted = tab.texts(css(".steps .alert"))
  tab.click("Rank your classmates")
  changes = tab.texts(css(".ranking .change"))
  tab.close()
  counted + changes
}

const one_mark = "1 classmate on your ranking has changed their habits."

test "a mark compares with when each student added the classmate, and sends no mail"
    with scenarios, test_tabs {
  play(() => {
    Trio { ann, bo, cy, .. } = with_bo_ranked()
    since = checkpoint()
    set_smoking(bo, :high)
    rank(cy, ["bo"])
    expect shown_to(ann) == [one_mark, "Was “Never smokes”, now “Smokes daily”"]
    expect shown_to(cy).is_empty()

    set_smoking(bo, :low)
    expect shown_to(cy) == [one_mark, "Was “Smokes daily”, now “Never smokes”"]
    expect shown_to(ann).is_empty()
    expect mail_counts(since, ["ann", "bo", "cy"]) == [0, 0, 0]
  })
}

test "each habit that differs is shown, each classmate counts once, and nothing else counts"
    with scenarios, test_tabs {
  play(() => {
    Trio { ann, bo, cy, .. } = with_bo_ranked()
    rank(ann, ["cy"])
    edit_profile(cy, profile => { (profile.subject, profile.about) = ("Law", "I sing.") })
    set_smoking(ann, :high)
    expect shown_to(ann).is_empty()

    edit_profile(bo, profile => {
      (profile.habits.noise, profile.habits.warmth) = (:high, :low)
    })

    set_smoking(cy, :middle)
    expect shown_to(ann) == [
      "2 classmates on your ranking have changed their habits.",
      "Was “Some noise is fine”, now “Music on”",
      "Was “Mild room”, now “Cool room”",
      "Was “Smokes daily”, now “Smokes socially”",
    ]
  })
}

test "someone who has left shows only that, until they rejoin" with scenarios, test_tabs {
  play(() => {
    Trio { officer, ann, bo, .. } = trio()
    edit_profile(bo, profile => { profile.habits.sleep = :low })
    rank(ann, ["bo"])
    bo.send(Server.entries.leave(1))
    edit_profile(bo, profile => { profile.habits.sleep = :high })
    expect ann.open_tab("/ranking").texts(css(".ranking .badge")) == ["Has left"]
    expect shown_to(ann).is_empty() and ann.send(Server.rankings.mine()).classmates[0].mark is none

    rejoin(officer, bo)
    expect shown_to(ann) == [one_mark, "Was “Early to bed”, now “Night owl”"]
  })
}

test "a mark outlasts a move, a second add and a restart, but not a removal"
    with scenarios, test_tabs {
  play(() => {
    Trio { ann, bo, .. } = with_bo_ranked()
    set_smoking(bo, :high)
    rank(ann, ["cy", "bo"])
    ann.send(Server.rankings.move(1, classmate_id(ann, "bo"), none))
    ann.send(Server.rankings.remove(1, classmate_id(ann, "cy")))
    kill()
    start([])
    expect shown_to(ann) == [one_mark, "Was “Never smokes”, now “Smokes daily”"]

    ann.send(Server.rankings.remove(1, classmate_id(ann, "bo")))
    rank(ann, ["bo"])
    expect shown_to(ann).is_empty()
  })
}

// ## Keeping

test "keeping clears a mark, and later changes are compared with what was kept"
    with scenarios, test_tabs {
  play(() => {
    Trio { ann, bo, .. } = with_bo_ranked()
    set_smoking(bo, :middle)
    ann.open_tab("/ranking").click("Keep bo")
    expect shown_to(ann).is_empty()
    set_smoking(bo, :low)
    expect shown_to(ann) == [one_mark, "Was “Smokes socially”, now “Never smokes”"]
  })
}

test "a change just before Keep arrives stays marked, and doesn't affect the pairing"
    with scenarios, test_tabs {
  play(() => {
    Trio { officer, ann, bo, .. } = with_bo_ranked()
    rank(bo, ["ann"])
    set_smoking(bo, :middle)
    tab = ann.open_tab("/ranking")
    expect tab.texts(css(".change")) == ["Was “Never smokes”, now “Smokes socially”"]
    tab.set_network(:late_request(5s))
    tab.click("Keep bo")
    set_smoking(bo, :high)
    expect ann.send(Server.rankings.mine()).classmates[0].mark?.accepted.smoking == Level.low
    wait(30s)
    expect tab.texts(css(".change")) == ["Was “Smokes socially”, now “Smokes daily”"]
    close_round(officer)
    expect roommate_of(ann) == "bo"
  })
}

test "keeping on one device doesn't bring back someone who is removed on another" with scenarios {
  play(() => {
    Trio { ann, bo, .. } = with_bo_ranked()
    set_smoking(bo, :high)
    keep = keeping(ann)
    racing = [ann.new_call(keep), ann.new_call(Server.rankings.remove(1, classmate_id(ann, "bo")))]
    _ = simulate(only: [], () => tasks.map_index(2, i => racing[i].send().status()))
    expect ann.send(keep) fails e and e.message.contains("changed somewhere else")
    expect ranked_names(ann).is_empty()
  })
}
