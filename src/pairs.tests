import test_tabs { css }
import server/scenarios
import ./entries
import ./helpers { Trio, after_fall, end_pair, id_of, open_a_round, roommate_of }
import ./main { play }
import ./people
import ./results

test "an officer confirms and ends a pair, and the round keeps its counts and its verdict"
    with scenarios, test_tabs {
  play(() => {
    Trio { officer, ann, bo, .. } = after_fall()
    tab = officer.open_tab("/rounds/1")
    tab.click("End pair for bo")
    expect tab.is_visible("End the pair of bo and ann?")
    expect tab.has_text(
      css("dialog"),
      "In later rounds they'll be former roommates: a backup will never pair them, so they can be paired again only if both rank each other.",
    )
    tab.click("Cancel")
    expect roommate_of(ann) == "bo"

    tab.click("End pair for bo")
    tab.click("End the pair")
    expect tab.texts(css("#paired .name")) == ["ann", "bo", "bo", "ann"]
    expect tab.texts(css("#paired tbody tr > :nth-child(5)")) == ["Ended", "Ended"]
    expect tab.is_visible("This pairing is stable.")
    expect tab.texts(css(".stats dd")) == ["3", "1", "0", "1", "0"]
    expect tab.texts(css("#unpaired .name")) == ["cy"]
    expect ann.send(Server.results.mine()) is none and bo.send(Server.results.mine()) is none
    expect officer.get("/rounds/1/roommates.csv").body.lines()[1..] == [
      `"ann","ann@example.com","ended","",""`,
      `"bo","bo@example.com","ended","",""`,
      `"cy","cy@example.com","unpaired","",""`,
    ]
  })
}

test "only an officer can end a pair, and only one that a closed round made" with scenarios {
  play(() => {
    Trio { officer, ann, cy, .. } = after_fall()
    expect ann.send(Server.pairs.end(1, id_of(officer, "ann"))) fails e and e.kind is :forbidden
    open_a_round(officer, "Late", [cy])
    for (name, number) in [("cy", 1), ("admin", 1), ("cy", 2), ("ann", 2), ("ann", 3)] {
      expect end_pair(officer, name, number) fails e
        and e.message == "That student wasn't paired in this round."
    }

    expect roommate_of(ann) == "bo"
  })
}

test "disabling doesn't end a pair, and ending it frees a student for a round that's already open"
    with scenarios {
  play(() => {
    Trio { officer, ann, .. } = after_fall()
    joining = Server.entries.join(2, open_a_round(officer, "Late").join_code)
    officer.send(Server.people.set_disabled(id_of(officer, "bo"), true))
    expect roommate_of(ann) == "bo"
    expect ann.send(joining) fails e and e.message == "You already have a roommate."
    end_pair(officer, "bo")
    ann.send(joining)
  })
}
