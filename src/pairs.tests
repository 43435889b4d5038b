import test_tabs { css }
import server/scenarios { TestClient }
import ./closing { close_round }
import ./main { play }
import ./people { id_of }
import ./rankings { Trio, rank, trio }
import ./rounds { Details, Summary, due_in_march }
import ./entries
import ./results

// "Fall" has closed. Ann and Bo are roommates, and Cy is unpaired.
pub fn after_fall() -> Trio {
  class = trio()
  rank(class.ann, ["bo"])
  rank(class.bo, ["ann"])
  close_round(class.officer)
  class
}

pub fn end_pair(officer: TestClient, name: Str, number: Int = 1) {
  officer.send(Server.pairs.end(number, id_of(officer, name)))
}

// Opens a round, which these students join.
pub fn open_with(officer: TestClient, title: rounds.Title, students: [TestClient]) -> Summary {
  number = officer.send(Server.rounds.open(Details { ..due_in_march(15), title }))
  round = officer.send(Server.rounds.one(number))
  for student in students { student.send(Server.entries.join(number, round.join_code)) }
  round
}

pub fn roommate_of(student: TestClient) -> Text? {
  student.send(Server.results.mine())?.roommate?.name
}

test "an officer confirms and ends a pair, and the round keeps its counts and its verdict"
    with scenarios, test_tabs {
  play(() => {
    Trio { officer, ann, bo, .. } = after_fall()
    tab = officer.open_tab("/rounds/1")
    tab.click("End pair for bo")
    expect tab.is_visible("End the pair of bo and ann?")
    tab.click("Cancel")
    expect roommate_of(ann) == "bo"

    tab.click("End pair for bo")
    tab.click("End the pair")
    expect tab.texts(css("#paired .name")) == ["ann", "bo", "bo", "ann"]
    expect tab.texts(css("#paired tbody tr > :nth-child(5)")) == ["Ended", "Ended"]
    expect tab.is_visible("This pairing is stable.")
    expect tab.texts(css(".stats dd")) == ["3", "1", "0", "1", "0"]
    expect tab.texts(css("#unpaired .name")) == ["cy"]
    expect ann.send(Server.results.mine()) is none and bo.send(Server.results.mine()) is none
    expect officer.get("/rounds/1/roommates.csv").body.lines()[1..] == [
      `"ann","ann@example.com","ended","",""`,
      `"bo","bo@example.com","ended","",""`,
      `"cy","cy@example.com","unpaired","",""`,
    ]
  })
}

test "only an officer can end a pair, and only one that a closed round made" with scenarios {
  play(() => {
    Trio { officer, ann, cy, .. } = after_fall()
    expect ann.send(Server.pairs.end(1, id_of(officer, "ann"))) fails e and e.kind is :forbidden
    _ = open_with(officer, "Late", [cy])
    for (name, number) in [("cy", 1), ("admin", 1), ("cy", 2), ("ann", 2), ("ann", 3)] {
      expect end_pair(officer, name, number) fails e
        and e.message == "That student wasn't paired in this round."
    }

    expect roommate_of(ann) == "bo"
  })
}

test "disabling doesn't end a pair, and ending it frees a student for a round that's already open"
    with scenarios {
  play(() => {
    Trio { officer, ann, .. } = after_fall()
    joining = Server.entries.join(2, open_with(officer, "Late", []).join_code)
    officer.send(Server.people.set_disabled(id_of(officer, "bo"), true))
    expect roommate_of(ann) == "bo"
    expect ann.send(joining) fails e and e.message == "You already have a roommate."
    end_pair(officer, "bo")
    ann.send(joining)
  })
}
