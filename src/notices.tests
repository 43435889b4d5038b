import tasks
import test_tabs { css }
import server/scenarios { TestClient, checkpoint, kill, start }
import ./entries
import ./helpers {
  Trio, after_fall, close_round, end_pair, entered, id_of, joined, mail_counts, open_a_round, rank,
  rejoin, roommate_of, signed_in, trio,
}
import ./main { play }
import ./pairs
import ./people
import ./roster
import ./rounds

// The heading of each notice on a student's home page.
fn notices_of(student: TestClient) -> List<Text> {
  tab = student.open_tab("/")
  headings = tab.texts(css("main > .alert strong"))
  tab.close()
  headings
}

const ended_in_fall = "The housing office ended your pairing in “Fall”."

test "a pair that's ended twice gets one mail each, and a notice in place of the roommate"
    with scenarios, test_tabs {
  play(() => {
    Trio { officer, ann, bo, cy, .. } = after_fall()
    scenarios.wait(1m)
    since = checkpoint()
    end_pair(officer, "ann")
    end_pair(officer, each("ann", "bo"))
    expect mail_counts(since, ["ann", "bo", "cy"]) == [1, 1, 0]

    // It names no roommate, so it's the same for both.
    bodies = since.outgoing_calls("MAIL").map(sent => sent.body)
    expect bodies[0] == bodies[1] and bodies[0].contains("ended your pairing")

    tab = ann.open_tab("/")
    expect tab.has_text(css(".alert"), "you may join another round")
    expect not tab.received_text().contains("bo@example.com")
    expect notices_of(ann) == [ended_in_fall] and notices_of(bo) == [ended_in_fall]
    expect notices_of(cy) == ["You weren't paired in “Fall”."]
  })
}

test "one of an ended pair gets a new roommate, and the other keeps the notice, through a restart"
    with scenarios, test_tabs {
  play(() => {
    Trio { officer, ann, bo, cy, .. } = after_fall()
    end_pair(officer, "ann")
    open_a_round(officer, "Late", [copy ann, copy cy])
    rank(ann, ["cy"])
    rank(cy, ["ann"])
    close_round(officer, 2)
    joining = Server.entries.join(3, open_a_round(officer, "Last").join_code)
    if each(false, true) {
      kill()
      start([])
    }

    expect roommate_of(ann) == "cy" and notices_of(ann).is_empty()
    expect ann.send(joining) fails e and e.message == "You already have a roommate."
    expect notices_of(bo) == [ended_in_fall]
  })
}

test "an old screen doesn't end a pair that was made again, or send any mail" with scenarios {
  play(() => {
    Trio { officer, ann, bo, .. } = after_fall()
    end_pair(officer, "ann")
    open_a_round(officer, "Late", [copy ann, copy bo])
    rank(ann, ["bo"])
    rank(bo, ["ann"])
    close_round(officer, 2)
    scenarios.wait(1m)
    since = checkpoint()
    end_pair(officer, "ann")
    expect mail_counts(since, ["ann", "bo"]) == [0, 0]
    expect roommate_of(ann) == "bo" and roommate_of(bo) == "ann"
    expect ann.send(Server.notices.mine()) is none
  })
}

test "an ended pair's notice outlasts a wrong code, and doesn't come back on leaving"
    with scenarios, test_tabs {
  play(() => {
    Trio { officer, ann, .. } = after_fall()
    end_pair(officer, "ann")
    late = open_a_round(officer, "Late")
    expect ann.send(Server.entries.join(2, "wrong")) fails e and e.kind is :invalid
    expect notices_of(ann) == [ended_in_fall]
    ann.send(Server.entries.join(2, late.join_code))
    expect notices_of(ann).is_empty()
    ann.send(Server.entries.leave(2))
    expect notices_of(ann).is_empty() and roommate_of(ann) is none
  })
}

test "two officers end a pair as one of its students joins a round" with scenarios {
  play(() => {
    Trio { officer, ann, .. } = after_fall()
    since = checkpoint()
    racing = [
      ann.new_call(Server.entries.join(2, open_a_round(officer, "Late").join_code)),
      officer.new_call(Server.pairs.end(1, id_of(officer, "ann"))),
      officer.new_call(Server.pairs.end(1, id_of(officer, "bo"))),
    ]
    statuses = simulate(only: [], () => tasks.map_index(3, i => racing[i].send().status()))
    notice = ann.send(Server.notices.mine())
    expect statuses == [if notice is none { 200 } else { 400 }, 200, 200]
    expect mail_counts(since, ["ann", "bo"], words: "ended your pairing") == [1, 1]
  })
}

test "a pair ends for both or neither, even if the server crashes or its disk fails"
    with scenarios {
  set_time_limit(5m)
  play(() => {
    Trio { officer, ann, bo, .. } = after_fall()
    ending = Server.pairs.end(1, id_of(officer, "ann"))
    _ = simulate(() => officer.post_call(ending))
    is_ended = roommate_of(ann) is none
    for student in [ann, bo] {
      expect (roommate_of(student) is none) == is_ended
      expect (student.send(Server.notices.mine()) is not none) == is_ended
    }
  })
}

// ## Being taken out

test "a student who is taken out twice gets one mail, and just that notice until they join again"
    with scenarios, test_tabs {
  play(() => {
    Trio { officer, cy, .. } = after_fall()
    di = entered("di", open_a_round(officer, "Late", [copy cy]))
    scenarios.wait(1m)
    since = checkpoint()
    for _ in 0..2 {
      officer.send(Server.roster.take_out(2, id_of(officer, "cy")))
    }

    di.send(Server.entries.leave(2))
    expect mail_counts(since, ["cy"], words: "taken you out") == [1]

    taken_out = "The housing office took you out of “Late”."
    expect notices_of(cy) == [taken_out] and notices_of(di).is_empty()
    expect cy.open_tab("/").has_text(css(".alert"), "Your ranking was deleted.")
    close_round(officer, 2)
    expect notices_of(cy) == [taken_out] and mail_counts(since, ["cy", "di"]) == [1, 0]
    expect officer.send(Server.rounds.one(2)).report?.unpaired == 0

    open_a_round(officer, "Last", [copy cy])
    expect notices_of(cy).is_empty()
  })
}

test "a student who is taken out may rejoin, and is told if it happens again" with scenarios {
  play(() => {
    Trio { officer, cy, .. } = trio()
    (since, taking_out) = (checkpoint(), Server.roster.take_out(1, id_of(officer, "cy")))
    officer.send(taking_out)
    rejoin(officer, cy)
    expect cy.send(Server.notices.mine()) is none
    officer.send(taking_out)
    expect cy.send(Server.notices.mine()) == MyNotice.taken_out("Fall")
    expect mail_counts(since, ["ann", "cy"]) == [0, 2]
  })
}

test "there's no mail or notice for someone who left, was disabled or promoted, or never joined"
    with scenarios {
  play(() => {
    Trio { officer, ann, .. } = trio()
    _ = joined("di")
    (since, names) = (checkpoint(), ["ann", "bo", "cy", "di"])
    ann.send(Server.entries.leave(1))
    for is_disabled in [true, false] {
      officer.send(Server.people.set_disabled(id_of(officer, "bo"), is_disabled))
    }

    officer.send(Server.people.set_role(id_of(officer, "cy"), :officer))
    officer.send(Server.roster.take_out(1, "nobody"))
    for name in names {
      officer.send(Server.roster.take_out(1, id_of(officer, name)))
      expect signed_in(name).send(Server.notices.mine()) is none
    }

    expect mail_counts(since, names) == [0, 0, 0, 0]
  })
}
