import tasks
import test_tabs { css }
import server/scenarios
import ./entries
import ./helpers {
  Trio, classmate_id, entered, id_of, joined, open_a_round, rank, ranked_names, sample_profile,
  signed_in, trio, turn_on, write_profile,
}
import ./main { play }
import ./people

test "an officer sees who has ranked, reads a profile, and takes someone out"
    with scenarios, test_tabs {
  play(() => {
    Trio { officer, ann, bo, .. } = trio()
    rank(ann, ["cy", "bo"])
    rank(bo, ["ann"])
    tab = officer.open_tab("/rounds/1")
    expect tab.texts(css(".stats dt"))
      == ["Students", "Have ranked someone", "Haven't yet", "Backups on"]
    expect tab.texts(css(".stats dd")) == ["3", "2", "1", "0"]
    expect tab.texts(css("tbody .name")) == ["ann", "bo", "cy"]
    expect tab.texts(css("tbody tr > :nth-child(3)")) == ["2", "1", "None yet"]

    tab.click("cy's profile")
    expect tab.is_visible("I'm cy.") and tab.is_visible("Night owl")
    tab.click("Done")
    tab.click("Take out cy")
    tab.click("Take out")
    expect tab.texts(css(".stats dd")) == ["2", "2", "0", "0"]
      and ranked_names(ann) == ["cy (left)", "bo"]

    // If Ann's count went down, the officer would learn that she had ranked Cy.
    expect tab.texts(css("tbody tr > :nth-child(3)")) == ["2", "1"]
  })
}

test "an officer sees whose backup is on, isn't warned of them, and is told how many pairs they made"
    with scenarios, test_tabs {
  play(() => {
    Trio { officer, round, ann, bo, cy } = trio(cy: :middle)
    di = entered("di", round)
    _ = entered("ed", round)
    rank(ann, ["cy", "bo"])
    rank(bo, ["ann"])
    turn_on([ann, cy, di])
    tab = officer.open_tab("/rounds/1")
    expect tab.texts(css(".stats dd")) == ["5", "2", "3", "3"]
    expect tab.texts(css("tbody tr > :nth-child(4)")) == ["On", "Off", "On", "On", "Off"]
    expect tab.count(css("tbody .warning")) == 1

    tab.click("Close the round")
    expect tab.has_text(css("dialog"), "1 student hasn't ranked anyone or turned on a backup")
    tab.click("Close and pair")
    expect tab.is_visible("This pairing is stable.")
    expect tab.texts(css(".stats dd")) == ["5", "2", "1", "1", "0"]
    expect not tab.has_text(css("#paired"), "Backup")
  })
}

test "a student who is disabled, or becomes an officer, is taken out of the round" with scenarios {
  play(() => {
    Trio { officer, ann, bo, .. } = trio()
    ann_id = classmate_id(bo, "ann")
    officer.send(Server.people.set_disabled(classmate_id(ann, "bo"), true))
    officer.send(Server.people.set_role(classmate_id(ann, "cy"), :officer))
    officer.send(Server.people.set_role(ann_id, :student))
    expect officer.send(Server.roster.students(1)).map(row => row.name) == ["ann"]
  })
}

test "joining at the same moment doesn't keep such a student in the round" with scenarios {
  is_promoted = each(true, false)
  play(() => {
    (officer, ann) = (signed_in("admin"), joined("ann"))
    write_profile(ann, sample_profile("I bake."))
    ann_id = id_of(officer, "ann")
    racing = [
      ann.new_call(Server.entries.join(1, open_a_round(officer).join_code)),
      officer.new_call(
        if is_promoted {
          Server.people.set_role(ann_id, :officer)
        } else {
          Server.people.set_disabled(ann_id, true)
        }
      ),
    ]

    statuses = simulate(only: [], () => tasks.map_index(2, i => racing[i].send().status()))
    expect statuses[1] == 200
    expect statuses[0] == 200 or statuses[0] == if is_promoted { 403 } else { 401 }
    expect officer.send(Server.roster.students(1)).is_empty()
  })
}

test "a student can't read the roster, or take a classmate out" with scenarios {
  play(() => {
    Trio { ann, .. } = trio()
    expect ann.send(Server.roster.students(1)) fails e and e.kind is :forbidden
    expect ann.send(Server.roster.take_out(1, classmate_id(ann, "bo"))) fails e
      and e.kind is :forbidden
  })
}
