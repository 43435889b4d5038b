// How backups pair those whom the rankings leave over, as a round closes.
import tasks
import test_tabs { css }
import server/scenarios { TestClient, checkpoint, kill, start, wait }
import ./backups
import ./entries
import ./helpers {
  Trio, classmate_id, close_round, closing_call, coverage, edit_profile, end_pair, entered,
  excluding, no_smokers, open_a_round, published, rank, ranked_names, rejoin, result_at_closing,
  roommate_of, sample_profile, set_smoking, signed_in, standings, ticking, trio, turn_on,
  write_profile,
}
import ./main { play }
import ./rankings
import ./rounds

test "backups pair those left over, and never change a pair that the rankings make" with scenarios {
  has_di_one = each(true, false)
  play(() => {
    Trio { officer, round, ann, bo, cy } = trio(cy: :middle)
    di = entered("di", round)
    rank(ann, ["cy", "bo"])
    rank(bo, ["ann"])
    turn_on([cy])
    if has_di_one { turn_on([di]) }
    expect result_at_closing(officer).join(", ")
      == if has_di_one { "ann + bo, cy + di" } else { "ann + bo, cy alone, di alone" }
    report = officer.send(Server.rounds.one(1)).report
    expect report?.temptations == 0 and report?.backup_pairs == Int(has_di_one)
    expect report?.pairs == 1 + Int(has_di_one)
  })
}

test "habits count as they are at closing, unless the classmate is ranked"
    with scenarios, test_tabs {
  story = each("he changes", "she ranks him", "he changes after closing")
  play(() => {
    officer = signed_in("admin")
    round = open_a_round(officer)
    ann = entered("ann", round)
    turn_on([ann])
    _ = ann.send(ticking(ann, no_smokers))
    bo = entered("bo", round)
    set_smoking(bo, :low)
    turn_on([bo])
    expect coverage(ann) == "Your backup covers 1 classmate now."

    if story == "she ranks him" { rank(ann, ["bo"]) }
    if story != "he changes after closing" {
      set_smoking(bo, :high)
      expect coverage(ann) == "Your backup covers 0 classmates now."
      expect ann.send(Server.entries.progress()).round?.marked == Int(story == "she ranks him")
    }

    close_round(officer)
    set_smoking(bo, :high)
    kill()
    start([])
    is_paired = story != "he changes"
    expect published(officer).join(", ")
      == if is_paired { "ann + bo" } else { "ann alone, bo alone" }
    expect officer.send(Server.rounds.one(1)).report?.backup_pairs == Int(is_paired)
  })
}

test "a better place beats shared habits, and counts only those still in the round" with scenarios {
  has_di_left = each(false, true)
  play(() => {
    Trio { officer, round, ann, bo, cy } = trio(cy: :middle)
    di = entered("di", round)
    write_profile(bo, sample_profile("I'm bo.", :high))
    turn_on([cy])
    rank(ann, ["di", "cy"])
    rank(bo, ["cy"])
    if has_di_left { di.send(Server.entries.leave(1)) }
    expect result_at_closing(officer).join(", ")
      == if has_di_left { "ann + cy, bo alone" } else { "ann alone, bo + cy, di alone" }
  })
}

test "a ranking goes first, then shared habits, and then the lowest ids" with scenarios {
  (is_night_owl, ranks_cy, expected) = each(
    (true, false, "ann alone, bo + cy, di alone"),
    (true, true, "ann + cy, bo alone, di alone"),
    (false, false, "ann + bo, cy alone, di alone"),
  )
  play(() => {
    Trio { officer, round, ann, bo, cy } = trio(cy: :middle)
    _ = entered("di", round)
    turn_on([ann, bo, cy])
    if is_night_owl {
      edit_profile(ann, profile => { profile.habits.sleep = :high })
    }

    if ranks_cy { rank(ann, ["cy"]) }
    expect result_at_closing(officer).join(", ") == expected
  })
}

test "an exclusion keeps two apart through a rejoining, and a removal doesn't" with scenarios {
  is_excluded = each(true, false)
  play(() => {
    Trio { officer, ann, bo, .. } = trio()
    rank(ann, ["bo"])
    rank(bo, ["ann"])
    turn_on([ann, bo])
    ann.send(
      if is_excluded {
        excluding(ann, "bo")
      } else {
        Server.rankings.remove(1, classmate_id(ann, "bo"))
      }
    )
    expect ranked_names(ann).is_empty()

    bo.send(Server.entries.leave(1))
    rejoin(officer, bo)
    expect not bo.send(Server.backups.mine()).is_on
    rank(bo, ["ann"])
    for is_on in [false, true] { ann.send(Server.backups.set_on(1, is_on)) }
    expect standings(ann)[0] == if is_excluded { "bo: excluded" } else { "bo: covered" }
    expect result_at_closing(officer).join(", ")
      == if is_excluded { "ann alone, bo alone, cy alone" } else { "ann + bo, cy alone" }
  })
}

test "temptations are counted after both steps" with scenarios {
  (has_di_one, cys_ranking, expected, temptations) = each(
    (false, ["di", "ann", "bo"], "ann + bo, cy alone, di alone", 1),
    (true, ["di", "ann", "bo"], "ann + bo, cy + di", 0),
    (true, ["ann", "bo", "di"], "ann + bo, cy + di", 1),
  )
  play(() => {
    Trio { officer, round, ann, bo, cy } = trio(cy: :middle)
    di = entered("di", round)
    rank(ann, ["bo", "cy"])
    rank(bo, ["cy", "ann"])
    rank(cy, cys_ranking)
    if has_di_one { turn_on([di]) }
    expect result_at_closing(officer).join(", ") == expected
    expect officer.send(Server.rounds.one(1)).report?.temptations == temptations
  })
}

test "an exclusion that races the closing either counts or is refused" with scenarios {
  play(() => {
    Trio { officer, ann, bo, .. } = trio()
    turn_on([ann, bo])
    racing = [ann.new_call(excluding(ann, "bo")), officer.new_call(closing_call(officer))]
    statuses = simulate(only: [], () => tasks.map_index(2, i => racing[i].send().status()))
    expect statuses == [if roommate_of(ann) == "bo" { 400 } else { 200 }, 200]
  })
}

test "a pair from backups is in the spreadsheet, and is ended, like any other" with scenarios {
  play(() => {
    Trio { officer, ann, bo, .. } = trio()
    turn_on([ann, bo])
    close_round(officer)
    expect officer.get("/rounds/1/roommates.csv").body.lines()[1]
      == `"ann","ann@example.com","paired","bo","bo@example.com"`
    before = officer.send(Server.rounds.one(1))
    end_pair(officer, "bo")
    expect roommate_of(ann) is none and roommate_of(bo) is none
    expect officer.send(Server.rounds.one(1)) == before
  })
}

fn screen_at(student: TestClient, address: Str) -> Text {
  tab = student.open_tab(address)
  shown = tab.screen()
  tab.close()
  shown
}

// Ann's screens before and after closing, and then her mail.
fn all_that_ann_sees(does_bo_rank_her: Bool) -> List<Text> {
  var seen = List<Text>()
  play(() => {
    Trio { officer, ann, bo, .. } = trio()
    rank(ann, ["bo"])
    if does_bo_rank_her { rank(bo, ["ann"]) } else { turn_on([bo]) }
    (since, addresses) = (checkpoint(), ["/", "/ranking"])
    for address in addresses { seen.push(screen_at(ann, address)) }
    close_round(officer)
    expect roommate_of(ann) == "bo"
    for address in addresses { seen.push(screen_at(ann, address)) }
    wait(1m)
    for mail in since.outgoing_calls("MAIL ann@example.com") { seen.push(mail.body) }
  })

  seen
}

test "a student's screens and mail don't say which step paired them" with scenarios, test_tabs {
  seen = all_that_ann_sees(true)
  expect seen.size == 5 and seen == all_that_ann_sees(false)
}

test "roommates with nothing in common aren't told that they chose each other"
    with scenarios, test_tabs {
  play(() => {
    Trio { officer, ann, cy, .. } = trio()
    turn_on([ann, cy])
    close_round(officer)
    expect ann.open_tab("/").texts(css("#in-common p"))
      == ["None of your answers match, so there's plenty to talk about."]
  })
}
