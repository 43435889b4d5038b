import calls { Edit }
import server/access_test { Customer }
import server/scenarios { Reply, TestClient, anonymous }
import server/two_worlds
import ./backups
import ./classmates { Standing }
import ./entries
import ./helpers {
  Trio, classmate_id, close_round, end_pair, enter, entered, excluding, id_of, invited, joined,
  joined_as, keeping, no_smokers, open_a_round, open_with_backups, rank, sample_profile,
  set_smoking, signed_in, ticking, trio, turn_on, write_profile,
}
import ./main { play }
import ./people
import ./rankings
import ./roster
import ./rounds

// This fails if a user can see or change what's another's, or use what's only for staff. It finds
// each export by itself, and lets off only what's listed here as shared.
test "each route keeps users apart" with scenarios {
  set_time_limit(5m)
  access_test.run(play_in_a_round, set_up_users, [
    :shared("/_calls/account/join"),
    :shared("/_calls/reset/*"),
    // Classmates are meant to count, see, rank and exclude each other.
    :shared_reply("POST /_calls/entries/progress"),
    :shared_reply("POST /_calls/classmates/browse"),
    :shared_input("POST /_calls/rankings/add", "classmate"),
    :shared_input("POST /_calls/backups/exclude", "classmate"),
  ])
}

// The test above lets a `:shared` route send anything. Each test below plays a scene twice,
// changing only a secret, and fails if any route then sends an outsider something different.
test "only staff can tell what a member's email address is" with scenarios {
  set_time_limit(5m)
  two_worlds.run(play, worlds => {
    (admin, bo) = (signed_in("admin"), invited("bo"))
    _ = worlds.secretly_either(
      owner: admin,
      outsiders: [bo, anonymous()],
      () => admin.post_call(Server.people.invite("Ann", "ann@example.com", :student)),
      () => admin.post_call(Server.people.invite("Ann", "amy@example.com", :student)),
    )
  })
}

test "nobody can tell whether or where Ann ranked them" with scenarios {
  set_time_limit(5m)
  two_worlds.run(play, worlds => {
    Trio { officer, round, ann, bo, cy } = trio()
    _ = entered("di", round)
    use_rare_routes(officer)
    _ = worlds.secretly_either(
      owner: ann,
      outsiders: [copy bo, copy cy, copy officer, anonymous()],
      () => ranked(ann, ["bo", "cy"]),
      () => ranked(ann, ["di", "bo"]),
    )
  })
}

test "nobody can tell whether Ann has a mark on Bo, or has kept him" with scenarios {
  set_time_limit(5m)
  two_worlds.run(play, worlds => {
    Trio { officer, ann, bo, cy, .. } = trio()
    for student in [copy ann, copy cy] { rank(student, ["bo"]) }
    set_smoking(bo, :high)
    use_rare_routes(officer)
    _ = worlds.secretly(
      owner: ann,
      outsiders: [copy bo, copy cy, copy officer, anonymous()],
      () => { ann.post_call(keeping(ann)) },
    )
  })
}

// Nobody lists Ann, so the result is the same either way, and closing may not tell either.
test "nobody can tell what Ann has ticked, or whom she has excluded" with scenarios {
  set_time_limit(5m)
  two_worlds.run(play, worlds => {
    Trio { officer, ann, bo, .. } = trio()
    turn_on([ann])
    use_rare_routes(officer)
    _ = worlds.secretly(owner: ann, outsiders: [copy bo, copy officer, anonymous()], () => {
      ann.send(excluding(ann, "bo"))
      ann.post_call(ticking(ann, no_smokers))
    })
  })
}

test "nobody can tell that Ann has brought an exclusion into the next round" with scenarios {
  set_time_limit(5m)
  two_worlds.run(play, worlds => {
    Trio { officer, ann, bo, cy, .. } = trio()
    use_rare_routes(officer)
    outsiders: List<TestClient> = [copy bo, copy cy, copy officer, anonymous()]
    _ = worlds.secretly(owner: ann, outsiders: outsiders, () => {
      ann.post_call(excluding(ann, "bo"))
    })

    close_round(officer)
    open_with_backups(officer, "Spring", [ann, bo, cy])
    for student in [ann, bo] { _ = student.send(Server.backups.mine()) }
    ann_id = id_of(officer, "ann")
    rank(cy, ["ann"])
    cy.send(Server.rankings.move(2, ann_id, none))
    cy.send(Server.rankings.keep(2, ann_id, sample_profile("Hi.").habits))
  })
}

test "Ann can't tell whether Bo ranked her or has a backup, before or after they're paired"
    with scenarios {
  set_time_limit(5m)
  is_closed = each(false, true)
  two_worlds.run(play, worlds => {
    Trio { officer, ann, bo, cy, .. } = trio()
    rank(ann, ["bo"])
    use_rare_routes(officer)
    _ = worlds.secretly_either(
      owner: officer,
      outsiders: [copy ann, copy cy],
      () => ranked(bo, ["ann"]),
      () => bo.post_call(Server.backups.set_on(1, true)),
    )

    if is_closed { close_round(officer) }
  })
}

// Ann and Bo are paired either way, but only the second pairing is stable.
test "once the round has closed, students can tell no more than their own result" with scenarios {
  set_time_limit(5m)
  two_worlds.run(play, worlds => {
    Trio { officer, round, ann, bo, cy } = trio()
    _ = entered("di", round)
    rank(ann, ["bo", "cy"])
    rank(cy, ["di", "ann", "bo"])
    use_rare_routes(officer)
    _ = worlds.secretly_either(
      owner: officer,
      outsiders: [copy ann, copy cy, anonymous()],
      () => ranked(bo, ["cy", "ann"]),
      () => ranked(bo, ["ann", "di"]),
    )

    close_round(officer)
  })
}

// Bo gets Ann either way, as his first choice or his second.
test "once the round has closed, officers can tell no more than the result" with scenarios {
  set_time_limit(5m)
  two_worlds.run(play, worlds => {
    Trio { officer, ann, bo, .. } = trio()
    rank(ann, ["bo"])
    use_rare_routes(officer)
    _ = worlds.secretly_either(
      owner: bo,
      outsiders: [copy officer],
      () => ranked(bo, ["ann", "cy"]),
      () => ranked(bo, ["cy", "ann"]),
    )

    _ = bo.send(Server.rankings.mine())
    close_round(officer)
    worlds.also_get(["/rounds/1/roommates.csv"])
  })
}

test "after a round, a student sees nothing of anyone but their own roommate" with scenarios {
  set_time_limit(5m)
  two_worlds.run(play, worlds => {
    Trio { officer, round, ann, bo, cy } = trio()
    (di, ed) = (entered("di", round), entered("ed", round))
    rank(ann, ["di", "bo", "cy"])
    rank(di, ["ann"])
    rank(cy, ["bo"])
    use_rare_routes(officer)

    // Ann has Di and Ed has nobody either way. Only in the first world does Bo get Cy.
    _ = worlds.secretly(owner: bo, outsiders: [copy ann, ed, joined("mal"), anonymous()], () => {
      write_profile(bo, sample_profile("I snore.", :low))
      ranked(bo, ["cy"])
    })

    close_round(officer)
    open_a_round(officer)
  })
}

test "classmates can't tell each other's email addresses, or a new join code" with scenarios {
  set_time_limit(5m)
  two_worlds.run(
    play,
    worlds => {
      officer = signed_in("admin")
      round = open_a_round(officer)
      ann = entered("ann", round)
      use_rare_routes(officer)
      _ = worlds.secretly_either(
        owner: officer,
        outsiders: [copy ann, joined("mal"), anonymous()],
        () => {
          enter(joined_as("bo", "bo"), "bo", round)
          officer.post_call(Server.rounds.replace_code(1))
        },
        () => {
          enter(joined_as("bo", "robert"), "bo", round)
          officer.post_call(Server.rounds.one(1))
        },
      )

      rank(ann, ["bo"])
    },
    // These would be tried with Bo's own password and the secret codes. account.tests tries the
    // first two without them.
    except: [
      "POST /_calls/account/join",
      "POST /_calls/account/sign_in",
      "POST /_calls/entries/join",
    ],
  )
}

test "classmates can't tell whether Cy left or was taken out" with scenarios {
  set_time_limit(5m)
  two_worlds.run(play, worlds => {
    Trio { officer, ann, cy, .. } = trio()
    rank(ann, ["cy"])
    use_rare_routes(officer)
    taking_out = Server.roster.take_out(1, id_of(officer, "cy"))
    _ = worlds.secretly_either(
      owner: cy,
      outsiders: [copy ann, anonymous()],
      () => officer.post_call(taking_out),
      () => cy.post_call(Server.entries.leave(1)),
    )
  })
}

// Cy is unpaired in "Fall" either way, and then shares a round with them.
test "classmates can't tell that Ann and Bo are former roommates" with scenarios {
  set_time_limit(5m)
  two_worlds.run(play, worlds => {
    Trio { officer, ann, bo, cy, .. } = trio()
    use_rare_routes(officer)
    _ = worlds.secretly_either(
      owner: officer,
      outsiders: [copy cy, joined("mal"), anonymous()],
      () => {
        turn_on([ann, bo])
        close_round(officer)
        end_pair(officer, "ann")
        officer.post_call(Server.roster.students(1))
      },
      () => {
        close_round(officer)
        officer.post_call(Server.roster.students(1))
      },
    )

    open_with_backups(officer, "Spring", [ann, bo, cy])
    for only in [none, some(Standing.covered), some(Standing.excluded)] {
      _ = cy.send(Server.classmates.browse("", none, 1, only))
    }
  })
}

// two_worlds can't make up arguments for these routes, so this shows it a call to each.
fn use_rare_routes(officer: TestClient) {
  round = officer.send(Server.rounds.one(1))
  _ = officer.send(Server.rounds.update(1, Edit.of(round.details, round.details)))
  leaver = invited("flo")
  enter(leaver, "flo", round)
  _ = leaver.send(ticking(leaver, no_smokers))
  leaver.send(Server.entries.leave(1))
  officer.send(Server.people.invite("gus", "gus@example.com", :student))
  officer.send(Server.people.withdraw(id_of(officer, "gus")))
}

fn ranked(student: TestClient, names: [Str]) -> Reply {
  rank(student, names)
  student.post_call(Server.rankings.mine())
}

// What an officer may use comes after `except`, so a route that's added later is refused too.
const only_for_admins = """
  /_calls/people/* except /_calls/people/list /_calls/people/invite /_calls/people/withdraw
  /_calls/people/set_disabled /_calls/people/disabled_ids
  """

// Round 1 has closed, with a pair of roommates for each of the test's users. Round 2 is open.
fn play_in_a_round(scene: fn()) {
  play(() => {
    admin = signed_in("admin")
    first = open_a_round(admin)
    for name in access_test.names {
      (paired, roommate) = (entered("paired-{name}", first), entered("roommate-{name}", first))
      rank(paired, ["roommate-{name}"])
      rank(roommate, ["paired-{name}"])
    }

    close_round(admin)
    open_a_round(admin)
    scene()
  })
}

// This is called for each of two users, on one server. It shows the test a working call to each
// export whose arguments it can't make up.
fn set_up_users(name: Str) -> Customer {
  (signed_out, admin) = (joined("old-{name}"), signed_in("admin"))
  round = admin.send(Server.rounds.one(2))
  (user, _) = (entered(name, round), entered("friend-{name}", round))
  friend = classmate_id(user, "friend-{name}")
  user.send(Server.entries.leave(round.number))
  user.send(Server.entries.join(round.number, round.join_code))
  user.send(Server.backups.exclude(round.number, friend))
  user.send(Server.backups.undo_exclusion(round.number, friend))
  user.send(Server.rankings.remove(round.number, friend))
  user.send(Server.rankings.add(round.number, friend))
  user.send(Server.rankings.move(round.number, friend, none))
  user.send(Server.rankings.keep(round.number, friend, sample_profile("Hi.", :low).habits))
  user.send(Server.backups.set_on(round.number, true))
  _ = user.send(ticking(user, no_smokers))
  foe = entered("foe-{name}", round)
  user.send(Server.backups.exclude(round.number, classmate_id(user, "foe-{name}")))
  foe.send(Server.entries.leave(round.number))
  expect signed_out.post("/_calls/sign_out", "").status() == 204
  (clerk, leaver) = (invited("clerk-{name}", :officer), invited("left-{name}", :officer))
  leaver_id = id_of(admin, "left-{name}")
  Customer {
    people: [signed_in("paired-{name}"), user],
    staff: [copy admin, copy clerk],  // They may see every user's data.
    staff_only: [
      "/_calls/closing/*", "/_calls/pairs/*", "/_calls/people/*", "/_calls/roster/*",
      "/_calls/rounds/*", "/rounds/*",
    ],
    refused: [(signed_out, "/_calls/account/my_name"), (clerk, only_for_admins)],
    leavers: [(leaver, admin.new_call(Server.people.set_disabled(leaver_id, true)))],
  }
}
