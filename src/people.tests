import calls
import tasks
import test_tabs { css, open_tab }
import server/scenarios { TestClient, anonymous, becomes_true, checkpoint }
import ./account
import ./helpers {
  Trio, accepts, choose, find_account, id_of, invite_by, invited, joined, mailed_code, rank,
  signed_in, trio,
}
import ./main { play }
import ./people
import ./reset
import ./roles { Role }

test "an admin invites someone as an officer, demotes them, and disables them"
    with scenarios, test_tabs {
  play(() => {
    (office, since) = (signed_in("admin").open_tab("/account"), checkpoint())
    office.click("People")
    office.click("Invite someone")
    office.type("Their name", "ann")
    office.type("Their email", "ann@example.com")
    office.type("Their role", "officer")
    office.click("Invite")
    anonymous().send(Server.reset.set_password(mailed_code("ann", since), "a-password"))

    ann = signed_in("ann")
    expect ann.send(Server.people.list()).size == 2
    office.click("Change ann@example.com")
    office.click("Make student")
    expect ann.send(Server.people.list()) fails e and e.kind is :forbidden
    office.click("Change ann@example.com")
    office.click("Disable")
    expect office.has_text(css("dialog"), "their ranking will be deleted")
    office.click("Go ahead")
    expect ann.send(Server.people.list()) fails e and e.kind is :signed_out
  })
}

test "a student who is disabled as she ranks is shown the form to sign in, and nothing private"
    with scenarios, test_tabs {
  play(() => {
    Trio { officer, ann, .. } = trio()
    rank(ann, ["bo"])
    tab = ann.open_tab("/ranking")
    private = ["Your #1", "Remove bo", "I'm bo.", "I'm cy."]
    expect private.all(it => tab.is_visible(it))

    officer.send(Server.people.set_disabled(id_of(officer, "ann"), true))
    expect becomes_true(1m, () => tab.is_visible("Your session has ended."))
    expect ["Email", "Password", "Sign in"].all(it => tab.is_visible(it))
    expect not private.any(it => tab.is_visible(it))
  })
}

test "staff can't give a role, or change their equals or an admin" with scenarios {
  play(() => {
    (ann, _) = (invited("ann", :officer), invited("bo", :officer))
    inviting = Server.people.invite("cy", "cy@example.com", :officer)
    expect ann.send(inviting) fails e and e.kind is :forbidden
    for person in ann.send(Server.people.list()) {
      expect ann.send(Server.people.set_disabled(person.id, true)) fails e and e.kind is :forbidden
    }
  })
}

test "an officer withdraws a student's invitation, but not an officer's, or an account"
    with scenarios, test_tabs {
  play(() => {
    pia = invited("pia", :officer)
    sams_link = invite_by(pia, "sam", :student)
    olgas_link = invite_by(signed_in("admin"), "olga", :officer)
    office = pia.open_tab("/people")
    choose(office, "sam", "Withdraw invitation")
    expect office.texts(css("tbody .name")) == ["Admin", "olga", "pia"]
    expect not accepts(sams_link)
    sam = joined("sam")

    expect pia.send(Server.people.withdraw(id_of(pia, "olga"))) fails e and e.kind is :forbidden
    expect accepts(olgas_link)
    expect pia.send(Server.people.withdraw(id_of(pia, "sam"))) fails e and e.code == "in_use"
    expect sam.send(Server.account.my_name()) == "sam"
  })
}

test "an admin can disable another, even the first, but not themselves" with scenarios {
  play(() => {
    (ann, first) = (invited("ann", :admin), signed_in("admin"))
    ann.send(Server.people.set_disabled(id_of(ann, "admin"), true))
    expect first.send(Server.people.list()) fails e and e.kind is :signed_out
    expect ann.send(Server.people.set_disabled(id_of(ann, "ann"), true)) fails e
      and e.kind is :forbidden
  })
}

test "an admin is left, even if two remove each other at once" with scenarios {
  is_demoted = each(true, false)
  play(() => {
    (ann, first) = (invited("ann", :admin), signed_in("admin"))
    removals = [id_of(ann, "admin"), id_of(ann, "ann")].map(id => {
      if is_demoted {
        Server.people.set_role(id, :student)
      } else {
        Server.people.set_disabled(id, true)
      }
    })

    admins = [ann, first]
    racing = [admins[0].new_call(removals[0]), admins[1].new_call(removals[1])]
    worked = simulate(only: [], () => tasks.map_index(2, i => racing[i].send().status() == 200))
    expect worked[0] != worked[1]
    expect admins.map(admin => admin.post_call(Server.people.list()).status() == 200) == worked
  })
}

// ## Invitations, when an admin is disabled or demoted

const withdrawal_warning = "Every unaccepted invitation to be an officer or admin will be withdrawn"

test "disabling or demoting an admin withdraws the invitations to be an officer or admin"
    with scenarios, test_tabs {
  (item, question) = each(
    ("Disable", "Disable max?"),
    ("Make officer", "Make max an officer?"),
    ("Make student", "Make max a student?"),
  )
  play(() => {
    (first, max) = (signed_in("admin"), invited("max", :admin))
    (ned, sam) = (invite_by(max, "ned", :admin), invite_by(max, "sam", :student))
    olga = invite_by(first, "olga", :officer)
    expect accepts(invite_by(max, "pia", :officer))

    office = first.open_tab("/people")
    choose(office, "max", item)
    expect office.is_visible(question) and office.has_text(css("dialog"), withdrawal_warning)
    office.click("Cancel")
    expect office.texts(css("tbody .name")) == ["Admin", "max", "ned", "olga", "pia", "sam"]

    choose(office, "max", item)
    office.click("Go ahead")
    expect not accepts(ned) and not accepts(olga)
    expect office.texts(css("tbody .name")) == ["Admin", "max", "pia", "sam"]
    expect accepts(sam) and signed_in("pia").send(Server.account.is_officer())
    expect accepts(invite_by(first, "olga", :officer))
    expect signed_in("olga").send(Server.account.is_officer())
  })
}

test "changing an officer or an invited admin, or enabling an admin, asks and withdraws nothing"
    with scenarios, test_tabs {
  (name, item) =
    each(("pia", "Disable"), ("ned", "Disable"), ("ned", "Make student"), ("max", "Enable"))
  play(() => {
    (first, _, _) = (signed_in("admin"), invited("max", :admin), invited("pia", :officer))
    first.send(Server.people.set_disabled(id_of(first, "max"), true))
    (_, olga) = (invite_by(first, "ned", :admin), invite_by(first, "olga", :officer))
    (office, before) = (first.open_tab("/people"), first.send(Server.people.list()))
    choose(office, name, item)
    expect office.count(css("dialog[open]")) == 0 and first.send(Server.people.list()) != before
    expect accepts(olga)
  })
}

const cast: List<Text> = ["admin", "max", "ned", "olga", "sam"]

type Who = Size where it < 5

type Action =
  | invite(by: Who, Who, Role)
  | accept(Who)
  | set_role(by: Who, Who, Role)
  | set_disabled(by: Who, Who, Bool)

type Actions = List<Action> where it.size <= 12

test "whatever staff do, invitations to the office go just when an admin is disabled or demoted" (
  actions: Actions,
  last: Role?,
) with scenarios {
  set_time_limit(5m)
  play(() => {
    // This officer is never changed, so that someone can always read the list.
    witness = invited("witness", :officer)
    opening: List<Action> = [
      :invite(0, 1, :admin),
      :accept(1),
      :invite(1, 2, :admin),
      :invite(0, 3, :officer),
      :invite(1, 4, :student),
    ]

    closing: Action = if last is some(role) {
      :set_role(0, 1, role)
    } else {
      :set_disabled(0, 1, true)
    }

    var links = Map<Text, Text>()
    for action in opening + actions + [closing] {
      before = witness.send(Server.people.list())
      removes_admin = match action {
        :set_role(_, who, :student | :officer) | :set_disabled(_, who, true) => before.any(
          it => it.email == "{cast[who]}@example.com" and it.role is :admin and not it.is_invited
        )
        else => false
      }

      is_done = perform(action, witness, edit links)
      after = witness.send(Server.people.list())
      for person in before {
        is_withdrawn =
          is_done and removes_admin and person.is_invited and person.role is not :student
        expect after.any(it => it.id == person.id) != is_withdrawn
        if is_withdrawn { expect not accepts(links[person.name]) }
      }
    }
  })
}

// Returns false if it's refused. `links` has each person's latest.
fn perform(action: Action, witness: TestClient, edit links: Map<Text, Text>) -> Bool {
  match action {
    :invite(by, who, role) => {
      since = checkpoint()
      if not may_send(by, Server.people.invite(cast[who], "{cast[who]}@example.com", role)) {
        return false
      }

      links[cast[who]] = mailed_code(cast[who], since)
      true
    }
    :accept(who) => accepts(links.get(cast[who]) else return false)
    :set_role(by, who, role) => {
      id = find_account(witness, cast[who])?.id else "nobody"
      may_send(by, Server.people.set_role(id, role))
    }
    :set_disabled(by, who, is_disabled) => {
      id = find_account(witness, cast[who])?.id else "nobody"
      may_send(by, Server.people.set_disabled(id, is_disabled))
    }
  }
}

fn may_send(by: Who, call: calls.ExportCall<()>) -> Bool {
  login = anonymous().post_call(Server.account.sign_in("{cast[by]}@example.com", "a-password"))
  if login.status() != 200 { return false }
  status = scenarios.as_user(cast[by]).with_login(login).post_call(call).status()
  expect status < 500
  status == 200
}

test "an invitation that races its sender's removal is refused or withdrawn" with scenarios {
  (role, is_promotion) = (each(none, some(Role.officer), some(Role.student)), each(false, true))
  play(() => {
    (first, max) = (signed_in("admin"), invited("max", :admin))
    max_id = id_of(first, "max")
    _ = invite_by(max, "sam", :student)
    removal = if role is some(lower) {
      Server.people.set_role(max_id, lower)
    } else {
      Server.people.set_disabled(max_id, true)
    }

    granting = if is_promotion {
      Server.people.set_role(id_of(max, "sam"), :admin)
    } else {
      Server.people.invite("ned", "ned@example.com", :admin)
    }

    racing = [first.new_call(removal), max.new_call(granting)]
    statuses = simulate(only: [], () => tasks.map_index(2, i => racing[i].send().status()))
    expect statuses[0] == 200 and statuses[1] is 200 | 401 | 403
    expect first.send(Server.people.list()).all(it => not it.is_invited or it.role is :student)
  })
}

test "an invitation that's still on its way when its sender is disabled isn't saved"
    with scenarios {
  is_disabled = each(true, false)
  play(() => {
    (first, max) = (signed_in("admin"), invited("max", :admin))
    max_id = id_of(first, "max")
    inviting = Server.people.invite("ned", "ned@example.com", :admin)
    (reply, _) = tasks.all(
      () => max.with_slow_body(4s).post_call(inviting),
      () => {
        scenarios.wait(1s)
        if is_disabled { first.send(Server.people.set_disabled(max_id, true)) }
      },
    )

    // The store has a caller whose account has changed try again, which finds them signed out.
    expect reply.status() == if is_disabled { 503 } else { 200 }
    if is_disabled { expect max.post_call(inviting).status() == 401 }
    expect first.send(Server.people.list()).any(it => it.is_invited) != is_disabled
  })
}
