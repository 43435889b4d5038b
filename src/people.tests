import tasks
import test_tabs { BrowserTab, css, open_tab }
import server/scenarios { TestClient, anonymous, checkpoint }
import ./account { mailed_code, signed_in }
import ./main { play }
import ./people
import ./reset
import ./roles { Role }

// Returns someone whom the admin has invited, and their account's id.
pub fn invited(name: Str, role: Role = :student) -> (TestClient, Text) {
  (admin, since) = (signed_in("admin"), checkpoint())
  admin.send(Server.people.invite(name, "{name}@example.com", role))
  anonymous().send(Server.reset.set_password(mailed_code(name, since), "a-password"))
  (signed_in(name), id_of(admin, name))
}

pub fn id_of(staff: TestClient, name: Str) -> Text {
  everyone = staff.send(Server.people.list())
  copy (everyone.first_where(it => it.email == "{name}@example.com") else panic("not listed")).id
}

test "an admin invites someone as an officer, demotes them, and disables them"
    with scenarios, test_tabs {
  play(() => {
    (office, since) = (signed_in("admin").open_tab("/account"), checkpoint())
    office.click("People")
    office.click("Invite someone")
    office.type("Their name", "ann")
    office.type("Their email", "ann@example.com")
    office.type("Their role", "officer")
    office.click("Invite")
    anonymous().send(Server.reset.set_password(mailed_code("ann", since), "a-password"))

    ann = signed_in("ann")
    expect ann.send(Server.people.list()).size == 2
    office.click("Change ann@example.com")
    office.click("Make student")
    expect ann.send(Server.people.list()) fails e and e.kind is :forbidden
    office.click("Change ann@example.com")
    office.click("Disable")
    expect office.has_text(css("dialog"), "their ranking will be deleted")
    office.click("Go ahead")
    expect ann.send(Server.people.list()) fails e and e.kind is :signed_out
  })
}

test "staff can't give a role, or change their equals or an admin" with scenarios {
  play(() => {
    ((ann, _), _) = (invited("ann", :officer), invited("bo", :officer))
    inviting = Server.people.invite("cy", "cy@example.com", :officer)
    expect ann.send(inviting) fails e and e.kind is :forbidden
    for person in ann.send(Server.people.list()) {
      expect ann.send(Server.people.set_disabled(person.id, true)) fails e and e.kind is :forbidden
    }
  })
}

test "an admin can disable another, even the first, but not themselves" with scenarios {
  play(() => {
    ((ann, ann_id), first) = (invited("ann", :admin), signed_in("admin"))
    ann.send(Server.people.set_disabled(id_of(ann, "admin"), true))
    expect first.send(Server.people.list()) fails e and e.kind is :signed_out
    expect ann.send(Server.people.set_disabled(ann_id, true)) fails e and e.kind is :forbidden
  })
}

test "an admin is left, even if two remove each other at once" with scenarios {
  is_demoted = each(true, false)
  play(() => {
    ((ann, ann_id), first) = (invited("ann", :admin), signed_in("admin"))
    removals = [id_of(ann, "admin"), ann_id].map(id => {
      if is_demoted {
        Server.people.set_role(id, :student)
      } else {
        Server.people.set_disabled(id, true)
      }
    })

    admins = [ann, first]
    racing = [admins[0].new_call(removals[0]), admins[1].new_call(removals[1])]
    worked = simulate(only: [], () => tasks.map_index(2, i => racing[i].send().status() == 200))
    expect worked[0] != worked[1]
    expect admins.map(admin => admin.post_call(Server.people.list()).status() == 200) == worked
  })
}

// ## Invitations, when an admin is disabled or demoted

// Returns the code in the link that they're mailed.
fn invite_by(staff: TestClient, name: Str, role: Role) -> Text {
  since = checkpoint()
  staff.send(Server.people.invite(name, "{name}@example.com", role))
  mailed_code(name, since)
}

fn accepts(code: Str) -> Bool {
  anonymous().post_call(Server.reset.set_password(code, "a-password")).status() == 200
}

pub fn choose(office: BrowserTab, name: Str, item: Str) {
  office.click("Change {name}@example.com")
  office.click(item)
}

const withdrawal_warning = "Every unaccepted invitation to be an officer or admin will be withdrawn"

test "disabling or demoting an admin withdraws the invitations to be an officer or admin"
    with scenarios, test_tabs {
  (item, question) = each(
    ("Disable", "Disable max?"),
    ("Make officer", "Make max an officer?"),
    ("Make student", "Make max a student?"),
  )
  play(() => {
    (first, (max, _)) = (signed_in("admin"), invited("max", :admin))
    (ned, sam) = (invite_by(max, "ned", :admin), invite_by(max, "sam", :student))
    olga = invite_by(first, "olga", :officer)
    expect accepts(invite_by(max, "pia", :officer))

    office = first.open_tab("/people")
    choose(office, "max", item)
    expect office.is_visible(question) and office.has_text(css("dialog"), withdrawal_warning)
    office.click("Cancel")
    expect office.texts(css("tbody .name")) == ["Admin", "max", "ned", "olga", "pia", "sam"]

    choose(office, "max", item)
    office.click("Go ahead")
    expect not accepts(ned) and not accepts(olga)
    expect office.texts(css("tbody .name")) == ["Admin", "max", "pia", "sam"]
    expect accepts(sam) and signed_in("pia").send(Server.account.is_officer())
    expect accepts(invite_by(first, "olga", :officer))
    expect signed_in("olga").send(Server.account.is_officer())
  })
}

test "a disabled admin can't get back in by an address that they invited" with scenarios {
  play(() => {
    (first, (max, max_id)) = (signed_in("admin"), invited("max", :admin))
    link = invite_by(max, "max2", :admin)
    first.send(Server.people.set_disabled(max_id, true))
    expect not accepts(link)
  })
}

test "changing an officer or an invited admin, or enabling an admin, asks and withdraws nothing"
    with scenarios, test_tabs {
  (name, item) =
    each(("pia", "Disable"), ("ned", "Disable"), ("ned", "Make student"), ("max", "Enable"))
  play(() => {
    (first, (_, max_id), _) = (signed_in("admin"), invited("max", :admin), invited("pia", :officer))
    first.send(Server.people.set_disabled(max_id, true))
    (_, olga) = (invite_by(first, "ned", :admin), invite_by(first, "olga", :officer))
    (office, before) = (first.open_tab("/people"), first.send(Server.people.list()))
    choose(office, name, item)
    expect office.count(css("dialog[open]")) == 0 and first.send(Server.people.list()) != before
    expect accepts(olga)
  })
}
