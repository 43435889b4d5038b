import test_tabs { open_tab }
import server/scenarios { anonymous, checkpoint }
import ./helpers { id_of, joined, mailed_code, post_join, sign_in_by_form, signed_in }
import ./main { play }

test "signing in takes the right password, which its owner can change" with scenarios, test_tabs {
  play(() => {
    (_, tab) = (joined("ann"), open_tab("/"))
    sign_in_by_form(tab, "ann", "a-wrong-one")
    expect tab.is_visible("Those details don't match an account.")
    sign_in_by_form(tab, "ann", "a-password")
    tab.visit("/account")
    tab.type("Current password", "a-password")
    tab.type("New password", "another-password")
    tab.click("Change password")
    expect tab.is_visible("Your password has been changed.")
  })
}

test "nobody joins without the code that was mailed to their address" with scenarios {
  play(() => {
    since = checkpoint()
    _ = post_join("ann", "ann", none)
    expect post_join("bo", "bo", mailed_code("ann", since)).contains("That code is wrong")
    expect anonymous().send(Server.account.sign_in("bo@example.com", "a-password")) fails _
  })
}

test "it takes a mailed code or the password to tell that an address has an account"
    with scenarios {
  play(() => {
    since = checkpoint()
    _ = joined("bo")
    for code in [none, some(Text("aaaa-aaaa-aaaa"))] {
      expect post_join("mal", "bo", code).body == post_join("mal", "robert", code).body
    }

    refusals = ["bo", "robert"].map(mailbox => {
      copy anonymous()
        .post_call(Server.account.sign_in("{mailbox}@example.com", "a-wrong-one")).body
    })

    expect refusals[0] == refusals[1]
    expect post_join("bo", "bo", mailed_code("bo", since)).contains("already has an account")
  })
}

// The scenes in which the pairing breaks a tie rely on this.
test "ids rise in the order that people join" with scenarios {
  play(() => {
    names = ["ann", "bo", "cy", "di"]
    for name in names { _ = joined(name) }
    admin = signed_in("admin")
    expect names.sorted_by(name => id_of(admin, name)) == names
  })
}
