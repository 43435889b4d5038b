// Follows the steps under "Try it" in README.md, so change the two together.
import test_tabs { BrowserTab, open_tab }
import server/scenarios
import ../share/habits { Habit }
import ./helpers { join_by_form, sign_in_by_form, signed_in }
import ./main { play }
import ./rounds

fn join_the_round(tab: BrowserTab, name: Str, join_code: Str) {
  join_by_form(tab, name)
  tab.click("Write your profile")
  tab.type("About you", "Hello.")
  for habit in Habit.all { tab.click(habit.answer(:middle)) }
  tab.click("Save profile")
  tab.type("Join code", join_code)
  tab.click("Join the round")
}

fn add_and_sign_out(tab: BrowserTab, classmate: Str) {
  tab.click("Rank your classmates")
  tab.click("Add {classmate}")
  tab.click("Sign out")
}

test "the README's example ends with two roommates" with scenarios, test_tabs {
  set_time_limit(2m)
  play(() => {
    tab = open_tab("/")
    sign_in_by_form(tab, "admin", "a-password")
    tab.type("Name", "Fall")
    tab.type("Rankings are due", "2027-03-15")
    tab.click("Open round")
    join_code = signed_in("admin").send(Server.rounds.one(1)).join_code
    expect tab.is_visible(join_code)
    tab.click("Sign out")

    join_the_round(tab, "Ann", join_code)
    tab.click("Sign out")
    join_the_round(tab, "Bo", join_code)
    add_and_sign_out(tab, "Ann")
    sign_in_by_form(tab, "ann", "a-password")
    add_and_sign_out(tab, "Bo")

    sign_in_by_form(tab, "admin", "a-password")
    for button in ["Fall", "Close the round", "Close and pair", "Sign out"] { tab.click(button) }
    for (name, roommate) in [("ann", "Bo"), ("bo", "Ann")] {
      sign_in_by_form(tab, name, "a-password")
      expect tab.is_visible("Your roommate is {roommate}")
      tab.click("Sign out")
    }
  })
}
