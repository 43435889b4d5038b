// The steps that scenes share. A helper that only one file needs stays in that file.
//
// `Server.FILE.NAME(…)` makes the call that the page would. A client's `send` sends it and returns
// the result, or fails as it would on the page. `post_call` returns the whole reply.
import calls { Edit, Seen }
import test_tabs { BrowserTab, css }
import time
import server/scenarios {
  Checkpoint, Reply, TestClient, anonymous, as_user, becomes_true, checkpoint, last_as_reply, wait,
}
import ../share/habits { Habits, Level }
import ../share/ticks { Answers, Ticks, all_ticked }
import ./account
import ./backups
import ./classmates
import ./closing
import ./entries
import ./pairs
import ./people { Person }
import ./profiles { Profile }
import ./rankings
import ./reset
import ./results
import ./roles { Role }
import ./roster
import ./rounds { Details, Summary, Title }

// ## Accounts

pub fn joined(name: Str) -> TestClient { joined_as(name, name) }

// `mailbox` is the part of their address before the @.
pub fn joined_as(name: Str, mailbox: Str) -> TestClient {
  wait(10ms)  // An id begins with the time, so this makes ids rise in the order that people join.
  since = checkpoint()
  _ = post_join(name, mailbox, none)
  as_user(name).with_login(post_join(name, mailbox, mailed_code(mailbox, since)))
}

pub fn post_join(name: Str, mailbox: Str, code: Text?) -> Reply {
  anonymous().post_call(Server.account.join(name, "{mailbox}@example.com", "a-password", code))
}

// Returns the code in the newest mail to them, which starts with that or with a link that ends in
// it.
pub fn mailed_code(name: Str, since: Checkpoint) -> Text {
  to_them: Text = "MAIL {name.lower_ascii()}@example.com"
  expect becomes_true(20s, () => not since.outgoing_calls(to_them).is_empty())
  line = copy last_as_reply(since.outgoing_calls(to_them)).body.lines()[0]
  Text(line.cut('#').1 else line)
}

// The settings in `play` add an admin, who is `signed_in("admin")`.
pub fn signed_in(name: Str) -> TestClient {
  signing_in = Server.account.sign_in("{name}@example.com", "a-password")
  as_user(name).with_login(anonymous().post_call(signing_in))
}

pub fn join_by_form(tab: BrowserTab, name: Str) {
  tab.click("Create an account")
  tab.type("Email", "{name}@example.com")
  tab.type("Name", name)
  tab.type("Password", "a-password")
  since = checkpoint()
  tab.click("Join")
  tab.type("Code", mailed_code(name, since))
  tab.click("Join")
}

pub fn sign_in_by_form(tab: BrowserTab, name: Str, password: Str) {
  tab.type("Email", "{name}@example.com")
  tab.type("Password", password)
  tab.click("Sign in")
}

// Returns the code in the link that they're mailed.
pub fn invite_by(staff: TestClient, name: Str, role: Role) -> Text {
  since = checkpoint()
  staff.send(Server.people.invite(name, "{name}@example.com", role))
  mailed_code(name, since)
}

// Returns someone who has accepted the admin's invitation.
pub fn invited(name: Str, role: Role = :student) -> TestClient {
  expect accepts(invite_by(signed_in("admin"), name, role))
  signed_in(name)
}

pub fn accepts(code: Str) -> Bool {
  anonymous().post_call(Server.reset.set_password(code, "a-password")).status() == 200
}

pub fn find_account(staff: TestClient, name: Str) -> Person? {
  staff.send(Server.people.list()).first_where(it => it.email == "{name}@example.com")
}

pub fn id_of(staff: TestClient, name: Str) -> Text {
  find_account(staff, name)?.id else panic("they have no account")
}

pub fn choose(office: BrowserTab, name: Str, item: Str) {
  office.click("Change {name}@example.com")
  office.click(item)
}

// ## Profiles

// A profile that gives the same level for every habit.
pub fn sample_profile(about: Str, level: Level = :middle) -> Profile {
  habits = Habits {
    sleep: level,
    tidiness: level,
    noise: level,
    guests: level,
    warmth: level,
    smoking: level,
  }

  Profile { subject: "History", about, habits }
}

pub fn write_profile(student: TestClient, profile: Profile) {
  saved = student.send(Server.profiles.mine())
  _ = student.send(Server.profiles.save(Edit.of(saved, some(profile))))
}

pub fn edit_profile(student: TestClient, change: fn(edit Profile)) {
  var profile = student.send(Server.profiles.mine()) else panic("they've written a profile")
  change(edit profile)
  write_profile(student, profile)
}

pub fn set_smoking(student: TestClient, level: Level) {
  edit_profile(student, profile => { profile.habits.smoking = level })
}

// ## Opening and joining a round

// Scenes start on March 1.
pub fn due_in_march(day_of_month: Int) -> Details {
  Details { title: "Fall", due: time.Date.of(2027, 3, day_of_month) else panic("no such day") }
}

// Opens a round, which these students join.
pub fn open_a_round(
  officer: TestClient,
  title: Title = "Fall",
  students: [TestClient] = [],
) -> ignorable Summary {
  number = officer.send(Server.rounds.open(Details { ..due_in_march(15), title }))
  round = officer.send(Server.rounds.one(number))
  for student in students { student.send(Server.entries.join(number, round.join_code)) }
  round
}

// Opens a round, in which these students turn their backups on.
pub fn open_with_backups(officer: TestClient, title: Title, students: [TestClient]) {
  turn_on(students, open_a_round(officer, title, students).number)
}

// Returns a new student who has written a profile and joined the round.
pub fn entered(name: Str, round: Summary, level: Level = :middle) -> TestClient {
  student = joined(name)
  enter(student, name, round, level: level)
  student
}

pub fn enter(student: TestClient, name: Str, round: Summary, level: Level = :middle) {
  write_profile(student, sample_profile("I'm {name}.", level))
  student.send(Server.entries.join(round.number, round.join_code))
}

pub fn rejoin(officer: TestClient, student: TestClient, number: Int = 1) {
  student.send(Server.entries.join(number, officer.send(Server.rounds.one(number)).join_code))
}

// ## Rankings and backups

pub fn classmate_id(student: TestClient, name: Str) -> Text {
  copy student.send(Server.classmates.browse("I'm {name}.", none, 1)).classmates[0].id
}

// Adds these classmates to the end of a student's ranking.
pub fn rank(student: TestClient, names: [Str]) {
  round = student.send(Server.rankings.mine()).round
  for name in names {
    student.send(Server.rankings.add(round, classmate_id(student, name)))
  }
}

pub fn ranked_names(student: TestClient) -> List<Text> {
  student.send(Server.rankings.mine()).classmates.map(classmate => {
    if classmate.has_left { "{classmate.name} (left)" } else { classmate.name }
  })
}

// The call that "Keep" would make now, for this place in a student's ranking.
pub fn keeping(student: TestClient, place: Int = 0) -> calls.ExportCall<()> {
  ranking = student.send(Server.rankings.mine())
  choice = ranking.classmates[place]
  Server.rankings.keep(ranking.round, choice.id, choice.mark?.current else panic("it's marked"))
}

pub fn turn_on(students: [TestClient], number: Int = 1) {
  for student in students { student.send(Server.backups.set_on(number, true)) }
}

pub const no_smokers: Ticks = Ticks {
  ..all_ticked,
  smoking: Answers { low: true, middle: false, high: false },
}

// The call that saves these ticks over the student's current ones.
pub fn ticking(student: TestClient, chosen: Ticks) -> calls.ExportCall<Ticks> {
  backup = student.send(Server.backups.mine())
  Server.backups.set_ticks(backup.round, Edit.of(backup.ticks, chosen))
}

pub fn excluding(student: TestClient, name: Str) -> calls.ExportCall<()> {
  Server.backups.exclude(1, classmate_id(student, name))
}

// What the home page and the ranking screen both say of a student's backup.
pub fn coverage(student: TestClient) -> Text {
  tab = student.open_tab("/")
  at_home = tab.texts(css(".coverage"))
  tab.click("Rank your classmates")
  expect tab.texts(css(".coverage")) == at_home
  tab.close()
  at_home.join("")
}

// Each card's name and standing.
pub fn standings(student: TestClient) -> List<Text> {
  cards = student.send(Server.classmates.browse("", none, 1)).classmates
  cards.map(card => "{card.name}: {card.standing?.name else "neither"}")
}

// ## Closing, and afterward

pub fn closing_call(officer: TestClient, number: Int = 1) -> calls.ExportCall<()> {
  Server.closing.close(number, Seen.of(officer.send(Server.rounds.one(number)).turnout))
}

pub fn close_round(officer: TestClient, number: Int = 1) {
  officer.send(closing_call(officer, number))
}

// A closed round's result in the order of the names, as in ["ann + cy", "bo alone"].
pub fn published(officer: TestClient, number: Int = 1) -> List<Text> {
  rows = officer.send(Server.roster.students(number))
  rows.sorted_by(row => row.name[..]).filter_map(row => {
    roommate = row.roommate?.name else return "{row.name} alone"
    expect roommate != row.name
    expect rows.count(other => other.name == roommate and other.roommate?.name == row.name) == 1
    if row.name < roommate { some("{row.name} + {roommate}") } else { none }
  })
}

pub fn result_at_closing(officer: TestClient, number: Int = 1) -> List<Text> {
  close_round(officer, number)
  published(officer, number)
}

pub fn roommate_of(student: TestClient) -> Text? {
  student.send(Server.results.mine())?.roommate?.name
}

pub fn end_pair(officer: TestClient, name: Str, number: Int = 1) {
  officer.send(Server.pairs.end(number, id_of(officer, name)))
}

// Waits for the queued mail, and counts those to each student that contain `words`.
pub fn mail_counts(since: Checkpoint, names: [Str], words: Str = "") -> List<Int> {
  wait(1m)
  names.map(
    name => since.outgoing_calls("MAIL {name}@example.com").count(sent => sent.body.contains(words))
  )
}

// ## Classes to start from

// An open round with three students in it. A scene that needs a fourth adds them with `entered`.
pub data Trio {
  officer: TestClient,
  round: Summary,
  ann: TestClient,
  bo: TestClient,
  cy: TestClient,
}

// Ann and Bo give the middle answer to each habit. Cy has none in common with them, unless `cy` is
// `:middle` too.
pub fn trio(cy: Level = :high) -> Trio {
  officer = signed_in("admin")
  round = open_a_round(officer)
  Trio {
    officer,
    round,
    ann: entered("ann", round),
    bo: entered("bo", round),
    cy: entered("cy", round, cy),
  }
}

// Ann and Cy like each other best, and Bo would live with either.
pub fn stable_trio() -> Trio {
  class = trio()
  rank(class.ann, ["cy", "bo"])
  rank(class.bo, ["ann", "cy"])
  rank(class.cy, ["ann", "bo"])
  class
}

// "Fall" has closed. Ann and Bo are roommates, and Cy is unpaired.
pub fn after_fall() -> Trio {
  class = trio()
  rank(class.ann, ["bo"])
  rank(class.bo, ["ann"])
  close_round(class.officer)
  class
}
