import server/scenarios { anonymous }
import ./helpers {
  Trio, close_round, enter, joined_as, open_a_round, sample_profile, signed_in, stable_trio,
  turn_on,
}
import ./main { play }

test "officers, and nobody else, can download a closed round" with scenarios {
  play(() => {
    Trio { officer, ann, .. } = stable_trio()
    address = "/rounds/1/roommates.csv"
    expect officer.get(address).status() == 404
    close_round(officer)
    expect officer.get(address).body.lines()[1..] == [
      `"ann","ann@example.com","paired","cy","cy@example.com"`,
      `"bo","bo@example.com","unpaired","",""`,
      `"cy","cy@example.com","paired","ann","ann@example.com"`,
    ]
    expect ann.get(address).status() == 403 and anonymous().get(address).status() == 401
  })
}

test "a name keeps its commas and quotes" with scenarios {
  play(() => {
    officer = signed_in("admin")
    round = open_a_round(officer)
    students = [joined_as(`Lee, Ann "Annie"`, "ann"), joined_as("Bo", "bo")]
    for student in students { enter(student, "new", round) }
    turn_on(students)
    close_round(officer)
    sheet = copy officer.get("/rounds/1/roommates.csv").body
    expect sheet.starts_with("\u{feff}")
    expect sheet.lines() == [
      "Student,Email,Result,Roommate,Roommate's email",
      `"Bo","bo@example.com","paired","Lee, Ann ""Annie""","ann@example.com"`,
      `"Lee, Ann ""Annie""","ann@example.com","paired","Bo","bo@example.com"`,
    ]
  })
}

test "a student's name can't run as a formula" {
  row = Row {
    id: "1",
    name: "=1+1",
    email: "a@example.com",
    profile: sample_profile("Hi."),
    ranked: 0,
    has_backup: false,
    roommate: none,
    is_ended: false,
  }

  var sheet = sheet_of([row])
  expect sheet.take_text().contains("'=1+1")
}
