import server/scenarios { anonymous }
import ./helpers { Trio, close_round, sample_profile, stable_trio }
import ./main { play }

test "officers, and nobody else, can download a closed round" with scenarios {
  play(() => {
    Trio { officer, ann, .. } = stable_trio()
    address = "/rounds/1/roommates.csv"
    expect officer.get(address).status() == 404
    close_round(officer)
    expect officer.get(address).body.lines()[1..] == [
      `"ann","ann@example.com","paired","cy","cy@example.com"`,
      `"bo","bo@example.com","unpaired","",""`,
      `"cy","cy@example.com","paired","ann","ann@example.com"`,
    ]
    expect ann.get(address).status() == 403 and anonymous().get(address).status() == 401
  })
}

test "a student's name can't run as a formula" {
  row = Row {
    id: "1",
    name: "=1+1",
    email: "a@example.com",
    profile: sample_profile("Hi."),
    ranked: 0,
    has_backup: false,
    roommate: none,
    is_ended: false,
  }

  var sheet = sheet_of([row])
  expect sheet.take_text().contains("'=1+1")
}
