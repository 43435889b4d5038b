// The code that the office gives to new students, so that strangers can't read their profiles.

// This leaves out the letters and digits that look alike.
const alphabet = "ABCDEFGHJKMNPQRSTUVWXYZ23456789"

pub fn random() -> Text {
  var code = ""
  for place in 0..8 {
    if place == 4 { code.push('-') }
    code.push(alphabet[Random.below(alphabet.size)])
  }

  code
}
