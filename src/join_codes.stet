// The code that the office gives to new students, so that strangers can't read their profiles.

// This leaves out the letters and digits that look alike.
const alphabet = "ABCDEFGHJKMNPQRSTUVWXYZ23456789"

pub fn random() -> Text {
  var code = ""
  for place in 0..8 {
    if place == 4 { code.push('-') }
    code.push(alphabet[Random.below(alphabet.size)])
  }

  code
}

// Case, spaces and dashes make no difference.
pub fn matches(typed: Str, code: Str) -> Bool { significant(typed) == significant(code) }

fn significant(code: Str) -> List<u8> {
  code.upper_ascii().bytes.filter(byte => byte is 'A'..='Z' | '0'..='9')
}

expect matches(" abcd efg2 ", "ABCD-EFG2")
expect not matches("ABCD-EFG3", "ABCD-EFG2") and not matches("", "ABCD-EFG2")
