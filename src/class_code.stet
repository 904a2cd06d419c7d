// The codes that pupils type to join a class, such as K7QM-2X9D.

// It leaves out the characters that look alike on a board, such as 0 and O.
const alphabet = "ABCDEFGHJKMNPQRSTUVWXYZ23456789"

pub fn random() -> Text {
  var code = ""
  for place in 0..8 {
    if place == 4 { code.push('-') }
    code.push_char(Char(alphabet[Random.below(alphabet.size)]))
  }

  code
}

// Codes are compared by this, so that their case, spaces and hyphens don't matter.
pub fn key(code: Str) -> Text { code.upper_ascii().replace("-", "").replace(" ", "") }

expect key(" k7qm 2x9d") == key("K7QM-2X9D")
expect key("K7QM-2X9E") != key("K7QM-2X9D")
