// Class codes and reset codes, such as K7QM-2X9D. A pupil types the first to join a class, and the
// second to choose a new password.
import calls
import sha256
import server/rate

// It leaves out the characters that look alike on a board, such as 0 and O.
const alphabet = "ABCDEFGHJKMNPQRSTUVWXYZ23456789"

pub fn random() -> Text {
  var code = ""
  for place in 0..8 {
    if place == 4 { code.push('-') }
    code.push_char(Char(alphabet[Random.below(alphabet.size)]))
  }

  code
}

// Codes are compared by this, so that their case, spaces and hyphens don't matter.
pub fn key(code: Str) -> Text { code.upper_ascii().replace("-", "").replace(" ", "") }

expect key(" k7qm 2x9d") == key("K7QM-2X9D")
expect key("K7QM-2X9E") != key("K7QM-2X9D")

pub fn hash(code: Str) -> [u8; 32] { sha256.sha256(key(code)) }

// A whole school may share one address, so this allows ten slips each for a full class.
const wrong_codes = rate.Rate { name: "wrong_codes", n: 600, per: 1h, burst: 600 }

// Returns whether a guess is right. Only a wrong one counts against the guesser.
pub fn try_guess(guesser: Str, is_right: fn() -> Bool) -> Bool {
  receipt = rate.try_charge(wrong_codes, guesser, 1)
    else fail calls.invalid("There have been too many wrong codes. Try again in a minute.")

  if not is_right() {
    rate.commit(take receipt)
    return false
  }

  rate.refund(wrong_codes, take receipt)
  true
}
