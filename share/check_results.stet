// How long a check is, what its result is called, and how long that lasts.

pub const check_length = 5

// A finished check that isn't clear is shaky.
pub fn is_clear(landed: Int) -> Bool { landed >= 4 }

// A shaky check lasts for this many rounds of its class, counted from when it began.
pub const shaky_check_rounds = 24

// Only the teacher is shown this. A pupil sees just the count.
pub fn result_text(landed: Int) -> Text {
  "{if is_clear(landed) { "Clear" } else { "Shaky" }}, {landed} of {check_length}"
}

expect result_text(3) == "Shaky, 3 of 5"
expect result_text(4) == "Clear, 4 of 5"
