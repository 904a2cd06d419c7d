// Keeps a name, a title or a message's words from changing the order of what's around it, as text
// that's written from right to left otherwise does.

// For putting such a text in a sentence. One with nothing from right to left is left as it is.
pub fn isolated(text: Str) -> Text {
  if text.chars.any(can_reorder) { "\u{2068}{contained(text)}\u{2069}" } else { text }
}

// Leaves out whatever could end the isolation early, or outlast it. Overrides go too, so a name
// can't be drawn backward as someone else's.
pub fn contained(text: Str) -> Text {
  var kept = ""
  for character in text.chars {
    if not sets_direction(character) {
      kept.push_char(if ends_paragraph(character) { ' ' } else { character })
    }
  }

  kept
}

fn sets_direction(character: Char) -> Bool {
  character is '\u{202a}'..='\u{202e}' | '\u{2066}'..='\u{2069}'
}

fn ends_paragraph(character: Char) -> Bool {
  character is '\n' | '\r' | '\u{1c}'..='\u{1e}' | '\u{85}' | '\u{2029}'
}

// The ranges are those that Unicode sets aside for right-to-left scripts, and its right-to-left
// mark.
fn can_reorder(character: Char) -> Bool {
  sets_direction(character)
    or character is '\u{590}'..='\u{8ff}' | '\u{200f}' | '\u{fb1d}'..='\u{fdff}'
      | '\u{fe70}'..='\u{feff}'
    or character is '\u{10800}'..='\u{10fff}' | '\u{1e800}'..='\u{1efff}'
}

test isolated {
  "Zoé 2"                           => "Zoé 2"
  "علي"                             => "\u{2068}علي\u{2069}"
  "\u{202e}nnA"                     => "\u{2068}nnA\u{2069}"
  "علی\u{200c}رضا\u{2069}\u{2029}م" => "\u{2068}علی\u{200c}رضا م\u{2069}"
}
