// When two texts would look the same to a pupil.
import unicode

// Case doesn't count, and nor does what a page leaves unshown, such as a second space or a line
// break. Letters from different alphabets are always different, however alike they are.
pub fn look_the_same(a: Str, b: Str) -> Bool { as_shown(a) == as_shown(b) }

fn as_shown(text: Str) -> Text {
  var shown = ""
  for character in text.chars {
    if not leaves_no_mark(character) { shown.push_char(character) }
  }

  unicode.name_key(unicode.words(shown).join(" "))
}

// Joiners and tags are unseen too, but they change the emoji or the letters beside them.
fn leaves_no_mark(character: Char) -> Bool {
  unicode.is_default_ignorable(character)
    and character is not '\u{200c}' | '\u{200d}' | '\u{e0020}'..='\u{e007f}'
}
