// When two texts would look the same to a pupil, or one would look like nothing. These are tested
// as a text is saved, and not by its type, so that whatever an earlier release accepted still
// opens.
import unicode

// Case doesn't count, and nor does what a page leaves unshown, such as a second space or a line
// break. Letters from different alphabets are always different, however alike they are.
pub fn look_the_same(a: Str, b: Str) -> Bool { as_shown(a) == as_shown(b) }

pub fn have_same_letters(a: Str, b: Str) -> Bool {
  as_shown(a).replace(" ", "") == as_shown(b).replace(" ", "")
}

pub fn looks_blank(text: Str) -> Bool { as_shown(text).is_empty() }

fn as_shown(text: Str) -> Text {
  var characters = List<Char>(), shown = ""
  for character in text.chars { characters.push(character) }
  for at, character in characters {
    if is_blank_symbol(character) {
      shown.push(' ')
    } else if not is_invisible(character)
        or joins_emoji(characters, at)
        or is_in_flag(characters, at) {
      shown.push_char(character)
    }
  }

  unicode.name_key(unicode.words(shown).join(" "))
}

// Braille's empty cell and music's empty note are drawn as spaces.
fn is_blank_symbol(character: Char) -> Bool { character is '\u{2800}' | '\u{1d159}' }

fn is_invisible(character: Char) -> Bool {
  unicode.is_default_ignorable(character)
    or (unicode.category(character) is :control and not character.is_space())
    or character is '\u{fff9}'..='\u{fffc}'
}

// The first of the two may have a skin tone, or the selector that asks for color.
fn joins_emoji(characters: [Char], at: Int) -> Bool {
  characters[at] == '\u{200d}'
    and characters[..at].last_where(it => it is not '\u{fe0f}' | '\u{1f3fb}'..='\u{1f3ff}')
      is some(first)
    and characters.get(at + 1) is some(second)
    and is_emoji(first)
    and is_emoji(second)
}

const emoji_ranges: List<Int> =
  unicode.property_ranges("Extended_Pictographic") else panic("Unicode has that property")

fn is_emoji(character: Char) -> Bool {
  emoji_ranges.chunks(2).any(range => range[0] <= Int(character) <= range[1])
}

// A flag such as Scotland's is a black one, then tags that spell its place, and then an end mark.
fn is_in_flag(characters: [Char], at: Int) -> Bool {
  is_tag(characters[at])
    and characters[..at].last_where(it => not is_tag(it)) == '🏴'
    and characters[at..].first_where(it => not is_tag(it)) == '\u{e007f}'
}

fn is_tag(character: Char) -> Bool { character is '\u{e0020}'..='\u{e007e}' }
