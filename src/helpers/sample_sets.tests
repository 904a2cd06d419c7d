// Sets of messages, for any test.
import ../../share/messages { Message, SetContent }

// The messages are 1 "on", 2 "in", 3 "under" and 4 "behind".
pub fn cat_set() -> SetContent {
  places = ["on", "in", "under", "behind"]
  messages = List.filled_by(4, i => Message { id: i + 1, words: "cat {places[i]} box" })
  SetContent { title: "Cats", messages }
}

// Another of the cat set's messages.
pub fn other_than(message_id: Int) -> Int { message_id % 4 + 1 }

pub fn other_words(words: Str) -> Text {
  if words == "cat on box" { "cat in box" } else { "cat on box" }
}

// The same message id means something else in each set.
pub fn dog_set() -> SetContent {
  messages =
    cat_set().messages.map(it => Message { id: it.id, words: it.words.replace("cat", "dog") })
  SetContent { title: "Dogs", messages }
}

// The messages' ids run down from `size`, so that none is mistaken for its position.
pub fn numbered_set(title: Str, size: Int) -> SetContent {
  messages = List.filled_by(size, i => Message { id: size - i, words: "{title} {size - i}" })
  SetContent { title, messages }
}
