// What a teacher writes: sets of similar messages.
import json { Json }
import ./pictures { Picture }

// The watcher has to take in every message at a glance, on a tablet.
pub const max_messages = 8

// A form shows the sentence that follows each `where`.
pub type Title = Text
  where not it.is_blank() and it.char_count() <= 60, "Enter a title of up to 60 characters."

pub type Words = Text
  where not it.is_blank() and it.char_count() <= 120, "Write the message, in up to 120 characters."

// `id` tells a message from the others in its set.
pub data Message { key id: Int, words: Words, picture: Picture = [] }

pub type Messages = List<Message> where 2 <= it.size <= max_messages, "A set needs 2 to 8 messages."

// Without `shows_words`, pupils see only the pictures, so they don't copy a sentence's word order.
pub data SetContent { title: Title, messages: Messages, shows_words: Bool = true }

// A device keeps this beside a set's unsaved changes.
pub SetContent is Json

pub fn SetContent.message(self, id: Int) -> Message {
  @messages.first_where(message => message.id == id) else panic("a played set never changes")
}
