// Sets that a teacher can start from. Each practices one part of a sign language's grammar.
import ../share/messages { Message, SetContent, Words }
import ../share/pictures { Picture, StageX, StageY, Sticker, StickerSize, Thing }

pub fn sets() -> List<SetContent> { [placement(), facing(), who_does_what(), feelings(), time()] }

fn placement() -> SetContent {
  SetContent {
    title: "Where is the cat?",
    shows_words: false,
    messages: [
      message(1, "Cat on the box", [at(:box, 200, 195, 160), at(:cat, 195, 115)]),
      message(2, "Cat in the box", [at(:cat, 195, 165), at(:open_box, 200, 195, 160)]),
      message(3, "Cat next to the box", [at(:box, 275, 195, 160), at(:cat, 115, 215)]),
      message(4, "Cat under the box", [at(:cat, 195, 215), at(:box, 208, 84, 160)]),
    ],
  }
}

fn facing() -> SetContent {
  (left, right) = (at(:car, 105, 195, 160), at(:car, 295, 195, 160))
  SetContent {
    title: "Two cars",
    shows_words: false,
    messages: [
      message(1, "Face to face", [left, flipped(right)]),
      message(2, "Back to back", [flipped(left), right]),
      message(3, "One behind the other", [left, right]),
      message(4, "One on top", [at(:car, 200, 195, 160), at(:car, 200, 108, 160)]),
    ],
  }
}

fn who_does_what() -> SetContent {
  SetContent {
    title: "Who gives what?",
    shows_words: false,
    messages: [
      message(1, "Girl gives boy an apple", giving(:girl, :apple, :boy)),
      message(2, "Boy gives girl an apple", giving(:boy, :apple, :girl)),
      message(3, "Girl gives boy a book", giving(:girl, :book, :boy)),
      message(4, "Boy gives girl a book", giving(:boy, :book, :girl)),
    ],
  }
}

fn giving(giver: Thing, gift: Thing, taker: Thing) -> Picture {
  [
    at(giver, 80, 180, 190),
    at(gift, 200, 120, 70),
    at(:arrow, 200, 200, 100),
    at(taker, 320, 180, 190),
  ]
}

fn feelings() -> SetContent {
  SetContent {
    title: "How do I feel?",
    messages: [
      message(1, "Happy", [at(:happy, 200, 140, 200)]),
      message(2, "Sad", [at(:sad, 200, 140, 200)]),
      message(3, "Angry", [at(:angry, 200, 140, 200)]),
      message(4, "Surprised", [at(:surprised, 200, 140, 200)]),
    ],
  }
}

fn time() -> SetContent {
  SetContent {
    title: "When do we swim?",
    messages: [
      message(1, "We swam last week", []),
      message(2, "We swam yesterday", []),
      message(3, "We swim tomorrow", []),
      message(4, "We swim every week", []),
    ],
  }
}

fn message(id: Int, take words: Words, take picture: Picture) -> Message {
  Message { id, words, picture }
}

fn at(thing: Thing, x: StageX, y: StageY, size: StickerSize = 120) -> Sticker {
  Sticker { thing, x, y, size }
}

fn flipped(sticker: Sticker) -> Sticker { Sticker { ..sticker, is_flipped: true } }
