// How a message is drawn, wherever it appears.
import ../../share/messages { Message, SetContent }
import ../../share/pictures { stage_height, stage_width, Sticker }
import ./isolated_view { Isolated }

// A message that has no picture always shows its words.
pub view MessageCard(message: Message, shows_words: Bool = true) {
  <span class="message" class.only-words={message.picture.is_empty()}>
    if not message.picture.is_empty() {
      <PictureView stickers={message.picture} aria-label={if not shows_words { message.words }}/>
    }
    if shows_words or message.picture.is_empty() {
      <span class="words"><Isolated text={message.words}/></span>
    }
  </span>
}

// The first few messages of a set, for a teacher to know it by.
pub view SetPreview(content: SetContent) {
  <span class="set-preview" aria-hidden="true">
    for i, message in content.messages if i < 4 {
      <MessageCard message={message} shows_words={false}/>
    }
  </span>
}

pub view PictureView(stickers: [Sticker], ...svg) {
  <svg class="stage" viewBox="0 0 {stage_width} {stage_height}" ...>
    <Floor/>
    for i, sticker in stickers key i { <StickerView sticker={sticker}/> }
  </svg>
}

pub view Floor() {
  <rect class="floor" y={stage_height - 50} width={stage_width} height="50"/>
}

pub view StickerView(sticker: Sticker, ...image) {
  live mirror = if sticker.is_flipped { -1 } else { 1 }

  <image
    href="/things/{sticker.thing.name}.svg"
    x={-sticker.size / 2}
    y={-sticker.size / 2}
    width={sticker.size}
    height={sticker.size}
    transform="translate({sticker.x} {sticker.y}) rotate({sticker.quarter_turns * 90}) scale({@mirror} 1)"
    ...
  />
}
