// A message's picture is a few stickers on a stage. Each thing is drawn in site/public/things.

pub const stage_width = 400
pub const stage_height = 300
pub const max_stickers = 10

pub type Thing =
  | cat
  | dog
  | bird
  | fish
  | girl
  | boy
  | box
  | open_box
  | table
  | chair
  | bed
  | house
  | tree
  | car
  | ball
  | apple
  | cup
  | book
  | arrow
  | sun
  | moon
  | rain
  | happy
  | sad
  | angry
  | surprised

pub fn Thing.label(self) -> Text { @name.replace("_", " ") }

pub type StageX = Int where 0 <= it <= stage_width
pub type StageY = Int where 0 <= it <= stage_height
pub type StickerSize = Int where 40 <= it <= 260
pub type QuarterTurns = Int where 0 <= it <= 3

// `x` and `y` are its center.
pub data Sticker {
  thing: Thing,
  x: StageX,
  y: StageY,
  size: StickerSize = 120,
  is_flipped: Bool = false,
  quarter_turns: QuarterTurns = 0,
}

// Later stickers cover earlier ones. A message that's only words has none.
pub type Picture = List<Sticker> where it.size <= max_stickers, "A picture has up to 10 things."

// A sticker stops at the stage's edge, so that it can't be lost.
pub fn Sticker.move_to(edit self, x: Int, y: Int) {
  @x = x.clamp(0, stage_width)
  @y = y.clamp(0, stage_height)
}

pub fn Sticker.grow(edit self, amount: Int) { @size = (@size + amount).clamp(40, 260) }

pub fn Sticker.turn(edit self) { @quarter_turns = (@quarter_turns + 1) % 4 }
