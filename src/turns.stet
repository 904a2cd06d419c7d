// Turns, and every way that they change. Their table is private, so other modules have to show that
// the caller may see or change them.
part of state

// A turn is dealt, and then either played or called off by the teacher.
pub type Stage = dealt | called_off

// `round` counts up through a class's life, and `group` tells that round's pairs apart.
pub data Turn {
  round: Int,
  group: Int,
  set_id: Text,
  signer_id: Text,
  watcher_id: Text,
  stage: Stage = :dealt,
} where signer_id != watcher_id

pub fn Turn.is_open(self) -> Bool { @stage is :dealt }

pub fn Turn.involves(self, pupil_id: Str) -> Bool {
  @signer_id == pupil_id or @watcher_id == pupil_id
}

// The class's id and the turn's own, so a class's turns are together, in the order they were dealt.
pub type TurnKey = (Text, Text)

pub data TurnIndexes { round: store.Index<(Text, Int)> }

pub TurnIndexes is store.Indexes<TurnKey, Turn> {
  fn add_keys(edit self, key: TurnKey, turn: Turn) { @round.add((key.0, turn.round)) }
}

// This is 0 before a class's first round. Only the latest round can have open turns.
fn State.latest_round(self, class_id: Str) -> Int {
  @turns.all().under(class_id).reversed().limit(1).values().first()?.round else 0
}

// By id.
fn State.latest_turns(self, class_id: Str) -> Map<Text, Turn> {
  var found = Map<Text, Turn>()
  for row in @turns.all_with_key(it => it.round, (class_id, @latest_round(class_id))) {
    found[row.key().1] = row.value()
  }

  found
}

pub fn State.deal(edit self, edit tx: saved_state.Tx, teaching: Teaching, take turn: Turn) {
  class_id = teaching.class_id
  if not @is_in(turn.signer_id, class_id) or not @is_in(turn.watcher_id, class_id) {
    fail calls.invalid("One of those pupils has left the class. Check the pairs.")
  }

  @turns.insert((class_id, tx.new_id()), turn)
}

// Ends those of the latest round's open turns that `is_chosen` picks. They count for nobody.
pub fn State.call_off(edit self, teaching: Teaching, is_chosen: fn(Turn) -> Bool) {
  for id in @latest_turns(teaching.class_id).keys() {
    key = (copy teaching.class_id, id)
    turn = @turns.get(key) else continue
    if turn.is_open() and is_chosen(turn) { @turns.put(key, Turn { ..turn, stage: :called_off }) }
  }
}
