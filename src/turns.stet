// Turns, and every way that they change. Their table is private, so other modules have to show that
// the caller may see or change them.
part of state

// The ids of the message that the signer was shown, and of the one that the watcher chose.
pub data Answer { signed: Int, picked: Int, at: Moment }

pub fn Answer.has_landed(self) -> Bool { @picked == @signed }

// A turn is dealt by the teacher, and is `signing` once the signer has drawn a message. That's kept
// in `State.secrets` until the answer, so nothing here can give it away.
pub type Stage = dealt | signing | answered(Answer) | called_off

// `round` counts up through a class's life, and `group` tells that round's pairs apart.
// `shuffle_seed` sets the order of the watcher's options.
pub data Turn {
  round: Int,
  group: Int,
  set_id: Text,
  signer_id: Text,
  watcher_id: Text,
  shuffle_seed: u32 = 0,
  stage: Stage = :dealt,
} where signer_id != watcher_id

pub fn Turn.is_open(self) -> Bool { @stage is :dealt | :signing }

pub fn Turn.involves(self, pupil_id: Str) -> Bool {
  @signer_id == pupil_id or @watcher_id == pupil_id
}

pub fn Turn.link(self) -> Link { Link { signer_id: @signer_id, watcher_id: @watcher_id } }

pub fn Turn.played(self) -> Played? {
  claim match (@stage, result) {
    (:answered(answer), some(it)) => (it.signer_id, it.watcher_id, it.set_id, it.signed, it.picked)
        == (@signer_id, @watcher_id, @set_id, answer.signed, answer.picked)
      and it.round == @round
    (stage, _) => stage is not :answered(_) and result is none
  }

  :answered(Answer { signed, picked, .. }) = @stage else return none
  Played {
    round: @round,
    signer_id: @signer_id,
    watcher_id: @watcher_id,
    set_id: @set_id,
    signed,
    picked,
  }
}

// The class's id and the turn's own, so a class's turns are together, in the order they were dealt.
pub type TurnKey = (Text, Text)

// Each index key begins with the class's id.
pub data TurnIndexes {
  round: store.Index<(Text, Int)>,
  pupil: store.Index<(Text, Text)>,
  answered_set: store.Index<(Text, Text)>,
  open: store.Index<Text>,
}

pub TurnIndexes is store.Indexes<TurnKey, Turn> {
  fn add_keys(edit self, key: TurnKey, turn: Turn) {
    @round.add((key.0, turn.round))
    @pupil.add((key.0, turn.signer_id))
    @pupil.add((key.0, turn.watcher_id))
    if turn.stage is :answered(_) { @answered_set.add((key.0, turn.set_id)) }
    if turn.is_open() { @open.add(key.0) }
  }
}

// This is 0 before a class's first round. Only the latest round can have open turns.
fn State.latest_round(self, class_id: Str) -> Int {
  claim every key: TurnKey {
    if key.0 == class_id and @turns.row(key) is some(turn) { turn.round <= result }
  }

  @turns.all_by(it => it.round).under(class_id).reversed().limit(1).values().first()?.round else 0
}

fn State.has_open_turns(self, class_id: Str) -> Bool {
  claim result == any key: TurnKey {
    key.0 == class_id and @turns.row(key)?.stage is some(:dealt | :signing)
  }

  not @turns.all_with_key(it => it.open, class_id).keys().is_empty()
}

pub fn State.ensure_round_may_start(self, teaching: Teaching, round: Int) {
  if round != @latest_round(teaching.class_id) + 1 {
    fail calls.invalid("Another round has been started since you planned this one.")
  }

  if @has_open_turns(teaching.class_id) {
    fail calls.invalid("Pupils are still playing. End this round first.")
  }
}

// Each comes with its id.
fn State.latest_turns(self, class_id: Str) -> List<(Text, Turn)> {
  rows = @turns.all_with_key(it => it.round, (class_id, @latest_round(class_id))).to_list()
  rows.map(((key, turn)) => (key.1, turn))
}

fn State.turns_in(self, class_id: Str, round: Int) -> List<(TurnKey, Turn)> {
  claim every (key, turn) in result {
    key.0 == class_id and turn.round == round and identical(@turns.row(key), some(turn))
  }

  claim every key: TurnKey {
    if key.0 == class_id and @turns.row(key) is some(turn) and turn.round == round {
      result.has((key, turn))
    }
  }

  @turns.all_with_key(it => it.round, (class_id, round)).to_list()
}

// Oldest first.
fn State.turns_of(self, class_id: Str, pupil_id: Str) -> List<(TurnKey, Turn)> {
  spec saved = @turns.entries().filter(
    ((key, turn)) => key.0 == class_id
      and (turn.signer_id == pupil_id or turn.watcher_id == pupil_id)
  )
  claim identical(result, saved)

  rows = @turns.all_with_key(it => it.pupil, (class_id, pupil_id)).to_list()
  proof same_members_sorted(rows, saved, (a, b) => a.0 < b.0)
  rows
}

pub spec fn State.was_played(self, class_id: Str, round: Int, link: Link) -> Bool {
  round >= 1 and any key: TurnKey {
    key.0 == class_id
      and @turns.row(key) is some(turn)
      and turn.round == round
      and turn.link() == link
      and turn.stage is :answered(_)
  }
}

spec fn State.is_new_round(self, class_id: Str, round: Int) -> Bool {
  every key: TurnKey { key.0 != class_id or @turns.row(key)?.round != round }
}

// Adds a whole round.
pub fn State.deal(edit self, edit tx: saved_state.Tx, teaching: Teaching, turns: [Turn]) {
  require turns.all(
    turn => @is_in(turn.signer_id, teaching.class_id) and @is_in(turn.watcher_id, teaching.class_id)
  )
  proved require make_a_round(turns)
  proved require every turn in turns {
    turn.round == turns[0].round and @is_new_round(teaching.class_id, turn.round)
  }

  claim every key: TurnKey {
    if (old self).turns.row(key) is none and @turns.row(key) is some(turn) {
      fits_round(key, turn, @turns_in(key.0, turn.round))
    }
  }

  // Each turn gets a key of its own, and no other row changes.
  spec before = @turns
  spec var keys = List<TurnKey>()
  for done, turn in turns {
    invariant keys.size == done
    invariant every i in 0..done {
      keys[i].0 == teaching.class_id
        and before.row(keys[i]) is none
        and identical(@turns.row(keys[i]), some(turns[i]))
    }

    invariant every key: TurnKey { keys.has(key) or identical(@turns.row(key), before.row(key)) }

    key = (copy teaching.class_id, tx.new_id())
    @turns.insert(key, turn)
    spec keys = keys + [key]
  }

  // So the round has these turns, and no others.
  prove every i in 0..turns.size {
    fits_round(keys[i], turns[i], @turns_in(teaching.class_id, turns[i].round))
  } by {
    spec saved = @turns_in(teaching.class_id, turns[i].round)
    prove every j in 0..turns.size { saved.has((keys[j], turns[j])) }
    prove every (key, _) in saved { keys.has(key) }
    prove every (key, other) in saved { key == keys[i] or fit_together(turns[i], other) }
  }
}

// Ends those of the latest round's open turns that `is_chosen` picks. They count for nobody.
pub fn State.call_off(edit self, teaching: Teaching, is_chosen: fn(Turn) -> Bool) {
  for (id, _) in @latest_turns(teaching.class_id) {
    key = (copy teaching.class_id, id)
    turn = @turns.get(key) else continue
    if turn.is_open() and is_chosen(turn) {
      @turns.put(key, Turn { ..turn, stage: :called_off })
      @secrets.remove(key)
    }
  }
}

// The rules allow this only in the change that deletes the class.
pub fn State.remove_turns(edit self, teaching: Teaching) {
  claim every key: TurnKey { key.0 != teaching.class_id or @turns.row(key) is none }
  claim every key: TurnKey {
    key.0 == teaching.class_id or identical(@turns.row(key), (old self).turns.row(key))
  }

  keys = @turns.all().under(teaching.class_id).keys()
  for done, key in keys {
    invariant every other: TurnKey {
      other.0 != teaching.class_id or @turns.row(other) is none or keys[done..].has(other)
    }

    @turns.remove(key)
    @secrets.remove(key)
  }
}

pub spec fn State.stage_of(self, class_id: Str, turn_id: Str) -> Stage? {
  @turns.row((Text(class_id), Text(turn_id)))?.stage
}

pub spec fn State.drawn_in(self, class_id: Str, turn_id: Str) -> Int? {
  @secret_at((Text(class_id), Text(turn_id)))
}

pub fn State.draw(edit self, pupil: Enrolled, turn_id: Str, message_id: Int) {
  claim if succeeds and (old self).stage_of(pupil.class_id, turn_id) is some(:dealt) {
    @drawn_in(pupil.class_id, turn_id) == message_id
  }

  turn = @own_turn(pupil, turn_id)
  if turn.signer_id != pupil.id { fail refusals.not_signer() }
  ensure_turn_is_open(turn)
  if turn.stage is :signing { return }
  if @turn_that_is_up(pupil)?.0 != turn_id { fail calls.invalid("It isn't your turn to sign yet.") }

  key = (copy pupil.class_id, Text(turn_id))
  @turns.put(key, Turn { ..turn, stage: :signing })
  @secrets.insert(key, Private(pupil.id, message_id))
}

// This looks at the secret only once nothing can refuse the answer, and ends the turn as it does.
pub fn State.answer(edit self, pupil: Enrolled, turn_id: Str, picked: Int, at: Moment) {
  spec row = old @turns.row((copy pupil.class_id, Text(turn_id)))
  claim succeeds == (row is some(it) and it.watcher_id == pupil.id and it.stage is :signing)
  claim if succeeds {
    @stage_of(pupil.class_id, turn_id) is some(:answered(it)) and it.picked == picked
  }

  turn = @own_turn(pupil, turn_id)
  if turn.watcher_id != pupil.id { fail refusals.not_watcher() }
  ensure_turn_is_open(turn)
  if turn.stage is :dealt { fail refusals.not_drawn() }

  key = (copy pupil.class_id, Text(turn_id))
  signed = @secret_at(key) else panic("drawing saves a secret")
  @turns.put(key, Turn { ..turn, stage: :answered(Answer { signed, picked, at }) })
  @secrets.remove(key)
}

fn ensure_turn_is_open(turn: Turn) {
  if turn.stage is :answered(_) { fail refusals.answered() }
  if turn.stage is :called_off { fail calls.invalid("Your teacher has ended this turn.") }
}

// This reads anyone's secret. The claim in main.stet says who may call it.
fn State.secret_at(self, key: TurnKey) -> Int? {
  secret = try @secrets.get(key)
  try secret.read(private_rows.read_as(secret.owner))
}
