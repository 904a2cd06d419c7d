// What a player is shown in a round or a check: the step that they're on, and how their last turn
// came out.
import random
import ../share/messages { Message }
import ./outcomes { Outcome }
import ./state { Check, Enrolled, State, Turn }

// `secret` is none until the signer asks to see it.
pub data Signing { turn_id: Text, partner: Text, secret: Message?, shows_words: Bool }

// `is_ready` says that the signer has seen their message.
pub data Watching {
  turn_id: Text,
  partner: Text,
  options: List<Message>,
  shows_words: Bool,
  is_ready: Bool,
}

// In a group of three, one rests while the other two play.
pub data Resting { signer: Text, watcher: Text }

pub type Step = waiting | resting(Resting) | signing(Signing) | watching(Watching)

pub data InCheck { id: Text, answered: Int }

pub fn in_round(db: State, pupil: Enrolled) -> Step {
  (id, turn) = db.turn_that_is_up(pupil) else return :waiting
  Turn { signer_id, watcher_id, set_id, shuffle_seed, .. } = turn
  if not turn.involves(pupil.id) {
    return :resting(Resting { signer: db.name_of(signer_id), watcher: db.name_of(watcher_id) })
  }

  is_drawn = turn.stage is :signing
  open = OpenTurn { id, signer_id, watcher_id, set_id, shuffle_seed, is_drawn }
  open.shown_to(db, pupil.id, own_secret: () => db.own_secret(pupil, id))
}

pub fn in_check(db: State, user_id: Str, id: Str, check: Check) -> Step {
  if not check.is_open() { return :waiting }

  turn_id = outcomes.turn_id_in_check(id, check.answers.size + 1)
  open = OpenTurn {
    id: turn_id,
    signer_id: check.signer_id(),
    watcher_id: check.watcher_id(),
    set_id: check.set_id,
    shuffle_seed: check.shuffle_seeds[check.answers.size],
    is_drawn: check.stage is :signing,
  }

  open.shown_to(db, user_id, own_secret: () => db.own_check_secret(user_id, id))
}

// The turn that's being played, whether it's a round's or a check's.
data OpenTurn {
  id: Str,
  signer_id: Str,
  watcher_id: Str,
  set_id: Str,
  shuffle_seed: u32,
  is_drawn: Bool,
}

// The user is one of its two players. Only for the signer is the secret looked up.
fn OpenTurn.shown_to(self, db: State, user_id: Str, own_secret: fn() -> Int?) -> Step {
  content = db.content_of(@set_id)
  (turn_id, shows_words) = (@id, content.shows_words)
  if @signer_id == user_id {
    secret = own_secret().map(message_id => content.message(message_id))
    :signing(Signing { turn_id, partner: db.name_of(@watcher_id), secret, shows_words })
  } else {
    (partner, options) = (db.name_of(@signer_id), shuffled(content.messages, @shuffle_seed))
    :watching(Watching { turn_id, partner, options, shows_words, is_ready: @is_drawn })
  }
}

// If the options were always in one order, a signer could just sign "the second one".
fn shuffled(messages: [Message], seed: u32) -> List<Message> {
  var options: List<Message> = copy messages, generator = random.new(seed)
  generator.shuffle(edit options)
  options
}

pub fn last_in_round(db: State, pupil: Enrolled) -> Outcome? {
  db.own_current_turns(pupil)
    .filter_map(((id, turn)) => outcomes.of_turn(db, pupil, id, turn))
    .last()
}

// Nothing is shown of a check that was ended early.
pub fn last_in_check(db: State, user_id: Str, id: Str, check: Check) -> Outcome? {
  proved require db.is_player_in(user_id, id)

  if check.stage is :called_off { none } else { outcomes.of_check(db, user_id, id, check).last() }
}
