// What a pupil sees and does during a round, and what both players see during a check.
import calls
import random
import server/backend { Tx, User }
import ../share/messages { Message }
import ./outcomes { Outcome }
import ./refusals
import ./state { Check, Enrolled, State, Turn }

// `secret` is none until the signer asks to see it.
pub data Signing { turn_id: Text, partner: Text, secret: Message?, shows_words: Bool }

// `is_ready` says that the signer has seen their message.
pub data Watching {
  turn_id: Text,
  partner: Text,
  options: List<Message>,
  shows_words: Bool,
  is_ready: Bool,
}

// In a group of three, one rests while the other two play.
pub data Resting { signer: Text, watcher: Text }

pub type Step = waiting | resting(Resting) | signing(Signing) | watching(Watching)

pub data InCheck { id: Text, answered: Int }

// `last` is their latest answered turn in this round, or in this check.
pub data Play {
  class_name: Text,
  is_away: Bool,
  step: Step,
  last: Outcome?,
  in_check: InCheck? = none,
}

// This is none for someone who isn't in a class.
export query now(user: User, db: State) -> Play? {
  // The signer is shown the message that the answer will be marked against.
  claim if succeeds and result?.step is some(:signing(turn)) and turn.secret is some(shown) {
    if result?.in_check is some(check) {
      db.drawn_in_check(check.id) == shown.id
    } else {
      db.pupils.row(user.id) is some(place)
        and db.drawn_in(place.class_id, turn.turn_id) == shown.id
    }
  }

  pupil = try db.find_enrolled(user.id)
  (class_name, is_away) = (db.class_name(pupil), pupil.is_away)
  (id, check) = db.own_current_check(pupil) else return Play {
    class_name,
    is_away,
    step: step_of(db, pupil),
    last: last_outcome(db, pupil),
  }

  Play {
    class_name,
    is_away,
    step: step_in_check(db, pupil.id, id, check),
    last: last_in_check(db, pupil.id, id, check),
    in_check: InCheck { id, answered: check.answers.size },
  }
}

fn last_outcome(db: State, pupil: Enrolled) -> Outcome? {
  db.own_current_turns(pupil)
    .filter_map(((id, turn)) => outcomes.of_turn(db, pupil, id, turn))
    .last()
}

fn step_of(db: State, pupil: Enrolled) -> Step {
  (turn_id, turn) = db.turn_that_is_up(pupil) else return :waiting
  (signer, watcher) = (db.name_of(turn.signer_id), db.name_of(turn.watcher_id))
  content = db.content_of(turn.set_id)
  shows_words = content.shows_words
  if turn.signer_id == pupil.id {
    secret = db.own_secret(pupil, turn_id).map(id => content.message(id))
    :signing(Signing { turn_id, partner: watcher, secret, shows_words })
  } else if turn.watcher_id == pupil.id {
    options = shuffled(content.messages, turn.shuffle_seed)
    is_ready = turn.stage is :signing
    :watching(Watching { turn_id, partner: signer, options, shows_words, is_ready })
  } else {
    :resting(Resting { signer, watcher })
  }
}

// Nothing is shown of a check that was ended early.
pub fn last_in_check(db: State, user_id: Str, id: Str, check: Check) -> Outcome? {
  proved require db.is_player_in(user_id, id)

  if check.stage is :called_off { none } else { outcomes.of_check(db, user_id, id, check).last() }
}

pub fn step_in_check(db: State, user_id: Str, id: Str, check: Check) -> Step {
  if not check.is_open() { return :waiting }

  (turn_id, content) =
    (outcomes.turn_id_in_check(id, check.answers.size + 1), db.content_of(check.set_id))
  shows_words = content.shows_words
  if check.signer_id() == user_id {
    secret = db.own_check_secret(user_id, id).map(message_id => content.message(message_id))
    :signing(Signing { turn_id, partner: db.name_of(check.watcher_id()), secret, shows_words })
  } else {
    options = shuffled(content.messages, check.shuffle_seeds[check.answers.size])
    (partner, is_ready) = (db.name_of(check.signer_id()), check.stage is :signing)
    :watching(Watching { turn_id, partner, options, shows_words, is_ready })
  }
}

// If the options were always in one order, a signer could just sign "the second one".
fn shuffled(messages: [Message], seed: u32) -> List<Message> {
  var options: List<Message> = copy messages, generator = random.new(seed)
  generator.shuffle(edit options)
  options
}

// Picks the signer's message. Each is as likely as any other, whatever has come up before, so the
// watcher can't rule one out. Asking again changes nothing.
export mutation draw(edit db: State, edit tx: Tx, turn_id: Text) {
  claim if succeeds {
    db.has_only_drawn(old db, tx.user_id, turn_id) and identical(tx, old tx)
  }

  // The choice rests on a new random number alone, and on nothing that the watcher has been sent.
  claim before State.draw(_, pupil, _, message_id) {
    messages = (old db).content_of((old db).own_turn(pupil, turn_id).set_id).messages
    last Random.below(count) returned at
      and count == messages.size
      and message_id == messages[at].id
  }

  pupil = db.enrolled(tx.user_id)
  messages = db.content_of(db.own_turn(pupil, turn_id).set_id).messages
  db.draw(pupil, turn_id, messages[Random.below(messages.size)].id)
}

export mutation answer(edit db: State, edit tx: Tx, turn_id: Text, message_id: Int) {
  claim if succeeds {
    db.pupils.row(tx.user_id) is some(place)
      and db.stage_of(place.class_id, turn_id) is some(:answered(saved))
      and saved.picked == message_id
  }

  pupil = db.enrolled(tx.user_id)
  refusals.ensure_offered(db.content_of(db.own_turn(pupil, turn_id).set_id), message_id)
  db.answer(pupil, turn_id, message_id, tx.now)
}
