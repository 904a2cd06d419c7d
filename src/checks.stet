// How a teacher starts a check of one pupil, plays it with them, and ends it early.
import server/backend { Staff, Tx }
import ../share/messages { Message }
import ./outcomes { Outcome }
import ./refusals
import ./scoring { Part }
import ./sets
import ./state { State }
import ./steps { InCheck, Step }

// `part` is the pupil's. Returns the check's id.
export mutation start(
  _: Staff,
  edit db: State,
  edit tx: Tx,
  class_id: Text,
  pupil_id: Text,
  part: Part,
  set_id: Text,
) -> Text {
  teaching = db.teaching(tx.user_id, class_id)
  sets.lock_for_play(edit db, tx.user_id, set_id)
  db.start_check(edit tx, teaching, pupil_id, part, set_id)
}

// If the check has just finished, its result stands.
export mutation end(_: Staff, edit db: State, edit tx: Tx, check_id: Text) {
  teaching = db.teaching(tx.user_id, db.own_check(tx.user_id, check_id).class_id)
  db.call_off_check(teaching, (id, _) => id == check_id)
}

pub data OpenCheck { key id: Text, pupil: Text }

// There's at most one for each of the teacher's classes.
export query open(teacher: Staff, db: State) -> List<OpenCheck> {
  db.open_checks_of(teacher.id)
    .map(((id, check)) => OpenCheck { id, pupil: db.name_of(check.pupil_id) })
}

// The teacher's side of a check. The pupil's is `playing.now`.
pub data CheckPlay {
  class_id: Text,
  pupil: Text,
  part: Part,
  step: Step,
  last: Outcome?,
  in_check: InCheck,
  landed: Int?,
}

export query now(teacher: Staff, db: State, check_id: Text) -> CheckPlay {
  claim if succeeds { db.is_player_in(teacher.id, check_id) }

  // The signer is shown the message that the answer will be marked against.
  claim if succeeds and result.step is :signing(turn) and turn.secret is some(shown) {
    db.drawn_in_check(check_id) == shown.id
  }

  check = db.own_check(teacher.id, check_id)
  CheckPlay {
    class_id: check.class_id,
    pupil: db.name_of(check.pupil_id),
    part: check.part,
    step: steps.in_check(db, teacher.id, check_id, check),
    last: steps.last_in_check(db, teacher.id, check_id, check),
    in_check: InCheck { id: check_id, answered: check.answers.size },
    landed: check.landed(),
  }
}

// What a turn's message is drawn from. Both players have just been shown the one that was signed in
// the turn before, so it's left out, unless that would tell the watcher which comes next.
fn drawable(messages: [Message], last_signed: Int?) -> List<Message> {
  claim if last_signed is none or messages.size == 2 { identical(result, messages) }
  claim if messages.size > 2 and messages.all_distinct(it => it.id) {
    identical(result, messages.filter(it => it.id != last_signed))
  }

  // Whatever the watcher has seen, there are two different messages that it could be.
  claim if messages.size >= 2 and messages.all_distinct(it => it.id) {
    result.size >= 2 and result[0].id != result[1].id
  }

  others = messages.filter(it => it.id != last_signed)
  if others.size >= 2 { others } else { messages }
}

// Picks the message for whichever of the two is signing. Asking again changes nothing. `number`
// counts the turns from 1.
export mutation draw(edit db: State, edit tx: Tx, check_id: Text, number: Int) {
  claim if succeeds {
    db.has_only_drawn_in_check(old db, tx.user_id, check_id) and identical(tx, old tx)
  }

  // The choice rests only on a new random number, and on what was signed in the turn before.
  claim before State.draw_in_check(_, user_id, _, _, message_id) {
    saved = (old db).own_check(user_id, check_id)
    choices = drawable((old db).content_of(saved.set_id).messages, saved.answers.last()?.signed)
    last Random.below(count) returned at and count == choices.size and message_id == choices[at].id
  }

  // With three messages or more, a new secret is never the one that was signed in the turn before.
  claim if succeeds {
    saved = (old db).own_check(tx.user_id, check_id)
    messages = (old db).content_of(saved.set_id).messages
    if saved.stage is :dealt and messages.size > 2 and messages.all_distinct(it => it.id) {
      db.drawn_in_check(check_id) != saved.answers.last()?.signed
    }
  }

  check = db.own_check(tx.user_id, check_id)
  choices = drawable(db.content_of(check.set_id).messages, check.answers.last()?.signed)
  db.draw_in_check(tx.user_id, check_id, number, choices[Random.below(choices.size)].id)
}

export mutation answer(edit db: State, edit tx: Tx, check_id: Text, number: Int, message_id: Int) {
  claim if succeeds {
    (old db).answers_in_check(check_id).size == number - 1
      and db.answers_in_check(check_id).size == number
      and db.answers_in_check(check_id)[number - 1].picked == message_id
  }

  refusals.ensure_offered(db.content_of(db.own_check(tx.user_id, check_id).set_id), message_id)
  db.answer_in_check(tx.user_id, check_id, number, message_id, tx.now)
}
