// A pupil's Play screen, and how they play a round's turns. A check's are played in checks.stet.
import server/backend { Tx, User }
import ./outcomes { Outcome }
import ./refusals
import ./state { State }
import ./steps { InCheck, Step }

// `last` is their latest answered turn in this round, or in this check.
pub data Play {
  class_name: Text,
  is_away: Bool,
  step: Step,
  last: Outcome?,
  in_check: InCheck? = none,
}

// This is none for someone who isn't in a class.
export query now(user: User, db: State) -> Play? {
  // The signer is shown the message that the answer will be marked against.
  claim if succeeds and result?.step is some(:signing(turn)) and turn.secret is some(shown) {
    if result?.in_check is some(check) {
      db.drawn_in_check(check.id) == shown.id
    } else {
      db.pupils.row(user.id) is some(place)
        and db.drawn_in(place.class_id, turn.turn_id) == shown.id
    }
  }

  pupil = try db.find_enrolled(user.id)
  (class_name, is_away) = (db.class_name(pupil), pupil.is_away)
  (id, check) = db.own_current_check(pupil) else return Play {
    class_name,
    is_away,
    step: steps.in_round(db, pupil),
    last: steps.last_in_round(db, pupil),
  }

  Play {
    class_name,
    is_away,
    step: steps.in_check(db, pupil.id, id, check),
    last: steps.last_in_check(db, pupil.id, id, check),
    in_check: InCheck { id, answered: check.answers.size },
  }
}

// Picks the signer's message. Each is as likely as any other, whatever has come up before, so the
// watcher can't rule one out. Asking again changes nothing.
export mutation draw(edit db: State, edit tx: Tx, turn_id: Text) {
  claim if succeeds {
    db.has_only_drawn(old db, tx.user_id, turn_id) and identical(tx, old tx)
  }

  // The choice rests on a new random number alone, and on nothing that the watcher has been sent.
  claim before State.draw(_, pupil, _, message_id) {
    messages = (old db).content_of((old db).own_turn(pupil, turn_id).set_id).messages
    last Random.below(count) returned at
      and count == messages.size
      and message_id == messages[at].id
  }

  pupil = db.enrolled(tx.user_id)
  messages = db.content_of(db.own_turn(pupil, turn_id).set_id).messages
  db.draw(pupil, turn_id, messages[Random.below(messages.size)].id)
}

export mutation answer(edit db: State, edit tx: Tx, turn_id: Text, message_id: Int) {
  claim if succeeds {
    db.pupils.row(tx.user_id) is some(place)
      and db.stage_of(place.class_id, turn_id) is some(:answered(saved))
      and saved.picked == message_id
  }

  pupil = db.enrolled(tx.user_id)
  refusals.ensure_offered(db.content_of(db.own_turn(pupil, turn_id).set_id), message_id)
  db.answer(pupil, turn_id, message_id, tx.now)
}
