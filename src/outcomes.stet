// A turn that has been answered, as one of its two players sees it.
import ../share/messages { Message, SetContent }
import ./state { Answer, Check, Enrolled, State, Turn }

pub data Outcome {
  key turn_id: Text,
  was_signer: Bool,
  partner: Text,
  has_landed: Bool,
  signed: Message,
  picked: Message,
  shows_words: Bool,
  at: Moment,
}

// This is none for a turn that has no answer.
pub fn of_turn(db: State, pupil: Enrolled, turn_id: Str, turn: Turn) -> Outcome? {
  // A pupil sees nothing of a classmate's turns with anyone else.
  proved require turn.signer_id == pupil.id or turn.watcher_id == pupil.id

  :answered(answer) = turn.stage else return none
  was_signer = turn.signer_id == pupil.id
  partner = db.name_of(if was_signer { turn.watcher_id } else { turn.signer_id })
  describe(turn_id, was_signer, partner, db.content_of(turn.set_id), answer)
}

// A check's answered turns, oldest first.
pub fn of_check(db: State, user_id: Str, id: Str, check: Check) -> List<Outcome> {
  // Only its pupil and their teacher see how a check went.
  proved require db.is_player_in(user_id, id)

  (content, was_signer) = (db.content_of(check.set_id), check.signer_id() == user_id)
  partner = db.name_of(if was_signer { check.watcher_id() } else { check.signer_id() })
  List.filled_by(check.answers.size, i => {
    describe(turn_id_in_check(id, i + 1), was_signer, partner, content, check.answers[i])
  })
}

// The page tells one turn from another by this.
pub fn turn_id_in_check(check_id: Str, number: Int) -> Text { "{check_id}-{number}" }

fn describe(
  turn_id: Str,
  was_signer: Bool,
  partner: Str,
  content: SetContent,
  answer: Answer,
) -> Outcome {
  Outcome {
    turn_id,
    was_signer,
    partner,
    has_landed: answer.has_landed(),
    signed: content.message(answer.signed),
    picked: content.message(answer.picked),
    shows_words: content.shows_words,
    at: answer.at,
  }
}
