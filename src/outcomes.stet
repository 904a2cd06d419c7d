// A turn that has been answered, as one of its two pupils sees it.
import ../share/messages { Message }
import ./state { Enrolled, State, Turn }

pub data Outcome {
  key turn_id: Text,
  was_signer: Bool,
  partner: Text,
  has_landed: Bool,
  signed: Message,
  picked: Message,
  shows_words: Bool,
  at: Moment,
}

// This is none for a turn that has no answer.
pub fn of_turn(db: State, pupil: Enrolled, turn_id: Str, turn: Turn) -> Outcome? {
  // A pupil sees nothing of a classmate's turns with anyone else.
  proved require turn.signer_id == pupil.id or turn.watcher_id == pupil.id

  :answered(answer) = turn.stage else return none
  (content, was_signer) = (db.content_of(turn.set_id), turn.signer_id == pupil.id)
  Outcome {
    turn_id,
    was_signer,
    partner: db.name_of(if was_signer { turn.watcher_id } else { turn.signer_id }),
    has_landed: answer.has_landed(),
    signed: content.message(answer.signed),
    picked: content.message(answer.picked),
    shows_words: content.shows_words,
    at: answer.at,
  }
}
