// A turn that has been answered, as one of its two players sees it.
import ../share/groups { Link }
import ../share/messages { Message }
import ./state { Answer, Check, Enrolled, State, Turn }

pub data Outcome {
  key turn_id: Text,
  was_signer: Bool,
  partner: Text,
  has_landed: Bool,
  signed: Message,
  picked: Message,
  shows_words: Bool,
  at: Moment,
}

// This is none for a turn that has no answer.
pub fn of_turn(db: State, pupil: Enrolled, turn_id: Str, turn: Turn) -> Outcome? {
  // A pupil sees nothing of a classmate's turns with anyone else.
  proved require turn.signer_id == pupil.id or turn.watcher_id == pupil.id

  :answered(answer) = turn.stage else return none
  describe(db, pupil.id, turn_id, turn.link(), turn.set_id, answer)
}

// A check's answered turns, oldest first.
pub fn of_check(db: State, user_id: Str, id: Str, check: Check) -> List<Outcome> {
  link = Link { signer_id: check.signer_id(), watcher_id: check.watcher_id() }
  List.filled_by(check.answers.size, i => {
    describe(db, user_id, check_turn_id(id, i + 1), link, check.set_id, check.answers[i])
  })
}

// The page tells one turn from another by this.
pub fn check_turn_id(check_id: Str, number: Int) -> Text { "{check_id}-{number}" }

fn describe(
  db: State,
  user_id: Str,
  turn_id: Str,
  link: Link,
  set_id: Str,
  answer: Answer,
) -> Outcome {
  (content, was_signer) = (db.content_of(set_id), link.signer_id == user_id)
  Outcome {
    turn_id,
    was_signer,
    partner: db.name_of(if was_signer { link.watcher_id } else { link.signer_id }),
    has_landed: answer.has_landed(),
    signed: content.message(answer.signed),
    picked: content.message(answer.picked),
    shows_words: content.shows_words,
    at: answer.at,
  }
}
