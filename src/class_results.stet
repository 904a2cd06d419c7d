// A whole class's results, for its teacher.
import server/backend { Staff }
import ../share/messages { Message }
import ./findings { ClassChecks, Findings }
import ./mix_ups { MixUp }
import ./pupils
import ./scoring { Played, Score }
import ./state { State }

pub data PupilScores {
  key id: Text,
  name: Text,
  signing: Score,
  watching: Score,
  signing_findings: Findings,
  watching_findings: Findings,
}

export query by_pupil(teacher: Staff, db: State, class_id: Text) -> List<PupilScores> {
  claim succeeds == (db.classes.row(class_id)?.teacher_id == teacher.id)
  claim if succeeds {
    every row in result {
      db.bears_out(row.signing, :signer, class_id, row.id)
        and db.bears_out(row.watching, :watcher, class_id, row.id)
    }
  }

  // No pupil is left out, so no flag is.
  claim if succeeds {
    every id: Text {
      result.any(row => row.id == id) == (db.pupils.row(id)?.class_id == class_id)
    }
  }

  teaching = db.teaching(teacher.id, class_id)
  checks = ClassChecks(db, teaching)
  pupils.roster(db, teaching).map(pupil => {
    (id, name, turns) = (pupil.id, pupil.name, db.results_of(teaching, pupil.id))
    (signing, signing_findings) = checks.assess(db, :signer, id, turns)
    (watching, watching_findings) = checks.assess(db, :watcher, id, turns)
    PupilScores { id, name, signing, watching, signing_findings, watching_findings }
  })
}

pub data PlayedSet { key id: Text, title: Text }
pub data MessageScore { message: Message, played: Int, landed: Int }

// `choices` has every set that the class has played, beginning with the latest.
pub data SetResults {
  set_id: Text,
  choices: List<PlayedSet>,
  messages: List<MessageScore>,
  mix_ups: List<MixUp>,
}

// Gives the latest set unless `set_id` names another that the class has played, and none if it
// hasn't played any.
export query by_message(teacher: Staff, db: State, class_id: Text, set_id: Text) -> SetResults? {
  claim succeeds == (db.classes.row(class_id)?.teacher_id == teacher.id)

  teaching = db.teaching(teacher.id, class_id)
  ids = db.played_set_ids(teaching)
  chosen = if ids.has(set_id) { set_id } else { try ids.first() }
  turns = db.results_with_set(teaching, chosen)
  SetResults {
    set_id: chosen,
    choices: ids.map(id => PlayedSet { id, title: db.content_of(id).title }),
    messages: db.content_of(chosen).messages.map(message => message_score(message, turns)),
    mix_ups: mix_ups.among(db, turns),
  }
}

fn message_score(message: Message, turns: [Played]) -> MessageScore {
  MessageScore {
    message,
    played: turns.count(turn => turn.signed == message.id),
    landed: turns.count(turn => turn.signed == message.id and turn.has_landed()),
  }
}
