// What checks have shown about a pupil's signing or watching. Only their teacher is sent this.
import ./scoring { Checked, Part, Played, Reason, Score }
import ./state { State, Teaching }

// `position` is the miss's place in the score's `recent`.
pub data SetAside { key position: Int, partner: Text, reason: Reason }

// `latest_landed` is the result of the pupil's latest check in this part.
pub data Findings { latest_landed: Int?, is_confirmed: Bool, set_aside: List<SetAside> }

// A class's finished checks, oldest first, and the round that it has reached.
pub type ClassChecks { checks: List<Checked>, rounds_started: Int }

pub fn ClassChecks.new(db: State, teaching: Teaching) -> ClassChecks {
  ClassChecks {
    checks: db.finished_checks_for(teaching),
    rounds_started: db.rounds_started(teaching),
  }
}

// A pupil's score in one part, with the findings that explain it. `turns` is oldest first.
pub fn ClassChecks.assess(
  self,
  db: State,
  part: Part,
  pupil_id: Str,
  turns: [Played],
) -> (Score, Findings) {
  score = scoring.score(part, pupil_id, turns, @checks)
  latest = @checks.last_where(check => check.is_of(pupil_id, part))
  found = Findings {
    latest_landed: latest?.landed,
    is_confirmed: score.is_flagged and latest?.is_shaky_in(@rounds_started) == true,
    set_aside: @set_aside_among(db, part, scoring.turns_as(part, pupil_id, turns)),
  }

  (score, found)
}

fn ClassChecks.set_aside_among(self, db: State, part: Part, own: [Played]) -> List<SetAside> {
  var set_aside = List<SetAside>()
  for position, turn in scoring.recent_of(own) {
    reason = scoring.reason_to_set_aside(part, turn, @checks) else continue
    set_aside.push(SetAside { position, partner: db.name_of(turn.partner_of(part)), reason })
  }

  set_aside
}
