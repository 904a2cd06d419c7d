// What checks have shown about a pupil's signing or watching. Only their teacher is sent this.
import ./scoring { Checked, Part, Played, Reason, Score }
import ./state { State, Teaching }

// `position` is the miss's place in the score's `recent`.
pub data SetAside { key position: Int, partner: Text, reason: Reason }

// `latest_landed` is the result of the pupil's latest check in this part.
pub data Findings { latest_landed: Int?, is_confirmed: Bool, set_aside: List<SetAside> }

// `score` is the one that was worked out from these turns and checks.
pub fn of(
  db: State,
  teaching: Teaching,
  part: Part,
  pupil_id: Str,
  score: Score,
  turns: [Played],
  checks: [Checked],
) -> Findings {
  own = scoring.turns_as(part, pupil_id, turns)
  var set_aside = List<SetAside>()
  for position, turn in scoring.recent_of(own) {
    reason = scoring.reason_to_set_aside(part, turn, checks) else continue
    set_aside.push(SetAside { position, partner: db.name_of(turn.partner_of(part)), reason })
  }

  latest = checks.last_where(check => check.is_of(pupil_id, part))
  Findings {
    latest_landed: latest?.landed,
    is_confirmed: score.is_flagged and latest?.is_shaky_in(db.rounds_started(teaching)) == true,
    set_aside,
  }
}
