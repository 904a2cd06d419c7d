// What checks have shown about a pupil's signing or watching. Only their teacher is sent this.
import ../share/check_results { is_clear }
import ./scoring { Checked, Part, Score }

// `latest_landed` is the result of the pupil's latest check in this part.
pub data Findings { latest_landed: Int?, is_confirmed: Bool }

// `checks` has all of the class's, oldest first.
pub fn of(part: Part, pupil_id: Str, score: Score, checks: [Checked]) -> Findings {
  latest = checks.last_where(check => check.is_of(pupil_id, part))
  Findings {
    latest_landed: latest?.landed,
    is_confirmed: score.is_flagged and latest is some(check) and not is_clear(check.landed),
  }
}
