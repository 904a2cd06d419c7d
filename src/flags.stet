// Ties a pupil's scores and flags to the saved turns and checks. Each query that sends a score
// claims `bears_out` of it.
part of state

// The answered turns in which the pupil had this part in this class, in the order they were dealt.
spec fn State.answers_as(self, part: Part, class_id: Str, pupil_id: Str) -> [Played] {
  @answers_of(class_id, pupil_id).filter(it => if part is :signer {
    it.signer_id == pupil_id
  } else {
    it.watcher_id == pupil_id
  })
}

spec fn State.answers_of(self, class_id: Str, pupil_id: Str) -> [Played] {
  @turns.entries()
    .filter(
      ((key, turn)) => key.0 == class_id
        and (turn.signer_id == pupil_id or turn.watcher_id == pupil_id)
    )
    .filter_map(((_, turn)) => turn.played())
}

// In the order they began.
spec fn State.finished_checks(self, class_id: Str) -> [Checked] {
  @checks.entries()
    .filter(((_, check)) => check.class_id == class_id)
    .filter_map(((_, check)) => check.checked())
}

pub spec fn State.bears_out(self, score: Score, part: Part, class_id: Str, pupil_id: Str) -> Bool {
  scoring.is_right(score, part, @answers_as(part, class_id, pupil_id), @finished_checks(class_id))
}

// All that deleting an account changes. Counts and flags come from the turns and the checks, which
// stay.
pub spec fn State.has_only_lost_name(self, before: State, id: Str) -> Bool {
  // A new table won't compile until it's listed here.
  State { names, classes, pupils, sets, turns, secrets, checks, check_secrets } = self
  names.row(id) is none
    and names.differs_only_at(before.names, id)
    and identical(classes, before.classes)
    and identical(pupils, before.pupils)
    and identical(sets, before.sets)
    and identical(turns, before.turns)
    and identical(secrets, before.secrets)
    and identical(checks, before.checks)
    and identical(check_secrets, before.check_secrets)
}

// Whatever "recent" comes to mean, nobody is flagged without these two saved misses.
pub spec fn State.has_two_misses(self, part: Part, class_id: Str, pupil_id: Str) -> Bool {
  any a: TurnKey {
    any b: TurnKey {
      a.0 == class_id
        and b.0 == class_id
        and @turns.row(a) is some(first)
        and @turns.row(b) is some(second)
        and first.stage is :answered(x)
        and x.picked != x.signed
        and second.stage is :answered(y)
        and y.picked != y.signed
        and if part is :signer {
          first.signer_id == pupil_id
            and second.signer_id == pupil_id
            and first.watcher_id != second.watcher_id
        } else {
          first.watcher_id == pupil_id
            and second.watcher_id == pupil_id
            and first.signer_id != second.signer_id
        }
    }
  }
}

pub proof fn one_partner_never_flags(
  db: State,
  score: Score,
  part: Part,
  class_id: Str,
  pupil_id: Str,
) {
  require db.bears_out(score, part, class_id, pupil_id) and score.is_flagged
  claim db.has_two_misses(part, class_id, pupil_id)
}
