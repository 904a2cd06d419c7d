// The rules that run after every change, whichever mutation made it. If one is broken, nothing is
// saved. Each `proved require` has `stet prove` show that no mutation ever breaks that rule.
//
// Most are in the four files named below, where each group is followed by its helpers. Throughout,
// `was` is none for a row that's being added, and `now` for one that's being removed.
part of state

pub State is saved_state.Stored {
  keeps_members = true
  keeps_jobs = true
  staff_role = Role.teacher.rank()

  fn rules(before: State, after: State, edit tx: saved_state.Tx) {
    // A new table won't compile until it's listed here. Give it rules too.
    State { names: _, classes, pupils: _, sets: _, turns, secrets: _, checks, check_secrets: _ } =
      after

    // name_rules.stet
    keep_name_rules(before, after, edit tx)

    // class_rules.stet
    keep_class_rules(before, after, edit tx)
    keep_set_rules(before, after, edit tx)
    keep_place_rules(before, after, edit tx)

    // turn_rules.stet
    keep_turn_rules(before, after, edit tx)
    keep_round_rules(before, after, edit tx)
    keep_secret_rules(before, after, edit tx)

    // check_rules.stet
    keep_check_rules(before, after, edit tx)
    keep_check_secret_rules(before, after, edit tx)
    keep_checked_pupil_rules(before, after, edit tx)

    // The rules on turns and on checks imply these two. They're stated apart so that a slip there
    // can't break them. Keep them in this function, since Stet passes the groups' proofs on to each
    // mutation only if it has a `proved require` of its own.
    kept_answers = tx.keeps_rule(
      "each turn takes one answer",
      turns.all_changes(before.turns, (key, was, now) => {
        is_deleted_with_class = now is none and not classes.has(key.0)
        was?.stage is not some(:answered(_)) or now == was or is_deleted_with_class
      }),
    )
    proved require kept_answers

    kept_check_answers = tx.keeps_rule(
      "each turn of a check takes one answer",
      checks.all_changes(before.checks, (_, was, now) => {
        previous = was else return true
        check = now else return not classes.has(previous.class_id)
        begins_with(check.answers, previous.answers)
      }),
    )
    proved require kept_check_answers
  }
}
