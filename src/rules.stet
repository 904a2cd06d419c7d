// The rules that run after every change, whichever mutation made it. If one is broken, nothing is
// saved. Each `proved require` has `stet prove` show that no mutation ever breaks that rule.
//
// The rules are in the four files named below, and each group is followed by its helpers. In those,
// `was` is none for a row that's being added, and `now` for one that's being removed.
part of state

pub State is saved_state.Stored {
  keeps_members = true
  keeps_jobs = true
  staff_role = Role.teacher.rank()

  fn rules(before: State, after: State, edit tx: saved_state.Tx) {
    // A new table won't compile until it's listed here. Give it rules too.
    State {
      names: _,
      classes: _,
      pupils: _,
      sets: _,
      turns: _,
      secrets: _,
      checks: _,
      check_secrets: _,
    } = after

    // name_rules.stet
    keep_name_rules(before, after, edit tx)

    // class_rules.stet
    keep_class_rules(before, after, edit tx)
    keep_set_rules(before, after, edit tx)
    keep_place_rules(before, after, edit tx)

    // turn_rules.stet
    keep_turn_rules(before, after, edit tx)
    keep_round_rules(before, after, edit tx)
    keep_secret_rules(before, after, edit tx)

    // check_rules.stet
    keep_check_rules(before, after, edit tx)
    keep_check_secret_rules(before, after, edit tx)
    keep_checked_pupil_rules(before, after, edit tx)
  }
}
