// The rules that run after every change, whichever mutation made it. If one is broken, nothing is
// saved. Each `proved require` has `stet prove` show that no mutation ever breaks that rule.
part of state

pub State is saved_state.Stored {
  keeps_members = true
  keeps_jobs = true
  staff_role = Role.teacher.rank()

  fn rules(before: State, after: State, edit tx: saved_state.Tx) {
    // A new table won't compile until it's listed here.
    State { names, classes, pupils, sets } = after

    only_own_name = names.all_changes(before.names, (id, _, _) => id == tx.user_id)
    tx.guard_rule(
      "a pupil can't set someone else's name",
      only_own_name or tx.role >= Role.teacher.rank(),
    )

    only_own_classes = classes.all_old_rows(before.classes, it => it.teacher_id == tx.user_id)
      and classes.all_new_values(before.classes, it => it.teacher_id, id => id == tx.user_id)
    kept_classes = tx.keeps_rule("only its teacher can change a class", only_own_classes)
    proved require kept_classes

    only_own_pupils = pupils.all_changes(before.pupils, (id, old_place, new_place) => {
      place = old_place else return id == tx.user_id
      before.teaches(tx.user_id, place.class_id)
        and (new_place is none or new_place?.class_id == place.class_id)
    })

    kept_pupils = tx.keeps_rule(
      "a pupil joins a class themselves, and then only its teacher can change their place",
      only_own_pupils,
    )
    proved require kept_pupils

    only_own_sets = sets.all_old_rows(before.sets, it => it.teacher_id == tx.user_id)
      and sets.all_new_values(before.sets, it => it.teacher_id, id => id == tx.user_id)
    kept_sets = tx.keeps_rule("only the teacher who wrote a set can change it", only_own_sets)
    proved require kept_sets
  }
}

fn State.teaches(self, user_id: Str, class_id: Str) -> Bool {
  @classes.get(class_id) is some(class) and class.teacher_id == user_id
}
