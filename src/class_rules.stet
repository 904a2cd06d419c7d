// The rules on what a teacher runs: their classes, their sets, and their pupils' places.
part of state

// ## Classes

fn keep_class_rules(before: State, after: State, edit tx: saved_state.Tx) {
  State { classes, .. } = after
  user_id = copy tx.user_id

  only_own_classes = classes.all_old_rows(before.classes, it => it.teacher_id == user_id)
    and classes.all_new_values(before.classes, it => it.teacher_id, id => id == user_id)
  kept_classes = tx.keeps_rule("only its teacher can change a class", only_own_classes)
  proved require kept_classes

  kept_nothing_of_class = tx.keeps_rule(
    "deleting a class erases its turns and checks, and frees its pupils",
    classes.all_changes(before.classes, (id, _, now) => {
      now is not none or after.has_nothing_of(id)
    }),
  )
  proved require kept_nothing_of_class
}

fn State.has_nothing_of(self, class_id: Str) -> Bool {
  claim result
    == ((every key: TurnKey { key.0 != class_id or @turns.row(key) is none })
      and (every id: Text { @checks.row(id)?.class_id != class_id })
      and every id: Text { @pupils.row(id)?.class_id != class_id })

  @turns.all().under(class_id).keys().is_empty()
    and @checks.all_with_key(it => it.class, class_id).keys().is_empty()
    and @pupils.all_with_key(it => it.class, class_id).keys().is_empty()
}

// ## Sets

fn keep_set_rules(before: State, after: State, edit tx: saved_state.Tx) {
  State { sets, .. } = after
  user_id = copy tx.user_id

  only_own_sets = sets.all_old_rows(before.sets, it => it.teacher_id == user_id)
    and sets.all_new_values(before.sets, it => it.teacher_id, id => id == user_id)
  kept_sets = tx.keeps_rule("only the teacher who wrote a set can change it", only_own_sets)
  proved require kept_sets

  kept_played_sets = tx.keeps_rule(
    "a set that has been played never changes",
    sets.all_changes(before.sets, (_, was, now) => played_set_stays(was, now)),
  )
  proved require kept_played_sets
}

fn played_set_stays(was: MessageSet?, now: MessageSet?) -> Bool {
  previous = was else return true
  not previous.is_played or (now is some(set) and set.is_played and set.content == previous.content)
}

fn State.is_locked_by(self, user_id: Str, set_id: Str) -> Bool {
  @sets.get(set_id) is some(set) and set.is_played and set.teacher_id == user_id
}

fn State.set_has(self, set_id: Str, message_id: Int?) -> Bool {
  @sets.get(set_id) is some(set) and set.content.messages.any(message => message.id == message_id)
}

// ## Pupils' places

fn keep_place_rules(before: State, after: State, edit tx: saved_state.Tx) {
  State { pupils, .. } = after
  user_id = copy tx.user_id

  kept_pupils = tx.keeps_rule(
    "a pupil joins a class themselves, and until they're released only its teacher has a say",
    pupils.all_changes(before.pupils, (id, was, now) => {
      before.may_change_place(user_id, id, was, now)
        or (was is some(place) and now is none and before.may_release(tx, place.class_id))
    }),
  )
  proved require kept_pupils

  kept_reset_codes = tx.keeps_rule(
    "a reset code is made by the pupil's own teacher, and never follows them to a new place",
    pupils.all_changes(before.pupils, (_, was, now) => before.may_have_reset_code(tx, was, now)),
  )
  proved require kept_reset_codes
}

fn State.may_change_place(self, user_id: Str, pupil_id: Str, was: Pupil?, now: Pupil?) -> Bool {
  place = was else return pupil_id == user_id

  // A pupil who uses up their reset code needn't be signed in.
  if now == (Pupil { ..place, reset_code: none }) { return true }
  @teaches(user_id, place.class_id) and (now is none or now?.class_id == place.class_id)
}

fn State.may_have_reset_code(self, tx: saved_state.Tx, was: Pupil?, now: Pupil?) -> Bool {
  code = now?.reset_code else return true
  was is some(place)
    and place.class_id == now?.class_id
    and (place.reset_code == code
      or (@teaches(tx.user_id, place.class_id) and code.made_at == tx.now))
}

fn State.may_release(self, tx: saved_state.Tx, class_id: Str) -> Bool {
  tx.role >= Role.admin.rank()
    and @classes.get(class_id) is some(class)
    and tx.members.get(class.teacher_id)?.disabled == true
}
