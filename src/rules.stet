// The rules that run after every change, whichever mutation made it. If one is broken, nothing is
// saved. Each `proved require` has `stet prove` show that no mutation ever breaks that rule.
part of state

pub State is saved_state.Stored {
  keeps_members = true
  keeps_jobs = true
  staff_role = Role.teacher.rank()

  fn rules(before: State, after: State, edit tx: saved_state.Tx) {
    // A new table won't compile until it's listed here.
    State { names, classes, pupils, sets, turns, secrets } = after

    only_own_name = names.all_changes(before.names, (id, _, _) => id == tx.user_id)
    tx.guard_rule(
      "a pupil can't set someone else's name",
      only_own_name or tx.role >= Role.teacher.rank(),
    )

    only_own_classes = classes.all_old_rows(before.classes, it => it.teacher_id == tx.user_id)
      and classes.all_new_values(before.classes, it => it.teacher_id, id => id == tx.user_id)
    kept_classes = tx.keeps_rule("only its teacher can change a class", only_own_classes)
    proved require kept_classes

    only_own_pupils = pupils.all_changes(before.pupils, (id, old_place, new_place) => {
      place = old_place else return id == tx.user_id
      before.teaches(tx.user_id, place.class_id)
        and (new_place is none or new_place?.class_id == place.class_id)
    })

    kept_pupils = tx.keeps_rule(
      "a pupil joins a class themselves, and then only its teacher can change their place",
      only_own_pupils,
    )
    proved require kept_pupils

    only_own_sets = sets.all_old_rows(before.sets, it => it.teacher_id == tx.user_id)
      and sets.all_new_values(before.sets, it => it.teacher_id, id => id == tx.user_id)
    kept_sets = tx.keeps_rule("only the teacher who wrote a set can change it", only_own_sets)
    proved require kept_sets

    played_sets_stay = sets.all_changes(before.sets, (_, old_set, new_set) => {
      played = old_set else return true
      not played.is_played
        or (new_set is some(set) and set.is_played and set.content == played.content)
    })

    kept_played_sets = tx.keeps_rule("a set that has been played never changes", played_sets_stay)
    proved require kept_played_sets

    turns_go_in_order = turns.all_changes(before.turns, (key, old_turn, new_turn) => {
      turn = new_turn else return before.teaches(tx.user_id, key.0) and not classes.has(key.0)
      previous = old_turn else return after.may_deal(tx.user_id, key.0, turn)
      Turn { ..previous, stage: turn.stage } == turn
        and before.may_advance(tx.user_id, key, previous, turn.stage)
    })

    kept_turns = tx.keeps_rule(
      "each step of a turn is taken in order, by the person whose step it is",
      turns_go_in_order,
    )
    proved require kept_turns

    answers_stay = turns.all_changes(before.turns, (key, old_turn, new_turn) => {
      is_deleted_with_class = new_turn is none and not classes.has(key.0)
      old_turn?.stage is not some(:answered(_)) or new_turn == old_turn or is_deleted_with_class
    })

    kept_answers = tx.keeps_rule("each turn takes one answer", answers_stay)
    proved require kept_answers

    secrets_stay = secrets.all_changes(before.secrets, (key, old_secret, new_secret) => {
      secret = new_secret else return turns.get(key)?.stage is not some(:signing)
      old_secret is none
        and before.turns.get(key) is some(turn)
        and turn.stage is :dealt
        and secret.owner == turn.signer_id
    })

    kept_secrets = tx.keeps_rule("a secret is its signer's, and is never swapped", secrets_stay)
    proved require kept_secrets
  }
}

fn State.may_deal(self, user_id: Str, class_id: Str, turn: Turn) -> Bool {
  turn.stage is :dealt
    and @teaches(user_id, class_id)
    and @is_in(turn.signer_id, class_id)
    and @is_in(turn.watcher_id, class_id)
    and @sets.get(turn.set_id) is some(set)
    and set.is_played
    and set.teacher_id == user_id
}

fn State.may_advance(self, user_id: Str, key: TurnKey, turn: Turn, next: Stage) -> Bool {
  match (turn.stage, next) {
    (:dealt, :signing) => user_id == turn.signer_id
    (:signing, :answered(answer)) => user_id == turn.watcher_id and @secret_at(key) == answer.signed
    (:dealt | :signing, :called_off) => @teaches(user_id, key.0)
    else => turn.stage == next
  }
}

fn State.is_in(self, pupil_id: Str, class_id: Str) -> Bool {
  @pupils.get(pupil_id) is some(pupil) and pupil.class_id == class_id
}

fn State.teaches(self, user_id: Str, class_id: Str) -> Bool {
  @classes.get(class_id) is some(class) and class.teacher_id == user_id
}
