// The rules on a check, its secret and its pupil.
part of state

// ## Checks

fn keep_check_rules(before: State, after: State, edit tx: saved_state.Tx) {
  State { checks, .. } = after

  kept_checks = tx.keeps_rule(
    "each step of a check is taken in order, by the person whose step it is",
    checks.all_changes(
      before.checks,
      (id, was, now) => may_change_check(before, after, tx, id, was, now),
    ),
  )
  proved require kept_checks
}

// A check is only removed along with its class.
fn may_change_check(
  before: State,
  after: State,
  tx: saved_state.Tx,
  id: Str,
  was: Check?,
  now: Check?,
) -> Bool {
  previous = was else return now is some(check) and after.may_begin(tx.user_id, check)
  is_teacher = before.teaches(tx.user_id, previous.class_id)
  check = now else return is_teacher and not after.classes.has(previous.class_id)
  if check != (Check { ..previous, answers: check.answers, stage: check.stage }) { return false }

  has_same_answers = check.answers == previous.answers
  match (previous.stage, check.stage) {
    (:dealt, :signing) => has_same_answers and tx.user_id == previous.signer_id()
    (:signing, :dealt | :finished) => tx.user_id == previous.watcher_id()
      and check.answers.size == previous.answers.size + 1
      and begins_with(check.answers, previous.answers)
      and check.answers.last() is some(answer)
      and before.secret_in_check(id) == answer.signed
      and before.set_has(previous.set_id, answer.picked)
    (:dealt | :signing, :called_off) =>
      has_same_answers and (is_teacher or before.may_release(tx, previous.class_id))
    else => check == previous
  }
}

fn State.may_begin(self, user_id: Str, check: Check) -> Bool {
  check.stage is :dealt
    and check.answers.is_empty()
    and check.teacher_id == user_id
    and @teaches(user_id, check.class_id)
    and @is_in(check.pupil_id, check.class_id)
    and check.after_round == @latest_round(check.class_id)
    and @is_locked_by(user_id, check.set_id)
}

fn begins_with(answers: [Answer], earlier: [Answer]) -> Bool {
  answers.size >= earlier.size and answers[..earlier.size] == earlier
}

// ## A check's secret

fn keep_check_secret_rules(before: State, after: State, edit tx: saved_state.Tx) {
  State { checks, check_secrets, .. } = after

  only_own_check_secrets = check_secrets.all_changes(before.check_secrets, (id, was, now) => {
    secret_stays_in_check(before, after, id, was, now)
  })
    and checks.all_changes(before.checks, (id, was, now) => {
      was is none or check_secrets.has(id) == (now?.stage is some(:signing))
    })

  kept_check_secrets = tx.keeps_rule(
    "a check's secret is its signer's, is from its set, and stays until its turn ends",
    only_own_check_secrets,
  )
  proved require kept_check_secrets
}

fn secret_stays_in_check(
  before: State,
  after: State,
  id: Str,
  was: Private<Int>?,
  now: Private<Int>?,
) -> Bool {
  secret = now else return after.checks.get(id)?.stage is not some(:signing)
  was is none
    and before.checks.get(id) is some(check)
    and check.stage is :dealt
    and secret.owner == check.signer_id()
    and before.set_has(check.set_id, after.secret_in_check(id))
}

// ## The pupil who is being checked

fn keep_checked_pupil_rules(before: State, after: State, edit tx: saved_state.Tx) {
  State { pupils, turns, checks, .. } = after

  kept_apart = tx.keeps_rule(
    "nobody is in a check and a round at once",
    checks.all_changes(before.checks, (_, was, now) => {
      was is not none
        or (now is some(check) and not after.has_turn_to_play(check.class_id, check.pupil_id))
    })
      and turns.all_changes(before.turns, (key, was, now) => {
        was is not none
          or (now is some(turn)
            and not before.is_being_checked(key.0, turn.signer_id)
            and not before.is_being_checked(key.0, turn.watcher_id))
      }),
  )
  proved require kept_apart

  kept_no_stray_check = tx.keeps_rule(
    "a check ends when its pupil leaves the class",
    pupils.all_changes(before.pupils, (id, was, now) => {
      was is not some(place) or now is not none or not after.is_being_checked(place.class_id, id)
    }),
  )
  proved require kept_no_stray_check
}
