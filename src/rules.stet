// The rules that run after every change, whichever mutation made it. If one is broken, nothing is
// saved. Each `proved require` has `stet prove` show that no mutation ever breaks that rule.
part of state

pub State is saved_state.Stored {
  keeps_members = true
  keeps_jobs = true
  staff_role = Role.teacher.rank()

  fn rules(before: State, after: State, edit tx: saved_state.Tx) {
    // A new table won't compile until it's listed here.
    State { names, classes, pupils, sets, turns, secrets, checks, check_secrets } = after
    user_id = copy tx.user_id

    kept_names = tx.keeps_rule(
      "a name is set only by its owner, a pupil's own teacher or an admin",
      names.all_changes(before.names, (id, was, _) => {
        before.may_set_name(user_id, tx.role, id, was) or tx.role >= Role.admin.rank()
      }),
    )
    proved require kept_names

    // This is only enforced as each change is made, since a proof can't follow a change to the
    // accounts. Withdrawing an invitation or deleting a pupil leaves no account.
    only_invited_names = names.all_changes(before.names, (id, was, _) => {
      before.may_set_name(user_id, tx.role, id, was) or (tx.members.get(id)?.invited else true)
    })

    tx.guard_rule("an admin names only someone who has yet to accept", only_invited_names)

    only_own_classes = classes.all_old_rows(before.classes, it => it.teacher_id == user_id)
      and classes.all_new_values(before.classes, it => it.teacher_id, id => id == user_id)
    kept_classes = tx.keeps_rule("only its teacher can change a class", only_own_classes)
    proved require kept_classes

    kept_nothing_of_class = tx.keeps_rule(
      "deleting a class erases its turns and checks, and frees its pupils",
      classes.all_changes(before.classes, (id, _, now) => {
        now is not none or after.has_nothing_of(id)
      }),
    )
    proved require kept_nothing_of_class

    only_own_sets = sets.all_old_rows(before.sets, it => it.teacher_id == user_id)
      and sets.all_new_values(before.sets, it => it.teacher_id, id => id == user_id)
    kept_sets = tx.keeps_rule("only the teacher who wrote a set can change it", only_own_sets)
    proved require kept_sets

    kept_played_sets = tx.keeps_rule(
      "a set that has been played never changes",
      sets.all_changes(before.sets, (_, was, now) => played_set_stays(was, now)),
    )
    proved require kept_played_sets

    kept_pupils = tx.keeps_rule(
      "a pupil joins a class themselves, and until they're released only its teacher has a say",
      pupils.all_changes(before.pupils, (id, was, now) => {
        before.may_change_place(user_id, id, was, now)
          or (was is some(place) and now is none and before.may_release(tx, place.class_id))
      }),
    )
    proved require kept_pupils

    kept_reset_codes = tx.keeps_rule(
      "a reset code is made by the pupil's own teacher, and never follows them to a new place",
      pupils.all_changes(before.pupils, (_, was, now) => before.may_have_reset_code(tx, was, now)),
    )
    proved require kept_reset_codes

    kept_turns = tx.keeps_rule(
      "each step of a turn is taken in order, by the person whose step it is",
      turns.all_changes(before.turns, (key, was, now) => {
        may_change_turn(before, after, user_id, key, was, now)
          or (is_calling_off(was, now) and before.may_release(tx, key.0))
      }),
    )
    proved require kept_turns

    // The rule above implies this one. It's stated apart so that a slip there can't break it.
    kept_answers = tx.keeps_rule(
      "each turn takes one answer",
      turns.all_changes(before.turns, (key, was, now) => {
        is_deleted_with_class = now is none and not classes.has(key.0)
        was?.stage is not some(:answered(_)) or now == was or is_deleted_with_class
      }),
    )
    proved require kept_answers

    // A turn never opens again, so a class's open turns are all in its latest round.
    kept_rounds = tx.keeps_rule(
      "a round is dealt all at once, after the last one has ended",
      turns.all_changes(before.turns, (key, was, now) => {
        was is not none
          or (not before.has_open_turns(key.0) and now?.round == before.latest_round(key.0) + 1)
      }),
    )
    proved require kept_rounds

    kept_groups = tx.keeps_rule(
      "everyone in a round signs once and watches once, in one pair or ring of three",
      turns.all_changes(before.turns, (key, was, now) => {
        was is not none
          or (now is some(turn) and fits_round(key, turn, after.turns_in(key.0, turn.round)))
      }),
    )
    proved require kept_groups

    kept_secrets = tx.keeps_rule(
      "a secret is its signer's, and is never swapped",
      secrets.all_changes(
        before.secrets,
        (key, was, now) => secret_stays(before, after, key, was, now),
      ),
    )
    proved require kept_secrets

    kept_no_stray_secret = tx.keeps_rule(
      "a secret is saved as its turn is drawn, and goes as it ends",
      turns.all_changes(before.turns, (key, was, now) => {
        was is none or secrets.has(key) == (now?.stage is some(:signing))
      }),
    )
    proved require kept_no_stray_secret

    // An answer's `signed` is the secret, and the set can't change, so this covers that too.
    only_own_messages = secrets.all_changes(before.secrets, (key, _, now) => {
      now is none or before.offers(key, after.secret_at(key))
    })
      and turns.all_changes(before.turns, (key, _, now) => {
        now?.stage is not some(:answered(answer)) or before.offers(key, answer.picked)
      })

    kept_messages =
      tx.keeps_rule("what's drawn and what's picked are from the turn's own set", only_own_messages)
    proved require kept_messages

    kept_checks = tx.keeps_rule(
      "each step of a check is taken in order, by the person whose step it is",
      checks.all_changes(
        before.checks,
        (id, was, now) => may_change_check(before, after, tx, id, was, now),
      ),
    )
    proved require kept_checks

    // The rule above implies this one. It's stated apart so that a slip there can't break it.
    kept_check_answers = tx.keeps_rule(
      "each turn of a check takes one answer",
      checks.all_changes(before.checks, (_, was, now) => {
        previous = was else return true
        check = now else return not classes.has(previous.class_id)
        begins_with(check.answers, previous.answers)
      }),
    )
    proved require kept_check_answers

    only_own_check_secrets = check_secrets.all_changes(before.check_secrets, (id, was, now) => {
      secret_stays_in_check(before, after, id, was, now)
    })
      and checks.all_changes(before.checks, (id, was, now) => {
        was is none or check_secrets.has(id) == (now?.stage is some(:signing))
      })

    kept_check_secrets = tx.keeps_rule(
      "a check's secret is its signer's, is from its set, and stays until its turn ends",
      only_own_check_secrets,
    )
    proved require kept_check_secrets

    kept_apart = tx.keeps_rule(
      "nobody is in a check and a round at once",
      checks.all_changes(before.checks, (_, was, now) => {
        was is not none
          or (now is some(check) and not after.has_turn_to_play(check.class_id, check.pupil_id))
      })
        and turns.all_changes(before.turns, (key, was, now) => {
          was is not none
            or (now is some(turn)
              and not before.is_being_checked(key.0, turn.signer_id)
              and not before.is_being_checked(key.0, turn.watcher_id))
        }),
    )
    proved require kept_apart

    kept_no_stray_check = tx.keeps_rule(
      "a check ends when its pupil leaves the class",
      pupils.all_changes(before.pupils, (id, was, now) => {
        was is not some(place) or now is not none or not after.is_being_checked(place.class_id, id)
      }),
    )
    proved require kept_no_stray_check
  }
}

// In each of these, `was` is none for a row that's being added, and `now` for one that's being
// removed.

// A pupil gives their own name just once, as they sign up.
fn State.may_set_name(self, user_id: Str, rank: Int, id: Str, was: Name?) -> Bool {
  if id == user_id { return was is none or rank >= Role.teacher.rank() }
  @pupils.get(id) is some(pupil) and @teaches(user_id, pupil.class_id)
}

fn played_set_stays(was: MessageSet?, now: MessageSet?) -> Bool {
  previous = was else return true
  not previous.is_played or (now is some(set) and set.is_played and set.content == previous.content)
}

fn State.may_change_place(self, user_id: Str, pupil_id: Str, was: Pupil?, now: Pupil?) -> Bool {
  place = was else return pupil_id == user_id

  // A pupil who uses up their reset code needn't be signed in.
  if now == (Pupil { ..place, reset_code: none }) { return true }
  @teaches(user_id, place.class_id) and (now is none or now?.class_id == place.class_id)
}

fn State.may_have_reset_code(self, tx: saved_state.Tx, was: Pupil?, now: Pupil?) -> Bool {
  code = now?.reset_code else return true
  was is some(place)
    and place.class_id == now?.class_id
    and (place.reset_code == code
      or (@teaches(tx.user_id, place.class_id) and code.made_at == tx.now))
}

fn State.may_release(self, tx: saved_state.Tx, class_id: Str) -> Bool {
  tx.role >= Role.admin.rank()
    and @classes.get(class_id) is some(class)
    and tx.members.get(class.teacher_id)?.disabled == true
}

fn is_calling_off(was: Turn?, now: Turn?) -> Bool {
  was is some(turn) and turn.is_open() and now == Turn { ..turn, stage: :called_off }
}

fn secret_stays(
  before: State,
  after: State,
  key: TurnKey,
  was: Private<Int>?,
  now: Private<Int>?,
) -> Bool {
  secret = now else return after.turns.get(key)?.stage is not some(:signing)
  was is none
    and before.turns.get(key) is some(turn)
    and turn.stage is :dealt
    and secret.owner == turn.signer_id
}

// Only a turn's stage ever changes, and it's only removed along with its class.
fn may_change_turn(
  before: State,
  after: State,
  user_id: Str,
  key: TurnKey,
  was: Turn?,
  now: Turn?,
) -> Bool {
  turn = now else return before.teaches(user_id, key.0) and not after.classes.has(key.0)
  previous = was else return after.may_deal(user_id, key.0, turn)
  Turn { ..previous, stage: turn.stage } == turn
    and before.may_advance(user_id, key, previous, turn.stage)
}

fn State.may_deal(self, user_id: Str, class_id: Str, turn: Turn) -> Bool {
  turn.stage is :dealt
    and @teaches(user_id, class_id)
    and @is_in(turn.signer_id, class_id)
    and @is_in(turn.watcher_id, class_id)
    and @is_locked_by(user_id, turn.set_id)
}

// `round` has all of the turns in this one's round, including itself.
fn fits_round(key: TurnKey, turn: Turn, round: [(TurnKey, Turn)]) -> Bool {
  round.all(((other_key, other)) => other_key == key or fit_together(turn, other))
    and round.any(((_, other)) => other.watcher_id == turn.signer_id)
    and round.any(((_, other)) => other.signer_id == turn.watcher_id)
}

// The same, for turns that have yet to be saved.
pub spec fn make_a_round(turns: [Turn]) -> Bool {
  every i in 0..turns.size {
    (every j in 0..turns.size { i == j or fit_together(turns[i], turns[j]) })
      and turns.any(other => other.watcher_id == turns[i].signer_id)
      and turns.any(other => other.signer_id == turns[i].watcher_id)
  }
}

// Any two turns of a pair or a ring of three share a pupil, which isn't so of a longer ring.
fn fit_together(a: Turn, b: Turn) -> Bool {
  a.signer_id != b.signer_id
    and a.watcher_id != b.watcher_id
    and (a.group == b.group) == (a.signer_id == b.watcher_id or a.watcher_id == b.signer_id)
}

fn State.may_advance(self, user_id: Str, key: TurnKey, turn: Turn, next: Stage) -> Bool {
  match (turn.stage, next) {
    (:dealt, :signing) => user_id == turn.signer_id
    (:signing, :answered(answer)) => user_id == turn.watcher_id and @secret_at(key) == answer.signed
    (:dealt | :signing, :called_off) => @teaches(user_id, key.0)
    else => turn.stage == next
  }
}

// A check is only removed along with its class.
fn may_change_check(
  before: State,
  after: State,
  tx: saved_state.Tx,
  id: Str,
  was: Check?,
  now: Check?,
) -> Bool {
  previous = was else return now is some(check) and after.may_begin(tx.user_id, check)
  is_teacher = before.teaches(tx.user_id, previous.class_id)
  check = now else return is_teacher and not after.classes.has(previous.class_id)
  if check != (Check { ..previous, answers: check.answers, stage: check.stage }) { return false }

  has_same_answers = check.answers == previous.answers
  match (previous.stage, check.stage) {
    (:dealt, :signing) => has_same_answers and tx.user_id == previous.signer_id()
    (:signing, :dealt | :finished) => tx.user_id == previous.watcher_id()
      and check.answers.size == previous.answers.size + 1
      and begins_with(check.answers, previous.answers)
      and check.answers.last() is some(answer)
      and before.secret_in_check(id) == answer.signed
      and before.set_has(previous.set_id, answer.picked)
    (:dealt | :signing, :called_off) =>
      has_same_answers and (is_teacher or before.may_release(tx, previous.class_id))
    else => check == previous
  }
}

fn begins_with(answers: [Answer], earlier: [Answer]) -> Bool {
  answers.size >= earlier.size and answers[..earlier.size] == earlier
}

fn secret_stays_in_check(
  before: State,
  after: State,
  id: Str,
  was: Private<Int>?,
  now: Private<Int>?,
) -> Bool {
  secret = now else return after.checks.get(id)?.stage is not some(:signing)
  was is none
    and before.checks.get(id) is some(check)
    and check.stage is :dealt
    and secret.owner == check.signer_id()
    and before.set_has(check.set_id, after.secret_in_check(id))
}

fn State.may_begin(self, user_id: Str, check: Check) -> Bool {
  check.stage is :dealt
    and check.answers.is_empty()
    and check.teacher_id == user_id
    and @teaches(user_id, check.class_id)
    and @is_in(check.pupil_id, check.class_id)
    and check.after_round == @latest_round(check.class_id)
    and @is_locked_by(user_id, check.set_id)
}

fn State.is_locked_by(self, user_id: Str, set_id: Str) -> Bool {
  @sets.get(set_id) is some(set) and set.is_played and set.teacher_id == user_id
}

fn State.has_nothing_of(self, class_id: Str) -> Bool {
  claim result
    == ((every key: TurnKey { key.0 != class_id or @turns.row(key) is none })
      and (every id: Text { @checks.row(id)?.class_id != class_id })
      and every id: Text { @pupils.row(id)?.class_id != class_id })

  @turns.all().under(class_id).keys().is_empty()
    and @checks.all_with_key(it => it.class, class_id).keys().is_empty()
    and @pupils.all_with_key(it => it.class, class_id).keys().is_empty()
}

fn State.offers(self, key: TurnKey, message_id: Int?) -> Bool {
  @turns.get(key) is some(turn) and @set_has(turn.set_id, message_id)
}

fn State.set_has(self, set_id: Str, message_id: Int?) -> Bool {
  @sets.get(set_id) is some(set) and set.content.messages.any(message => message.id == message_id)
}

fn State.is_in(self, pupil_id: Str, class_id: Str) -> Bool {
  @pupils.get(pupil_id) is some(pupil) and pupil.class_id == class_id
}

fn State.teaches(self, user_id: Str, class_id: Str) -> Bool {
  @classes.get(class_id) is some(class) and class.teacher_id == user_id
}
