// The rules on a round, its turns and their secrets.
part of state

// ## Turns

fn keep_turn_rules(before: State, after: State, edit tx: saved_state.Tx) {
  State { turns, .. } = after
  user_id = copy tx.user_id

  kept_turns = tx.keeps_rule(
    "each step of a turn is taken in order, by the person whose step it is",
    turns.all_changes(before.turns, (key, was, now) => {
      may_change_turn(before, after, user_id, key, was, now)
        or (is_calling_off(was, now) and before.may_release(tx, key.0))
    }),
  )
  proved require kept_turns
}

// Only a turn's stage ever changes, and it's only removed along with its class.
fn may_change_turn(
  before: State,
  after: State,
  user_id: Str,
  key: TurnKey,
  was: Turn?,
  now: Turn?,
) -> Bool {
  turn = now else return before.teaches(user_id, key.0) and not after.classes.has(key.0)
  previous = was else return after.may_deal(user_id, key.0, turn)
  Turn { ..previous, stage: turn.stage } == turn
    and before.may_advance(user_id, key, previous, turn.stage)
}

fn State.may_deal(self, user_id: Str, class_id: Str, turn: Turn) -> Bool {
  turn.stage is :dealt
    and @teaches(user_id, class_id)
    and @is_in(turn.signer_id, class_id)
    and @is_in(turn.watcher_id, class_id)
    and @is_locked_by(user_id, turn.set_id)
}

fn State.may_advance(self, user_id: Str, key: TurnKey, turn: Turn, next: Stage) -> Bool {
  match (turn.stage, next) {
    (:dealt, :signing) => user_id == turn.signer_id
    (:signing, :answered(answer)) => user_id == turn.watcher_id and @secret_at(key) == answer.signed
    (:dealt | :signing, :called_off) => @teaches(user_id, key.0)
    else => turn.stage == next
  }
}

fn is_calling_off(was: Turn?, now: Turn?) -> Bool {
  was is some(turn) and turn.is_open() and now == Turn { ..turn, stage: :called_off }
}

// ## Rounds

fn keep_round_rules(before: State, after: State, edit tx: saved_state.Tx) {
  State { turns, .. } = after

  // A turn never opens again, so a class's open turns are all in its latest round.
  kept_rounds = tx.keeps_rule(
    "a round is dealt all at once, after the last one has ended",
    turns.all_changes(before.turns, (key, was, now) => {
      was is not none
        or (not before.has_open_turns(key.0) and now?.round == before.latest_round(key.0) + 1)
    }),
  )
  proved require kept_rounds

  kept_groups = tx.keeps_rule(
    "everyone in a round signs once and watches once, in one pair or ring of three",
    turns.all_changes(before.turns, (key, was, now) => {
      was is not none
        or (now is some(turn) and fits_round(key, turn, after.turns_in(key.0, turn.round)))
    }),
  )
  proved require kept_groups
}

// `round` has all of the turns in this one's round, including itself.
fn fits_round(key: TurnKey, turn: Turn, round: [(TurnKey, Turn)]) -> Bool {
  round.all(((other_key, other)) => other_key == key or fit_together(turn, other))
    and round.any(((_, other)) => other.watcher_id == turn.signer_id)
    and round.any(((_, other)) => other.signer_id == turn.watcher_id)
}

// The same, for turns that have yet to be saved.
pub spec fn make_a_round(turns: [Turn]) -> Bool {
  every i in 0..turns.size {
    (every j in 0..turns.size { i == j or fit_together(turns[i], turns[j]) })
      and turns.any(other => other.watcher_id == turns[i].signer_id)
      and turns.any(other => other.signer_id == turns[i].watcher_id)
  }
}

// Any two turns of a pair or a ring of three share a pupil, which isn't so of a longer ring.
fn fit_together(a: Turn, b: Turn) -> Bool {
  a.signer_id != b.signer_id
    and a.watcher_id != b.watcher_id
    and (a.group == b.group) == (a.signer_id == b.watcher_id or a.watcher_id == b.signer_id)
}

// ## Secrets

fn keep_secret_rules(before: State, after: State, edit tx: saved_state.Tx) {
  State { turns, secrets, .. } = after

  kept_secrets = tx.keeps_rule(
    "a secret is its signer's, and is never swapped",
    secrets.all_changes(
      before.secrets,
      (key, was, now) => secret_stays(before, after, key, was, now),
    ),
  )
  proved require kept_secrets

  kept_no_stray_secret = tx.keeps_rule(
    "a secret is saved as its turn is drawn, and goes as it ends",
    turns.all_changes(before.turns, (key, was, now) => {
      was is none or secrets.has(key) == (now?.stage is some(:signing))
    }),
  )
  proved require kept_no_stray_secret

  // An answer's `signed` is the secret, and the set can't change, so this covers that too.
  only_own_messages = secrets.all_changes(before.secrets, (key, _, now) => {
    now is none or before.offers(key, after.secret_at(key))
  })
    and turns.all_changes(before.turns, (key, _, now) => {
      now?.stage is not some(:answered(answer)) or before.offers(key, answer.picked)
    })

  kept_messages =
    tx.keeps_rule("what's drawn and what's picked are from the turn's own set", only_own_messages)
  proved require kept_messages
}

fn secret_stays(
  before: State,
  after: State,
  key: TurnKey,
  was: Private<Int>?,
  now: Private<Int>?,
) -> Bool {
  secret = now else return after.turns.get(key)?.stage is not some(:signing)
  was is none
    and before.turns.get(key) is some(turn)
    and turn.stage is :dealt
    and secret.owner == turn.signer_id
}

fn State.offers(self, key: TurnKey, message_id: Int?) -> Bool {
  @turns.get(key) is some(turn) and @set_has(turn.set_id, message_id)
}
