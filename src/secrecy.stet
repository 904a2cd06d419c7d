// Proofs that nobody but its signer can learn a secret message before it's answered. Each does
// something twice, with different secrets, and compares what comes of it. Nothing calls them.
part of state

// A pupil's Play screen is the only one that shows a round's secret, and it shows only their own.
pub fn play_keeps_secret(
  edit db: State,
  user: User,
  key: TurnKey,
  other_message_id: Int,
) -> ProofOnly<Bool> fails nothing {
  claim result

  secret = db.secrets.get(key) else return proof_only(true)
  if secret.owner == user.id { return proof_only(true) }

  before = reply(() => playing.now(user, db))
  db.secrets.put(key, Private(secret.owner, other_message_id))
  after = reply(() => playing.now(user, db))
  proof_only(identical(before, after))
}

// A check's secret is shown there or on the teacher's check screen, and again only to its owner.
pub fn play_keeps_check_secret(
  db: State,
  user: User,
  id: Text,
  other_message_id: Int,
) -> ProofOnly<Bool> fails nothing {
  claim result

  agree_on_check(db, user.id, id, other_message_id, it => playing.now(user, it))
}

pub fn check_screen_keeps_secret(
  db: State,
  teacher: Staff,
  shown_id: Text,
  id: Text,
  other_message_id: Int,
) -> ProofOnly<Bool> fails nothing {
  claim result

  agree_on_check(db, teacher.id, id, other_message_id, it => checks.now(teacher, it, shown_id))
}

fn agree_on_check<T, E>(
  db: State,
  user_id: Str,
  id: Str,
  other_message_id: Int,
  ask: fn(State) -> T fails E,
) -> ProofOnly<Bool> {
  secret = db.check_secrets.get(id) else return proof_only(true)
  if secret.owner == user_id { return proof_only(true) }

  var swapped = copy db

  // allow(lost-edit): only the reply matters.
  swapped.check_secrets.put(id, Private(secret.owner, other_message_id))
  (before, after) = (reply(() => ask(db)), reply(() => ask(swapped)))
  proof_only(identical(before, after))
}

// Every other query that takes the State, with its arguments. Add a case for each new one.
pub type Query =
  | me(User)
  | own_report(User)
  | own_latest(User)
  | board(Staff, Text)
  | plan(Staff, Text)
  | open_checks(Staff)
  | pupil_report(Staff, Text, Text)
  | results(Staff, Text)
  | mix_ups(Staff, Text, Text)
  | class_list(Staff)
  | class(Staff, Text)
  | pupil_list(Staff, Text)
  | classless_list(List<members.Member>)
  | set_list(Staff)
  | set(Staff, Text)

// `other` may hold any secrets at all, or none.
pub fn other_queries_keep_secrets(db: State, other: State, query: Query) -> ProofOnly<Bool>
    fails nothing {
  claim result

  match query {
    :me(user) => agree(db, other, it => account.me(user, it))
    :own_report(user) => agree(db, other, it => reports.own(user, it))
    :own_latest(user) => agree(db, other, it => reports.own_latest(user, it))
    :board(teacher, id) => agree(db, other, it => board.latest(teacher, it, id))
    :plan(teacher, id) => agree(db, other, it => rounds.plan(teacher, it, id))
    :open_checks(teacher) => agree(db, other, it => checks.open(teacher, it))
    :pupil_report(teacher, id, pupil_id) =>
      agree(db, other, it => reports.of_pupil(teacher, it, id, pupil_id))
    :results(teacher, id) => agree(db, other, it => class_results.by_pupil(teacher, it, id))
    :mix_ups(teacher, id, set_id) =>
      agree(db, other, it => class_results.by_message(teacher, it, id, set_id))
    :class_list(teacher) => agree(db, other, it => classes.list(teacher, it))
    :class(teacher, id) => agree(db, other, it => classes.one(teacher, it, id))
    :pupil_list(teacher, id) => agree(db, other, it => pupils.list(teacher, it, id))
    :classless_list(accounts) => agree(db, other, it => classless.among(it, accounts))
    :set_list(teacher) => agree(db, other, it => sets.list(teacher, it))
    :set(teacher, id) => agree(db, other, it => sets.one(teacher, it, id))
  }
}

fn agree<T, E>(db: State, other: State, ask: fn(State) -> T fails E) -> ProofOnly<Bool> {
  swapped = with_secrets_of(db, other)
  (before, after) = (reply(() => ask(db)), reply(() => ask(swapped)))
  proof_only(identical(before, after))
}

fn with_secrets_of(db: State, other: State) -> State {
  var swapped = copy db
  swapped.secrets = copy other.secrets
  swapped.check_secrets = copy other.check_secrets
  swapped
}

// A watcher could otherwise try an answer that's refused, and learn something from the refusal.
pub fn refused_answer_keeps_secret(
  edit db: State,
  edit tx: saved_state.Tx,
  turn_id: Text,
  picked: Int,
  key: TurnKey,
  other_message_id: Int,
) -> ProofOnly<Bool> fails nothing {
  claim result

  secret = db.secrets.get(key) else return proof_only(true)
  var unswapped = copy db

  // allow(lost-edit): only the reply matters.
  before = reply(() => playing.answer(edit unswapped, edit tx, turn_id, picked))
  db.secrets.put(key, Private(secret.owner, other_message_id))
  after = reply(() => playing.answer(edit db, edit tx, turn_id, picked))
  proof_only(identical(before, after))
}

pub fn refused_check_answer_keeps_secret(
  edit db: State,
  edit tx: saved_state.Tx,
  check_id: Text,
  number: Int,
  picked: Int,
  id: Text,
  other_message_id: Int,
) -> ProofOnly<Bool> fails nothing {
  claim result

  secret = db.check_secrets.get(id) else return proof_only(true)
  var unswapped = copy db

  // allow(lost-edit): only the reply matters.
  before = reply(() => checks.answer(edit unswapped, edit tx, check_id, number, picked))
  db.check_secrets.put(id, Private(secret.owner, other_message_id))
  after = reply(() => checks.answer(edit db, edit tx, check_id, number, picked))
  proof_only(identical(before, after))
}

// All that a draw changes. It doesn't mention the message, which can only be inside the signer's
// secret. So the proofs above also cover the order of the watcher's options, and any other trace.
pub spec fn State.has_only_drawn(self, before: State, signer_id: Str, turn_id: Str) -> Bool {
  // A new table won't compile until it's listed here.
  State { names, classes, pupils, sets, turns, secrets, checks, check_secrets } = self
  identical(names, before.names)
    and identical(classes, before.classes)
    and identical(pupils, before.pupils)
    and identical(sets, before.sets)
    and identical(checks, before.checks)
    and identical(check_secrets, before.check_secrets)
    and every key: TurnKey {
      if key.0 == pupils.row(signer_id)?.class_id and key.1 == turn_id {
        before.turns.row(key) is some(turn)
          and turn.signer_id == signer_id
          and turns.row(key) == Turn { ..turn, stage: :signing }
          and (secrets.row(key)?.owner == signer_id or identical(secrets, before.secrets))
      } else {
        identical(turns.row(key), before.turns.row(key))
          and identical(secrets.row(key), before.secrets.row(key))
      }
    }
}

pub spec fn State.has_only_drawn_in_check(self, before: State, signer_id: Str, id: Str) -> Bool {
  // A new table won't compile until it's listed here.
  State { names, classes, pupils, sets, turns, secrets, checks, check_secrets } = self
  identical(names, before.names)
    and identical(classes, before.classes)
    and identical(pupils, before.pupils)
    and identical(sets, before.sets)
    and identical(turns, before.turns)
    and identical(secrets, before.secrets)
    and checks.differs_only_at(before.checks, id)
    and check_secrets.differs_only_at(before.check_secrets, id)
    and before.checks.row(id) is some(check)
    and check.signer_id() == signer_id
    and checks.row(id) == Check { ..check, stage: :signing }
    and (check_secrets.row(id)?.owner == signer_id
      or identical(check_secrets, before.check_secrets))
}

// A refusal could give a secret away too, so it's compared like any other reply.
type Reply<T, E> = sent(T) | refused(E)

fn reply<T, E>(ask: fn() -> T fails E) -> Reply<T, E> {
  :sent(ask() catch failure { return :refused(failure) })
}
