// Proofs that a secret message shows on no screen but its signer's. Each asks for a screen's data,
// swaps a secret for any other, and asks again. Nothing calls them.
part of state

pub fn play_keeps_secret(
  edit db: State,
  user: User,
  key: TurnKey,
  other_message_id: Int,
) -> ProofOnly<Bool> fails nothing {
  claim result

  secret = db.secrets.get(key) else return proof_only(true)
  if secret.owner == user.id { return proof_only(true) }

  before = reply(() => playing.now(user, db))
  db.secrets.put(key, Private(secret.owner, other_message_id))
  after = reply(() => playing.now(user, db))
  proof_only(identical(before, after))
}

pub fn board_keeps_secret(
  edit db: State,
  teacher: Staff,
  class_id: Text,
  key: TurnKey,
  other_message_id: Int,
) -> ProofOnly<Bool> fails nothing {
  claim result

  secret = db.secrets.get(key) else return proof_only(true)
  before = reply(() => board.latest(teacher, db, class_id))
  db.secrets.put(key, Private(secret.owner, other_message_id))
  after = reply(() => board.latest(teacher, db, class_id))
  proof_only(identical(before, after))
}

// A refusal could give a secret away too, so it's compared like any other reply.
type Reply<T, E> = sent(T) | refused(E)

fn reply<T, E>(ask: fn() -> T fails E) -> Reply<T, E> {
  :sent(ask() catch failure { return :refused(failure) })
}
