// The refusals that rounds and checks share, so that the same mistake is told in the same words.
import calls { CallError }
import ../share/isolation { isolated }
import ../share/messages { SetContent }

pub fn not_in_class() -> CallError { calls.not_found("That pupil isn't in this class.") }
pub fn away(name: Str) -> CallError { calls.invalid("{isolated(name)} is marked as away.") }
pub fn not_signer() -> CallError { calls.forbidden("You aren't signing this turn.") }
pub fn not_watcher() -> CallError { calls.forbidden("Only the watcher can answer.") }
pub fn not_drawn() -> CallError { calls.invalid("Your partner hasn't seen their message yet.") }
pub fn answered() -> CallError { calls.invalid("This turn has already been answered.") }

// Any message of the set may be picked, even one that the draw left out.
pub fn ensure_offered(content: SetContent, message_id: Int) {
  if not content.messages.any(it => it.id == message_id) {
    fail calls.invalid("That isn't one of this turn's messages.")
  }
}
