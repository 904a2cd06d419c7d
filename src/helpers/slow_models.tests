// Slow, plain ways to work out what the server does. They're kept apart from its code on purpose,
// so that one slip can't change both.
import ../../share/groups { in_groups, is_repeat, Link }
import ../../share/messages { SetContent }
import ../mix_ups { MixUp, Who }
import ../scoring { Played }

// This tries every order of the pupils.
pub fn can_avoid_repeats(seated: [Text], waiting: [Text], last_round: [Link]) -> Bool {
  if waiting.is_empty() {
    return not in_groups(seated).any(group => is_repeat(group, last_round))
  }

  waiting.any(id => can_avoid_repeats(seated + [id], waiting.filter(it => it != id), last_round))
}

// Works each mix-up out the slow way, from a list of turns that's oldest first.
pub fn expect_mix_ups(
  sent: [MixUp],
  turns: [Played],
  content_of: fn(Str) -> SetContent,
  name_of: fn(Str) -> Text,
) {
  misses = turns.filter(it => it.picked != it.signed)
  kinds = firsts(misses, is_same_mix_up)
  expect sent.size == kinds.size
  for kind in kinds {
    alike = misses.filter(it => is_same_mix_up(it, kind))
    content = content_of(kind.set_id)
    expect sent.has(MixUp {
      signed: content.messages[kind.signed - 1],
      picked: content.messages[kind.picked - 1],
      times: alike.size,
      pairs: firsts(alike, (a, b) => has_same_roles(a, b) or has_swapped_roles(a, b)).size,
      signers: firsts(alike, (a, b) => a.signer_id == b.signer_id).size,
      watchers: firsts(alike, (a, b) => a.watcher_id == b.watcher_id).size,
      who: firsts(alike, has_same_roles).map(first => Who {
        signer: name_of(first.signer_id),
        watcher: name_of(first.watcher_id),
        times: alike.count(it => has_same_roles(it, first)),
      }),
      shows_words: content.shows_words,
    })
  }

  for i in 1..sent.size {
    expect (sent[i - 1].pairs, sent[i - 1].times) >= (sent[i].pairs, sent[i].times)
  }
}

// Leaves out each turn that's like an earlier one.
pub fn firsts(turns: [Played], is_like: fn(Played, Played) -> Bool) -> List<Played> {
  var kept = List<Played>()
  for turn in turns {
    if not kept.any(earlier => is_like(earlier, turn)) { kept.push(turn) }
  }

  kept
}

fn is_same_mix_up(a: Played, b: Played) -> Bool {
  a.set_id == b.set_id and a.signed == b.signed and a.picked == b.picked
}

fn has_same_roles(a: Played, b: Played) -> Bool {
  a.signer_id == b.signer_id and a.watcher_id == b.watcher_id
}

fn has_swapped_roles(a: Played, b: Played) -> Bool {
  a.signer_id == b.watcher_id and a.watcher_id == b.signer_id
}
