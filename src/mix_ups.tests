import ../share/messages { SetContent }
import ./helpers/sample_sets { cat_set, dog_set }
import ./state { empty_state, MessageSet }

type Player = ann | bo | cy | di
type SetName = cats | dogs
type MessageId = Int where 1 <= it <= 3

// A pupil who has left may have had the same name as one who joined later.
fn sample_state() -> State {
  var db = empty_state()
  for (id, name) in [("ann", "Ann"), ("bo", "Bo"), ("cy", "Sam"), ("di", "Sam")] {
    db.names.insert(id, name)
  }

  db.sets.insert("cats", MessageSet { teacher_id: "tess", content: cat_set() })
  db.sets.insert("dogs", MessageSet { teacher_id: "tess", content: dog_set() })
  db
}

// Works each mix-up out the slow way, from a list of turns that's oldest first.
pub fn expect_mix_ups(
  sent: [MixUp],
  turns: [Played],
  content_of: fn(Str) -> SetContent,
  name_of: fn(Str) -> Text,
) {
  misses = turns.filter(it => it.picked != it.signed)
  kinds = firsts(misses, is_same_mix_up)
  expect sent.size == kinds.size
  for kind in kinds {
    alike = misses.filter(it => is_same_mix_up(it, kind))
    content = content_of(kind.set_id)
    expect sent.has(MixUp {
      signed: content.messages[kind.signed - 1],
      picked: content.messages[kind.picked - 1],
      times: alike.size,
      pairs: firsts(alike, (a, b) => has_same_roles(a, b) or has_swapped_roles(a, b)).size,
      signers: firsts(alike, (a, b) => a.signer_id == b.signer_id).size,
      watchers: firsts(alike, (a, b) => a.watcher_id == b.watcher_id).size,
      who: firsts(alike, has_same_roles).map(first => Who {
        signer: name_of(first.signer_id),
        watcher: name_of(first.watcher_id),
        times: alike.count(it => has_same_roles(it, first)),
      }),
      shows_words: content.shows_words,
    })
  }

  for i in 1..sent.size {
    expect (sent[i - 1].pairs, sent[i - 1].times) >= (sent[i].pairs, sent[i].times)
  }
}

// Leaves out each turn that's like an earlier one.
pub fn firsts(turns: [Played], is_like: fn(Played, Played) -> Bool) -> List<Played> {
  var kept = List<Played>()
  for turn in turns {
    if not kept.any(earlier => is_like(earlier, turn)) { kept.push(turn) }
  }

  kept
}

fn is_same_mix_up(a: Played, b: Played) -> Bool {
  a.set_id == b.set_id and a.signed == b.signed and a.picked == b.picked
}

fn has_same_roles(a: Played, b: Played) -> Bool {
  a.signer_id == b.signer_id and a.watcher_id == b.watcher_id
}

fn has_swapped_roles(a: Played, b: Played) -> Bool {
  a.signer_id == b.watcher_id and a.watcher_id == b.signer_id
}

// Each signed and picked message comes with a list of who played it, so that mix-ups recur.
test "every count of a mix-up agrees with a slow tally" (
  drawn: List<(SetName, MessageId, MessageId, List<(Player, Player)>)>,
) {
  turns = drawn.flat_map(((set, signed, picked, links)) => {
    links.filter(((signer, watcher)) => signer != watcher).map(((signer, watcher)) => Played {
      round: 1,
      signer_id: signer.name,
      watcher_id: watcher.name,
      set_id: set.name,
      signed,
      picked,
    })
  })

  db = sample_state()
  expect_mix_ups(
    among(db, turns),
    turns,
    id => if id == "cats" { cat_set() } else { dog_set() },
    id => db.name_of(id),
  )
}
