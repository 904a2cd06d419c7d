import ./helpers/sample_sets { cat_set, dog_set }
import ./helpers/slow_models { expect_mix_ups }
import ./state { empty_state, MessageSet }

type Player = ann | bo | cy | di
type SetName = cats | dogs
type MessageId = Int where 1 <= it <= 3

// A pupil who has left may have had the same name as one who joined later.
fn sample_state() -> State {
  var db = empty_state()
  for (id, name) in [("ann", "Ann"), ("bo", "Bo"), ("cy", "Sam"), ("di", "Sam")] {
    db.names.insert(id, name)
  }

  db.sets.insert("cats", MessageSet { teacher_id: "tess", content: cat_set() })
  db.sets.insert("dogs", MessageSet { teacher_id: "tess", content: dog_set() })
  db
}

// Each signed and picked message comes with a list of who played it, so that mix-ups recur.
test "every count of a mix-up agrees with a slow tally" (
  drawn: List<(SetName, MessageId, MessageId, List<(Player, Player)>)>,
) {
  turns = drawn.flat_map(((set, signed, picked, links)) => {
    links.filter(((signer, watcher)) => signer != watcher).map(((signer, watcher)) => Played {
      round: 1,
      signer_id: signer.name,
      watcher_id: watcher.name,
      set_id: set.name,
      signed,
      picked,
    })
  })

  db = sample_state()
  expect_mix_ups(
    among(db, turns),
    turns,
    id => if id == "cats" { cat_set() } else { dog_set() },
    id => db.name_of(id),
  )
}
