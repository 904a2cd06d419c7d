// How a teacher starts a check of one pupil, and ends it early.
import server/backend { Staff, Tx }
import ./scoring { Part }
import ./sets
import ./state { State }

// `part` is the pupil's. Returns the check's id.
export mutation start(
  _: Staff,
  edit db: State,
  edit tx: Tx,
  class_id: Text,
  pupil_id: Text,
  part: Part,
  set_id: Text,
) -> Text {
  teaching = db.teaching(tx.user_id, class_id)
  sets.lock_for_play(edit db, tx.user_id, set_id)
  db.start_check(edit tx, teaching, pupil_id, part, set_id)
}

// If the check has just finished, its result stands.
export mutation end(_: Staff, edit db: State, edit tx: Tx, check_id: Text) {
  teaching = db.teaching(tx.user_id, db.own_check(tx.user_id, check_id).class_id)
  db.call_off_check(teaching, (id, _) => id == check_id)
}
