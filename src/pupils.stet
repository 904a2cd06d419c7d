// What a teacher does for the pupils in their class.
import calls { Edit }
import error
import unicode
import client/new_token
import server/backend { ShownOnce, Staff, Tx }
import ./codes
import ./state { Name, Pupil, ResetCode, State, Teaching }

pub data ListedPupil { key id: Text, name: Name, username: Text, is_away: Bool }

export query list(teacher: Staff, db: State, class_id: Text) -> List<ListedPupil> {
  roster(db, db.teaching(teacher.id, class_id))
}

// In alphabetical order.
pub fn roster(db: State, teaching: Teaching) -> List<ListedPupil> {
  listed = db.pupils_in(teaching).map((id, pupil) => ListedPupil {
    id,
    name: db.name_of(id),
    username: pupil.username,
    is_away: pupil.is_away,
  })

  listed.sorted_by(pupil => unicode.name_key(pupil.name))
}

export mutation rename(
  _: Staff,
  edit db: State,
  edit tx: Tx,
  id: Text,
  change: Edit<Name>,
) -> Name {
  pupil = db.own_pupil(tx.user_id, id)
  name = change.over(db.name_of(id))
  state.ensure_fit_for_pupil(name)
  if db.is_name_taken(pupil.class_id, id, name) {
    fail error.bad_request(state.choose_another_name)
  }

  db.names.put(id, name)
  name
}

// A pupil who is away is left out of new rounds.
export mutation set_away(_: Staff, edit db: State, edit tx: Tx, id: Text, is_away: Bool) {
  db.pupils.put(id, Pupil { ..db.own_pupil(tx.user_id, id), is_away })
}

// Pupils have no address to mail a link to, so their teacher hands them a code. It's shown just
// this once, and ends any earlier one.
export mutation make_reset_code(_: Staff, edit db: State, edit tx: Tx, id: Text) -> ShownOnce {
  (place, code) = (db.own_pupil(tx.user_id, id), codes.random())
  hash = codes.hash(code)
  db.pupils.put(id, Pupil { ..place, reset_code: ResetCode { hash, made_at: tx.now } })

  // Stet's own tokens have at least 20 characters, which is too many for a child to copy.
  backend.show_once(new_token.any_new(code, hash))
}

// The pupil keeps their account, and can join a class again with its code.
export mutation remove(_: Staff, edit db: State, edit tx: Tx, id: Text) {
  teaching = db.teaching(tx.user_id, db.own_pupil(tx.user_id, id).class_id)
  db.pupils.remove(id)
  db.call_off(teaching, turn => turn.involves(id))
  db.call_off_check(teaching, (_, check) => check.pupil_id == id)
}
