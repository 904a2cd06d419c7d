// What a teacher does for the pupils in their class.
import calls { Edit }
import error
import unicode
import server/backend { Staff, Tx }
import ./joining
import ./state { Name, Pupil, State, Teaching }

pub data ListedPupil { key id: Text, name: Name, username: Text, is_away: Bool }

export query list(teacher: Staff, db: State, class_id: Text) -> List<ListedPupil> {
  roster(db, db.teaching(teacher.id, class_id))
}

// In alphabetical order.
pub fn roster(db: State, teaching: Teaching) -> List<ListedPupil> {
  listed = db.pupils_in(teaching).map((id, pupil) => ListedPupil {
    id,
    name: db.name_of(id),
    username: pupil.username,
    is_away: pupil.is_away,
  })

  listed.sorted_by(pupil => unicode.name_key(pupil.name))
}

export mutation rename(
  _: Staff,
  edit db: State,
  edit tx: Tx,
  id: Text,
  change: Edit<Name>,
) -> Name {
  pupil = db.own_pupil(tx.user_id, id)
  name = change.over(db.name_of(id))
  if joining.is_name_taken(db, pupil.class_id, id, name) {
    fail error.bad_request(joining.choose_another_name)
  }

  db.names.put(id, name)
  name
}

// A pupil who is away is left out of new rounds.
export mutation set_away(_: Staff, edit db: State, edit tx: Tx, id: Text, is_away: Bool) {
  db.pupils.put(id, Pupil { ..db.own_pupil(tx.user_id, id), is_away })
}

// The pupil keeps their account, and can join a class again with its code.
export mutation remove(_: Staff, edit db: State, edit tx: Tx, id: Text) {
  teaching = db.teaching(tx.user_id, db.own_pupil(tx.user_id, id).class_id)
  db.pupils.remove(id)
  db.call_off(teaching, turn => turn.involves(id))
}
