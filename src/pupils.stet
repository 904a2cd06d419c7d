// What a teacher does for the pupils in their class.
import calls { Edit }
import error
import unicode
import server/backend { After, Password, Staff, Tx }
import server/members
import ./joining
import ./state { database, Name, Pupil, State, Teaching }

pub data ListedPupil { key id: Text, name: Name, username: Text, is_away: Bool }

export query list(teacher: Staff, db: State, class_id: Text) -> List<ListedPupil> {
  roster(db, db.teaching(teacher.id, class_id))
}

// In alphabetical order.
pub fn roster(db: State, teaching: Teaching) -> List<ListedPupil> {
  listed = db.pupils_in(teaching).map((id, pupil) => ListedPupil {
    id,
    name: db.name_of(id),
    username: pupil.username,
    is_away: pupil.is_away,
  })

  listed.sorted_by(pupil => unicode.name_key(pupil.name))
}

export mutation rename(
  _: Staff,
  edit db: State,
  edit tx: Tx,
  id: Text,
  change: Edit<Name>,
) -> Name {
  pupil = db.own_pupil(tx.user_id, id)
  name = change.over(db.name_of(id))
  if joining.is_name_taken(db, pupil.class_id, id, name) {
    fail error.bad_request(joining.choose_another_name)
  }

  db.names.put(id, name)
  name
}

// A pupil who is away is left out of new rounds.
export mutation set_away(_: Staff, edit db: State, edit tx: Tx, id: Text, is_away: Bool) {
  db.pupils.put(id, Pupil { ..db.own_pupil(tx.user_id, id), is_away })
}

// Pupils have no address to mail a link to. This signs the pupil out everywhere.
export mutation set_password(_: Staff, id: Text, password: Password) -> After<NewPassword, ()> {
  After(NewPassword { id, hash: backend.hash_password(password, database) })
}

data NewPassword { id: Text, hash: members.PasswordHash }

NewPassword is backend.Change {
  fn save(self, teacher: Staff, edit db: State, edit tx: Tx) {
    _ = db.own_pupil(teacher.id, @id)
    members.set_password(edit tx, @id, @hash, members.as_staff(teacher), database)
  }
}

// The pupil keeps their account, and can join a class again with its code.
export mutation remove(_: Staff, edit db: State, edit tx: Tx, id: Text) {
  teaching = db.teaching(tx.user_id, db.own_pupil(tx.user_id, id).class_id)
  db.pupils.remove(id)
  db.call_off(teaching, turn => turn.involves(id))
}
