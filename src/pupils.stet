// What a teacher does for the pupils in their class.
import calls { Edit }
import unicode
import server/backend { After, Password, Staff, Tx }
import server/members
import ./joining
import ./state { database, Name, State }

pub data ListedPupil { key id: Text, name: Name, username: Text }

export query list(teacher: Staff, db: State, class_id: Text) -> List<ListedPupil> {
  roster(db, db.teaching(teacher, class_id))
}

// In alphabetical order.
pub fn roster(db: State, teaching: state.Teaching) -> List<ListedPupil> {
  listed = db.pupils_in(teaching)
    .map((id, pupil) => ListedPupil { id, name: db.name_of(id), username: pupil.username })

  listed.sorted_by(pupil => unicode.name_key(pupil.name))
}

export mutation rename(teacher: Staff, edit db: State, id: Text, change: Edit<Name>) -> Name {
  pupil = db.own_pupil(teacher, id)
  name = change.over(db.name_of(id))
  joining.check_name_is_free(db, pupil.class_id, id, name)
  db.names.put(id, name)
  name
}

// Pupils have no address to mail a link to. This signs the pupil out everywhere.
export mutation set_password(_: Staff, id: Text, password: Password) -> After<NewPassword, ()> {
  After(NewPassword { id, hash: backend.hash_password(password, database) })
}

data NewPassword { id: Text, hash: members.PasswordHash }

NewPassword is backend.Change {
  fn save(self, teacher: Staff, edit db: State, edit tx: Tx) {
    _ = db.own_pupil(teacher, @id)
    members.set_password(edit tx, @id, @hash, members.as_staff(teacher), database)
  }
}

// The pupil keeps their account, and can join a class again with its code.
export mutation remove(teacher: Staff, edit db: State, id: Text) {
  _ = db.own_pupil(teacher, id)
  db.pupils.remove(id)
}
