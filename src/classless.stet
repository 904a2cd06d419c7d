// The pupils who have no class, and so no teacher. Admins look after their accounts.
import unicode
import server/backend { Request, Staff, Tx }
import server/members
import ./roles { Role }
import ./state { database, Name, State }

pub data ClasslessPupil { key id: Text, name: Name, username: Text }

export query list(staff: Staff, request: Request) -> List<ClasslessPupil> {
  roles.ensure_admin(staff.role)
  accounts = database.members().list().items
  database.read(request, db => among(db, accounts))
}

// In alphabetical order.
pub fn among(db: State, accounts: [members.Member]) -> List<ClasslessPupil> {
  accounts
    .filter(account => db.is_classless_pupil(account))
    .map(it => ClasslessPupil { id: it.id, name: db.name_of(it.id), username: it.name })
    .sorted_by(pupil => unicode.name_key(pupil.name))
}

// This signs the pupil out, and frees their username. Their turns stay, under an id that no longer
// has a name.
export mutation delete(staff: Staff, edit db: State, edit tx: Tx, id: Text) {
  claim if succeeds {
    (old tx).role >= Role.admin.rank()
      and (old tx).members.get(id)?.role == Role.pupil.rank()
      and (old db).pupils.row(id) is none
      and db.has_only_lost_name(old db, id)
  }

  db.ensure_may_delete(tx, id)
  members.remove_account(edit tx, id, members.as_staff(staff), database)
  db.names.remove(id)
}
