// What admins do to teachers' accounts, and to each other's. Nobody can change their own, so an
// admin is always left. Pupils are looked after in pupils.stet and classless.stet.
//
// Nothing here sets a password or an address, since whoever can do that can sign in as a teacher
// and read their classes' results. Teachers choose their own, by a link that's mailed to them.
import calls
import smtp
import server/backend { After, Staff, Tx }
import server/members
import server/password_reset
import ./account_mail
import ./roles
import ./roles { Role }
import ./state { database, ensure_name_shows, Name, State }

// If the role went to whoever joined first, a stranger could take over a new server. If no admin
// can sign in, a new ADMIN_EMAIL adds another, who can then disable the old ones.
pub fn add_first_admin() {
  members.add_admin_from_env_with(
    "ADMIN_EMAIL",
    "ADMIN_PASSWORD",
    database,
    Role.admin.rank(),
    (draft, _) => { draft.state.names.insert(draft.tx.user_id, "Admin") },
  )
}

pub data Person {
  key id: Text,
  name: Text,
  email: Text,
  is_admin: Bool,
  is_invited: Bool,
  is_disabled: Bool,
  may_change: Bool,
}

export query list(staff: Staff) -> List<Person> {
  roles.ensure_admin(staff.role)
  teachers = database.members().list().items.filter(member => member.role >= Role.teacher.rank())
  teachers.map(member => Person {
    id: member.id,
    name: database.state().name_of(member.id),
    email: member.name,
    is_admin: member.role >= Role.admin.rank(),
    is_invited: member.invited,
    is_disabled: member.disabled,
    may_change: member.id != staff.id,
  })
}

// Adds a teacher, and mails them a link. Until they've used it, inviting them again sends a new
// one. Reading the mail settings needs a port, which a transaction can't use. So this returns
// `After`, and Invitation's `save` is the transaction.
export mutation invite(staff: Staff, name: Name, email: Text) -> After<Invitation, ()> {
  roles.ensure_admin(staff.role)
  ensure_name_shows(name)
  if smtp.Address.parse(email) is none {
    fail calls.invalid("Enter an email address.", field: "email")
  }

  account_mail.ensure_can_send()
  After(Invitation { name, email })
}

data Invitation { name: Name, email: Text }

Invitation is backend.Change {
  fn save(self, staff: Staff, edit db: State, edit tx: Tx) {
    roles.ensure_admin(tx.role)
    member = password_reset.invite(edit tx, @email, members.as_staff(staff), database)

    // A new account starts with a pupil's rank. Someone who is invited again keeps their own.
    if member.role < Role.teacher.rank() {
      members.set_role(edit tx, member.id, Role.teacher.rank(), members.as_staff(staff), database)
    }

    db.names.put(member.id, @name)
  }
}

// Removes someone who hasn't accepted, which ends their link and frees their address.
export mutation withdraw(staff: Staff, edit db: State, edit tx: Tx, id: Text) {
  ensure_may_change(tx, id)
  members.withdraw_invitation(edit tx, id, members.as_staff(staff), database)
  db.names.remove(id)
}

export mutation set_admin(staff: Staff, edit _db: State, edit tx: Tx, id: Text, is_admin: Bool) {
  ensure_may_change(tx, id)
  role = if is_admin { Role.admin } else { Role.teacher }
  members.set_role(edit tx, id, role.rank(), members.as_staff(staff), database)
}

// For someone who has left. They're signed out and can't sign in, and their rows stay.
export mutation set_disabled(
  staff: Staff,
  edit _db: State,
  edit tx: Tx,
  id: Text,
  is_disabled: Bool,
) {
  ensure_may_change(tx, id)
  if is_disabled {
    members.disable(edit tx, id, members.as_staff(staff), database)
  } else {
    members.enable(edit tx, id, members.as_staff(staff), database)
  }
}

// Lets a disabled teacher's pupils join other classes. The teacher keeps their classes and results.
export mutation release_pupils(_: Staff, edit db: State, edit tx: Tx, id: Text) {
  ensure_may_change(tx, id)
  db.release_pupils(tx, id)
}

fn ensure_may_change(tx: Tx, id: Str) {
  roles.ensure_admin(tx.role)
  if (tx.members.get(id)?.role else 0) < Role.teacher.rank() {
    fail calls.not_found("There's no such teacher.")
  }
}
