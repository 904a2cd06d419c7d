// Choosing a password, for someone who has forgotten theirs or has been invited. A teacher does it
// by a mailed link, and a pupil by a code from their teacher.
import calls
import server/backend { After, Password, Request, Session, Tx, User }
import server/backend_password_reset
import server/members
import ./account_mail
import ./codes
import ./state { database, State }

// This succeeds whether or not the address has an account, so it can't be used to look for members.
export mutation send_link(edit session: Session, email: Text) by anyone {
  if not email.has('@') {
    fail calls.invalid("Pupils, ask your teacher for a reset code.")
  }

  account_mail.ensure_can_send()
  backend_password_reset.request(session, email, database)
}

// A link works once. This signs the member out everywhere, and doesn't sign them in.
export mutation set_password(edit session: Session, code: Text, password: Password) by anyone {
  backend_password_reset.finish(session, code, password, database, (_, _) => {})
}

// Like a link, a code signs the pupil out everywhere, and doesn't sign them in.
export mutation use_code(
  request: Request,
  username: Text,
  code: Text,
  password: Password,
) -> After<NewPassword, ()> by anyone {
  // This comes first, so a visitor who has no code can't keep the server hashing passwords.
  is_right = codes.try_guess("{request.source()}", () => {
    database.state().pupil_with_reset_code(database.members(), username, code, Clock.now())
      is not none
  })

  if not is_right { fail calls.forbidden(no_such_code) }
  After(NewPassword { username, code, hash: backend.hash_password(password, database) })
}

const no_such_code = "That username and code don't work. Check them with your teacher."

data NewPassword { username: Text, code: Text, hash: members.PasswordHash }

NewPassword is backend.Change {
  fn save(self, _: User?, edit db: State, edit tx: Tx) {
    set_by_code(edit db, edit tx, @username, @code, @hash)
  }
}

// The code is tested again here, since it may have ended while the password was being hashed.
pub fn set_by_code(
  edit db: State,
  edit tx: Tx,
  username: Str,
  code: Str,
  hash: members.PasswordHash,
) {
  claim before members.set_password(_, opened, _, _, _) {
    (old tx).members.by_name(username.trim())?.id == opened
      and (old db).pupils.row(opened) is some(place)
      and place.reset_code is some(saved)
      and saved.hash == codes.hash(code)
      and (old tx).now < saved.made_at + 1h
      and (old db).classes.row(place.class_id) is some(class)
      and (old tx).members.get(class.teacher_id)?.disabled == false
  }

  // It works once.
  claim if succeeds {
    (old tx).members.by_name(username.trim()) is some(member)
      and db.pupils.row(member.id)?.reset_code is none
  }

  id = db.pupil_with_reset_code(tx.members, username, code, tx.now)
    else fail calls.forbidden(no_such_code)
  _ = db.pupils.update(id, place => { place.reset_code = none })
  members.set_password(edit tx, id, hash, members.allowed_by_app(), database)
}
