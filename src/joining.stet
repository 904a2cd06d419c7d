// How a pupil gets into a class, with the code that their teacher shows them.
import error
import server/backend { After, Password, Session, Tx, User }
import ./codes
import ./state { database, Name, Pupil, State }

// It has no @, so it's never taken for a teacher's address.
pub type Username = Text
  where 3 <= it.size <= 30
      and it.bytes.all(byte => byte is 'a'..='z' | 'A'..='Z' | '0'..='9' | '.' | '-' | '_'),
    "Use 3 to 30 letters or numbers, with no spaces."

// This stops someone who has got hold of a code from filling the server.
pub const max_class_size = 60

// The function that's passed last runs in the transaction that adds the account.
export mutation sign_up(
  edit session: Session,
  code: Text,
  name: Name,
  username: Username,
  password: Password,
) by anyone {
  // This comes first, or a visitor who has no code would be told which usernames are taken.
  ensure_class_code_works("{session.request.source()}", code)
  state.ensure_fit_for_pupil(name)
  backend.sign_up(edit session, username, password, database, (draft, _) => {
    draft.state.names.insert(draft.tx.user_id, name)
    enroll(edit draft.state, draft.tx, username, code, if_name_is_taken: state.choose_another_name)
  })
}

// For a pupil who has an account but no class. A transaction can't count wrong codes, so this
// returns `After`.
export mutation join(user: User, code: Text) -> After<Joining, ()> {
  database.state().ensure_may_join(user)
  ensure_class_code_works(user.id, code)
  After(Joining { code })
}

data Joining { code: Text }

Joining is backend.Change {
  fn save(self, user: User, edit db: State, edit tx: Tx) {
    db.ensure_may_join(user)
    member = tx.members.get(user.id) else panic("a signed-in user has an account")
    enroll(edit db, tx, member.name, @code, if_name_is_taken: state.ask_to_rename_classmate)
  }
}

fn ensure_class_code_works(guesser: Str, code: Str) {
  is_right = codes.try_guess(guesser, () => {
    database.state().class_with_code(database.members(), code) is not none
  })

  if not is_right { fail error.bad_request(no_such_class) }
}

const no_such_class = "No class has that code. Check it with your teacher."

fn enroll(edit db: State, tx: Tx, username: Str, code: Str, if_name_is_taken: error.Sentence) {
  class_id = db.class_with_code(tx.members, code) else fail error.bad_request(no_such_class)
  if db.pupils.count_by(it => it.class, class_id) >= max_class_size {
    fail error.bad_request("That class is full. Ask your teacher.")
  }

  if db.is_name_taken(class_id, tx.user_id, db.name_of(tx.user_id)) {
    fail error.bad_request(if_name_is_taken)
  }

  db.pupils.insert(tx.user_id, Pupil { class_id, username })
}
