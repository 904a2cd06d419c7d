// The rules on names: what one may be, who may set it, and what's shown once it has been erased.
// look_alikes.stet says when two texts look the same.
part of state

// ## What a name may be

// This goes for a teacher's name and a class's too.
pub fn ensure_name_shows(name: Str) {
  if looks_blank(name) {
    fail calls.invalid("That name would look blank. Type it in letters that show.")
  }
}

// A pupil who already has such a name may still join with it, since they couldn't change it.
pub fn ensure_fit_for_pupil(name: Str) {
  ensure_name_shows(name)
  if have_same_letters(name, former_pupil) {
    fail calls.invalid("That's how a deleted pupil is shown. Choose another name.")
  }
}

// Pupils find their partner by name, so two in a class can't share one.
pub fn State.is_name_taken(self, class_id: Str, pupil_id: Str, name: Str) -> Bool {
  classmates = @pupils.all_with_key(it => it.class, class_id).keys()
  classmates.any(id => id != pupil_id and look_the_same(@name_of(id), name))
}

pub const choose_another_name: error.Sentence =
  "Someone in this class has that name. Add a letter of the last name."

// A pupil who already has an account can't rename themselves, and until they're in a class, no
// teacher can either.
pub const ask_to_rename_classmate: error.Sentence =
  "Someone in this class has your name. Ask the teacher to change theirs."

// ## A name that has been erased

// Every account has a name, and only a pupil's turns outlive theirs.
pub fn State.name_of(self, id: Str) -> Name { @names.get(id) else former_pupil }

const former_pupil: Name = "A former pupil"

// ## Who may set a name

fn keep_name_rules(before: State, after: State, edit tx: saved_state.Tx) {
  State { names, .. } = after
  user_id = copy tx.user_id

  kept_names = tx.keeps_rule(
    "a name is set only by its owner, a pupil's own teacher or an admin",
    names.all_changes(before.names, (id, was, _) => {
      before.may_set_name(user_id, tx.role, id, was) or tx.role >= Role.admin.rank()
    }),
  )
  proved require kept_names

  // This is only enforced as each change is made, since a proof can't follow a change to the
  // accounts. Withdrawing an invitation or deleting a pupil leaves no account.
  only_invited_names = names.all_changes(before.names, (id, was, _) => {
    before.may_set_name(user_id, tx.role, id, was) or (tx.members.get(id)?.invited else true)
  })

  tx.guard_rule("an admin names only someone who has yet to accept", only_invited_names)
}

// A pupil gives their own name just once, as they sign up.
fn State.may_set_name(self, user_id: Str, rank: Int, id: Str, was: Name?) -> Bool {
  if id == user_id { return was is none or rank >= Role.teacher.rank() }
  @pupils.get(id) is some(pupil) and @teaches(user_id, pupil.class_id)
}
