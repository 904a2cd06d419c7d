// The rules on who may set a name.
part of state

fn keep_name_rules(before: State, after: State, edit tx: saved_state.Tx) {
  State { names, .. } = after
  user_id = copy tx.user_id

  kept_names = tx.keeps_rule(
    "a name is set only by its owner, a pupil's own teacher or an admin",
    names.all_changes(before.names, (id, was, _) => {
      before.may_set_name(user_id, tx.role, id, was) or tx.role >= Role.admin.rank()
    }),
  )
  proved require kept_names

  // This is only enforced as each change is made, since a proof can't follow a change to the
  // accounts. Withdrawing an invitation or deleting a pupil leaves no account.
  only_invited_names = names.all_changes(before.names, (id, was, _) => {
    before.may_set_name(user_id, tx.role, id, was) or (tx.members.get(id)?.invited else true)
  })

  tx.guard_rule("an admin names only someone who has yet to accept", only_invited_names)
}

// A pupil gives their own name just once, as they sign up.
fn State.may_set_name(self, user_id: Str, rank: Int, id: Str, was: Name?) -> Bool {
  if id == user_id { return was is none or rank >= Role.teacher.rank() }
  @pupils.get(id) is some(pupil) and @teaches(user_id, pupil.class_id)
}
