// Who may see and do what. Queries and mutations get their rows from these functions, and don't
// test the caller themselves.
part of state

pub fn State.name_of(self, id: Str) -> Text { @names.get(id) else "" }

// ## Teachers

pub fn State.classes_of(self, teacher: Staff) -> Map<Text, Class> {
  @classes.all_with_key(it => it.teacher, teacher.id).to_map()
}
