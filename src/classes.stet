// A teacher's classes.
import server/backend { Staff, Tx }
import ./state { Class, Name, State }

pub data ListedClass { key id: Text, name: Text }

export query list(teacher: Staff, db: State) -> List<ListedClass> {
  db.classes_of(teacher).map((id, class) => ListedClass { id, name: class.name })
}

export mutation add(teacher: Staff, edit db: State, edit tx: Tx, name: Name) -> Text {
  id = tx.new_id()
  db.classes.insert(id, Class { teacher_id: teacher.id, name })
  id
}
