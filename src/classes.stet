// A teacher's classes.
import calls { Edit, Seen }
import server/backend { Staff, Tx }
import ./codes
import ./state { Class, ensure_name_shows, Name, State }

pub data ClassSummary { key id: Text, name: Name, code: Text?, pupil_count: Int }

fn summary(db: State, id: Str, class: Class) -> ClassSummary {
  pupil_count = db.pupils.count_by(it => it.class, id)
  ClassSummary { id, name: class.name, code: class.code, pupil_count }
}

export query list(teacher: Staff, db: State) -> List<ClassSummary> {
  db.classes_of(teacher.id).map((id, class) => summary(db, id, class))
}

export query one(teacher: Staff, db: State, class_id: Text) -> ClassSummary {
  summary(db, class_id, db.teaching(teacher.id, class_id).class)
}

export mutation add(_: Staff, edit db: State, edit tx: Tx, name: Name) -> Text {
  ensure_name_shows(name)
  id = tx.new_id()
  db.classes.insert(id, Class { teacher_id: tx.user_id, name, code: codes.random() })
  id
}

export mutation rename(
  _: Staff,
  edit db: State,
  edit tx: Tx,
  class_id: Text,
  change: Edit<Name>,
) -> Name {
  class = db.teaching(tx.user_id, class_id).class
  name = change.over(class.name)
  ensure_name_shows(name)
  db.classes.put(class_id, Class { ..class, name })
  name
}

// Opening a class gives it a new code, so one that has got out never works again.
export mutation set_open(_: Staff, edit db: State, edit tx: Tx, class_id: Text, is_open: Bool) {
  class = db.teaching(tx.user_id, class_id).class
  if is_open == (class.code is not none) { return }
  db.classes.put(class_id, Class { ..class, code: if is_open { codes.random() } else { none } })
}

// Its pupils keep their accounts, and can join another class.
export mutation delete(_: Staff, edit db: State, edit tx: Tx, seen: Seen<ClassSummary>) {
  teaching = db.teaching(tx.user_id, seen.value.id)
  seen.check_unchanged(summary(db, teaching.class_id, teaching.class))
  db.remove_turns(teaching)
  db.remove_checks(teaching)
  pupil_ids = db.pupils.all_with_key(it => it.class, teaching.class_id).keys()
  for done, id in pupil_ids {
    invariant every other: Text {
      db.pupils.row(other)?.class_id != teaching.class_id or pupil_ids[done..].has(other)
    }

    db.pupils.remove(id)
  }

  db.classes.remove(teaching.class_id)
}
