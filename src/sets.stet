// A teacher's sets of messages, which all their classes can play.
import calls { Edit, Seen }
import server/backend { Staff, Tx }
import ../share/messages { SetContent, Title }
import ./look_alikes { look_the_same, looks_blank }
import ./ready_made
import ./state { MessageSet, State }

pub data ListedSet { key id: Text, content: SetContent, is_played: Bool, is_archived: Bool }

fn listed(id: Str, set: MessageSet) -> ListedSet {
  ListedSet { id, content: set.content, is_played: set.is_played, is_archived: set.is_archived }
}

export query list(teacher: Staff, db: State) -> List<ListedSet> {
  db.sets_of(teacher.id).map((id, set) => listed(id, set))
}

export query one(teacher: Staff, db: State, id: Text) -> ListedSet {
  listed(id, db.own_set(teacher.id, id))
}

export mutation add(_: Staff, edit db: State, edit tx: Tx, content: SetContent) -> Text {
  insert(edit db, edit tx, content)
}

// Leaves out any whose title the teacher already has, so pressing it twice does no harm.
export mutation add_ready_made(_: Staff, edit db: State, edit tx: Tx) {
  titles = db.sets_of(tx.user_id).map((_, set) => set.content.title)
  for content in ready_made.sets() {
    if not titles.has(content.title) { _ = insert(edit db, edit tx, content) }
  }
}

// This doesn't test the messages again, since a copy is the only way to mend a played set.
export mutation duplicate(_: Staff, edit db: State, edit tx: Tx, id: Text) -> Text {
  var content = db.own_set(tx.user_id, id).content
  content.title = Title.of("{content.title} (copy)") else content.title
  copy_id = tx.new_id()
  db.sets.insert(copy_id, MessageSet { teacher_id: tx.user_id, content })
  copy_id
}

fn insert(edit db: State, edit tx: Tx, content: SetContent) -> Text {
  ensure_fit_to_save(content)
  id = tx.new_id()
  db.sets.insert(id, MessageSet { teacher_id: tx.user_id, content })
  id
}

export mutation update(
  _: Staff,
  edit db: State,
  edit tx: Tx,
  id: Text,
  change: Edit<SetContent>,
) -> SetContent {
  set = unplayed_set(db, tx.user_id, id)
  content = change.over(set.content)
  ensure_fit_to_save(content)
  db.sets.put(id, MessageSet { ..set, content })
  content
}

export mutation delete(_: Staff, edit db: State, edit tx: Tx, seen: Seen<ListedSet>) {
  id = seen.value.id
  seen.check_unchanged(listed(id, unplayed_set(db, tx.user_id, id)))
  db.sets.remove(id)
}

export mutation set_archived(_: Staff, edit db: State, edit tx: Tx, id: Text, is_archived: Bool) {
  db.sets.put(id, MessageSet { ..db.own_set(tx.user_id, id), is_archived })
}

// A round or a check is starting with this set, so it can never change again.
pub fn lock_for_play(edit db: State, teacher_id: Str, id: Str) {
  set = db.own_set(teacher_id, id)
  if set.is_archived {
    fail calls.invalid("That set has been archived. Choose another.")
  }

  db.sets.put(id, MessageSet { ..set, is_played: true })
}

fn unplayed_set(db: State, teacher_id: Str, id: Str) -> MessageSet {
  set = db.own_set(teacher_id, id)
  if set.is_played {
    fail calls.invalid("This set has been played, so results depend on it. Change a copy instead.")
  }

  set
}

// The title and every message have to show, and no two messages may look the same. Pupils would
// otherwise be marked down for a miss that they couldn't avoid.
fn ensure_fit_to_save(content: SetContent) {
  if looks_blank(content.title) {
    fail calls.invalid("That title would look blank. Write it in letters that show.")
  }

  for i, message in content.messages {
    if looks_blank(message.words) {
      fail calls.invalid("Message {i + 1} would look blank. Write it in letters that show.")
    }

    for j, earlier in content.messages[..i] {
      both = "Messages {j + 1} and {i + 1}"
      if earlier.id == message.id { fail calls.invalid("{both} have the same id.") }
      if look_the_same(earlier.words, message.words) {
        fail calls.invalid("{both} say the same thing. Change one of them.")
      }

      shows_only_picture = not content.shows_words and not message.picture.is_empty()
      if shows_only_picture and earlier.picture == message.picture {
        fail calls.invalid("{both} have the same picture. Change one, or show pupils the words.")
      }
    }
  }
}
