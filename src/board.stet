// What a teacher sees of a round as it's played.
import server/backend { Staff }
import ./state { State, Turn }

// `later` is for a turn that has to wait for another in its group.
pub type Progress = later | ready | signing | landed | missed | called_off

pub data BoardTurn { signer: Text, watcher: Text, progress: Progress }
pub data BoardGroup { key number: Int, is_open: Bool, turns: List<BoardTurn> }
pub data Board { round: Int, set_title: Text, is_open: Bool, groups: List<BoardGroup> }

// The latest round, or none before the first.
export query latest(teacher: Staff, db: State, class_id: Text) -> Board? {
  turns = db.current_turns(db.teaching(teacher.id, class_id))
  last = try turns.last()
  groups = List.filled_by(last.group + 1, number => {
    board_group(db, number, turns.filter(turn => turn.group == number))
  })

  Board {
    round: last.round,
    set_title: db.content_of(last.set_id).title,
    is_open: groups.any(group => group.is_open),
    groups,
  }
}

fn board_group(db: State, number: Int, turns: [Turn]) -> BoardGroup {
  up = turns.find_where(turn => turn.is_open())
  BoardGroup {
    number,
    is_open: up is not none,
    turns: List.filled_by(turns.size, i => BoardTurn {
      signer: db.name_of(turns[i].signer_id),
      watcher: db.name_of(turns[i].watcher_id),
      progress: progress_of(turns[i], is_up: up == i),
    }),
  }
}

fn progress_of(turn: Turn, is_up: Bool) -> Progress {
  match turn.stage {
    :dealt => if is_up { :ready } else { :later }
    :signing => :signing
    :answered(answer) => if answer.has_landed() { :landed } else { :missed }
    :called_off => :called_off
  }
}
