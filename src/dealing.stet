// Makes a round's turns from its groups.
import ../share/groups { Group, Link, links }
import ./state { make_a_round, Turn }

pub spec fn has_nobody_twice(groups: [Group]) -> Bool {
  every g in 0..groups.size {
    groups[g].all_distinct(id => id) and every h in 0..g {
      every id in groups[h] { not groups[g].has(id) }
    }
  }
}

pub fn turns_for(round: Int, set_id: Str, groups: [Group]) -> List<Turn> {
  proved require has_nobody_twice(groups)
  claim make_a_round(result)
  claim every turn in result {
    0 <= turn.group < groups.size and is_dealt(turn, round, set_id, groups[turn.group])
  }

  var turns = List<Turn>()
  for group, members in groups {
    invariant make_a_round(turns)
    invariant every turn in turns {
      0 <= turn.group < group and is_dealt(turn, round, set_id, groups[turn.group])
    }

    turns.append(group_turns(round, set_id, group, members))
  }

  turns
}

fn group_turns(round: Int, set_id: Str, group: Int, members: Group) -> List<Turn> {
  proved require members.all_distinct(id => id)
  claim make_a_round(result)
  claim every turn in result {
    turn.group == group and is_dealt(turn, round, set_id, members)
  }

  links(members).map(link => {
    Link { signer_id, watcher_id } = link
    Turn { round, group, set_id, signer_id, watcher_id, shuffle_seed: u32(Random.below(1 << 32)) }
  })
}

pub spec fn is_dealt(turn: Turn, round: Int, set_id: Str, members: Group) -> Bool {
  turn.round == round
    and turn.set_id == set_id
    and turn.stage is :dealt
    and links(members).has(turn.link())
    and members.has(turn.signer_id)
    and members.has(turn.watcher_id)
}
