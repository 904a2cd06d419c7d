// The pairs that pupils play a round in.

// The ids of two pupils, or of three if there's an odd one out.
pub type Group = List<Text> where 2 <= it.size <= 3, "Pupils play in twos or threes."

// One turn's two roles.
pub data Link { signer_id: Text, watcher_id: Text }

// A group's turns, in order. Each pupil signs to the next, and the last to the first.
pub fn links(group: Group) -> List<Link> {
  // Everyone signs once and watches once, and whoever has just watched signs next.
  claim result.size == group.size
  claim every i in 0..group.size { result[i].signer_id == group[i] }
  claim every i in 0..group.size { result[i].watcher_id == group[(i + 1) % group.size] }

  List.filled_by(group.size, i => Link {
    signer_id: group[i],
    watcher_id: group[(i + 1) % group.size],
  })
}

// Whether someone in the group would sign to the same partner as in the last round.
pub fn is_repeat(group: Group, last_round: [Link]) -> Bool {
  links(group).any(link => last_round.has(link))
}

// Splits pupils into pairs, in order. If their number is odd, the last group has three.
pub fn in_groups(ids: [Text]) -> List<Group> {
  count = ids.size / 2
  List.filled_by(count, i => {
    end = if i == count - 1 { ids.size } else { 2 * i + 2 }
    Group.of(copy ids[2 * i..end]) else panic("it has two or three")
  })
}

expect in_groups(["a"]).is_empty()
expect in_groups(["a", "b", "c", "d", "e"]) == [["a", "b"], ["c", "d", "e"]]
