// Suggests who should play with whom, so that each pupil meets as many partners as they can.
import ../share/groups { Group, in_groups, is_repeat, Link, links }

// The turns that have been answered or are still open. `recent` has the latest, oldest first, and
// `last_round` has those of the last round that has any.
pub data History { recent: List<Link> = [], last_round: List<Link> = [] }

// Whether all of these pupils can play without anyone signing to the same partner again. Two or
// three can't if two of them were a pair, and four can't if three of them were a ring. More always
// can.
pub fn can_change_partners(pupil_ids: [Text], last_round: [Link]) -> Bool {
  ways: List<List<Group>> = match pupil_ids {
    [a, b] => [[[a, b]]]
    [a, b, c] => [[[a, b, c]], [[a, c, b]]]
    [a, b, c, d] => [[[a, b], [c, d]], [[a, c], [b, d]], [[a, d], [b, c]]]
    else => return true
  }

  ways.any(groups => not groups.any(group => is_repeat(group, last_round)))
}

// This outweighs any number of older meetings.
const cost_of_repeat = 1_000_000_000

// Swaps pupils around for as long as that makes the groups less familiar.
pub fn suggest(pupil_ids: [Text], history: History) -> List<Group> {
  if pupil_ids.size < 2 { return [] }

  costs = link_costs(pupil_ids, history)
  var seats = List.filled_by(pupil_ids.size, i => i)
  while improve(edit seats, costs) {}
  in_groups(seats.map(pupil => pupil_ids[pupil])).map(group => with_fair_start(group, history))
}

// What it costs for one pupil to sign to another, by their positions in `pupil_ids`.
fn link_costs(pupil_ids: [Text], history: History) -> List<List<Int>> {
  var costs = Map<Link, Int>()
  for link in history.recent { costs.get_or_insert(link, 0) += 1 }
  for link in history.last_round { costs[link] = cost_of_repeat }
  pupil_ids.map(
    signer_id => pupil_ids.map(watcher_id => costs.get(Link { signer_id, watcher_id }) else 0)
  )
}

// Makes each swap of two seats that lowers the cost, and returns whether there was one.
fn improve(edit seats: List<Int>, costs: [List<Int>]) -> Bool {
  first_cost = total_cost(seats, costs)
  var lowest = first_cost
  for i in 0..seats.size {
    for j in 0..i {
      seats.swap(i, j)
      cost = total_cost(seats, costs)
      if cost < lowest { lowest = cost } else { seats.swap(i, j) }
    }
  }

  lowest < first_cost
}

fn total_cost(seats: [Int], costs: [List<Int>]) -> Int {
  var total = 0
  for seat, pupil in seats {
    total += costs[pupil][seats[watchers_seat(seat, seats.size)]]
  }

  total
}

// Seats are grouped as `in_groups` does it.
fn watchers_seat(seat: Int, count: Int) -> Int {
  is_in_trio = count % 2 == 1 and seat >= count - 3
  if is_in_trio and seat == count - 1 { return count - 3 }
  if is_in_trio or seat % 2 == 0 { seat + 1 } else { seat - 1 }
}

// Someone whose last turn wasn't as signer goes first, if there is one, so that roles change from
// one round to the next too. Who signs to whom stays the same.
fn with_fair_start(group: Group, history: History) -> Group {
  first = group.find_where(id => not has_just_signed(id, history)) else 0
  Group.of(group[first..] + group[..first]) else never
}

fn has_just_signed(id: Str, history: History) -> Bool {
  history.recent.last_where(link => link.signer_id == id or link.watcher_id == id)?.signer_id == id
}
