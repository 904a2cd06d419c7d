import ./helpers/slow_models { can_avoid_repeats }

type Number = Int where 0 <= it <= 8

fn names(count: Int) -> List<Text> { List.filled_by(count, i => "p{i}") }

fn History.add_round(edit self, round: [Group]) {
  @last_round = round.flat_map(group => links(group))
  @recent.extend(@last_round)
}

// Some of nine pupils, each at most once, in the order that they're drawn.
fn some_pupils(numbers: [Number]) -> List<Text> {
  var ids = List<Text>()
  for number in numbers {
    if not ids.has("p{number}") { ids.push("p{number}") }
  }

  ids
}

test "everyone plays, and nobody repeats a partner if that can be avoided" (
  earlier: List<List<Number>>,
  present: List<Number>,
) {
  var history = History {}
  for round in earlier { history.add_round(in_groups(some_pupils(round))) }
  ids = some_pupils(present)
  suggested = suggest(ids, history)
  if ids.size < 2 {
    expect suggested.is_empty()
    return
  }

  expect suggested.flat_map(group => copy group).sorted() == ids.sorted()
  has_repeat = suggested.any(group => is_repeat(group, history.last_round))
  expect can_change_partners(ids, history.last_round) == not has_repeat
  if has_repeat { expect not can_avoid_repeats([], ids, history.last_round) }
}

// Every way that these pupils could have signed to each other in one round, in pairs and rings.
// Any of them may have been away, or had a turn called off.
fn every_last_round(ids: [Text]) -> List<List<Link>> {
  [first, ..] = ids else return [[]]
  others = ids[1..]
  var groups_of_first = List<Group>()
  for second in others {
    groups_of_first.push([first, second])
    for third in others {
      if third != second { groups_of_first.push([first, second, third]) }
    }
  }

  var rounds = every_last_round(others)
  for group in groups_of_first {
    for rest in every_last_round(others.filter(id => not group.has(id))) {
      for played in 1..1 << group.size {
        kept = List.filled_by(group.size, i => i).filter(i => ((played >> i) & 1) == 1)
        rounds.push(rest + kept.map(i => links(group)[i]))
      }
    }
  }

  rounds
}

// If these disagreed, the server could refuse its own suggestion, or allow a needless repeat.
test "after any round of up to six, the check, the suggestion and a full search agree" {
  ids = names(each(2..=6))
  for last_round in every_last_round(ids) {
    can_change = can_avoid_repeats([], ids, last_round)
    expect can_change_partners(ids, last_round) == can_change
    suggested = suggest(ids, History { recent: last_round, last_round })
    expect suggested.any(group => is_repeat(group, last_round)) == not can_change
  }
}

test "in a class of any size, partners change at every round" {
  ids = names(each(3, 4, 5, 6, 7, 12, 59, 60))
  var history = History {}
  for _ in 0..12 {
    round = suggest(ids, history)
    expect not round.any(group => is_repeat(group, history.last_round))
    history.add_round(round)
  }
}

test "in three rounds, eight pupils each meet three different partners" {
  var history = History {}
  for _ in 0..3 { history.add_round(suggest(names(8), history)) }
  expect Set.of(history.recent).size == 8 * 3
}

test "whoever signed last watches first" {
  var history = History {}
  history.add_round([["b", "a"]])
  expect suggest(["a", "b"], history) == [["b", "a"]]
}

test "that holds even if the two were in different groups" {
  var history = History {}
  history.add_round([["a", "b"], ["c", "d"]])
  expect suggest(["b", "c"], history) == [["c", "b"]]
}
