// Each turn is written as its signer's initial, its watcher's, and + if it landed or - if it
// didn't.
fn turns(text: Str) -> List<Played> {
  text.words().list().map(word => Played {
    signer_id: word[0..1],
    watcher_id: word[1..2],
    set_id: "cats",
    signed: 1,
    picked: if word.ends_with("+") { 1 } else { 2 },
  })
}

fn flags_of_a(text: Str) -> List<Part> {
  Part.all.filter(part => score(part, "a", turns(text)).is_flagged)
}

test "misses with two different partners flag the part that they were in" {
  expect flags_of_a("ab- ac-") == [:signer]
  expect flags_of_a("ba- ca-") == [:watcher]
  expect flags_of_a("ab- ba- ac- ca-") == [:signer, :watcher]
}

test "no number of misses with one partner flags anything" {
  expect flags_of_a(each("", "ab-", "ab- ba- ab- ba- ab- ac+ ad+")).is_empty()
}

test "a miss as signer and a miss as watcher don't add up, and nor do other pupils' misses" {
  expect flags_of_a(each("ab- ca-", "ab- bc- bd- cb- db-")).is_empty()
}

test "a flag clears once a miss is no longer among the latest six turns in that part" {
  expect flags_of_a("ab- ac- ad+ ad+ ad+ ad+ da+ da+") == [:signer]
  expect flags_of_a("ab- ac- ad+ ad+ ad+ ad+ ad+").is_empty()
}

test "a score counts every turn, and lists the latest six" {
  expect score(:signer, "a", turns("ae- ab+ ab- ba+ ac+ ab- ad- ad+")) == Score {
    played: 7,
    landed: 3,
    recent: [true, false, true, false, false, true],
    missed_with: 2,
    is_flagged: true,
  }
}

type Initial = a | b | c | d

test "a flag always agrees with the count of partners that's shown beside it" (
  part: Part,
  drawn: List<(Initial, Initial, Bool)>,
) {
  text = drawn.map(
    ((signer, watcher, lands)) => "{signer.name}{watcher.name}{if lands { "+" } else { "-" }}"
  )
  result = score(part, "a", turns(text.join(" ")))
  expect result.is_flagged == (result.missed_with >= 2)
}
