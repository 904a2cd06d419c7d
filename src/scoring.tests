// Each turn is written as its signer's initial, its watcher's, and + if it landed or - if it
// didn't. A check is an initial, s or w for the role, and how many landed. Each turn is a round.
fn history(text: Str) -> (List<Played>, List<Checked>) {
  var turns = List<Played>(), checks = List<Checked>()
  for word in text.words() {
    if word[2..].parse_digits(10) is some(landed) {
      part: Part = if word[1] == 's' { :signer } else { :watcher }
      checks.push(Checked { pupil_id: word[0..1], part, after_round: turns.size, landed })
      continue
    }

    turns.push(Played {
      round: turns.size + 1,
      signer_id: word[0..1],
      watcher_id: word[1..2],
      set_id: "cats",
      signed: 1,
      picked: if word.ends_with("+") { 1 } else { 2 },
    })
  }

  (turns, checks)
}

fn score_of_a(part: Part, text: Str) -> Score {
  (turns, checks) = history(text)
  score(part, "a", turns, checks)
}

fn flags_of_a(text: Str) -> List<Part> {
  Part.all.filter(part => score_of_a(part, text).is_flagged)
}

test "misses with two different partners flag the part that they were in" {
  expect flags_of_a("ab- ac-") == [:signer]
  expect flags_of_a("ba- ca-") == [:watcher]
  expect flags_of_a("ab- ba- ac- ca-") == [:signer, :watcher]
}

test "no number of misses with one partner flags anything" {
  expect flags_of_a(each("", "ab-", "ab- ba- ab- ba- ab- ac+ ad+")).is_empty()
}

test "a miss as signer and a miss as watcher don't add up, and nor do other pupils' misses" {
  expect flags_of_a(each("ab- ca-", "ab- bc- bd- cb- db-")).is_empty()
}

test "a flag clears once a miss is no longer among the latest six turns in that part" {
  expect flags_of_a("ab- ac- ad+ ad+ ad+ ad+ da+ da+") == [:signer]
  expect flags_of_a("ab- ac- ad+ ad+ ad+ ad+ ad+").is_empty()
}

test "a score counts every turn, and lists the latest six" {
  expect score_of_a(:signer, "ae- ab+ ab- ba+ ac+ ab- ad- ad+") == Score {
    played: 7,
    landed: 3,
    recent: [true, false, true, false, false, true],
    missed_with: 2,
    is_flagged: true,
  }
}

test "a clear check sets aside the misses before it in that role, whatever checks follow" {
  expect flags_of_a(each("ab- ac- as4", "ab- as5 ac-", "ab- ac- as5 as0", "ab- ac- as0 as4"))
    .is_empty()
  expect flags_of_a(each("ab- ac- as3", "as5 ab- ac-", "ab- ac- aw5", "ab- ac- bs5")) == [:signer]
}

test "a partner's shaky check counts only if it's next to the miss, and in the role that they had" {
  expect flags_of_a(
    each(
      "ab- ac- bw3",
      "bw0 ab- ac-",
      "bw0 ab- bw5 ac-",
      "bw5 ab- bw0 bw5 ac-",
      "bw0 bs5 ab- ac-",
      "ba- ca- bs3",
    )
  ).is_empty()
  expect flags_of_a(
    each("ab- ac- bw4", "ab- ac- bs0", "ab- ac- dw0", "bw0 bw5 ab- ac-", "ab- ac- bw5 bw0")
  ) == [:signer]
}

test "a shaky check covers the misses of the next 24 rounds for good, and any before it" {
  expect flags_of_a("bw0 {"dc+ ".repeat(23)} ab- ac- {"dc+ ".repeat(each(0, 50))}").is_empty()
  expect flags_of_a("bw0 {"dc+ ".repeat(24)} ab- ac-") == [:signer]
  expect flags_of_a("ab- ac- {"dc+ ".repeat(50)} {each("bw0", "as5")}").is_empty()
}

test "a miss that's set aside keeps its place among the six, but isn't among a flag's partners" {
  expect flags_of_a("ab- ac- ad- ad- ad- ad- ad- dw0").is_empty()
  expect score_of_a(:signer, "ab- ac- ad- dw0") == Score {
    played: 3,
    landed: 0,
    recent: [false, false, false],
    missed_with: 2,
    is_flagged: true,
  }
}

test "a pupil who isn't flagged can't tell from their score that a miss has been set aside" {
  expect score_of_a(:signer, "ab- ac+") == score_of_a(:signer, "ab- ac+ bw0")
}

type Initial = a | b | c | d

test "a flag always agrees with the count of partners that's shown beside it" (
  part: Part,
  drawn: List<(Initial, Initial, Bool)>,
) {
  text = drawn.map(
    ((signer, watcher, lands)) => "{signer.name}{watcher.name}{if lands { "+" } else { "-" }}"
  )
  result = score_of_a(part, text.join(" "))
  expect result.is_flagged == (result.missed_with >= 2)
}
