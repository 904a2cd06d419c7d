// These tests break each rule that rules.stet runs, on purpose. The mutations never do, so nothing
// else would notice if a rule were weakened or removed.
import system { FakeDisk }
import ../share/check_results { result_text }
import ../share/messages { Message, Words }
import ./dealing
import ./helpers/sample_sets { cat_set }
import ./outcomes

pub fn empty_state() -> State { State {} }

// Tess teaches the class "y5", which Ann and Bo are in. They have been dealt turns of her
// set "cats", and she has another that hasn't been played.
fn sample_state() -> State {
  var sample = State {}
  sample.classes.insert("y5", class_of("tess"))
  for id in ["tess", "ann", "bo"] { sample.names.insert(id, "Someone") }
  for id in ["ann", "bo"] { sample.pupils.insert(id, place_in("y5")) }
  sample.sets.insert("cats", MessageSet { ..set_of("tess"), is_played: true })
  sample.sets.insert("draft", set_of("tess"))
  sample.turns.insert(("y5", "dealt"), turn_at(:dealt))
  sample.turns.insert(("y5", "signing"), turn_at(:signing))
  sample.secrets.insert(("y5", "signing"), Private("ann", 3))
  sample.turns.insert(("y5", "answered"), answered(3, 1))
  sample
}

fn class_of(teacher_id: Str) -> Class { Class { teacher_id, name: "Year 5" } }
fn set_of(teacher_id: Str) -> MessageSet { MessageSet { teacher_id, content: cat_set() } }
fn place_in(class_id: Str) -> Pupil { Pupil { class_id, username: "someone" } }

fn turn_at(stage: Stage) -> Turn {
  Turn { round: 1, group: 0, set_id: "cats", signer_id: "ann", watcher_id: "bo", stage }
}

fn answered(signed: Int, picked: Int) -> Turn {
  turn_at(:answered(Answer { signed, picked, at: Moment.epoch() }))
}

// Returns the first rule that stops this user making the edit. Tess and Tom are teachers.
fn broken_rule(before: State, user_id: Str, make_edit: fn(edit State)) -> Text? {
  role = if user_id is "tess" | "tom" { Role.teacher } else { Role.pupil }
  var after = copy before, tx = saved_state.fake_tx(user_id, Moment.epoch(), role.rank())
  make_edit(edit after)
  saved_state.run_rules(before, after, edit tx)
  tx.broken_rule.map(rule => Text(rule.text()))
}

fn is_allowed(user_id: Str, make_edit: fn(edit State)) -> Bool {
  broken_rule(sample_state(), user_id, make_edit) is none
}

test "a pupil names themselves once, and then only their own teacher can rename them" {
  expect is_allowed("cy", db => db.names.put("cy", "Cy"))
  expect is_allowed("tess", db => db.names.put("ann", "Ann"))
  other = each("ann", "bo", "tom")
  expect not is_allowed(other, db => db.names.put("ann", "Ann"))
  expect not is_allowed(other, db => db.names.remove("ann"))
}

test "a teacher renames themselves, but not another teacher" {
  expect is_allowed("tess", db => db.names.put("tess", "Ms Lee"))
  expect not is_allowed(each("tom", "ann"), db => db.names.put("tess", "Ms Lee"))
  expect not is_allowed("tess", db => db.names.put("tom", "Mr Lee"))
}

test "an admin names someone who has been invited, but nobody who has a password" {
  is_invited = each(true, false)
  var tx = saved_state.fake_tx("admin", Moment.epoch(), Role.admin.rank())
  with Fs, Disk = FakeDisk() {
    with saved_state.Store = database.open_in("data", store_options) {
      hash = if is_invited {
        members.no_password()
      } else {
        members.hash_password("a-password", database)
      }

      id = members.add_account(edit tx, "tom@example.com", hash, database).id
      before = sample_state()
      var after = copy before
      after.names.put(id, "Mr Lee")
      saved_state.run_rules(before, after, edit tx)
    }
  }

  expect (tx.broken_rule is none) == is_invited
}

test "only its teacher can change a class" {
  expect is_allowed("tom", db => db.classes.put("y6", class_of("tom")))
  expect not is_allowed("tom", db => db.classes.put("y6", class_of("tess")))
  expect not is_allowed("tom", db => db.classes.put("y5", class_of("tom")))
  expect broken_rule(sample_state(), "tom", db => db.classes.remove("y5"))
    == "only its teacher can change a class"
}

test "a pupil joins a class themselves, and then only its teacher can change their place" {
  expect is_allowed("cy", db => db.pupils.put("cy", place_in("y5")))
  expect not is_allowed(each("ann", "tess"), db => db.pupils.put("cy", place_in("y5")))
  expect is_allowed("tess", db => db.pupils.remove("ann"))
  expect not is_allowed(each("ann", "tom"), db => db.pupils.remove("ann"))
  expect not is_allowed(each("ann", "tess"), db => db.pupils.put("ann", place_in("y6")))
}

test "a reset code is made by the pupil's own teacher, and never follows them to a new place" {
  code = ResetCode { hash: codes.hash("K7QM-2X9D"), made_at: Moment.epoch() }
  with_code = Pupil { ..place_in("y5"), reset_code: code }
  expect is_allowed("tess", db => db.pupils.put("ann", with_code))
  expect not is_allowed(each("ann", "tom", ""), db => db.pupils.put("ann", with_code))
  expect not is_allowed("cy", db => db.pupils.put("cy", with_code))

  postdated = Pupil { ..with_code, reset_code: ResetCode { ..code, made_at: code.made_at + 1m } }
  expect not is_allowed("tess", db => db.pupils.put("ann", postdated))

  var before = sample_state()
  before.pupils.put("ann", with_code)
  expect broken_rule(before, "", db => db.pupils.put("ann", place_in("y5"))) is none
  expect broken_rule(before, "", db => db.pupils.put("ann", place_in("y6"))) is not none
}

test "only the teacher who wrote a set can change it" {
  expect is_allowed("tom", db => db.sets.put("new", set_of("tom")))
  expect not is_allowed("tom", db => db.sets.put("new", set_of("tess")))
  expect not is_allowed("tom", db => db.sets.put("draft", set_of("tom")))
  expect not is_allowed("tom", db => db.sets.remove("draft"))
}

test "a set that has been played never changes" {
  expect is_allowed("tess", db => db.sets.remove("draft"))
  expect not is_allowed("tess", db => db.sets.remove("cats"))
  expect not is_allowed("tess", db => db.sets.put("cats", set_of("tess")))
  expect not is_allowed("tess", db => {
    _ = db.sets.update("cats", set => { set.content.messages = set.content.messages.reversed() })
  })
}

// Adds or removes the turn's secret to match, so that it's the turn itself that's judged.
fn may_save(user_id: Str, turn_id: Str, turn: Turn) -> Bool {
  is_allowed(user_id, db => {
    db.turns.put(("y5", turn_id), turn)
    if turn.stage is :signing {
      db.secrets.put(("y5", turn_id), Private("ann", 3))
    } else {
      db.secrets.remove(("y5", turn_id))
    }
  })
}

// The sample once its first round has ended, and with four more pupils.
fn between_rounds() -> State {
  var sample = sample_state()
  sample.call_off(sample.teaching("tess", "y5") catch _ { never }, _ => true)
  for id in ["cy", "di", "ed", "flo"] { sample.pupils.insert(id, place_in("y5")) }
  sample
}

// Each turn is written as its signer, its watcher and its group, such as "ann bo 0".
fn second_round(turns: Str) -> List<Turn> {
  turns.split(',').list().map(text => {
    [signer_id, watcher_id, group] = text.words().list() else panic("not a turn")
    Turn { round: 2, group: group.to_int() else never, set_id: "cats", signer_id, watcher_id }
  })
}

fn ann_with_bo() -> List<Turn> { second_round("ann bo 0, bo ann 0") }

fn rule_against_dealing(before: State, user_id: Str, turns: [Turn]) -> Text? {
  broken_rule(before, user_id, db => {
    for i, turn in turns { db.turns.insert(("y5", "new-{i}"), turn) }
  })
}

test "only the teacher deals a turn, to her own pupils, from a set that can no longer change" {
  (db, rule) =
    (between_rounds(), "each step of a turn is taken in order, by the person whose step it is")
  expect rule_against_dealing(db, "tess", ann_with_bo()) is none
  expect rule_against_dealing(db, each("tom", "ann"), ann_with_bo()) == rule
  expect rule_against_dealing(db, "tess", second_round(each("gus bo 0", "ann gus 0"))) == rule
  expect rule_against_dealing(db, "tess", ann_with_bo().map(it => Turn { ..it, set_id: "draft" }))
    == rule
}

test "a round is dealt all at once, after the last one has ended" {
  rule = "a round is dealt all at once, after the last one has ended"
  var db = between_rounds()
  misnumbered = each(0, 1, 3)
  expect rule_against_dealing(db, "tess", ann_with_bo()
      .map(it => Turn { ..it, round: misnumbered }))
    == rule

  third_round = second_round("cy di 1, di cy 1").map(it => Turn { ..it, round: 3 })
  expect rule_against_dealing(db, "tess", ann_with_bo() + third_round) == rule

  db.turns.put(("y5", "dealt"), turn_at(each(:dealt, :signing)))
  expect rule_against_dealing(db, "tess", ann_with_bo()) == rule
}

test "everyone in a round signs once and watches once, in one pair or ring of three" {
  db = between_rounds()
  fair = second_round("ann bo 0, bo ann 0, cy di 1, di ed 1, ed cy 1")
  expect rule_against_dealing(db, "tess", fair) is none

  rule = "everyone in a round signs once and watches once, in one pair or ring of three"
  for (_mistake, turns) in unfair_rounds {
    expect rule_against_dealing(db, "tess", second_round(turns)) == rule
  }
}

const unfair_rounds: [(Str, Str)] = [
  ("Ann never watches", "ann bo 0"),
  ("she signs twice", "ann bo 0, bo ann 0, ann bo 0"),
  ("she signs to two", "ann bo 0, bo ann 0, ann cy 0"),
  ("she watches twice", "ann bo 0, bo ann 0, cy ann 0"),
  ("she's in two pairs", "ann bo 0, bo ann 0, ann cy 1, cy ann 1"),
  ("both of her turns are up at once", "ann bo 0, bo ann 1"),
  ("one pair waits for another", "ann bo 0, bo ann 0, cy di 0, di cy 0"),
  ("a ring has four", "ann bo 0, bo cy 0, cy di 0, di ann 0"),
]

test "only the teacher calls a turn off, and its roles never change" {
  expect may_save("tess", "dealt", turn_at(:called_off))
  expect not may_save(each("tom", "ann", "bo"), "dealt", turn_at(:called_off))
  expect not may_save("tess", "dealt", Turn {
    ..turn_at(:dealt),
    signer_id: "bo",
    watcher_id: "ann",
  })

  expect not is_allowed("tess", db => db.turns.remove(("y5", "dealt")))
}

test "only the signer draws, and only the watcher answers, against the message that was drawn" {
  expect may_save("ann", "dealt", turn_at(:signing))
  expect not may_save(each("bo", "tess"), "dealt", turn_at(:signing))
  expect may_save("bo", "signing", answered(3, 1))
  expect not may_save(each("ann", "tess"), "signing", answered(3, 1))
  expect not may_save("bo", "signing", answered(1, 1))
  expect not may_save("bo", "dealt", answered(3, 1))
}

test "each turn takes one answer" {
  changed = each(answered(3, 3), turn_at(:signing), turn_at(:dealt), turn_at(:called_off))
  expect not may_save(each("ann", "bo", "tess"), "answered", changed)
}

test "a secret is its signer's, and is never swapped" {
  expect is_allowed("ann", db => db.secrets.put(("y5", "dealt"), Private("ann", 1)))
  expect not is_allowed("ann", db => db.secrets.put(("y5", "dealt"), Private("bo", 1)))
  expect not is_allowed("ann", db => db.secrets.put(("y5", "signing"), Private("ann", 1)))
  expect not is_allowed("ann", db => db.secrets.remove(("y5", "signing")))
}

test "a secret is saved as its turn is drawn, and goes as it ends" {
  expect not is_allowed("ann", db => db.turns.put(("y5", "dealt"), turn_at(:signing)))
  expect not is_allowed("bo", db => db.turns.put(("y5", "signing"), answered(3, 1)))
  expect not is_allowed("tess", db => db.turns.put(("y5", "signing"), turn_at(:called_off)))
}

test "what's drawn and what's picked are from the turn's own set" {
  (inside, outside) = (each(1, 4), each(0, 5))
  expect is_allowed("ann", db => db.secrets.put(("y5", "dealt"), Private("ann", inside)))
  expect not is_allowed("ann", db => db.secrets.put(("y5", "dealt"), Private("ann", outside)))
  expect may_save("bo", "signing", answered(3, inside))
  expect not may_save("bo", "signing", answered(3, outside))
}

test "a signer can't draw before their turn is up" {
  var db = sample_state()
  db.turns.insert(("y5", "turn-2"), Turn { ..turn_at(:dealt), signer_id: "bo", watcher_id: "ann" })
  expect db.draw(db.enrolled("bo"), "turn-2", 1) fails e and e.message.contains("isn't your turn")
}

type Rows = turns | secrets | pupils

test "a turn is only removed along with its class, which leaves nothing behind" {
  expect not is_allowed("tess", db => db.turns.remove(("y5", "answered")))

  left_behind: Rows? = each(none, :turns, :secrets, :pupils)
  expect (left_behind is none) == is_allowed("tess", db => {
    db.classes.remove("y5")
    for id in ["dealt", "signing", "answered"] {
      if left_behind != :turns or id != "answered" { db.turns.remove(("y5", id)) }
    }

    if left_behind != :secrets { db.secrets.remove(("y5", "signing")) }
    if left_behind != :pupils {
      for id in ["ann", "bo"] { db.pupils.remove(id) }
    }
  })
}

test "an admin removes a pupil or ends a turn only if the teacher is disabled, and does no more" {
  (is_disabled, role) = (each(true, false), each(Role.all))
  var tx = saved_state.fake_tx("other", Moment.epoch(), role.rank()), before = sample_state()
  with Fs, Disk = FakeDisk() {
    with saved_state.Store = database.open_in("data", store_options) {
      id = members.add_account(edit tx, "tess@example.com", members.no_password(), database).id
      if is_disabled {
        members.disable(edit tx, id, members.allowed_by_app(), database)
      }

      before.classes.put("y5", class_of(id))
    }
  }

  var after = copy before
  meddling = each(Meddling.all)
  match meddling {
    :remove_pupil => after.pupils.remove("ann")
    :end_turn => after.turns.put(("y5", "dealt"), turn_at(:called_off))
    :mark_away => after.pupils.put("ann", Pupil { ..place_in("y5"), is_away: true })
    :undo_answer => after.turns.put(("y5", "answered"), turn_at(:called_off))
    :remove_turn => after.turns.remove(("y5", "dealt"))
  }

  saved_state.run_rules(before, after, edit tx)
  expect (tx.broken_rule is none)
    == (is_disabled and role is :admin and meddling is :remove_pupil | :end_turn)
}

type Meddling = remove_pupil | end_turn | mark_away | undo_answer | remove_turn

// Tess's check of Ann's signing.
fn check_at(stage: CheckStage, answers: [Answer] = []) -> Check {
  Check {
    class_id: "y5",
    teacher_id: "tess",
    pupil_id: "ann",
    part: :signer,
    set_id: "cats",
    after_round: 1,
    shuffle_seeds: [1, 2, 3, 4, 5],
    answers,
    stage,
  }
}

fn answer_of(signed: Int, picked: Int) -> Answer { Answer { signed, picked, at: Moment.epoch() } }

fn during(check: Check) -> State {
  var sample = between_rounds()
  if check.stage is :signing { sample.check_secrets.insert("check", Private("ann", 3)) }
  sample.checks.insert("check", check)
  sample
}

// Adds or removes the secret to match, so that it's the check itself that's judged.
fn may_save_check(before: State, user_id: Str, check: Check) -> Bool {
  broken_rule(before, user_id, db => {
    db.checks.put("check", check)
    if check.stage is not :signing {
      db.check_secrets.remove("check")
    } else if not db.check_secrets.has("check") {
      db.check_secrets.put("check", Private("ann", 3))
    }
  }) is none
}

test "only the teacher begins a check, of her own pupil, with a set that can no longer change" {
  (db, fair) = (between_rounds(), check_at(:dealt))
  expect may_save_check(db, "tess", fair)
  expect not may_save_check(db, each("tom", "ann"), fair)
  for unfair in [
    Check { ..fair, teacher_id: "tom" },
    Check { ..fair, pupil_id: "gus" },
    Check { ..fair, set_id: "draft" },
    Check { ..fair, after_round: 0 },
    Check { ..fair, answers: [answer_of(1, 1)] },
  ] {
    expect not may_save_check(db, "tess", unfair)
  }
}

test "nobody is in a check and a round at once" {
  rule = "nobody is in a check and a round at once"
  expect broken_rule(sample_state(), "tess", db => db.checks.put("check", check_at(:dealt))) == rule
  db = during(check_at(:dealt))
  expect rule_against_dealing(db, "tess", ann_with_bo()) == rule
  expect rule_against_dealing(db, "tess", second_round("cy di 0, di cy 0")) is none
}

test "only the teacher ends a check, and it never opens again or changes its pupil" {
  db = during(check_at(:dealt))
  expect may_save_check(db, "tess", check_at(:called_off))
  expect not may_save_check(db, each("tom", "ann"), check_at(:called_off))
  expect not may_save_check(db, "tess", Check { ..check_at(:dealt), pupil_id: "bo" })
  expect not may_save_check(during(check_at(:called_off)), "tess", check_at(:dealt))
}

test "a check ends when its pupil leaves, and goes only along with its class" {
  before = during(check_at(:dealt))
  expect broken_rule(before, "tess", db => db.pupils.remove("ann"))
    == "a check ends when its pupil leaves the class"
  expect broken_rule(before, "tess", db => db.checks.remove("check")) is not none

  removes_check = each(true, false)
  expect removes_check
    == (broken_rule(during(check_at(:called_off)), "tess", db => {
      for key in db.turns.all().keys() { db.turns.remove(key) }
      for id in db.pupils.all().keys() { db.pupils.remove(id) }
      if removes_check { db.checks.remove("check") }
      db.classes.remove("y5")
    }) is none)
}

test "in a check only the signer draws, and only the watcher answers, against what was drawn" {
  (dealt, signing) = (during(check_at(:dealt)), during(check_at(:signing)))
  expect may_save_check(dealt, "ann", check_at(:signing))
  expect not may_save_check(dealt, each("tess", "bo"), check_at(:signing))
  expect not may_save_check(dealt, "tess", check_at(:dealt, [answer_of(3, 1)]))
  expect may_save_check(signing, "tess", check_at(:dealt, [answer_of(3, 1)]))
  expect not may_save_check(signing, each("ann", "tom"), check_at(:dealt, [answer_of(3, 1)]))
  wrong: List<List<Answer>> = [
    [],
    [answer_of(1, 1)],
    [answer_of(3, 5)],
    [answer_of(3, 1), answer_of(3, 1)],
  ]
  for answers in wrong {
    expect not may_save_check(signing, "tess", check_at(:dealt, answers))
  }
}

test "each turn of a check takes one answer" {
  before = during(check_at(each(:dealt, :signing), [answer_of(3, 1)]))
  changed: List<Answer> = each([], [answer_of(3, 3)], [answer_of(3, 3), answer_of(3, 3)])
  stage: CheckStage = each(:dealt, :signing, :called_off)
  for user_id in ["ann", "tess"] {
    expect not may_save_check(before, user_id, check_at(stage, changed))
  }
}

test "a check's secret is its signer's, is from its set, and stays until its turn ends" {
  (dealt, signing) = (during(check_at(:dealt)), during(check_at(:signing)))
  expect broken_rule(dealt, "ann", db => db.check_secrets.put("check", Private("ann", 1))) is none
  for broken in [
    broken_rule(dealt, "ann", db => db.check_secrets.put("check", Private("tess", 1))),
    broken_rule(dealt, "ann", db => db.check_secrets.put("check", Private("ann", 5))),
    broken_rule(dealt, "ann", db => db.checks.put("check", check_at(:signing))),
    broken_rule(signing, "ann", db => db.check_secrets.put("check", Private("ann", 1))),
    broken_rule(signing, "ann", db => db.check_secrets.remove("check")),
    broken_rule(signing, "tess", db => db.checks.put("check", check_at(:called_off))),
  ] {
    expect broken
      == "a check's secret is its signer's, is from its set, and stays until its turn ends"
  }
}

// An earlier release could draw a check's message twice running. 1 is "on", 2 "in" and 3 "under".
test "an older finished check keeps its repeated messages and its result" {
  turns = [(1, 1), (1, 1), (1, 3), (2, 2), (2, 2)]
  db = during(check_at(:finished, turns.map(((signed, picked)) => answer_of(signed, picked))))
  check = db.own_check("tess", "check")
  expect outcomes.of_check(db, "tess", "check", check).map(it => (it.signed.id, it.picked.id))
    == turns
  expect check.landed().map(landed => result_text(landed)) == "Clear, 4 of 5"
}

test "an older open check keeps a message that it drew twice running, and doesn't draw it again" {
  (number, next) = each((0, 1), (1, 2), (2, 4))
  var db = during(check_at(:signing, [answer_of(3, 3)]))
  var ann = saved_state.fake_tx("ann", Moment.epoch())
  var tess = saved_state.fake_tx("tess", Moment.epoch(), Role.teacher.rank())
  checks.draw(edit db, edit ann, "check", 2)
  expect db.own_check_secret("ann", "check") == 3

  before = copy db
  checks.answer(edit db, edit tess, "check", 2, 3)
  saved_state.run_rules(before, db, edit tess)
  expect tess.broken_rule is none
  expect db.own_check("tess", "check").answers == [answer_of(3, 3), answer_of(3, 3)]

  Random.below.answer_next(number)
  checks.draw(edit db, edit ann, "check", 3)
  expect db.own_check_secret("ann", "check") == next
}

test "names and a set that would now be refused still play, and can be replaced" {
  names: List<Name> = ["Ann", "Ann\u{200d}", "A former pupil", "\u{3164}"]
  words: List<Words> = ["cat on box", "cat on box\u{200d}", "\u{3164}"]
  content = SetContent {
    title: "Old",
    messages: List.filled_by(3, id => Message { id, words: words[id] }),
  }

  var db = State {}, tess = saved_state.fake_tx("tess", Moment.epoch(), Role.teacher.rank())
  db.classes.insert("y5", class_of("tess"))
  db.sets.insert("old", MessageSet { teacher_id: "tess", content })
  for i, name in names {
    db.names.insert("p{i}", name)
    db.pupils.insert("p{i}", place_in("y5"))
  }

  teaching = db.teaching("tess", "y5")
  sets.lock_for_play(edit db, "tess", "old")
  db.deal(edit tess, teaching, dealing.turns_for(1, "old", [["p0", "p1"], ["p2", "p3"]]))
  for (key, turn) in db.turns.all().to_list() {
    var signer = saved_state.fake_tx(turn.signer_id, Moment.epoch())
    var watcher = saved_state.fake_tx(turn.watcher_id, Moment.epoch())
    playing.draw(edit db, edit signer, key.1)
    playing.answer(edit db, edit watcher, key.1, 2)
  }

  for i, name in names {
    report = reports.own(backend.fake_user("p{i}"), db)
    expect (report.name, report.signing.score.played, report.watching.score.played) == (name, 1, 1)
    expect not db.is_name_taken("y5", "p{i}", "Annie")
  }
}
