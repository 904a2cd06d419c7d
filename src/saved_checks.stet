// Checks, and every way that they change. A check is five turns between a pupil and their teacher.
// It's kept apart from `State.turns`, so it's never taken for a round or counted in a total.
part of state

// Until a check ends, this is the stage of the turn that it's on.
pub type CheckStage = dealt | signing | finished | called_off

// `part` is the pupil's. `after_round` was the class's latest round when the check began. Nobody is
// in a check and a round at once, so that says which of the pupil's turns came before it.
pub data Check {
  class_id: Text,
  teacher_id: Text,
  pupil_id: Text,
  part: Part,
  set_id: Text,
  after_round: Int,
  shuffle_seeds: List<u32>,
  answers: List<Answer> = [],
  stage: CheckStage = :dealt,
}
  where shuffle_seeds.size == check_length
    and if stage is :finished { answers.size == check_length } else { answers.size < check_length }

pub fn Check.is_open(self) -> Bool { @stage is :dealt | :signing }

pub fn Check.signer_id(self) -> Str {
  if @part is :signer { @pupil_id } else { @teacher_id }
}

pub fn Check.watcher_id(self) -> Str {
  if @part is :signer { @teacher_id } else { @pupil_id }
}

// How many turns landed, or none if the check hasn't been finished.
pub fn Check.landed(self) -> Int? {
  if @stage is :finished { @answers.count(answer => answer.has_landed()) } else { none }
}

fn Check.checked(self) -> Checked? {
  claim (result is not none) == (@stage is :finished)
  claim if result is some(it) {
    (it.pupil_id, it.part, it.after_round) == (@pupil_id, @part, @after_round)
      and it.landed == @answers.count(answer => answer.picked == answer.signed)
  }

  Checked { pupil_id: @pupil_id, part: @part, after_round: @after_round, landed: try @landed() }
}

// Each index key begins with the class's id.
pub data CheckIndexes {
  class: store.Index<Text>,
  pupil: store.Index<(Text, Text)>,
  open: store.Index<Text>,
}

pub CheckIndexes is store.Indexes<Text, Check> {
  fn add_keys(edit self, _id: Text, check: Check) {
    @class.add(check.class_id)
    @pupil.add((check.class_id, check.pupil_id))
    if check.is_open() { @open.add_unique(check.class_id) }
  }
}

// It comes with its id.
fn State.open_check_in(self, class_id: Str) -> (Text, Check)? {
  claim if result is some((id, check)) {
    identical(@checks.row(id), some(check)) and check.class_id == class_id and check.is_open()
  }

  claim every id: Text {
    if @checks.row(id) is some(check) and check.class_id == class_id and check.is_open() {
      result?.0 == id
    }
  }

  @checks.find(it => it.open, class_id)
}

// The finished ones, oldest first.
fn State.finished_checks_in(self, class_id: Str) -> List<Checked> {
  claim identical(result, @finished_checks(class_id))

  rows = @checks.all_with_key(it => it.class, class_id).to_list()
  proof same_members_sorted(
    rows,
    @checks.entries().filter(((_, check)) => check.class_id == class_id),
    (a, b) => a.0 < b.0,
  )
  rows.filter_map(((_, check)) => check.checked())
}

// Oldest first, each with its id.
fn State.checks_of(self, class_id: Str, pupil_id: Str) -> List<(Text, Check)> {
  @checks.all_with_key(it => it.pupil, (class_id, pupil_id)).to_list()
}

fn State.is_being_checked(self, class_id: Str, pupil_id: Str) -> Bool {
  claim result == any id: Text {
    @checks.row(id) is some(it)
      and it.class_id == class_id
      and it.pupil_id == pupil_id
      and it.is_open()
  }

  @open_check_in(class_id) is some((_, check)) and check.pupil_id == pupil_id
}

fn State.has_turn_to_play(self, class_id: Str, pupil_id: Str) -> Bool {
  @turns.all_with_key(it => it.open, class_id).values().any(turn => turn.involves(pupil_id))
}

// Returns the new check's id.
pub fn State.start_check(
  edit self,
  edit tx: saved_state.Tx,
  teaching: Teaching,
  pupil_id: Str,
  part: Part,
  set_id: Str,
) -> Text {
  class_id = teaching.class_id
  if not @is_in(pupil_id, class_id) { fail refusals.not_in_class() }
  if @open_check_in(class_id) is some((_, open)) {
    fail calls.invalid("Finish or end your check with {isolated(@name_of(open.pupil_id))} first.")
  }

  name = @name_of(pupil_id)
  if @pupils.get(pupil_id)?.is_away == true { fail refusals.away(name) }
  if @has_turn_to_play(class_id, pupil_id) {
    fail calls.invalid("{isolated(name)} still has a turn to play in this round.")
  }

  id = tx.new_id()
  @checks.insert(id, Check {
    class_id,
    teacher_id: teaching.class.teacher_id,
    pupil_id,
    part,
    set_id,
    after_round: @latest_round(class_id),
    shuffle_seeds: List.filled_by(check_length, _ => u32(Random.below(1 << 32))),
  })

  id
}

// Ends the class's open check, if `is_chosen` picks it. It then counts for nothing.
pub fn State.call_off_check(edit self, teaching: Teaching, is_chosen: fn(Text, Check) -> Bool) {
  (id, check) = @open_check_in(teaching.class_id) else return
  if is_chosen(id, check) {
    @checks.put(id, Check { ..check, stage: :called_off })
    @check_secrets.remove(id)
  }
}

// The rules allow this only in the change that deletes the class.
pub fn State.remove_checks(edit self, teaching: Teaching) {
  claim every id: Text { @checks.row(id)?.class_id != teaching.class_id }
  claim every id: Text {
    identical(@checks.row(id), (old self).checks.row(id))
      or ((old self).checks.row(id)?.class_id == teaching.class_id and @checks.row(id) is none)
  }

  ids = @checks.all_with_key(it => it.class, teaching.class_id).keys()
  for done, id in ids {
    invariant every other: Text {
      @checks.row(other)?.class_id != teaching.class_id or ids[done..].has(other)
    }

    @checks.remove(id)
    @check_secrets.remove(id)
  }
}

pub spec fn State.drawn_in_check(self, id: Str) -> Int? { @secret_in_check(id) }

pub spec fn State.answers_in_check(self, id: Str) -> [Answer] { @checks.row(id)?.answers else [] }

// `number` counts the check's turns from 1, so that a call that comes late can't play the next one.
pub fn State.draw_in_check(edit self, user_id: Str, id: Str, number: Int, message_id: Int) {
  claim if succeeds and (old self).checks.row(id)?.stage is some(:dealt) {
    @drawn_in_check(id) == message_id
  }

  check = @own_check(user_id, id)
  if check.signer_id() != user_id { fail refusals.not_signer() }
  ensure_check_is_on_turn(check, number)
  if check.stage is :signing { return }

  @checks.put(id, Check { ..check, stage: :signing })
  @check_secrets.insert(id, Private(user_id, message_id))
}

// This looks at the secret only once nothing can refuse the answer, and ends the turn as it does.
pub fn State.answer_in_check(
  edit self,
  user_id: Str,
  id: Str,
  number: Int,
  picked: Int,
  at: Moment,
) {
  check = @own_check(user_id, id)
  if check.watcher_id() != user_id { fail refusals.not_watcher() }
  ensure_check_is_on_turn(check, number)
  if check.stage is :dealt { fail refusals.not_drawn() }

  signed = @secret_in_check(id) else panic("drawing saves a secret")
  answers = check.answers + [Answer { signed, picked, at }]
  stage: CheckStage = if answers.size == check_length { :finished } else { :dealt }
  @checks.put(id, Check { ..check, answers, stage })
  @check_secrets.remove(id)
}

fn ensure_check_is_on_turn(check: Check, number: Int) {
  if 1 <= number <= check.answers.size { fail refusals.answered() }
  if not check.is_open() { fail calls.invalid("This check has ended.") }
  if number != check.answers.size + 1 { fail calls.invalid("It isn't time for that turn.") }
}

// This reads anyone's secret. The claim in main.stet says who may call it.
fn State.secret_in_check(self, id: Str) -> Int? {
  secret = try @check_secrets.get(id)
  try secret.read(private_rows.read_as(secret.owner))
}
