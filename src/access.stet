// Who may see and do what. Queries and mutations get their rows from these functions, and don't
// test the caller themselves. A mutation passes `tx.user_id`, which is who the rules' proofs are
// about.
part of state

// The rules use these two as well.
fn State.teaches(self, user_id: Str, class_id: Str) -> Bool {
  @classes.get(class_id) is some(class) and class.teacher_id == user_id
}

fn State.is_in(self, pupil_id: Str, class_id: Str) -> Bool {
  @pupils.get(pupil_id) is some(pupil) and pupil.class_id == class_id
}

// ## Teachers

pub fn State.classes_of(self, user_id: Str) -> Map<Text, Class> {
  @classes.all_with_key(it => it.teacher, user_id).to_map()
}

// A class that the caller teaches. Only this module can make one, so whatever takes one can't be
// called for someone else's class.
pub check Teaching { pub readonly class_id: Text, pub readonly class: Class }

pub fn State.teaching(self, user_id: Str, class_id: Str) -> Teaching {
  if @classes.get(class_id) is some(class) and class.teacher_id == user_id {
    return Teaching { class_id, class }
  }

  fail calls.not_found("You have no such class.")
}

pub fn State.pupils_in(self, teaching: Teaching) -> Map<Text, Pupil> {
  @pupils.all_with_key(it => it.class, teaching.class_id).to_map()
}

// The id of the pupil who is with the teacher.
pub fn State.being_checked(self, teaching: Teaching) -> Text? {
  @open_check_in(teaching.class_id).map(((_, check)) => check.pupil_id)
}

// Each comes with its id.
pub fn State.open_checks_of(self, user_id: Str) -> List<(Text, Check)> {
  @classes_of(user_id).keys().filter_map(class_id => @open_check_in(class_id))
}

// For a round, a pupil who is being checked counts as away.
pub fn State.who_is_here(self, teaching: Teaching) -> List<Text> {
  claim every id: Text {
    result.has(id)
      == (@pupils.row(id) is some(it)
        and it.class_id == teaching.class_id
        and not it.is_away
        and not @is_being_checked(teaching.class_id, id))
  }

  places = @pupils.all_with_key(it => it.class, teaching.class_id).to_list()
  checked_id = @being_checked(teaching)
  places.filter(((id, place)) => not place.is_away and checked_id != id).map(((id, _)) => id)
}

pub fn State.own_pupil(self, user_id: Str, id: Str) -> Pupil {
  if @pupils.get(id) is some(pupil) and @teaches(user_id, pupil.class_id) { return pupil }
  fail calls.not_found("That pupil isn't in your class.")
}

// The turns of the class's latest round, in order.
pub fn State.current_turns(self, teaching: Teaching) -> List<Turn> {
  @latest_turns(teaching.class_id).map(((_, turn)) => turn)
}

// Whether or not they were played.
pub fn State.rounds_started(self, teaching: Teaching) -> Int { @latest_round(teaching.class_id) }

// The turns that weren't called off, from the latest round that has any.
pub fn State.last_played_turns(self, teaching: Teaching) -> List<Turn> {
  claim every link: Link {
    if @was_played(teaching.class_id, @latest_round(teaching.class_id), link) {
      result.any(turn => turn.link() == link)
    }
  }

  for round in reverse 1..=@latest_round(teaching.class_id) {
    turns = @turns_in(teaching.class_id, round).map(((_, turn)) => turn)
    played = turns.filter(turn => turn.stage is not :called_off)
    if not played.is_empty() { return played }
  }

  []
}

// Newest first.
pub fn State.newest_turns(self, teaching: Teaching, count: Size) -> List<Turn> {
  @turns.all().under(teaching.class_id).reversed().limit(count).values()
}

// Oldest first.
pub fn State.results_of(self, teaching: Teaching, pupil_id: Str) -> List<Played> {
  claim identical(result, @answers_of(teaching.class_id, pupil_id))

  @turns_of(teaching.class_id, pupil_id).filter_map(((_, turn)) => turn.played())
}

// Oldest first.
pub fn State.finished_checks_for(self, teaching: Teaching) -> List<Checked> {
  @finished_checks_in(teaching.class_id)
}

// Oldest first, each with its id.
pub fn State.checks_with(self, teaching: Teaching, pupil_id: Str) -> List<(Text, Check)> {
  @checks_of(teaching.class_id, pupil_id)
}

pub fn State.results_with_set(self, teaching: Teaching, set_id: Str) -> List<Played> {
  answered = @turns.all_with_key(it => it.answered_set, (teaching.class_id[..], set_id))
  answered.values().filter_map(turn => turn.played())
}

// The set that the class played last comes first.
pub fn State.played_set_ids(self, teaching: Teaching) -> List<Text> {
  var played = List<(TurnKey, Text)>()
  for set_id in @sets_of(teaching.class.teacher_id).keys() {
    answered = @turns.all_with_key(it => it.answered_set, (teaching.class_id[..], set_id[..]))
    if answered.reversed().limit(1).keys().first() is some(latest) { played.push((latest, set_id)) }
  }

  played.sorted().reversed().map(((_, set_id)) => set_id)
}

pub fn State.sets_of(self, user_id: Str) -> Map<Text, MessageSet> {
  @sets.all_with_key(it => it.teacher, user_id).to_map()
}

pub fn State.own_set(self, user_id: Str, id: Str) -> MessageSet {
  if @sets.get(id) is some(set) and set.teacher_id == user_id { return set }
  fail calls.not_found("You have no such set.")
}

// ## Admins

// Takes every pupil out of a disabled teacher's classes. It makes the change itself, since an admin
// who was handed a `Teaching` could read the class's results.
pub fn State.release_pupils(edit self, tx: saved_state.Tx, teacher_id: Str) {
  roles.ensure_admin(tx.role)
  if tx.members.get(teacher_id)?.disabled != true {
    fail calls.invalid("Only a disabled teacher's pupils can be released.")
  }

  class_ids = @classes_of(teacher_id).keys()
  for done, class_id in class_ids {
    invariant every id: Text {
      identical(@checks.row(id), (old self).checks.row(id))
        or ((old self).checks.row(id) is some(was)
          and was.is_open()
          and @teaches(teacher_id, was.class_id)
          and @checks.row(id) == Check { ..was, stage: :called_off })
    }

    invariant every id: Text {
      @checks.row(id) is not some(check)
        or not check.is_open()
        or not class_ids[..done].has(check.class_id)
    }

    @call_off_check(@teaching(teacher_id, class_id), (_, _) => true)
  }

  for class_id in class_ids {
    invariant every key: TurnKey {
      @turns.row(key) is none or (old self).turns.row(key) is not none
    }

    invariant @has_lost_pupils_only_from(old self, class_ids)

    teaching = @teaching(teacher_id, class_id)
    for id in @pupils_in(teaching).keys() {
      invariant @has_lost_pupils_only_from(old self, class_ids)

      @pupils.remove(id)
    }

    @call_off(teaching, _ => true)
  }
}

spec fn State.has_lost_pupils_only_from(self, before: State, class_ids: [Text]) -> Bool {
  every id: Text {
    identical(@pupils.row(id), before.pupils.row(id))
      or (@pupils.row(id) is none
        and before.pupils.row(id) is some(place)
        and class_ids.has(place.class_id))
  }
}

pub fn State.is_classless_pupil(self, member: members.Member) -> Bool {
  member.role == Role.pupil.rank() and not @pupils.has(member.id)
}

pub fn State.ensure_may_delete(self, tx: saved_state.Tx, id: Str) {
  roles.ensure_admin(tx.role)
  if tx.members.get(id)?.role != Role.pupil.rank() {
    fail calls.not_found("There's no such pupil.")
  }

  if @pupils.has(id) {
    fail calls.invalid("That pupil is in a class, so can't be deleted.")
  }
}

// ## Pupils

// Whoever has a class's code may join it, unless its teacher is disabled. Nobody could then stop
// the code.
pub fn State.class_with_code(self, accounts: members.Members, code: Str) -> Text? {
  (id, class) = try @classes.find(it => it.code, codes.key(code))
  if accounts.get(class.teacher_id)?.disabled == false { id } else { none }
}

const reset_code_lifetime = 1h

// The id of the pupil who has this username, if this is their reset code and it works now.
pub fn State.pupil_with_reset_code(
  self,
  accounts: members.Members,
  username: Str,
  code: Str,
  now: Moment,
) -> Text? {
  id = try accounts.by_name(username.trim())?.id
  place = try @pupils.get(id)
  (saved, class) = (try place.reset_code, try @classes.get(place.class_id))
  works = saved.hash == codes.hash(code)
    and now < saved.made_at + reset_code_lifetime
    and accounts.get(class.teacher_id)?.disabled == false
  if works { id } else { none }
}

pub fn State.ensure_may_join(self, user: User) {
  if user.role != Role.pupil.rank() { fail calls.forbidden("Only a pupil can join a class.") }
  if @pupils.has(user.id) { fail calls.forbidden("You're already in a class.") }
}

// The caller's own place in a class. As with `Teaching`, only this module can make one.
pub check Enrolled {
  pub readonly id: Text,
  pub readonly class_id: Text,
  pub readonly is_away: Bool,
}

pub fn State.find_enrolled(self, user_id: Str) -> Enrolled? {
  pupil = try @pupils.get(user_id)
  Enrolled { id: user_id, class_id: pupil.class_id, is_away: pupil.is_away }
}

pub fn State.enrolled(self, user_id: Str) -> Enrolled {
  @find_enrolled(user_id) else fail calls.forbidden("You aren't in a class.")
}

pub fn State.class_name(self, pupil: Enrolled) -> Text {
  @classes.get(pupil.class_id)?.name else panic("a pupil's class exists")
}

pub fn State.own_turn(self, pupil: Enrolled, turn_id: Str) -> Turn {
  key = (copy pupil.class_id, Text(turn_id))
  if @turns.get(key) is some(turn) and turn.involves(pupil.id) { return turn }
  fail calls.not_found("That isn't one of your turns.")
}

// Oldest first, each with its id.
pub fn State.own_turns(self, pupil: Enrolled) -> List<(Text, Turn)> {
  @turns_of(pupil.class_id, pupil.id).map(((key, turn)) => (key.1, turn))
}

pub fn State.own_results(self, pupil: Enrolled) -> List<Played> {
  claim identical(result, @answers_of(pupil.class_id, pupil.id))

  @turns_of(pupil.class_id, pupil.id).filter_map(((_, turn)) => turn.played())
}

// The pupil's turns in the latest round, each with its id.
pub fn State.own_current_turns(self, pupil: Enrolled) -> List<(Text, Turn)> {
  @latest_turns(pupil.class_id).filter(((_, turn)) => turn.involves(pupil.id))
}

// The turn that the pupil's group is on, with its id, for as long as they have one left to play.
pub fn State.turn_that_is_up(self, pupil: Enrolled) -> (Text, Turn)? {
  open = @latest_turns(pupil.class_id).filter(((_, turn)) => turn.is_open())
  (_, own) = try open.first_where(((_, turn)) => turn.involves(pupil.id))
  open.first_where(((_, turn)) => turn.group == own.group)
}

// The id of the message that the pupil is signing in this turn. Anyone else gets none.
pub fn State.own_secret(self, pupil: Enrolled, turn_id: Str) -> Int? {
  spec row = @secrets.row((copy pupil.class_id, Text(turn_id)))
  claim (result is not none) == (row is some(it) and it.owner == pupil.id)

  secret = try @secrets.get((copy pupil.class_id, Text(turn_id)))
  try secret.read(private_rows.read_as(pupil.id))
}

// Oldest first, each with its id.
pub fn State.own_checks(self, pupil: Enrolled) -> List<(Text, Check)> {
  @checks_of(pupil.class_id, pupil.id)
}

// A pupil's flags depend on their classmates' checks, but they mustn't be sent these.
pub fn State.checks_behind_flags(self, pupil: Enrolled) -> List<Checked> {
  @finished_checks_in(pupil.class_id)
}

// The pupil's latest check, with its id, unless they've been dealt a turn since.
pub fn State.own_current_check(self, pupil: Enrolled) -> (Text, Check)? {
  place = (pupil.class_id[..], pupil.id[..])
  (id, check) =
    try @checks.all_with_key(it => it.pupil, place).reversed().limit(1).to_list().first()
  last_turn = @turns.all_with_key(it => it.pupil, place).reversed().limit(1).values().first()
  if last_turn is some(turn) and turn.round > check.after_round { none } else { (id, check) }
}

// ## A pupil and their teacher

pub spec fn State.is_player_in(self, user_id: Str, check_id: Str) -> Bool {
  @checks.row(check_id) is some(check)
    and (check.pupil_id == user_id or @classes.row(check.class_id)?.teacher_id == user_id)
}

// Only these two may play a check or see it, and the pupil only while they're in its class.
pub fn State.own_check(self, user_id: Str, id: Str) -> Check {
  if @checks.get(id) is some(check)
      and (@teaches(user_id, check.class_id)
        or (check.pupil_id == user_id and @is_in(user_id, check.class_id))) {
    return check
  }

  fail calls.not_found("You have no such check.")
}

// The id of the message that the user is signing in this check. Anyone else gets none.
pub fn State.own_check_secret(self, user_id: Str, id: Str) -> Int? {
  claim (result is not none) == (@check_secrets.row(id) is some(it) and it.owner == user_id)

  secret = try @check_secrets.get(id)
  try secret.read(private_rows.read_as(user_id))
}

// Whoever may see a turn may see the set that it was dealt from.
pub fn State.content_of(self, set_id: Str) -> SetContent {
  @sets.get(set_id)?.content else panic("a played set is never removed")
}
