// Plays drawn lessons on the real server, and keeps a plain list of the turns and checks beside it.
// Whether each round may start, and all that the results screens are sent, have to agree with that
// list.
import server/scenarios { kill, start }
import ../share/groups { Group, in_groups }
import ../share/messages { SetContent }
import ./checks
import ./class_results
import ./classless
import ./findings { Findings, SetAside }
import ./helpers/accounts { signed_in }
import ./helpers/check_turns { started }
import ./helpers/sample_sets { cat_set, dog_set }
import ./helpers/school { id_in, Lesson, new_lesson, pupil }
import ./helpers/slow_models { can_avoid_repeats, expect_mix_ups, firsts }
import ./helpers/turns { play_chosen_turn, play_group, play_round, post_draw }
import ./joining
import ./main { play }
import ./pupils
import ./reports { PartReport, WithPartner }
import ./rounds
import ./scoring { Part, Played, Reason, Score }
import ./sets

with scenarios

type Child = ann | bo | cy | di | ed

type Change =
  | none_at_all
  | toggle_away(Child)
  | leave_or_rejoin(Child)
  | delete(Child)
  | crash
  | unplayed_rounds(Gap)

// With a few played rounds on either side, this many reach the end of a shaky check.
type Gap = Int where 21 <= it <= 24
type Seating = suggested | same_again | chosen(List<Child>)
type MessageId = Int where 1 <= it <= 3
type Ending = answered(MessageId, MessageId) | landed(MessageId) | only_drawn(MessageId)

// A check is open throughout its round if `overlaps`, and otherwise ends before it.
type Misses = Int where 0 <= it <= 3
data Checking { child: Child, part: Part, misses: Misses, overlaps: Bool, ends_early: Bool }

// `after` is how many turns had been answered when it finished. It lasts until `last_round`.
data Finished { pupil_id: Text, part: Part, landed: Int, after: Int, last_round: Int }

// The turns of a round take its endings in rotation. With none, nobody plays.
data Round {
  change: Change,
  checking: Checking?,
  seating: Seating,
  is_about_dogs: Bool,
  endings: List<Ending>,
}

type Rounds = List<Round> where it.size <= 16

// Pupils go by their ids. `answers` is oldest first, and `last_links` is the last round that had
// any.
data Model {
  lesson: Lesson,
  dogs_id: Text,
  names: Map<Text, Text>,
  away: Set<Text> = Set(),
  left: Set<Text> = Set(),
  answers: List<Played> = [],
  checks: List<Finished> = [],
  rounds_started: Int = 0,
  being_checked: Text? = none,
  last_groups: List<Group> = [],
  last_links: List<groups.Link> = [],
}

test "drawn lessons agree with a plain list of turns" (rounds: Rounds) {
  set_time_limit(2m)
  expect_agreement(rounds)
}

// Drawn lessons seldom have a miss just as its partner's check runs out.
test "lessons agree with the list on each side of a shaky check's last round" {
  set_time_limit(2m)
  (part, overlaps) = (each(Part.all), each(false, true))
  missed = Round {
    change: :none_at_all,
    checking: none,
    seating: :suggested,
    is_about_dogs: false,
    endings: [:answered(1, 2)],
  }

  checking = Checking { child: :bo, part, misses: 2, overlaps, ends_early: false }
  expect_agreement([
    missed,
    Round { ..missed, checking },
    Round { ..missed, change: :unplayed_rounds(21) },
    missed,
    missed,
    missed,
  ])
}

fn expect_agreement(rounds: [Round]) {
  play(() => {
    lesson = new_lesson(Child.all.map(child => child.name))
    var model = Model {
      dogs_id: lesson.room.teacher.send(Server.sets.add(dog_set())),
      names: Map.of(Child.all, child => (id_in(lesson.room, child.name), Text(child.name))),
      lesson,
    }

    for round in rounds {
      model.make_change(round.change)
      if round.checking is some(checking) and model.here().has(model.id_of(checking.child)) {
        model.play_with_check(round, checking)
      } else {
        model.play_round(round)
      }

      model.expect_results()
    }
  })
}

const former_pupil = "A former pupil"

fn Model.id_of(self, child: Child) -> Text { copy @names.keys()[Int(child)] }
fn Model.name_of(self, id: Str) -> Text { copy (@names.get(id) else never) }

fn Model.content_of(self, id: Str) -> SetContent {
  if id == @dogs_id { dog_set() } else { cat_set() }
}

fn Model.make_change(edit self, change: Change) {
  tess = copy @lesson.room.teacher
  match change {
    :none_at_all => {}
    :toggle_away(child) => {
      id = @id_of(child)
      if @left.has(id) { return }
      if not @away.add(id) { _ = @away.swap_remove(id) }
      tess.send(Server.pupils.set_away(id, @away.has(id)))
    }
    :leave_or_rejoin(child) => {
      id = @id_of(child)
      if @name_of(id) == former_pupil { return }
      _ = @away.swap_remove(id)
      if @left.add(id) {
        tess.send(Server.pupils.remove(id))
      } else {
        _ = @left.swap_remove(id)
        pupil(@lesson, child.name).send(Server.joining.join(@lesson.room.code))
      }
    }
    :delete(child) => {
      id = @id_of(child)
      if @name_of(id) == former_pupil { return }
      if @left.add(id) { tess.send(Server.pupils.remove(id)) }
      signed_in("admin").send(Server.classless.delete(id))
      @names[id] = former_pupil
    }
    :crash => {
      kill()
      start([])
    }
    :unplayed_rounds(count) => {
      if @here().size < 2 { return }
      for _ in 0..count {
        plan = @lesson.plan()
        tess.send(Server.rounds.start(@lesson.room.id, plan.round, @lesson.set_id, plan.suggested))
        tess.send(Server.rounds.end(@lesson.room.id, plan.round, none))
        @rounds_started += 1
      }
    }
  }
}

fn Model.play_with_check(edit self, round: Round, checking: Checking) {
  check = started(@lesson, checking.child.name, checking.part)
  last_round = @rounds_started + 24
  @being_checked = @id_of(checking.child)
  if checking.overlaps { @play_round(round) }

  flags_before = @flags()
  marks = "-".repeat(checking.misses) + "+".repeat(5 - checking.misses)
  if checking.ends_early {
    check.play_turns(marks[..4])
    @lesson.room.teacher.send(Server.checks.end(check.id))
  } else {
    check.play_turns(marks)
    @checks.push(Finished {
      pupil_id: @id_of(checking.child),
      part: checking.part,
      landed: 5 - checking.misses,
      after: @answers.size,
      last_round,
    })
  }

  @being_checked = none
  expect @flags().all(flag => flags_before.has(flag))
  if not checking.overlaps { @play_round(round) }
}

// The flags that the server sends.
fn Model.flags(self) -> List<(Text, Part)> {
  var flags = List<(Text, Part)>()
  for row in @lesson.room.teacher.send(Server.class_results.by_pupil(@lesson.room.id)) {
    if row.signing.is_flagged { flags.push((row.id, :signer)) }
    if row.watching.is_flagged { flags.push((row.id, :watcher)) }
  }

  flags
}

fn Model.play_round(edit self, round: Round) {
  plan = @lesson.plan()
  seated = match round.seating {
    :suggested => plan.suggested
    :same_again => copy @last_groups
    :chosen(children) => in_groups(Set.of(children.map(child => @id_of(child))).keys())
  }

  set_id = if round.is_about_dogs { copy @dogs_id } else { copy @lesson.set_id }
  reply =
    @lesson.room.teacher.post_call(Server.rounds.start(@lesson.room.id, plan.round, set_id, seated))
  expect reply.status() == if @may_start(seated) { 200 } else { 400 }
  if round.seating is :suggested { expect @may_start(seated) == (@here().size >= 2) }
  if reply.status() != 200 { return }

  @rounds_started += 1
  first_answer = @answers.size
  if not round.endings.is_empty() {
    for number, group in seated {
      @play_group(plan.round, group, set_id, round.endings, first_ending: number)
    }
  }

  // A turn that has been drawn but not answered counts for nobody.
  @expect_results()
  @lesson.end_round()
  @last_groups = seated
  if @answers.size > first_answer {
    @last_links = @answers[first_answer..].map(it => groups.Link {
      signer_id: it.signer_id,
      watcher_id: it.watcher_id,
    })
  }
}

fn Model.play_group(
  edit self,
  round: Int,
  group: Group,
  set_id: Str,
  endings: [Ending],
  first_ending: Int,
) {
  for seat, signer_id in group {
    watcher_id = group[(seat + 1) % group.size]
    (signer, watcher) = (@name_of(signer_id), @name_of(watcher_id))
    (signed, picked) = match endings[(2 * first_ending + seat) % endings.size] {
      :answered(signed, picked) => (signed, picked)
      :landed(signed) => (signed, signed)
      :only_drawn(signed) => {
        post_draw(pupil(@lesson, signer), signed)
        return
      }
    }

    play_chosen_turn(@lesson, signer, watcher, signed, picked)
    @answers.push(Played { round, signer_id, watcher_id, set_id, signed, picked })
  }
}

fn Model.here(self) -> List<Text> {
  @names.keys().filter(id => not @away.has(id) and not @left.has(id) and @being_checked != id)
}

fn Model.may_start(self, seated: [Group]) -> Bool {
  (here, playing) = (@here(), seated.flat_map(group => copy group))
  if playing.is_empty() or not playing.all(id => here.has(id)) { return false }

  has_repeat = seated.any(group => @last_links.any(link => {
    group.find(link.signer_id) is some(seat) and group[(seat + 1) % group.size] == link.watcher_id
  }))

  not has_repeat or (playing.size == here.size and not can_avoid_repeats([], here, @last_links))
}

fn Model.expect_results(self) {
  tess = @lesson.room.teacher
  members = @names.keys().filter(id => not @left.has(id))
  rows = tess.send(Server.class_results.by_pupil(@lesson.room.id))
  expect rows.map(row => row.id) == members
  for row in rows {
    report = tess.send(Server.reports.of_pupil(@lesson.room.id, row.id))
    own = pupil(@lesson, row.name).send(Server.reports.own())
    expect own == reports.Report {
      ..report,
      signing: PartReport { ..report.signing, findings: none },
      watching: PartReport { ..report.watching, findings: none },
      checks: own.checks,
    }

    finished =
      @checks.filter(it => it.pupil_id == row.id).reversed().map(it => (it.part, it.landed))
    for listed in [own.checks, report.checks] {
      expect listed.map(it => (it.part, it.landed)) == finished
    }

    expect (report.signing.findings, report.watching.findings)
      == (some(row.signing_findings), some(row.watching_findings))
    expect (row.signing, row.watching) == (report.signing.score, report.watching.score)
    @expect_part(report.signing, row.id, :signer)
    @expect_part(report.watching, row.id, :watcher)
  }

  latest_first = firsts(@answers.reversed(), (a, b) => a.set_id == b.set_id).map(it => it.set_id)
  expect tess.send(Server.class_results.by_message(@lesson.room.id, ""))?.set_id
    == latest_first.first()
  for set_id in latest_first {
    sent = tess.send(Server.class_results.by_message(@lesson.room.id, set_id))
      else panic("it was played")
    turns = @answers.filter(it => it.set_id == set_id)
    expect sent.choices.map(it => it.id) == latest_first
    expect sent.messages == @content_of(set_id).messages.map(message => class_results.MessageScore {
      message,
      played: turns.count(it => it.signed == message.id),
      landed: turns.count(it => it.signed == message.id and it.picked == message.id),
    })

    expect_mix_ups(sent.mix_ups, turns, id => @content_of(id), id => @name_of(id))
  }
}

fn player(turn: Played, part: Part) -> Text {
  if part is :signer { copy turn.signer_id } else { copy turn.watcher_id }
}

fn partner(turn: Played, part: Part) -> Text {
  if part is :signer { copy turn.watcher_id } else { copy turn.signer_id }
}

// This goes by the order that things happened in, where the server goes by the rounds' numbers.
fn Model.reason_for(self, miss: Played, part: Part) -> Reason? {
  position = @answers.find(miss) else never
  var before: Int? = none, after: Int? = none
  for check in @checks {
    is_since = check.after > position
    if check.pupil_id == player(miss, part)
        and check.part == part
        and is_since
        and check.landed >= 4 {
      return :own_clear_check
    }

    if check.pupil_id != partner(miss, part) or check.part == part { continue }
    if not is_since {
      before = if miss.round <= check.last_round { check.landed } else { none }
    } else if after is none {
      after = check.landed
    }
  }

  if before is some(0..=3) { return :partner_shaky_before }
  if after is some(0..=3) { :partner_shaky_after } else { none }
}

fn Model.expect_part(self, sent: PartReport, pupil_id: Str, part: Part) {
  turns = @answers.filter(it => player(it, part) == pupil_id)
  recent = turns[max(0, turns.size - 6)..]
  var missed = Set<Text>(), set_aside = List<SetAside>()
  for position, turn in recent {
    if turn.picked == turn.signed { continue }
    if @reason_for(turn, part) is some(reason) {
      set_aside.push(SetAside { position, partner: @name_of(partner(turn, part)), reason })
    } else {
      _ = missed.add(partner(turn, part))
    }
  }

  missed_with = missed.size
  latest = @checks.last_where(it => it.pupil_id == pupil_id and it.part == part)
  is_confirmed = missed_with >= 2
    and latest is some(check)
    and check.landed <= 3
    and @rounds_started <= check.last_round
  expect sent.findings == Findings { latest_landed: latest?.landed, is_confirmed, set_aside }
  expect sent.score == Score {
    played: turns.size,
    landed: turns.count(it => it.picked == it.signed),
    recent: recent.map(it => it.picked == it.signed),
    missed_with: if missed_with >= 2 { missed_with } else { 0 },
    is_flagged: missed_with >= 2,
  }

  // Former pupils share a name, so those with as many misses come in the order that they were met.
  partners = Set.of(turns.map(it => partner(it, part))).keys().map(id => WithPartner {
    name: @name_of(id),
    played: turns.count(it => partner(it, part) == id),
    landed: turns.count(it => partner(it, part) == id and it.picked == it.signed),
  })

  expect sent.partners == partners.sorted_by(it => (it.landed - it.played, it.name[..]))
  expect_mix_ups(sent.mix_ups, turns, id => @content_of(id), id => @name_of(id))
}
