// Plays drawn lessons on the real server, and keeps a plain list of the turns beside it. Whether
// each round may start, and all that the results screens are sent, have to agree with that list.
import server/scenarios { kill, start }
import ../share/groups { Group, in_groups }
import ../share/messages { SetContent }
import ./account { signed_in }
import ./main { play }
import ./mix_ups { dog_set, expect_mix_ups, firsts }
import ./pairing { can_avoid_repeats }
import ./playing { post_draw, pupil, watching }
import ./pupils { id_in }
import ./reports { PartReport, WithPartner }
import ./rounds { Lesson, new_lesson }
import ./scoring { Part, Played, Score }
import ./sets { cat_set }
import ./class_results
import ./classless
import ./joining

with scenarios

type Child = ann | bo | cy | di | ed
type Change = none_at_all | toggle_away(Child) | leave_or_rejoin(Child) | delete(Child) | crash
type Seating = suggested | same_again | chosen(List<Child>)
type MessageId = Int where 1 <= it <= 3
type Ending = answered(MessageId, MessageId) | landed(MessageId) | only_drawn(MessageId)

// The turns of a round take its endings in rotation. With none, nobody plays.
data Round { change: Change, seating: Seating, is_about_dogs: Bool, endings: List<Ending> }
type Rounds = List<Round> where it.size <= 16

// Pupils go by their ids. `answers` is oldest first, and `last_links` is the last round that had
// any.
data Model {
  lesson: Lesson,
  dogs_id: Text,
  names: Map<Text, Text>,
  away: Set<Text> = Set(),
  left: Set<Text> = Set(),
  answers: List<Played> = [],
  last_groups: List<Group> = [],
  last_links: List<groups.Link> = [],
}

test "drawn lessons agree with a plain list of turns" (rounds: Rounds) {
  set_time_limit(2m)
  play(() => {
    lesson = new_lesson(Child.all.map(child => child.name))
    var model = Model {
      dogs_id: lesson.room.teacher.send(Server.sets.add(dog_set())),
      names: Map.of(Child.all, child => (id_in(lesson.room, child.name), Text(child.name))),
      lesson,
    }

    for round in rounds {
      model.make_change(round.change)
      model.play_round(round)
      model.expect_results()
    }
  })
}

const former_pupil = "A former pupil"

fn Model.id_of(self, child: Child) -> Text { copy @names.keys()[Int(child)] }
fn Model.name_of(self, id: Str) -> Text { copy (@names.get(id) else never) }

fn Model.content_of(self, id: Str) -> SetContent {
  if id == @dogs_id { dog_set() } else { cat_set() }
}

fn Model.make_change(edit self, change: Change) {
  tess = copy @lesson.room.teacher
  match change {
    :none_at_all => {}
    :toggle_away(child) => {
      id = @id_of(child)
      if @left.has(id) { return }
      if not @away.add(id) { _ = @away.swap_remove(id) }
      tess.send(Server.pupils.set_away(id, @away.has(id)))
    }
    :leave_or_rejoin(child) => {
      id = @id_of(child)
      if @name_of(id) == former_pupil { return }
      _ = @away.swap_remove(id)
      if @left.add(id) {
        tess.send(Server.pupils.remove(id))
      } else {
        _ = @left.swap_remove(id)
        pupil(@lesson, child.name).send(Server.joining.join(@lesson.room.code))
      }
    }
    :delete(child) => {
      id = @id_of(child)
      if @name_of(id) == former_pupil { return }
      if @left.add(id) { tess.send(Server.pupils.remove(id)) }
      signed_in("admin").send(Server.classless.delete(id))
      @names[id] = former_pupil
    }
    :crash => {
      kill()
      start([])
    }
  }
}

fn Model.play_round(edit self, round: Round) {
  plan = @lesson.plan()
  seated = match round.seating {
    :suggested => plan.suggested
    :same_again => copy @last_groups
    :chosen(children) => in_groups(Set.of(children.map(child => @id_of(child))).keys())
  }

  set_id = if round.is_about_dogs { copy @dogs_id } else { copy @lesson.set_id }
  reply =
    @lesson.room.teacher.post_call(Server.rounds.start(@lesson.room.id, plan.round, set_id, seated))
  expect reply.status() == if @may_start(seated) { 200 } else { 400 }
  if round.seating is :suggested { expect @may_start(seated) == (@here().size >= 2) }
  if reply.status() != 200 { return }

  first_answer = @answers.size
  if not round.endings.is_empty() {
    for number, group in seated {
      @play_group(plan.round, group, set_id, round.endings, first_ending: number)
    }
  }

  // A turn that has been drawn but not answered counts for nobody.
  @expect_results()
  @lesson.end_round()
  @last_groups = seated
  if @answers.size > first_answer {
    @last_links = @answers[first_answer..].map(it => groups.Link {
      signer_id: it.signer_id,
      watcher_id: it.watcher_id,
    })
  }
}

fn Model.play_group(
  edit self,
  round: Int,
  group: Group,
  set_id: Str,
  endings: [Ending],
  first_ending: Int,
) {
  for seat, signer_id in group {
    watcher_id = group[(seat + 1) % group.size]
    (signer, watcher) = (pupil(@lesson, @name_of(signer_id)), pupil(@lesson, @name_of(watcher_id)))
    (signed, picked) = match endings[(2 * first_ending + seat) % endings.size] {
      :answered(signed, picked) => (signed, picked)
      :landed(signed) => (signed, signed)
      :only_drawn(signed) => {
        post_draw(signer, signed)
        return
      }
    }

    post_draw(signer, signed)
    watcher.send(Server.playing.answer(watching(watcher).turn_id, picked))
    @answers.push(Played { round, signer_id, watcher_id, set_id, signed, picked })
  }
}

fn Model.here(self) -> List<Text> {
  @names.keys().filter(id => not @away.has(id) and not @left.has(id))
}

fn Model.may_start(self, seated: [Group]) -> Bool {
  (here, playing) = (@here(), seated.flat_map(group => copy group))
  if playing.is_empty() or not playing.all(id => here.has(id)) { return false }

  has_repeat = seated.any(group => @last_links.any(link => {
    group.find(link.signer_id) is some(seat) and group[(seat + 1) % group.size] == link.watcher_id
  }))

  not has_repeat or (playing.size == here.size and not can_avoid_repeats([], here, @last_links))
}

fn Model.expect_results(self) {
  tess = @lesson.room.teacher
  members = @names.keys().filter(id => not @left.has(id))
  rows = tess.send(Server.class_results.by_pupil(@lesson.room.id))
  expect rows.map(row => row.id) == members
  for row in rows {
    report = tess.send(Server.reports.of_pupil(@lesson.room.id, row.id))
    expect pupil(@lesson, row.name).send(Server.reports.own()) == reports.Report {
      ..report,
      signing: PartReport { ..report.signing, findings: none },
      watching: PartReport { ..report.watching, findings: none },
    }

    expect (row.signing, row.watching) == (report.signing.score, report.watching.score)
    @expect_part(report.signing, @answers.filter(it => it.signer_id == row.id), it => it.watcher_id)
    @expect_part(
      report.watching,
      @answers.filter(it => it.watcher_id == row.id),
      it => it.signer_id,
    )
  }

  latest_first = firsts(@answers.reversed(), (a, b) => a.set_id == b.set_id).map(it => it.set_id)
  expect tess.send(Server.class_results.by_message(@lesson.room.id, ""))?.set_id
    == latest_first.first()
  for set_id in latest_first {
    sent = tess.send(Server.class_results.by_message(@lesson.room.id, set_id))
      else panic("it was played")
    turns = @answers.filter(it => it.set_id == set_id)
    expect sent.choices.map(it => it.id) == latest_first
    expect sent.messages == @content_of(set_id).messages.map(message => class_results.MessageScore {
      message,
      played: turns.count(it => it.signed == message.id),
      landed: turns.count(it => it.signed == message.id and it.picked == message.id),
    })

    expect_mix_ups(sent.mix_ups, turns, id => @content_of(id), id => @name_of(id))
  }
}

fn Model.expect_part(self, sent: PartReport, turns: [Played], partner_of: fn(Played) -> Text) {
  recent = turns[max(0, turns.size - 6)..]
  missed_with =
    @names.keys().count(id => recent.any(it => partner_of(it) == id and it.picked != it.signed))
  expect sent.score == Score {
    played: turns.size,
    landed: turns.count(it => it.picked == it.signed),
    recent: recent.map(it => it.picked == it.signed),
    missed_with: if missed_with >= 2 { missed_with } else { 0 },
    is_flagged: missed_with >= 2,
  }

  // Former pupils share a name, so those with as many misses come in the order that they were met.
  partners = Set.of(turns.map(it => partner_of(it))).keys().map(id => WithPartner {
    name: @name_of(id),
    played: turns.count(it => partner_of(it) == id),
    landed: turns.count(it => partner_of(it) == id and it.picked == it.signed),
  })

  expect sent.partners == partners.sorted_by(it => (it.landed - it.played, it.name[..]))
  expect_mix_ups(sent.mix_ups, turns, id => @content_of(id), id => @name_of(id))
}
