import calls { Edit, Seen }
import tasks
import server/scenarios { anonymous, kill, start }
import server/two_worlds
import ./helpers/sample_sets { other_than }
import ./helpers/school { Lesson, new_lesson, pupil }
import ./helpers/turns {
  drawn, play_round, play_turn, post_draw, signing, stage_turn, step, watching,
}
import ./main { play }
import ./reports
import ./rounds
import ./sets
import ./steps { Resting }

with scenarios

fn ann_and_bo() -> Lesson {
  lesson = new_lesson(["Ann", "Bo", "Cy"])
  lesson.start(["Ann Bo"])
  lesson
}

test "three pupils take turns in a ring, and each signs once and watches once" {
  play(() => {
    lesson = new_lesson(["Ann", "Bo", "Cy"])
    lesson.start(["Ann Bo Cy"])
    expect step(pupil(lesson, "Cy")) == :resting(Resting { signer: "Ann", watcher: "Bo" })
    play_turn(lesson, "Ann", "Bo")
    play_turn(lesson, "Bo", "Cy", lands: false)
    expect step(pupil(lesson, "Bo")) is :waiting
    play_turn(lesson, "Cy", "Ann")
    expect lesson.room.progress() == [:landed, :missed, :landed]
  })
}

test "a pupil isn't shown how a turn between two others came out" {
  play(() => {
    lesson = new_lesson(["Ann", "Bo", "Cy", "Di", "Ed"])
    lesson.start(["Ann Bo Cy", "Di Ed"])
    play_turn(lesson, "Ann", "Bo", lands: false)
    for name, client in lesson.pupils {
      has_played = name is "Ann" | "Bo"
      expect (client.send(Server.playing.now())?.last is not none) == has_played
      expect client.send(Server.reports.own_latest()).is_empty() == not has_played
    }
  })
}

test "only the signer draws and only the watcher answers, in that order" {
  play(() => {
    lesson = ann_and_bo()
    (ann, bo) = (pupil(lesson, "Ann"), pupil(lesson, "Bo"))
    turn_id = signing(ann).turn_id
    expect bo.send(Server.playing.draw(turn_id)) fails e
      and e.message == "You aren't signing this turn."
    expect bo.send(Server.playing.answer(turn_id, 1)) fails e and e.message.contains("hasn't seen")
    (_, signed) = drawn(ann)
    expect ann.send(Server.playing.answer(turn_id, signed)) fails e and e.kind is :forbidden
    for outsider in [pupil(lesson, "Cy"), copy lesson.room.teacher] {
      expect outsider.send(Server.playing.draw(turn_id)) fails _
      expect outsider.send(Server.playing.answer(turn_id, signed)) fails _
    }

    expect bo.send(Server.playing.answer(turn_id, 5)) fails e and e.message.contains("isn't one of")
    expect lesson.room.progress() == [:signing, :later]
  })
}

test "a signer can't draw again for an easier message, even after a restart" {
  play(() => {
    ann = pupil(ann_and_bo(), "Ann")
    first = drawn(ann)
    kill()
    start([])
    for _ in 0..10 { expect drawn(ann) == first }
  })
}

test "a turn takes one answer, even if the watcher sends every option at once" {
  play(() => {
    lesson = ann_and_bo()
    ((turn_id, signed), bo) = (drawn(pupil(lesson, "Ann")), pupil(lesson, "Bo"))
    replies = tasks.map_index(4, i => bo.post_call(Server.playing.answer(turn_id, i + 1)))
    expect replies.count(reply => reply.status() == 200) == 1
    expect replies.count(reply => reply.contains("has already been answered")) == 3
    expect lesson.room.progress()[0]
      == if replies[signed - 1].status() == 200 { :landed } else { :missed }
  })
}

test "an answer is saved once, even if the server crashes or its disk fails" {
  play(() => {
    lesson = ann_and_bo()
    ((turn_id, signed), bo) = (drawn(pupil(lesson, "Ann")), pupil(lesson, "Bo"))
    (same_call, miss) = (bo.with_header("idempotency-key", "k"), other_than(signed))
    _ = simulate(() => same_call.post_call(Server.playing.answer(turn_id, miss)))
    same_call.send(Server.playing.answer(turn_id, miss))
    expect bo.send(Server.playing.answer(turn_id, signed)) fails _
    expect lesson.room.progress() == [:missed, :ready]
  })
}

test "a turn that the teacher has ended takes no answer" {
  play(() => {
    lesson = ann_and_bo()
    (turn_id, signed) = drawn(pupil(lesson, "Ann"))
    lesson.end_round()
    expect pupil(lesson, "Bo").send(Server.playing.answer(turn_id, signed)) fails e
      and e.message == "Your teacher has ended this turn."
    expect lesson.room.progress() == [:called_off, :called_off]
  })
}

test "partners have to change after a round, unless two pupils are alone" {
  play(() => {
    lesson = new_lesson(["Ann", "Bo", "Cy", "Di"])
    lesson.start(["Ann Bo", "Cy Di"])
    play_turn(lesson, "Ann", "Bo")
    lesson.end_round()
    expect lesson.start(["Bo Ann", "Cy Di"]) fails e and e.message.contains("same partner")
    if each(true, false) {
      lesson.start(["Ann Cy", "Bo Di"])
    } else {
      lesson.set_here(["Ann", "Bo"])
      lesson.start(["Ann Bo"])
    }
  })
}

test "two pupils can't keep their partner by leaving out others who are here" {
  names: [Str] = ["Ann", "Bo", "Cy", "Di", "Ed"]
  here = names[..each(3, 4, 5)]
  play(() => {
    lesson = new_lesson(here)
    play_round(lesson, ["Ann Bo"])
    expect lesson.start(["Ann Bo"]) fails e and e.message.contains("same partner")
    lesson.room.teacher.send(
      Server.rounds.start(lesson.room.id, 2, lesson.set_id, lesson.plan().suggested)
    )
  })
}

test "no number of rounds that nobody played makes the last partners forgotten" {
  set_time_limit(2m)
  play(() => {
    lesson = new_lesson(["Ann", "Bo", "Cy", "Di"])
    lesson.start(["Ann Bo", "Cy Di"])
    play_turn(lesson, "Ann", "Bo")
    lesson.end_round()

    // The suggestions look back over 1,000 turns.
    for _ in 0..250 {
      lesson.start(["Ann Cy", "Bo Di"])
      lesson.end_round()
    }

    expect lesson.start(["Ann Bo", "Cy Di"]) fails e and e.message.contains("same partner")
  })
}

test "every message comes up, and in every place on the watcher's screen" {
  play(() => {
    lesson = new_lesson(["Ann", "Bo"])
    var messages = Set<Int>(), places = Set<Int>(), firsts = Set<Int>()
    for _ in 0..50 {
      lesson.start(["Ann Bo"])
      options = watching(pupil(lesson, "Bo")).options.map(message => message.id)
      expect options.sorted() == [1, 2, 3, 4]
      signed = play_turn(lesson, "Ann", "Bo")
      _ = (
        messages.add(signed),
        places.add(options.find(signed) else never),
        firsts.add(options[0]),
      )
      lesson.end_round()
    }

    expect (messages.size, places.size, firsts.size) == (4, 4, 4)
  })
}

// The scene is played twice, and Ann draws a different message each time. Then the others make
// every call that the server has, and the test fails if any reply differs. Only answering may tell.
test "nothing that the watcher, a classmate or the teacher does tells them the secret" {
  set_time_limit(5m)
  two_worlds.run(
    play,
    worlds => {
      // Everyone has results to look at, with one of those messages and not the other.
      lesson = new_lesson(["Ann", "Bo", "Cy"])
      stage_turn(lesson, "Ann", "Bo", 1, 2)
      stage_turn(lesson, "Bo", "Cy", 1, 1)
      lesson.set_here(["Ann", "Bo", "Cy"])
      lesson.start(["Ann Bo"])
      ann = pupil(lesson, "Ann")
      _ = worlds.secretly_either(
        owner: copy ann,
        outsiders: [
          pupil(lesson, "Bo"),
          pupil(lesson, "Cy"),
          copy lesson.room.teacher,
          anonymous(),
        ],
        () => post_draw(ann, 1),
        () => post_draw(ann, 4),
      )

      // `two_worlds` can't make these two calls up.
      tess = lesson.room.teacher
      set = tess.send(Server.sets.one(lesson.set_id))
      _ = tess.post_call(Server.sets.update(set.id, Edit.of(set.content, set.content)))
      _ = tess.post_call(Server.sets.delete(Seen.of(set)))
    },
    except: ["POST /_calls/playing/answer"],
  )
}

test "a pair can meet again once they've had a round apart" {
  play(() => {
    lesson = new_lesson(["Ann", "Bo", "Cy", "Di"])
    for (partner, others) in [("Bo", "Cy Di"), ("Cy", "Bo Di"), ("Bo", "Cy Di")] {
      lesson.start(["Ann {partner}", others])
      play_turn(lesson, "Ann", partner)
      lesson.end_round()
    }
  })
}
