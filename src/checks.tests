import calls { Edit, Seen }
import tasks
import test_tabs { css }
import server/scenarios { anonymous }
import server/two_worlds
import ./helpers/accounts { signed_in, teacher_id }
import ./helpers/check_turns { start_check, Started, started, starting }
import ./helpers/sample_sets { cat_set }
import ./helpers/school { id_in, Leaving, Lesson, new_elm, new_lesson, new_oak, pupil }
import ./helpers/screens { open_lesson }
import ./helpers/turns { play_group, play_turn }
import ./joining
import ./main { play }
import ./people
import ./pupils
import ./rounds
import ./playing

with scenarios

test "a check waits for the pupil's turns, and then rounds go on without them" with test_tabs {
  play(() => {
    oak = new_oak()
    oak.start(["Ann Ben", "Cy Dev"])
    play_group(oak, "Ann Ben")
    expect start_check(oak, "Cy", :signer) fails e
      and e.message == "Cy still has a turn to play in this round."
    id = start_check(oak, "Ann", :signer)
    expect start_check(oak, "Ben", :signer) fails e
      and e.message == "Finish or end your check with Ann first."
    play_group(oak, "Cy Dev")

    tab = open_lesson(oak)
    expect tab.is_visible("Pairs for round 2")
    expect tab.texts(css(".ring li")) == ["Cy signs to Dev", "Dev signs to Ben", "Ben signs to Cy"]
    expect tab.texts(css(".register label")) == ["Ann With the teacher", "Ben", "Cy", "Dev"]
    expect oak.start(["Ann Cy", "Ben Dev"]) fails e and e.message == "Ann is with the teacher."
    expect tab.is_visible("Same as last round")
    tab.click("Start round")
    expect tab.is_visible("Round 2")

    // Round 2 wasn't played, so Ann's last partner is still Ben.
    oak.end_round()
    oak.room.teacher.send(Server.checks.end(id))
    expect oak.start(["Ann Ben", "Cy Dev"]) fails e and e.message.contains("same partner")
    oak.start(["Ann Cy", "Ben Dev"])
  })
}

test "a check is refused for a pupil who is away or an outsider, or a set that can't be played" {
  play(() => {
    (oak, elm) = (new_oak(), new_elm())
    tess = oak.room.teacher
    oak.set_here(["Ann"])
    expect start_check(oak, "Ben", :signer) fails e and e.message == "Ben is marked as away."
    expect tess.send(
      Server.checks.start(oak.room.id, id_in(elm.room, "Eve"), :signer, oak.set_id)
    ) fails e and e.message == "That pupil isn't in this class."
    expect start_check(Lesson { ..oak, set_id: elm.set_id }, "Ann", :signer) fails e
      and e.message == "You have no such set."
    tess.send(Server.sets.set_archived(oak.set_id, true))
    expect start_check(oak, "Ann", :signer) fails e and e.message.contains("has been archived")
    expect not tess.send(Server.sets.one(oak.set_id)).is_played
  })
}

test "a check locks its set" {
  play(() => {
    elm = new_elm()
    start_check(elm, "Eve", :watcher)
    expect elm.room.teacher.send(
      Server.sets.update(elm.set_id, Edit.of(cat_set(), cat_set()))
    ) fails e and e.message.contains("has been played")
  })
}

test "nobody but the teacher starts or ends a check, and only its two players see or play it" {
  play(() => {
    (oak, omar) = (new_oak(), new_elm().room.teacher)
    others = [copy omar, signed_in("admin"), pupil(oak, "Ben"), pupil(oak, "Ann")]
    for other in others {
      expect other.send(starting(oak, "Ann", :signer)) fails e and e.kind is :not_found | :forbidden
    }

    id = start_check(oak, "Ann", :signer)
    for other in others {
      expect other.send(Server.checks.end(id)) fails e and e.kind is :not_found | :forbidden
    }

    for other in others[..3] {
      expect other.send(Server.checks.now(id)) fails e and e.kind is :not_found | :forbidden
      expect other.send(Server.checks.draw(id, 1)) fails e and e.kind is :not_found
    }

    pupil(oak, "Ann").send(Server.checks.draw(id, 1))
    for other in others[..3] {
      expect other.send(Server.checks.answer(id, 1, 1)) fails e and e.kind is :not_found
    }

    expect oak.plan().being_checked == id_in(oak.room, "Ann")
  })
}

test "an old screen can't end a later check, and a classmate's leaving doesn't" {
  play(() => {
    oak = new_oak()
    ending = Server.checks.end(start_check(oak, "Ann", :signer))
    oak.room.teacher.send(ending)
    start_check(oak, "Ben", :signer)
    oak.room.teacher.send(ending)
    oak.room.teacher.send(Server.pupils.remove(id_in(oak.room, "Ann")))
    expect oak.plan().being_checked == id_in(oak.room, "Ben")
  })
}

test "of two checks and a round that are started at once for the same pupils, one goes ahead" {
  first = each(0..3)
  play(() => {
    oak = new_lesson(["Ann", "Ben"])
    (tess, groups) = (oak.room.teacher, oak.plan().suggested)
    (of_ann, of_ben) = (starting(oak, "Ann", :signer), starting(oak, "Ben", :watcher))
    replies = tasks.map_index(3, i => match (first + i) % 3 {
      0 => tess.post_call(of_ann)
      1 => tess.post_call(of_ben)
      else => tess.post_call(Server.rounds.start(oak.room.id, 1, oak.set_id, groups))
    })

    expect replies.map(reply => reply.status()).sorted() == [200, 400, 400]
  })
}

test "a check ends however its pupil leaves, and their next teacher can check them" {
  leaving = each(Leaving.all)
  play(() => {
    (oak, elm, admin) = (new_oak(), new_elm(), signed_in("admin"))
    ben = pupil(oak, "Ben")
    check = started(oak, "Ben", :watcher)
    check.play_turns("----")
    check.post_draw(5, 1)
    oak.room.let_go("Ben", leaving)
    if leaving is :released {
      admin.send(Server.people.set_disabled(teacher_id(admin, "tess"), false))
    }

    ben.send(Server.joining.join(elm.room.code))
    expect ben.send(Server.playing.now())?.step is some(:waiting)
    expect ben.send(Server.checks.answer(check.id, 5, 1)) fails e and e.kind is :not_found
    start_check(elm, "Ben", :watcher)
    if leaving is not :class_deleted {
      expect signed_in("tess").send(Server.rounds.plan(oak.room.id)).being_checked is none
    }
  })
}

test "in a check only the signer draws and only the watcher answers, once, and in order" {
  part = each(Part.all)
  play(() => {
    Started { id, signer, watcher, .. } = started(new_oak(), "Ann", part)
    expect watcher.send(Server.checks.draw(id, 1)) fails e and e.kind is :forbidden
    expect watcher.send(Server.checks.answer(id, 1, 1)) fails e
      and e.message.contains("hasn't seen")
    for number in [0, 2] {
      expect signer.send(Server.checks.draw(id, number)) fails e
        and e.message.contains("isn't time")
    }

    signer.send(Server.checks.draw(id, 1))
    expect signer.send(Server.checks.answer(id, 1, 1)) fails e and e.kind is :forbidden
    expect watcher.send(Server.checks.answer(id, 1, 5)) fails e
      and e.message.contains("isn't one of")
    replies = tasks.map_index(4, i => watcher.post_call(Server.checks.answer(id, 1, i + 1)))
    expect replies.count(reply => reply.status() == 200) == 1

    // A second answer isn't taken for the next turn's.
    signer.send(Server.checks.draw(id, 2))
    expect watcher.send(Server.checks.answer(id, 1, 1)) fails e
      and e.message == "This turn has already been answered."
  })
}

test "a check's answer is saved once, even if the server crashes or its disk fails" {
  play(() => {
    check = started(new_lesson(["Ann"]), "Ann", :signer)
    check.post_draw(1, 3)
    same_call = check.watcher.with_header("idempotency-key", "k")
    _ = simulate(() => same_call.post_call(Server.checks.answer(check.id, 1, 2)))
    same_call.send(Server.checks.answer(check.id, 1, 2))
    sent = check.watcher.send(Server.checks.now(check.id))
    expect (sent.in_check.answered, sent.last?.signed.id, sent.last?.picked.id)
      == (1, some(3), some(2))
  })
}

test "a check's message is drawn once for each turn, and its options are shuffled for each" {
  play(() => {
    oak = new_lesson(["Ann"])
    (tess, ann) = (oak.room.teacher, pupil(oak, "Ann"))
    var messages = Set<Int>(), most_orders = 0
    for _ in 0..8 {
      id = start_check(oak, "Ann", :watcher)
      var orders = Set<List<Int>>()
      for number in 1..=5 {
        tess.send(Server.checks.draw(id, number))
        :signing(turn) = tess.send(Server.checks.now(id)).step else panic("she isn't signing")
        tess.send(Server.checks.draw(id, number))
        expect tess.send(Server.checks.now(id)).step == :signing(turn)
        some(:watching(seen)) =
          ann.send(Server.playing.now())?.step else panic("she isn't watching")
        _ = (messages.add(turn.secret?.id else never), orders.add(seen.options.map(it => it.id)))
        ann.send(Server.checks.answer(id, number, 1))
      }

      most_orders = max(most_orders, orders.size)
    }

    expect (messages.size, most_orders) == (4, 5)
  })
}

// The scene is played twice, with a different message each time, as in playing.tests.
test "nothing that a check's watcher or anyone else does tells them the secret" {
  set_time_limit(5m)
  part = each(Part.all)
  two_worlds.run(
    play,
    worlds => {
      oak = new_lesson(["Ann", "Ben"])
      check = started(oak, "Ann", part)
      check.play_turns("+-")
      _ = worlds.secretly_either(
        owner: copy check.signer,
        outsiders: [copy check.watcher, pupil(oak, "Ben"), anonymous()],
        () => check.post_draw(3, 1),
        () => check.post_draw(3, 4),
      )

      // `two_worlds` can't make these two calls up.
      set = oak.room.teacher.send(Server.sets.one(oak.set_id))
      _ = check.watcher.post_call(Server.sets.update(set.id, Edit.of(set.content, set.content)))
      _ = check.watcher.post_call(Server.sets.delete(Seen.of(set)))
    },
    except: ["POST /_calls/checks/answer"],
  )
}

test "a turn that's still to be watched holds up a check, but other pupils' turns don't" {
  play(() => {
    oak = new_oak()
    oak.start(["Ann Ben", "Cy Dev"])
    play_turn(oak, "Ann", "Ben")
    expect start_check(oak, "Ann", :signer) fails e
      and e.message == "Ann still has a turn to play in this round."
    play_turn(oak, "Ben", "Ann")
    start_check(oak, "Ann", :signer)
    expect oak.plan().being_checked == id_in(oak.room, "Ann")
    expect oak.room.progress() == [:landed, :landed, :ready, :later]
  })
}
