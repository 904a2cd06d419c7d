// Which messages come up in a check. The cat set's are 1 "on", 2 "in", 3 "under" and 4 "behind".
import calls { Edit }
import test_tabs { css }
import server/scenarios { kill, start, wait }
import ./checks
import ./helpers/check_turns { started }
import ./helpers/sample_sets { numbered_set }
import ./helpers/school { Lesson, new_lesson, new_room }
import ./helpers/screens { heading, reveal_message, send_answer }
import ./helpers/turns { play_turn }
import ./main { play }
import ./scoring { Part }
import ./sets

with scenarios

// Checks Ann in each role by turns, and returns each check's messages. The watcher always picks 1,
// so some turns land and some don't.
fn play_checks(lesson: Lesson, count: Int) -> List<List<Int>> {
  List.filled_by(count, i => {
    check = started(lesson, "Ann", Part.all[i % 2])
    List.filled_by(5, turn => {
      check.signer.send(Server.checks.draw(check.id, turn + 1))
      signed = check.secret()
      check.watcher.send(Server.checks.answer(check.id, turn + 1, 1))
      signed
    })
  })
}

// Each message, with the one that came next in its check.
fn successions(played: [List<Int>]) -> List<(Int, Int)> {
  played.flat_map(signed => List.filled_by(4, i => (signed[i], signed[i + 1])))
}

// Whether `hits` is within four standard deviations of one in `ways` of the tries.
fn is_about_one_in(ways: Int, hits: Int, tries: Int) -> Bool {
  tries >= 100 and (hits * ways - tries).pow(2) <= 16 * tries * (ways - 1)
}

test "no check has the same message in two turns running, and the whole set comes up" {
  size = each(3, 4, 5, 8)
  play(() => {
    played = play_checks(new_room().lesson(["Ann"], numbered_set("Animals", size)), 20)
    expect successions(played).all(((last, next)) => next != last)
    expect Set.of(successions(played).map(((_, next)) => next)).size == size
  })
}

test "a check's first turn is drawn evenly from the whole set, and later ones from the others" {
  set_time_limit(2m)
  play(() => {
    played = play_checks(new_lesson(["Ann"]), 600)
    for id in 1..=4 {
      expect is_about_one_in(4, played.count(signed => signed[0] == id), 600)
      after = successions(played).filter(((last, _)) => last == id).map(((_, next)) => next)
      expect not after.has(id)
      for other in 1..=4 {
        if other != id {
          expect is_about_one_in(3, after.count(it => it == other), after.size)
        }
      }
    }

    carried_over = List.filled_by(599, i => played[i][4] == played[i + 1][0])
    expect is_about_one_in(4, carried_over.count(it => it), 599)
    expect is_about_one_in(3, played.count(signed => signed[0] == signed[2]), 600)
  })
}

test "with a set of two, the turn before doesn't tell the watcher the message" {
  play(() => {
    pairs = successions(play_checks(new_room().lesson(["Ann"], numbered_set("Animals", 2)), 40))
    expect is_about_one_in(2, pairs.count(((last, next)) => next == last), 160)
  })
}

test "a set whose messages share an id is refused, since a draw tells them apart by it" {
  play(() => {
    oak = new_room().lesson(["Ann"], numbered_set("Animals", 3))
    (tess, fair) = (oak.room.teacher, numbered_set("Animals", 3))
    var clashing = copy fair
    clashing.messages[2].id = 3
    refusal = "Messages 1 and 3 have the same id."
    expect tess.send(Server.sets.add(clashing)) fails e and e.message == refusal
    expect tess.send(Server.sets.update(oak.set_id, Edit.of(fair, clashing))) fails e
      and e.message == refusal
  })
}

test "a check's first turn can have the message that ended the round before" {
  play(() => {
    oak = new_lesson(["Ann", "Ben"])
    oak.start(["Ann Ben"])
    play_turn(oak, "Ann", "Ben")
    signed = play_turn(oak, "Ben", "Ann")
    started(oak, "Ann", :watcher).post_draw(1, signed)
  })
}

test "the message that was picked can come next, and the one that was signed can still be picked"
    with test_tabs {
  next = each(2, 3, 4)
  play(() => {
    check = started(new_lesson(["Ann"]), "Ann", :watcher)
    check.post_draw(1, 1)
    check.watcher.send(Server.checks.answer(check.id, 1, 3))
    check.post_draw(2, next)

    ann = check.watcher.open_tab("/")
    ann.click("Next")
    expect ann.texts(css(".options button")).sorted()
      == ["cat behind box", "cat in box", "cat on box", "cat under box"]
    send_answer(ann, "cat on box")
    expect heading(ann) == "A mix-up"
    expect check.shown_to(:watcher).1.map(it => (it.signed.id, it.picked.id)) == (next, 1)
  })
}

test "the turn before is left out after a restart, and a reload shows the same message"
    with test_tabs {
  (number, words) = each((0, "cat on box"), (1, "cat under box"), (2, "cat behind box"))
  play(() => {
    check = started(new_lesson(["Ann"]), "Ann", :signer)
    check.play_turns("++")  // "on", and then "in"
    kill()
    start([])
    Random.below.answer_next(number)
    check.signer.send(Server.checks.draw(check.id, 3))

    ann = check.signer.open_tab("/")
    for _ in 0..3 {
      ann.click("Next")
      expect reveal_message(ann) == words
      kill()
      start([])
      check.signer.send(Server.checks.draw(check.id, 3))
      ann.reload()
    }

    check.watcher.send(Server.checks.answer(check.id, 3, check.secret()))
    wait(2s)
    expect heading(ann) == "Your signing landed!"
  })
}

test "a round's message can still be the one from the turn or the round before" {
  set_time_limit(2m)
  play(() => {
    oak = new_lesson(["Ann", "Ben", "Cy"])
    oak.set_here(["Ann", "Ben"])
    played = List.filled_by(400, _ => {
      oak.start(["Ann Ben"])
      (play_turn(oak, "Ann", "Ben"), play_turn(oak, "Ben", "Ann"))
    })

    as_before = List.filled_by(399, i => played[i].0 == played[i + 1].0)
    expect is_about_one_in(4, as_before.count(it => it), 399)
    expect is_about_one_in(4, played.count(((first, second)) => second == first), 400)
  })
}
