import calls { Edit, ExportCall, Seen }
import tasks
import test_tabs { css }
import server/scenarios
import ./account { signed_in }
import ./main { play }
import ./people { teacher_id }
import ./playing { play_turn, pupil }
import ./pupils { id_in }
import ./rounds { Lesson, new_lesson }
import ./sets { cat_set }
import ./classes
import ./joining

with scenarios

// Tess teaches Oak, and Omar teaches Elm. Neither is an admin.
pub fn new_oak() -> Lesson { new_lesson(["Ann", "Ben", "Cy", "Dev"]) }
pub fn new_elm() -> Lesson { new_lesson(["Eve"], "omar") }

fn starting(lesson: Lesson, name: Str, part: Part) -> ExportCall<Text> {
  Server.checks.start(lesson.room.id, id_in(lesson.room, name), part, lesson.set_id)
}

// Returns the check's id.
pub fn start_check(lesson: Lesson, name: Str, part: Part) -> ignorable Text {
  lesson.room.teacher.send(starting(lesson, name, part))
}

fn play_pair(lesson: Lesson, first: Str, second: Str) {
  play_turn(lesson, first, second)
  play_turn(lesson, second, first)
}

test "a check waits for the pupil's turns, and then rounds go on without them" with test_tabs {
  play(() => {
    oak = new_oak()
    oak.start(["Ann Ben", "Cy Dev"])
    play_pair(oak, "Ann", "Ben")
    expect start_check(oak, "Cy", :signer) fails e
      and e.message == "Cy still has a turn to play in this round."
    id = start_check(oak, "Ann", :signer)
    expect start_check(oak, "Ben", :signer) fails e
      and e.message == "Finish or end your check with Ann first."
    play_pair(oak, "Cy", "Dev")

    tab = oak.room.teacher.open_tab("/classes/{oak.room.id}/lesson")
    expect tab.is_visible("Pairs for round 2")
    expect tab.texts(css(".ring li")) == ["Cy signs to Dev", "Dev signs to Ben", "Ben signs to Cy"]
    expect tab.texts(css(".register label")) == ["Ann With the teacher", "Ben", "Cy", "Dev"]
    expect oak.start(["Ann Cy", "Ben Dev"]) fails e and e.message == "Ann is with the teacher."
    expect tab.is_visible("Same as last round")
    tab.click("Start round")
    expect tab.is_visible("Round 2")

    // Round 2 wasn't played, so Ann's last partner is still Ben.
    oak.end_round()
    oak.room.teacher.send(Server.checks.end(id))
    expect oak.start(["Ann Ben", "Cy Dev"]) fails e and e.message.contains("same partner")
    oak.start(["Ann Cy", "Ben Dev"])
  })
}

test "a check is refused for a pupil who is away or an outsider, or a set that can't be played" {
  play(() => {
    (oak, elm) = (new_oak(), new_elm())
    tess = oak.room.teacher
    oak.set_here(["Ann"])
    expect start_check(oak, "Ben", :signer) fails e and e.message == "Ben is marked as away."
    expect tess.send(
      Server.checks.start(oak.room.id, id_in(elm.room, "Eve"), :signer, oak.set_id)
    ) fails e and e.message == "That pupil isn't in this class."
    expect start_check(Lesson { ..oak, set_id: elm.set_id }, "Ann", :signer) fails e
      and e.message == "You have no such set."
    tess.send(Server.sets.set_archived(oak.set_id, true))
    expect start_check(oak, "Ann", :signer) fails e and e.message.contains("has been archived")
    expect not tess.send(Server.sets.one(oak.set_id)).is_played
  })
}

test "a check locks its set" {
  play(() => {
    elm = new_elm()
    start_check(elm, "Eve", :watcher)
    expect elm.room.teacher.send(
      Server.sets.update(elm.set_id, Edit.of(cat_set(), cat_set()))
    ) fails e and e.message.contains("has been played")
  })
}

test "nobody but the teacher starts or ends a check" {
  play(() => {
    (oak, omar) = (new_oak(), new_elm().room.teacher)
    others = [copy omar, signed_in("admin"), pupil(oak, "Ben"), pupil(oak, "Ann")]
    for other in others {
      expect other.send(starting(oak, "Ann", :signer)) fails e and e.kind is :not_found | :forbidden
    }

    id = start_check(oak, "Ann", :signer)
    for other in others {
      expect other.send(Server.checks.end(id)) fails e and e.kind is :not_found | :forbidden
    }

    expect oak.plan().being_checked == id_in(oak.room, "Ann")
  })
}

test "an old screen can't end a later check, and a classmate's leaving doesn't" {
  play(() => {
    oak = new_oak()
    ending = Server.checks.end(start_check(oak, "Ann", :signer))
    oak.room.teacher.send(ending)
    start_check(oak, "Ben", :signer)
    oak.room.teacher.send(ending)
    oak.room.teacher.send(Server.pupils.remove(id_in(oak.room, "Ann")))
    expect oak.plan().being_checked == id_in(oak.room, "Ben")
  })
}

test "of two checks and a round that are started at once for the same pupils, one goes ahead" {
  first = each(0..3)
  play(() => {
    oak = new_lesson(["Ann", "Ben"])
    (tess, groups) = (oak.room.teacher, oak.plan().suggested)
    (of_ann, of_ben) = (starting(oak, "Ann", :signer), starting(oak, "Ben", :watcher))
    replies = tasks.map_index(3, i => match (first + i) % 3 {
      0 => tess.post_call(of_ann)
      1 => tess.post_call(of_ben)
      else => tess.post_call(Server.rounds.start(oak.room.id, 1, oak.set_id, groups))
    })

    expect replies.map(reply => reply.status()).sorted() == [200, 400, 400]
  })
}

type Leaving = removed | class_deleted | released

test "a check ends however its pupil leaves, and their next teacher can check them" {
  leaving = each(Leaving.all)
  play(() => {
    (oak, elm, admin) = (new_oak(), new_elm(), signed_in("admin"))
    (tess, ben) = (oak.room.teacher, pupil(oak, "Ben"))
    start_check(oak, "Ben", :watcher)
    match leaving {
      :removed => tess.send(Server.pupils.remove(id_in(oak.room, "Ben")))
      :class_deleted =>
        tess.send(Server.classes.delete(Seen.of(tess.send(Server.classes.one(oak.room.id)))))
      :released => {
        admin.send(Server.people.set_disabled(teacher_id(admin, "tess"), true))
        admin.send(Server.people.release_pupils(teacher_id(admin, "tess")))
        admin.send(Server.people.set_disabled(teacher_id(admin, "tess"), false))
      }
    }

    ben.send(Server.joining.join(elm.room.code))
    expect ben.send(Server.playing.now())?.step is some(:waiting)
    start_check(elm, "Ben", :watcher)
    if leaving is not :class_deleted {
      expect signed_in("tess").send(Server.rounds.plan(oak.room.id)).being_checked is none
    }
  })
}
