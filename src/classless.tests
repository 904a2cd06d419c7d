import calls { Edit }
import tasks
import test_tabs { css }
import server/scenarios { anonymous, count_files_containing, stored_rows, wait }
import ./account
import ./board
import ./class_results
import ./helpers/accounts { signed_in, teacher_id }
import ./helpers/school {
  class_of, id_in, Leaving, Lesson, new_elm, new_lesson, new_oak, new_room, post_sign_up, pupil,
}
import ./helpers/screens { open_report }
import ./helpers/turns { play_turn, stage_turn }
import ./joining
import ./main { play }
import ./people
import ./playing
import ./pupils
import ./reports
import ./reset
import ./rounds

with scenarios

test "a removed pupil's account can be deleted, which frees the username" {
  play(() => {
    room = new_room()
    (ben, id) = (room.pupil("Ben"), id_in(room, "Ben"))
    room.teacher.send(Server.pupils.remove(id))
    signed_in("admin").send(Server.classless.delete(id))
    expect post_sign_up(room.code, "Benny", "Ben1").status() == 200
    expect ben.send(Server.account.me()) fails e and e.kind is :signed_out
  })
}

type Past = nothing | played | renamed | reset | moved

test "however a pupil left, and whatever they did, nothing of their name outlives the account" {
  (leaving, past) = (each(Leaving.all), each(Past.all))
  play(() => {
    (lesson, admin) = (new_lesson(["Ann", "Zebedee"]), signed_in("admin"))
    (tess, id) = (lesson.room.teacher, id_in(lesson.room, "Zebedee"))
    match past {
      :nothing => {}
      :played => {
        lesson.start(["Ann Zebedee"])
        play_turn(lesson, "Ann", "Zebedee")
      }
      :renamed => _ = tess.send(Server.pupils.rename(id, Edit.of("Zebedee", "Zebedee B")))
      :reset => {
        code = tess.send(Server.pupils.make_reset_code(id))
        anonymous().send(Server.reset.use_code("Zebedee1", code, "green-frog-hat"))
      }
      :moved => {
        tess.send(Server.pupils.remove(id))
        pupil(lesson, "Zebedee").send(Server.joining.join(lesson.room.code))
      }
    }

    lesson.room.let_go(if past is :renamed { "Zebedee B" } else { "Zebedee" }, leaving)
    expect count_files_containing("ebedee") > 0
    admin.send(Server.classless.delete(id))

    // The reply to a rename is kept for a day, in case the teacher's page sends that name again.
    naming = stored_rows().filter(row => "{row.key} {row.value}".contains("ebedee"))
    expect naming.map(row => row.table).join(" ")
      == if past is :renamed { "kit_keys_used" } else { "" }

    // The store takes up to a day to erase a row from its files.
    wait(50h)
    expect count_files_containing("ebedee") == 0
  })
}

// What each screen about the class is sent, for Ann and for her teacher.
fn screens(lesson: Lesson) -> List<Text> {
  (tess, ann, id) = (lesson.room.teacher, pupil(lesson, "Ann"), lesson.room.id)
  replies = [
    ann.post_call(Server.playing.now()),
    ann.post_call(Server.reports.own()),
    ann.post_call(Server.reports.own_latest()),
    tess.post_call(Server.board.latest(id)),
    tess.post_call(Server.rounds.plan(id)),
    tess.post_call(Server.pupils.list(id)),
    tess.post_call(Server.class_results.by_pupil(id)),
    tess.post_call(Server.class_results.by_message(id, "")),
    tess.post_call(Server.reports.of_pupil(id, id_in(lesson.room, "Ann"))),
  ]

  expect replies.all(reply => reply.status() == 200)
  replies.map(reply => reply.body)
}

test "deleting a pupil's partners changes their names, and no count or flag" with test_tabs {
  play(() => {
    oak = new_oak()
    for name in ["Ben", "Cy"] { stage_turn(oak, "Ann", name, 1, 2) }
    for name in ["Cy", "Ben"] {
      oak.room.teacher.send(Server.pupils.remove(id_in(oak.room, name)))
    }

    (before, office) = (screens(oak), signed_in("admin").open_tab("/teachers"))
    office.click("Pupils with no class")
    office.click("Delete Ben1")
    office.click("Cancel")
    expect office.texts(css(".list li")) == ["Ben Ben1 Delete", "Cy Cy1 Delete"]
    for username in ["Ben1", "Cy1"] {
      office.click("Delete {username}")
      office.click(css("dialog button", text: "Delete"))
    }

    expect office.is_visible("Every pupil has a class.")
    expect screens(oak)
      == before.map(it => it.replace("Ben", "A former pupil").replace("Cy", "A former pupil"))

    for tab in [pupil(oak, "Ann").open_tab("/results"), open_report(oak, "Ann")] {
      expect tab.texts(css(".total")) == ["0 of 2 landed"]
      expect tab.has_text(css(".signing .alert"), "Mix-ups with 2 different partners lately.")
      expect tab.texts(css(".partners li")) == ["A former pupil 0 of 1", "A former pupil 0 of 1"]
    }

    report = oak.room.pupil("Ben").send(Server.reports.own())
    expect (report.signing.score.played, report.watching.score.played) == (0, 0)
    expect pupil(oak, "Ben").send(Server.account.me()) fails e and e.kind is :signed_out
  })
}

test "the list is in order of name, and has neither teachers nor pupils who are in a class" {
  play(() => {
    (room, admin) = (new_lesson(["Cy", "ben", "Di", "Ann"]).room, signed_in("admin"))
    admin.send(Server.people.invite("Ivy", "ivy@example.com"))
    for name in ["Cy", "ben", "Ann"] { room.teacher.send(Server.pupils.remove(id_in(room, name))) }
    expect admin.send(Server.classless.list()).map(it => it.name) == ["Ann", "ben", "Cy"]
  })
}

test "a Delete that arrives after the pupil has joined a class is refused" with test_tabs {
  play(() => {
    (oak, elm) = (new_oak(), new_elm())
    oak.room.teacher.send(Server.pupils.remove(id_in(oak.room, "Cy")))
    office = signed_in("admin").open_tab("/teachers/no-class")
    office.click("Delete Cy1")
    office.set_network(:late_request(5s))
    office.click(css("dialog button", text: "Delete"))
    pupil(oak, "Cy").send(Server.joining.join(elm.room.code))
    wait(6s)
    expect office.is_visible("That pupil is in a class, so can't be deleted.")
    expect class_of(pupil(oak, "Cy")) == "omar's class"
  })
}

test "only an admin lists or deletes, and never a teacher's account" {
  play(() => {
    (oak, _, admin) = (new_oak(), new_elm(), signed_in("admin"))
    cy_id = id_in(oak.room, "Cy")
    oak.room.teacher.send(Server.pupils.remove(cy_id))
    for other in [copy oak.room.teacher, pupil(oak, "Ann"), pupil(oak, "Cy")] {
      expect other.send(Server.classless.list()) fails e and e.kind is :forbidden
      expect other.send(Server.classless.delete(cy_id)) fails e and e.kind is :forbidden
    }

    admin.send(Server.people.invite("Ivy", "ivy@example.com"))
    for name in ["omar", "ivy", "admin"] {
      expect admin.send(Server.classless.delete(teacher_id(admin, name))) fails e
        and e.message == "There's no such pupil."
    }
  })
}

test "if a pupil joins just as they're deleted, only one of the two happens" {
  first = each(0, 1)
  play(() => {
    (oak, elm, admin) = (new_oak(), new_elm(), signed_in("admin"))
    id = id_in(oak.room, "Cy")
    oak.room.teacher.send(Server.pupils.remove(id))
    replies = tasks.map_index(2, i => if i == first {
      pupil(oak, "Cy").post_call(Server.joining.join(elm.room.code))
    } else {
      admin.post_call(Server.classless.delete(id))
    })

    expect replies.count(reply => reply.status() == 200) == 1
      and replies.all(it => it.status() < 500)
    names = elm.room.teacher.send(Server.pupils.list(elm.room.id)).map(it => it.name)
    expect names.join(" ") == if replies[first].status() == 200 { "Cy Eve" } else { "Eve" }
  })
}

test "a child who signs up afresh counts as a new partner" with test_tabs {
  play(() => {
    var oak = new_oak()
    stage_turn(oak, "Ann", "Ben", 1, 2)
    id = id_in(oak.room, "Ben")
    oak.room.teacher.send(Server.pupils.remove(id))
    signed_in("admin").send(Server.classless.delete(id))
    oak.pupils["Ben"] = oak.room.pupil("Ben")
    stage_turn(oak, "Ann", "Ben", 1, 2)

    for tab in [pupil(oak, "Ann").open_tab("/results"), open_report(oak, "Ann")] {
      expect tab.has_text(css(".signing .alert"), "Mix-ups with 2 different partners lately.")
      expect tab.texts(css(".partners li")) == ["A former pupil 0 of 1", "Ben 0 of 1"]
    }
  })
}
