import test_tabs { css, open_tab }
import server/scenarios { anonymous, wait }
import ./account
import ./class_results
import ./classes
import ./helpers/accounts { signed_in, teacher_id }
import ./helpers/school {
  add_room, class_of, id_in, new_elm, new_oak, new_room, post_sign_up, pupil, Room,
}
import ./helpers/turns { drawn, play_turn }
import ./main { play }
import ./mix_ups { Who }
import ./people
import ./reports
import ./joining

with scenarios

test "pupils are listed by name, and renamed, but never to a classmate's name" with test_tabs {
  play(() => {
    room = new_room()
    _ = (room.pupil("Cy"), room.pupil("ann"), room.pupil("Bo"), new_room("tom").pupil("Di"))
    tab = room.teacher.open_tab("/classes/{room.id}/pupils")
    expect tab.texts(css(".roster li > div")) == ["ann ann1", "Bo Bo1", "Cy Cy1"]
    tab.click("Options for ann")
    tab.click("Rename")
    tab.type("Name", "BO")
    tab.click("Save")
    expect tab.is_visible("Someone in this class has that name. Add a letter of the last name.")
    tab.type("Name", "Di")
    tab.click("Save")
    expect tab.texts(css(".roster li > div")) == ["Bo Bo1", "Cy Cy1", "Di ann1"]
  })
}

test "a pupil who is removed can join another class" with test_tabs {
  play(() => {
    (room, other) = (new_room(), new_room("tom"))
    (ann, tab) = (room.pupil("Ann"), room.teacher.open_tab("/classes/{room.id}/pupils"))
    tab.click("Options for Ann")
    tab.click("Remove from class")
    tab.click("Remove")
    expect tab.count(css(".roster li")) == 0

    tablet = ann.open_tab("/")
    expect tablet.is_visible("You aren't in a class")
    tablet.type("Class code", other.code)
    tablet.click("Join")
    expect tablet.has_text(css("main"), "tom's class")
  })
}

test "nobody but their own teacher can change a pupil, not even an admin" {
  play(() => {
    room = new_room()
    (ann, admin) = (room.pupil("Ann"), signed_in("admin"))
    id = id_in(room, "Ann")
    for other in [room.pupil("Bo"), new_room("tom").teacher, copy admin] {
      expect other.send(Server.pupils.make_reset_code(id)) fails _
      expect other.send(Server.pupils.rename(id, Edit.of("Ann", "Di"))) fails _
      expect other.send(Server.pupils.remove(id)) fails _
    }

    expect admin.send(Server.people.set_admin(id, true)) fails e and e.kind is :not_found
    expect ann.send(Server.account.me()).name == "Ann"
  })
}

test "a pupil whose name is taken in their next class is told how to get in" with test_tabs {
  play(() => {
    (room, next) = (new_room(), new_room("tom"))
    sam = room.pupil("Sam")
    expect post_sign_up(next.code, "Sam", "sam2").status() == 200
    room.teacher.send(Server.pupils.remove(id_in(room, "Sam")))

    tablet = sam.open_tab("/")
    tablet.type("Class code", next.code)
    tablet.click("Join")
    expect tablet.is_visible(
      "Someone in this class has your name. Ask the teacher to change theirs."
    )
    _ = next.teacher.send(Server.pupils.rename(id_in(next, "Sam"), Edit.of("Sam", "Sam T")))
    wait(1s)
    tablet.click("Join")
    expect tablet.has_text(css("main"), "tom's class")
  })
}

test "an admin releases a teacher's pupils, but only once she's disabled" {
  play(() => {
    (oak, elm, admin) = (new_oak(), new_elm(), signed_in("admin"))
    flo = add_room(oak.room.teacher, "Ash").pupil("Flo")
    (ben, tess_id) = (pupil(oak, "Ben"), teacher_id(admin, "tess"))
    oak.start(["Ann Ben"])
    play_turn(oak, "Ann", "Ben", lands: false)
    _ = drawn(ben)

    releasing = Server.people.release_pupils(tess_id)
    expect admin.send(releasing) fails e
      and e.message == "Only a disabled teacher's pupils can be released."
    admin.send(Server.people.set_disabled(tess_id, true))
    expect ben.send(Server.joining.join(elm.room.code)) fails e
      and e.message == "You're already in a class."
    expect elm.room.teacher.send(releasing) fails e and e.kind is :forbidden

    admin.send(releasing)
    for released in oak.pupils.values() + [flo] { expect class_of(released) is none }
    expect class_of(pupil(elm, "Eve")) == "omar's class"
    ben.send(Server.joining.join(elm.room.code))
    report = ben.send(Server.reports.own())
    expect (report.signing.score.played, report.watching.score.played) == (0, 0)

    admin.send(Server.people.set_disabled(tess_id, false))
    tess = signed_in("tess")
    expect tess.send(Server.classes.list()).map(class => class.pupil_count) == [0, 0]
    expect Room { ..oak.room, teacher: tess }.progress() == [:missed, :called_off]
    results = tess.send(Server.class_results.by_message(oak.room.id, "")) else panic("one is in")
    expect results.mix_ups.map(it => it.who) == [[Who { signer: "Ann", watcher: "Ben", times: 1 }]]
  })
}

type Employment = at_work | disabled | enabled_again
type Caller = teacher | admin | colleague | classmate

test "someone can always let a class's pupils go: their teacher, or else an admin, and nobody else" {
  (employment, caller) = (each(Employment.all), each(Caller.all))
  (answered, has_drawn) = (each(0..3), each(false, true))
  play(() => {
    (oak, elm, admin) = (new_oak(), new_elm(), signed_in("admin"))
    (names, tess_id) = (oak.pupils.keys(), teacher_id(admin, "tess"))
    ids = names.map(name => id_in(oak.room, name))
    oak.start(["Ann Ben Cy"])
    for i in 0..answered { play_turn(oak, names[i], names[i + 1]) }
    if has_drawn { _ = drawn(pupil(oak, names[answered])) }
    before = oak.room.progress()

    if employment is not :at_work { admin.send(Server.people.set_disabled(tess_id, true)) }
    if employment is :enabled_again { admin.send(Server.people.set_disabled(tess_id, false)) }
    client = match caller {
      :teacher => if employment is :disabled { copy oak.room.teacher } else { signed_in("tess") }
      :admin => copy admin
      :colleague => copy elm.room.teacher
      :classmate => pupil(oak, "Cy")
    }

    _ = client.post_call(Server.people.release_pupils(tess_id))
    for id in ids { _ = client.post_call(Server.pupils.remove(id)) }

    may_let_go = caller == if employment is :disabled { Caller.admin } else { Caller.teacher }
    for _, child in oak.pupils {
      expect (child.post_call(Server.joining.join(elm.room.code)).status() == 200) == may_let_go
    }

    admin.send(Server.people.set_disabled(tess_id, false))
    ended = before.map(it => if it is :landed { it } else { :called_off })
    after = Room { ..oak.room, teacher: signed_in("tess") }.progress()
    expect after == if may_let_go { ended } else { before }
  })
}

test "Release pupils is offered beside a disabled teacher, and asks first" with test_tabs {
  play(() => {
    (ann, office) = (new_room().pupil("Ann"), signed_in("admin").open_tab("/teachers"))
    expect not office.is_visible("Release pupils")
    office.click("Disable tess@example.com")
    office.click("Release pupils of tess@example.com")
    office.click("Cancel")
    expect class_of(ann) == "tess's class"
    office.click("Release pupils of tess@example.com")
    office.click("Release")
    expect office.is_visible("tess's pupils have been released.")
    expect class_of(ann) is none
  })
}

test "a teacher can't choose a password, and sign in with it once the pupil has left" {
  play(() => {
    (oak, elm) = (new_oak(), new_elm())
    (tess, id) = (oak.room.teacher, id_in(oak.room, "Ann"))

    // This is what an earlier release's page sends.
    _ = tess.post(
      "/_calls/pupils/set_password",
      `{"password": "purple-cat-box", "id": "` + id + `"}`,
    )
    tess.send(Server.pupils.remove(id))

    signing_in = anonymous().post_call(Server.account.sign_in("Ann1", "purple-cat-box"))
    expect signing_in.contains("Those details don't match an account.")
    pupil(oak, "Ann").send(Server.joining.join(elm.room.code))
  })
}
