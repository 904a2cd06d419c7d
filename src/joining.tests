import calls { Seen }
import tasks
import test_tabs { css, open_tab }
import server/scenarios { TestClient, wait }
import ./classes
import ./helpers/accounts { signed_in, teacher_id }
import ./helpers/school { id_in, new_room, post_sign_up }
import ./helpers/screens { join_by_form, sign_in_by_form }
import ./main { play }
import ./people
import ./pupils

with scenarios

test "a pupil joins with the class code, and signs in again by their username" with test_tabs {
  play(() => {
    (room, tab) = (new_room(), open_tab("/"))
    tab.click("I'm new, and I have a class code")
    tab.type("Class code", room.code.lower_ascii().replace("-", " "))
    join_by_form(tab, "Ann", "annie")
    expect tab.address() == "/play"
    tab.click("Sign out")
    sign_in_by_form(tab, "Annie", "a-password")
    expect tab.has_text(css("main"), "tess's class")
    expect room.teacher.open_tab("/").texts(css(".tile")) == ["tess's class 1 pupil"]
  })
}

test "each mistake in joining is explained" with test_tabs {
  play(() => {
    room = new_room()
    (_, tab) = (room.pupil("Ann"), open_tab("/?code={room.code}"))
    join_by_form(tab, "Bo", "bo@example.com")
    expect tab.is_visible("Use 3 to 30 letters or numbers, with no spaces.")
    join_by_form(tab, "Bo", "ann1")
    expect tab.is_visible("Someone has that username. Try another.")
    join_by_form(tab, " ann", "annie")
    expect tab.is_visible("Someone in this class has that name. Add a letter of the last name.")
    tab.type("Class code", "AAAA-AAAA")
    join_by_form(tab, "Ann B", "annie")
    expect tab.is_visible("No class has that code. Check it with your teacher.")
    tab.type("Class code", room.code)
    join_by_form(tab, "Ann B", "annie")
    expect tab.address() == "/play"
  })
}

test "a code never works again once the teacher has stopped pupils joining" with test_tabs {
  play(() => {
    room = new_room()
    tab = room.teacher.open_tab("/classes/{room.id}/pupils")
    expect tab.texts(css(".class-code")) == [room.code]
    tab.click("Stop new pupils joining")
    expect post_sign_up(each(room.code, ""), "Ann", "annie").contains("No class has that code")
    tab.click("Make a new code")
    expect post_sign_up(room.code, "Ann", "annie").contains("No class has that code")
    expect post_sign_up(tab.texts(css(".class-code"))[0], "Ann", "annie").status() == 200
  })
}

test "neither a teacher nor a pupil who has a class can join one" {
  play(() => {
    (room, other) = (new_room(), new_room("tom"))
    for member in [room.pupil("Ann"), copy room.teacher] {
      expect member.send(Server.joining.join(other.code)) fails e and e.kind is :forbidden
    }
  })
}

test "of two pupils who join under one name at once, only one gets in" {
  play(() => {
    room = new_room()
    replies = tasks.map_index(2, i => post_sign_up(room.code, "Sam", "sam{i}"))
    expect replies.count(reply => reply.status() == 200) == 1
  })
}

test "a class takes 60 pupils" {
  play(() => {
    room = new_room()
    for number in 1..=60 { _ = room.pupil("Pupil{number}") }
    expect post_sign_up(room.code, "Ann", "annie").contains("That class is full")
  })
}

test "a visitor who has no code isn't told that a username is taken" {
  play(() => {
    _ = new_room().pupil("Ann")
    expect post_sign_up("AAAA-AAAA", "Bo", "Ann1").contains("No class has that code")
  })
}

test "a visitor gets 600 wrong codes an hour, whether or not their username is taken" {
  username = each("Ann1", "Bo1")
  play(() => {
    room = new_room()
    for _ in 0..599 {
      expect post_sign_up("AAAA-AAAA", "Bo", username).contains("No class has")
    }

    _ = (room.pupil("Ann"), room.pupil("Cy"))
    replies = List.filled_by(20, _ => post_sign_up("AAAA-AAAA", "Bo", username))
    expect replies[0].contains("No class has") and replies[19].contains("too many wrong codes")
    expect post_sign_up(room.code, "Di", "Di1").contains("too many wrong codes")
    wait(1m)
    expect post_sign_up(room.code, "Di", "Di1").status() == 200
  })
}

test "a pupil who has no class gets 600 wrong codes an hour too" {
  play(() => {
    room = new_room()
    ann = room.pupil("Ann")
    room.teacher.send(Server.pupils.remove(id_in(room, "Ann")))
    replies = List.filled_by(620, _ => ann.post_call(Server.joining.join("AAAA-AAAA")))
    expect replies[599].contains("No class has") and replies[619].contains("too many wrong codes")
    wait(1m)
    ann.send(Server.joining.join(room.code))
  })
}

test "nobody can join the class of a teacher who has been disabled" {
  play(() => {
    (room, admin) = (new_room(), signed_in("admin"))
    admin.send(Server.people.set_disabled(teacher_id(admin, "tess"), true))
    expect post_sign_up(room.code, "Ann", "annie").contains("No class has that code")
  })
}

type ClassChange = close | open | disable_teacher | enable_teacher | delete

test "a code lets a pupil in just while a teacher who can sign in is shown it" {
  changes = List.filled_by(3, _ => each(ClassChange.all))
  has_account = each(false, true)
  play(() => {
    (room, other, admin) = (new_room(), new_room("tom"), signed_in("admin"))
    (ann, tess_id) = (other.pupil("Ann"), teacher_id(admin, "tess"))
    other.teacher.send(Server.pupils.remove(id_in(other, "Ann")))

    var tess = copy room.teacher, made = Set.of([copy room.code])
    for change in changes {
      match change {
        :close | :open => _ = tess.post_call(Server.classes.set_open(room.id, change is :open))
        :disable_teacher => admin.send(Server.people.set_disabled(tess_id, true))
        :enable_teacher => {
          admin.send(Server.people.set_disabled(tess_id, false))
          tess = signed_in("tess")
        }
        :delete => if shown_to(tess) is some(class) {
          tess.send(Server.classes.delete(Seen.of(class)))
        }
      }

      if shown_to(tess)?.code is some(code) { _ = made.add(code) }
    }

    // Only the newest can work, and it's tried last.
    for code in made {
      reply = if has_account {
        ann.post_call(Server.joining.join(code))
      } else {
        post_sign_up(code, "Bo", "Bo1")
      }

      expect reply.status() == if shown_to(tess)?.code == code { 200 } else { 400 }
    }
  })
}

fn shown_to(teacher: TestClient) -> classes.ClassSummary? {
  listed = teacher.send(Server.classes.list()) catch _ { return none }
  listed.first()
}

test "a second space doesn't make a classmate's name free" {
  play(() => {
    room = new_room()
    expect post_sign_up(room.code, "Sam B", "sam1").status() == 200
    expect post_sign_up(room.code, "Sam  B", "sam2").contains("has that name")
  })
}
