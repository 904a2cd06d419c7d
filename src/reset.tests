import calls { Seen }
import tasks
import test_tabs { css, open_tab }
import server/scenarios { Reply, anonymous, as_user, checkpoint, kill, start, wait }
import ./account
import ./classes
import ./helpers/accounts { invited, mailed_code, signed_in, teacher_id }
import ./helpers/school { class_of, id_in, new_elm, new_oak, new_room, post_sign_up, pupil, Room }
import ./helpers/screens { sign_in_by_form }
import ./joining
import ./main { play }
import ./people
import ./pupils

with scenarios

test "a mailed link replaces a forgotten password, and works once" with test_tabs {
  play(() => {
    (old_session, tab, since) = (invited("ann"), open_tab("/"), checkpoint())
    tab.click("Forgot your password?")
    tab.type("Teacher's email", "ann@example.com")
    tab.click("Send a link")
    code = mailed_code("ann", since)

    tab.visit("/reset#{code}")
    tab.type("Password", "another-password")
    tab.click("Set password")
    tab.click("Sign in with it")
    sign_in_by_form(tab, "ann@example.com", "another-password")
    expect tab.is_visible("Sign out")
    expect old_session.send(Server.account.me()) fails e and e.kind is :signed_out
    expect anonymous().send(Server.reset.set_password(code, "a-third-password")) fails _
  })
}

fn code_for(room: Room, name: Str) -> Text {
  room.teacher.send(Server.pupils.make_reset_code(id_in(room, name)))
}

fn post_reset(username: Str, code: Str, password: Str = "green-frog-hat") -> Reply {
  anonymous().post_call(Server.reset.use_code(username, code, password))
}

fn is_refusal(reply: Reply) -> Bool {
  reply.status() == 403
    and reply.text_at("message")
      == "That username and code don't work. Check them with your teacher."
}

fn can_sign_in(username: Str, password: Str) -> Bool {
  anonymous().post_call(Server.account.sign_in(username, password)).status() == 200
}

test "a pupil's code works once, and a password that's refused doesn't use it up" {
  play(() => {
    room = new_room()
    (ann, code) = (room.pupil("Ann"), code_for(room, "Ann"))
    expect anonymous().send(Server.reset.use_code("Ann1", code, "abc")) fails e
      and e.field == "password"
    expect can_sign_in("Ann1", "a-password") and class_of(ann) == "tess's class"

    expect post_reset("Ann1", code).status() == 200
    expect ann.send(Server.account.me()) fails e and e.kind is :signed_out
    expect is_refusal(post_reset("Ann1", code, "purple-cat-box"))
    expect not can_sign_in("Ann1", "a-password") and can_sign_in("Ann1", "green-frog-hat")
  })
}

test "only the newest code works, for that pupil alone, for an hour, even after a restart" {
  play(() => {
    room = new_oak().room
    (a, b) = (code_for(room, "Ann"), code_for(room, "Ann"))
    refusal = post_reset("Ann1", a)
    expect is_refusal(refusal)
    for username in ["Ben1", "nobody", "tess@example.com", ""] {
      for password in ["green-frog-hat", "abc"] {
        expect post_reset(username, b, password).body == refusal.body
      }
    }

    kill()
    start([])
    wait(59m)
    expect post_reset("Ann1", b).status() == 200

    third = code_for(room, "Ann")
    wait(61m)
    expect post_reset("Ann1", third).body == refusal.body
  })
}

type Event =
  | new_code
  | use_it
  | mark_away
  | remove
  | join_oak
  | join_elm
  | delete_oak
  | disable
  | release
  | enable
  | wait_40m

type Events = List<Event> where it.size <= 12

test "a code works just while it's the latest, unused, fresh, and its pupil has never left" (
  events: Events,
) {
  play(() => {
    (oak, elm, admin) = (new_oak(), new_elm(), signed_in("admin"))
    (ann_id, tess_id) = (id_in(oak.room, "Ann"), teacher_id(admin, "tess"))
    var ann = pupil(oak, "Ann")
    var tess = copy oak.room.teacher
    var made: List<Text> = [code_for(oak.room, "Ann")]
    var minutes_left = 60, is_disabled = false
    for event in events + [:use_it] {
      match event {
        :new_code => {
          made.push(tess.send(Server.pupils.make_reset_code(ann_id)) catch _ { continue })
          minutes_left = 60
        }
        :use_it => for i, code in made {
          reply = post_reset("Ann1", code)
          if i == made.size - 1 and minutes_left > 0 and not is_disabled {
            expect reply.status() == 200
            ann = as_user("Ann")
              .with_login(anonymous().post_call(Server.account.sign_in("Ann1", "green-frog-hat")))
            minutes_left = 0
          } else {
            expect is_refusal(reply)
          }
        }
        :mark_away => _ = tess.post_call(Server.pupils.set_away(ann_id, true))
        :remove => _ = tess.post_call(Server.pupils.remove(ann_id))
        :join_oak => _ = ann.post_call(Server.joining.join(oak.room.code))
        :join_elm => _ = ann.post_call(Server.joining.join(elm.room.code))
        :delete_oak => if not is_disabled {
          for class in tess.send(Server.classes.list()) {
            tess.send(Server.classes.delete(Seen.of(class)))
          }
        }
        :disable | :release => {
          admin.send(Server.people.set_disabled(tess_id, true))
          if event is :release { admin.send(Server.people.release_pupils(tess_id)) }
          is_disabled = true
        }
        :enable => {
          admin.send(Server.people.set_disabled(tess_id, false))
          tess = signed_in("tess")
          is_disabled = false
        }
        :wait_40m => {
          wait(40m)
          minutes_left -= 40
        }
      }

      if class_of(ann) != "tess's class" { minutes_left = 0 }
    }
  })
}

test "a removed pupil's code stays ended, in another class or back in the same one" {
  play(() => {
    (oak, elm) = (new_oak(), new_elm())
    code = code_for(oak.room, "Ann")
    oak.room.teacher.send(Server.pupils.remove(id_in(oak.room, "Ann")))
    expect is_refusal(post_reset("Ann1", code))
    pupil(oak, "Ann").send(Server.joining.join(each(elm.room.code, oak.room.code)))
    expect is_refusal(post_reset("Ann1", code))
  })
}

test "a code doesn't work while the teacher is disabled, and does once she's enabled" {
  play(() => {
    (room, admin) = (new_oak().room, signed_in("admin"))
    code = code_for(room, "Ann")
    admin.send(Server.people.set_disabled(teacher_id(admin, "tess"), true))
    expect is_refusal(post_reset("Ann1", code))
    admin.send(Server.people.set_disabled(teacher_id(admin, "tess"), false))
    expect post_reset("Ann1", code).status() == 200
  })
}

test "of three who use one code at once, just one chooses the password" {
  play(() => {
    code = code_for(new_oak().room, "Ann")
    replies = tasks.map_index(3, i => post_reset("Ann1", code, "green-frog-{i}"))
    expect replies.count(reply => is_refusal(reply)) == 2
    for i, reply in replies {
      expect can_sign_in("Ann1", "green-frog-{i}") == (reply.status() == 200)
    }
  })
}

test "wrong reset codes and wrong class codes share 600 an hour, and a right one is free" {
  username = each("Ann1", "nobody")
  play(() => {
    room = new_oak().room
    (anns, bens) = (code_for(room, "Ann"), code_for(room, "Ben"))
    for _ in 0..599 { expect is_refusal(post_reset(username, "AAAA-AAAA")) }

    expect post_reset("Ben1", bens).status() == 200
    replies = List.filled_by(20, _ => post_reset(username, "AAAA-AAAA"))
    expect is_refusal(replies[0]) and replies[19].contains("too many wrong codes")
    expect post_reset("Ann1", anns).contains("too many wrong codes")
    expect post_sign_up(room.code, "Di", "Di1").contains("too many wrong codes")
    wait(1m)
    expect post_reset("Ann1", anns).status() == 200
  })
}

test "a code itself is never saved or logged" {
  play(() => {
    (room, since) = (new_oak().room, checkpoint())
    code = code_for(room, "Ann")
    expect post_reset("Ann1", code).status() == 200
    for text in [codes.key(code), code] {
      expect scenarios.count_writes_containing(text) == 0 and since.places_reached(text).is_empty()
    }
  })
}

test "a teacher shows a code, and the pupil chooses a password with it on anyone's tablet"
    with test_tabs {
  (owner, is_reply_lost) = (each("nobody", "Ann", "Ben"), each(false, true))
  play(() => {
    oak = new_oak()
    tab = oak.room.teacher.open_tab("/classes/{oak.room.id}/pupils")
    tab.click("Options for Ann")
    if is_reply_lost { tab.set_network(:lost_reply(1)) }
    tab.click("Make a reset code")
    wait(10s)
    expect tab.has_text(css("dialog"), "with their username, Ann1.")
    code = copy tab.texts(css("dialog .class-code"))[0]
    tab.click("Done")
    expect not tab.screen().contains(code)

    tablet = if oak.pupils.get(owner) is some(child) {
      child.open_tab("/forgot-password")
    } else {
      open_tab("/forgot-password", browser: "tablet")
    }

    tablet.type("Username", "ann1 ")
    tablet.type("Reset code", oak.room.code)
    tablet.type("New password", "green-frog-hat")
    tablet.click("Set password")
    expect tablet.is_visible("That username and code don't work. Check them with your teacher.")

    tablet.type("Reset code", code.lower_ascii().replace("-", " "))
    if is_reply_lost { tablet.set_network(:lost_reply(1)) }
    tablet.click("Set password")
    wait(10s)

    if owner == "Ann" and is_reply_lost {
      // The page tried again with the session that the first try had ended.
      expect tablet.is_visible("Your session has ended.")
      sign_in_by_form(tablet, "ann1", "green-frog-hat")
      tablet.click("Back")
    } else {
      tablet.click("Sign in with it")
      sign_in_by_form(tablet, "ann1", "green-frog-hat")
    }

    expect tablet.address() == "/play" and tablet.has_text(css(".me"), "Ann")
  })
}

test "a code that was typed isn't left on the tablet for the next pupil" with test_tabs {
  play(() => {
    tablet = open_tab("/forgot-password")
    tablet.type("Reset code", "K7QM-2X9D")
    wait(5s)
    tablet.reload()
    expect tablet.value("Reset code") == ""
  })
}

test "a pupil who asks for a link is sent to their teacher" {
  play(() => {
    expect anonymous().send(Server.reset.send_link("Ann1")) fails e
      and e.message == "Pupils, ask your teacher for a reset code."
  })
}
