// These tests find each export by themselves, so they cover the ones that are added later too.
import calls { Edit, Seen }
import server/access_test { Customer }
import server/scenarios { anonymous }
import server/two_worlds
import ../share/messages { SetContent }
import ./checks
import ./helpers/accounts { invited, signed_in, teacher_id }
import ./helpers/sample_sets { cat_set }
import ./helpers/school { id_in, new_room, post_sign_up }
import ./helpers/turns { drawn }
import ./main { play }
import ./reset

with scenarios

test "each route keeps one teacher's classes apart from another's" {
  set_time_limit(5m)
  access_test.run(play, set_up_school, [
    :shared("/_calls/reset/*"),
    :shared_input("/_calls/joining/*", "code"),  // A class's code works for whoever has it.

    // A name can be any text, even one that's someone else's id.
    :shared_input("/_calls/account/rename /_calls/classes/rename /_calls/pupils/rename", "now"),
  ])
}

// What a pupil may use comes after `except`, so a route that's added later is refused too.
const not_for_pupils = """
  /_calls/* except /_calls/account/* /_calls/joining/* /_calls/reset/* /_calls/session
  /_calls/sign_out /_calls/playing/* /_calls/reports/own /_calls/reports/own_latest
  /_calls/checks/draw /_calls/checks/answer
  """

fn titled(title: Str) -> SetContent { SetContent { ..cat_set(), title } }

// This is called for each of two teachers, on one server.
fn set_up_school(name: Str) -> Customer {
  (room, admin) = (new_room(name), signed_in("admin"))
  (pupil, spare) = (room.pupil("pupil-{name}"), room.pupil("spare-{name}"))
  set_id = room.teacher.send(Server.sets.add(titled("{name}'s set")))

  spare_id = room.teacher.send(Server.sets.add(cat_set()))
  _ = room.teacher.send(Server.sets.update(spare_id, Edit.of(cat_set(), titled("{name}'s spare"))))
  unwanted = room.teacher.send(Server.sets.one(room.teacher.send(Server.sets.add(cat_set()))))

  mover = room.pupil("mover-{name}")
  room.teacher.send(Server.pupils.remove(id_in(room, "mover-{name}")))
  mover.send(Server.joining.join(room.code))

  (signed_out, leaver) = (invited("old-{name}"), new_room("left-{name}").teacher)
  expect signed_out.post("/_calls/sign_out", "").status() == 204
  disabling = Server.people.set_disabled(teacher_id(admin, "left-{name}"), true)

  pupil_id = id_in(room, "pupil-{name}")
  groups = room.teacher.send(Server.rounds.plan(room.id)).suggested
  room.teacher.send(Server.rounds.start(room.id, 1, set_id, groups))
  (turn_id, signed) = drawn(mover)
  pupil.send(Server.playing.answer(turn_id, signed))
  room.teacher.send(Server.rounds.end(room.id, 1, none))
  room.teacher.send(Server.sets.delete(Seen.of(unwanted)))

  check_id = room.teacher.send(Server.checks.start(room.id, pupil_id, :signer, set_id))
  pupil.send(Server.checks.draw(check_id, 1))
  room.teacher.send(Server.checks.answer(check_id, 1, 1))
  room.teacher.send(Server.checks.end(check_id))
  other_id = room.teacher.send(Server.checks.start(room.id, pupil_id, :watcher, set_id))
  room.teacher.send(Server.checks.end(other_id))

  Customer {
    people: [copy room.teacher, copy pupil, mover],
    staff: [copy admin],
    staff_only: ["/_calls/people/*", "/_calls/classless/*"],
    refused: [(signed_out, "/_calls/account/me"), (spare, not_for_pupils)],
    leavers: [(leaver, admin.new_call(disabling))],
  }
}

test "only an admin can tell what a teacher's email address is" {
  set_time_limit(5m)
  two_worlds.run(play, worlds => {
    (admin, bo) = (signed_in("admin"), invited("bo"))
    _ = worlds.secretly_either(
      owner: admin,
      outsiders: [bo, anonymous()],
      () => admin.post_call(Server.people.invite("Ann", "ann@example.com")),
      () => admin.post_call(Server.people.invite("Ann", "amy@example.com")),
    )

    // `two_worlds` can't make this call up.
    _ = bo.post_call(Server.checks.start("ann@example.com", "ann@example.com", :signer, ""))
  })
}

// Only someone who has a class's code is told that a username is taken.
test "a visitor can't tell what a pupil's username is, whatever password they try" {
  set_time_limit(5m)
  password = each("a-password", "short", "password")
  two_worlds.run(
    play,
    worlds => {
      (room, visitor) = (new_room(), anonymous())
      _ = worlds.secretly_either(
        owner: copy room.teacher,
        outsiders: [copy visitor],
        () => post_sign_up(room.code, "Ann", "annie"),
        () => post_sign_up(room.code, "Ann", "nancy"),
      )

      room.teacher.send(Server.classes.set_open(room.id, false))
      for code in [copy room.code, "", "AAAA-AAAA"] {
        _ = visitor.post_call(Server.joining.sign_up(code, "Bo", "annie", password))
        _ = visitor.post_call(Server.reset.use_code("annie", code, password))
      }

      _ = visitor.post_call(Server.account.sign_in("annie", "not-{password}"))
    },
    except: ["POST /_calls/account/sign_in"],  // It would use the pupil's own password.
  )
}
