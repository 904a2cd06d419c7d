import test_tabs
import server/scenarios { TestClient, anonymous, checkpoint, wait }
import ./account
import ./helpers/accounts { invited, mailed_code, signed_in, teacher_id }
import ./main { play }
import ./reset

test "an admin invites a teacher, promotes, demotes and disables them" with scenarios, test_tabs {
  play(() => {
    (office, since) = (signed_in("admin").open_tab("/"), checkpoint())
    office.click("Teachers")
    office.type("Their name", "ann")
    office.type("Their email", "ann@example.com")
    office.click("Invite")
    anonymous().send(Server.reset.set_password(mailed_code("ann", since), "a-password"))

    ann = signed_in("ann")
    expect ann.send(Server.account.me()).role is :teacher
    office.click("Make ann@example.com admin")
    expect ann.send(Server.people.list()).size == 2
    office.click("Make ann@example.com teacher")
    expect ann.send(Server.people.list()) fails e and e.kind is :forbidden
    office.click("Disable ann@example.com")
    expect ann.send(Server.people.list()) fails e and e.kind is :signed_out
  })
}

test "a teacher's login has to be an email address, so it never takes a pupil's" with scenarios {
  play(() => {
    expect signed_in("admin").send(Server.people.invite("Ann", "annie")) fails e
      and e.message == "Enter an email address."
  })
}

test "a teacher can't invite anyone, or change their equals or an admin" with scenarios {
  play(() => {
    (ann, _) = (invited("ann"), invited("bo"))
    expect ann.send(Server.people.invite("cy", "cy@example.com")) fails e and e.kind is :forbidden
    for person in signed_in("admin").send(Server.people.list()) {
      expect ann.send(Server.people.set_admin(person.id, true)) fails e and e.kind is :forbidden
      expect ann.send(Server.people.set_disabled(person.id, true)) fails e and e.kind is :forbidden
    }
  })
}

test "an admin can disable another, even the first, but not themselves" with scenarios {
  play(() => {
    (ann, first) = (invited("ann"), signed_in("admin"))
    ann_id = teacher_id(first, "ann")
    first.send(Server.people.set_admin(ann_id, true))
    ann.send(Server.people.set_disabled(teacher_id(ann, "admin"), true))
    expect first.send(Server.people.list()) fails e and e.kind is :signed_out
    expect ann.send(Server.people.set_disabled(ann_id, true)) fails e and e.kind is :forbidden
  })
}

test "an admin can correct or withdraw an invitation, but only until it's accepted" with scenarios {
  play(() => {
    (admin, ann) = (signed_in("admin"), invited("ann"))
    admin.send(Server.people.invite("Ob", "bo@example.com"))
    admin.send(Server.people.invite("Bo", "bo@example.com"))
    expect admin.send(Server.people.list()).map(it => it.name).sorted() == ["Admin", "Bo", "ann"]
    admin.send(Server.people.withdraw(teacher_id(admin, "bo")))
    expect admin.send(Server.people.list()).size == 2

    expect admin.send(Server.people.invite("Nan", "ann@example.com")) fails e and e.kind is :invalid
    expect admin.send(Server.people.withdraw(teacher_id(admin, "ann"))) fails e
      and e.kind is :invalid
    expect ann.send(Server.account.me()).name == "ann"
  })
}

fn listed(admin: TestClient, name: Str) -> Person? {
  admin.send(Server.people.list()).first_where(it => it.email == "{name}@example.com")
}

test "an invited admin is still one after a second invitation" with scenarios {
  play(() => {
    admin = signed_in("admin")
    admin.send(Server.people.invite("Ivy", "ivy@example.com"))
    expect listed(admin, "ivy") is some(ivy) and ivy.is_invited and not ivy.is_admin
    admin.send(Server.people.set_admin(teacher_id(admin, "ivy"), true))
    wait(1m)

    since = checkpoint()
    admin.send(Server.people.invite("Ivy", "ivy@example.com"))
    expect listed(admin, "ivy") is some(again) and again.is_invited and again.is_admin
    anonymous().send(Server.reset.set_password(mailed_code("ivy", since), "a-password"))
    expect signed_in("ivy").send(Server.account.me()).role is :admin
  })
}

type AccountChange = invite | make_admin | make_teacher | disable | enable

test "a role is whatever an admin last chose, whatever else is done to the account" with scenarios {
  changes = List.filled_by(3, _ => each(AccountChange.all))
  has_accepted = each(false, true)
  play(() => {
    (admin, inviting) = (signed_in("admin"), Server.people.invite("ivy", "ivy@example.com"))
    if has_accepted { _ = invited("ivy") } else { admin.send(inviting) }

    id = teacher_id(admin, "ivy")
    var is_admin = false
    for change in changes {
      match change {
        :invite => _ = admin.post_call(inviting)
        :disable | :enable => admin.send(Server.people.set_disabled(id, change is :disable))
        :make_admin | :make_teacher => {
          is_admin = change is :make_admin
          admin.send(Server.people.set_admin(id, is_admin))
        }
      }

      expect listed(admin, "ivy")?.is_admin == is_admin
    }
  })
}
