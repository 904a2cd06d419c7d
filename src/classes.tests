import test_tabs { css }
import server/scenarios
import ./account
import ./helpers/accounts { invited }
import ./helpers/school { new_lesson, pupil }
import ./helpers/turns { drawn, play_turn }
import ./joining
import ./main { play }
import ./playing
import ./reports

with scenarios

test "a teacher's classes are listed, and another teacher's aren't" with test_tabs {
  play(() => {
    _ = invited("bo").send(Server.classes.add("Year 2"))
    tab = invited("ann").open_tab("/")
    expect tab.is_visible("Add your first class to begin.")
    for name in ["Year 5", "Lunch club"] {
      tab.type("New class", name)
      tab.click("Add class")
      expect tab.texts(css("h1")) == [name]
      tab.click("Classes")
    }

    expect tab.texts(css(".tiles h2")) == ["Year 5", "Lunch club"]
  })
}

test "a teacher renames their class, and themselves" with test_tabs {
  play(() => {
    ann = invited("ann")
    tab = ann.open_tab("/classes/{ann.send(Server.classes.add("Yaer 5"))}/pupils")
    tab.type("Class name", "Year 5")
    tab.click("Rename class")
    expect tab.texts(css("h1")) == ["Year 5"]
    tab.click("Your account")
    tab.type("Your name", "Ms Lee")
    tab.click("Change name")
    expect ann.send(Server.account.me()).name == "Ms Lee"
  })
}

test "deleting a class in the middle of a round frees its pupils, and leaves other classes"
    with test_tabs {
  play(() => {
    (lesson, other) = (new_lesson(["Ann", "Bo"]), new_lesson(["Cy", "Di"], "tom"))
    lesson.start(["Ann Bo"])
    other.start(["Cy Di"])
    play_turn(lesson, "Ann", "Bo")
    play_turn(other, "Cy", "Di")
    (turn_id, signed) = drawn(pupil(lesson, "Bo"))

    tab = lesson.room.teacher.open_tab("/classes/{lesson.room.id}/pupils")
    tab.click("Delete class")
    tab.click("Delete")
    expect tab.is_visible("Add your first class to begin.")

    ann = pupil(lesson, "Ann")
    expect ann.send(Server.playing.answer(turn_id, signed)) fails e
      and e.message == "You aren't in a class."
    ann.send(Server.joining.join(other.room.code))
    expect pupil(other, "Cy").send(Server.reports.own()).signing.score.landed == 1
  })
}
