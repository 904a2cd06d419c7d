// The form with which a teacher starts a check.
import test_tabs { BrowserTab }
import server/scenarios { wait }
import ./helpers/sample_results { after_opening }
import ./helpers/sample_sets { cat_set, numbered_set }
import ./helpers/school { Lesson, new_elm, new_room }
import ./helpers/screens { open_report, open_results }
import ./helpers/turns { play_round }
import ./main { play }
import ./sets

with scenarios, test_tabs

test "a teacher starts a check from a flag, or from any pupil's report" {
  play(() => {
    oak = after_opening()
    oak.room.teacher.send(Server.sets.add_ready_made())
    tab = open_results(oak)
    tab.click("Check Ben's watching")
    tab.type("Message set", "Two cars")
    tab.click("Start check")
    expect tab.is_visible("Check of Ben's watching") and tab.is_visible("Sign to Ben")
    expect oak.room.teacher.send(Server.sets.list())
        .filter(it => it.is_played)
        .map(it => it.content.title)
      == ["Cats", "Two cars"]

    report = open_report(oak, "Cy")
    report.click("Check Cy's signing")
    report.click("Start check")
    expect report.screen().contains("Finish or end your check with Ben first.")
    tab.click("End check")
    tab.click("End")
    wait(2s)
    report.type("Cy's role", "Watching")
    report.click("Start check")
    expect report.is_visible("Check of Cy's watching")
  })
}

// Tess's sets are listed as Animals, Cats and Weather, and the lesson plays Cats.
fn with_three_sets() -> Lesson {
  oak = new_room().lesson(["Ann", "Ben", "Cy"], numbered_set("Animals", 8)).with_set(cat_set())
  _ = oak.with_set(numbered_set("Weather", 5))
  oak
}

fn chosen_set(lesson: Lesson, tab: BrowserTab) -> Text? {
  listed = lesson.room.teacher.send(Server.sets.list())
  listed.first_where(set => set.id == tab.value("Message set"))?.content.title
}

// Opens the form, sees which set it has, and cancels it.
fn offered_set(lesson: Lesson, tab: BrowserTab, button: Str) -> Text? {
  tab.click(button)
  title = chosen_set(lesson, tab)
  tab.click("Cancel")
  title
}

fn locked_sets(lesson: Lesson) -> List<Text> {
  listed = lesson.room.teacher.send(Server.sets.list())
  listed.filter(set => set.is_played).map(set => Text(set.content.title))
}

fn end_check(tab: BrowserTab) {
  tab.click("End check")
  tab.click("End")
  tab.click("Go to Results")
}

test "a check's form opens with the latest round's set, or else the first in the list" {
  play(() => {
    oak = with_three_sets()
    report = open_report(oak, "Ann")
    expect offered_set(oak, report, "Check Ann's signing") == "Animals"

    play_round(oak, ["Ann Ben"], missers: ["Ann"])
    play_round(oak, ["Ann Cy"], missers: ["Ann"])
    expect offered_set(oak, report, "Check Ann's signing") == "Cats"
    tab = open_results(oak)
    expect offered_set(oak, tab, "Check Ann's signing") == "Cats"
    tab.click("Check Ann's signing")
    tab.click("Start check")
    expect tab.is_visible("cat on box") and locked_sets(oak) == ["Cats"]
    end_check(tab)

    tab.click("Ben")
    tab.click("Check Ben's signing")
    tab.type("Message set", "Weather")
    tab.click("Start check")
    expect tab.is_visible("Weather 5") and locked_sets(oak) == ["Cats", "Weather"]
    end_check(tab)
    expect offered_set(oak, tab, "Check Ann's signing") == "Cats"

    oak.room.teacher.send(Server.sets.set_archived(oak.set_id, true))
    expect offered_set(oak, tab, "Check Ann's signing") == "Animals"
  })
}

test "a check's form follows the class's latest round, played or not, until the teacher chooses" {
  play(() => {
    oak = with_three_sets()
    play_round(oak, ["Ann Ben"])
    tab = open_report(oak, "Ann")
    tab.click("Check Ann's signing")
    weather_id = oak.room.teacher.send(Server.sets.list())[2].id
    Lesson { ..oak, set_id: weather_id }.start(["Ann Cy"])
    oak.end_round()
    wait(2s)
    expect chosen_set(oak, tab) == "Weather"

    tab.type("Message set", "Animals")
    oak.start(["Ben Cy"])
    wait(2s)
    tab.click("Start check")
    expect tab.is_visible("Animals 8")
  })
}

test "a check can't be started before its form knows the latest round's set" {
  play(() => {
    oak = with_three_sets()
    play_round(oak, ["Ann Ben"])
    tab = open_report(oak, "Ann")
    tab.set_network(:late_request(5s), only: each("/_calls/rounds/plan", "/_calls/sets/list"))
    tab.click("Check Ann's signing")
    expect tab.is_disabled("Start check") and not tab.is_visible("Add a set")
    wait(6s)
    tab.click("Start check")
    expect tab.is_visible("cat on box") and locked_sets(oak) == ["Cats"]
  })
}

test "a check needs a set that isn't archived" {
  play(() => {
    elm = new_elm()
    elm.room.teacher.send(Server.sets.set_archived(elm.set_id, true))
    tab = open_report(elm, "Eve")
    tab.click("Check Eve's signing")
    expect tab.is_visible("Add a set") and tab.is_disabled("Start check")
  })
}
