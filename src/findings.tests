// What checks show on Results and in reports.
import test_tabs { BrowserTab, css }
import server/scenarios { wait }
import ./checks { new_elm, new_oak, started }
import ./main { play }
import ./playing { play_turn, pupil }
import ./pupils { id_in }
import ./rounds { Lesson }
import ./class_results
import ./reports
import ./sets

with scenarios, test_tabs

// Each pair is written as "Ann Ben". Every turn lands, except those that are signed by `missers`.
fn play_round(lesson: Lesson, pairs: [Str], missers: [Str] = []) {
  lesson.start(pairs)
  for pair in pairs {
    [first, second] = pair.words().list() else panic("not a pair")
    play_turn(lesson, first, second, lands: not missers.has(first))
    play_turn(lesson, second, first, lands: not missers.has(second))
  }
}

// This flags Ann's and Dev's signing, and Ben's and Cy's watching, each with 0 of 2.
fn after_opening() -> Lesson {
  oak = new_oak()
  play_round(oak, ["Ann Ben", "Cy Dev"], missers: ["Ann", "Dev"])
  play_round(oak, ["Ann Cy", "Ben Dev"], missers: ["Ann", "Dev"])
  expect flags(oak) == four_flags
  oak
}

const four_flags: List<Text> = ["Ann signing", "Ben watching", "Cy watching", "Dev signing"]

fn flags(lesson: Lesson) -> List<Text> {
  var found = List<Text>()
  for row in lesson.room.teacher.send(Server.class_results.by_pupil(lesson.room.id)) {
    for (word, score, shown) in [
      ("signing", row.signing, row.signing_findings),
      ("watching", row.watching, row.watching_findings),
    ] {
      if score.is_flagged {
        found.push("{row.name} {word}{if shown.is_confirmed { " confirmed" } else { "" }}")
      }
    }
  }

  found
}

fn open_results(lesson: Lesson) -> BrowserTab {
  lesson.room.teacher.open_tab("/classes/{lesson.room.id}/results")
}

fn open_report(lesson: Lesson, name: Str) -> BrowserTab {
  lesson.room.teacher.open_tab("/classes/{lesson.room.id}/results/{id_in(lesson.room, name)}")
}

test "a teacher starts a check from a flag, or from any pupil's report" {
  play(() => {
    oak = after_opening()
    oak.room.teacher.send(Server.sets.add_ready_made())
    tab = open_results(oak)
    tab.click("Check Ben's watching")
    tab.type("Message set", "Two cars")
    tab.click("Start check")
    expect tab.is_visible("Check of Ben's watching") and tab.is_visible("Sign to Ben")
    expect oak.room.teacher.send(Server.sets.list())
        .filter(it => it.is_played)
        .map(it => it.content.title)
      == ["Cats", "Two cars"]

    report = open_report(oak, "Cy")
    report.click("Check Cy's signing")
    report.click("Start check")
    expect report.screen().contains("Finish or end your check with Ben first.")
    tab.click("End check")
    tab.click("End")
    wait(2s)
    report.type("Cy's role", "Watching")
    report.click("Start check")
    expect report.is_visible("Check of Cy's watching")
  })
}

test "a check needs a set that isn't archived" {
  play(() => {
    elm = new_elm()
    elm.room.teacher.send(Server.sets.set_archived(elm.set_id, true))
    tab = open_report(elm, "Eve")
    tab.click("Check Eve's signing")
    expect tab.is_visible("Add a set") and tab.is_disabled("Start check")
  })
}

test "a shaky check in a role that isn't flagged flags nobody, and stays out of the totals" {
  play(() => {
    (oak, elm) = (after_opening(), new_elm())
    started(oak, "Ben", :signer).play_turns("-----")
    expect open_results(oak).texts(css(".score.signing"))
      == ["0 of 2 Flagged", "2 of 2 Shaky, 0 of 5", "2 of 2", "0 of 2 Flagged"]
    expect flags(oak) == four_flags

    started(elm, "Eve", :watcher).play_turns("-----")
    expect open_results(elm).texts(css(".score")) == ["No turns yet", "No turns yet Shaky, 0 of 5"]
    expect flags(elm).is_empty()
    expect elm.room.teacher.send(Server.sets.one(elm.set_id)).is_played
    expect elm.room.teacher.send(Server.class_results.by_message(elm.room.id, "")) is none
    expect pupil(elm, "Eve").send(Server.reports.own_latest()).is_empty()
  })
}

test "a report lists a pupil's checks, newest first, and they see them without the verdicts" {
  play(() => {
    elm = new_elm()
    started(elm, "Eve", :watcher).play_turns("+-+-+")
    wait(48h)
    started(elm, "Eve", :signer).play_turns("++++-")
    (omar, eve) = (open_report(elm, "Eve"), pupil(elm, "Eve").open_tab("/results"))
    expect omar.texts(css(".listed-check header"))
      == ["Signing Mar 3, 2027 · Cats Clear, 4 of 5", "Watching Mar 1, 2027 · Cats Shaky, 3 of 5"]
    expect eve.texts(css(".listed-check header"))
      == ["Signing Mar 3, 2027 · Cats 4 of 5", "Watching Mar 1, 2027 · Cats 3 of 5"]
    expect eve.texts(css(".listed-check.watching li")) == [
      "Turn 1: landed omar signed cat on box You picked cat on box",
      "Turn 2: mixed up omar signed cat in box You picked cat under box",
      "Turn 3: landed omar signed cat under box You picked cat under box",
      "Turn 4: mixed up omar signed cat behind box You picked cat on box",
      "Turn 5: landed omar signed cat on box You picked cat on box",
    ]
    expect omar.texts(css(".listed-check.signing li"))[4]
      == "Turn 5: mixed up Eve signed cat on box You picked cat in box"
    for word in ["clear", "shaky"] { expect not eve.screen().lower_ascii().contains(word) }
  })
}

test "a check that ends early counts for nothing, and isn't listed" {
  play(() => {
    oak = after_opening()
    check = started(oak, "Ben", :watcher)
    check.play_turns("----")
    check.post_draw(5, 1)
    expect flags(oak) == four_flags
    oak.room.teacher.send(Server.checks.end(check.id))
    expect check.watcher.send(Server.checks.answer(check.id, 5, 2)) fails e
      and e.message == "This check has ended."
    expect check.watcher.send(Server.reports.own()).checks.is_empty()
    expect open_report(oak, "Ben").count(css(".listed-check, .check-result")) == 0
    expect flags(oak) == four_flags
  })
}

test "a flag reads Confirmed for the teacher, while the latest check in that role is shaky" {
  play(() => {
    oak = after_opening()
    check = started(oak, "Ben", :watcher)
    check.play_turns("+-+-+")

    // An End that comes too late changes nothing.
    oak.room.teacher.send(Server.checks.end(check.id))
    tab = open_results(oak)
    expect tab.texts(css(".score.watching"))
      == ["2 of 2", "0 of 2 Confirmed Shaky, 3 of 5", "0 of 2 Flagged", "2 of 2"]
    expect tab.texts(css(".flagged.watching li")) == [
      "Ben misread 2 different partners Confirmed Check",
      "Cy misread 2 different partners Check",
    ]
    expect open_report(oak, "Ben").texts(css(".alert"))
      == ["Confirmed. Mix-ups with 2 different partners lately."]
    expect check.watcher.open_tab("/results").texts(css(".alert"))
      == ["Mix-ups with 2 different partners lately. Ask your teacher to practice with you."]
  })
}
