// These play checks through the page, in a tab for the pupil and another for the teacher.
import test_tabs { BrowserTab, css }
import server/scenarios { kill, start, wait }
import ./helpers/check_turns { start_check, started }
import ./helpers/sample_sets { other_words }
import ./helpers/school { add_room, new_lesson, new_oak, pupil }
import ./helpers/screens {
  click_all, heading, open_lesson, open_results, reveal_message, send_answer,
}
import ./helpers/turns { play_turn }
import ./main { play }

with scenarios, test_tabs

fn turn_count(tab: BrowserTab) -> Text { tab.texts(css(".turn-count")).join(" ") }

test "a pupil signs five turns to their teacher, and both go on after a restart" {
  play(() => {
    oak = new_lesson(["Ann"])
    (ann, tess) = (pupil(oak, "Ann").open_tab("/"), oak.room.teacher.open_tab("/"))
    start_check(oak, "Ann", :signer)
    wait(2s)
    tess.click("Back to your check with Ann")
    expect tess.is_visible("Check of Ann's signing") and tess.count(css("a.banner")) == 0
    for number in 1..=5 {
      expect (heading(ann), heading(tess)) == ("Sign to tess", "Watch Ann")
      for tab in [ann, tess] { expect turn_count(tab) == "Turn {number} of 5" }
      expect tess.is_disabled("cat on box")
      words = reveal_message(ann)
      send_answer(tess, if number == 2 { other_words(words) } else { words })
      if number == 2 {
        kill()
        start([])
        for tab in [ann, tess] { tab.reload() }
        expect tess.texts(css(".outcome figure"))
          == ["Ann signed {words}", "You picked {other_words(words)}"]
        expect (heading(ann), heading(tess)) == ("A mix-up", "A mix-up")
      } else {
        expect (heading(ann), heading(tess)) == ("Your signing landed!", "You understood Ann!")
      }

      for tab in [ann, tess] {
        expect turn_count(tab) == "Turn {number} of 5"
        tab.click("Next")
      }
    }

    expect (heading(ann), heading(tess)) == ("Wait for your teacher", "Clear, 4 of 5")
    expect turn_count(ann) == "" and not tess.is_visible("End check")
    tess.click("Classes")
    expect tess.count(css("a.banner")) == 0
  })
}

test "the teacher's message shows only on her check screen, once she asks for it" {
  play(() => {
    oak = new_lesson(["Ann", "Ben"])
    (id, teacher) = (start_check(oak, "Ann", :watcher), oak.room.teacher)
    (ann, phone) = (pupil(oak, "Ann").open_tab("/"), teacher.open_tab("/checks/{id}"))
    wall = teacher.open_tab("/classes/{oak.room.id}/lesson")
    wait(2s)
    on_the_wall = wall.screen()
    for _ in 0..4 {
      expect heading(phone) == "Sign to Ann" and phone.count(css(".message")) == 0
      words = reveal_message(phone)
      expect wall.screen() == on_the_wall
      send_answer(ann, words)
      expect (heading(ann), wall.screen()) == ("You understood tess!", on_the_wall)
      for tab in [ann, phone] { tab.click("Next") }
    }

    _ = reveal_message(phone)
    phone.reload()
    phone.click("Next")
    expect phone.count(css(".message")) == 0
  })
}

test "a teacher ends a check early, and the pupil isn't shown an older turn" {
  play(() => {
    oak = new_lesson(["Ann", "Ben"])
    oak.start(["Ann Ben"])
    play_turn(oak, "Ann", "Ben")
    oak.end_round()
    check = started(oak, "Ben", :watcher)
    check.play_turns("--")
    (ben, tess) = (check.watcher.open_tab("/"), check.signer.open_tab("/checks/{check.id}"))
    tess.click("End check")
    tess.click("Keep playing")
    wait(2s)
    expect heading(ben) == "A mix-up"
    tess.click("End check")
    tess.click("End")
    wait(2s)
    expect (heading(ben), heading(tess)) == ("Wait for your teacher", "This check ended early")
  })
}

test "a check's last turn is shown though a round began meanwhile, until the pupil's next turn" {
  play(() => {
    oak = new_lesson(["Ann", "Ben", "Cy"])
    (check, ann) = (started(oak, "Ann", :signer), pupil(oak, "Ann").open_tab("/"))
    oak.start(["Ben Cy"])
    check.play_turns("++++-")
    wait(2s)
    expect (heading(ann), turn_count(ann)) == ("A mix-up", "Turn 5 of 5")
    oak.end_round()
    oak.start(["Ann Ben"])
    wait(2s)
    expect (heading(ann), turn_count(ann)) == ("Sign to Ben", "")
  })
}

test "a check goes on after its pupil is marked away, and she stays away until she's ticked" {
  play(() => {
    oak = new_oak()
    (check, tab) = (started(oak, "Ann", :signer), open_lesson(oak))
    check.play_turns("++")
    tab.click("Ann With the teacher")
    wait(2s)
    expect oak.plan().pupils.filter(it => it.is_away).map(it => Text(it.name)) == ["Ann"]
    check.play_turns("+++", first: 3)
    expect open_results(oak).texts(css(".score.signing"))[0] == "No turns yet Clear, 5 of 5"

    wait(2s)
    expect tab.texts(css(".pair .name")).sorted() == ["Ben", "Cy", "Dev"]
    tab.click("Ann")
    expect tab.texts(css(".pair .name")).sorted() == ["Ann", "Ben", "Cy", "Dev"]
  })
}

test "a teacher has a check open in each of two classes, and a link back to each" {
  play(() => {
    oak = new_oak()
    ash = add_room(oak.room.teacher, "Ash").lesson(["Eve"])
    for (lesson, name) in [(oak, "Ann"), (ash, "Eve")] { start_check(lesson, name, :signer) }
    (to_ann, to_eve) = ("Back to your check with Ann", "Back to your check with Eve")
    tab = oak.room.teacher.open_tab("/classes")
    expect tab.texts(css("a.banner")) == [to_ann, to_eve]
    tab.click(to_ann)
    expect tab.is_visible("Check of Ann's signing") and tab.texts(css("a.banner")) == [to_eve]
    click_all(tab, ["End check", "End", "Classes"])
    expect tab.texts(css("a.banner")) == [to_eve]
  })
}
