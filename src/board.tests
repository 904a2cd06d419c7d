import test_tabs { BrowserTab, css }
import server/scenarios { becomes_true, wait }
import ./helpers/school { id_in, new_lesson, new_room, pupil }
import ./helpers/screens { open_lesson }
import ./helpers/turns { drawn, play_group, play_turn }
import ./main { play }
import ./pupils
import ./sets

with scenarios, test_tabs

fn turn_lines(tab: BrowserTab) -> List<Text> { tab.texts(css(".turn-line")) }

test "a teacher marks a pupil away, swaps two, picks a set and starts the round" {
  play(() => {
    lesson = new_lesson(["Ann", "Bo", "Cy", "Di", "Ed", "Flo"])
    lesson.room.teacher.send(Server.sets.add_ready_made())
    tab = open_lesson(lesson)
    tab.click("Cy")
    expect tab.texts(css(".pair .name")) == ["Ann", "Bo", "Di", "Ed", "Flo"]
    tab.click("Swap Bo")
    tab.click("Swap Flo")
    tab.type("Message set", "Two cars")
    tab.click("Start round")
    expect tab.texts(css(".board hgroup")) == ["Round 1 Two cars · 0 of 5 turns answered"]
    expect turn_lines(tab) == [
      "Ann Flo Getting ready", "Flo Ann Next",
      "Di Ed Getting ready", "Ed Bo Next", "Bo Di Next",
    ]
  })
}

test "the planner shows who will sign to whom in a three, and the round is dealt that way" {
  play(() => {
    tab = open_lesson(new_lesson(["Ann", "Bo", "Cy", "Di", "Ed"]))
    expect tab.texts(css(".ring li")) == ["Cy signs to Di", "Di signs to Ed", "Ed signs to Cy"]
    tab.click("Swap Di")
    tab.click("Swap Ed")
    expect tab.texts(css(".ring li")) == ["Cy signs to Ed", "Ed signs to Di", "Di signs to Cy"]
    tab.click("Start round")
    expect turn_lines(tab)[2..] == ["Cy Ed Getting ready", "Ed Di Next", "Di Cy Next"]
  })
}

test "a teacher ends the round for one pair, and then for everyone" {
  play(() => {
    lesson = new_lesson(["Ann", "Bo", "Cy", "Di"])
    lesson.start(["Ann Bo", "Cy Di"])
    tab = open_lesson(lesson)
    tab.click("End for Cy and Di")
    tab.click("End")
    expect turn_lines(tab)
      == ["Ann Bo Getting ready", "Bo Ann Next", "Cy Di Not played", "Di Cy Not played"]
    expect not tab.is_visible("Start round")

    wait(1s)
    tab.click("End round")
    tab.click("End")
    expect tab.is_visible("Pairs for round 2") and tab.is_visible("How round 1 went")
  })
}

test "removing a pupil calls off their turns, and the other two play on" {
  play(() => {
    lesson = new_lesson(["Ann", "Bo", "Cy"])
    lesson.start(["Ann Bo Cy"])
    tab = open_lesson(lesson)
    lesson.room.teacher.send(Server.pupils.remove(id_in(lesson.room, "Ann")))
    expected: List<Text> = ["Ann Bo Not played", "Bo Cy Getting ready", "Cy Ann Not played"]
    expect becomes_true(5s, () => turn_lines(tab) == expected)
  })
}

test "a lesson says what it still needs" {
  play(() => {
    room = new_room()
    tab = room.teacher.open_tab("/classes/{room.id}/lesson")
    expect tab.is_visible("Show the class code")
    _ = (room.pupil("Ann"), room.pupil("Bo"))
    expect becomes_true(5s, () => tab.is_visible("Add a set"))
    room.teacher.send(Server.sets.add_ready_made())
    wait(2s)
    tab.click("Bo")
    expect tab.is_disabled("Start round")
  })
}

test "the board follows the pupils, can hide their results, and then offers new partners" {
  play(() => {
    lesson = new_lesson(["Ann", "Bo", "Cy", "Di"])
    lesson.start(["Ann Bo", "Cy Di"])
    tab = open_lesson(lesson)
    play_turn(lesson, "Ann", "Bo")
    play_turn(lesson, "Bo", "Ann", lands: false)
    _ = drawn(pupil(lesson, "Cy"))
    wait(2s)
    expect turn_lines(tab) == ["Ann Bo Landed", "Bo Ann Mixed up", "Cy Di Signing", "Di Cy Next"]
    expect tab.is_visible("Cats · 2 of 4 turns answered")
    tab.click("Hide results")
    expect turn_lines(tab) == ["Ann Bo Answered", "Bo Ann Answered", "Cy Di Signing", "Di Cy Next"]

    play_group(lesson, "Cy Di")
    wait(2s)
    expect tab.is_visible("Pairs for round 2") and tab.count(css(".pair .badge")) == 0

    // The teacher puts Ann back with Bo.
    names = tab.texts(css(".pair .name"))
    anns_partner = names[(names.find("Ann") else never) ^ 1]
    tab.click("Swap {anns_partner}")
    tab.click("Swap Bo")
    expect tab.texts(css(".pair .badge")) == ["Same as last round", "Same as last round"]
    tab.click("Start round")
    expect tab.screen().contains("Some pupils have the same partner as last round.")
  })
}

test "the next round offers the latest round's set, even if nobody played it" {
  play(() => {
    var lesson = new_lesson(["Ann", "Bo"])
    lesson.room.teacher.send(Server.sets.add_ready_made())
    lesson.set_id = lesson.room.teacher.send(Server.sets.list())[2].id
    lesson.start(["Ann Bo"])
    lesson.end_round()
    expect open_lesson(lesson).value("Message set") == lesson.set_id
  })
}

test "results that were hidden stay off the wall after a reload" {
  play(() => {
    lesson = new_lesson(["Ann", "Bo"])
    lesson.start(["Ann Bo"])
    tab = open_lesson(lesson)
    tab.click("Hide results")
    play_turn(lesson, "Ann", "Bo", lands: false)
    tab.reload()
    expect turn_lines(tab) == ["Ann Bo Answered", "Bo Ann Getting ready"]
  })
}

test "Hide results stays as the teacher left it, however they come back to the board" {
  (presses, way) = (each(1, 2), each("reload", "link", "second tab", "next day"))
  play(() => {
    lesson = new_lesson(["Ann", "Bo"])
    lesson.start(["Ann Bo"])
    play_turn(lesson, "Ann", "Bo", lands: false)
    var tab = open_lesson(lesson)
    for _ in 0..presses {
      tab.click("Hide results")
      wait(1s)
    }

    match way {
      "reload" => tab.reload()
      "link" => for link in ["Pupils", "Lesson"] { tab.click(link) }
      "second tab" => tab = open_lesson(lesson)
      else => {
        tab.close()
        wait(24h)
        tab = open_lesson(lesson)
      }
    }

    expect turn_lines(tab)[0] == if presses == 1 { "Ann Bo Answered" } else { "Ann Bo Mixed up" }
  })
}
