import calls { Edit, Seen }
import tasks
import test_tabs { css }
import server/scenarios
import ../share/messages
import ./helpers/sample_sets { cat_set }
import ./helpers/school { id_in, new_lesson }
import ./main { play }

with scenarios

test "a round is refused if it has nobody, someone twice, someone who is away or an outsider" {
  play(() => {
    (lesson, other) = (new_lesson(["Ann", "Bo", "Cy"]), new_lesson(["Di", "Ed"], "tom"))
    tess = lesson.room.teacher
    expect lesson.start([]) fails e and e.message == "A round needs at least two pupils."
    for groups in [["Ann Ann", "Bo Cy"], ["Ann Bo", "Cy Ann"]] {
      expect lesson.start(groups) fails e and e.message == "Ann can only be in one place at a time."
    }

    tess.send(Server.pupils.set_away(id_in(lesson.room, "Cy"), true))
    expect lesson.start(["Ann Cy"]) fails e and e.message == "Cy is marked as away."
    expect tess.send(
      Server.rounds.start(lesson.room.id, 1, lesson.set_id, other.plan().suggested)
    ) fails e and e.message == "One of those pupils isn't in this class."
    expect tess.send(
      Server.rounds.start(lesson.room.id, 1, other.set_id, lesson.plan().suggested)
    ) fails e and e.message == "You have no such set."
    expect lesson.plan().round == 1
  })
}

test "one round runs at a time, and an old screen can neither start nor end another" {
  play(() => {
    lesson = new_lesson(["Ann", "Bo"])
    (tess, first) = (lesson.room.teacher, lesson.starting(["Ann Bo"]))
    replies = tasks.map_index(3, _ => tess.post_call(first))
    expect replies.count(reply => reply.status() == 200) == 1

    lesson.end_round()
    expect tess.send(first) fails e and e.message.contains("Another round has been started")
    lesson.start(["Ann Bo"])
    tess.send(Server.rounds.end(lesson.room.id, 1, none))
    expect lesson.start(["Ann Bo"]) fails e and e.message.contains("still playing")
  })
}

test "a round that's ended before anyone plays can be started again with the same pairs" {
  play(() => {
    lesson = new_lesson(["Ann", "Bo", "Cy", "Di"])
    lesson.start(["Ann Bo", "Cy Di"])
    lesson.end_round()
    lesson.start(["Ann Bo", "Cy Di"])
  })
}

test "a set can't be changed or deleted once it has been played" {
  play(() => {
    lesson = new_lesson(["Ann", "Bo"])
    tess = lesson.room.teacher
    lesson.start(["Ann Bo"])
    change = Edit.of(cat_set(), messages.SetContent { ..cat_set(), title: "Dogs" })
    expect tess.send(Server.sets.update(lesson.set_id, change)) fails e
      and e.message.contains("has been played")
    seen = Seen.of(tess.send(Server.sets.one(lesson.set_id)))
    expect tess.send(Server.sets.delete(seen)) fails e and e.message.contains("has been played")
  })
}

test "a set that has been played is changed as a copy, and can be archived" with test_tabs {
  play(() => {
    lesson = new_lesson(["Ann", "Bo"])
    lesson.start(["Ann Bo"])
    lesson.end_round()
    tab = lesson.room.teacher.open_tab("/sets/{lesson.set_id}")
    expect not tab.is_visible("Save set") and not tab.is_visible("Delete")
    tab.click("Archive")
    expect lesson.start(["Ann Bo"]) fails e and e.message.contains("has been archived")

    tab.click("Make a copy")
    tab.type("Message 1", "cat near box")
    tab.click("Save set")
    expect tab.texts(css(".tile h2")) == ["Cats (copy)"]
    tab.visit("/classes/{lesson.room.id}/lesson")
    expect tab.texts(css("option")) == ["Cats (copy)"]

    tab.visit("/sets/{lesson.set_id}")
    expect tab.is_visible("cat on box")
    tab.click("Bring back")
    lesson.start(["Ann Bo"])
  })
}
