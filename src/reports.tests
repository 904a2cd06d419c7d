import test_tabs { BrowserTab, css }
import server/scenarios { wait }
import ./helpers/sample_results { played_lesson }
import ./helpers/school { add_room, id_in, new_lesson, new_room, pupil }
import ./helpers/screens { open_report }
import ./helpers/turns { stage_turn }
import ./joining
import ./main { play }
import ./pupils

with scenarios

fn expect_anns_report(tab: BrowserTab) {
  expect tab.texts(css(".total")) == ["1 of 5 landed", "2 of 3 understood"]
  expect tab.attribute(css(".part.signing .meter > span"), "style")?.contains("20%") == true
  expect tab.attribute(css(".part.watching .recent"), "aria-label")
    == "Latest turns: mixed up, landed, landed"
  expect tab.count(css(".part.signing .recent .landed:nth-child(5)")) == 1
  expect tab.count(css(".part.signing .recent .landed")) == 1
  expect tab.texts(css(".signing .partners li")) == ["Bo 0 of 3", "Cy 1 of 2"]
  expect tab.texts(css(".watching .partners li")) == ["Bo 0 of 1", "Cy 2 of 2"]
  expect tab.texts(css(".signing .mix-ups li")) == [
    "cat on box taken for cat in box With 2 different partners 3 times Bo (2), Cy",
    "cat under box taken for cat behind box With 1 partner 1 time Bo",
  ]
  expect tab.texts(css(".watching .mix-ups li"))
    == ["cat on box taken for cat in box With 1 partner 1 time Bo"]
  expect tab.has_text(css(".signing .alert"), "Mix-ups with 2 different partners lately.")
  expect tab.count(css(".watching .alert")) == 0
}

test "a pupil sees their signing and their watching apart, and their teacher sees the same"
    with test_tabs {
  play(() => {
    lesson = played_lesson()
    tab = pupil(lesson, "Ann").open_tab("/")
    tab.click("My results")
    expect_anns_report(tab)
    expect tab.texts(css(".latest h3")) == [
      "You understood Cy!",
      "You understood Cy!",
      "A mix-up",
      "Your signing landed!",
      "A mix-up",
      "A mix-up",
    ]

    expect_anns_report(open_report(lesson, "Ann"))

    bo = pupil(lesson, "Bo").open_tab("/results")
    expect bo.texts(css(".total")) == ["0 of 1 landed", "1 of 4 understood"]
    expect bo.count(css(".alert")) == 0
    expect pupil(lesson, "Di").open_tab("/results").texts(css(".part"))
      == ["Signing No turns yet.", "Watching No turns yet."]
  })
}

test "a pupil's results are refused to a classmate and to another teacher" {
  play(() => {
    lesson = new_lesson(["Ann", "Bo"])
    asking = Server.reports.of_pupil(lesson.room.id, id_in(lesson.room, "Ann"))
    expect pupil(lesson, "Bo").send(asking) fails e and e.kind is :forbidden
    expect new_room("tom").teacher.send(asking) fails e and e.kind is :not_found
  })
}

test "results stay with the class that they were played in" {
  play(() => {
    (lesson, other) = (new_lesson(["Ann", "Bo"]), new_room("tom"))
    stage_turn(lesson, "Ann", "Bo", 1, 2)
    (ann, ann_id) = (pupil(lesson, "Ann"), id_in(lesson.room, "Ann"))
    lesson.room.teacher.send(Server.pupils.remove(ann_id))
    ann.send(Server.joining.join(other.code))
    expect other.teacher.send(Server.reports.of_pupil(other.id, ann_id)).signing.score.played == 0
    expect ann.send(Server.reports.own()).signing.score.played == 0
    expect pupil(lesson, "Bo").send(Server.reports.own()).watching.score.played == 1
  })
}

test "a pupil who is reading their results is called back when a round starts" with test_tabs {
  play(() => {
    lesson = new_lesson(["Ann", "Bo"])
    tab = pupil(lesson, "Ann").open_tab("/results")
    expect tab.count(css("a.banner")) == 0
    lesson.start(["Ann Bo"])
    wait(2s)
    tab.click("Your partner is waiting. Go and play!")
    expect tab.is_visible("Sign to Bo")
  })
}

test "a pupil's results in one class aren't shown under the name of another" with test_tabs {
  play(() => {
    lesson = new_lesson(["Ann", "Bo"])
    stage_turn(lesson, "Ann", "Bo", 1, 2)
    (tess, ann_id) = (lesson.room.teacher, id_in(lesson.room, "Ann"))
    next = add_room(tess, "Year 6")
    tess.send(Server.pupils.remove(ann_id))
    pupil(lesson, "Ann").send(Server.joining.join(next.code))

    expect tess.open_tab("/classes/{lesson.room.id}/results/{ann_id}")
      .is_visible("That pupil isn't in this class.")
    expect tess.open_tab("/classes/{next.id}/results/{ann_id}").count(css(".part")) == 2
  })
}
