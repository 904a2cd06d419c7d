import test_tabs { css }
import server/scenarios
import ./helpers/sample_results { played_lesson }
import ./helpers/sample_sets { cat_set }
import ./helpers/school { new_lesson, new_oak }
import ./helpers/screens { open_lesson, open_results }
import ./helpers/turns { stage_turn }
import ./main { play }

with scenarios, test_tabs

test "the teacher sees each pupil's signing and watching, and who is flagged for which" {
  play(() => {
    lesson = played_lesson()
    tab = open_lesson(lesson)
    tab.click("Results")
    expect tab.texts(css(".score.signing"))
      == ["1 of 5 Flagged", "0 of 1", "3 of 3", "No turns yet"]
    expect tab.texts(css(".score.watching")) == ["2 of 3", "1 of 4", "1 of 2", "No turns yet"]
    expect tab.texts(css(".flagged")) == [
      "Signing to look at Ann was misread by 2 different partners Check",
      "Watching to look at Nobody is flagged.",
    ]

    tab.click("Signing that landed")
    expect tab.texts(css(".row-link")) == ["Bo", "Ann", "Cy", "Di"]
    tab.click("Signing they understood")
    expect tab.texts(css(".row-link")) == ["Bo", "Cy", "Ann", "Di"]

    stage_turn(lesson, "Di", "Bo", 2, 1)
    tab.reload()
    expect tab.texts(css(".flagged.watching li")) == ["Bo misread 2 different partners Check"]
    tab.click(css(".flagged.watching a"))
    expect tab.texts(css(".total")) == ["0 of 1 landed", "1 of 5 understood"]
  })
}

test "the teacher sees which messages get confused, and by how many different pairs" {
  play(() => {
    lesson = played_lesson()
    stage_turn(lesson, "Di", "Bo", 2, 1)
    tab = lesson.room.teacher.open_tab("/classes/{lesson.room.id}/messages")
    expect tab.texts(css(".message-scores li")) == [
      "cat on box Landed 1 of 5",
      "cat in box Landed 1 of 2",
      "cat under box Landed 1 of 2",
      "cat behind box Landed 1 of 1",
    ]

    for i, width in ["20%", "50%", "50%", "100%"] {
      bar = css(".message-scores li:nth-child({i + 1}) .meter > span")
      expect tab.attribute(bar, "style")?.contains("width: {width}") == true
    }

    // Ann to Bo and Bo to Ann are one pair.
    expect tab.texts(css(".mix-ups li")) == [
      "cat on box taken for cat in box 2 different pairs of partners 4 times, with 2 signers and 3 watchers Ann to Bo (2), Ann to Cy, Bo to Ann",
      "cat under box taken for cat behind box 1 pair of partners 1 time, with 1 signer and 1 watcher Ann to Bo",
      "cat in box taken for cat on box 1 pair of partners 1 time, with 1 signer and 1 watcher Di to Bo",
    ]
  })
}

test "each set's mix-ups are kept apart, and the latest set is shown first" {
  play(() => {
    lesson = new_lesson(["Ann", "Bo"])
    tab = lesson.room.teacher.open_tab("/classes/{lesson.room.id}/messages")
    expect tab.has_text(css(".empty"), "Once a turn has been played")

    kittens = messages.SetContent { ..cat_set(), title: "Kittens" }
    second = lesson.with_set(kittens)
    stage_turn(lesson, "Ann", "Bo", 1, 2)
    stage_turn(second, "Ann", "Bo", 1, 1)
    tab.reload()
    expect tab.texts(css("option")) == ["Kittens", "Cats"]
    expect tab.is_visible("Every message has landed so far.")
    tab.type("Message set", "Cats")
    expect tab.count(css(".mix-ups li")) == 1
    expect tab.texts(css(".message-scores p"))[..2] == ["Landed 0 of 1", "Hasn't come up yet"]
  })
}

test "those who are flagged with the most partners come first, and then they go by name" {
  play(() => {
    oak = new_oak()
    for (signer, watcher) in [
      ("Ann", "Ben"), ("Ann", "Cy"), ("Dev", "Ann"), ("Dev", "Ben"), ("Dev", "Cy"),
    ] {
      stage_turn(oak, signer, watcher, 1, 2)
    }

    tab = open_results(oak)
    expect tab.texts(css(".flagged.signing li")) == [
      "Dev was misread by 3 different partners Check",
      "Ann was misread by 2 different partners Check",
    ]
    expect tab.texts(css(".flagged.watching li"))
      == ["Ben misread 2 different partners Check", "Cy misread 2 different partners Check"]
  })
}

test "Mix-ups lists the four that the most pairs made, until the teacher asks for the rest" {
  play(() => {
    oak = new_oak()
    for (signed, picked) in [(1, 2), (1, 3), (1, 4), (2, 1), (2, 3), (2, 4)] {
      stage_turn(oak, "Ann", "Ben", signed, picked)
    }

    stage_turn(oak, "Cy", "Dev", 2, 4)
    mixed_up: List<Text> = [
      "cat in box taken for cat behind box",
      "cat on box taken for cat in box",
      "cat on box taken for cat under box",
      "cat on box taken for cat behind box",
      "cat in box taken for cat on box",
      "cat in box taken for cat under box",
    ]

    tab = oak.room.teacher.open_tab("/classes/{oak.room.id}/messages")
    expect tab.texts(css(".taken-for")) == mixed_up[..4]
    expect tab.texts(css(".mix-ups strong"))[..2]
      == ["2 different pairs of partners", "1 pair of partners"]
    tab.click("Show 2 more")
    expect tab.texts(css(".taken-for")) == mixed_up
    expect tab.count(css("button", showing: "more")) == 0
  })
}
