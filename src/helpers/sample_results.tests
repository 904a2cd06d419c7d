// Classes that have already played, for the tests of their results.
import ../class_results
import ./school { Lesson, new_lesson, new_oak }
import ./turns { play_round, stage_turn }

// This has nine turns, each in a round of its own.
// - Ann's "on" is taken for "in" by two partners, so her signing is flagged.
// - Bo misses three times as watcher, but always with Ann, so his watching isn't.
// - Cy misses once as watcher, and Di never plays.
pub fn played_lesson() -> Lesson {
  lesson = new_lesson(["Ann", "Bo", "Cy", "Di"])
  stage_turn(lesson, "Ann", "Bo", 3, 4)
  stage_turn(lesson, "Ann", "Bo", 1, 2)
  stage_turn(lesson, "Ann", "Bo", 1, 2)
  stage_turn(lesson, "Ann", "Cy", 1, 2)
  stage_turn(lesson, "Ann", "Cy", 1, 1)
  stage_turn(lesson, "Bo", "Ann", 1, 2)
  stage_turn(lesson, "Cy", "Ann", 2, 2)
  stage_turn(lesson, "Cy", "Ann", 4, 4)
  stage_turn(lesson, "Cy", "Bo", 3, 3)
  lesson
}

// This flags Ann's and Dev's signing, and Ben's and Cy's watching, each with 0 of 2.
pub fn after_opening() -> Lesson {
  oak = new_oak()
  play_round(oak, ["Ann Ben", "Cy Dev"], missers: ["Ann", "Dev"])
  play_round(oak, ["Ann Cy", "Ben Dev"], missers: ["Ann", "Dev"])
  expect flags(oak) == four_flags
  oak
}

pub const four_flags: List<Text> = ["Ann signing", "Ben watching", "Cy watching", "Dev signing"]

// The flags that the teacher is sent.
pub fn flags(lesson: Lesson) -> List<Text> {
  var found = List<Text>()
  for row in lesson.room.teacher.send(Server.class_results.by_pupil(lesson.room.id)) {
    for (word, score, shown) in [
      ("signing", row.signing, row.signing_findings),
      ("watching", row.watching, row.watching_findings),
    ] {
      if score.is_flagged {
        found.push("{row.name} {word}{if shown.is_confirmed { " confirmed" } else { "" }}")
      }
    }
  }

  found
}
