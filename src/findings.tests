// What checks show on Results and in reports.
import test_tabs { BrowserTab, css }
import server/scenarios { TestClient, wait }
import ./checks
import ./class_results
import ./classless
import ./helpers/accounts { signed_in }
import ./helpers/check_turns { started }
import ./helpers/sample_results { after_opening, flags, four_flags }
import ./helpers/school { id_in, Lesson, new_elm, new_oak, pupil }
import ./helpers/screens { open_report, open_results }
import ./helpers/turns { play_round }
import ./joining
import ./main { play }
import ./playing
import ./pupils
import ./reports
import ./sets

with scenarios, test_tabs

test "a shaky check in a role that isn't flagged flags nobody, and stays out of the totals" {
  play(() => {
    (oak, elm) = (after_opening(), new_elm())
    started(oak, "Ben", :signer).play_turns("-----")
    expect open_results(oak).texts(css(".score.signing"))
      == ["0 of 2 Flagged", "2 of 2 Shaky, 0 of 5", "2 of 2", "0 of 2 Flagged"]
    expect flags(oak) == four_flags

    started(elm, "Eve", :watcher).play_turns("-----")
    expect open_results(elm).texts(css(".score")) == ["No turns yet", "No turns yet Shaky, 0 of 5"]
    expect flags(elm).is_empty()
    expect elm.room.teacher.send(Server.sets.one(elm.set_id)).is_played
    expect elm.room.teacher.send(Server.class_results.by_message(elm.room.id, "")) is none
    expect pupil(elm, "Eve").send(Server.reports.own_latest()).is_empty()
  })
}

test "a report lists a pupil's checks, newest first, and they see them without the verdicts" {
  play(() => {
    elm = new_elm()
    started(elm, "Eve", :watcher).play_turns("+-+-+")
    wait(48h)
    started(elm, "Eve", :signer).play_turns("++++-")
    (omar, eve) = (open_report(elm, "Eve"), pupil(elm, "Eve").open_tab("/results"))
    expect omar.texts(css(".listed-check header"))
      == ["Signing Mar 3, 2027 · Cats Clear, 4 of 5", "Watching Mar 1, 2027 · Cats Shaky, 3 of 5"]
    expect eve.texts(css(".listed-check header"))
      == ["Signing Mar 3, 2027 · Cats 4 of 5", "Watching Mar 1, 2027 · Cats 3 of 5"]
    expect eve.texts(css(".listed-check.watching li")) == [
      "Turn 1: landed omar signed cat on box You picked cat on box",
      "Turn 2: mixed up omar signed cat in box You picked cat under box",
      "Turn 3: landed omar signed cat under box You picked cat under box",
      "Turn 4: mixed up omar signed cat behind box You picked cat on box",
      "Turn 5: landed omar signed cat on box You picked cat on box",
    ]
    expect omar.texts(css(".listed-check.signing li"))[4]
      == "Turn 5: mixed up Eve signed cat on box You picked cat in box"
    for word in ["clear", "shaky"] { expect not eve.screen().lower_ascii().contains(word) }
  })
}

test "a check that ends early counts for nothing, and isn't listed" {
  play(() => {
    oak = after_opening()
    check = started(oak, "Ben", :watcher)
    check.play_turns("----")
    check.post_draw(5, 1)
    expect flags(oak) == four_flags
    oak.room.teacher.send(Server.checks.end(check.id))
    expect check.watcher.send(Server.checks.answer(check.id, 5, 2)) fails e
      and e.message == "This check has ended."
    expect check.watcher.send(Server.reports.own()).checks.is_empty()
    expect open_report(oak, "Ben").count(css(".listed-check, .check-result")) == 0
    expect flags(oak) == four_flags
  })
}

test "a flag reads Confirmed for the teacher, while the latest check in that role is shaky" {
  play(() => {
    oak = after_opening()
    check = started(oak, "Ben", :watcher)
    check.play_turns("+-+-+")

    // An End that comes too late changes nothing.
    oak.room.teacher.send(Server.checks.end(check.id))
    tab = open_results(oak)
    expect tab.texts(css(".score.watching"))
      == ["2 of 2", "0 of 2 Confirmed Shaky, 3 of 5", "0 of 2 Flagged", "2 of 2"]
    expect tab.texts(css(".flagged.watching li")) == [
      "Ben misread 2 different partners Confirmed Check",
      "Cy misread 2 different partners Check",
    ]
    expect open_report(oak, "Ben").texts(css(".alert"))
      == ["Confirmed. Mix-ups with 2 different partners lately."]
    expect check.watcher.open_tab("/results").texts(css(".alert"))
      == ["Mix-ups with 2 different partners lately. Ask your teacher to practice with you."]
  })
}

fn latest_turns(tab: BrowserTab) -> Text? {
  tab.attribute(css(".part.signing .recent"), "aria-label")
}

fn reasons(tab: BrowserTab) -> List<Text> { tab.texts(css(".set-aside-reasons li")) }

// Tess checks Ben's watching, and three turns land.
fn after_shaky_check() -> Lesson {
  oak = after_opening()
  started(oak, "Ben", :watcher).play_turns("+-+-+")
  oak
}

test "a shaky check lifts the flags of the pupil's partners, and changes no count" {
  play(() => {
    oak = after_shaky_check()
    expect flags(oak) == ["Ben watching confirmed", "Cy watching"]
    results = open_results(oak)
    expect results.texts(css(".score.signing")) == ["0 of 2", "2 of 2", "2 of 2", "0 of 2"]
    expect results.count(css(".signing .set-aside")) == 2
      and results.count(css(".watching .set-aside")) == 0
    mixed_up = oak.room.teacher.send(Server.class_results.by_message(oak.room.id, "")) else never
    expect mixed_up.mix_ups.sum(it => it.times) == 4
    expect open_report(oak, "Ben").texts(css(".watching .partners li"))
      == ["Ann 0 of 1", "Dev 0 of 1"]

    report = open_report(oak, "Ann")
    expect latest_turns(report) == "Latest turns: mixed up but set aside, mixed up"
    expect reasons(report)
      == ["A miss with Ben is set aside. Ben's first watching check after it was shaky."]
    for name in ["Ann", "Dev"] {
      own = pupil(oak, name).open_tab("/results")
      expect own.count(css(".alert, .set-aside, .set-aside-reasons, .listed-check")) == 0
      expect latest_turns(own) == "Latest turns: mixed up, mixed up"
    }
  })
}

fn sent_to(client: TestClient) -> List<Text> {
  [
    client.post_call(Server.playing.now()).body,
    client.post_call(Server.reports.own()).body,
    client.post_call(Server.reports.own_latest()).body,
  ]
}

test "a partner's check changes nothing that a pupil is sent, except by lifting a flag" {
  has_flag = each(true, false)
  play(() => {
    oak = if has_flag { after_opening() } else { new_oak() }
    if not has_flag { play_round(oak, ["Ann Ben"], missers: ["Ann"]) }
    before = sent_to(pupil(oak, "Ann"))
    started(oak, "Ben", :watcher).play_turns("+-+-+")
    expect reasons(open_report(oak, "Ann")).size == 1
    expect sent_to(pupil(oak, "Ann")) == before.map(
      it => it
        .replace(`"missed_with":2`, `"missed_with":0`)
        .replace(`"is_flagged":true`, `"is_flagged":false`)
    )
  })
}

test "misses with a shaky partner are set aside until that partner has a clear check" {
  play(() => {
    oak = after_shaky_check()
    play_round(oak, ["Ann Dev", "Ben Cy"])
    play_round(oak, ["Ann Ben", "Cy Dev"], missers: ["Ann"])
    expect flags(oak) == ["Ben watching confirmed", "Cy watching"]
    started(oak, "Ben", :watcher).play_turns("+++++")
    expect flags(oak) == ["Cy watching"]
    expect open_report(oak, "Ben").texts(css(".listed-check .check-result"))
      == ["Clear, 5 of 5", "Shaky, 3 of 5"]

    play_round(oak, ["Ann Cy", "Ben Dev"])
    play_round(oak, ["Ann Ben", "Cy Dev"], missers: ["Ann"])
    expect flags(oak) == ["Ann signing", "Cy watching"]
    report = open_report(oak, "Ann")
    expect report.texts(css(".signing .total")) == ["2 of 6 landed"]
    expect report.texts(css(".alert")) == ["Mix-ups with 2 different partners lately."]
    expect reasons(report) == [
      "A miss with Ben is set aside. Ben's first watching check after it was shaky.",
      "A miss with Ben is set aside. Ben's last watching check before it was shaky.",
    ]
  })
}

test "a clear check lifts the pupil's own flag, until they miss with two partners again" {
  play(() => {
    oak = after_opening()
    started(oak, "Ann", :signer).play_turns("++-++")
    expect open_results(oak).texts(css(".score.signing"))[0] == "0 of 2 Clear, 4 of 5"
    expect flags(oak) == four_flags[1..]
    play_round(oak, ["Ann Dev", "Ben Cy"], missers: ["Ann"])
    expect flags(oak) == four_flags[1..]
    play_round(oak, ["Ann Ben", "Cy Dev"], missers: ["Ann"])
    expect flags(oak) == four_flags
    report = open_report(oak, "Ann")
    expect report.texts(css(".signing .total")) == ["0 of 4 landed"]
    expect report.texts(css(".alert")) == ["Mix-ups with 2 different partners lately."]
    expect reasons(report) == [
      "A miss with Ben is set aside. This pupil has had a clear signing check since.",
      "A miss with Cy is set aside. This pupil has had a clear signing check since.",
    ]
  })
}

test "a check stays with its class, and sets misses aside after its pupil has been deleted" {
  play(() => {
    (oak, elm) = (after_shaky_check(), new_elm())
    (ben, id) = (pupil(oak, "Ben"), id_in(oak.room, "Ben"))
    oak.room.teacher.send(Server.pupils.remove(id))
    ben.send(Server.joining.join(elm.room.code))
    expect ben.send(Server.reports.own()).checks.is_empty()
    expect ben.send(Server.playing.now())?.last is none
    expect open_report(elm, "Ben").count(css(".listed-check")) == 0
    expect open_results(elm).count(css(".check-result")) == 0

    elm.room.teacher.send(Server.pupils.remove(id))
    signed_in("admin").send(Server.classless.delete(id))
    expect flags(oak) == ["Cy watching"]
    expect reasons(open_report(oak, "Ann")) == [
      "A miss with A former pupil is set aside. A former pupil's first watching check after it was shaky.",
    ]
  })
}

// Ann plays `partner`, and the other two play each other.
fn pairs_with_ann(partner: Str) -> List<Text> {
  ["Ann {partner}", ["Ben", "Cy", "Dev"].filter(name => name != partner).join(" ")]
}

fn miss_ann_in(oak: Lesson, round: Int) {
  play_round(oak, pairs_with_ann(["Ben", "Dev", "Cy"][(round - 1) % 3]), missers: ["Ann"])
}

// Ben and Cy have shaky watching checks, and then nobody understands Ann for 25 rounds.
fn after_old_checks() -> Lesson {
  oak = new_oak()
  for name in ["Ben", "Cy"] { started(oak, name, :watcher).play_turns("+-+--") }
  for round in 1..=25 {
    expect flags(oak).is_empty()
    miss_ann_in(oak, round)
  }

  oak
}

const three_old_reasons: List<Text> = [
  "A miss with Cy is set aside. Cy's last watching check before it was shaky.",
  "A miss with Ben is set aside. Ben's last watching check before it was shaky.",
  "A miss with Cy is set aside. Cy's last watching check before it was shaky.",
]

test "a shaky check sets aside no miss after 24 rounds, so a pupil who needs help is flagged" {
  set_time_limit(2m)
  play(() => {
    oak = after_old_checks()
    expect flags(oak) == ["Ann signing"]
    report = open_report(oak, "Ann")
    expect report.texts(css(".signing .total")) == ["0 of 25 landed"]
    expect report.texts(css(".alert")) == ["Mix-ups with 2 different partners lately."]
    (counts, aside) = ("mixed up", "mixed up but set aside")
    expect latest_turns(report)
      == "Latest turns: {[counts, aside, aside, counts, aside, counts].join(", ")}"
    expect reasons(report) == three_old_reasons

    for round in 26..=27 { miss_ann_in(oak, round) }
    results = open_results(oak)
    expect results.texts(css(".flagged li")) == ["Ann was misread by 3 different partners Check"]
    expect results.screen().contains("A shaky check lasts for the next 24 rounds")
  })
}

test "checking a partner again settles a miss that their old check no longer covers" {
  set_time_limit(2m)
  is_clear = each(false, true)
  play(() => {
    oak = after_old_checks()
    started(oak, "Ben", :watcher).play_turns(if is_clear { "+++++" } else { "+-+--" })
    expect flags(oak) == if is_clear { ["Ann signing"] } else { [] }
    latest = "A miss with Ben is set aside. Ben's first watching check after it was shaky."
    expect reasons(open_report(oak, "Ann"))
      == three_old_reasons + if is_clear { [] } else { [latest] }
  })
}

test "a flag stops reading Confirmed as the 25th round since its check starts" {
  set_time_limit(2m)
  play(() => {
    oak = new_oak()
    play_round(oak, pairs_with_ann("Ben"), missers: ["Ann"])
    play_round(oak, pairs_with_ann("Cy"), missers: ["Dev"])
    check = started(oak, "Ben", :watcher)
    play_round(oak, ["Ann Cy Dev"])
    check.play_turns("+-+--")
    for round in 4..=26 {
      (partner, signs_to_ben) = [("Ben", "Ann"), ("Cy", "Dev"), ("Dev", "Cy")][(round - 4) % 3]
      play_round(oak, pairs_with_ann(partner), missers: [signs_to_ben])
      expect flags(oak) == ["Ben watching confirmed"]
    }

    oak.start(pairs_with_ann("Dev"))
    expect flags(oak) == ["Ben watching"]
    expect open_results(oak).texts(css(".score.watching"))[1] == "0 of 25 Flagged Shaky, 2 of 5"
    expect open_report(oak, "Ben").texts(css(".alert"))
      == ["Mix-ups with 3 different partners lately."]

    oak.end_round()
    started(oak, "Ben", :watcher).play_turns("+----")
    expect flags(oak) == ["Ben watching confirmed"]
  })
}
