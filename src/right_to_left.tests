// Names, titles and words that are written from right to left, on screens that aren't.
import calls { Edit }
import test_tabs { BrowserTab, css }
import server/scenarios { wait }
import ../share/messages { Message, SetContent }
import ./account
import ./classes
import ./helpers/accounts { signed_in }
import ./helpers/check_turns { start_check, started }
import ./helpers/school { id_in, Lesson, new_lesson, new_room, pupil }
import ./helpers/screens { open_report }
import ./helpers/turns { play_chosen_turn }
import ./main { play }

with scenarios, test_tabs

fn left_to_right(tab: BrowserTab, selector: Str) -> List<Text> {
  (texts, boxes) = (tab.texts(css(selector)), tab.bounding_boxes(css(selector)))
  List
    .filled_by(texts.size, i => (boxes[i].x.to_int_clamped(0, 9999), copy texts[i]))
    .sorted()
    .map(it => it.1)
}

test "Mix-ups and a report keep each name in its place" {
  set_time_limit(2m)
  (ali, sara, omar, layla) = each(("علي", "سارة", "عمر", "ليلى"), ("עלי", "שרה", "עומר", "לילה"))
  play(() => {
    lesson = new_lesson([ali, sara, omar, layla])
    lesson.start(["{ali} {sara}", "{omar} {layla}"])
    play_chosen_turn(lesson, ali, sara, 1, 2)
    play_chosen_turn(lesson, omar, layla, 1, 2)
    lesson.end_round()

    report = open_report(lesson, sara)
    expect report.texts(css(".partners li")) == ["{ali} 0 of 1"]
    (row, name) =
      (report.bounding_box(css(".partners li")), report.bounding_box(css(".partners .name")))
    expect name.x - row.x < 14.0  // Only the padding comes before it.

    tab = lesson.room.teacher.open_tab("/classes/{lesson.room.id}/messages")
    expect tab.texts(css(".mix-ups p.muted")) == ["{ali} to {sara}, {omar} to {layla}"]
    expect left_to_right(tab, ".mix-ups p.muted bdi") == [ali, sara, omar, layla]

    lesson.set_here([ali, sara])
    lesson.start(["{ali} {sara}"])
    play_chosen_turn(lesson, ali, sara, 1, 2)
    wait(2s)
    expect tab.texts(css(".mix-ups p.muted")) == ["{ali} to {sara} (2), {omar} to {layla}"]
    expect left_to_right(tab, ".mix-ups p.muted > *") == [ali, sara, "(2)", omar, layla]
  })
}

// Everything that people type in the scene below has this in it.
const marker = "שא"

// Each text ends with characters that would break out of a plain isolate, and turn the rest around.
fn typed(number: Int) -> Text { "{marker}{number}\u{2069}\u{2029}\u{202e}\u{2067}" }

fn count_in(text: Str, part: Str) -> Int { (text.size - text.replace(part, "").size) / part.size }

// Each typed text that shows has to be in a <bdi> or between isolating characters, and stay inside.
fn expect_isolated(tab: BrowserTab) {
  wait(2s)
  shown = tab.texts(css("body"))[0]
  in_elements = tab.texts(css("bdi")).sum(it => count_in(it, marker))
  expect count_in(shown, marker) > 0
  expect count_in(shown, marker) == in_elements + count_in(shown, "\u{2068}{marker}")
  expect count_in(shown, "\u{2068}") == count_in(shown, "\u{2069}")
  expect not ["\u{2029}", "\u{202e}", "\u{2067}"].any(it => shown.contains(it))
}

fn expect_at(tab: BrowserTab, address: Str) {
  tab.visit(address)
  expect_isolated(tab)
}

// Presses the buttons in turn, looking at the screen after each.
fn expect_after(tab: BrowserTab, targets: [Str]) {
  for target in targets {
    tab.click(target)
    expect_isolated(tab)
  }
}

fn typed_lesson() -> Lesson {
  room = new_room()
  _ = room.teacher.send(Server.account.rename(Edit.of("tess", typed(10))))
  _ = room.teacher.send(Server.classes.rename(room.id, Edit.of("tess's class", typed(11))))
  messages = List.filled_by(4, i => Message { id: i + 1, words: typed(20 + i) })
  names = List.filled_by(3, i => typed(i))
  room.lesson(names.map(it => it[..]), SetContent { title: typed(12), messages })
}

test "nothing that's typed can reorder a screen of a lesson" {
  set_time_limit(3m)
  play(() => {
    lesson = typed_lesson()
    (a, b, c, class) = (typed(0), typed(1), typed(2), "/classes/{lesson.room.id}")
    tess = lesson.room.teacher.open_tab("/")
    tabs = [a, b, c].map(name => pupil(lesson, name).open_tab("/play"))
    for address in ["/classes", "/sets", "/sets/{lesson.set_id}", "{class}/lesson"] {
      expect_at(tess, address)
    }

    expect_isolated(tabs[0])
    lesson.start(["{a} {b} {c}"])
    expect_after(tess, [css(".board .link"), "Keep playing"])
    for tab in tabs { expect_isolated(tab) }
    expect_after(tabs[0], ["Show my message"])
    expect_isolated(tabs[1])
    lesson.end_round()

    for ring in [[a, b, c], [a, c, b]] {
      lesson.start([ring.join(" ")])
      for i in 0..3 { play_chosen_turn(lesson, ring[i], ring[(i + 1) % 3], 1, 2) }
    }

    expect_isolated(tabs[0])
    for address in ["/sets/{lesson.set_id}", "{class}/messages", "{class}/results"] {
      expect_at(tess, address)
    }

    check = started(lesson, b, :watcher)
    expect_at(tess, "/checks/{check.id}")
    expect count_in(tess.title(), "\u{2068}{marker}") == 1
    expect_at(tess, "{class}/lesson")
    expect_at(tess, "{class}/results/{id_in(lesson.room, a)}")
    expect_after(tess, [css(".signing header button"), "Start check", "Cancel"])
    check.play_turns("+-+--")
    expect_isolated(tess)
    expect_at(tess, "{class}/results/{id_in(lesson.room, b)}")
    expect_at(tabs[1], "/results")
  })
}

test "nothing that's typed can reorder a screen about accounts" {
  set_time_limit(2m)
  play(() => {
    room = typed_lesson().room
    tess = room.teacher.open_tab("/classes/{room.id}/pupils")
    for (item, way_out) in [
      ("Rename", "Cancel"), ("Make a reset code", "Done"), ("Remove from class", "Cancel"),
    ] {
      expect_after(tess, [
        css(
          ".roster > li:first-child > button, .roster > li:first-child > * > button[aria-haspopup]"
        ),
        item,
        way_out,
      ])
    }

    expect_after(tess, ["Delete class"])
    admin = signed_in("admin").open_tab("/teachers")
    expect_after(admin, [
      "Disable tess@example.com",
      "Release pupils of tess@example.com",
      "Release",
    ])
    expect_after(admin, ["Pupils with no class", "Delete pupil0"])
  })
}

test "a name can't reorder a refusal" {
  play(() => {
    lesson = typed_lesson()
    (a, b, c) = (typed(0), typed(1), typed(2))
    var refusals = List<Text>()
    lesson.start(["{a} {a}"]) catch e { refusals.push(e.message) }
    lesson.set_here([a, b])
    lesson.start(["{a} {c}"]) catch e { refusals.push(e.message) }
    _ = start_check(lesson, c, :signer) catch e {
      refusals.push(e.message)
      ""
    }

    lesson.start(["{a} {b}"])
    _ = start_check(lesson, a, :signer) catch e {
      refusals.push(e.message)
      ""
    }

    lesson.end_round()
    start_check(lesson, a, :signer)
    lesson.start(["{a} {b}"]) catch e { refusals.push(e.message) }
    expect refusals.size == 5
    for refusal in refusals { expect refusal.contains("\u{2068}{marker}") }
  })
}
