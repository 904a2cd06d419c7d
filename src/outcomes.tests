// These play turns through the page, in a tab for each pupil.
import test_tabs { BoundingBox, BrowserTab, css }
import server/scenarios { becomes_true, wait }
import ../share/messages { Message, SetContent }
import ../share/pictures { Sticker }
import ./helpers/sample_sets { other_words }
import ./helpers/school { id_in, new_lesson, pupil }
import ./helpers/screens { heading, reveal_message, send_answer }
import ./helpers/turns { drawn, post_draw }
import ./main { play }
import ./pupils
import ./sets

with scenarios, test_tabs

test "two pupils play a round, see how each turn came out, and swap roles" {
  play(() => {
    lesson = new_lesson(["Ann", "Bo"])
    (ann, bo) = (pupil(lesson, "Ann").open_tab("/"), pupil(lesson, "Bo").open_tab("/"))
    expect heading(ann) == "Wait for your teacher"
    lesson.start(["Ann Bo"])
    wait(2s)
    expect (heading(ann), heading(bo)) == ("Sign to Bo", "Watch Ann")
    expect bo.is_visible("Ann is getting ready…") and bo.is_disabled("cat on box")

    first = reveal_message(ann)
    expect bo.is_disabled("Send my answer") and bo.count(css("[aria-pressed=true]")) == 0
    send_answer(bo, first)
    expect (heading(ann), heading(bo)) == ("Your signing landed!", "You understood Ann!")
    for tab in [ann, bo] { tab.click("Next") }
    expect (heading(ann), heading(bo)) == ("Watch Bo", "Sign to Ann")

    second = reveal_message(bo)
    wrong = other_words(second)
    send_answer(ann, wrong)
    expect (heading(ann), heading(bo)) == ("A mix-up", "A mix-up")
    expect ann.texts(css("figure")) == ["Bo signed {second}", "You picked {wrong}"]
    expect bo.texts(css("figure")) == ["You signed {second}", "Ann picked {wrong}"]
    ann.click("Next")
    expect heading(ann) == "Wait for your teacher"
  })
}

test "a signer can cover their message, and gets the same one after a reload" {
  play(() => {
    lesson = new_lesson(["Ann", "Bo"])
    lesson.start(["Ann Bo"])
    ann = pupil(lesson, "Ann").open_tab("/play")
    words = reveal_message(ann)
    ann.click("Hide it")
    expect not ann.screen().contains(words)
    ann.reload()
    expect not ann.screen().contains(words) and reveal_message(ann) == words
  })
}

test "an answer counts once, whatever the network does" {
  play(() => {
    lesson = new_lesson(["Ann", "Bo"])
    lesson.start(["Ann Bo"])
    words = reveal_message(pupil(lesson, "Ann").open_tab("/play"))
    bo = pupil(lesson, "Bo").open_tab("/play")
    bo.set_network(each(:lost_request(1), :lost_reply(1), :repeat(5s)))
    send_answer(bo, words)
    wait(45s)
    expect heading(bo) == "You understood Ann!" and not bo.screen().contains("already")
  })
}

test "a watcher whose answer arrives after the round has ended is told so" {
  play(() => {
    lesson = new_lesson(["Ann", "Bo"])
    lesson.start(["Ann Bo"])
    _ = drawn(pupil(lesson, "Ann"))
    bo = pupil(lesson, "Bo").open_tab("/play")
    bo.set_network(:late_request(5s))
    send_answer(bo, "cat on box")
    lesson.end_round()
    expect becomes_true(20s, () => bo.screen().contains("Your teacher has ended this turn."))
    wait(10s)
    expect heading(bo) == "Wait for your teacher"
  })
}

test "the third pupil in a ring, and one who is marked away, are told why they're waiting" {
  play(() => {
    lesson = new_lesson(["Ann", "Bo", "Cy", "Di"])
    lesson.room.teacher.send(Server.pupils.set_away(id_in(lesson.room, "Di"), true))
    lesson.start(["Ann Bo Cy"])
    expect heading(pupil(lesson, "Cy").open_tab("/play")) == "You're with Ann and Bo"
    expect pupil(lesson, "Di").open_tab("/play").screen().contains("You're marked as away.")
  })
}

// Measuring needs a real browser. The options once shrank to nothing, and every other test passed.
test "the watcher's options are big enough to see, on a phone and on a tablet" {
  play(() => {
    lesson = new_lesson(["Ann", "Bo"])
    lesson.start(["Ann Bo"])
    bo = pupil(lesson, "Bo").open_tab("/play")
    bo.resize(each(390, 1024), 768)
    box = bo.bounding_box("cat on box")
    expect box.width > 150.0 and box.height > 110.0
  })
}

test "if a set hides its words, pupils see only its pictures" {
  play(() => {
    var lesson = new_lesson(["Ann", "Bo"])
    lesson.room.teacher.send(Server.sets.add_ready_made())
    lesson.set_id = lesson.room.teacher.send(Server.sets.list())[1].id
    lesson.start(["Ann Bo"])
    (ann, bo) = (pupil(lesson, "Ann").open_tab("/play"), pupil(lesson, "Bo").open_tab("/play"))
    expect reveal_message(ann) == "" and ann.count(css(".secret image")) == 2
    expect bo.count(css(".options .stage")) == 4 and bo.count(css(".words")) == 0

    signed = ann.attribute(css(".secret .stage"), "aria-label")
    send_answer(bo, if signed == "Cat on the box" { "Cat in the box" } else { "Cat on the box" })
    expect bo.count(css(".outcome .stage")) == 2 and bo.count(css(".words")) == 0
    bo.click("My results")
    expect bo.count(css(".mix-ups .stage")) == 2 and bo.count(css(".words")) == 0
  })
}

test "an option that's only words isn't covered by one that has a picture" {
  play(() => {
    picture = [Sticker { thing: :cat, x: 200, y: 150 }]
    messages = [
      Message { id: 1, words: "The cat has gone" },
      Message {
        id: 2,
        words: "The cat is sitting all by itself in the middle of the room",
        picture,
      },
    ]

    lesson = new_lesson(["Ann", "Bo"]).with_set(SetContent { title: "Cat", messages })
    lesson.start(["Ann Bo"])
    bo = pupil(lesson, "Bo").open_tab("/play")
    bo.resize(390, 800)
    expect bo.bounding_box(css(".only-words")).width <= bo.bounding_box("The cat has gone").width
  })
}

// The set has short words and the longest, each with a picture and without.
test "whatever a message is put beside, all of its words can be read, on every screen" {
  set_time_limit(2m)
  (width, signed, picked) = (each(390, 1024), each(1, 3), each(2, 4))
  long = "The little black cat is sitting on top of the big brown box that stands next to the old table in the kitchen"
  picture = [Sticker { thing: :cat, x: 200, y: 150 }]
  messages = [
    Message { id: 1, words: "Gone" },
    Message { id: 2, words: "Here", picture },
    Message { id: 3, words: "{long} at night" },
    Message { id: 4, words: "{long} by day", picture },
  ]

  play(() => {
    lesson = new_lesson(["Ann", "Bo"]).with_set(SetContent { title: "Cat", messages })
    lesson.start(["Ann Bo"])
    (bo, tess) = (pupil(lesson, "Bo").open_tab("/play"), lesson.room.teacher.open_tab("/sets"))
    for tab in [bo, tess] {
      tab.resize(width, 800)
      expect_readable_messages(tab)
    }

    post_draw(pupil(lesson, "Ann"), signed)
    ann = pupil(lesson, "Ann").open_tab("/play")
    ann.resize(width, 800)
    _ = reveal_message(ann)
    expect_readable_messages(ann)

    send_answer(bo, messages[picked - 1].words)
    expect_readable_messages(bo)

    lesson.end_round()
    class = "/classes/{lesson.room.id}"
    for (tab, address) in [
      (bo, "/results"),
      (tess, "{class}/lesson"),
      (tess, "{class}/messages"),
      (tess, "/sets/{lesson.set_id}"),
    ] {
      tab.visit(address)
      expect_readable_messages(tab)
    }
  })
}

fn expect_readable_messages(tab: BrowserTab) {
  (cards, holders) =
    (tab.bounding_boxes(css(".message")), tab.bounding_boxes(css(":has(> .message)")))
  expect not cards.is_empty()
  for i, card in cards {
    expect holders.any(holder => is_inside(card, holder))
    expect not cards[..i].any(other => other.overlaps(card))
  }

  for words in tab.bounding_boxes(css(".words")) {
    expect cards.any(card => is_inside(words, card))
  }
}

// A box's edges may be rounded to a pixel.
fn is_inside(inner: BoundingBox, outer: BoundingBox) -> Bool {
  inner.x >= outer.x - 1.0
    and inner.y >= outer.y - 1.0
    and inner.x + inner.width <= outer.x + outer.width + 1.0
    and inner.y + inner.height <= outer.y + outer.height + 1.0
}
