import test_tabs { BrowserTab, css }
import server/scenarios { TestClient, wait }
import ../share/messages { Message }
import ../share/pictures { Sticker }
import ./helpers/accounts { invited }
import ./helpers/desk { new_desk }
import ./helpers/sample_sets { cat_set }
import ./helpers/screens { click_all }
import ./main { play }

with scenarios

fn saved_words(teacher: TestClient) -> List<Text> {
  teacher.send(Server.sets.list())[0].content.messages.map(message => Text(message.words))
}

test "a teacher writes a set, changes it and deletes it" with test_tabs {
  play(() => {
    tess = invited("tess")
    tab = tess.open_tab("/sets")
    tab.click("New set")
    tab.type("Title", "When?")
    tab.type("Message 1", "Today")
    tab.type("Message 2", "Tomorrow")
    tab.click("Add a message")
    tab.type("Message 3", "Yesterday")
    tab.click("Save set")
    expect tab.has_text(css(".tile"), "3 messages")

    tab.click("When?")
    tab.click("Remove message 2")
    expect tab.is_disabled("Remove message 1")
    tab.click("Duplicate message 1")
    expect tab.value("Message 2") == "Today"
    tab.click("Save set")
    expect tab.is_visible("Messages 1 and 2 say the same thing. Change one of them.")
    tab.type("Message 2", "Next week")
    tab.click("Save set")
    expect saved_words(tess) == ["Today", "Next week", "Yesterday"]

    tab.click("When?")
    tab.click("Delete")
    tab.click("Delete it")
    expect tab.address() == "/sets" and tab.count(css(".tile")) == 0
  })
}

test "a set is refused if it has one message, or two that can't be told apart" {
  play(() => {
    tess = invited("tess")
    lone = `{"content":{"title":"Cats","messages":[{"id":1,"words":"cat"}]}}`
    expect tess.with_header("idempotency-key", "k")
      .post("/_calls/sets/add", lone)
      .contains("2 to 8")
    for twin in [Message { id: 1, words: "dog" }, Message { id: 2, words: " CAT" }] {
      content = SetContent { title: "Cats", messages: [Message { id: 1, words: "cat" }, twin] }
      expect tess.send(Server.sets.add(content)) fails e and e.message.contains("Messages 1 and 2")
    }
  })
}

test "a screen that's out of date can't overwrite or delete a set" {
  play(() => {
    tess = invited("tess")
    id = tess.send(Server.sets.add(cat_set()))
    seen = tess.send(Server.sets.one(id))
    retitle = Edit.of(cat_set(), SetContent { ..cat_set(), title: "Kittens" })
    _ = tess.send(Server.sets.update(id, retitle))
    late = Edit.of(cat_set(), SetContent { ..cat_set(), title: "Boxes" })
    expect tess.send(Server.sets.update(id, late)) fails e and e.code == "changed_elsewhere"
    expect tess.send(Server.sets.delete(Seen.of(seen))) fails e and e.code == "changed_elsewhere"
  })
}

test "a teacher arranges a picture, and it's saved as they left it" with test_tabs {
  play(() => {
    tess = invited("tess")
    tab = tess.open_tab("/sets/{tess.send(Server.sets.add(cat_set()))}")
    tab.click("Picture 2")
    for step in [
      "Add open box", "Bigger", "Add dog", "Remove", "Add cat", "Flip", "Turn", "Behind",
    ] {
      tab.click(step)
    }

    tab.press_in("cat", "up")
    tab.click("Done")
    tab.click("Save set")
    expect tess.send(Server.sets.list())[0].content.messages[1].picture == [
      Sticker { thing: :cat, x: 200, y: 190, is_flipped: true, quarter_turns: 1 },
      Sticker { thing: :open_box, x: 100, y: 200, size: 140 },
    ]
    expect tab.attribute(css(`image[href="/things/cat.svg"]`), "transform")
      == "translate(200 190) rotate(90) scale(-1 1)"
  })
}

test "a thing follows the pointer from where it was picked up" with test_tabs {
  play(() => {
    tab = invited("tess").open_tab("/new-set")
    tab.click("Picture 1")
    tab.click("Add cat")
    tab.point_at(css(".workbench .stage"), 110.0, 220.0)
    tab.pointer_down()
    tab.point_at(css(".workbench .stage"), 310.0, 120.0)
    tab.pointer_up()
    tab.point_at(css(".workbench .stage"), 20.0, 20.0)
    expect tab.attribute("cat", "transform") == "translate(300 100) rotate(0) scale(1 1)"
  })
}

test "two messages may share a picture only if pupils see their words" {
  play(() => {
    (tess, picture) = (invited("tess"), [Sticker { thing: :cat, x: 9, y: 9 }])
    content = SetContent {
      title: "Cats",
      messages: [
        Message { id: 1, words: "My cat", picture },
        Message { id: 2, words: "Your cat", picture },
      ],
    }

    _ = tess.send(Server.sets.add(content))
    expect tess.send(Server.sets.add(SetContent { ..content, shows_words: false })) fails e
      and e.message.contains("the same picture")
  })
}

test "the ready-made sets are added once, however often that's asked for" with test_tabs {
  play(() => {
    tab = invited("tess").open_tab("/sets")
    for _ in 0..2 {
      tab.click("Add ready-made sets")
      wait(1s)
    }

    expect tab.texts(css(".tile h2"))
      == ["Where is the cat?", "Two cars", "Who gives what?", "How do I feel?", "When do we swim?"]
  })
}

test "a set is refused if two messages differ only by a space that a page doesn't show" {
  play(() => {
    var content = cat_set()
    content.messages[1].words = "cat on  box"
    expect invited("tess").send(Server.sets.add(content)) fails e
      and e.message.contains("Messages 1 and 2 say the same thing")
  })
}

test "a set that's being written still has its pictures after a reload" with test_tabs {
  play(() => {
    tab = invited("tess").open_tab("/new-set")
    tab.type("Title", "Cats")
    for step in ["Picture 1", "Add cat", "Done"] { tab.click(step) }
    wait(2s)
    tab.reload()
    expect tab.count(css("image")) == 1 and tab.value("Title") == "Cats"
  })
}

type Interruption = reload | link_and_back | link_and_return | closed_tab

// Types, adds a message and arranges a picture, and is interrupted after any one of those clicks.
test "nothing that's made in the set editor is lost, whenever it's interrupted" with test_tabs {
  steps: [Str] = ["Picture 3", "Add cat", "Flip", "Add box", "Done", "Remove message 2"]
  (is_new, interruption) = (each(true, false), each(Interruption.all))
  done = each(0, 3, 5, 6)
  if done == 3 and interruption is :link_and_back | :link_and_return { return }  // It's modal.

  play(() => {
    tess = invited("tess")
    address = if is_new { "/new-set" } else { "/sets/{tess.send(Server.sets.add(two_messages()))}" }
    var tab = tess.open_tab(address)
    tab.click("Add a message")
    tab.type("Title", "Boxes")
    for number in 1..=3 { tab.type("Message {number}", "box {number}") }
    for step in steps[..done] { tab.click(step) }

    wait(2s)
    match interruption {
      :reload => tab.reload()
      :link_and_back => {
        tab.click("Classes")
        tab.back()
      }
      :link_and_return => {
        tab.click("Message sets")
        tab.click(if is_new { "New set" } else { "Cats" })
      }
      :closed_tab => {
        tab.close()
        tab = tess.open_tab(address)
      }
    }

    wait(2s)
    if done == 3 { tab.click("Picture 3") }
    for step in steps[done..] { tab.click(step) }
    tab.click("Save set")
    [saved] = tess.send(Server.sets.list()).map(set => set.content) else panic("one set is saved")
    expect saved.title == "Boxes" and saved_words(tess) == ["box 1", "box 3"]
    expect saved.messages[1].picture == [
      Sticker { thing: :cat, x: 100, y: 200, is_flipped: true },
      Sticker { thing: :box, x: 200, y: 200 },
    ]
  })
}

fn two_messages() -> SetContent {
  var content = cat_set()
  content.messages = copy content.messages[..2]
  content
}

test "a set's draft goes once it has been saved or canceled" with test_tabs {
  (is_new, button) = (each(true, false), each("Save set", "Cancel"))
  play(() => {
    tess = invited("tess")
    address = if is_new { "/new-set" } else { "/sets/{tess.send(Server.sets.add(two_messages()))}" }
    tab = tess.open_tab(address)
    for field in ["Title", "Message 1", "Message 2"] { tab.type(field, "New {field}") }
    wait(2s)
    tab.click(button)
    wait(2s)
    tab.visit(address)
    expect tab.screen() == tess.open_tab(address, browser: "other").screen()
  })
}

test "the keyboard removes the thing that was chosen, and not the last one it passed"
    with test_tabs {
  play(() => {
    tab = invited("tess").open_tab("/new-set")
    for step in ["Picture 1", "Add cat", "Add box", "Add dog"] { tab.click(step) }
    tab.press_in("box", "enter")
    tab_to(tab, "Remove")
    tab.press("enter")
    expect ["cat", "box", "dog"].map(thing => tab.count(thing)) == [1, 0, 1]
  })
}

fn tab_to(tab: BrowserTab, target: Str) {
  for _ in 0..50 {
    if tab.is_focused(target) { return }
    tab.press("tab")
  }

  panic("Tab never reaches it")
}

test "each tool does the same to any thing by keyboard as by pointer" with test_tabs {
  set_time_limit(2m)
  (thing, key) = (each("cat", "box", "dog"), each("enter", "space"))
  play(() => {
    tess = invited("tess")
    tabs = ["pointer", "keyboard"].map(browser => tess.open_tab("/new-set", browser: browser))
    for tab in tabs {
      for step in ["Picture 1", "Add cat", "Add box", "Add dog"] { tab.click(step) }
    }

    for tool in ["Bigger", "Flip", "Turn", "Smaller", "Behind", "In front", "Remove"] {
      tabs[0].click(thing)
      tabs[0].click(tool)
      tabs[1].press_in(thing, key)
      tab_to(tabs[1], tool)
      tabs[1].press(key)
      expect drawn_things(tabs[1]) == drawn_things(tabs[0])
    }
  })
}

// From back to front.
fn drawn_things(tab: BrowserTab) -> List<List<Text?>> {
  List.filled_by(tab.count(css(".workbench image")), i => {
    image = css(".workbench image:nth-of-type({i + 1})")
    ["href", "width", "transform"].map(name => tab.attribute(image, name))
  })
}

test "a picture takes ten things, and has room again once one is removed" with test_tabs {
  play(() => {
    desk = new_desk()
    tab = desk.laptop
    tab.click("Picture 1")
    for _ in 0..7 { tab.click("Add sun") }
    expect not tab.is_disabled("Add dog")
    tab.click("Add sun")
    expect tab.is_disabled("Add dog")
    click_all(tab, ["Remove", "Add dog", "Done", "Save set"])
    expect desk.saved_things(1) == [:box, :cat, :sun, :sun, :sun, :sun, :sun, :sun, :sun, :dog]
  })
}
