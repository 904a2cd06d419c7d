// What happens to a set that's changed on two devices, while it's open or has unsaved changes.
import test_tabs { BrowserTab, css, role }
import server/scenarios { wait }
import ../share/pictures { Thing }
import ./helpers/accounts { signed_in }
import ./helpers/desk { Absence, Desk, is_asked, new_desk, shown_words }
import ./helpers/screens { click_all, sign_in_by_form }
import ./main { play }

with scenarios, test_tabs

test "an open picture editor keeps what another device has added since" {
  adds_dog = each(true, false)
  play(() => {
    desk = new_desk()
    desk.laptop.click("Picture 1")
    desk.add_tree_and_sun()
    if adds_dog { desk.laptop.click("Add dog") }
    click_all(desk.laptop, ["Done", "Save set"])
    four: List<Thing> = [:box, :cat, :tree, :sun]
    expect desk.saved_things(1) == if adds_dog { four + [Thing.dog] } else { four }
    expect desk.laptop.address() == "/sets"
  })
}

test "a teacher who had already changed that picture is asked which to keep" {
  keeps_own = each(true, false)
  play(() => {
    desk = new_desk()
    click_all(desk.laptop, ["Picture 1", "Add dog"])
    desk.add_tree_and_sun()
    click_all(desk.laptop, ["Done", "Save set"])
    expect desk.saved_things(1) == [:box, :cat, :tree, :sun]
    click_all(desk.laptop, [if keeps_own { "Keep mine" } else { "Use theirs" }, "Save set"])
    expect desk.saved_things(1)
      == if keeps_own { [:box, :cat, :dog] } else { [:box, :cat, :tree, :sun] }
  })
}

table Tool | label: Str {
  add      | "Add dog"
  grow     | "Bigger"
  shrink   | "Smaller"
  flip     | "Flip"
  turn     | "Turn"
  raise    | "In front"
  lower    | "Behind"
  remove   | "Remove"
  nudge    | ""
}

fn use_on_cat(tab: BrowserTab, tool: Tool) {
  tab.press_in("cat", if tool is :nudge { "left" } else { "enter" })
  if tool is not :nudge { tab.click(tool.label) }
}

type StepCount = Int where 0 <= it <= 2

// The laptop uses a tool twice. The tablet saves after `done` of those, and may not be heard in
// time.
test "whatever is done in the picture editor, a thing saved elsewhere stays or she's asked" (
  tool: Tool,
  done: StepCount,
  is_offline: Bool,
) {
  set_time_limit(2m)
  play(() => {
    desk = new_desk()
    desk.laptop.click("Picture 1")
    for i in 0..=2 {
      if i == done {
        if is_offline { desk.laptop.set_network(:offline) }
        desk.add_tree_and_sun()
      }

      if i < 2 and desk.laptop.is_visible(role(:button, "cat")) { use_on_cat(desk.laptop, tool) }
    }

    desk.laptop.set_network(:ok)
    click_all(desk.laptop, ["Done", "Save set"])
    wait(5s)
    expect desk.saved_things(1).has(:tree) and desk.saved_things(1).has(:sun)
    may_clash = done > 0 or is_offline
    expect desk.laptop.address() == "/sets" or (may_clash and is_asked(desk.laptop))
  })
}

test "an open picture editor shows what's saved elsewhere, even if its selected thing has gone" {
  play(() => {
    desk = new_desk()
    desk.laptop.click("Picture 1")
    desk.laptop.press_in("cat", "enter")
    desk.tablet.click("Picture 1")
    use_on_cat(desk.tablet, :remove)
    desk.tablet.click("Done")
    desk.save_on_tablet()
    expect desk.laptop.count(css(".workbench image")) == 1 and not desk.laptop.is_visible("Bigger")
    click_all(desk.laptop, ["Add dog", "Bigger", "Done", "Save set"])
    expect desk.saved_things(1) == [:box, :dog]
  })
}

fn with_three_new_pictures() -> Desk {
  desk = new_desk()
  click_all(desk.laptop, ["Picture 1", "Add dog", "Done", "Picture 2", "Add tree", "Done"])
  click_all(desk.laptop, ["Add a message", "Picture 5", "Add sun", "Done"])
  desk.laptop.type("Message 5", "Sun")
  desk
}

const other_words: List<Text> = [
  "Cat in the box",
  "Cat next to the box",
  "Cat under the box",
  "Sun",
]

test "unsaved pictures come back beside words that were changed elsewhere" {
  absence = each(Absence.leaves, :closes_tab, :reloads, :reloads_after_outage)
  play(() => {
    var desk = with_three_new_pictures()
    desk.go_away(absence)
    desk.tablet.type("Message 1", "The cat sits on the box")
    desk.save_on_tablet()
    desk.come_back(absence)
    expect shown_words(desk.laptop) == ["The cat sits on the box"] + other_words
    expect desk.laptop.count(css("image")) == 11

    desk.laptop.click("Save set")
    expect desk.saved().messages.map(it => Text(it.words))
      == ["The cat sits on the box"] + other_words
    expect desk.saved_things(1) == [:box, :cat, :dog]
    expect desk.saved_things(2) == [:cat, :open_box, :tree] and desk.saved_things(5) == [:sun]
  })
}

test "a message that was removed elsewhere costs only its own changes, and she's told" {
  absence = each(Absence.leaves, :closes_tab, :reloads, :reloads_after_outage)
  puts_back = each(false, true)
  play(() => {
    var desk = with_three_new_pictures()
    desk.go_away(absence)
    desk.tablet.click("Remove message 1")
    desk.save_on_tablet()
    desk.come_back(absence)
    expect shown_words(desk.laptop) == other_words
    expect desk.laptop.has_text(
      css(".alert"),
      "“Cat on the box” was removed on another device, so your changes to it won't be saved.",
    )

    if puts_back { desk.laptop.click("Put it back") }
    desk.laptop.click("Save set")
    expect desk.saved().messages.map(it => Text(it.words))
      == other_words + if puts_back { ["Cat on the box"] } else { [] }
    expect desk.saved_things(1) == [:cat, :open_box, :tree] and desk.saved_things(4) == [:sun]
    if puts_back { expect desk.saved_things(5) == [:box, :cat, :dog] }
  })
}

test "a draft comes back in a new tab, after a sign-out, and after a save that didn't go through" {
  how = each("new tab", "sign-out", "refused", "offline")
  play(() => {
    var desk = with_three_new_pictures()
    if how == "refused" { desk.laptop.type("Message 5", "Cat in the box") }
    if how == "offline" { desk.laptop.set_network(:offline) }
    if how == "refused" or how == "offline" { desk.laptop.click("Save set") }
    wait(1m)
    if how == "offline" { desk.laptop.close() } else { desk.laptop.click("Classes") }
    if how == "sign-out" {
      desk.laptop.click("Sign out")
      desk.tess = signed_in("tess")
      desk.tablet = desk.tess.open_tab("/sets/{desk.id}", browser: "phone")
    }

    desk.tablet.type("Message 1", "The cat sits on the box")
    desk.save_on_tablet()

    desk.laptop = desk.tess.open_tab("/sets/{desk.id}")
    desk.laptop.set_network(:ok)
    if how == "sign-out" {
      sign_in_by_form(desk.laptop, "tess@example.com", "a-password")
    }

    wait(5s)
    expect desk.laptop.value("Message 1") == "The cat sits on the box"
    expect desk.laptop.count(css("image")) == 11
  })
}

test "a picture that both devices changed comes back, and she's asked which to keep" {
  play(() => {
    var desk = with_three_new_pictures()
    desk.go_away(:leaves)
    desk.add_tree_and_sun()
    desk.come_back(:leaves)
    desk.laptop.click("Save set")
    expect desk.saved_things(1) == [:box, :cat, :tree, :sun]
    click_all(desk.laptop, ["Keep mine", "Save set"])
    expect desk.saved_things(1) == [:box, :cat, :dog] and desk.saved_things(5) == [:sun]
  })
}

test "nothing of a set stays on the device once its draft has been saved or canceled" {
  button = each("Save set", "Cancel")
  play(() => {
    laptop = with_three_new_pictures().laptop
    wait(2s)
    expect stores_words(laptop)
    laptop.click(button)
    wait(2s)
    expect not stores_words(laptop)
  })
}

fn stores_words(tab: BrowserTab) -> Bool {
  tab.stored_keys(:unsent)
    .any(key => tab.stored(:unsent, key)?.contains("Cat under the box") == true)
}

test "she's told of a removed message just if she had changed it, even if that's all she changed" {
  (absence, has_changed_it) = (each(Absence.leaves, :reloads), each(true, false))
  play(() => {
    var desk = new_desk()
    if has_changed_it {
      desk.laptop.type("Message 3", "Beside")
    } else {
      desk.laptop.click("Duplicate message 1")
    }

    desk.go_away(absence)
    desk.tablet.click("Remove message 3")
    desk.save_on_tablet()
    desk.come_back(absence)
    expect shown_words(desk.laptop).size == if has_changed_it { 3 } else { 4 }
    expect desk.laptop.count(css(".alert", showing: "was removed"))
      == if has_changed_it { 1 } else { 0 }
  })
}

test "a removed message can't be put back in a full set, until she has made room for it" {
  play(() => {
    var desk = new_desk()
    click_all(desk.laptop, ["Picture 1", "Add dog", "Done"])
    desk.go_away(:leaves)
    desk.tablet.click("Remove message 1")
    for number in 4..=8 {
      desk.tablet.click("Add a message")
      desk.tablet.type("Message {number}", "New {number}")
    }

    eight = shown_words(desk.tablet)
    expect eight.size == 8 and not desk.tablet.is_visible("Add a message")
    for number in 1..=8 { expect desk.tablet.is_disabled("Duplicate message {number}") }
    desk.save_on_tablet()

    desk.come_back(:leaves)
    expect shown_words(desk.laptop) == eight and desk.laptop.is_disabled("Put it back")
    expect desk.laptop.has_text(css(".alert"), "“Cat on the box” was removed on another device")
    click_all(desk.laptop, ["Remove message 8", "Put it back", "Save set"])
    expect desk.saved().messages.map(it => Text(it.words)) == eight[..7] + ["Cat on the box"]
    expect desk.saved_things(8) == [:box, :cat, :dog]
  })
}

// The form is reopened twice here, and this fails if it's late in going back between the two.
test "her first save goes through after a message is taken out, though she had removed another" {
  play(() => {
    var desk = new_desk()
    desk.laptop.click("Remove message 2")
    desk.laptop.type("Message 1", "The cat sits on the box")
    desk.go_away(:closes_tab)
    desk.tablet.click("Remove message 1")
    desk.save_on_tablet()
    desk.come_back(:closes_tab)
    expect desk.laptop.is_visible("Put it back")
    desk.laptop.click("Save set")
    expect desk.laptop.address() == "/sets"
    expect desk.saved().messages.map(it => Text(it.words))
      == ["Cat next to the box", "Cat under the box"]
  })
}

test "a closed tab's draft doesn't freeze another tab when the set is saved elsewhere" {
  absence = each(Absence.stays, :leaves, :reloads)
  play(() => {
    var desk = new_desk()
    second_tab = desk.tess.open_tab("/sets/{desk.id}")
    click_all(second_tab, ["Picture 1", "Add dog", "Done"])
    wait(2s)
    second_tab.close()
    desk.go_away(absence)
    desk.tablet.type("Message 1", "The cat sits on the box")
    desk.save_on_tablet()
    desk.come_back(absence)
    expect desk.laptop.value("Message 1") == "The cat sits on the box"

    desk.laptop.reload()
    wait(2s)
    desk.laptop.click("Save set")
    expect desk.saved().messages[0].words == "The cat sits on the box"
    expect desk.saved_things(1) == [:box, :cat, :dog]
  })
}
