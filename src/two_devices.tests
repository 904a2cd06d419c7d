// Tess has one set open on a laptop and a tablet.
import test_tabs { BrowserTab, css }
import server/scenarios { TestClient, wait }
import ../share/messages { SetContent }
import ../share/pictures { Thing }
import ./main { play }
import ./people { invited }
import ./sets

with scenarios, test_tabs

data Desk { tess: TestClient, id: Text, laptop: BrowserTab, tablet: BrowserTab }

// The set is a copy of "Where is the cat?", whose first picture is a box and a cat.
fn new_desk() -> Desk {
  tess = invited("tess")
  tess.send(Server.sets.add_ready_made())
  id = tess.send(Server.sets.duplicate(tess.send(Server.sets.list())[0].id))
  (laptop, tablet) = (tess.open_tab("/sets/{id}"), tess.open_tab("/sets/{id}", browser: "tablet"))
  Desk { tess, id, laptop, tablet }
}

fn Desk.saved(self) -> SetContent { @tess.send(Server.sets.one(@id)).content }

fn Desk.saved_things(self, number: Int) -> List<Thing> {
  @saved().messages[number - 1].picture.map(sticker => sticker.thing)
}

fn Desk.save_on_tablet(self) {
  @tablet.click("Save set")
  wait(2s)
  expect @tablet.address() == "/sets"
}

fn click_all(tab: BrowserTab, targets: [Str]) {
  for target in targets { tab.click(target) }
}

fn Desk.add_tree_and_sun(self) {
  click_all(@tablet, ["Picture 1", "Add tree", "Add sun", "Done"])
  @save_on_tablet()
}

test "an open picture editor keeps what another device has added since" {
  adds_dog = each(true, false)
  play(() => {
    desk = new_desk()
    desk.laptop.click("Picture 1")
    desk.add_tree_and_sun()
    if adds_dog { desk.laptop.click("Add dog") }
    click_all(desk.laptop, ["Done", "Save set"])
    four: List<Thing> = [:box, :cat, :tree, :sun]
    expect desk.saved_things(1) == if adds_dog { four + [Thing.dog] } else { four }
    expect desk.laptop.address() == "/sets"
  })
}

test "a teacher who had already changed that picture is asked which to keep" {
  keeps_own = each(true, false)
  play(() => {
    desk = new_desk()
    click_all(desk.laptop, ["Picture 1", "Add dog"])
    desk.add_tree_and_sun()
    click_all(desk.laptop, ["Done", "Save set"])
    expect desk.saved_things(1) == [:box, :cat, :tree, :sun]
    click_all(desk.laptop, [if keeps_own { "Keep mine" } else { "Use theirs" }, "Save set"])
    expect desk.saved_things(1)
      == if keeps_own { [:box, :cat, :dog] } else { [:box, :cat, :tree, :sun] }
  })
}

table Tool | label: Str {
  add      | "Add dog"
  grow     | "Bigger"
  shrink   | "Smaller"
  flip     | "Flip"
  turn     | "Turn"
  raise    | "In front"
  lower    | "Behind"
  remove   | "Remove"
  nudge    | ""
}

fn use_on_cat(tab: BrowserTab, tool: Tool) {
  tab.press_in("cat", if tool is :nudge { "left" } else { "enter" })
  if tool is not :nudge { tab.click(tool.label) }
}

fn is_asked(tab: BrowserTab) -> Bool { tab.is_visible("Keep mine") }

type StepCount = Int where 0 <= it <= 2

// The tablet saves after `done` of the laptop's steps, and the laptop may not hear of it in time.
test "whatever is done in the picture editor, a thing saved elsewhere stays or she's asked" (
  first: Tool,
  second: Tool,
  done: StepCount,
  is_offline: Bool,
) {
  set_time_limit(2m)
  play(() => {
    desk = new_desk()
    desk.laptop.click("Picture 1")
    for i in 0..=2 {
      if i == done {
        if is_offline { desk.laptop.set_network(:offline) }
        desk.add_tree_and_sun()
      }

      if i < 2 and desk.laptop.is_visible("cat") { use_on_cat(desk.laptop, [first, second][i]) }
    }

    desk.laptop.set_network(:ok)
    click_all(desk.laptop, ["Done", "Save set"])
    wait(5s)
    expect desk.saved_things(1).has(:tree) and desk.saved_things(1).has(:sun)
    may_clash = done > 0 or is_offline
    expect desk.laptop.address() == "/sets" or (may_clash and is_asked(desk.laptop))
  })
}

test "an open picture editor shows what's saved elsewhere, even if its selected thing has gone" {
  play(() => {
    desk = new_desk()
    desk.laptop.click("Picture 1")
    desk.laptop.press_in("cat", "enter")
    desk.tablet.click("Picture 1")
    use_on_cat(desk.tablet, :remove)
    desk.tablet.click("Done")
    desk.save_on_tablet()
    expect desk.laptop.count(css(".workbench image")) == 1 and not desk.laptop.is_visible("Bigger")
    click_all(desk.laptop, ["Add dog", "Bigger", "Done", "Save set"])
    expect desk.saved_things(1) == [:box, :dog]
  })
}
