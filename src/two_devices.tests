// Tess has one set open on a laptop and a tablet.
import test_tabs { BrowserTab, css }
import server/scenarios { TestClient, wait }
import ../share/messages { SetContent }
import ../share/pictures { Thing }
import ./main { play }
import ./people { invited }
import ./sets

with scenarios, test_tabs

data Desk { tess: TestClient, id: Text, laptop: BrowserTab, tablet: BrowserTab }

// The set is a copy of "Where is the cat?", whose first picture is a box and a cat.
fn new_desk() -> Desk {
  tess = invited("tess")
  tess.send(Server.sets.add_ready_made())
  id = tess.send(Server.sets.duplicate(tess.send(Server.sets.list())[0].id))
  (laptop, tablet) = (tess.open_tab("/sets/{id}"), tess.open_tab("/sets/{id}", browser: "tablet"))
  Desk { tess, id, laptop, tablet }
}

fn Desk.saved(self) -> SetContent { @tess.send(Server.sets.one(@id)).content }

fn Desk.saved_things(self, number: Int) -> List<Thing> {
  @saved().messages[number - 1].picture.map(sticker => sticker.thing)
}

fn Desk.save_on_tablet(self) {
  @tablet.click("Save set")
  wait(2s)
  expect @tablet.address() == "/sets"
}

fn click_all(tab: BrowserTab, targets: [Str]) {
  for target in targets { tab.click(target) }
}

fn Desk.add_tree_and_sun(self) {
  click_all(@tablet, ["Picture 1", "Add tree", "Add sun", "Done"])
  @save_on_tablet()
}

test "an open picture editor keeps what another device has added since" {
  adds_dog = each(true, false)
  play(() => {
    desk = new_desk()
    desk.laptop.click("Picture 1")
    desk.add_tree_and_sun()
    if adds_dog { desk.laptop.click("Add dog") }
    click_all(desk.laptop, ["Done", "Save set"])
    four: List<Thing> = [:box, :cat, :tree, :sun]
    expect desk.saved_things(1) == if adds_dog { four + [Thing.dog] } else { four }
    expect desk.laptop.address() == "/sets"
  })
}

test "a teacher who had already changed that picture is asked which to keep" {
  keeps_own = each(true, false)
  play(() => {
    desk = new_desk()
    click_all(desk.laptop, ["Picture 1", "Add dog"])
    desk.add_tree_and_sun()
    click_all(desk.laptop, ["Done", "Save set"])
    expect desk.saved_things(1) == [:box, :cat, :tree, :sun]
    click_all(desk.laptop, [if keeps_own { "Keep mine" } else { "Use theirs" }, "Save set"])
    expect desk.saved_things(1)
      == if keeps_own { [:box, :cat, :dog] } else { [:box, :cat, :tree, :sun] }
  })
}
