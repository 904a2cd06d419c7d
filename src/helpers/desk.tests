// Tess has one set open on a laptop and a tablet.
import test_tabs { BrowserTab, css }
import server/scenarios { TestClient, wait }
import ../../share/messages { SetContent }
import ../../share/pictures { Thing }
import ../sets
import ./accounts { invited }
import ./screens { click_all }

pub data Desk { tess: TestClient, id: Text, laptop: BrowserTab, tablet: BrowserTab }

// The set is a copy of "Where is the cat?", whose first picture is a box and a cat.
pub fn new_desk() -> Desk {
  tess = invited("tess")
  tess.send(Server.sets.add_ready_made())
  id = tess.send(Server.sets.duplicate(tess.send(Server.sets.list())[0].id))
  (laptop, tablet) = (tess.open_tab("/sets/{id}"), tess.open_tab("/sets/{id}", browser: "tablet"))
  Desk { tess, id, laptop, tablet }
}

pub fn Desk.saved(self) -> SetContent { @tess.send(Server.sets.one(@id)).content }

pub fn Desk.saved_things(self, number: Int) -> List<Thing> {
  @saved().messages[number - 1].picture.map(sticker => sticker.thing)
}

pub fn Desk.save_on_tablet(self) {
  @tablet.click("Save set")
  wait(2s)
  expect @tablet.address() == "/sets"
}

pub fn Desk.add_tree_and_sun(self) {
  click_all(@tablet, ["Picture 1", "Add tree", "Add sun", "Done"])
  @save_on_tablet()
}

// How the laptop's editor is interrupted, while the tablet saves.
pub type Absence = leaves | closes_tab | reloads | reloads_after_outage | stays

pub fn Desk.go_away(self, absence: Absence) {
  wait(2s)
  match absence {
    :leaves => @laptop.click("Classes")
    :closes_tab => @laptop.close()
    :reloads_after_outage => @laptop.set_network(:offline)
    :reloads | :stays => {}
  }
}

pub fn Desk.come_back(edit self, absence: Absence) {
  match absence {
    :leaves => {
      @laptop.click("Message sets")
      @laptop.click(css("a[href='/sets/{@id}']"))
    }
    :closes_tab => @laptop = @tess.open_tab("/sets/{@id}")
    :reloads | :reloads_after_outage => {
      @laptop.set_network(:ok)
      @laptop.reload()
    }
    :stays => {}
  }

  wait(2s)
}

pub fn is_asked(tab: BrowserTab) -> Bool { tab.is_visible("Keep mine") }

pub fn shown_words(tab: BrowserTab) -> List<Text> {
  List.filled_by(tab.count(css("textarea")), i => tab.value("Message {i + 1}"))
}
