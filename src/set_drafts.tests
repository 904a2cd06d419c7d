// Makes drawn changes to a set on two devices, and keeps a plain list of them beside it. The tablet
// saves each of its own at once, and the laptop saves at the end.
import test_tabs { BrowserTab, css }
import server/scenarios { wait }
import ../share/messages { SetContent }
import ./helpers/desk { Absence, Desk, is_asked, new_desk, shown_words }
import ./helpers/screens { click_all }
import ./main { play }

with scenarios, test_tabs

// Only the first two messages are changed, so that the devices often pick the same one.
type Id = Int where 1 <= it <= 2
type Change = reword(Id) | redraw(Id) | remove(Id) | add | retitle
type Step = on_laptop(Change) | on_tablet(Change, Absence)
type Steps = List<Step> where it.size <= 6

// A set, as a text for each of its parts. A message goes by its first three words.
type Part = title | words(Text) | picture(Text)

fn label_of(words: Str) -> Text { words.words().list()[..3].join(" ") }

fn parts_of(content: SetContent) -> Map<Part, Text> {
  var parts = Map<Part, Text>()
  parts[:title] = content.title
  for message in content.messages {
    parts[:words(label_of(message.words))] = message.words
    parts[:picture(label_of(message.words))] = message.picture.map(it => it.thing.name).join(" ")
  }

  parts
}

fn label_with(id: Id) -> Text { ["Cat on the", "Cat in the"][id - 1] }

// Returns the parts that it changed, with none for one that it removed. `mark` is new each time.
fn make(tab: BrowserTab, change: Change, mark: Str, thing: Str) -> List<(Part, Text?)> {
  words = shown_words(tab)
  match change {
    :retitle => {
      tab.type("Title", mark)
      [(:title, Text(mark))]
    }
    :add => {
      if words.size >= 6 { return [] }
      (label, number) = ("New on {mark}", words.size + 1)
      click_all(tab, ["Add a message", "Picture {number}", "Add {thing}", "Done"])
      tab.type("Message {number}", label)
      [(:words(label), label), (:picture(label), Text(thing))]
    }
    :reword(id) => {
      at = words.find_where(it => label_of(it) == label_with(id)) else return []
      tab.type("Message {at + 1}", "{words[at]} {mark}")
      [(:words(label_with(id)), "{words[at]} {mark}")]
    }
    :redraw(id) => {
      at = words.find_where(it => label_of(it) == label_with(id)) else return []
      click_all(tab, ["Picture {at + 1}", "Add {thing}"])
      things = things_in_editor(tab)
      tab.click("Done")
      [(:picture(label_with(id)), things)]
    }
    :remove(id) => {
      at = words.find_where(it => label_of(it) == label_with(id)) else return []
      tab.click("Remove message {at + 1}")
      [(:words(label_with(id)), none), (:picture(label_with(id)), none)]
    }
  }
}

fn things_in_editor(tab: BrowserTab) -> Text {
  labels = List.filled_by(tab.count(css(".workbench image")), i => {
    tab.attribute(css(".workbench image:nth-of-type({i + 1})"), "aria-label") else never
  })

  labels.map(label => label.replace(" ", "_")).join(" ")
}

// `unsaved` has the laptop's changes. `clashes` has those of its parts that the tablet has saved
// since, and all that the tablet has removed.
data Model { desk: Desk, unsaved: Map<Part, Text?> = Map(), clashes: Set<Part> = Set() }

// Removing a message clashes with any change to it.
fn Model.has_clash(self, part: Part) -> Bool {
  if @unsaved.get(part) is some(none) and part is :words(label) | :picture(label) {
    return @clashes.has(:words(label)) or @clashes.has(:picture(label))
  }

  @clashes.has(part)
}

fn expect_both_kept(steps: [Step]) {
  play(() => {
    var model = Model { desk: new_desk() }

    // Added messages may then share a picture.
    model.desk.tablet.click("Show pupils the words under each picture")
    model.desk.save_on_tablet()
    for i, step in steps {
      match step {
        :on_laptop(change) => for (part, value) in make(
          model.desk.laptop,
          change,
          "laptop{i}",
          "dog",
        ) {
          model.unsaved[part] = value
        }
        :on_tablet(change, absence) => {
          model.desk.go_away(absence)
          model.desk.tablet.visit("/sets/{model.desk.id}")
          for (part, value) in make(model.desk.tablet, change, "tablet{i}", "tree") {
            if value is none or model.unsaved.has(part) { _ = model.clashes.add(part) }
          }

          model.desk.save_on_tablet()
          model.desk.come_back(absence)
        }
      }
    }

    // She answers each question with "Use theirs", so nothing that the tablet saved may be undone.
    var expected = parts_of(model.desk.saved())
    for part, value in model.unsaved {
      if model.has_clash(part) { continue }
      if value is some(text) { expected[part] = text } else { _ = expected.swap_remove(part) }
    }

    save_with_theirs(model.desk.laptop)
    expect parts_of(model.desk.saved()) == expected
  })
}

fn save_with_theirs(tab: BrowserTab) {
  tab.click("Save set")
  wait(2s)
  if tab.address() == "/sets" { return }

  // There may be several such buttons, so she goes to each with the keyboard.
  tab.focus("Title")
  while is_asked(tab) {
    tab.press("tab")
    if tab.is_visible(css("button:focus", text: "Use theirs")) { tab.press("enter") }
  }

  tab.click("Save set")
  wait(2s)
  expect tab.address() == "/sets"
}

test "a save keeps both devices' changes, and undoes none of the other's" (steps: Steps) {
  set_time_limit(2m)
  expect_both_kept(steps)
}

// Drawn steps seldom have both devices on one message.
test "any two changes to one message leave the rest of a draft alone" {
  set_time_limit(2m)
  (own, other) =
    (each(Change.reword(1), :redraw(1), :remove(1)), each(Change.reword(1), :redraw(1), :remove(1)))
  expect_both_kept([
    :on_laptop(own),
    :on_laptop(:redraw(2)),
    :on_laptop(:add),
    :on_tablet(other, :leaves),
    :on_tablet(:reword(2), :closes_tab),
  ])
}

test "several clashes are each asked about" {
  expect_both_kept([
    :on_laptop(:redraw(1)),
    :on_laptop(:reword(2)),
    :on_laptop(:retitle),
    :on_laptop(:add),
    :on_tablet(:redraw(1), :leaves),
    :on_tablet(:reword(2), :reloads),
    :on_tablet(:retitle, :closes_tab),
    :on_tablet(:add, :leaves),
  ])
}
