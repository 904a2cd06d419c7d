import calls { Edit }
import test_tabs { css, open_tab }
import server/scenarios { Reply }
import ../share/messages { Message, SetContent }
import ./account
import ./classes
import ./helpers/accounts { invited, signed_in }
import ./helpers/school { id_in, new_room, post_sign_up }
import ./helpers/screens { join_by_form }
import ./joining
import ./main { play }
import ./people
import ./pupils
import ./sets

with scenarios

// Ways to write "Zoé B" that a pupil can't tell from it.
fn any_twin() -> Text {
  gap = each(" ", "  ", "\n", " \t", "\u{a0}", " \u{200b} ")
  unseen = each("", "\u{ad}", "\u{200b}", "\u{200e}", "\u{2060}")
  "{unseen} {each("zo", "Zo{unseen}")}{each("é", "e\u{301}")}{gap}B{unseen}"
}

// The last two differ only by characters that are unseen themselves, but change an emoji.
const different: List<(Text, Text)> = [
  ("Zoé B", "ZoéB"),
  ("Zoé B", "Zoe B"),
  ("👩\u{200d}🍳", "👩🍳"),
  (
    "🏴\u{e0067}\u{e0062}\u{e0073}\u{e0063}\u{e0074}\u{e007f}",
    "🏴\u{e0067}\u{e0062}\u{e0077}\u{e006c}\u{e0073}\u{e007f}",
  ),
]

test "texts that look the same are refused by every call that puts two side by side" {
  twin = any_twin()
  play(() => {
    // Each refusal asks for something that the caller is able to do.
    for (reply, advice) in put_side_by_side("Zoé B", twin) {
      expect reply.status() == 400 and reply.contains(advice)
    }
  })
}

test "texts that look different are accepted by them all" {
  (first, second) = each(different)
  play(() => {
    for (reply, _) in put_side_by_side(first, second) { expect reply.status() == 200 }
  })
}

// Each reply comes with what its caller could do about a clash.
fn put_side_by_side(first: Str, second: Str) -> List<(Reply, Text)> {
  tess = invited("tess")
  (apart, both) = (set_of(first, "other"), set_of(first, second))
  set_id = tess.send(Server.sets.add(apart))

  rooms = ["ria", "rob", "roy"].map(teacher => new_room(teacher))
  for i, room in rooms {
    expect post_sign_up(room.code, first, "first{i}").status() == 200
  }

  _ = rooms[1].pupil("Bo")

  old_room = new_room("ona")
  mover = scenarios.as_user("mover").with_login(post_sign_up(old_room.code, second, "mover"))
  old_room.teacher.send(Server.pupils.remove(id_in(old_room, second)))

  renaming = Server.pupils.rename(id_in(rooms[1], "Bo"), Edit.of("Bo", second))
  [
    (tess.post_call(Server.sets.add(both)), "Change one of them"),
    (tess.post_call(Server.sets.update(set_id, Edit.of(apart, both))), "Change one of them"),
    (post_sign_up(rooms[0].code, second, "second"), "Add a letter"),
    (rooms[1].teacher.post_call(renaming), "Add a letter"),
    (mover.post_call(Server.joining.join(rooms[2].code)), "Ask the teacher"),
  ]
}

fn set_of(first: Str, second: Str) -> SetContent {
  SetContent {
    title: "Two",
    messages: [Message { id: 1, words: first }, Message { id: 2, words: second }],
  }
}

const taken = "Someone in this class has that name. Add a letter of the last name."

const refused_names: List<(Text, Text)> = [
  ("Ann\u{200d}", taken),
  ("A\u{200c}nn", taken),
  ("Ann\u{e0067}", taken),
  ("\u{3164}", "That name would look blank. Type it in letters that show."),
  ("a  FORMER pupil", "That's how a deleted pupil is shown. Choose another name."),
]

test "a pupil's name is refused if it's a classmate's, blank or a deleted pupil's" with test_tabs {
  play(() => {
    room = new_room()
    _ = (room.pupil("Ann"), room.pupil("Ben"))
    (visitor, tess) =
      (open_tab("/?code={room.code}"), room.teacher.open_tab("/classes/{room.id}/pupils"))
    for step in ["Options for Ben", "Rename"] { tess.click(step) }
    for (name, refusal) in refused_names {
      join_by_form(visitor, name, "newcomer")
      tess.type("Name", name)
      tess.click("Save")
      expect visitor.is_visible(refusal) and tess.is_visible(refusal)
    }

    persian = "علی\u{200c}رضا"
    join_by_form(visitor, persian, "newcomer")
    expect visitor.texts(css(".me bdi")) == [persian]
    expect room.teacher.send(Server.pupils.list(room.id)).map(it => Text(it.name))
      == ["Ann", "Ben", persian]
  })
}

test "a set is refused if a message is another with a joiner, or is blank" {
  play(() => {
    tess = invited("tess")
    expect tess.send(Server.sets.add(set_of("cat on box", "cat on box\u{200d}"))) fails e
      and e.message == "Messages 1 and 2 say the same thing. Change one of them."
    expect tess.send(Server.sets.add(set_of("cat on box", "\u{3164}"))) fails e
      and e.message == "Message 2 would look blank. Write it in letters that show."
  })
}

// Unicode's own list, with the controls that aren't spaces and four more that a browser doesn't
// draw.
fn invisible_characters() -> List<Char> {
  ranges = (unicode.property_ranges("Default_Ignorable_Code_Point") else never)
    + [0, 8, 0xe, 0x1f, 0x7f, 0x84, 0x86, 0x9f, 0xfff9, 0xfffc]
  var found = List<Char>()
  for range in ranges.chunks(2) {
    for code in range[0]..=range[1] { found.push(Char.of(code) else never) }
  }

  found
}

test "no invisible character makes a difference anywhere outside an emoji" {
  set_time_limit(2m)
  (before, after) = each(
    ("", "Ann"),
    ("A", "nn"),
    ("Ann", ""),
    ("Ann ", " B"),
    ("Zoe", "\u{301}"),
    ("علی", "رضا"),
    ("1", "2"),
    ("a", "🍳"),
    ("👩", "a"),
    ("👩", ""),
    ("👩\u{200d}🍳", ""),
    ("🏴", ""),
    (different[3].0, ""),
  )
  for character in invisible_characters() {
    expect look_the_same("{before}{character}{after}", "{before}{after}")
  }
}

test "only a joiner that joins two emoji, or a whole flag's tags, make a difference" {
  for (first, second) in [("👩🏽", "🍳"), ("🏳\u{fe0f}", "🌈"), ("👩\u{200d}👩", "👧")] {
    expect not look_the_same("{first}\u{200d}{second}", "{first}{second}")
    for broken in ["\u{200c}", "\u{200d}\u{200d}", "\u{200b}\u{200d}", "\u{200d}\u{200b}"] {
      expect look_the_same("{first}{broken}{second}", "{first}{second}")
    }
  }

  expect not look_the_same(different[3].0, "🏴")
  expect look_the_same("a\u{e0067}\u{e0062}\u{e007f}", "a")
}

test "whatever would look blank is refused by every call that saves a name, a title or words" {
  // A joiner alone never gets this far, since the types refuse it.
  blank =
    each("\u{3164}", "\u{200d}\u{ffa0}", " \u{200c}\u{e0067}\u{a0}", "\u{2800}", "\u{1}\u{fe0f}")
  play(() => {
    room = new_room()
    (tess, _) = (room.teacher, room.pupil("Bo"))
    apart = set_of("one", "two")
    set_id = tess.send(Server.sets.add(apart))
    var replies = [
      post_sign_up(room.code, blank, "newcomer"),
      tess.post_call(Server.pupils.rename(id_in(room, "Bo"), Edit.of("Bo", blank))),
      tess.post_call(Server.account.rename(Edit.of("tess", blank))),
      tess.post_call(Server.classes.add(blank)),
      tess.post_call(Server.classes.rename(room.id, Edit.of("tess's class", blank))),
      signed_in("admin").post_call(Server.people.invite(blank, "new@example.com")),
    ].map(it => copy it)
    for content in [set_of("one", blank), SetContent { ..apart, title: blank }] {
      replies.push(tess.post_call(Server.sets.add(content)))
      replies.push(tess.post_call(Server.sets.update(set_id, Edit.of(apart, content))))
    }

    for reply in replies {
      expect reply.status() == 400 and reply.contains("would look blank")
    }
  })
}

test "no pupil can be given the name that a deleted one is shown by" {
  name = each(
    "A former pupil",
    " a\tFormer\u{a0}PUPIL ",
    "Aformerpupil",
    "A for\u{200d}mer\u{3164}pupil",
  )
  play(() => {
    room = new_room()
    _ = room.pupil("Bo")
    renaming = Server.pupils.rename(id_in(room, "Bo"), Edit.of("Bo", name))
    for reply in [post_sign_up(room.code, name, "newcomer"), room.teacher.post_call(renaming)] {
      expect reply.status() == 400 and reply.contains("Choose another name")
    }
  })
}
