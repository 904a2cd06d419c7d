// Names, titles and words that are written from right to left, on screens that aren't.
import test_tabs { BrowserTab, css }
import server/scenarios { as_user, wait }
import ../share/messages { SetContent }
import ./joining { new_room, post_sign_up, Room }
import ./main { play }
import ./playing { post_draw, pupil, watching }
import ./pupils { id_in }
import ./rounds { Lesson }
import ./sets { cat_set }

with scenarios, test_tabs

fn lesson_in(room: Room, names: [Str], content: SetContent) -> Lesson {
  var pupils = Map<Text, scenarios.TestClient>()
  for i, name in names {
    pupils[name] = as_user("pupil{i}").with_login(post_sign_up(room.code, name, "pupil{i}"))
  }

  Lesson { room, set_id: room.teacher.send(Server.sets.add(content)), pupils }
}

// The first message is taken for the second.
fn mix_up(lesson: Lesson, signer: Str, watcher: Str) {
  post_draw(pupil(lesson, signer), 1)
  client = pupil(lesson, watcher)
  client.send(Server.playing.answer(watching(client).turn_id, 2))
}

fn left_to_right(tab: BrowserTab, selector: Str) -> List<Text> {
  (texts, boxes) = (tab.texts(css(selector)), tab.bounding_boxes(css(selector)))
  List
    .filled_by(texts.size, i => (boxes[i].x.to_int_clamped(0, 9999), copy texts[i]))
    .sorted()
    .map(it => it.1)
}

test "Mix-ups and a report keep each name in its place" {
  set_time_limit(2m)
  (ali, sara, omar, layla) = each(("علي", "سارة", "عمر", "ليلى"), ("עלי", "שרה", "עומר", "לילה"))
  play(() => {
    lesson = lesson_in(new_room(), [ali, sara, omar, layla], cat_set())
    lesson.start(["{ali} {sara}", "{omar} {layla}"])
    mix_up(lesson, ali, sara)
    mix_up(lesson, omar, layla)
    lesson.end_round()

    results = "/classes/{lesson.room.id}/results"
    report = lesson.room.teacher.open_tab("{results}/{id_in(lesson.room, sara)}")
    expect report.texts(css(".partners li")) == ["{ali} 0 of 1"]
    (row, name) =
      (report.bounding_box(css(".partners li")), report.bounding_box(css(".partners .name")))
    expect name.x - row.x < 14.0  // Only the padding comes before it.

    tab = lesson.room.teacher.open_tab("/classes/{lesson.room.id}/messages")
    expect tab.texts(css(".mix-ups p.muted")) == ["{ali} to {sara}, {omar} to {layla}"]
    expect left_to_right(tab, ".mix-ups p.muted bdi") == [ali, sara, omar, layla]

    lesson.set_here([ali, sara])
    lesson.start(["{ali} {sara}"])
    mix_up(lesson, ali, sara)
    wait(2s)
    expect tab.texts(css(".mix-ups p.muted")) == ["{ali} to {sara} (2), {omar} to {layla}"]
    expect left_to_right(tab, ".mix-ups p.muted > *") == [ali, sara, "(2)", omar, layla]
  })
}
