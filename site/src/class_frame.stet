// The heading and tabs that go around each of a class's screens.
import router
import widgets/tabs
import ../../src/classes
import ./isolated_view { Isolated }
import ./layout { Shell }

// A tab's name is the last part of its address.
table ClassTab | label: Str {
  lesson       | "Lesson"
  results      | "Results"
  messages     | "Mix-ups"
  pupils       | "Pupils"
}

pub view ClassFrame(class_id: Text, children: view()) at "/classes/{class_id}" in Shell {
  live class = await Server.classes.one(class_id)
  live current = ClassTab.from_name(router.segments().get(2) else "") else ClassTab.lesson

  <title>{@class.name}</title>
  <h1><Isolated text={@class.name}/></h1>
  <tabs.Tabs
    id="class"
    aria-label="This class"
    items={ClassTab.all}
    selected={@current}
    on.select={router.push("/classes/{class_id}/{value.name}")}
  >
    view label(tab) { {tab.label} }
  </tabs.Tabs>
  <tabs.Panel id="class" class="stack class-panel">children()</tabs.Panel>
}
