// The heading that goes around each of a class's screens.
import ../../src/classes
import ./layout { Shell }

pub view ClassFrame(class_id: Text, children: view()) at "/classes/{class_id}" in Shell {
  live class = await Server.classes.one(class_id)

  <title>{@class.name}</title>
  <h1>{@class.name}</h1>
  children()
}
