// Starts a check and plays its turns, by calling the server.
import calls { ExportCall }
import server/scenarios { Reply, TestClient }
import ../checks
import ../outcomes { Outcome }
import ../playing
import ../scoring { Part }
import ../steps { Step }
import ./sample_sets { other_than }
import ./school { id_in, Lesson, pupil }

pub fn starting(lesson: Lesson, name: Str, part: Part) -> ExportCall<Text> {
  Server.checks.start(lesson.room.id, id_in(lesson.room, name), part, lesson.set_id)
}

// Returns the check's id.
pub fn start_check(lesson: Lesson, name: Str, part: Part) -> ignorable Text {
  lesson.room.teacher.send(starting(lesson, name, part))
}

// A check that has been started, with the clients of its two players. `part` is the pupil's.
pub data Started { id: Text, part: Part, signer: TestClient, watcher: TestClient }

pub fn started(lesson: Lesson, name: Str, part: Part) -> Started {
  (id, child, teacher) = (start_check(lesson, name, part), pupil(lesson, name), lesson.room.teacher)
  if part is :signer {
    Started { id, part, signer: child, watcher: teacher }
  } else {
    Started { id, part, signer: teacher, watcher: child }
  }
}

// The step that this player is shown, and the turn before.
pub fn Started.shown_to(self, player: Part) -> (Step, Outcome?) {
  client = if player is :signer { @signer } else { @watcher }
  if player == @part {
    sent = client.send(Server.playing.now()) else never
    (sent.step, sent.last)
  } else {
    sent = client.send(Server.checks.now(@id))
    (sent.step, sent.last)
  }
}

// The id of the message that the signer is shown.
pub fn Started.secret(self) -> Int {
  :signing(turn) = @shown_to(:signer).0 else panic("they aren't signing")
  turn.secret?.id else panic("it hasn't been drawn")
}

// Has the signer draw this one of the cat set's messages, by scripting the server's random number.
pub fn Started.post_draw(self, number: Int, message_id: Int) -> ignorable Reply {
  last_signed = @shown_to(:signer).1?.signed.id
  position = [1, 2, 3, 4].filter(id => id != last_signed).find(message_id)
  Random.below.answer_next(position else panic("that one was just signed"))
  reply = @signer.post_call(Server.checks.draw(@id, number))
  expect (reply.status(), @secret()) == (200, message_id)
  reply
}

// Plays turns from number `first` on, each of which is + if it lands or - if it doesn't.
pub fn Started.play_turns(self, turns: Str, first: Int = 1) {
  for i, mark in turns.bytes {
    number = first + i
    signed = (number - 1) % 4 + 1
    @post_draw(number, signed)
    picked = if mark == '+' { signed } else { other_than(signed) }
    @watcher.send(Server.checks.answer(@id, number, picked))
  }
}
