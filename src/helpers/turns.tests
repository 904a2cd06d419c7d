// Plays a round's turns by calling the server, as the pupils' pages would.
import server/scenarios { Reply, TestClient }
import ../playing
import ../steps { Signing, Step, Watching }
import ./sample_sets { other_than }
import ./school { Lesson, pupil }

pub fn step(client: TestClient) -> Step { copy (client.send(Server.playing.now()) else never).step }

pub fn signing(client: TestClient) -> Signing {
  :signing(turn) = step(client) else panic("they aren't signing")
  copy turn
}

pub fn watching(client: TestClient) -> Watching {
  :watching(turn) = step(client) else panic("they aren't watching")
  copy turn
}

// Has the signer look at their message, and returns the turn's id and the message's.
pub fn drawn(signer: TestClient) -> (Text, Int) {
  turn_id = signing(signer).turn_id
  signer.send(Server.playing.draw(turn_id))
  (turn_id, (signing(signer).secret else panic("it was drawn")).id)
}

// Has the signer draw this one of the cat set's messages, by scripting the server's random number.
pub fn post_draw(signer: TestClient, message_id: Int) -> ignorable Reply {
  turn_id = signing(signer).turn_id
  Random.below.answer_next(message_id - 1)
  reply = signer.post_call(Server.playing.draw(turn_id))
  expect signing(signer).secret?.id == message_id
  reply
}

// Plays a turn, and returns the id of the message that was signed.
pub fn play_turn(lesson: Lesson, signer: Str, watcher: Str, lands: Bool = true) -> ignorable Int {
  (turn_id, signed) = drawn(pupil(lesson, signer))
  picked = if lands { signed } else { other_than(signed) }
  pupil(lesson, watcher).send(Server.playing.answer(turn_id, picked))
  signed
}

// Plays a turn in which these two of the cat set's messages are signed and picked.
pub fn play_chosen_turn(lesson: Lesson, signer: Str, watcher: Str, signed: Int, picked: Int) {
  post_draw(pupil(lesson, signer), signed)
  client = pupil(lesson, watcher)
  client.send(Server.playing.answer(watching(client).turn_id, picked))
}

// Plays such a turn in a round of its own. The other pupils are marked away, so that these two may
// play each other again.
pub fn stage_turn(lesson: Lesson, signer: Str, watcher: Str, signed: Int, picked: Int) {
  lesson.set_here([signer, watcher])
  lesson.start(["{signer} {watcher}"])
  play_chosen_turn(lesson, signer, watcher, signed, picked)
  lesson.end_round()
}

// Plays the turns of a pair or a ring, which is written as "Ann Ben". They all land, except those
// that are signed by `missers`.
pub fn play_group(lesson: Lesson, group: Str, missers: [Str] = []) {
  names = group.words().list()
  for i, signer in names {
    play_turn(lesson, signer, names[(i + 1) % names.size], lands: not missers.has(signer))
  }
}

pub fn play_round(lesson: Lesson, groups: [Str], missers: [Str] = []) {
  lesson.start(groups)
  for group in groups { play_group(lesson, group, missers) }
}
