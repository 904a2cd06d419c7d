// Which of a set's messages get through, and which are taken for others.
import ../../share/isolation { isolated }
import ../../src/class_results { MessageScore }
import ./class_frame { ClassFrame }
import ./message_card { MessageCard }
import ./mix_up_list { MixUpList }
import ./score_views { Meter }

view MixUps(class_id: Text, edit set: Text = "") at "/classes/{class_id}/messages" in ClassFrame {
  live found = await Server.class_results.by_message(class_id, @set)

  if @found is some(results) {
    <div class="stack">
      <label class="short-form">
        "Message set"
        <select value={results.set_id} on.change={@set = value}>
          for choice in results.choices {
            <option value={choice.id}>{isolated(choice.title)}</option>
          }
        </select>
      </label>
      <ul class="message-grid message-scores">
        for score in results.messages key score.message.id { <MessageResult score={score}/> }
      </ul>
    </div>
    <div class="stack">
      <hgroup>
        <h2>"What gets confused"</h2>
        <p>"If many different pairs make the same mix-up, it's one to teach the whole class."</p>
      </hgroup>
      if results.mix_ups.is_empty() { <p class="empty">"Every message has landed so far."</p> }
      <MixUpList key={results.set_id} mix_ups={results.mix_ups}/>
    </div>
  } else {
    <p class="empty">"Once a turn has been played, you'll see here which messages get confused."</p>
  }
}

view MessageResult(score: MessageScore) {
  <li class="card stack">
    <MessageCard message={score.message}/>
    <Meter landed={score.landed} played={score.played}/>
    <p>
      if score.played == 0 {
        "Hasn't come up yet"
      } else {
        "Landed {score.landed} of {score.played}"
      }
    </p>
  </li>
}
