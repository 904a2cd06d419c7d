// How a turn came out, for one of its two pupils.
import icons { Icon }
import ../../share/isolation { isolated }
import ../../src/outcomes { Outcome }
import ./message_card { MessageCard }

// A miss isn't put down to either of them, since one turn can't show whose it was.
pub fn verdict(outcome: Outcome) -> Text {
  if not outcome.has_landed { return "A mix-up" }
  if outcome.was_signer {
    "Your signing landed!"
  } else {
    "You understood {isolated(outcome.partner)}!"
  }
}

pub view OutcomePictures(outcome: Outcome) {
  live signer = if outcome.was_signer { "You" } else { outcome.partner }
  live watcher = if outcome.was_signer { outcome.partner } else { "You" }

  <div class="outcome">
    <figure class="signing">
      <figcaption><Icon name={icons.hand}/>"{isolated(@signer)} signed"</figcaption>
      <MessageCard message={outcome.signed} shows_words={outcome.shows_words}/>
    </figure>
    <figure class="watching">
      <figcaption><Icon name={icons.eye}/>"{isolated(@watcher)} picked"</figcaption>
      <MessageCard message={outcome.picked} shows_words={outcome.shows_words}/>
    </figure>
  </div>
}
