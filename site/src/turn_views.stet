// The two sides of a turn.
import icons { Icon }
import ../../share/isolation { isolated }
import ../../src/steps { Signing, Watching }
import ./message_card { MessageCard }

// The message starts covered, even after a reload, since the watcher is sitting opposite.
pub view SignerView(turn: Signing, on.draw) {
  var is_showing = false

  action show() {
    skip if running

    if turn.secret is none { await on.draw() }
    @is_showing = true
  }

  <header class="banner signing" role="status">
    <Icon name={icons.hand}/>
    <h1>"Sign to {isolated(turn.partner)}"</h1>
  </header>
  if @is_showing and turn.secret is some(message) {
    <div class="secret"><MessageCard message={message} shows_words={turn.shows_words}/></div>
    <p>"Sign this. Then {isolated(turn.partner)} picks an answer."</p>
    <button class="big" on.click={@is_showing = false}>
      <Icon name={icons.eye_off}/>"Hide it"
    </button>
  } else {
    <button class="secret cover signing" on.click={show()}>
      <Icon name={icons.lock}/>
      "Show my message"
    </button>
    <p>"Don't let {isolated(turn.partner)} see your screen."</p>
  }
}

// Picking and sending are two steps, since a slip of the finger couldn't be taken back.
pub view WatcherView(turn: Watching, on.answer: Int) {
  var picked_id: Int? = none

  <header class="banner watching" role="status">
    <Icon name={icons.eye}/>
    <h1>"Watch {isolated(turn.partner)}"</h1>
  </header>
  <p role="status">
    if turn.is_ready {
      "Which one did {isolated(turn.partner)} sign?"
    } else {
      "{isolated(turn.partner)} is getting ready…"
    }
  </p>
  <div class="options watching" class.many={turn.options.size is 3 | 5..=8}>
    for option in turn.options {
      <button
        class="plain"
        aria-label={option.words}
        aria-pressed={@picked_id == option.id}
        disabled={not turn.is_ready}
        on.click={@picked_id = option.id}
      >
        <MessageCard message={option} shows_words={turn.shows_words}/>
        <Icon name={icons.check}/>
      </button>
    }
  </div>
  <button
    class="primary big"
    disabled={@picked_id is none}
    on.click={await on.answer(@picked_id else return)}
  >
    <Icon name={icons.send}/>
    "Send my answer"
  </button>
}
