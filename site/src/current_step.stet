// The step that a player is on, for a pupil's Play screen and a teacher's check screen alike.
import icons { Icon }
import ../../share/check_results { check_length }
import ../../share/isolation { isolated }
import ../../src/checks
import ../../src/outcomes { Outcome }
import ../../src/playing
import ../../src/steps { InCheck, Resting, Step }
import ./outcome_view { OutcomePictures, verdict }
import ./turn_views { SignerView, WatcherView }

// The turn whose outcome the player has finished looking at.
var dismissed_turn_id = ""

// `children` is drawn when there's nothing to play.
pub view CurrentStep(step: Step, last: Outcome?, in_check: InCheck?, children: view()) {
  if last is some(outcome) and outcome.turn_id != @dismissed_turn_id {
    if in_check is some(check) { <TurnCount number={check.answered}/> }
    <header class="banner" class.landed={outcome.has_landed} role="status">
      <Icon name={if outcome.has_landed { icons.check } else { icons.shuffle }}/>
      <h1>{verdict(outcome)}</h1>
    </header>
    <OutcomePictures outcome={outcome}/>
    if not outcome.has_landed { <p>"Show each other how you would sign these two."</p> }
    <button class="primary big" on.click={@dismissed_turn_id = outcome.turn_id}>
      "Next"
      <Icon name={icons.arrow_right}/>
    </button>
  } else {
    if in_check is some(check) and step is not :waiting { <TurnCount number={check.answered + 1}/> }
    match step {
      :signing(turn) => <SignerView
        key={turn.turn_id}
        turn={turn}
        on.draw={await draw(turn.turn_id, in_check)}
      />
      :watching(turn) => <WatcherView
        key={turn.turn_id}
        turn={turn}
        on.answer={await answer(turn.turn_id, in_check, value)}
      />
      :resting(others) => <RestingView others={others}/>
      :waiting => children()
    }
  }
}

fn draw(turn_id: Str, in_check: InCheck?) {
  if in_check is some(check) {
    await Server.checks.draw(check.id, check.answered + 1)
  } else {
    await Server.playing.draw(turn_id)
  }
}

fn answer(turn_id: Str, in_check: InCheck?, message_id: Int) {
  if in_check is some(check) {
    await Server.checks.answer(check.id, check.answered + 1, message_id)
  } else {
    await Server.playing.answer(turn_id, message_id)
  }
}

view TurnCount(number: Int) {
  <span class="badge turn-count">"Turn {number} of {check_length}"</span>
}

view RestingView(others: Resting) {
  <div class="idle">
    <Icon name={icons.users}/>
    <h1>"You're with {isolated(others.signer)} and {isolated(others.watcher)}"</h1>
    <p>"{isolated(others.signer)} is signing now. Your turn is next."</p>
  </div>
}
