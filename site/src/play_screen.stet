// A pupil's first screen, which moves on by itself as their teacher and their partner act. It uses
// few words and no sound, and each role has its own color and icon.
import icons { Icon }
import ../../share/check_results { check_length }
import ../../share/isolation { isolated }
import ../../src/checks
import ../../src/joining
import ../../src/outcomes { Outcome }
import ../../src/playing { InCheck, Play, Resting, Step }
import ./isolated_view { Isolated }
import ./layout { Field, Shell }
import ./outcome_view { OutcomePictures, verdict }
import ./turn_views { SignerView, WatcherView }

// The turn whose outcome the player has finished looking at.
var dismissed_turn_id = ""

view PlayScreen() at "/play" in Shell {
  live now = await Server.playing.now()

  <div class="play" tabindex="-1">
    if @now is some(play) {
      <CurrentStep step={play.step} last={play.last} in_check={play.in_check}>
        <WaitingView play={play}/>
      </CurrentStep>
    } else {
      <JoinAnotherClass/>
    }
  </div>
}

// A teacher plays a check with this too. `children` is drawn when there's nothing to play.
pub view CurrentStep(step: Step, last: Outcome?, in_check: InCheck?, children: view()) {
  if last is some(outcome) and outcome.turn_id != @dismissed_turn_id {
    if in_check is some(check) { <TurnCount number={check.answered}/> }
    <header class="banner" class.landed={outcome.has_landed} role="status">
      <Icon name={if outcome.has_landed { icons.check } else { icons.shuffle }}/>
      <h1>{verdict(outcome)}</h1>
    </header>
    <OutcomePictures outcome={outcome}/>
    if not outcome.has_landed { <p>"Show each other how you would sign these two."</p> }
    <button class="primary big" on.click={@dismissed_turn_id = outcome.turn_id}>
      "Next"
      <Icon name={icons.arrow_right}/>
    </button>
  } else {
    if in_check is some(check) and step is not :waiting { <TurnCount number={check.answered + 1}/> }
    match step {
      :signing(turn) => <SignerView
        key={turn.turn_id}
        turn={turn}
        on.draw={await draw(turn.turn_id, in_check)}
      />
      :watching(turn) => <WatcherView
        key={turn.turn_id}
        turn={turn}
        on.answer={await answer(turn.turn_id, in_check, value)}
      />
      :resting(others) => <RestingView others={others}/>
      :waiting => children()
    }
  }
}

fn draw(turn_id: Str, in_check: InCheck?) {
  if in_check is some(check) {
    await Server.checks.draw(check.id, check.answered + 1)
  } else {
    await Server.playing.draw(turn_id)
  }
}

fn answer(turn_id: Str, in_check: InCheck?, message_id: Int) {
  if in_check is some(check) {
    await Server.checks.answer(check.id, check.answered + 1, message_id)
  } else {
    await Server.playing.answer(turn_id, message_id)
  }
}

view TurnCount(number: Int) {
  <span class="badge turn-count">"Turn {number} of {check_length}"</span>
}

view RestingView(others: Resting) {
  <div class="idle">
    <Icon name={icons.users}/>
    <h1>"You're with {isolated(others.signer)} and {isolated(others.watcher)}"</h1>
    <p>"{isolated(others.signer)} is signing now. Your turn is next."</p>
  </div>
}

view WaitingView(play: Play) {
  <div class="idle">
    <Icon name={icons.hourglass}/>
    <span class="badge"><Isolated text={play.class_name}/></span>
    <h1>"Wait for your teacher"</h1>
    if play.is_away {
      <p>"You're marked as away. Tell your teacher that you're here."</p>
    } else {
      <p>"Your next partner will show here."</p>
    }
  </div>
}

view JoinAnotherClass() {
  <h1>"You aren't in a class"</h1>
  <form class="card short-form" on.submit={await Server.joining.join(form)}>
    <Field label="Class code" name="code" required autocomplete="off"/>
    <button class="primary">"Join"</button>
  </form>
}
