// A pupil's first screen, which moves on by itself as their teacher and their partner act. It uses
// few words and no sound, and each role has its own color and icon.
import icons { Icon }
import ../../src/joining
import ../../src/playing { Play }
import ./current_step { CurrentStep }
import ./isolated_view { Isolated }
import ./layout { Field, Shell }

view PlayScreen() at "/play" in Shell {
  live now = await Server.playing.now()

  <div class="play" tabindex="-1">
    if @now is some(play) {
      <CurrentStep step={play.step} last={play.last} in_check={play.in_check}>
        <WaitingView play={play}/>
      </CurrentStep>
    } else {
      <JoinAnotherClass/>
    }
  </div>
}

view WaitingView(play: Play) {
  <div class="idle">
    <Icon name={icons.hourglass}/>
    <span class="badge"><Isolated text={play.class_name}/></span>
    <h1>"Wait for your teacher"</h1>
    if play.is_away {
      <p>"You're marked as away. Tell your teacher that you're here."</p>
    } else {
      <p>"Your next partner will show here."</p>
    }
  </div>
}

view JoinAnotherClass() {
  <h1>"You aren't in a class"</h1>
  <form class="card short-form" on.submit={await Server.joining.join(form)}>
    <Field label="Class code" name="code" required autocomplete="off"/>
    <button class="primary">"Join"</button>
  </form>
}
