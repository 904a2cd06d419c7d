// A pupil's first screen.
import ../../src/joining
import ../../src/playing
import ./layout { Field, Shell }

view Play() at "/play" in Shell {
  live now = await Server.playing.now()

  if @now?.class_name is some(class_name) {
    <h1>"You're in {class_name}"</h1>
  } else {
    <JoinAnotherClass/>
  }
}

view JoinAnotherClass() {
  <h1>"You aren't in a class"</h1>
  <form class="card short-form" on.submit={await Server.joining.join(form)}>
    <Field label="Class code" name="code" required autocomplete="off"/>
    <button class="primary">"Join"</button>
  </form>
}
