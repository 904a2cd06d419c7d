// A pupil's first screen.
import ../../src/joining
import ./layout { Field, Shell }
import ../../src/account

view Play() at "/play" in Shell {
  live me = await Server.account.me()

  if @me.class_name is some(class_name) {
    <h1>"You're in {class_name}"</h1>
  } else {
    <JoinAnotherClass/>
  }
}

view JoinAnotherClass() {
  <h1>"You aren't in a class"</h1>
  <form class="card short-form" on.submit={await Server.joining.join(form)}>
    <Field label="Class code" name="code" required autocomplete="off"/>
    <button class="primary">"Join"</button>
  </form>
}
