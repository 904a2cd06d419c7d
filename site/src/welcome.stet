// What a visitor sees: what the app is for, and the forms to sign in or join a class.
import calls
import icons { Icon }
import router
import web
import ../../src/joining { Username }
import ../../src/state { Name }
import ./layout { Brand, Field }
import ./sign_in { SignInForm }

pub view Welcome() {
  var is_joining = not linked_code().is_empty()

  <main class="welcome">
    <div class="stack">
      <Brand/>
      <h1>"Sign it." <br/> "See if it lands."</h1>
      <ol class="how">
        <li class="signing"><Icon name={icons.hand}/>"You get a secret message, and sign it."</li>
        <li class="watching"><Icon name={icons.eye}/>"Your partner picks what they understood."</li>
        <li><Icon name={icons.repeat}/>"Then you swap, and meet someone new."</li>
      </ol>
    </div>
    <div class="stack">
      if @is_joining { <JoinForm/> } else { <SignInForm/> }
      <button on.click={@is_joining = not @is_joining}>
        if @is_joining { "I already have an account" } else { "I'm new, and I have a class code" }
      </button>
    </div>
  </main>
}

// A teacher can share a link that has the code in it.
fn linked_code() -> Text {
  web.query_pairs(router.url).first_where(pair => pair.0 == "code")?.1 else ""
}

view JoinForm() {
  action join(code: Text, name: Name, username: Username, password: Text) {
    skip if running

    await Server.joining.sign_up(code, name, username, password) catch error {
      if error.kind is :uncertain { fail calls.invalid("You may have joined. Try signing in.") }
      if error.code == "taken" {
        fail calls.invalid("Someone has that username. Try another.", field: "username")
      }

      fail error
    }
  }

  <form class="card" on.submit={join(form)}>
    <h2>"Join your class"</h2>
    <Field label="Class code" name="code" value={linked_code()} required autocomplete="off"/>
    <Field label="Your name" name="name" required autocomplete="off"/>
    <Field
      label="Choose a username"
      name="username"
      required
      autocomplete="username"
      autocapitalize="none"
    />
    <Field
      label="Choose a password"
      name="password"
      type="password"
      placeholder="8 letters or more"
      required
      autocomplete="new-password"
    />
    <button class="primary">"Join"</button>
  </form>
}
