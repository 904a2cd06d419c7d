// The forms for a pupil's reset code and for a teacher to ask for a link, and the one that a link
// or an invitation opens.
import router
import ../../src/reset
import ./layout { Doorway, Field }

view ForgotPassword() at "/forgot-password" in Doorway {
  <title>"Forgot your password?"</title>
  <h1>"Forgot your password?"</h1>
  <ResetCodeForm/>
  <LinkForm/>
  <a href="/">"Back"</a>
}

view ResetCodeForm() {
  var is_set = false

  if @is_set {
    <PasswordIsSet/>
  } else {
    // Pupils share devices, so a code that hasn't been used yet mustn't be kept on this one.
    <form
      class="card"
      data-never-store=""
      on.submit={
        await Server.reset.use_code(form)
        @is_set = true
      }
    >
      <hgroup><h2>"Pupils"</h2> <p>"Ask your teacher for a reset code."</p></hgroup>
      <Field
        label="Username"
        name="username"
        required
        autocomplete="username"
        autocapitalize="none"
        autofocus
      />
      <Field label="Reset code" name="code" required autocomplete="off"/>
      <Field
        label="New password"
        name="password"
        type="password"
        placeholder="8 letters or more"
        required
        autocomplete="new-password"
      />
      <button class="primary">"Set password"</button>
    </form>
  }
}

view LinkForm() {
  var is_sent = false

  <form
    class="card"
    on.submit={
      @is_sent = false
      await Server.reset.send_link(form)
      @is_sent = true
    }
  >
    <h2>"Teachers"</h2>
    <Field label="Teacher's email" name="email" type="email" required autocomplete="email"/>
    <button>"Send a link"</button>
    <p role="status">
      if @is_sent {
        "If that address has an account, a link is on its way. We send at most one every ten minutes. If your invitation has expired, ask to be invited again."
      }
    </p>
  </form>
}

// The mailed link is /reset#CODE. Opening a second one in the same tab changes only the code.
view ChoosePassword() at "/reset" in Doorway {
  var is_set = false

  <title>"Choose a password"</title>
  <h1>"Choose a password"</h1>
  if @is_set and router.fragment().is_empty() {
    <PasswordIsSet/>
  } else {
    <form
      class="card"
      on.submit={
        await Server.reset.set_password(router.fragment(), form)
        @is_set = true
        router.replace("/reset")
      }
    >
      <Field label="Password" name="password" type="password" required autocomplete="new-password"/>
      <button class="primary">"Set password"</button>
      <a href="/forgot-password">"Get a new link"</a>
    </form>
  }
}

view PasswordIsSet() {
  <p role="status">"Your password has been set."</p>

  // Someone else may be signed in on this browser.
  <button class="primary" autofocus on.click={Server.sign_out("/")}>"Sign in with it"</button>
}
