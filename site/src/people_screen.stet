// The admins' list of teachers. For anyone else the query is refused, and they get the error page.
import avatar { Avatar }
import widgets/dialog
import widgets/toasts
import ../../share/isolation { isolated }
import ../../src/people { Person }
import ./isolated_view { Isolated }
import ./layout { Field, Shell }

view Teachers() at "/teachers" in Shell {
  live everyone = await Server.people.list()

  <title>"Teachers"</title>
  <header>
    <hgroup>
      <h1>"Teachers"</h1>
      <p>
        "Each sees only their own classes. An admin can demote or disable any other, including you."
      </p>
    </hgroup>
    <a class="button" href="/teachers/no-class">"Pupils with no class"</a>
  </header>
  <ul class="list">
    for person in @everyone { <PersonRow person={person}/> }
  </ul>
  <form
    class="card short-form"
    on.submit={
      await Server.people.invite(form)
      form.reset()
    }
  >
    <h2>"Invite a teacher"</h2>
    <Field label="Their name" name="name" required autocomplete="off"/>
    <Field label="Their email" name="email" type="email" required autocomplete="off"/>
    <button class="primary">"Invite"</button>
  </form>
}

view PersonRow(person: Person) {
  action release_pupils() {
    skip if running

    detail = "Every pupil leaves this teacher's classes, and can join another. The classes and their results stay."
    if await dialog.confirm(
      "Release {isolated(person.name)}'s pupils?",
      detail,
      accept: "Release",
      is_destructive: true,
    ) {
      await Server.people.release_pupils(person.id)
      toasts.show("{isolated(person.name)}'s pupils have been released.", kind: :success)
    }
  }

  <li tabindex="-1">
    <Avatar name={person.name}/>
    <div><Isolated text={person.name}/> <small>{person.email}</small></div>
    if person.is_admin { <span class="badge primary">"Admin"</span> }
    if person.is_invited { <span class="badge">"Invited"</span> }
    if person.is_disabled { <span class="badge danger">"Disabled"</span> }
    if person.may_change {
      other_role = if person.is_admin { "teacher" } else { "admin" }
      <button
        class="ghost"
        aria-label="Make {person.email} {other_role}"
        on.click={await Server.people.set_admin(person.id, not person.is_admin)}
      >
        "Make {other_role}"
      </button>
      verb = if person.is_disabled { "Enable" } else { "Disable" }
      <button
        class="ghost"
        aria-label="{verb} {person.email}"
        on.click={await Server.people.set_disabled(person.id, not person.is_disabled)}
      >
        {verb}
      </button>
      if person.is_disabled {
        <button
          class="ghost"
          aria-label="Release pupils of {person.email}"
          on.click={release_pupils()}
        >
          "Release pupils"
        </button>
      }
      if person.is_invited {
        <button
          class="ghost"
          aria-label="Delete {person.email}"
          on.click={await Server.people.withdraw(person.id)}
        >
          "Delete"
        </button>
      }
    }
  </li>
}
