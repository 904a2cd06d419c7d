// The dialogs that a teacher opens from a pupil's menu.
import editing { Draft }
import widgets/dialog
import ../../share/isolation { isolated }
import ../../src/pupils { ListedPupil }
import ./layout { Field }

pub view RenameDialog(pupil: ListedPupil, on.close) {
  var draft = Draft.of(pupil.name)

  <dialog.Dialog aria-label="Rename {pupil.name}" on.close={on.close()}>
    <form
      edits={edit @draft}
      key={pupil.id}
      on.submit={
        await Server.pupils.rename(pupil.id, form)
        on.close()
      }
    >
      <h2>"Rename {isolated(pupil.name)}"</h2>
      <Field label="Name" value={edit @draft} required autofocus/>
      <footer>
        <button type="button" on.click={on.close()}>"Cancel"</button>
        <button class="primary">"Save"</button>
      </footer>
    </form>
  </dialog.Dialog>
}

pub view ResetCodeDialog(pupil: ListedPupil, code: Str, on.close) {
  <dialog.Dialog aria-label="Reset code for {pupil.name}" on.close={on.close()}>
    <div class="stack">
      <h2>"Reset code for {isolated(pupil.name)}"</h2>
      <p class="class-code">{code}</p>
      <p>
        "They choose “Forgot your password?”, and give this code with their username, "
        <strong>{pupil.username}</strong>
        "."
      </p>
      <p class="muted">
        "Show it only to them. It works once, for an hour, or until you make another."
      </p>
      <button class="primary" on.click={on.close()}>"Done"</button>
    </div>
  </dialog.Dialog>
}
