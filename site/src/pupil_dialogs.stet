// The dialogs in which a teacher changes a pupil's name or password.
import editing { Draft }
import widgets/dialog
import widgets/toasts
import ../../src/pupils { ListedPupil }
import ./layout { Field }

pub view RenameDialog(pupil: ListedPupil, on.close) {
  var draft = Draft.of(pupil.name)

  <dialog.Dialog aria-label="Rename {pupil.name}" on.close={on.close()}>
    <form
      edits={edit @draft}
      key={pupil.id}
      on.submit={
        await Server.pupils.rename(pupil.id, form)
        on.close()
      }
    >
      <h2>"Rename {pupil.name}"</h2>
      <Field label="Name" value={edit @draft} required autofocus/>
      <DialogButtons on.cancel={on.close()}/>
    </form>
  </dialog.Dialog>
}

pub view PasswordDialog(pupil: ListedPupil, on.close) {
  <dialog.Dialog aria-label="New password for {pupil.name}" on.close={on.close()}>
    <form
      on.submit={
        await Server.pupils.set_password(pupil.id, form)
        toasts.show("{pupil.name} can now sign in as {pupil.username}.", kind: :success)
        on.close()
      }
    >
      <h2>"New password for {pupil.name}"</h2>
      <p class="muted">"Let them type it, if they're with you. It signs them out everywhere."</p>
      <Field
        label="New password"
        name="password"
        type="password"
        required
        autocomplete="new-password"
      />
      <DialogButtons on.cancel={on.close()}/>
    </form>
  </dialog.Dialog>
}

view DialogButtons(on.cancel) {
  <footer>
    <button type="button" on.click={on.cancel()}>"Cancel"</button>
    <button class="primary">"Save"</button>
  </footer>
}
