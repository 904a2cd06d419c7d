// Where a teacher gets pupils into a class, and looks after their accounts.
import avatar { Avatar }
import calls
import editing { Draft }
import icons { Icon }
import router
import widgets/dialog
import widgets/menus
import ../../share/isolation { isolated }
import ../../src/classes { ClassSummary }
import ../../src/pupils { ListedPupil }
import ./class_frame { ClassFrame }
import ./isolated_view { Isolated }
import ./layout { Field }
import ./pupil_dialogs { RenameDialog, ResetCodeDialog }

view Pupils(class_id: Text) at "/classes/{class_id}/pupils" in ClassFrame {
  live class = await Server.classes.one(class_id)
  live roster = await Server.pupils.list(class_id)

  <div class="beside">
    <div class="stack">
      <h2>{@roster.size.with_noun("pupil", "pupils")}</h2>
      if @roster.is_empty() {
        <p class="empty">"Show your pupils the class code. They appear here as they join."</p>
      }
      <ul class="list roster" tabindex="-1">
        for pupil in @roster { <PupilRow pupil={pupil}/> }
      </ul>
    </div>
    <div class="stack">
      <JoiningCard class={@class}/>
      <ClassSettings class={@class}/>
    </div>
  </div>
}

view PupilRow(pupil: ListedPupil) {
  var is_renaming = false
  var reset_code: Text? = none

  action make_reset_code() {
    skip if running

    @reset_code = await Server.pupils.make_reset_code(pupil.id)
  }

  action remove() {
    skip if running

    detail =
      "The turns that they've played stay in your results. They can join again with the code."
    if await dialog.confirm(
      "Remove {isolated(pupil.name)}?",
      detail,
      accept: "Remove",
      is_destructive: true,
    ) {
      await Server.pupils.remove(pupil.id)
    }
  }

  <li>
    <Avatar name={pupil.name}/>
    <div><Isolated text={pupil.name}/> <small>{pupil.username}</small></div>
    <menus.Menu class="ghost icon" aria-label="Options for {pupil.name}">
      view label() { <Icon name={icons.ellipsis}/> }
      <menus.MenuItem on.click={@is_renaming = true}>"Rename"</menus.MenuItem>
      <menus.MenuItem on.click={make_reset_code()}>"Make a reset code"</menus.MenuItem>
      <menus.MenuItem on.click={remove()}>"Remove from class"</menus.MenuItem>
    </menus.Menu>
    if @is_renaming {
      <RenameDialog pupil={pupil} on.close={@is_renaming = false}/>
    }
    if @reset_code is some(code) {
      <ResetCodeDialog pupil={pupil} code={code} on.close={@reset_code = none}/>
    }
  </li>
}

view JoiningCard(class: ClassSummary) {
  <div class="card stack joining">
    <h2>"Class code"</h2>
    if class.code is some(code) {
      <p class="class-code">{code}</p>
      <p class="muted">
        "Pupils type this to join, and need no email address. Or send them "
        <a href="/?code={code}">"this link"</a>
        "."
      </p>
      <button on.click={await Server.classes.set_open(class.id, false)}>
        "Stop new pupils joining"
      </button>
    } else {
      <p class="muted">"Nobody new can join. Your pupils can still sign in."</p>
      <button on.click={await Server.classes.set_open(class.id, true)}>"Make a new code"</button>
    }
  </div>
}

view ClassSettings(class: ClassSummary) {
  var draft = Draft.of(class.name)

  <form
    class="card"
    edits={edit @draft}
    key={class.id}
    on.submit={await Server.classes.rename(class.id, form)}
  >
    <Field label="Class name" value={edit @draft} required/>
    <footer><button>"Rename class"</button> <DeleteClassButton class={class}/></footer>
  </form>
}

view DeleteClassButton(class: ClassSummary) {
  live decision = calls.deciding_on(class)

  <button
    type="button"
    class="ghost"
    on.click={
      detail = "All of its results will be gone for good. Its pupils keep their accounts."
      if await dialog.confirm(
        "Delete {isolated(class.name)}?",
        detail,
        accept: "Delete",
        is_destructive: true,
      ) {
        await Server.classes.delete(@decision.seen)
        router.push("/classes")
      }
    }
  >
    "Delete class"
  </button>
}
