// The admins' list of the pupils who have no class.
import widgets/dialog
import ../../share/isolation { isolated }
import ../../src/classless { ClasslessPupil }
import ./isolated_view { Isolated }
import ./layout { Shell }

view Classless() at "/teachers/no-class" in Shell {
  live listed = await Server.classless.list()

  <title>"Pupils with no class"</title>
  <hgroup>
    <h1>"Pupils with no class"</h1>
    <p>
      "Delete the account of a pupil who has left, or of one who has forgotten their password, so that they can sign up afresh."
    </p>
  </hgroup>
  if @listed.is_empty() { <p class="empty">"Every pupil has a class."</p> }
  <ul class="list" tabindex="-1">
    for pupil in @listed { <ClasslessRow pupil={pupil}/> }
  </ul>
}

view ClasslessRow(pupil: ClasslessPupil) {
  action delete() {
    skip if running

    detail = "Their account and name will be gone for good. The turns that they've played stay, as “A former pupil”."
    if await dialog.confirm(
      "Delete {isolated(pupil.name)} ({pupil.username})?",
      detail,
      accept: "Delete",
      is_destructive: true,
    ) {
      await Server.classless.delete(pupil.id)
    }
  }

  <li>
    <div><Isolated text={pupil.name}/> <small>{pupil.username}</small></div>
    <button class="ghost" aria-label="Delete {pupil.username}" on.click={delete()}>"Delete"</button>
  </li>
}
