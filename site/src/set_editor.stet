// The screens where a teacher writes a set, or changes one.
import calls
import drafts
import editing { Draft }
import icons { Icon }
import router
import widgets/dialog
import ../../share/messages { SetContent }
import ../../src/sets { ListedSet }
import ./isolated_view { Isolated }
import ./layout { Shell }
import ./message_card { MessageCard }
import ./set_fields { SetFields }
import ./set_recovery { RecoveringForm }

view NewSet() at "/new-set" in Shell {
  var draft = Draft<SetContent>.blank().preset((edit new) => {
    for id in 1..=2 { new.messages.add().id.set(id) }
  })

  <title>"New set"</title>
  <h1>"New set"</h1>
  <form
    class="set-form"
    edits={edit @draft}
    key={1}
    on.submit={
      _ = await Server.sets.add(form)
      router.push("/sets")
    }
  >
    <drafts.Autosave name="set"/>
    <SetFields set={edit @draft}/>
  </form>
}

view SetScreen(id: Text) at "/sets/{id}" in Shell {
  live set = await Server.sets.one(id)

  <title>{@set.content.title}</title>
  <header>
    <h1><Isolated text={@set.content.title}/></h1>
    if @set.is_played or @set.is_archived {
      <button class="ghost" on.click={await Server.sets.set_archived(id, not @set.is_archived)}>
        <Icon name={icons.archive}/>
        if @set.is_archived { "Bring back" } else { "Archive" }
      </button>
    }
    if not @set.is_played { <DeleteButton set={@set}/> }
    <button
      class.primary={@set.is_played}
      on.click={
        copy_id = await Server.sets.duplicate(id)
        router.push("/sets/{copy_id}")
      }
    >
      <Icon name={icons.copy_icon}/>
      "Make a copy"
    </button>
  </header>
  if @set.is_played { <PlayedSet content={@set.content}/> } else { <RecoveringForm set={@set}/> }
}

view PlayedSet(content: SetContent) {
  <p class="alert">
    <Icon name={icons.lock}/>
    <span>"This set has been played, so results depend on it. To change it, make a copy."</span>
  </p>
  <ol class="message-grid">
    for message in content.messages { <li class="card"><MessageCard message={message}/></li> }
  </ol>
}

view DeleteButton(set: ListedSet) {
  live decision = calls.deciding_on(set)

  <button
    class="ghost"
    on.click={
      if await dialog.confirm("Delete this set?", accept: "Delete it", is_destructive: true) {
        await Server.sets.delete(@decision.seen)
        router.push("/sets")
      }
    }
  >
    <Icon name={icons.trash_2}/>
    "Delete"
  </button>
}
