// The screens where a teacher writes a set, or changes one.
import calls
import drafts
import editing { Draft }
import icons { Icon }
import router
import widgets/dialog
import ../../share/messages { max_messages, Message, SetContent }
import ../../src/sets { ListedSet }
import ./isolated_view { Isolated }
import ./layout { Field, Shell }
import ./message_card { MessageCard, PictureView }
import ./picture_editor { PictureEditor }
import ./set_recovery { new_message_id, SetRecovery }

view NewSet() at "/new-set" in Shell {
  var draft = Draft<SetContent>.blank().preset((edit new) => {
    for id in 1..=2 { new.messages.add().id.set(id) }
  })

  <title>"New set"</title>
  <h1>"New set"</h1>
  <form
    class="set-form"
    edits={edit @draft}
    key={1}
    on.submit={
      _ = await Server.sets.add(form)
      router.push("/sets")
    }
  >
    <drafts.Autosave name="set"/>
    <SetFields set={edit @draft}/>
  </form>
}

view SetScreen(id: Text) at "/sets/{id}" in Shell {
  live set = await Server.sets.one(id)

  <title>{@set.content.title}</title>
  <header>
    <h1><Isolated text={@set.content.title}/></h1>
    if @set.is_played or @set.is_archived {
      <button class="ghost" on.click={await Server.sets.set_archived(id, not @set.is_archived)}>
        <Icon name={icons.archive}/>
        if @set.is_archived { "Bring back" } else { "Archive" }
      </button>
    }
    if not @set.is_played { <DeleteButton set={@set}/> }
    <button
      class.primary={@set.is_played}
      on.click={
        copy_id = await Server.sets.duplicate(id)
        router.push("/sets/{copy_id}")
      }
    >
      <Icon name={icons.copy_icon}/>
      "Make a copy"
    </button>
  </header>
  if @set.is_played { <PlayedSet content={@set.content}/> } else { <SetEditor set={@set}/> }
}

view PlayedSet(content: SetContent) {
  <p class="alert">
    <Icon name={icons.lock}/>
    <span>"This set has been played, so results depend on it. To change it, make a copy."</span>
  </p>
  <ol class="message-grid">
    for message in content.messages { <li class="card"><MessageCard message={message}/></li> }
  </ol>
}

view DeleteButton(set: ListedSet) {
  live decision = calls.deciding_on(set)

  <button
    class="ghost"
    on.click={
      if await dialog.confirm("Delete this set?", accept: "Delete it", is_destructive: true) {
        await Server.sets.delete(@decision.seen)
        router.push("/sets")
      }
    }
  >
    <Icon name={icons.trash_2}/>
    "Delete"
  </button>
}

view SetEditor(set: ListedSet) {
  var earlier: SetContent? = none
  live followed = @earlier else set.content
  var draft = Draft.of(@followed)
  var openings = 0

  <SetRecovery
    key={set.id}
    set={set}
    form_id="set-form"
    draft={edit @draft}
    earlier={edit @earlier}
    on.reopen={@openings += 1}
  />
  <div key={@openings}>
    <form
      id="set-form"
      class="set-form"
      edits={edit @draft}
      key={set.id}
      on.submit={
        await Server.sets.update(set.id, form)
        router.push("/sets")
      }
    >
      <drafts.Autosave name="set"/>
      <SetFields set={edit @draft}/>
    </form>
  </div>
}

view SetFields(edit set: Draft<SetContent>) {
  live has_room = @set.messages.size < max_messages

  // Messages are alike, so the quick way to write one is to change a copy of another.
  fn duplicate(position: Int) {
    var twin = copy @set.messages[position]
    twin.id.set(new_message_id())
    @set.messages.insert(position + 1, twin)
  }

  <Field
    label="Title"
    class="short-form"
    value={edit @set.title}
    placeholder="Where is the cat?"
    required
  />
  <label>
    <input type="checkbox" role="switch" checked={edit @set.shows_words}/>
    "Show pupils the words under each picture"
  </label>
  <ol class="message-grid">
    for i, message in @set.messages {
      <MessageFields
        message={edit @set.messages[i]}
        number={i + 1}
        may_duplicate={@has_room}
        may_remove={@set.messages.size > 2}
        on.duplicate={duplicate(i)}
        on.remove={_ = @set.messages.remove(i)}
      />
    }
    if @has_room {
      <li>
        <button
          type="button"
          class="add-message"
          on.click={@set.messages.add().id.set(new_message_id())}
        >
          <Icon name={icons.plus}/>
          "Add a message"
        </button>
      </li>
    }
  </ol>
  <footer>
    <button
      type="button"
      on.click={
        form.reset()
        router.push("/sets")
      }
    >
      "Cancel"
    </button>
    <button class="primary">"Save set"</button>
  </footer>
}

view MessageFields(
  edit message: Draft<Message>,
  number: Int,
  may_duplicate: Bool,
  may_remove: Bool,
  on.duplicate,
  on.remove,
) {
  <li class="card stack">
    <PictureField message={edit @message} number={number}/>
    <div>
      <textarea
        aria-label="Message {number}"
        placeholder="Message {number}"
        value={edit @message.words}
        required
      ></textarea>
    </div>
    <div class="row">
      <button
        type="button"
        class="ghost small"
        aria-label="Duplicate message {number}"
        disabled={not may_duplicate}
        on.click={on.duplicate()}
      >
        <Icon name={icons.copy_icon}/>
        "Duplicate"
      </button>
      <button
        type="button"
        class="ghost small icon end"
        aria-label="Remove message {number}"
        disabled={not may_remove}
        on.click={on.remove()}
      >
        <Icon name={icons.trash_2}/>
      </button>
    </div>
  </li>
}

view PictureField(edit message: Draft<Message>, number: Int) {
  live stickers = @message.picture.value() else []
  var is_open = false

  <button
    type="button"
    class="plain picture-button"
    aria-label="Picture {number}"
    on.click={@is_open = true}
  >
    <PictureView stickers={@stickers}/>
    <span class="badge">
      <Icon name={icons.pencil}/>
      if @stickers.is_empty() { "Add a picture" } else { "Change" }
    </span>
  </button>
  if @is_open {
    <PictureEditor
      title="Picture for message {number}"
      picture={edit @message.picture}
      on.close={@is_open = false}
    />
  }
}
