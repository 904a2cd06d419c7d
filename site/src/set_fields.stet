// The fields of a set's form, whether the set is new or has been saved.
import editing { Draft }
import icons { Icon }
import router
import ../../share/messages { max_messages, Message, SetContent }
import ./layout { Field }
import ./message_card { PictureView }
import ./picture_editor { PictureEditor }

// Two devices' changes are matched by this, so it mustn't be one that either has ever used.
pub fn new_message_id() -> Int { Random.below(1 << 50) }

pub view SetFields(edit set: Draft<SetContent>) {
  live has_room = @set.messages.size < max_messages

  // Messages are alike, so the quick way to write one is to change a copy of another.
  fn duplicate(position: Int) {
    var twin = copy @set.messages[position]
    twin.id.set(new_message_id())
    @set.messages.insert(position + 1, twin)
  }

  <Field
    label="Title"
    class="short-form"
    value={edit @set.title}
    placeholder="Where is the cat?"
    required
  />
  <label>
    <input type="checkbox" role="switch" checked={edit @set.shows_words}/>
    "Show pupils the words under each picture"
  </label>
  <ol class="message-grid">
    for i, message in @set.messages {
      <MessageFields
        message={edit @set.messages[i]}
        number={i + 1}
        may_duplicate={@has_room}
        may_remove={@set.messages.size > 2}
        on.duplicate={duplicate(i)}
        on.remove={_ = @set.messages.remove(i)}
      />
    }
    if @has_room {
      <li>
        <button
          type="button"
          class="add-message"
          on.click={@set.messages.add().id.set(new_message_id())}
        >
          <Icon name={icons.plus}/>
          "Add a message"
        </button>
      </li>
    }
  </ol>
  <footer>
    <button
      type="button"
      on.click={
        form.reset()
        router.push("/sets")
      }
    >
      "Cancel"
    </button>
    <button class="primary">"Save set"</button>
  </footer>
}

view MessageFields(
  edit message: Draft<Message>,
  number: Int,
  may_duplicate: Bool,
  may_remove: Bool,
  on.duplicate,
  on.remove,
) {
  <li class="card stack">
    <PictureField message={edit @message} number={number}/>
    <div>
      <textarea
        aria-label="Message {number}"
        placeholder="Message {number}"
        value={edit @message.words}
        required
      ></textarea>
    </div>
    <div class="row">
      <button
        type="button"
        class="ghost small"
        aria-label="Duplicate message {number}"
        disabled={not may_duplicate}
        on.click={on.duplicate()}
      >
        <Icon name={icons.copy_icon}/>
        "Duplicate"
      </button>
      <button
        type="button"
        class="ghost small icon end"
        aria-label="Remove message {number}"
        disabled={not may_remove}
        on.click={on.remove()}
      >
        <Icon name={icons.trash_2}/>
      </button>
    </div>
  </li>
}

view PictureField(edit message: Draft<Message>, number: Int) {
  live stickers = @message.picture.value() else []
  var is_open = false

  <button
    type="button"
    class="plain picture-button"
    aria-label="Picture {number}"
    on.click={@is_open = true}
  >
    <PictureView stickers={@stickers}/>
    <span class="badge">
      <Icon name={icons.pencil}/>
      if @stickers.is_empty() { "Add a picture" } else { "Change" }
    </span>
  </button>
  if @is_open {
    <PictureEditor
      title="Picture for message {number}"
      picture={edit @message.picture}
      on.close={@is_open = false}
    />
  }
}
