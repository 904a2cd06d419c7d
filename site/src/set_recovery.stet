// Brings back a set's unsaved changes, whatever another device has saved since.
//
// Stet puts a draft back only if the messages that it changes are still as they were, though a form
// that's open takes in any save. So the saved versions that a draft has been shown with are kept
// beside it. If it doesn't come back, the form goes back to those, and then on to what's saved now.
import drafts
import editing { Draft }
import form_state
import icons { Icon }
import storage
import ../../share/isolation { isolated }
import ../../share/messages { max_messages, Message, SetContent }
import ../../src/sets { ListedSet }
import ./set_fields { new_message_id }

// By the draft's id, oldest first.
live kept_versions = storage.slot("set_versions", Map<Text, List<SetContent>>(), area: :unsent)

// The form has to follow `earlier` while there is one, and be drawn afresh at `on.reopen`.
pub view SetRecovery(
  set: ListedSet,
  form_id: Str,
  edit draft: Draft<SetContent>,
  edit earlier: SetContent?,
  on.reopen,
) {
  var has_looked_back = false
  var has_reopened = false
  var removed: List<Draft<Message>> = []
  live own = drafts.all.filter(it => it.path == "/sets/{set.id}")
  live own_ids = @own.map(it => it.id)
  live versions = @own_ids.flat_map(id => copy (@kept_versions.value.get(id) else []))
  live has_old_draft =
    @own.any(it => it.status is :restored | :not_saved | :may_be_saved and not it.can_continue)
  live has_changes = form_state.is_dirty(form_id)

  task keep_version {
    restart on set.content, @own_ids, @has_changes

    var kept = copy @kept_versions.value
    kept.retain((id, _) => drafts.all.any(it => it.id == id))
    for id in @own_ids {
      edit known = kept.get_or_insert(id, [])
      if @has_changes and known.last() != set.content { known.push(set.content) }
    }

    if kept != @kept_versions.value { @kept_versions.set(kept) }
  }

  // Nothing says that a draft doesn't fit a version, so each gets a moment. It's usually the first.
  task look_back {
    run while @has_old_draft and not @has_changes

    on_exit(() => @earlier = none)
    for version in @versions.filter(it => it != set.content).reversed() {
      @earlier = version
      @has_looked_back = true
      await sleep(2s)
    }
  }

  task come_forward {
    run while @has_old_draft and @has_changes

    catch_up()
  }

  // Stet keeps a message that was removed elsewhere only if the draft has changed it.
  action catch_up() {
    skip if running

    await let_form_follow()
    for i in reverse 0..@draft.messages.size {
      id = @draft.messages[i].id.value()
      if @versions.any(it => has_message(it, id)) and not has_message(set.content, id) {
        @removed.insert(0, @draft.messages.remove(i))
      }
    }

    if @has_reopened or (not @has_looked_back and @removed.is_empty()) { return }

    // The form would stop her first save for all of this, as if it had happened while she watched.
    // Reopening it clears that, though it takes twice if a message was taken out.
    @has_reopened = true
    for _ in 0..if @removed.is_empty() { 1 } else { 2 } {
      await let_form_follow()
      on.reopen()
    }
  }

  fn put_back(position: Int) {
    var message = @removed.remove(position)
    message.id.set(new_message_id())
    @draft.messages.push(message)
  }

  for i, message in @removed {
    <p class="alert warning" role="status">
      <Icon name={icons.trash_2}/>
      <span>
        "“{isolated(message.words.text())}” was removed on another device, so your changes to it won't be saved."
      </span>
      <button class="small" disabled={@draft.messages.size >= max_messages} on.click={put_back(i)}>
        "Put it back"
      </button>
    </p>
  }
}

// A form takes in a change just after it has been drawn.
fn let_form_follow() {
  await next_draw()
  _ = await Window.next_frame()
}

fn has_message(content: SetContent, id: Int?) -> Bool { content.messages.any(it => it.id == id) }
