// The form for a saved set, which brings back its unsaved changes whatever another device has saved
// since.
//
// Stet puts a draft back only if the messages that it changes are still as they were, though a form
// that's open takes in any save. So if a draft doesn't come back, the form goes back to a version
// that it fits, and then on to what's saved now. The task `recover` has the steps in order.
//
// Each comment that begins "Undocumented" is something that Stet was seen to do, and doesn't
// promise. After upgrading Stet, run `stet test --browser` on src/two_devices.tests and
// src/set_drafts.tests, and if either fails, look at those first.
import drafts
import editing { Draft }
import form_state
import icons { Icon }
import router
import ../../share/isolation { isolated }
import ../../share/messages { max_messages, Message, SetContent }
import ../../src/sets { ListedSet }
import ./set_fields { new_message_id, SetFields }
import ./set_versions

// Nothing says that a draft doesn't fit a version, so each gets this long. The wait ends as soon as
// the draft is back, and the first version usually fits.
const time_to_fit = 2s

pub view RecoveringForm(set: ListedSet) {
  var earlier: SetContent? = none  // The version that the form has gone back to.
  live followed = @earlier else set.content
  var draft = Draft.of(@followed)
  var reopenings = 0
  var removed: List<Draft<Message>> = []

  live own_drafts = drafts.all.filter(it => it.path == "/sets/{set.id}")
  live draft_ids = @own_drafts.map(it => it.id)
  live versions = set_versions.of(@draft_ids)
  live has_changes = form_state.is_dirty("set-form")

  // An old draft is one that wasn't typed just now, and that Stet doesn't offer to continue with.
  live has_old_draft = @own_drafts.any(
    it => it.status is :restored | :not_saved | :may_be_saved and not it.can_continue
  )
  live is_missing = @has_old_draft and not @has_changes
  live is_back = @has_old_draft and @has_changes

  task keep_version {
    restart on set.content, @draft_ids, @has_changes

    set_versions.keep(@draft_ids, set.content, @has_changes)
  }

  task recover {
    var has_gone_back = false
    loop {
      // 1. Get the draft back into the form. If no version fits it, Stet lists its words.
      await until @has_old_draft
      if await go_back_and_forward() { has_gone_back = true }
      await until not @is_missing
      if not @is_back { continue }

      // 2. Take out the messages that another device has removed.
      await let_form_follow()
      take_out_removed()

      // 3. Have the form forget those steps, if there were any.
      if @reopenings == 0 and (has_gone_back or not @removed.is_empty()) { await start_afresh() }

      // A draft can become old again, as when a save is refused.
      await until not @is_back
    }
  }

  // While the draft is missing, shows each earlier version, newest first. Then it returns to what's
  // saved now, and says whether the form should be reopened for having gone back.
  // Undocumented: Stet tries the draft again whenever the form's value changes.
  fn go_back_and_forward() -> Bool {
    if not @is_missing { return false }

    choices = @versions.filter(it => it != set.content).reversed()
    for version in choices {
      @earlier = version
      await race(() => await sleep(time_to_fit), () => { await until not @is_missing })
      if not @is_missing { break }
    }

    // Undocumented: Stet may only offer to continue with a closed tab's draft, and withdraws that
    // as the form comes forward. Wait for it to do so, or `recover` would go back and forward for
    // ever.
    is_only_offered = not @has_old_draft
    @earlier = none
    if is_only_offered { await let_form_follow() }
    not choices.is_empty() and not is_only_offered
  }

  // Undocumented: the form keeps a message that was removed elsewhere only if the draft has changed
  // it. So each one that's found here is worth telling her about.
  fn take_out_removed() {
    for i in reverse 0..@draft.messages.size {
      id = @draft.messages[i].id.value()
      if @versions.any(it => has_message(it, id)) and not has_message(set.content, id) {
        @removed.insert(0, @draft.messages.remove(i))
      }
    }
  }

  // The form would stop her first save for all of this, as if it had happened while she watched.
  // Undocumented: reopening the form clears that. If a message was taken out, the draft goes
  // missing once more, and has to be brought back and reopened a second time.
  fn start_afresh() {
    has_taken_out = not @removed.is_empty()
    await let_form_follow()
    @reopenings += 1
    if not has_taken_out { return }

    // Undocumented: it has to go back at once. A frame later, her first save would still be
    // stopped.
    await race(() => await let_form_follow(), () => { await until @is_missing })
    if await go_back_and_forward() { await let_form_follow() }
    @reopenings += 1
  }

  <RemovedNotices removed={edit @removed} set={edit @draft}/>
  <div key={@reopenings}>
    <form
      id="set-form"
      class="set-form"
      edits={edit @draft}
      key={set.id}
      on.submit={
        await Server.sets.update(set.id, form)
        router.push("/sets")
      }
    >
      <drafts.Autosave name="set"/>
      <SetFields set={edit @draft}/>
    </form>
  </div>
}

// A form takes in a change just after it has been drawn.
// Undocumented: it has done so by the next frame.
fn let_form_follow() {
  await next_draw()
  _ = await Window.next_frame()
}

fn has_message(content: SetContent, id: Int?) -> Bool { content.messages.any(it => it.id == id) }

view RemovedNotices(edit removed: List<Draft<Message>>, edit set: Draft<SetContent>) {
  fn put_back(position: Int) {
    var message = @removed.remove(position)
    message.id.set(new_message_id())
    @set.messages.push(message)
  }

  for i, message in @removed {
    <p class="alert warning" role="status">
      <Icon name={icons.trash_2}/>
      <span>
        "“{isolated(message.words.text())}” was removed on another device, so your changes to it won't be saved."
      </span>
      <button class="small" disabled={@set.messages.size >= max_messages} on.click={put_back(i)}>
        "Put it back"
      </button>
    </p>
  }
}
