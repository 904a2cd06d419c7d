// How a teacher starts a check, and how finished ones are shown.
import icons { Icon }
import locale
import router
import widgets/dialog
import ../../share/check_results { check_length, is_clear, result_text }
import ../../share/isolation { isolated }
import ../../src/checks
import ../../src/reports { ListedCheck }
import ../../src/rounds
import ../../src/scoring { Part }
import ../../src/sets
import ./outcome_view { OutcomePictures }
import ./score_views { part_class, part_name, part_word, PartHeading }

// `part` is the one that's offered first.
pub view CheckButton(class_id: Str, pupil_id: Str, name: Str, part: Part) {
  var is_open = false

  <button class="small" aria-label="Check {name}'s {part_word(part)}" on.click={@is_open = true}>
    <Icon name={icons.clipboard_check}/>"Check"
  </button>
  if @is_open {
    <dialog.Dialog aria-label="Check {name}" on.close={@is_open = false}>
      <StartForm
        class_id={class_id}
        pupil_id={pupil_id}
        name={name}
        part={part}
        on.cancel={@is_open = false}
      />
    </dialog.Dialog>
  }
}

view StartForm(class_id: Str, pupil_id: Str, name: Str, part: Part, on.cancel) {
  live all_sets = Server.sets.list()
  live plan = Server.rounds.plan(class_id)

  // Nothing is offered until both have come, since an early Start would lock the wrong set.
  live is_loaded = @all_sets is not none and @plan is not none
  live choices = (@all_sets else []).filter(set => @is_loaded and not set.is_archived)
  live latest_set = @choices.first_where(set => set.id == @plan?.last_set_id)

  // allow(unchecked-edit): the role is only a suggestion, and nothing is replaced.
  <form
    data-never-store=""
    on.submit={
      id = await Server.checks.start(class_id, pupil_id, form)
      router.push("/checks/{id}")
    }
  >
    <h2>"Check {isolated(name)}"</h2>
    <p>"You play five turns together, and {isolated(name)} keeps one role."</p>
    <label>
      "{isolated(name)}'s role"
      <select name="part" value={part.name}>
        for choice in Part.all {
          <option value={choice.name}>{part_name(choice)}</option>
        }
      </select>
    </label>
    <label>
      "Message set"
      <select name="set_id" value={@latest_set?.id else @choices.first()?.id else ""}>
        for set in @choices {
          <option value={set.id}>{isolated(set.content.title)}</option>
        }
      </select>
    </label>
    if @is_loaded and @choices.is_empty() {
      <p>"A check needs a set of messages. " <a href="/sets">"Add a set"</a></p>
    }
    <footer>
      <button type="button" on.click={on.cancel()}>"Cancel"</button>
      <button class="primary" disabled={@choices.is_empty()}>"Start check"</button>
    </footer>
  </form>
}

pub view ResultBadge(landed: Int) {
  <span class="badge check-result {if is_clear(landed) { "success" } else { "warning" }}">
    <Icon name={icons.clipboard_check}/>{result_text(landed)}
  </span>
}

pub view CheckList(listed: [ListedCheck], is_own: Bool) {
  if not listed.is_empty() {
    <h2>
      if is_own { "My checks" } else { "Checks" }
    </h2>
  }
  for check in listed {
    <div class="card stack part listed-check {part_class(check.part)}">
      <header class="row">
        <hgroup>
          <h3 class="part-heading"><PartHeading part={check.part}/></h3>
          <p>"{locale.moment_date(check.at)} · {isolated(check.set_title)}"</p>
        </hgroup>
        if is_own {
          <strong>"{check.landed} of {check_length}"</strong>
        } else {
          <ResultBadge landed={check.landed}/>
        }
      </header>
      <ol class="check-turns">
        for i, outcome in check.turns {
          <li>
            <p class="muted">
              "Turn {i + 1}: {if outcome.has_landed { "landed" } else { "mixed up" }}"
            </p>
            <OutcomePictures outcome={outcome}/>
          </li>
        }
      </ol>
    </div>
  }
}
