// Where a teacher says who is here, picks a set, and settles the pairs.
import avatar { Avatar }
import icons { Icon }
import ../../share/groups { Group, in_groups, is_repeat, links }
import ../../share/isolation { isolated }
import ../../src/pupils { ListedPupil }
import ../../src/rounds { Plan }
import ../../src/sets { ListedSet }
import ./isolated_view { Isolated }
import ./message_card { SetPreview }

pub view RoundPlanner(class_id: Str, plan: Plan, choices: [ListedSet]) {
  var picked_id: Text? = none
  live wanted_id = if @picked_id is none { plan.last_set_id } else { @picked_id }
  live chosen = choices.first_where(set => set.id == @wanted_id) else choices[0]
  live seats = plan.suggested.flat_map(group => copy group)

  <div class="beside">
    // The teacher's swaps start over whenever the suggestion changes, as when someone arrives.
    <Pairs
      key={@seats.join(" ")}
      plan={plan}
      start={@seats}
      on.start={await Server.rounds.start(class_id, plan.round, @chosen.id, value)}
    />
    <div class="stack">
      <div class="card stack">
        <label>
          "Message set"
          <select value={@chosen.id} on.change={@picked_id = value}>
            for set in choices {
              <option value={set.id}>{isolated(set.content.title)}</option>
            }
          </select>
        </label>
        <SetPreview content={@chosen.content}/>
      </div>
      <fieldset class="card register">
        <legend>"Who is here?"</legend>
        for pupil in plan.pupils {
          <RegisterBox pupil={pupil} is_being_checked={plan.being_checked == pupil.id}/>
        }
      </fieldset>
    </div>
  </div>
}

view RegisterBox(pupil: ListedPupil, is_being_checked: Bool) {
  live is_away = Server.pupils.set_away.pending_for(pupil.id)?.is_away else pupil.is_away

  <label>
    <input
      type="checkbox"
      checked={not @is_away}
      on.change={Server.pupils.set_away(pupil.id, not checked)}
    />
    <span>
      <Isolated text={pupil.name}/>
      if is_being_checked { " " <span class="badge primary">"With the teacher"</span> }
    </span>
  </label>
}

view Pairs(plan: Plan, start: [Text], on.start: List<Group>) {
  var seats: List<Text> = copy start
  var held: Text? = none
  live arranged = in_groups(@seats)

  fn press(id: Str) {
    first_id = copy @held
    @held = if first_id is none { id } else { none }
    if first_id is some(first) {
      @seats.swap(@seats.find(first) else return, @seats.find(id) else return)
    }
  }

  <div class="stack">
    <header class="row">
      <hgroup>
        <h2>"Pairs for round {plan.round}"</h2>
        <p>"Each pupil signs once and watches once. Tap two names to swap them."</p>
      </hgroup>
      <button
        class="primary end"
        disabled={@arranged.is_empty()}
        on.click={await on.start(@arranged)}
      >
        <Icon name={icons.play}/>
        "Start round"
      </button>
    </header>
    if @arranged.is_empty() {
      <p class="empty">"Tick at least two pupils who are here."</p>
    }
    <ol class="groups">
      for i, group in @arranged key i {
        <li class="card pair">
          for id in group {
            name = name_in(plan, id)
            <button aria-label="Swap {name}" aria-pressed={@held == id} on.click={press(id)}>
              <Avatar name={name}/>
              <span class="name"><Isolated text={name}/></span>
            </button>
          }
          if group.size == 3 {
            <ol class="ring muted">
              for link in links(group) key link.signer_id {
                <li>
                  "{isolated(name_in(plan, link.signer_id))} signs to {isolated(name_in(plan, link.watcher_id))}"
                </li>
              }
            </ol>
          }
          if is_repeat(group, plan.last_round) {
            <span class="badge warning">"Same as last round"</span>
          }
        </li>
      }
    </ol>
  </div>
}

fn name_in(plan: Plan, id: Str) -> Text {
  plan.pupils.first_where(pupil => pupil.id == id)?.name else "Someone"
}
