// A round as the teacher sees it, which follows the pupils as they play.
import icons { Icon }
import storage
import widgets/dialog
import ../../share/isolation { isolated }
import ../../src/board { Board, BoardGroup, BoardTurn, Progress }
import ../../src/rounds
import ./isolated_view { Isolated }

// A teacher may put the pairs on the wall, where a pupil's misses shouldn't be.
live hides_results = storage.slot("hides_results", false, area: :device)

pub view RoundBoard(class_id: Str, round: Board) {
  live turns = round.groups.flat_map(group => group.turns)
  live answered = @turns.count(turn => turn.progress is :landed | :missed)

  action end_turns(question: Text, group: Int?) {
    skip if running

    number = round.round
    detail = "Turns that haven't been answered won't count."
    if await dialog.confirm(question, detail, accept: "End", decline: "Keep playing") {
      await Server.rounds.end(class_id, number, group)
    }
  }

  <div class="stack board" class.past={not round.is_open}>
    <header class="row">
      <hgroup>
        <h2>
          if round.is_open { "Round {round.round}" } else { "How round {round.round} went" }
        </h2>
        <p>"{isolated(round.set_title)} · {@answered} of {@turns.size} turns answered"</p>
      </hgroup>
      <label class="end">
        <input
          type="checkbox"
          role="switch"
          checked={@hides_results.value}
          on.change={@hides_results.set(checked)}
        />
        "Hide results"
      </label>
      if round.is_open {
        <button on.click={end_turns("End this round?", none)}>"End round"</button>
      }
    </header>
    <ol class="groups">
      for group in round.groups {
        names = group.turns.map(turn => isolated(turn.signer)).join(" and ")
        <GroupCard
          group={group}
          names={names}
          on.end={end_turns("End the round for {names}?", group.number)}
        />
      }
    </ol>
  </div>
}

view GroupCard(group: BoardGroup, names: Str, on.end) {
  <li class="card">
    for i, turn in group.turns key i { <TurnLine turn={turn}/> }
    if group.is_open {
      <button class="link small" aria-label="End for {names}" on.click={on.end()}>
        "End for these pupils"
      </button>
    }
  </li>
}

view TurnLine(turn: BoardTurn) {
  <p class="turn-line">
    <span class="name"><Isolated text={turn.signer}/></span>
    <Icon name={icons.arrow_right} aria-label="signs to"/>
    <span class="name"><Isolated text={turn.watcher}/></span>
    if @hides_results.value and turn.progress is :landed | :missed {
      <span class="badge">"Answered"</span>
    } else {
      <span class="badge {tone(turn.progress)}">{label(turn.progress)}</span>
    }
  </p>
}

table label(progress: Progress) -> Str {
  :later      => "Next"
  :ready      => "Getting ready"
  :signing    => "Signing"
  :landed     => "Landed"
  :missed     => "Mixed up"
  :called_off => "Not played"
}

table tone(progress: Progress) -> Literal {
  :ready or :signing => "primary"
  :landed            => "success"
  :missed            => "warning"
  else               => "muted"
}
