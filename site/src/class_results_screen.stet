// Every pupil's signing and watching, side by side, with those who are flagged on top.
import fields
import icons { Icon }
import extra/data_table
import ../../share/check_results { shaky_check_rounds }
import ../../src/class_results { PupilScores }
import ../../src/findings { Findings }
import ../../src/scoring { Part, Score }
import ./check_views { CheckButton, ResultBadge }
import ./class_frame { ClassFrame }
import ./isolated_view { Isolated }
import ./score_views { Meter, part_class, PartHeading, percent, RecentTurns }

view ClassResults(class_id: Text) at "/classes/{class_id}/results" in ClassFrame {
  live scores = await Server.class_results.by_pupil(class_id)

  <div class="parts">
    <Flagged class_id={class_id} part={:signer} scores={@scores}/>
    <Flagged class_id={class_id} part={:watcher} scores={@scores}/>
  </div>
  <div class="stack">
    <ScoreTable class_id={class_id} scores={@scores}/>
    <p class="muted">
      "A miss can be either partner's. So a pupil is flagged only if their latest six turns in that role have misses with at least two different partners, leaving out any that are set aside."
    </p>
    <p class="muted">
      "To settle whose trouble it is, check a pupil by playing five turns with them. A check is clear if four or five land, and otherwise shaky. It never gives anyone a flag, and its turns aren't in these totals. A shaky check lasts for the next {shaky_check_rounds} rounds that the class starts after it began, played or not. If it's the pupil's latest in that role, their flag reads Confirmed for that long. After that, check them again."
    </p>
    <p class="muted">
      "A miss is set aside, and marked with a dash, if the pupil has had a clear check in that role since. It's also set aside if their partner's last check before it, or first check after it, was shaky in the role that the partner had. A shaky check sets aside no miss from after its {shaky_check_rounds} rounds, but those that it has set aside stay so. Pupils aren't told which misses are set aside."
    </p>
  </div>
}

fn score_as(part: Part, pupil: PupilScores) -> Score {
  if part is :signer { pupil.signing } else { pupil.watching }
}

fn findings_as(part: Part, pupil: PupilScores) -> Findings {
  if part is :signer { pupil.signing_findings } else { pupil.watching_findings }
}

view Flagged(class_id: Str, part: Part, scores: [PupilScores]) {
  live flagged = scores
    .filter(pupil => score_as(part, pupil).is_flagged)
    .sorted_by(pupil => -score_as(part, pupil).missed_with)

  <div class="card stack part flagged {part_class(part)}">
    <h2 class="part-heading"><PartHeading part={part} ending=" to look at"/></h2>
    if @flagged.is_empty() { <p class="muted">"Nobody is flagged."</p> }
    <ul>
      for pupil in @flagged {
        partners = score_as(part, pupil).missed_with
        <li>
          <span>
            <a href="/classes/{class_id}/results/{pupil.id}"><Isolated text={pupil.name}/></a>
            if part is :signer { " was misread by" } else { " misread" }
            " {partners} different partners "
            if findings_as(part, pupil).is_confirmed { <FlagBadge is_confirmed={true}/> }
          </span>
          <CheckButton class_id={class_id} pupil_id={pupil.id} name={pupil.name} part={part}/>
        </li>
      }
    </ul>
  </div>
}

// What the table sorts by. The two scores are percentages.
data Row { id: Text, name: Text, signing: Int?, watching: Int? }

Row is fields.Fields

view ScoreTable(class_id: Str, scores: [PupilScores]) {
  live rows = scores.map(pupil => {
    PupilScores { id, name, signing, watching, .. } = pupil
    Row {
      id,
      name,
      signing: percent(signing.landed, signing.played),
      watching: percent(watching.landed, watching.played),
    }
  })

  live columns = [
    data_table.column("name", "Pupil"),
    data_table.column("signing", "Signing that landed"),
    data_table.column("watching", "Signing they understood"),
  ]
  live table =
    data_table.table(@rows, row => row.id, @columns, default_sort: "name", is_paged: false)

  <data_table.Table
    table={@table}
    label="Results by pupil"
    empty="No pupils have joined yet."
    class="scores"
  >
    view cell(row, field) {
      pupil = scores.first_where(it => it.id == row.id) else return
      match field {
        "signing" => <ScoreCell
          part={:signer}
          score={pupil.signing}
          findings={pupil.signing_findings}
        />
        "watching" => <ScoreCell
          part={:watcher}
          score={pupil.watching}
          findings={pupil.watching_findings}
        />
        else => <a class="row-link" href="/classes/{class_id}/results/{row.id}">
          <Isolated text={row.name}/>
        </a>
      }
    }
  </data_table.Table>
}

view ScoreCell(part: Part, score: Score, findings: Findings) {
  <div class="score {part_class(part)}">
    if score.played == 0 {
      <span class="muted">"No turns yet"</span>
    } else {
      <Meter landed={score.landed} played={score.played}/>
      <span class="number">"{score.landed} of {score.played}"</span>
      <RecentTurns score={score} findings={findings}/>
      if score.is_flagged { <FlagBadge is_confirmed={findings.is_confirmed}/> }
    }
    if findings.latest_landed is some(landed) { <ResultBadge landed={landed}/> }
  </div>
}

view FlagBadge(is_confirmed: Bool) {
  <span class="badge {if is_confirmed { "danger" } else { "warning" }}">
    <Icon name={icons.flag}/>
    if is_confirmed { "Confirmed" } else { "Flagged" }
  </span>
}
