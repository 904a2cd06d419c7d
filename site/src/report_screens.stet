// One pupil's results, as they see them and as their teacher does.
import icons { Icon }
import widgets/relative_time
import ../../share/isolation { isolated }
import ../../src/findings { SetAside }
import ../../src/playing
import ../../src/reports { PartReport, Report }
import ../../src/scoring { Part, Score }
import ./check_views { CheckButton, CheckList }
import ./class_frame { ClassFrame }
import ./isolated_view { Isolated }
import ./layout { Shell }
import ./mix_up_list { MixUpList }
import ./outcome_view { OutcomePictures, verdict }
import ./score_views { Meter, part_class, part_word, PartHeading, RecentTurns }

view OwnResults() at "/results" in Shell {
  live report = await Server.reports.own()
  live latest = await Server.reports.own_latest()
  live now = await Server.playing.now()

  <title>"My results"</title>
  if @now is some(play) and play.step is not :waiting {
    <a class="banner" href="/play">
      <Icon name={icons.users}/>"Your partner is waiting. Go and play!"
    </a>
  }
  <h1>"My results"</h1>
  <BothParts report={@report} is_own={true}/>
  if not @latest.is_empty() {
    <h2>"My latest turns"</h2>
    <ul class="tiles latest">
      for outcome in @latest {
        <li class="card tile">
          <hgroup>
            <h3>{verdict(outcome)}</h3>
            <p><relative_time.RelativeTime at={outcome.at} is_past={true}/></p>
          </hgroup>
          <OutcomePictures outcome={outcome}/>
        </li>
      }
    </ul>
  }
  <CheckList listed={@report.checks} is_own={true}/>
}

view PupilResults(
  class_id: Text,
  pupil_id: Text,
) at "/classes/{class_id}/results/{pupil_id}" in ClassFrame {
  live report = await Server.reports.of_pupil(class_id, pupil_id)

  <title>{@report.name}</title>
  <header class="row">
    <h2><Isolated text={@report.name}/></h2>
    <a class="button ghost end" href="/classes/{class_id}/results">
      <Icon name={icons.arrow_left}/>"Whole class"
    </a>
  </header>
  <BothParts report={@report} is_own={false}>
    view beside_heading(part) {
      <CheckButton class_id={class_id} pupil_id={pupil_id} name={@report.name} part={part}/>
    }
  </BothParts>
  <CheckList listed={@report.checks} is_own={false}/>
}

view BothParts(report: Report, is_own: Bool, beside_heading: view(Part) = view(_) {}) {
  <div class="parts">
    <PartCard part={:signer} report={report.signing} is_own={is_own}>
      beside_heading(:signer)
    </PartCard>
    <PartCard part={:watcher} report={report.watching} is_own={is_own}>
      beside_heading(:watcher)
    </PartCard>
  </div>
}

view PartCard(part: Part, report: PartReport, is_own: Bool, children: view()) {
  live score = report.score

  <div class="card stack part {part_class(part)}">
    <header class="row"><h2 class="part-heading"><PartHeading part={part}/></h2> children()</header>
    if @score.played == 0 {
      <p class="empty">"No turns yet."</p>
    } else {
      <p class="total">
        <strong>"{@score.landed} of {@score.played}"</strong>
        if part is :signer { " landed" } else { " understood" }
      </p>
      <Meter landed={@score.landed} played={@score.played}/>
      <div class="row">
        <span class="muted">"Latest"</span> <RecentTurns score={@score} findings={report.findings}/>
      </div>
      if report.findings is some(found) and not found.set_aside.is_empty() {
        <ul class="set-aside-reasons">
          for miss in found.set_aside {
            <li>"A miss with {isolated(miss.partner)} is set aside. {reason_text(miss, part)}"</li>
          }
        </ul>
      }
      if @score.is_flagged {
        <FlagNotice
          score={@score}
          is_own={is_own}
          is_confirmed={report.findings?.is_confirmed == true}
        />
      }
      <h3>"With each partner"</h3>
      <ul class="partners">
        for i, partner in report.partners key i {
          <li>
            <span class="name"><Isolated text={partner.name}/></span>
            " {partner.landed} of {partner.played}"
          </li>
        }
      </ul>
      if not report.mix_ups.is_empty() {
        <h3>"Mix-ups"</h3>
        <MixUpList mix_ups={report.mix_ups} part={part} is_for_pupil={is_own}/>
      }
    }
  </div>
}

fn reason_text(miss: SetAside, part: Part) -> Text {
  (own, other) = (part_word(part), part_word(if part is :signer { :watcher } else { :signer }))
  match miss.reason {
    :own_clear_check => "This pupil has had a clear {own} check since."
    :partner_shaky_before => "{isolated(miss.partner)}'s last {other} check before it was shaky."
    :partner_shaky_after => "{isolated(miss.partner)}'s first {other} check after it was shaky."
  }
}

view FlagNotice(score: Score, is_own: Bool, is_confirmed: Bool) {
  <p class="alert warning">
    <Icon name={icons.flag}/>
    <span>
      if is_confirmed { <strong>"Confirmed."</strong> " " }
      "Mix-ups with {score.missed_with} different partners lately."
      if is_own { " Ask your teacher to practice with you." }
    </span>
  </p>
}
