// Where a teacher plays a check. It's apart from the class's tabs, which may be on the wall.
import icons { Icon }
import widgets/dialog
import ../../share/check_results { result_text }
import ../../share/isolation { isolated }
import ../../src/checks { CheckPlay }
import ./current_step { CurrentStep }
import ./layout { Shell }
import ./score_views { part_word }

view CheckScreen(check_id: Text) at "/checks/{check_id}" in Shell {
  live play = await Server.checks.now(check_id)
  live title = "Check of {isolated(@play.pupil)}'s {part_word(@play.part)}"

  action end_early() {
    skip if running

    detail = "A check that ends early counts for nothing."
    if await dialog.confirm("End this check?", detail, accept: "End", decline: "Keep playing") {
      await Server.checks.end(check_id)
    }
  }

  <title>{@title}</title>
  <div class="play" tabindex="-1">
    <div class="row check-bar">
      <strong>{@title}</strong>
      if @play.step is not :waiting {
        <button class="small end" on.click={end_early()}>"End check"</button>
      }
    </div>
    <CurrentStep step={@play.step} last={@play.last} in_check={@play.in_check}>
      <Ended play={@play}/>
    </CurrentStep>
  </div>
}

view Ended(play: CheckPlay) {
  <div class="idle">
    <Icon name={icons.clipboard_check}/>
    if play.landed is some(landed) {
      <h1>{result_text(landed)}</h1>
    } else {
      <h1>"This check ended early"</h1>
      <p>"It counts for nothing."</p>
    }
    <a class="button primary" href="/classes/{play.class_id}/results">"Go to Results"</a>
  </div>
}
