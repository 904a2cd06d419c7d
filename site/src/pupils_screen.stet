// Where a teacher gets pupils into a class.
import ../../src/classes { ClassSummary }
import ./class_frame { ClassFrame }

view Pupils(class_id: Text) at "/classes/{class_id}/pupils" in ClassFrame {
  live class = await Server.classes.one(class_id)

  <JoiningCard class={@class}/>
}

view JoiningCard(class: ClassSummary) {
  <div class="card stack joining">
    <h2>"Class code"</h2>
    if class.code is some(code) {
      <p class="class-code">{code}</p>
      <p class="muted">
        "Pupils type this to join, and need no email address. Or send them "
        <a href="/?code={code}">"this link"</a>
        "."
      </p>
      <button on.click={await Server.classes.set_open(class.id, false)}>
        "Stop new pupils joining"
      </button>
    } else {
      <p class="muted">"Nobody new can join. Your pupils can still sign in."</p>
      <button on.click={await Server.classes.set_open(class.id, true)}>"Make a new code"</button>
    }
  </div>
}
