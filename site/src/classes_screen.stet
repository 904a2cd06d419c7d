// A teacher's first screen, which lists their classes.
import icons { Icon }
import router
import ../../src/classes
import ./isolated_view { Isolated }
import ./layout { Field, Shell }

view ClassList() at "/classes" in Shell {
  live listed = await Server.classes.list()

  <title>"Your classes"</title>
  <h1>"Your classes"</h1>
  if @listed.is_empty() { <p class="empty">"Add your first class to begin."</p> }
  <ul class="tiles">
    for class in @listed {
      <li>
        <a class="card tile" href="/classes/{class.id}/lesson" aria-label={class.name}>
          <Icon name={icons.users}/>
          <h2><Isolated text={class.name}/></h2>
          <p class="muted">{class.pupil_count.with_noun("pupil", "pupils")}</p>
        </a>
      </li>
    }
    <li><NewClassForm/></li>
  </ul>
}

view NewClassForm() {
  <form
    class="card"
    on.submit={
      id = await Server.classes.add(form)
      router.push("/classes/{id}/pupils")
    }
  >
    <Field label="New class" name="name" placeholder="Its name" required autocomplete="off"/>
    <button class="primary">"Add class"</button>
  </form>
}
