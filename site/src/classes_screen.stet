// A teacher's first screen, which lists their classes.
import ../../src/classes
import ./layout { Field, Shell }

view ClassList() at "/" in Shell {
  live listed = await Server.classes.list()

  <h1>"Your classes"</h1>
  if @listed.is_empty() { <p class="empty">"Add your first class to begin."</p> }
  <ul class="tiles">
    for class in @listed { <li class="card"><h2>{class.name}</h2></li> }
  </ul>
  <form
    class="card short-form"
    on.submit={
      _ = await Server.classes.add(form)
      form.reset()
    }
  >
    <Field label="New class" name="name" placeholder="Year 5 signing" required autocomplete="off"/>
    <button class="primary">"Add class"</button>
  </form>
}
