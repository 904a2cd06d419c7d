// A teacher's list of their sets.
import icons { Icon }
import ../../src/sets { ListedSet }
import ./isolated_view { Isolated }
import ./layout { Shell }
import ./message_card { SetPreview }

view SetList() at "/sets" in Shell {
  live listed = await Server.sets.list()

  <title>"Message sets"</title>
  <header>
    <hgroup>
      <h1>"Message sets"</h1>
      <p>"In a good set, the messages differ in just the thing that you're teaching."</p>
    </hgroup>
    <button class="ghost" on.click={await Server.sets.add_ready_made()}>
      "Add ready-made sets"
    </button>
    <a class="button primary" href="/new-set"><Icon name={icons.plus}/>"New set"</a>
  </header>
  if @listed.is_empty() {
    <p class="empty">
      "You have no sets yet. Write one, or add the ready-made sets and change them."
    </p>
  }
  <ul class="tiles">
    for set in @listed if not set.is_archived { <SetTile set={set}/> }
  </ul>
  if @listed.any(set => set.is_archived) {
    <details>
      <summary>"Archived sets"</summary>
      <ul class="tiles">
        for set in @listed if set.is_archived { <SetTile set={set}/> }
      </ul>
    </details>
  }
}

view SetTile(set: ListedSet) {
  <li>
    <a class="card tile" href="/sets/{set.id}" aria-label={set.content.title}>
      <SetPreview content={set.content}/>
      <h2><Isolated text={set.content.title}/></h2>
      <p class="muted">
        "{set.content.messages.size} messages" if set.is_played { ", played" }
      </p>
    </a>
  </li>
}
