// Where a teacher runs a lesson, by planning a round and then watching it being played.
import ../../src/board
import ../../src/rounds
import ../../src/sets
import ./class_frame { ClassFrame }
import ./round_board { RoundBoard }
import ./round_planner { RoundPlanner }

view Lesson(class_id: Text) at "/classes/{class_id}/lesson" in ClassFrame {
  live latest = await Server.board.latest(class_id)
  live plan = await Server.rounds.plan(class_id)
  live all_sets = await Server.sets.list()
  live choices = @all_sets.filter(set => not set.is_archived)

  if @latest?.is_open != true {
    if @plan.pupils.size < 2 {
      <p class="empty">
        "A round needs two pupils."
        <a href="/classes/{class_id}/pupils">"Show the class code"</a>
      </p>
    } else if @choices.is_empty() {
      <p class="empty">"A round needs a set of messages." <a href="/sets">"Add a set"</a></p>
    } else {
      <RoundPlanner class_id={class_id} plan={@plan} choices={@choices}/>
    }
  }
  if @latest is some(round) { <RoundBoard class_id={class_id} round={round}/> }
}
