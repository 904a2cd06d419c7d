// The pieces that a score is drawn with. They take their color from the part's class around them.
import icons { Icon }
import ../../src/findings { Findings }
import ../../src/scoring { Part, Score }

// The CSS class that gives a part its color.
pub table part_class(part: Part) -> Literal {
  :signer  => "signing"
  :watcher => "watching"
}

// What a part is called in a heading or a list.
pub table part_name(part: Part) -> Str {
  :signer  => "Signing"
  :watcher => "Watching"
}

// The same, within a sentence.
pub fn part_word(part: Part) -> Text { part_name(part).lower_ascii() }

pub view PartHeading(part: Part, ending: Str = "") {
  <Icon name={if part is :signer { icons.hand } else { icons.eye }}/>
  "{part_name(part)}{ending}"
}

// This is none if there's nothing to go on, which isn't the same as 0.
pub fn percent(landed: Int, played: Int) -> Int? {
  if played > 0 { landed * 100 / played } else { none }
}

// The figures are always written beside it.
pub view Meter(landed: Int, played: Int) {
  <span class="meter" aria-hidden="true">
    <span style.width="{percent(landed, played) else 0}%"></span>
  </span>
}

type Mark = landed | missed | set_aside

// Only a teacher has `findings`, so a pupil's misses all look alike.
pub view RecentTurns(score: Score, findings: read Findings?) {
  live marks = List.filled_by(score.recent.size, i => mark_at(i, score, findings))

  <span
    class="recent"
    role="img"
    aria-label="Latest turns: {@marks.map(mark => words(mark)).join(", ")}"
  >
    for i, mark in @marks key i {
      <Icon name={icon(mark)} class.landed={mark is :landed} class.set-aside={mark is :set_aside}/>
    }
  </span>
}

fn mark_at(position: Int, score: Score, findings: read Findings?) -> Mark {
  if score.recent[position] { return :landed }
  if findings?.set_aside.any(miss => miss.position == position) == true {
    :set_aside
  } else {
    :missed
  }
}

table words(mark: Mark) -> Str {
  :landed    => "landed"
  :missed    => "mixed up"
  :set_aside => "mixed up but set aside"
}

fn icon(mark: Mark) -> icons.Drawing {
  match mark {
    :landed => icons.check
    :missed => icons.x
    :set_aside => icons.minus
  }
}
