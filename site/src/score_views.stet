// The pieces that a score is drawn with. They take their color from the part's class around them.
import icons { Icon }
import ../../src/scoring { Part, Score }

pub table part_class(part: Part) -> Literal {
  :signer  => "signing"
  :watcher => "watching"
}

// A part's icon and name.
pub view PartName(part: Part) {
  if part is :signer {
    <Icon name={icons.hand}/> "Signing"
  } else {
    <Icon name={icons.eye}/> "Watching"
  }
}

// This is none if there's nothing to go on, which isn't the same as 0.
pub fn percent(landed: Int, played: Int) -> Int? {
  if played > 0 { landed * 100 / played } else { none }
}

// The figures are always written beside it.
pub view Meter(landed: Int, played: Int) {
  <span class="meter" aria-hidden="true">
    <span style.width="{percent(landed, played) else 0}%"></span>
  </span>
}

pub view RecentTurns(score: Score) {
  live words = score.recent.map(has_landed => if has_landed { "landed" } else { "mixed up" })

  <span class="recent" role="img" aria-label="Latest turns: {@words.join(", ")}">
    for i, has_landed in score.recent key i {
      <Icon name={if has_landed { icons.check } else { icons.x }} class.landed={has_landed}/>
    }
  </span>
}
