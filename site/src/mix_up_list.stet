// Messages that were taken for others, for a whole class or for one pupil.
import icons { Icon }
import ../../src/mix_ups { MixUp, Who }
import ../../src/scoring { Part }
import ./isolated_view { Isolated }
import ./message_card { MessageCard }

const first_few = 4

// `part` is the pupil's, or none for a class.
pub view MixUpList(mix_ups: [MixUp], part: Part? = none, is_for_pupil: Bool = false) {
  var shows_all = false

  <ol class="mix-ups">
    for i, mix_up in mix_ups if @shows_all or i < first_few key i {
      shows_words = mix_up.shows_words or not is_for_pupil
      <li class.card={part is none}>
        <div class="taken-for">
          <MessageCard message={mix_up.signed} shows_words={shows_words}/>
          <span class="muted"><Icon name={icons.arrow_right}/>"taken for"</span>
          <MessageCard message={mix_up.picked} shows_words={shows_words}/>
        </div>
        <div>
          <strong>{spread(mix_up.pairs, part)}</strong>
          <p>
            {mix_up.times.with_noun("time", "times")}
            if part is none {
              ", with {mix_up.signers.with_noun("signer", "signers")}"
              " and {mix_up.watchers.with_noun("watcher", "watchers")}"
            }
          </p>
          <p class="muted">
            for j, who in mix_up.who key j {
              if j > 0 { ", " }
              <Names who={who} part={part}/>
            }
          </p>
        </div>
      </li>
    }
  </ol>
  if not @shows_all and mix_ups.size > first_few {
    <button on.click={@shows_all = true}>"Show {mix_ups.size - first_few} more"</button>
  }
}

fn spread(pairs: Int, part: Part?) -> Text {
  if part is none {
    return pairs.with_noun("pair of partners", "different pairs of partners")
  }

  "With {pairs.with_noun("partner", "different partners")}"
}

view Names(who: Who, part: Part?) {
  match part {
    some(:signer) => <Isolated text={who.watcher}/>
    some(:watcher) => <Isolated text={who.signer}/>
    none => {
      <Isolated text={who.signer}/> " to " <Isolated text={who.watcher}/>
    }
  }
  if who.times > 1 { " " <span>"({who.times})"</span> }
}
