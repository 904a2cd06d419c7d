// Which messages were taken for which, and by whom.
import ../share/messages { Message }
import ./scoring { Played }
import ./state { State }

pub data Who { signer: Text, watcher: Text, times: Int }

// `pairs` counts two pupils once, whichever way round they played. So among one pupil's turns, it's
// how many different partners they had this mix-up with.
pub data MixUp {
  signed: Message,
  picked: Message,
  times: Int,
  pairs: Int,
  signers: Int,
  watchers: Int,
  who: List<Who>,
  shows_words: Bool,
}

// Those that the most different pairs made come first, since they say the most about the signs.
pub fn among(db: State, turns: [Played]) -> List<MixUp> {
  var alike = Map<(Text, Int, Int), List<Played>>()
  for turn in turns {
    if turn.has_landed() { continue }
    alike.get_or_insert((turn.set_id, turn.signed, turn.picked), []).push(turn)
  }

  alike.map((_, misses) => describe(db, misses)).sorted_by(it => (-it.pairs, -it.times))
}

fn describe(db: State, misses: [Played]) -> MixUp {
  var times = Map<(Text, Text), Int>()
  for miss in misses {
    times.get_or_insert((miss.signer_id, miss.watcher_id), 0) += 1
  }

  content = db.content_of(misses[0].set_id)
  MixUp {
    signed: content.message(misses[0].signed),
    picked: content.message(misses[0].picked),
    times: misses.size,
    pairs: Set.of(times.keys().map(((a, b)) => if a < b { (a, b) } else { (b, a) })).size,
    signers: Set.of(misses.map(miss => miss.signer_id)).size,
    watchers: Set.of(misses.map(miss => miss.watcher_id)).size,
    shows_words: content.shows_words,
    who: times.map((ids, count) => Who {
      signer: db.name_of(ids.0),
      watcher: db.name_of(ids.1),
      times: count,
    }),
  }
}
