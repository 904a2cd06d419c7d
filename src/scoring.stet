// How answered turns add up to a pupil's score, and when that's flagged.

pub type Part = signer | watcher

// A turn that has been answered. `signed` and `picked` are the ids of messages in its set.
pub data Played { signer_id: Text, watcher_id: Text, set_id: Text, signed: Int, picked: Int }

pub fn Played.has_landed(self) -> Bool { @picked == @signed }

pub fn Played.partner_of(self, part: Part) -> Str {
  if part is :signer { @watcher_id } else { @signer_id }
}

// A check that has been finished. The pupil's turns up to `after_round` came before it, and the rest after.
pub data Checked { pupil_id: Text, part: Part, after_round: Int, landed: Int }

pub fn Checked.is_of(self, pupil_id: Str, part: Part) -> Bool { @pupil_id == pupil_id and @part == part }

// Only this many of a pupil's latest turns can flag them, so a flag clears as they improve.
const recent_count = 6

// A pupil's results in one part. `recent` says which of their latest turns landed, oldest first,
// and `missed_with` is how many different partners the others were with.
pub data Score { played: Int, landed: Int, recent: List<Bool>, missed_with: Int, is_flagged: Bool }

// The counts are right, and it's flagged just if two of the latest six were missed with different
// partners. This shares no helper or constant with `score`, so that one slip can't change both.
pub spec fn is_right(score: Score, part: Part, answers: [Played]) -> Bool {
  latest = answers[max(0, answers.size - 6)..]
  score.played == answers.size
    and score.landed == answers.count(it => it.picked == it.signed)
    and score.is_flagged == any a in latest {
      any b in latest {
        a.picked != a.signed
          and b.picked != b.signed
          and if part is :signer {
            a.watcher_id != b.watcher_id
          } else {
            a.signer_id != b.signer_id
          }
      }
    }
}

// The turns in which the pupil had this part.
pub fn turns_as(part: Part, pupil_id: Str, turns: [Played]) -> List<Played> {
  turns.filter(turn => if part is :signer {
    turn.signer_id == pupil_id
  } else {
    turn.watcher_id == pupil_id
  })
}

// `turns` is oldest first, and may include other pupils' too.
pub fn score(part: Part, pupil_id: Str, turns: [Played]) -> Score {
  // One partner alone never gets a pupil flagged, and nor does a turn in their other part.
  claim if result.is_flagged and part is :signer {
    any a in turns {
      any b in turns {
        a.signer_id == pupil_id
          and b.signer_id == pupil_id
          and a.watcher_id != b.watcher_id
          and a.picked != a.signed
          and b.picked != b.signed
      }
    }
  }

  claim if result.is_flagged and part is :watcher {
    any a in turns {
      any b in turns {
        a.watcher_id == pupil_id
          and b.watcher_id == pupil_id
          and a.signer_id != b.signer_id
          and a.picked != a.signed
          and b.picked != b.signed
      }
    }
  }

  claim is_right(result, part, turns.filter(it => if part is :signer {
    it.signer_id == pupil_id
  } else {
    it.watcher_id == pupil_id
  }))

  own = turns_as(part, pupil_id, turns)
  recent = own[max(0, own.size - recent_count)..]
  Score {
    played: own.size,
    landed: own.count(turn => turn.has_landed()),
    recent: recent.map(turn => turn.has_landed()),
    missed_with: Set.of(missed_partners(part, recent)).size,
    is_flagged: has_missed_with_two(part, recent),
  }
}

fn missed_partners(part: Part, turns: [Played]) -> List<Text> {
  turns.filter(turn => not turn.has_landed()).map(turn => Text(turn.partner_of(part)))
}

fn has_missed_with_two(part: Part, turns: [Played]) -> Bool {
  claim result == any a in turns {
    any b in turns {
      a.picked != a.signed and b.picked != b.signed and a.partner_of(part) != b.partner_of(part)
    }
  }

  first_miss = turns.first_where(turn => not turn.has_landed()) else return false
  turns.any(turn => not turn.has_landed() and turn.partner_of(part) != first_miss.partner_of(part))
}
