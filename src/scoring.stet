// How answered turns add up to a pupil's score, and when that's flagged.
import ../share/check_results { is_clear, shaky_check_rounds }

pub type Part = signer | watcher

fn Part.other(self) -> Part {
  if self is :signer { :watcher } else { :signer }
}

// A turn that has been answered. `signed` and `picked` are the ids of messages in its set.
pub data Played {
  round: Int,
  signer_id: Text,
  watcher_id: Text,
  set_id: Text,
  signed: Int,
  picked: Int,
}

pub fn Played.has_landed(self) -> Bool { @picked == @signed }

pub fn Played.partner_of(self, part: Part) -> Str {
  if part is :signer { @watcher_id } else { @signer_id }
}

// A check that has been finished. The pupil's turns up to `after_round` came before it, and the
// rest after.
pub data Checked { pupil_id: Text, part: Part, after_round: Int, landed: Int }

pub fn Checked.is_of(self, pupil_id: Str, part: Part) -> Bool {
  @pupil_id == pupil_id and @part == part
}

fn Checked.is_after(self, turn: Played) -> Bool { @after_round >= turn.round }

// Whether the check was shaky, and hasn't run out by this round.
pub fn Checked.is_shaky_in(self, round: Int) -> Bool {
  not is_clear(@landed) and round <= @after_round + shaky_check_rounds
}

// Only this many of a pupil's latest turns can flag them, so a flag clears as they improve.
const recent_count = 6

// A pupil's results in one part. `recent` says which of their latest turns landed, oldest first.
// `missed_with` is how many different partners a flag rests on. Without a flag it's 0, since the
// pupil would otherwise see it drop as a miss is set aside.
pub data Score { played: Int, landed: Int, recent: List<Bool>, missed_with: Int, is_flagged: Bool }

// The counts are right, and it's flagged just if two of the latest six were missed with different
// partners, and neither is set aside. This shares no helper or constant with `score`, so that one
// slip can't change both.
pub spec fn is_right(score: Score, part: Part, answers: [Played], checks: [Checked]) -> Bool {
  latest = answers[max(0, answers.size - 6)..]
  score.played == answers.size
    and score.landed == answers.count(it => it.picked == it.signed)
    and score.recent == latest.map(it => it.picked == it.signed)
    and (score.is_flagged or score.missed_with == 0)
    and score.is_flagged == any a in latest {
      any b in latest {
        a.picked != a.signed
          and b.picked != b.signed
          and not is_set_aside(part, a, checks)
          and not is_set_aside(part, b, checks)
          and if part is :signer {
            a.watcher_id != b.watcher_id
          } else {
            a.signer_id != b.signer_id
          }
      }
    }
}

// Whether a miss is set aside for whoever had this part in it.
pub spec fn is_set_aside(part: Part, miss: Played, checks: [Checked]) -> Bool {
  (own_id, partner_id) = if part is :signer {
    (miss.signer_id, miss.watcher_id)
  } else {
    (miss.watcher_id, miss.signer_id)
  }

  before = checks.filter(
    it => it.pupil_id == partner_id and it.part != part and it.after_round < miss.round
  )
  after = checks.filter(
    it => it.pupil_id == partner_id and it.part != part and it.after_round >= miss.round
  )
  (before.size > 0
      and before[before.size - 1].landed <= 3
      and miss.round - before[before.size - 1].after_round <= 24)
    or (after.size > 0 and after[0].landed <= 3)
    or checks.any(
      it => it.pupil_id == own_id
        and it.part == part
        and it.after_round >= miss.round
        and it.landed > 3
    )
}

pub type Reason = own_clear_check | partner_shaky_before | partner_shaky_after

// This is none for a turn that landed, and for a miss that still counts. `checks` is oldest first.
pub fn reason_to_set_aside(part: Part, turn: Played, checks: [Checked]) -> Reason? {
  claim (result is not none) == (turn.picked != turn.signed and is_set_aside(part, turn, checks))

  if turn.has_landed() { return none }

  (own_id, partner_id) = (turn.partner_of(part.other()), turn.partner_of(part))
  if checks.any(it => it.is_of(own_id, part) and it.is_after(turn) and is_clear(it.landed)) {
    return :own_clear_check
  }

  before = checks.last_where(it => it.is_of(partner_id, part.other()) and not it.is_after(turn))
  if before is some(check) and check.is_shaky_in(turn.round) { return :partner_shaky_before }

  after = checks.first_where(it => it.is_of(partner_id, part.other()) and it.is_after(turn))
  if after is some(check) and not is_clear(check.landed) { :partner_shaky_after } else { none }
}

// The turns in which the pupil had this part.
pub fn turns_as(part: Part, pupil_id: Str, turns: [Played]) -> List<Played> {
  turns.filter(turn => if part is :signer {
    turn.signer_id == pupil_id
  } else {
    turn.watcher_id == pupil_id
  })
}

// Those of a pupil's turns in one part that can flag them.
pub fn recent_of(own: [Played]) -> [Played] { own[max(0, own.size - recent_count)..] }

// `turns` and `checks` are oldest first. `turns` may include other pupils', and `checks` has to.
pub fn score(part: Part, pupil_id: Str, turns: [Played], checks: [Checked]) -> Score {
  // flags.stet shows from this that one partner alone never gets a pupil flagged.
  claim is_right(
    result,
    part,
    turns.filter(it => if part is :signer {
      it.signer_id == pupil_id
    } else {
      it.watcher_id == pupil_id
    }),
    checks,
  )

  own = turns_as(part, pupil_id, turns)
  recent = recent_of(own)
  counted = recent.filter(turn => reason_to_set_aside(part, turn, checks) is none)
  is_flagged = has_missed_with_two(part, counted)
  Score {
    played: own.size,
    landed: own.count(turn => turn.has_landed()),
    recent: recent.map(turn => turn.has_landed()),
    missed_with: if is_flagged { Set.of(missed_partners(part, counted)).size } else { 0 },
    is_flagged,
  }
}

fn missed_partners(part: Part, turns: [Played]) -> List<Text> {
  turns.filter(turn => not turn.has_landed()).map(turn => Text(turn.partner_of(part)))
}

fn has_missed_with_two(part: Part, turns: [Played]) -> Bool {
  claim result == any a in turns {
    any b in turns {
      a.picked != a.signed and b.picked != b.signed and a.partner_of(part) != b.partner_of(part)
    }
  }

  first_miss = turns.first_where(turn => not turn.has_landed()) else return false
  turns.any(turn => not turn.has_landed() and turn.partner_of(part) != first_miss.partner_of(part))
}

// A check that finishes never flags anyone who wasn't flagged, whoever's it is and however it went.
// The rules see to the first condition: its pupil is dealt no turn while it's open.
pub proof fn a_check_never_flags(
  part: Part,
  answers: [Played],
  earlier: [Checked],
  finished: Checked,
  before: Score,
  after: Score,
) {
  require every turn in answers {
    turn.round <= finished.after_round
      or (turn.signer_id != finished.pupil_id and turn.watcher_id != finished.pupil_id)
  }

  require is_right(before, part, answers, earlier)
    and is_right(after, part, answers, earlier + [finished])
  claim before.is_flagged or not after.is_flagged
}

// Old checks never keep a pupil from being flagged, however many there are and however they went.
pub proof fn old_checks_hide_nobody(
  part: Part,
  answers: [Played],
  checks: [Checked],
  checked: Score,
  never_checked: Score,
) {
  require every turn in answers[max(0, answers.size - 6)..] {
    every check in checks { turn.round > check.after_round + 24 }
  }

  require is_right(checked, part, answers, checks) and is_right(never_checked, part, answers, [])
  claim checked.is_flagged == never_checked.is_flagged
}

// Apart from a flag, nothing in a pupil's score depends on anyone's checks.
pub proof fn only_a_flag_shows_checks(
  part: Part,
  answers: [Played],
  checks: [Checked],
  other_checks: [Checked],
  a: Score,
  b: Score,
) {
  require is_right(a, part, answers, checks) and is_right(b, part, answers, other_checks)
  claim (a.played, a.landed) == (b.played, b.landed) and a.recent == b.recent
  claim a == b or a.is_flagged or b.is_flagged
}
