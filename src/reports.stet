// One pupil's results, which they and their teacher can see.
import server/backend { Staff, User }
import ./findings { ClassChecks, Findings }
import ./mix_ups { MixUp }
import ./outcomes { Outcome }
import ./refusals
import ./scoring { Part, Played, Score }
import ./state { Check, State }

pub data WithPartner { name: Text, played: Int, landed: Int }

// Only the teacher is sent `findings`.
pub data PartReport {
  score: Score,
  partners: List<WithPartner>,
  mix_ups: List<MixUp>,
  findings: Findings? = none,
}

pub data ListedCheck {
  key id: Text,
  part: Part,
  at: Moment,
  set_title: Text,
  landed: Int,
  turns: List<Outcome>,
}

pub data Report { name: Text, signing: PartReport, watching: PartReport, checks: List<ListedCheck> }

export query own(user: User, db: State) -> Report {
  claim succeeds == db.pupils.has(user.id)
  claim if succeeds { is_borne_out(db, user.id, result) }
  claim if succeeds {
    result.signing.findings is none and result.watching.findings is none
  }

  pupil = db.enrolled(user.id)
  (turns, checks) = (db.own_results(pupil), db.checks_behind_flags(pupil))
  own_checks = listed(db, user.id, db.own_checks(pupil))
  report(db, pupil.id, turns, own_checks, part => {
    (scoring.score(part, pupil.id, turns, checks), none)
  })
}

// Newest first.
export query own_latest(user: User, db: State) -> List<Outcome> {
  pupil = db.enrolled(user.id)
  var latest = List<Outcome>()
  for (id, turn) in reverse db.own_turns(pupil) {
    if outcomes.of_turn(db, pupil, id, turn) is some(outcome) { latest.push(outcome) }
    if latest.size == 6 { break }
  }

  latest
}

export query of_pupil(teacher: Staff, db: State, class_id: Text, pupil_id: Text) -> Report {
  claim succeeds
    == (db.classes.row(class_id)?.teacher_id == teacher.id
      and db.pupils.row(pupil_id)?.class_id == class_id)
  claim if succeeds { is_borne_out(db, pupil_id, result) }

  teaching = db.teaching(teacher.id, class_id)
  if db.own_pupil(teacher.id, pupil_id).class_id != class_id { fail refusals.not_in_class() }

  (turns, checks) = (db.results_of(teaching, pupil_id), ClassChecks(db, teaching))
  own_checks = listed(db, teacher.id, db.checks_with(teaching, pupil_id))
  report(db, pupil_id, turns, own_checks, part => checks.assess(db, part, pupil_id, turns))
}

spec fn is_borne_out(db: State, pupil_id: Str, sent: Report) -> Bool {
  db.pupils.row(pupil_id) is some(place)
    and db.bears_out(sent.signing.score, :signer, place.class_id, pupil_id)
    and db.bears_out(sent.watching.score, :watcher, place.class_id, pupil_id)
}

// The finished ones, newest first, as this one of their two players sees them.
fn listed(db: State, user_id: Str, checks: [(Text, Check)]) -> List<ListedCheck> {
  proved require every (id, _) in checks { db.is_player_in(user_id, id) }

  var finished = List<ListedCheck>()
  for (id, check) in reverse checks {
    landed = check.landed() else continue
    finished.push(ListedCheck {
      id,
      part: check.part,
      at: check.answers[check.answers.size - 1].at,
      set_title: db.content_of(check.set_id).title,
      landed,
      turns: outcomes.of_check(db, user_id, id, check),
    })
  }

  finished
}

// `assess` gives the pupil's score in a part, with findings if the reader is their teacher.
fn report(
  db: State,
  pupil_id: Str,
  turns: [Played],
  own_checks: [ListedCheck],
  assess: fn(Part) -> (Score, Findings?),
) -> Report {
  Report {
    name: db.name_of(pupil_id),
    signing: part_report(db, :signer, pupil_id, turns, assess),
    watching: part_report(db, :watcher, pupil_id, turns, assess),
    checks: own_checks,
  }
}

fn part_report(
  db: State,
  part: Part,
  pupil_id: Str,
  turns: [Played],
  assess: fn(Part) -> (Score, Findings?),
) -> PartReport {
  (score, found) = assess(part)
  in_part = scoring.turns_as(part, pupil_id, turns)
  PartReport {
    score,
    partners: by_partner(db, part, in_part),
    mix_ups: mix_ups.among(db, in_part),
    findings: found,
  }
}

// The partners with the most misses come first.
fn by_partner(db: State, part: Part, turns: [Played]) -> List<WithPartner> {
  var partners = Map<Text, WithPartner>()
  for turn in turns {
    id = turn.partner_of(part)
    edit partner =
      partners.get_or_insert(id, WithPartner { name: db.name_of(id), played: 0, landed: 0 })
    partner.played += 1
    if turn.has_landed() { partner.landed += 1 }
  }

  partners.values().sorted_by(it => (it.landed - it.played, it.name[..]))
}
