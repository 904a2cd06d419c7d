// How a teacher plans a round, starts it and ends it.
import calls
import server/backend { Staff, Tx }
import ../share/groups { Group, is_repeat, Link, links }
import ../share/isolation { isolated }
import ./dealing { has_nobody_twice }
import ./pairing { History }
import ./pupils { ListedPupil }
import ./refusals
import ./sets
import ./state { State, Teaching }

// `last_set_id` is the set of the class's latest round, whether or not anyone played it.
// `being_checked` is a pupil's id.
pub data Plan {
  round: Int,
  last_set_id: Text?,
  pupils: List<ListedPupil>,
  being_checked: Text?,
  suggested: List<Group>,
  last_round: List<Link>,
}

export query plan(teacher: Staff, db: State, class_id: Text) -> Plan {
  teaching = db.teaching(teacher.id, class_id)
  (roster, history) = (pupils.roster(db, teaching), history_of(db, teaching))
  (last_turn, here) = (db.current_turns(teaching).first(), db.who_is_here(teaching))
  Plan {
    round: (last_turn?.round else 0) + 1,
    last_set_id: last_turn?.set_id,
    suggested: pairing.suggest(roster.filter(it => here.has(it.id)).map(it => it.id), history),
    pupils: roster,
    being_checked: db.being_checked(teaching),
    last_round: history.last_round,
  }
}

// This is enough for everyone in a class of 30 to have met, and keeps the work from growing.
const turns_remembered = 1_000

// A turn that was called off doesn't count, so a round that's started by mistake can be redone.
fn history_of(db: State, teaching: Teaching) -> History {
  dealt = db.newest_turns(teaching, turns_remembered).filter(turn => turn.stage is not :called_off)
  History {
    recent: dealt.reversed().map(turn => turn.link()),
    last_round: last_links(db, teaching),
  }
}

fn last_links(db: State, teaching: Teaching) -> List<Link> {
  db.last_played_turns(teaching).map(turn => turn.link())
}

// `round` is the number that the teacher's screen gave it, so an old screen can't start another.
export mutation start(
  _: Staff,
  edit db: State,
  edit tx: Tx,
  class_id: Text,
  round: Int,
  set_id: Text,
  groups: List<Group>,
) {
  // Someone signs to the same partner as in the round before only if four pupils at most are here,
  // and all of them play.
  claim if succeeds
      and groups.any(
        group => links(group).any(link => (old db).was_played(class_id, round - 1, link))
      ) {
    here = (old db).who_is_here((old db).teaching(old tx.user_id, class_id))
    here.size <= 4 and every id in here {
      any group in groups { group.has(id) }
    }
  }

  teaching = db.teaching(tx.user_id, class_id)
  db.ensure_round_may_start(teaching, round)
  ensure_all_may_play(db, teaching, groups)
  ensure_partners_change(groups, db.who_is_here(teaching), last_links(db, teaching))
  sets.lock_for_play(edit db, tx.user_id, set_id)
  db.deal(edit tx, teaching, dealing.turns_for(round, set_id, groups))
}

fn ensure_all_may_play(db: State, teaching: Teaching, groups: [Group]) {
  claim if succeeds { has_nobody_twice(groups) }
  claim if succeeds {
    every group in groups {
      every id in group { db.being_checked(teaching) != id }
    }
  }

  if groups.is_empty() { fail calls.invalid("A round needs at least two pupils.") }

  (places, checked_id) = (db.pupils_in(teaching), db.being_checked(teaching))
  var seen = Set<Text>()
  for g, group in groups {
    for i, id in group {
      invariant every earlier in groups[..g] {
        every other in earlier { seen.has(other) and not group[..i].has(other) }
      }

      invariant every other in group[..i] { seen.has(other) }
      invariant group[..i].all_distinct(it => it)

      place = places.get(id) else fail calls.invalid("One of those pupils isn't in this class.")
      if place.is_away { fail refusals.away(db.name_of(id)) }
      if checked_id == id {
        fail calls.invalid("{isolated(db.name_of(id))} is with the teacher.")
      }

      if not seen.add(id) {
        fail calls.invalid("{isolated(db.name_of(id))} can only be in one place at a time.")
      }
    }
  }
}

// A partner is repeated only if there's no help for it, even with everyone who is here playing.
fn ensure_partners_change(groups: [Group], here: [Text], last_round: [Link]) {
  spec repeats = any group in groups {
    any link in links(group) { last_round.has(link) }
  }

  claim if not repeats { succeeds }
  claim if succeeds and repeats {
    here.size <= 4 and every id in here {
      any group in groups { group.has(id) }
    }
  }

  if not groups.any(group => is_repeat(group, last_round)) { return }

  is_anyone_left_out = here.any(id => not groups.any(group => group.has(id)))
  if is_anyone_left_out or pairing.can_change_partners(here, last_round) {
    fail calls.invalid("Some pupils have the same partner as last round. Swap them around.")
  }
}

// Ends one group's turns, or with no `group`, everyone's. If a later round has begun, that's left.
export mutation end(
  _: Staff,
  edit db: State,
  edit tx: Tx,
  class_id: Text,
  round: Int,
  group: Int?,
) {
  db.call_off(db.teaching(tx.user_id, class_id), turn => {
    turn.round == round and (group is none or group == turn.group)
  })
}
