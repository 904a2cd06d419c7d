// What the server saves. access.stet says who may see and do what, and rules.stet lists the rules
// that every change has to follow.
part access, flags, saved_checks, secrecy, turns
part rules, name_rules, class_rules, turn_rules, check_rules

import calls
import error
import server/backend { Staff, User }
import server/members
import server/private_rows { Private }
import server/saved_state
import server/store
import ../share/check_results { check_length }
import ../share/groups { Link }
import ../share/isolation { isolated }
import ../share/messages { SetContent }
import ./account
import ./board
import ./checks
import ./codes
import ./class_results
import ./classes
import ./classless
import ./look_alikes { have_same_letters, look_the_same, looks_blank }
import ./playing
import ./pupils
import ./refusals
import ./reports
import ./rounds
import ./roles { Role }
import ./scoring { Checked, Part, Played, Score }
import ./sets

// A form shows the message that follows each `where`.
pub type Name = Text
  where not it.is_blank() and it.char_count() <= 40, "Enter a name of up to 40 characters."

// `code` is none while nobody new may join.
pub data Class { teacher_id: Text, name: Name, code: Text? = none }

pub data ClassIndexes { teacher: store.Index<Text>, code: store.Index<Text> }

pub ClassIndexes is store.Indexes<Text, Class> {
  fn add_keys(edit self, _id: Text, class: Class) {
    @teacher.add(class.teacher_id)
    if class.code is some(code) { @code.add_unique(codes.key(code)) }
  }
}

// A pupil's place in their class. Their reset code is kept here, so it ends however they leave.
pub data Pupil {
  class_id: Text,
  username: Text,
  is_away: Bool = false,
  reset_code: ResetCode? = none,
}

pub data ResetCode { hash: [u8; 32], made_at: Moment }

pub data PupilIndexes { class: store.Index<Text> }

pub PupilIndexes is store.Indexes<Text, Pupil> {
  fn add_keys(edit self, _id: Text, pupil: Pupil) { @class.add(pupil.class_id) }
}

// A set that has been played can't be deleted, but once it's archived it isn't offered for a round.
pub data MessageSet {
  teacher_id: Text,
  content: SetContent,
  is_played: Bool = false,
  is_archived: Bool = false,
}

pub data SetIndexes { teacher: store.Index<Text> }

pub SetIndexes is store.Indexes<Text, MessageSet> {
  fn add_keys(edit self, _id: Text, set: MessageSet) { @teacher.add(set.teacher_id) }
}

pub type State {
  pub names: store.Table<Text, Name> = store.Table(),  // by account id
  pub classes: store.Table<Text, Class, store.InMemory, ClassIndexes> = store.Table(),
  // by account id
  pub pupils: store.Table<Text, Pupil, store.InMemory, PupilIndexes> = store.Table(),
  pub sets: store.Table<Text, MessageSet, store.InMemory, SetIndexes> = store.Table(),
  turns: store.Table<TurnKey, Turn, store.InMemory, TurnIndexes> = store.Table(),

  // The id of the message that's being signed in each turn, which its signer owns.
  secrets: store.Table<TurnKey, Private<Int>> = store.Table(),

  // by id, which puts them in the order they began
  checks: store.Table<Text, Check, store.InMemory, CheckIndexes> = store.Table(),

  // As `secrets`, for the turn that each check is on.
  check_secrets: store.Table<Text, Private<Int>> = store.Table(),
}

pub State is store.Tables

pub const database = saved_state.Database<State>.new()

pub const store_options: saved_state.Options = saved_state.Options {
  members: members.Options {
    token_transport: :cookie,
    // A teacher signs in with their email address, and a pupil with a username.
    names: :custom,
    // This lets one admin remove another who has left.
    top_role: Role.admin.rank(),
  },
}
