// Classes and their pupils, for any scene.
import calls { ExportCall, Seen }
import server/scenarios { Reply, TestClient, anonymous, as_user }
import ../../share/groups { Group }
import ../../share/messages { SetContent }
import ../board { Progress }
import ../classes
import ../joining { Username }
import ../people
import ../playing
import ../pupils
import ../rounds { Plan }
import ../sets
import ../state { Name }
import ./accounts { invited, signed_in, teacher_id }
import ./sample_sets { cat_set }

// A class, as its teacher knows it.
pub data Room { teacher: TestClient, id: Text, code: Text }

// Invites a teacher, who isn't an admin, and gives them a class.
pub fn new_room(teacher_name: Name = "tess") -> Room {
  add_room(invited(teacher_name), "{teacher_name}'s class")
}

pub fn add_room(teacher: TestClient, name: Name) -> Room {
  id = teacher.send(Server.classes.add(name))
  code = teacher.send(Server.classes.one(id)).code else panic("a new class is open")
  Room { teacher, id, code }
}

// Returns a new pupil. Their username is their name and a 1, or `spare` if that isn't valid.
pub fn Room.pupil(self, name: Name, spare: Username = "pupil") -> TestClient {
  username = Username.of("{name}1") else spare
  as_user(username).with_login(post_sign_up(@code, name, username))
}

pub fn post_sign_up(code: Str, name: Name, username: Username) -> Reply {
  anonymous().post_call(Server.joining.sign_up(code, name, username, "a-password"))
}

pub fn id_in(room: Room, name: Str) -> Text {
  listed = room.teacher.send(Server.pupils.list(room.id))
  copy (listed.first_where(pupil => pupil.name == name) else panic("not in the class")).id
}

pub fn class_of(client: TestClient) -> Text? { client.send(Server.playing.now())?.class_name }

// A class that has pupils, and the set that it plays.
pub data Lesson { room: Room, set_id: Text, pupils: Map<Text, TestClient> }

pub fn Room.lesson(self, names: [Str], content: SetContent = cat_set()) -> Lesson {
  var clients = Map<Text, TestClient>()
  for i, name in names { clients[name] = @pupil(name, spare: "pupil{i}") }
  Lesson { room: self, set_id: @teacher.send(Server.sets.add(content)), pupils: clients }
}

pub fn new_lesson(names: [Str], teacher: Str = "tess") -> Lesson { new_room(teacher).lesson(names) }

// Tess teaches Oak, and Omar teaches Elm. Both play the cat set.
pub fn new_oak() -> Lesson { new_lesson(["Ann", "Ben", "Cy", "Dev"]) }
pub fn new_elm() -> Lesson { new_lesson(["Eve"], "omar") }

// Gives the teacher another set, and returns the same class playing that.
pub fn Lesson.with_set(self, content: SetContent) -> Lesson {
  Lesson { ..self, set_id: @room.teacher.send(Server.sets.add(content)) }
}

pub fn pupil(lesson: Lesson, name: Str) -> TestClient {
  copy (lesson.pupils.get(name) else panic("not in this lesson"))
}

pub fn Lesson.plan(self) -> Plan { @room.teacher.send(Server.rounds.plan(@room.id)) }

// Each group is written as its pupils' names, such as "Ann Bo".
pub fn Lesson.starting(self, groups: [Str]) -> ExportCall<()> {
  ids = groups.map(group => {
    Group.of(group.split(' ').list().map(name => id_in(@room, name))) else panic("not a group")
  })

  Server.rounds.start(@room.id, @plan().round, @set_id, ids)
}

pub fn Lesson.start(self, groups: [Str]) { @room.teacher.send(@starting(groups)) }

// Marks everyone else as away.
pub fn Lesson.set_here(self, names: [Str]) {
  for pupil in @plan().pupils {
    @room.teacher.send(Server.pupils.set_away(pupil.id, not names.has(pupil.name)))
  }
}

pub fn Lesson.end_round(self) {
  @room.teacher.send(Server.rounds.end(@room.id, @plan().round - 1, none))
}

// How each turn of the latest round stands, as the Lesson tab has it.
pub fn Room.progress(self) -> List<Progress> {
  round = @teacher.send(Server.board.latest(@id)) else panic("no round was started")
  round.groups.flat_map(group => group.turns.map(turn => turn.progress))
}

// Every way out of a class.
pub type Leaving = removed | class_deleted | released

// The class has to be Tess's. If her pupils are released, she's left disabled.
pub fn Room.let_go(self, name: Str, leaving: Leaving) {
  match leaving {
    :removed => @teacher.send(Server.pupils.remove(id_in(self, name)))
    :class_deleted =>
      @teacher.send(Server.classes.delete(Seen.of(@teacher.send(Server.classes.one(@id)))))
    :released => {
      admin = signed_in("admin")
      admin.send(Server.people.set_disabled(teacher_id(admin, "tess"), true))
      admin.send(Server.people.release_pupils(teacher_id(admin, "tess")))
    }
  }
}
