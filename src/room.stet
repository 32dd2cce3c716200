// One table in the classroom: who is at it, and what each of them may do.
import ./command { Name, TableCommand, refusal }

// Five play, and the rest of a class can watch.
pub const max_students = 60

pub type ClientId = distinct Int
pub type Person = teacher | student(Name)

// A student's name has no spaces, so it can't pass for the teacher's.
pub fn Person.title(self) -> Text {
  match self {
    :teacher => "The teacher"
    :student(name) => name
  }
}

pub type Reply = to_sender(Text) | to_everyone(Text)

pub type Room { pub readonly present: Map<Person, ClientId> = Map() }

pub fn Room.new() -> Room { Room {} }

fn Room.students(self) -> List<Name> {
  @present.filter_map((person, _) => if person is :student(name) { name } else { none })
}

pub fn Room.enter(edit self, person: Person, id: ClientId) {
  if @present.has(person) { fail refusal("Someone here has that name. Choose another.") }
  if person is :student(_) and @students().size >= max_students {
    fail refusal("That table is full.")
  }

  @present[person] = id
}

pub fn Room.leave(edit self, person: Person) { @present.retain((each, _) => each != person) }

pub fn Room.run(edit self, _person: Person, command: TableCommand) -> Reply {
  match command {
    :who => :to_sender(@roll_call())
  }
}

fn Room.roll_call(self) -> Text {
  var page = if @present.has(:teacher) {
    "The teacher is here.\n"
  } else {
    "The teacher is away.\n"
  }

  students = @students()
  if not students.is_empty() { page.add("Watching: {students.join(", ")}\n") }
  page
}
