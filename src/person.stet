// Who someone is at a table, and the connection that they use.
import ./command { Name }

pub type ClientId = distinct Int
pub type Person = teacher | student(Name)

// A student's name has no spaces, so it can't pass for the teacher's.
pub fn Person.title(self) -> Text {
  match self {
    :teacher => "The teacher"
    :student(name) => name
  }
}
