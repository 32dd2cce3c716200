// Who may give each command. Whether it can be carried out just now is up to the command.
part of room

// The player is the student whose organ has the food.
type Role = anyone | teacher | player

fn role_needed(command: TableCommand) -> Role {
  match command {
    :who | :team | :look | :watch(_) => :anyone
    :seat(_) | :add(_) | :split(_) | :start(_) | :start_all(_) => :teacher
    :hurry(_) | :class | :tally => :teacher
    :move(_) | :undo | :pass => :player
  }
}

// `own` is the index of the team that the person follows.
fn Room.require_permission(self, person: Person, own: Size, command: TableCommand) {
  match role_needed(command) {
    :anyone => {}
    :teacher => {
      if person is not :teacher { fail refusal("Only the teacher can do that.") }
    }
    :player => {
      if not (@is_playing(own) and person == :student(@teams[own].player())) {
        fail refusal(@out_of_turn_reason(person, own, command))
      }
    }
  }
}

fn Room.out_of_turn_reason(self, person: Person, own: Size, command: TableCommand) -> Text {
  if command is not :undo {
    if @is_playing(own) { "It's {@teams[own].player()}'s turn." } else { no_food }
  } else if person is :student(name) and find_team(@teams, name) is not none {
    "There's nothing to take back. `undo` only works while your organ has the food."
  } else {
    "Only a student with a seat can take back a move."
  }
}
