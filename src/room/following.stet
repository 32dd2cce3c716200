// Which team each person follows. They hear its news, and their commands are about it.
part of room

// The index of the team that someone follows. It's 0 at a table that has no team yet.
fn Room.followed(self, person: Person) -> Size {
  claim result == 0 or result < @teams.size

  // A seated student always follows their own team.
  claim every index, team in @teams {
    if person is :student(name) and team.seats.has(name) { result == index }
  }

  if person is :student(name) and find_team(@teams, name) is some(index) { return index }
  @choices.get(person) else 0
}

// Those who are sent the news of the team at `index`.
pub fn Room.followers(self, index: Size) -> List<ClientId> {
  claim every person, id in @present {
    if @followed(person) == index { result.has(id) }
  }

  claim every id in result {
    any person, own in @present { own == id and @followed(person) == index }
  }

  @present.filter_map((person, id) => if @followed(person) == index { id } else { none })
}

fn Room.watch(edit self, person: Person, number: Int) -> Text {
  if not 1 <= number <= @teams.size { fail refusal("There's no such team. Type `who`.") }
  index = number - 1
  if person is :student(name) and find_team(@teams, name) is some(own) and own != index {
    fail refusal("You have a seat in team {own + 1}, so you follow that one.")
  }

  @choices[person] = index
  @teams[index].view() else board.team(@teams[index].seats)
}

// Has the players who are here go on following their team if they lose their seats. This isn't
// given the whole Room, so that privacy.stet needn't look inside its loop.
fn keep_following(
  edit choices: Map<Person, Size>,
  players: [Name],
  present: Map<Person, ClientId>,
  index: Size,
) {
  claim every person: Person {
    is_kept = person is :student(name) and players.has(name) and present.has(person)
    choices.get(person) == if is_kept { index } else { (old choices).get(person) }
  }

  for name in players {
    if present.has(:student(name)) { choices[:student(name)] = index }
  }
}
