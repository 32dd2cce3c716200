// Putting students in teams, by `seat`, `add` and `split`.
part of room

fn Room.seat(edit self, index: Size, names: [Name]) -> List<Reply> {
  @fill_seats(index, names)
  news = if @is_playing(index) { @roll_call() + @view(index) } else { board.team(names) }
  [:to_followers(index, news)]
}

fn Room.add(edit self, names: [Name]) -> List<Reply> {
  added = @teams.size
  @fill_seats(added, names)
  @choices[:teacher] = added
  [:to_followers(added, "Team {added + 1} is seated.\n{board.team(names)}")]
}

// Seats the team at `index`, or a new team if that's just past the last.
fn Room.fill_seats(edit self, index: Size, names: [Name]) {
  require index <= @teams.size
  claim succeeds == may_seat(old self, index, names)
  claim if fails { identical(self, old self) }
  claim if succeeds { has_seated(old @teams, @teams, index, names) }
  claim keeps_results(old @teams, @teams)
  claim if succeeds {
    every person: Person {
      if person is :student(name) and names.has(name) {
        @followed(person) == index
      } else if person == :teacher or @present.has(person) {
        @followed(person) == (old self).followed(person)
      }
    }
  }

  if not min_team_size <= names.size <= max_team_size {
    example = if index > 0 and index == @teams.size { "add" } else { "seat" }
    fail refusal("Seat {min_team_size} to {max_team_size} students, as in `{example} ann ben cat`.")
  }

  if @is_playing(index) and names.size != @teams[index].seats.size {
    fail refusal("The game in play has {@teams[index].seats.size} organs.")
  }

  require_available(names, @present, @teams, index)
  if index == @teams.size { return @teams.push(Team(names)) }
  keep_following(edit @choices, @teams[index].seats, @present, index)
  @teams[index].seat(names)
}

// This isn't given the whole Room, so that privacy.stet needn't look inside its loop.
fn require_available(names: [Name], present: Map<Person, ClientId>, teams: [Team], index: Size) {
  proved require has_one_seat_each(teams)
  claim succeeds == are_available(names, present, teams, index)

  for name in names {
    if names.count(each => each == name) > 1 { fail refusal("{name} can only have one seat.") }
    if find_team(teams, name) is some(seated) {
      if seated != index { fail refusal("{name} has a seat in team {seated + 1}.") }
    } else if not present.has(:student(name)) {
      fail refusal("{name} isn't at this table.")
    }
  }
}

// The new teams have no games, so the teacher is first sent any results of the old ones.
fn Room.split(edit self, size: TeamSize) -> List<Reply> {
  results = progress.before_split(@teams)
  @replace_teams(size)
  news: Reply = :to_everyone(@roll_call())
  if results is some(page) { [:to_sender(page), news] } else { [news] }
}

fn Room.replace_teams(edit self, size: TeamSize) {
  claim succeeds == may_split(old self)
  claim if fails { identical(self, old self) }
  claim if succeeds {
    is_split(@teams, (old self).students().sorted(), size) and @choices.is_empty()
  }

  if @teams.find_where(team => team.is_playing()) is some(index) {
    fail refusal("Team {index + 1} still has food inside.")
  }

  names = @students().sorted()
  if names.size < min_team_size { fail refusal("A team needs {min_team_size} students.") }
  @teams = team.split(names, size)
  @choices = Map()
}
