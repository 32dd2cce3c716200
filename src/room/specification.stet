// A table's specification: who may give each command, and all that it does. It's written apart from
// the code that carries the commands out, and only claims use it.
part of room

spec fn is_seated(teams: [Team], name: Name) -> Bool {
  any team in teams { team.seats.has(name) }
}

spec fn have_same_seats(was: [Team], now: [Team]) -> Bool {
  now.size == was.size and every index, team in was { now[index].seats == team.seats }
}

// Who may give each command, and when.
spec fn Room.allows(self, person: Person, command: TableCommand) -> Bool {
  own = @followed(person)
  is_teacher = person == :teacher
  match command {
    :who => true
    :team => @teams.size > 0
    :look => @teams.get(own)?.game is not none
    :watch(number) => 1 <= number <= @teams.size
      and (number - 1 == own or not (person is :student(name) and is_seated(@teams, name)))
    :seat(names) => is_teacher and may_seat(self, own, names)
    :add(names) => is_teacher and may_seat(self, @teams.size, names)
    :split(_) => is_teacher and may_split(self)
    :start(_) => is_teacher and @teams.size > 0 and not has_food(@teams, own)
    :start_all(_) => is_teacher
      and any index in 0..@teams.size { is_waiting(@teams, @present, index) }
    :class => is_teacher and @teams.size > 0
    :tally => is_teacher and any team in @teams { team.last_finished() is not none }
    :hurry(organ) => is_teacher
      and @teams.get(own)?.game is some(game)
      and game.route.get(game.position)?.organ == organ
    :move(move) => has_turn(@teams, own, person)
      and @teams[own].game is some(game)
      and rules.may_move(game, move)
    :undo => has_turn(@teams, own, person) and @teams[own].undo is :ready(_, _)
    :pass => has_turn(@teams, own, person)
  }
}

spec fn may_seat(room: Room, index: Int, names: [Name]) -> Bool {
  are_available(names, room.present, room.teams, index)
    and if has_food(room.teams, index) {
      names.size == room.teams[index].seats.size
    } else {
      3 <= names.size <= 5
    }
}

spec fn may_split(room: Room) -> Bool {
  room.students().size >= 3
    and every index in 0..room.teams.size { not has_food(room.teams, index) }
}

spec fn has_food(teams: [Team], index: Int) -> Bool {
  teams.get(index)?.game is some(game) and game.position < game.route.size
}

// The team has no food inside, and at least one of its students is here.
spec fn is_waiting(teams: [Team], present: Map<Person, ClientId>, index: Int) -> Bool {
  teams.get(index) is some(team)
    and not has_food(teams, index)
    and any name in team.seats { present.has(:student(name)) }
}

spec fn is_last_round(teams: [Team], index: Int) -> Bool {
  teams.get(index)?.game is some(game) and game.position == game.route.size - 1
}

spec fn has_turn(teams: [Team], index: Int, person: Person) -> Bool {
  has_food(teams, index)
    and teams[index].game is some(game)
    and person == :student(teams[index].seats[game.position])
}

// Each is named once, has no seat in another team, and is at the table or already in this team.
spec fn are_available(
  names: [Name],
  present: Map<Person, ClientId>,
  teams: [Team],
  own: Int,
) -> Bool {
  every name in names {
    names.count(each => each == name) == 1
      and (present.has(:student(name)) or is_seated(teams, name))
      and every index, team in teams { index == own or not team.seats.has(name) }
  }
}

// What a command does to the teams, when its sender follows the one at `own`. Only `pass` and
// `hurry` end a round, a move is made just as it was typed, and only `start` and `start all` serve
// a sandwich. `undo` puts back the game that the last move found, and only a new round brings
// another.
spec fn has_carried_out(room: Room, now: [Team], own: Int, command: TableCommand) -> Bool {
  was = room.teams
  match command {
    :who | :team | :look | :watch(_) | :class | :tally => now == was
    :seat(names) => has_seated(was, now, own, names)
    :add(names) => has_seated(was, now, was.size, names)
    :split(size) => is_split(now, room.students().sorted(), size)
    :start(sandwich) => keeps_all_but_game(was, now, own) and is_served(now[own], sandwich)
    :start_all(sandwich) => has_served_all(was, now, room.present, sandwich)
    :hurry(_) | :pass => keeps_all_but_game(was, now, own)
      and was[own].game is some(before)
      and now[own].game is some(after)
      and rules.has_passed(before, after)
      and now[own].undo is :no_move_yet
    :move(move) => keeps_all_but_game(was, now, own)
      and was[own].game is some(before)
      and now[own].game is some(after)
      and rules.has_moved(before, after, move)
      and if was[own].undo is :used {
        now[own].undo is :used
      } else {
        now[own].undo is :ready(last, kept) and last == move and kept.value == before
      }
    :undo => keeps_all_but_game(was, now, own)
      and was[own].undo is :ready(_, before)
      and now[own].game == before.value
      and now[own].undo is :used
  }
}

spec fn keeps_other_teams(was: [Team], now: [Team], own: Int) -> Bool {
  now.size == max(was.size, own + 1)
    and every index, team in was { index == own or now[index] == team }
}

spec fn keeps_all_but_game(was: [Team], now: [Team], own: Int) -> Bool {
  0 <= own < was.size and keeps_other_teams(was, now, own) and now[own].seats == was[own].seats
}

spec fn has_seated(was: [Team], now: [Team], own: Int, names: [Name]) -> Bool {
  0 <= own <= was.size
    and keeps_other_teams(was, now, own)
    and now[own].seats == names
    and now[own].game == was.get(own)?.game
    and (own == was.size or now[own].undo == was[own].undo)
}

spec fn has_served_all(
  was: [Team],
  now: [Team],
  present: Map<Person, ClientId>,
  sandwich: Sandwich,
) -> Bool {
  have_same_seats(was, now) and every index, team in was {
    if is_waiting(was, present, index) {
      is_served(now[index], sandwich)
    } else {
      now[index] == team
    }
  }
}

spec fn is_served(team: Team, sandwich: Sandwich) -> Bool {
  team.game is some(game)
    and rules.is_fresh(game, team.seats.size, sandwich)
    and team.undo is :no_move_yet
}

// The teacher and the students who are here follow the team that they did, unless the command is
// one that moves them. So a student who loses a seat goes on following that team.
spec fn has_moved_followers(was: Room, now: Room, sender: Person, command: TableCommand) -> Bool {
  every person: Person {
    expected = match command {
      :seat(names) if person is :student(name) and names.has(name) => was.followed(sender)
      :add(names) if person is :student(name) and names.has(name) => was.teams.size
      :add(_) if person == sender => was.teams.size
      :watch(number) if person == sender => number - 1
      :split(_) if person == :teacher => 0
      :split(_) => now.followed(person)  // Each student has a seat.
      else => was.followed(person)
    }

    if person == :teacher or was.present.has(person) { now.followed(person) == expected }
  }
}

// An answer is for its sender alone, and a team's news is for that team's followers. The teacher
// is told besides when another team finishes, and is sent any results ahead of a split.
spec fn is_well_addressed(
  replies: [Reply],
  was: Room,
  sender: Person,
  command: TableCommand,
) -> Bool {
  own = was.followed(sender)
  match command {
    :who | :team | :look | :watch(_) | :class | :tally => replies is [:to_sender(_)]
    :seat(_) | :start(_) | :hurry(_) | :move(_) | :undo =>
      replies is [:to_followers(index, _)] and index == own
    :pass => if is_last_round(was.teams, own) and was.followed(:teacher) != own {
      replies is [:to_followers(index, _), :to_teacher(_)] and index == own
    } else {
      replies is [:to_followers(index, _)] and index == own
    }
    :split(_) => if any team in was.teams { team.last_finished() is not none } {
      replies is [:to_sender(_), :to_everyone(_)]
    } else {
      replies is [:to_everyone(_)]
    }
    :start_all(_) => tells_those_served(replies, was.teams, was.present)
    :add(_) => replies is [:to_followers(index, _)] and index == was.teams.size
  }
}

// Each team that was waiting gets news, and no other does. The last reply is for the sender.
spec fn tells_those_served(
  replies: [Reply],
  teams: [Team],
  present: Map<Person, ClientId>,
) -> Bool {
  replies.last() is some(:to_sender(_))
    and every reply in replies[..replies.size - 1] {
      reply is :to_followers(index, _) and is_waiting(teams, present, index)
    }
    and every index in 0..teams.size {
      not is_waiting(teams, present, index)
        or any reply in replies { reply is :to_followers(told, _) and told == index }
    }
}
