// Who may give each command at a table, and all that it does, written apart from the code that
// carries it out. Only room.stet's claims use these.
part of room

spec fn is_seated(teams: [Team], name: Name) -> Bool {
  any team in teams { team.seats.has(name) }
}

// No two teams share a student. Team's own claim rules out two seats in one team.
spec fn has_one_seat_each(teams: [Team]) -> Bool {
  every a, first in teams {
    every b, second in teams {
      every name in first.seats { a == b or not second.seats.has(name) }
    }
  }
}

spec fn have_same_seats(was: [Team], now: [Team]) -> Bool {
  now.size == was.size and every index, team in was { now[index].seats == team.seats }
}

// Who may give each command, and when.
spec fn Room.allows(self, person: Person, command: TableCommand) -> Bool {
  own = 0
  if @teams.get(own) is some(team) and team.game is some(game) and game.position < game.route.size {
    is_player = person == :student(team.seats[game.position])
    return match command {
      :who | :team | :look => true
      :seat(names) => person == :teacher
        and names.size == team.seats.size
        and are_available(names, @present, @teams)
      :start(_) => false
      :hurry(organ) => person == :teacher and organ == game.route[game.position].organ
      :move(move) => is_player and rules.may_move(game, move)
      :pass => is_player
    }
  }

  match command {
    :who => true
    :team => @teams.size > 0
    :look => @teams.get(own)?.game is not none
    :seat(names) =>
      person == :teacher and 3 <= names.size <= 5 and are_available(names, @present, @teams)
    :start(_) => person == :teacher and @teams.size > 0
    :hurry(_) | :move(_) | :pass => false
  }
}

// Each is named once, and is at the table or already has a seat.
spec fn are_available(names: [Name], present: Map<Person, ClientId>, teams: [Team]) -> Bool {
  every name in names {
    names.count(each => each == name) == 1
      and (present.has(:student(name)) or is_seated(teams, name))
  }
}

// What a command does to the teams, when its sender follows the one at `own`. Only `pass` and
// `hurry` end a round, a move is made just as it was typed, and only `start` serves a sandwich.
spec fn has_carried_out(was: [Team], now: [Team], own: Int, command: TableCommand) -> Bool {
  match command {
    :who | :team | :look => now == was
    :seat(names) => has_seated(was, now, own, names)
    :start(sandwich) => keeps_all_but_game(was, now, own) and is_served(now[own], sandwich)
    :hurry(_) | :pass => keeps_all_but_game(was, now, own)
      and was[own].game is some(before)
      and now[own].game is some(after)
      and rules.has_passed(before, after)
    :move(move) => keeps_all_but_game(was, now, own)
      and was[own].game is some(before)
      and now[own].game is some(after)
      and rules.has_moved(before, after, move)
  }
}

spec fn keeps_other_teams(was: [Team], now: [Team], own: Int) -> Bool {
  now.size == max(was.size, own + 1)
    and every index, team in was { index == own or now[index] == team }
}

spec fn keeps_all_but_game(was: [Team], now: [Team], own: Int) -> Bool {
  0 <= own < was.size and keeps_other_teams(was, now, own) and now[own].seats == was[own].seats
}

spec fn has_seated(was: [Team], now: [Team], own: Int, names: [Name]) -> Bool {
  0 <= own <= was.size
    and keeps_other_teams(was, now, own)
    and now[own].seats == names
    and now[own].game == was.get(own)?.game
}

spec fn is_served(team: Team, sandwich: menu.Sandwich) -> Bool {
  team.game is some(game) and rules.is_fresh(game, team.seats.size, sandwich)
}
