// Carries out a command at a table.
part of room

pub fn Room.run(edit self, person: Person, command: TableCommand) -> List<Reply> {
  spec followed = (old self).followed(person)

  // No command moves a sandwich back, makes it skip an organ, or swaps it for another.
  claim every index, team in old @teams {
    if team.game is some(was) and not was.is_over() {
      @teams.get(index)?.game is some(now)
        and was.position <= now.position <= was.position + 1
        and game.same_letters(was.chains, now.chains)
    }
  }

  // Only the student whose turn it is can spend anything. The teacher can only move the food on.
  claim every index, team in old @teams {
    if team.game is some(was)
        and not was.is_over()
        and person != :student(team.seats[was.position]) {
      @teams.get(index)?.game is some(now)
        and now.route == was.route
        and (person == :teacher or now == was)
    }
  }

  // The harm: a student changes a game that isn't their own team's.
  claim every index, team in old @teams {
    if person is :student(name) and not team.seats.has(name) { @teams.get(index) == team }
  }

  // The harm: a team that has gone home is changed, other than by a command that's aimed at it or
  // by the `split` that dissolves it.
  claim every index, team in old @teams {
    is_aimed_at = index == followed and command is :seat(_) | :start(_) | :hurry(_)
    is_away = every name in team.seats { not @present.has(:student(name)) }
    if is_away and (person == :teacher or @present.has(person)) {
      is_aimed_at or command is :split(_) or @teams.get(index) == team
    }
  }

  // The harm: a team's result is wiped out, and the teacher wasn't first sent the tally.
  claim keeps_results(old @teams, @teams)
    or (succeeds and person == :teacher and begins_with_tally(result, old @teams))

  // The harm: `undo` takes back what another organ did, or uses up another organ's `undo`.
  claim every index, team in old @teams {
    if command is :undo and @teams.get(index) != team {
      has_turn(old @teams, index, person)
        and team.game is some(was)
        and @teams.get(index)?.game is some(now)
        and rules.keeps_other_rounds(was, now)
    }
  }

  claim person == :teacher or have_same_seats(old @teams, @teams)
  claim succeeds == (old self).allows(person, command)
  claim if fails { identical(self, old self) }
  claim identical(@present, old @present)
  claim if succeeds { has_carried_out(old self, @teams, followed, command) }
  claim if succeeds { has_moved_followers(old self, self, person, command) }
  claim if succeeds { is_well_addressed(result, old self, person, command) }

  own = @followed(person)
  @require_permission(person, own, command)
  match command {
    :who => [:to_sender(@roll_call())]
    :team => [:to_sender(board.team(@team(own).seats))]
    :look => [:to_sender(@view(own))]
    :watch(number) => [:to_sender(@watch(person, number))]
    :class => [:to_sender(progress.class(@teams, @present))]
    :tally => [:to_sender(progress.tally(@teams))]
    :seat(names) => @seat(own, names)
    :add(names) => @add(names)
    :split(size) => @split(size)
    :start(sandwich) => @start(own, sandwich)
    :start_all(sandwich) => start_all(edit @teams, @present, sandwich)
    :hurry(organ) => @hurry(own, organ)
    :pass => @pass(own)
    :move(move) => [:to_followers(own, @teams[own].make_move(move))]
    :undo => [:to_followers(own, @teams[own].take_back())]
  }
}
