// Carries out a command at a table.
part of room

pub fn Room.run(edit self, person: Person, command: TableCommand) -> List<Reply> {
  // The first six claims are the whole description of a command, from specification.stet. A heading
  // in brackets is the part of "What's proved" in README.md that relies on the claims below it.

  // Just the illegal commands are refused, and a refusal changes nothing. [Turns]
  claim succeeds == (old self).allows(person, command)
  claim if fails { identical(self, old self) }

  // What a command does to the games and the seats. [The food, Turns, Teams]
  claim if succeeds {
    has_carried_out(old self, @teams, (old self).followed(person), command)
  }

  // Nobody comes or goes, followers move only as told, and replies are for the right people. [News]
  claim identical(@present, old @present)
  claim if succeeds { has_moved_followers(old self, self, person, command) }
  claim if succeeds { is_well_addressed(result, old self, person, command) }

  // The other seven each rule out a harm (see harms.stet), in case that description is wrong.

  // Food only goes onward. [The food]
  claim keeps_food_in_order(old @teams, @teams)

  // Nobody acts in another's turn, and only the teacher changes seats. [Turns]
  claim spends_only_own_turn(old @teams, @teams, person)
  claim if command is :undo { undoes_only_own_round(old @teams, @teams, person) }
  claim person == :teacher or have_same_seats(old @teams, @teams)

  // No team is changed by an outsider or while it's away, and no result is lost unseen. [Teams]
  claim if person is :student(name) { changes_only_own_team(old @teams, @teams, name) }
  claim spares_absent_teams(old self, @teams, person, command)
  claim keeps_results(old @teams, @teams)
    or (succeeds and person == :teacher and begins_with_tally(result, old @teams))

  own = @followed(person)
  @require_permission(person, own, command)
  match command {
    :who => [:to_sender(@roll_call())]
    :team => [:to_sender(board.team(@team(own).seats))]
    :look => [:to_sender(@view(own))]
    :watch(number) => [:to_sender(@watch(person, number))]
    :class => [:to_sender(progress.class(@teams, @present))]
    :tally => [:to_sender(progress.tally(@teams))]
    :seat(names) => @seat(own, names)
    :add(names) => @add(names)
    :split(size) => @split(size)
    :start(sandwich) => @start(own, sandwich)
    :start_all(sandwich) => start_all(edit @teams, @present, sandwich)
    :hurry(organ) => @hurry(own, organ)
    :pass => @pass(own)
    :move(move) => [:to_followers(own, @teams[own].make_move(move))]
    :undo => [:to_followers(own, @teams[own].take_back())]
  }
}
