// One table in the classroom: who is at it, and what each of them may do.
part room/following, room/seating, room/specification, room/privacy

import sha256
import ./board
import ./body { TeamSize, max_team_size, min_team_size }
import ./command { Name, Refusal, TableCommand, refusal }
import ./game
import ./menu { Sandwich }
import ./person { ClientId, Person }
import ./progress
import ./reply { Reply }
import ./roster
import ./rules
import ./team { Team, has_one_seat_each, is_split }

// This counts those with a seat in any team, here or away, and those who watch.
pub const max_students = 60

pub type Room {
  teacher_key: Text,
  pub readonly present: Map<Person, ClientId> = Map(),
  teams: List<Team> = [],  // Team 1 is at index 0.
  // The team that someone follows while they have no seat. With no entry, that's team 1. A
  // student's entry goes when they leave, and the teacher's stays.
  choices: Map<Person, Size> = Map(),
}
  claim has_one_seat_each(@teams)
  claim every _, index in @choices { index < @teams.size }
  claim every method { @teacher_key == (old self).teacher_key }
  // Only commands touch the teams, so the claims on `run` cover all that happens to them.
  claim every method except [run, seat, split] { @teams == (old self).teams }

pub fn Room.new(teacher_key: Str) -> Room {
  claim result.teacher_key == teacher_key

  Room { teacher_key }
}

pub fn Room.is_teacher_key(self, key: Str) -> Bool {
  claim result == (key == @teacher_key)

  sha256.constant_time_eq(key, @teacher_key)
}

// A game counts whether it's in play or finished.
pub fn Room.has_game(self) -> Bool { @teams.any(team => team.game is not none) }

fn Room.students(self) -> List<Name> {
  @present.filter_map((person, _) => if person is :student(name) { name } else { none })
}

// The index of the team in which a student has a seat.
fn find_team(teams: [Team], name: Name) -> Size? {
  claim (result is not none) == is_seated(teams, name)

  teams.find_where(team => team.seats.has(name))
}

fn Room.seat_count(self) -> Int { @teams.sum(team => team.seats.size) }

fn Room.watchers(self) -> List<Name> {
  claim result.size == @students().count(name => not is_seated(@teams, name))

  @students().filter(name => find_team(@teams, name) is none)
}

pub fn Room.enter(edit self, person: Person, id: ClientId) {
  // Nobody takes the place of someone who's still here.
  claim if (old @present).has(person) { fails }

  // The teacher and those with seats can always come back. Anyone else is turned away just when
  // every team's seats and the students who have none fill the sixty places.
  spec places_taken = (old @teams).sum(team => team.seats.size)
    + (old self).students().count(name => not is_seated(old @teams, name))
  claim if not (old @present).has(person) {
    fails == (person is :student(name) and not is_seated(@teams, name) and places_taken >= 60)
  }

  claim every each: Person {
    @present.get(each) == if succeeds and each == person { id } else { (old @present).get(each) }
  }

  // Nobody's arrival changes whom anyone follows.
  claim identical(@choices, old @choices)

  if @present.has(person) { fail refusal("Someone here has that name. Choose another.") }

  // A seat holds its student's place, whether they're here or away.
  is_full = @seat_count() + @watchers().size >= max_students
  if is_full and person is :student(name) and find_team(@teams, name) is none {
    fail refusal("That table is full.")
  }

  @present[person] = id
}

pub fn Room.leave(edit self, person: Person) {
  claim every each: Person {
    @present.get(each) == if each == person { none } else { (old @present).get(each) }
  }

  claim every each: Person {
    is_forgotten = each == person and person != :teacher
    @choices.get(each) == if is_forgotten { none } else { (old @choices).get(each) }
  }

  @present.retain((each, _) => each != person)
  if person is not :teacher { @choices.swap_remove(person) }
}

pub fn Room.run(edit self, person: Person, command: TableCommand) -> List<Reply> {
  spec followed = (old self).followed(person)

  // No command moves a sandwich back, makes it skip an organ, or swaps it for another.
  claim every index, team in old @teams {
    if team.game is some(was) and not was.is_over() {
      @teams.get(index)?.game is some(now)
        and was.position <= now.position <= was.position + 1
        and game.same_letters(was.chains, now.chains)
    }
  }

  // Only the student whose turn it is can spend anything. The teacher can only move the food on.
  claim every index, team in old @teams {
    if team.game is some(was)
        and not was.is_over()
        and person != :student(team.seats[was.position]) {
      @teams.get(index)?.game is some(now)
        and now.route == was.route
        and (person == :teacher or now == was)
    }
  }

  // The harm: a student changes a game that isn't their own team's.
  claim every index, team in old @teams {
    if person is :student(name) and not team.seats.has(name) { @teams.get(index) == team }
  }

  // The harm: a team that has gone home is changed, other than by a command that's aimed at it or
  // by the `split` that dissolves it.
  claim every index, team in old @teams {
    is_aimed_at = index == followed and command is :seat(_) | :start(_) | :hurry(_)
    is_away = every name in team.seats { not @present.has(:student(name)) }
    if is_away and (person == :teacher or @present.has(person)) {
      is_aimed_at or command is :split(_) or @teams.get(index) == team
    }
  }

  // The harm: a team's result is wiped out, and the teacher wasn't first sent the tally.
  claim keeps_results(old @teams, @teams)
    or (succeeds and person == :teacher and begins_with_tally(result, old @teams))

  // The harm: `undo` takes back what another organ did, or uses up another organ's `undo`.
  claim every index, team in old @teams {
    if command is :undo and @teams.get(index) != team {
      has_turn(old @teams, index, person)
        and team.game is some(was)
        and @teams.get(index)?.game is some(now)
        and rules.keeps_other_rounds(was, now)
    }
  }

  claim person == :teacher or have_same_seats(old @teams, @teams)
  claim succeeds == (old self).allows(person, command)
  claim if fails { identical(self, old self) }
  claim identical(@present, old @present)
  claim if succeeds { has_carried_out(old self, @teams, followed, command) }
  claim if succeeds { has_moved_followers(old self, self, person, command) }
  claim if succeeds { is_well_addressed(result, old self, person, command) }

  own = @followed(person)
  match command {
    :who => [:to_sender(@roll_call())]
    :team => [:to_sender(board.team(@team(own).seats))]
    :look => [:to_sender(@view(own))]
    :watch(number) => [:to_sender(@watch(person, number))]
    :seat(names) => {
      require_teacher(person)
      @seat(own, names)
      news = if @is_playing(own) { @roll_call() + @view(own) } else { board.team(names) }
      [:to_followers(own, news)]
    }
    :add(names) => {
      require_teacher(person)
      added = @teams.size
      @seat(added, names)
      @choices[person] = added
      [:to_followers(added, "Team {added + 1} is seated.\n{board.team(names)}")]
    }
    :split(size) => {
      require_teacher(person)
      results = progress.before_split(@teams)
      @split(size)
      news: Reply = :to_everyone(@roll_call())
      if results is some(page) { [:to_sender(page), news] } else { [news] }
    }
    :start(sandwich) => {
      require_teacher(person)
      if @team(own).is_playing() { fail refusal("The last sandwich is still inside.") }
      [:to_followers(own, @teams[own].start(sandwich))]
    }
    :start_all(sandwich) => {
      require_teacher(person)
      start_all(edit @teams, @present, sandwich)
    }
    :class => {
      require_teacher(person)
      [:to_sender(progress.class(@teams, @present))]
    }
    :tally => {
      require_teacher(person)
      [:to_sender(progress.tally(@teams))]
    }
    :hurry(organ) => {
      require_teacher(person)
      @require_food(own)
      [:to_followers(own, @teams[own].hurry(organ))]
    }
    :move(move) => {
      @require_turn(own, person)
      [:to_followers(own, @teams[own].make_move(move))]
    }
    :undo => {
      @require_own_round(own, person)
      [:to_followers(own, @teams[own].take_back())]
    }
    :pass => {
      @require_turn(own, person)
      var replies: List<Reply> = [:to_followers(own, @teams[own].pass())]
      if @teams[own].game is some(game) and game.is_over() and @followed(:teacher) != own {
        replies.push(:to_teacher(progress.finish_line(own, game)))
      }

      replies
    }
  }
}

fn require_teacher(person: Person) {
  if person is not :teacher { fail refusal("Only the teacher can do that.") }
}

fn Room.is_playing(self, index: Size) -> Bool {
  @teams.get(index) is some(team) and team.is_playing()
}

fn Room.require_food(self, index: Size) {
  if not @is_playing(index) {
    fail refusal("There's no food inside. The teacher types `start`.")
  }
}

fn Room.require_turn(self, index: Size, person: Person) {
  @require_food(index)
  player = @teams[index].player()
  if person != :student(player) { fail refusal("It's {player}'s turn.") }
}

// This is the rule of `require_turn`, with reasons that suit `undo`.
fn Room.require_own_round(self, index: Size, person: Person) {
  if not (person is :student(name) and find_team(@teams, name) is not none) {
    fail refusal("Only a student with a seat can take back a move.")
  }

  if not @is_playing(index) or person != :student(@teams[index].player()) {
    fail refusal("There's nothing to take back. `undo` only works while your organ has the food.")
  }
}

fn Room.team(self, index: Size) -> read Team {
  @teams.get(index) else fail refusal("Nobody is seated yet. The teacher types `seat NAME...`.")
}

fn has_student_here(team: Team, present: Map<Person, ClientId>) -> Bool {
  team.seats.any(name => present.has(:student(name)))
}

fn start_all(
  edit teams: List<Team>,
  present: Map<Person, ClientId>,
  sandwich: Sandwich,
) -> List<Reply> {
  claim succeeds == any index in 0..(old teams).size { is_waiting(old teams, present, index) }
  claim if fails { identical(teams, old teams) }
  claim if succeeds { has_served_all(old teams, teams, present, sandwich) }
  claim keeps_results(old teams, teams)
  claim if succeeds { tells_those_served(result, old teams, present) }

  if teams.all(team => team.is_playing() or not has_student_here(team, present)) {
    fail refusal("No team is waiting for lunch.")
  }

  var replies = List<Reply>(), served = List<Size>(), skipped = List<Size>()
  for index in 0..teams.size {
    if teams[index].is_playing() { continue }
    if has_student_here(teams[index], present) {
      replies.push(:to_followers(index, teams[index].start(sandwich)))
      served.push(index)
    } else {
      skipped.push(index)
    }
  }

  replies.push(:to_sender(progress.served_teams(served, skipped)))
  replies
}

// What someone needs to know as they arrive.
pub fn Room.greeting(self, person: Person) -> Text {
  own = @followed(person)
  if @is_playing(own) { return @view(own) }
  match person {
    :teacher => "When your students are here, type `seat NAME NAME NAME`, and then `start`.\n"
    :student(_) => "While you wait for lunch, type `cards` to meet the enzymes.\n"
  }
}

fn Room.view(self, index: Size) -> Text {
  @teams.get(index)?.view()
    else fail refusal("Lunch hasn't been served. The teacher types `start`.")
}

fn Room.roll_call(self) -> Text { roster.page(@teams, @watchers(), @present) }
