// One table in the classroom, and who is let in to it. What its commands do is in the parts in
// room/, starting from dispatch.stet.
part room/dispatch, room/permissions, room/following, room/seating, room/serving
part room/specification, room/harms, room/privacy

import sha256
import ./board
import ./body { Organ, TeamSize, max_team_size, min_team_size }
import ./command { Name, Refusal, TableCommand, refusal }
import ./game
import ./menu { Sandwich }
import ./person { ClientId, Person }
import ./progress
import ./reply { Reply }
import ./roster
import ./rules
import ./team { Team, has_one_seat_each, is_split }

// This counts those with a seat in any team, here or away, and those who watch.
pub const max_students = 60

pub type Room {
  teacher_key: Text,
  pub readonly present: Map<Person, ClientId> = Map(),
  teams: List<Team> = [],  // Team 1 is at index 0.
  // The team that someone follows while they have no seat. With no entry, that's team 1. A
  // student's entry goes when they leave, and the teacher's stays.
  choices: Map<Person, Size> = Map(),
}
  claim has_one_seat_each(@teams)
  claim every _, index in @choices { index < @teams.size }
  claim every method { @teacher_key == (old self).teacher_key }
  // Only commands touch the teams, so the claims on `run` cover all that happens to them.
  claim every pub method except [run] { @teams == (old self).teams }

pub fn Room.new(teacher_key: Str) -> Room {
  claim result.teacher_key == teacher_key

  Room { teacher_key }
}

pub fn Room.is_teacher_key(self, key: Str) -> Bool {
  claim result == (key == @teacher_key)

  sha256.constant_time_eq(key, @teacher_key)
}

// A game counts whether it's in play or finished.
pub fn Room.has_game(self) -> Bool { @teams.any(team => team.game is not none) }

fn Room.students(self) -> List<Name> {
  @present.filter_map((person, _) => if person is :student(name) { name } else { none })
}

// The index of the team in which a student has a seat.
fn find_team(teams: [Team], name: Name) -> Size? {
  claim (result is not none) == is_seated(teams, name)

  teams.find_where(team => team.seats.has(name))
}

fn Room.seat_count(self) -> Int { @teams.sum(team => team.seats.size) }

fn Room.watchers(self) -> List<Name> {
  claim result.size == @students().count(name => not is_seated(@teams, name))

  @students().filter(name => find_team(@teams, name) is none)
}

pub fn Room.enter(edit self, person: Person, id: ClientId) {
  // Nobody takes the place of someone who's still here.
  claim if (old @present).has(person) { fails }

  // The teacher and those with seats can always come back. Anyone else is turned away just when
  // every team's seats and the students who have none fill the sixty places.
  spec places_taken = (old @teams).sum(team => team.seats.size)
    + (old self).students().count(name => not is_seated(old @teams, name))
  claim if not (old @present).has(person) {
    fails == (person is :student(name) and not is_seated(@teams, name) and places_taken >= 60)
  }

  claim every each: Person {
    @present.get(each) == if succeeds and each == person { id } else { (old @present).get(each) }
  }

  // Nobody's arrival changes whom anyone follows.
  claim identical(@choices, old @choices)

  if @present.has(person) { fail refusal("Someone here has that name. Choose another.") }

  // A seat holds its student's place, whether they're here or away.
  is_full = @seat_count() + @watchers().size >= max_students
  if is_full and person is :student(name) and find_team(@teams, name) is none {
    fail refusal("That table is full.")
  }

  @present[person] = id
}

pub fn Room.leave(edit self, person: Person) {
  claim every each: Person {
    @present.get(each) == if each == person { none } else { (old @present).get(each) }
  }

  claim every each: Person {
    is_forgotten = each == person and person != :teacher
    @choices.get(each) == if is_forgotten { none } else { (old @choices).get(each) }
  }

  @present.retain((each, _) => each != person)
  if person is not :teacher { @choices.swap_remove(person) }
}

fn Room.is_playing(self, index: Size) -> Bool {
  @teams.get(index) is some(team) and team.is_playing()
}

fn Room.team(self, index: Size) -> read Team {
  @teams.get(index) else fail refusal("Nobody is seated yet. The teacher types `seat NAME...`.")
}

// What someone needs to know as they arrive.
pub fn Room.greeting(self, person: Person) -> Text {
  own = @followed(person)
  if @is_playing(own) { return @view(own) }
  match person {
    :teacher => "When your students are here, type `seat NAME NAME NAME`, and then `start`.\n"
    :student(_) => "While you wait for lunch, type `cards` to meet the enzymes.\n"
  }
}

fn Room.view(self, index: Size) -> Text {
  @teams.get(index)?.view()
    else fail refusal("Lunch hasn't been served. The teacher types `start`.")
}

fn Room.roll_call(self) -> Text { roster.page(@teams, @watchers(), @present) }
