// One table in the classroom: who is at it, and what each of them may do.
part privacy

import sha256
import ./board
import ./body { max_team_size, min_team_size }
import ./command { Name, Refusal, TableCommand, refusal }
import ./game { Game }
import ./guide
import ./menu { Sandwich }
import ./report
import ./rules
import ./turn

// Five play, and the rest of a class can watch.
pub const max_students = 60

pub type ClientId = distinct Int
pub type Person = teacher | student(Name)

// A student's name has no spaces, so it can't pass for the teacher's.
pub fn Person.title(self) -> Text {
  match self {
    :teacher => "The teacher"
    :student(name) => name
  }
}

pub type Reply = to_sender(Text) | to_everyone(Text)

pub type Room {
  teacher_key: Text,
  pub readonly present: Map<Person, ClientId> = Map(),
  seats: List<Name> = [],  // From the mouth down. A student who drops out keeps their seat.
  game: Game? = none,      // The one in play, or else the last.
}
  claim @seats.is_empty() or 3 <= @seats.size <= 5
  claim every name in @seats { @seats.count(each => each == name) == 1 }
  claim if @game is some(game) and not game.is_over() { game.route.size == @seats.size }
  claim every method { @teacher_key == (old self).teacher_key }
  // Only commands touch the seats or the game, so the claims on `run` cover all that happens to
  // them.
  claim every method except [run, seat, start] {
    @seats == (old self).seats and @game == (old self).game
  }

pub fn Room.new(teacher_key: Str) -> Room {
  claim result.teacher_key == teacher_key

  Room { teacher_key }
}

pub fn Room.is_teacher_key(self, key: Str) -> Bool {
  claim result == (key == @teacher_key)

  sha256.constant_time_eq(key, @teacher_key)
}

fn Room.students(self) -> List<Name> {
  @present.filter_map((person, _) => if person is :student(name) { name } else { none })
}

fn Room.watchers(self) -> List<Name> { @students().filter(name => not @seats.has(name)) }

pub fn Room.enter(edit self, person: Person, id: ClientId) {
  // Nobody takes the place of someone who's still here.
  claim if (old @present).has(person) { fails }

  // The teacher and those with seats can always come back, and nobody else is turned away while
  // there's room both for them and for the whole team.
  claim if fails and not (old @present).has(person) {
    person is :student(name) and not @seats.has(name) and @students().size + @seats.size >= 60
  }

  claim every each: Person {
    @present.get(each) == if succeeds and each == person { id } else { (old @present).get(each) }
  }

  if @present.has(person) { fail refusal("Someone here has that name. Choose another.") }

  // A seat holds its student's place, whether they're here or away.
  is_full = @seats.size + @watchers().size >= max_students
  if is_full and person is :student(name) and not @seats.has(name) {
    fail refusal("That table is full.")
  }

  @present[person] = id
}

pub fn Room.leave(edit self, person: Person) {
  claim every each: Person {
    @present.get(each) == if each == person { none } else { (old @present).get(each) }
  }

  @present.retain((each, _) => each != person)
}

// Who may give each command, and when.
spec fn Room.allows(self, person: Person, command: TableCommand) -> Bool {
  if @game is some(game) and game.position < game.route.size {
    is_player = person == :student(@seats[game.position])
    return match command {
      :who | :team | :look => true
      :seat(names) =>
        person == :teacher and names.size == @seats.size and are_available(names, @present, @seats)
      :start(_) => false
      :hurry(organ) => person == :teacher and organ == game.route[game.position].organ
      :move(move) => is_player and rules.may_move(game, move)
      :pass => is_player
    }
  }

  match command {
    :who => true
    :team => @seats.size > 0
    :look => @game is not none
    :seat(names) =>
      person == :teacher and 3 <= names.size <= 5 and are_available(names, @present, @seats)
    :start(_) => person == :teacher and @seats.size > 0
    :hurry(_) | :move(_) | :pass => false
  }
}

// Each is named once, and is at the table or already has a seat.
spec fn are_available(names: [Name], present: Map<Person, ClientId>, seats: [Name]) -> Bool {
  every name in names {
    names.count(each => each == name) == 1 and (present.has(:student(name)) or seats.has(name))
  }
}

pub fn Room.run(edit self, person: Person, command: TableCommand) -> Reply {
  // No command moves a sandwich back, makes it skip an organ, or swaps it for another.
  claim if (old self).game is some(was) and not was.is_over() {
    @game is some(now)
      and was.position <= now.position <= was.position + 1
      and game.same_letters(was.chains, now.chains)
  }

  // Only the student whose turn it is can spend anything. The teacher can only move the food on.
  claim if (old self).game is some(was)
      and not was.is_over()
      and person != :student((old self).seats[was.position]) {
    @game is some(now) and now.route == was.route and (person == :teacher or now == was)
  }

  claim person == :teacher or @seats == (old self).seats
  claim succeeds == (old self).allows(person, command)
  claim if fails { identical(self, old self) }
  claim identical(@present, old @present)
  claim if succeeds {
    @seats == if command is :seat(names) { names } else { old @seats }
  }

  // Only `pass` and `hurry` end a round, a move is made just as it was typed, and no other command
  // touches a game in play.
  claim if succeeds and (old self).game is some(was) and not was.is_over() {
    @game is some(now) and match command {
      :pass | :hurry(_) => rules.has_passed(was, now)
      :move(move) => rules.has_moved(was, now, move)
      :who | :team | :look | :seat(_) | :start(_) => now == was
    }
  }

  // With no food inside, only `start` changes the game, and it serves the sandwich that's asked
  // for.
  claim if succeeds and not (old self).is_playing() {
    if command is :start(sandwich) {
      @game is some(now) and rules.is_fresh(now, @seats.size, sandwich)
    } else {
      @game == old @game
    }
  }

  // Only the answer to a question is kept from the rest of the table.
  claim if succeeds {
    (result is :to_sender(_)) == (command is :who | :team | :look)
  }

  match command {
    :who => :to_sender(@roll_call())
    :team => :to_sender(board.team(@team()))
    :look => :to_sender(@view())
    :seat(names) => {
      require_teacher(person)
      @seat(names)
      :to_everyone(if @is_playing() { @roll_call() + @view() } else { board.team(@seats) })
    }
    :start(sandwich) => {
      require_teacher(person)
      @start(sandwich)
      :to_everyone("Lunch is a {sandwich.name} sandwich.\n{guide.goal}{@view()}")
    }
    :hurry(organ) => {
      require_teacher(person)
      edit game = game_in_play(edit @game)
      if game.station().organ != organ { fail refusal("The food isn't in the {organ.name}.") }
      story = turn.pass(edit game)
      :to_everyone("The teacher calls time. {story}{@view()}")
    }
    :move(move) => {
      edit game = game_in_play(edit @game)
      require_turn(person, @seats[game.position])
      :to_everyone(turn.make_move(edit game, move))
    }
    :pass => {
      edit game = game_in_play(edit @game)
      require_turn(person, @seats[game.position])
      story = turn.pass(edit game)
      :to_everyone(story + @view())
    }
  }
}

fn require_teacher(person: Person) {
  if person is not :teacher { fail refusal("Only the teacher can do that.") }
}

fn require_turn(person: Person, player: Name) {
  if person != :student(player) { fail refusal("It's {player}'s turn.") }
}

fn game_in_play(edit latest: Game?) -> edit Game fails Refusal {
  if edit latest is some(game) and not game.is_over() { return game }
  fail refusal("There's no food inside. The teacher types `start`.")
}

fn Room.is_playing(self) -> Bool { @game is some(game) and not game.is_over() }

fn Room.team(self) -> [Name] {
  if @seats.is_empty() {
    fail refusal("Nobody is seated yet. The teacher types `seat NAME...`.")
  }

  @seats
}

// During a game this hands organs to other students, with whatever cards and moves they have left.
fn Room.seat(edit self, names: [Name]) {
  if not min_team_size <= names.size <= max_team_size {
    fail refusal("Seat {min_team_size} to {max_team_size} students, as in `seat ann ben cat`.")
  }

  if @is_playing() and names.size != @seats.size {
    fail refusal("The game in play has {@seats.size} organs.")
  }

  require_available(names, @present, @seats)
  @seats = copy names
}

// This isn't given the whole Room, so that privacy.stet needn't look inside its loop.
fn require_available(names: [Name], present: Map<Person, ClientId>, seats: [Name]) {
  claim succeeds == are_available(names, present, seats)

  for name in names {
    if names.count(each => each == name) > 1 { fail refusal("{name} can only have one seat.") }
    if not present.has(:student(name)) and not seats.has(name) {
      fail refusal("{name} isn't at this table.")
    }
  }
}

fn Room.start(edit self, sandwich: Sandwich) {
  if @is_playing() { fail refusal("The last sandwich is still inside.") }
  @game = Game.new(@team().size, sandwich)
}

// What someone needs to know as they arrive.
pub fn Room.greeting(self, person: Person) -> Text {
  if @is_playing() { return @view() }
  match person {
    :teacher => "When your students are here, type `seat NAME NAME NAME`, and then `start`.\n"
    :student(_) => "While you wait for lunch, type `cards` to meet the enzymes.\n"
  }
}

fn Room.view(self) -> Text {
  game = @game else fail refusal("Lunch hasn't been served. The teacher types `start`.")
  if game.is_over() { report.page(game) } else { board.round(game, @seats) }
}

fn Room.roll_call(self) -> Text {
  var page = if @present.has(:teacher) {
    "The teacher is here.\n"
  } else {
    "The teacher is away.\n"
  }

  for index, name in @seats {
    organ = body.route(@seats.size)[index].organ
    away = if @present.has(:student(name)) { "" } else { ", who is away" }
    page.add("The {organ.name} is {name}{away}.\n")
  }

  watchers = @watchers()
  if not watchers.is_empty() { page.add("Watching: {watchers.join(", ")}\n") }
  page
}
