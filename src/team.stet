// One team's seats and its game. room.stet decides who may act on a team.
import ./board
import ./body { Organ, TeamSize, min_team_size }
import ./command { Move, Name, refusal }
import ./game { Game, same_letters }
import ./guide
import ./menu { Sandwich }
import ./report
import ./rules
import ./turn

// The one `undo` of the organ that has the food. Food never moves back, so an organ can only use
// its own during its round, and the earlier organs' needn't be kept.
pub type Undo =
  | no_move_yet
  | ready(move: Move, before: Frozen<Game>)  // Frozen, since each command copies its whole table.
  | used

pub type Team {
  pub readonly seats: List<Name>,  // From the mouth down. A student who drops out keeps their seat.
  pub readonly game: Game? = none,  // The one in play, or else the last.
  previous: Game? = none,  // The one before that.
  pub readonly undo: Undo = :no_move_yet,
}
  claim can_be_team(@seats)
  claim if @game is some(game) and not game.is_over() { game.route.size == @seats.size }
  claim if @previous is some(game) { game.is_over() }
  claim @is_playing() or @undo is :no_move_yet
  // The game that `undo` would put back is just one move behind, in the same round.
  claim if @undo is :ready(move, before) {
    @game is some(game)
      and rules.has_moved(before.value, game, move)
      and same_letters(game.chains, before.chains)
  }
  claim every method except [seat] { @seats == (old self).seats }
  // A finished game counts for `tally` until the team finishes another.
  claim every method {
    @last_finished() == if @is_playing() { (old self).last_finished() } else { @game }
  }

pub spec fn can_be_team(names: [Name]) -> Bool {
  3 <= names.size <= 5 and every name in names { names.count(each => each == name) == 1 }
}

// No two teams share a student. Team's own claim rules out two seats in one team.
pub spec fn has_one_seat_each(teams: [Team]) -> Bool {
  every a, first in teams {
    every b, second in teams {
      every name in first.seats { a == b or not second.seats.has(name) }
    }
  }
}

pub fn Team.new(names: [Name]) -> Team {
  proved require can_be_team(names)

  Team { seats: copy names }
}

// New teams have been made of just these students, in this order. There are as many as teams of
// `size` would need, or as many as can have three. Sizes differ by one at most, the larger first.
pub spec fn is_split(teams: [Team], names: [Name], size: Int) -> Bool {
  teams.flat_map(team => team.seats) == names
    and teams.size == min((names.size + size - 1) / size, names.size / 3)
    and every index, team in teams {
      team.game is none and every earlier in teams[..index] {
        team.seats.size <= earlier.seats.size <= team.seats.size + 1
      }
    }
}

// Makes teams of about `size`, the larger ones first, and fills their seats in the order given.
pub fn split(names: [Name], size: TeamSize) -> List<Team> {
  require names.size >= min_team_size
  proved require names.all_distinct(name => name)
  claim is_split(result, names, size)
  claim has_one_seat_each(result)

  count = min(names.size.ceil_div(size), names.size / min_team_size)
  (smaller_size, larger_count) = (names.size / count, names.size % count)
  var teams = List<Team>(), seated = 0
  for index in 0..count {
    invariant teams.size == index and seated == index * smaller_size + min(index, larger_count)
    invariant teams.flat_map(team => team.seats) == names[..seated]
    invariant every at, team in teams {
      team.game is none and team.seats.size == smaller_size + Int(at < larger_count)
    }

    seats = names[seated..seated + smaller_size + Int(index < larger_count)]
    teams.push(Team(seats))
    seated += seats.size
  }

  teams
}

pub fn Team.is_playing(self) -> Bool { @game is some(game) and not game.is_over() }

pub fn Team.last_finished(self) -> read Game? {
  claim if result is some(game) { game.is_over() }

  if @is_playing() { @previous } else { @game }
}

// The student whose turn it is.
pub fn Team.player(self) -> Name {
  game = @game else panic("there's no food inside")
  @seats[game.position]
}

// The round in play, or else the last report. It's none if the team has had no lunch.
pub fn Team.view(self) -> Text? { @game.map(game => page(game, @seats)) }

fn page(game: Game, seats: [Name]) -> Text {
  if game.is_over() { report.page(game) } else { board.round(game, seats) }
}

// During a game this hands organs to other students, with whatever cards and moves they have left.
pub fn Team.seat(edit self, names: [Name]) {
  proved require can_be_team(names)
  require not @is_playing() or names.size == @seats.size

  @seats = copy names
}

// This and the methods below return the news for the team.
pub fn Team.start(edit self, sandwich: Sandwich) -> Text {
  require not @is_playing()

  game = Game.new(@seats.size, sandwich)
  news = "Lunch is a {sandwich.name} sandwich.\n{guide.goal}{board.round(game, @seats)}"
  @previous = replace(edit @game, game)
  news
}

pub fn Team.make_move(edit self, move: Move) -> Text {
  claim if fails { identical(self, old self) }

  edit game = @game else panic("there's no food inside")
  before = Frozen.of(game)
  story = turn.make_move(edit game, move)
  if @undo is not :used { @undo = :ready(move, before) }
  story
}

pub fn Team.take_back(edit self) -> Text {
  claim succeeds == (old @undo is :ready(_, _))
  claim if fails { identical(self, old self) }

  match @undo {
    :no_move_yet => fail refusal("There's nothing to take back. Your organ hasn't made a move.")
    :used => fail refusal("Your organ has used its one `undo` for this game.")
    :ready(move, before) => {
      story = "The {before.station().organ.name} takes back: {turn.move_text(before.value, move)}\n"
      news = story + page(before.value, @seats)
      @game = before.value
      @undo = :used
      news
    }
  }
}

// A move that's taken back leaves no trace in the team but the used `undo`, so it can't affect
// later play, the report or `tally`. Nothing calls this.
pub fn undo_leaves_no_trace(edit team: Team, move: Move) {
  claim if succeeds { identical(team, Team { ..old team, undo: :used }) }

  _ = team.make_move(move)
  _ = team.take_back()
}

pub fn Team.pass(edit self) -> Text {
  edit game = @game else panic("there's no food inside")
  story = turn.pass(edit game)
  @undo = :no_move_yet
  story + page(game, @seats)
}

pub fn Team.hurry(edit self, organ: Organ) -> Text {
  if @game?.station().organ != organ { fail refusal("The food isn't in the {organ.name}.") }
  "The teacher calls time. {@pass()}"
}
