// What the teacher reads about the whole class.
import ./game { Game }
import ./room { ClientId, Person }
import ./team { Team }

pub fn finish_line(index: Size, game: Game) -> Text {
  "Team {index + 1} finished: {game.count(:absorbed)} of {game.swallowed()} letters absorbed.\n"
}

// A line for each team.
pub fn class(teams: [Team], present: Map<Person, ClientId>) -> Text {
  var page = ""
  for index, team in teams { page.add("Team {index + 1}: {status(team, present)}\n") }
  page
}

fn status(team: Team, present: Map<Person, ClientId>) -> Text {
  game = team.game else return "not started"
  place: Text = if game.is_over() {
    "finished"
  } else {
    away = if present.has(:student(team.player())) { "" } else { ", away" }
    "in the {game.station().organ.name} ({team.player()}{away})"
  }

  "{game.sandwich.name}, {place}, {game.count(:absorbed)} of {game.swallowed()} absorbed"
}
