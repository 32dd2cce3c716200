// What the teacher reads about the whole class.
import ./command { refusal }
import ./enzyme { Enzyme }
import ./game { Game }
import ./room { ClientId, Person }
import ./team { Team }

pub fn finish_line(index: Size, game: Game) -> Text {
  "Team {index + 1} finished: {game.count(:absorbed)} of {game.swallowed()} letters absorbed.\n"
}

// A line for each team.
pub fn class(teams: [Team], present: Map<Person, ClientId>) -> Text {
  claim succeeds == (teams.size > 0)

  if teams.is_empty() { fail refusal("There are no teams yet. Type `split N`.") }
  var page = ""
  for index, team in teams { page.add("Team {index + 1}: {status(team, present)}\n") }
  page
}

fn status(team: Team, present: Map<Person, ClientId>) -> Text {
  game = team.game else return "not started"
  place: Text = if game.is_over() {
    "finished"
  } else {
    away = if present.has(:student(team.player())) { "" } else { ", away" }
    "in the {game.station().organ.name} ({team.player()}{away})"
  }

  "{game.sandwich.name}, {place}, {game.count(:absorbed)} of {game.swallowed()} absorbed"
}

// Adds up each team's latest finished game, and says which cuts were missed most.
pub fn tally(teams: [Team]) -> Text {
  claim succeeds == any team in teams { team.last_finished() is not none }

  games = teams.count(team => team.last_finished() is not none)
  if games == 0 { fail refusal("No team has finished a game yet.") }
  absorbed = teams.sum(team => team.last_finished()?.count(:absorbed) else 0)
  swallowed = teams.sum(team => team.last_finished()?.swallowed() else 0)
  var page = "Games: {games}, with {absorbed} of {swallowed} letters absorbed.\n"

  // The sort is stable, so ties stay in the order of `cards`.
  for card in Enzyme.all.sorted_by(card => -teams.sum(team => missed_cuts(team, card))) {
    missed = teams.map(team => missed_cuts(team, card))
    if missed.sum() == 0 { continue }
    page.add("{card.name} missed {missed.sum()}, teams:")
    for index, links in missed {
      if links > 0 { page.add(" {index + 1}") }
    }

    page.add("\n")
  }

  page
}

// The results that `split` is about to forget. It's none if no team has finished a game.
pub fn before_split(teams: [Team]) -> Text? {
  claim (result is not none) == any team in teams { team.last_finished() is not none }
  claim if result is some(page) { page.ends_with(tally(teams)) }

  page = tally(teams) catch _ { return none }
  "Before the split:\n{page}"
}

// How many of a card's links passed out uncut in the team's latest finished game.
fn missed_cuts(team: Team, card: Enzyme) -> Int {
  game = team.last_finished() else return 0
  game.chains.sum(chain => chain.links.count(link => link == card.link))
}
