// What the teacher reads about the whole class.
import ./command { refusal }
import ./enzyme { Enzyme }
import ./game { Game }
import ./person { ClientId, Person }
import ./team { Team }

pub fn finish_line(index: Size, game: Game) -> Text {
  "Team {index + 1} finished: {game.count(:absorbed)} of {game.swallowed()} letters absorbed.\n"
}

// What came of `start all`, given the teams' indexes.
pub fn served_teams(served: [Size], skipped: [Size]) -> Text {
  var page = "Served teams:{team_numbers(served)}\n"
  if not skipped.is_empty() {
    page.add("Skipped, with nobody here:{team_numbers(skipped)}\n")
  }

  page
}

// Each number follows a space, as in " 1 3".
fn team_numbers(indexes: [Size]) -> Text {
  var numbers = ""
  for index in indexes { numbers.add(" {index + 1}") }
  numbers
}

// A line for each team.
pub fn class(teams: [Team], present: Map<Person, ClientId>) -> Text {
  claim succeeds == (teams.size > 0)

  if teams.is_empty() { fail refusal("There are no teams yet. Type `split N`.") }
  var page = ""
  for index, team in teams { page.add("Team {index + 1}: {status(team, present)}\n") }
  page
}

fn status(team: Team, present: Map<Person, ClientId>) -> Text {
  game = team.game else return "not started"
  place: Text = if game.is_over() {
    "finished"
  } else {
    away = if present.has(:student(team.player())) { "" } else { ", away" }
    "in the {game.station().organ.name} ({team.player()}{away})"
  }

  "{game.sandwich.name}, {place}, {game.count(:absorbed)} of {game.swallowed()} absorbed"
}

// A team's latest finished game.
data TeamResult { team_number: Int, game: read Game }

// A team that hasn't finished a game is left out.
fn latest_results(teams: [Team]) -> List<TeamResult> {
  var results = List<TeamResult>()
  for index, team in teams {
    if team.last_finished() is some(game) {
      results.push(TeamResult { team_number: index + 1, game })
    }
  }

  results
}

pub fn tally(teams: [Team]) -> Text {
  claim succeeds == any team in teams { team.last_finished() is not none }

  results = latest_results(teams)
  if results.is_empty() { fail refusal("No team has finished a game yet.") }
  tally_page(results)
}

// The results that `split` is about to forget. It's none if no team has finished a game.
pub fn before_split(teams: [Team]) -> Text? {
  claim (result is not none) == any team in teams { team.last_finished() is not none }
  claim if result is some(page) { page.ends_with(tally(teams)) }

  results = latest_results(teams)
  if results.is_empty() { none } else { "Before the split:\n{tally_page(results)}" }
}

// Adds up the games, and says which cuts were missed most.
fn tally_page(results: [TeamResult]) -> Text {
  absorbed = results.sum(each => each.game.count(:absorbed))
  swallowed = results.sum(each => each.game.swallowed())
  var page = "Games: {results.size}, with {absorbed} of {swallowed} letters absorbed.\n"

  // The sort is stable, so ties stay in the order of `cards`.
  totals = Enzyme.all.map(card => (card, results.sum(each => missed_cuts(each.game, card))))
  for (card, missed) in totals.sorted_by(((_, missed)) => -missed) {
    if missed == 0 { continue }
    page.add("{card.name} missed {missed}, teams:")
    for each in results {
      if missed_cuts(each.game, card) > 0 { page.add(" {each.team_number}") }
    }

    page.add("\n")
  }

  page
}

// How many of a card's links passed out uncut.
fn missed_cuts(game: Game, card: Enzyme) -> Int {
  game.chains.sum(chain => chain.links.count(link => link == card.link))
}
