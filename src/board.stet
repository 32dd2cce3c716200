// Draws a game for its table.
import ./body { Station }
import ./command { Name }
import ./enzyme { Conditions, Enzyme }
import ./game { Game }
import ./guide

pub fn conditions_text(conditions: Conditions) -> Text {
  "pH {conditions.ph}, {if conditions.has_bile { "with" } else { "no" }} bile"
}

pub fn moves_text(station: Station) -> Text { station.moves.with_noun("move", "moves") }

pub fn letter_counts(game: Game) -> Text {
  "{game.swallowed()} letters swallowed: {game.count(:inside)} inside, "
    + "{game.count(:absorbed)} absorbed, {game.count(:passed_out)} passed out.\n"
}

fn hand(station: Station) -> Text {
  var rows = ""
  for card in Enzyme.all {
    held = station.cards.count(each => each == card)
    if held > 0 {
      rows.add("  {held} {card.name.pad_end(10)} {guide.card_text(card)}\n")
    }
  }

  rows
}

// The round in play. `seats` has a name for each station.
pub fn round(game: Game, seats: [Name]) -> Text {
  here = game.station()
  player = seats[game.position]
  stops = game.route.map(stop => {
    if stop.organ == here.organ { "[{stop.organ.name.upper_ascii()}]" } else { stop.organ.name }
  })

  var page = "\n=== Round {game.position + 1}: {stops.join(" > ")} ===\n"
  for index, chain in game.chains { page.add(guide.chain_row(index, chain)) }
  page.add(letter_counts(game))
  page.add("\nNow: the {here.organ.name} ({player}), at {conditions_text(game.conditions)}, ")
  page.add("has {moves_text(here)}.\n{hand(here)}")

  var choices = "play CARD CHAIN"
  if game.next_station() is some(next) {
    page.add("Next: the {next.organ.name} ({seats[game.position + 1]}), ")
    page.add("set for {conditions_text(game.prepared)}, has {moves_text(next)}.\n{hand(next)}")
    choices.add(", acid N, base N")
    if next.organ is not :stomach and not game.prepared.has_bile { choices.add(", bile") }
  }

  page + "{player}, your turn: {if here.moves > 0 { "{choices} or pass" } else { "pass" }}\n"
}

// Who sits where, and what each is dealt, so that the team can plan ahead.
pub fn team(seats: [Name]) -> Text {
  var page = "The team:\n"
  for index, station in body.route(seats.size) {
    page.add("The {station.organ.name} is {seats[index]}, with {moves_text(station)}.\n")
    page.add(hand(station))
  }

  page
}
