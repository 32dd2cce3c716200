// The answer to `who`: who is at a table, and where they sit.
import ./body
import ./command { Name }
import ./person { ClientId, Person }
import ./team { Team }

pub fn page(teams: [Team], watchers: [Name], present: Map<Person, ClientId>) -> Text {
  var rows = if present.has(:teacher) { "The teacher is here.\n" } else { "The teacher is away.\n" }

  for index, team in teams {
    if teams.size > 1 { rows.add("Team {index + 1}:\n") }
    for position, name in team.seats {
      organ = body.route(team.seats.size)[position].organ
      away = if present.has(:student(name)) { "" } else { ", who is away" }
      rows.add("The {organ.name} is {name}{away}.\n")
    }
  }

  if not watchers.is_empty() { rows.add("Watching: {watchers.join(", ")}\n") }
  rows
}
