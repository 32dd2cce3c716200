// Harms that no command may do. They're stated apart from what specification.stet says each command
// does, so that a mistake there can't hide one. Only claims use them.
part of room

// No sandwich moves back, skips an organ, or is swapped for another.
spec fn keeps_food_in_order(before: [Team], after: [Team]) -> Bool {
  every index, team in before {
    if team.game is some(was) and not was.is_over() {
      after.get(index)?.game is some(now)
        and was.position <= now.position <= was.position + 1
        and game.same_letters(was.chains, now.chains)
    }
  }
}

// Only the student whose turn it is can spend anything. The teacher can only move the food on.
spec fn spends_only_own_turn(before: [Team], after: [Team], sender: Person) -> Bool {
  every index, team in before {
    if team.game is some(was)
        and not was.is_over()
        and sender != :student(team.seats[was.position]) {
      after.get(index)?.game is some(now)
        and now.route == was.route
        and (sender == :teacher or now == was)
    }
  }
}

// An `undo` doesn't take back what another organ did, or use up another organ's `undo`.
spec fn undoes_only_own_round(before: [Team], after: [Team], sender: Person) -> Bool {
  every index, team in before {
    if after.get(index) != team {
      has_turn(before, index, sender)
        and team.game is some(was)
        and after.get(index)?.game is some(now)
        and rules.keeps_other_rounds(was, now)
    }
  }
}

// A student doesn't change a team that isn't their own.
spec fn changes_only_own_team(before: [Team], after: [Team], name: Name) -> Bool {
  every index, team in before { team.seats.has(name) or after.get(index) == team }
}

// A team that has gone home isn't changed, other than by a command that's aimed at it or by the
// `split` that dissolves it.
spec fn spares_absent_teams(
  room: Room,
  after: [Team],
  sender: Person,
  command: TableCommand,
) -> Bool {
  every index, team in room.teams {
    is_aimed_at = index == room.followed(sender) and command is :seat(_) | :start(_) | :hurry(_)
    is_away = every name in team.seats { not room.present.has(:student(name)) }
    if is_away and (sender == :teacher or room.present.has(sender)) {
      is_aimed_at or command is :split(_) or after.get(index) == team
    }
  }
}

// Each team that counted for `tally` still does.
spec fn keeps_results(was: [Team], now: [Team]) -> Bool {
  every index, team in was {
    team.last_finished() is none or now.get(index)?.last_finished() is not none
  }
}

// What excuses a command that does drop a team from `tally`.
spec fn begins_with_tally(replies: [Reply], teams: [Team]) -> Bool {
  tally = progress.tally(teams) catch _ { return false }
  replies.first() is some(:to_sender(text)) and text.ends_with(tally)
}
