// Serving lunch, and sending it on its way.
part of room

const no_food: Str = "There's no food inside. The teacher types `start`."

fn Room.start(edit self, index: Size, sandwich: Sandwich) -> List<Reply> {
  if @team(index).is_playing() { fail refusal("The last sandwich is still inside.") }
  [:to_followers(index, @teams[index].start(sandwich))]
}

fn has_student_here(team: Team, present: Map<Person, ClientId>) -> Bool {
  team.seats.any(name => present.has(:student(name)))
}

fn start_all(
  edit teams: List<Team>,
  present: Map<Person, ClientId>,
  sandwich: Sandwich,
) -> List<Reply> {
  claim succeeds == any index in 0..(old teams).size { is_waiting(old teams, present, index) }
  claim if fails { identical(teams, old teams) }
  claim if succeeds { has_served_all(old teams, teams, present, sandwich) }
  claim keeps_results(old teams, teams)
  claim if succeeds { tells_those_served(result, old teams, present) }

  if teams.all(team => team.is_playing() or not has_student_here(team, present)) {
    fail refusal("No team is waiting for lunch.")
  }

  var replies = List<Reply>(), served = List<Size>(), skipped = List<Size>()
  for index in 0..teams.size {
    if teams[index].is_playing() { continue }
    if has_student_here(teams[index], present) {
      replies.push(:to_followers(index, teams[index].start(sandwich)))
      served.push(index)
    } else {
      skipped.push(index)
    }
  }

  replies.push(:to_sender(progress.served_teams(served, skipped)))
  replies
}

fn Room.hurry(edit self, index: Size, organ: Organ) -> List<Reply> {
  if not @is_playing(index) { fail refusal(no_food) }
  [:to_followers(index, @teams[index].hurry(organ))]
}

// If that ends the game, a teacher who follows another team gets a line about it.
fn Room.pass(edit self, index: Size) -> List<Reply> {
  var replies: List<Reply> = [:to_followers(index, @teams[index].pass())]
  if @teams[index].game is some(game) and game.is_over() and @followed(:teacher) != index {
    replies.push(:to_teacher(progress.finish_line(index, game)))
  }

  replies
}
