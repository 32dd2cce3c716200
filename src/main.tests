import server/scenarios { checkpoint, send_sigterm }
import ./scenes/steps {
  both_teams, discard_news, expect_refusal, join, join_all, open_table, perfect_cheese, play_rounds,
  quit, receive, send, team_1, team_2, with_server,
}

test "a shutdown doesn't wait for an idle client" with scenarios {
  with_server(() => {
    _ = send("ann", "cards")
    since = checkpoint()
    send_sigterm()
    expect since.exit_codes() == [0]
    elapsed_ms = checkpoint().at - since.at
    expect elapsed_ms < 1000
  })
}

test "a lesson in which a team goes home" with scenarios {
  with_server(() => {
    invitation = open_table("teacher", both_teams)
    expect send("teacher", "split 3") == receive("ann")
    expect send("teacher", "start all").ends_with("\nServed teams: 1 2\n")

    // Team 1 absorbs everything, and team 2 forgets the bile and goes home.
    _ = play_rounds(team_1, perfect_cheese)
    _ = play_rounds(team_2, perfect_cheese.map(round => round.replace("bile\n", "")))
    quit(team_2)
    expect send("teacher", "start all tuna")
      .ends_with("\nServed teams: 1\nSkipped, with nobody here: 2\n")
    expect_refusal("teacher", "start all")
    expect send("teacher", "class") == """
      Team 1: tuna, in the mouth (ann), 0 of 23 absorbed
      Team 2: cheese, finished, 12 of 15 absorbed

      """

    // Only the teacher is shown the results that `split` forgets, and only if it's accepted.
    expect_refusal("teacher", "split 3")
    _ = send("teacher", "hurry mouth\nhurry stomach\nhurry intestine")
    discard_news(team_1)
    results = """
      Before the split:
      Games: 2, with 12 of 38 letters absorbed.
      amylase missed 4, teams: 1
      maltase missed 4, teams: 1
      peptidase missed 4, teams: 1
      lipase missed 4, teams: 1 2
      pepsin missed 2, teams: 1
      trypsin missed 2, teams: 1

      """
    shown = send("teacher", "split 3")
    roll_call = send("teacher", "who")
    expect shown == results + roll_call
    for name in team_1 { expect receive(name) == roll_call }
    expect_refusal("teacher", "tally")

    // Plain `start` serves a team whoever is here, and one student is enough for `start all`.
    join_all(invitation, team_2)
    _ = send("teacher", "add dan eve fay")
    quit(both_teams)
    expect_refusal("teacher", "start all")
    expect send("teacher", "start").contains("dan, your turn")
    _ = join(invitation, "cat")
    discard_news(["teacher"])
    expect send("teacher", "start all") == "Served teams: 1\n"
  })
}
