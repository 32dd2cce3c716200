// The teacher's commands for a whole class: `split`, `start all`, `class` and `tally`.
import tasks
import server/scenarios { close }
import ./steps {
  both_teams, cheese_without_bile, discard_news, expect_refusal, join, join_all, open_table,
  perfect_cheese, play_rounds, quit, receive, send, serve_both_teams, team_1, team_2, with_server,
}
import /test/invitation { Invitation }

// Team 2 forgets the bile, and finishes. Team 1 stalls in the stomach, since ben is cut off.
fn finish_team_2_and_stall_team_1() {
  _ = play_rounds(team_2, cheese_without_bile)
  expect receive("teacher") == "Team 2 finished: 12 of 15 letters absorbed.\n"
  _ = send("ann", "pass")
  close("ben")
  discard_news(["teacher"])
}

// Team 1 absorbs a whole cheese sandwich. Team 2 forgets the bile, and goes home.
fn finish_lunch_and_send_team_2_home() -> Invitation {
  invitation = serve_both_teams()
  _ = play_rounds(team_1, perfect_cheese)
  _ = play_rounds(team_2, cheese_without_bile)
  quit(team_2)
  invitation
}

test "everyone is shown `who` after a split" with scenarios {
  with_server(() => {
    _ = open_table("teacher", both_teams)
    shown = send("teacher", "split 3")
    expect shown.contains("Team 2:\nThe mouth is dan.\n") and shown == send("teacher", "who")
    for name in both_teams { expect receive(name) == shown }
  })
}

test "only the teacher is shown the results that `split` forgets, and only if it's accepted"
    with scenarios {
  with_server(() => {
    _ = finish_lunch_and_send_team_2_home()
    _ = send("teacher", "start all tuna")
    expect_refusal("teacher", "split 3")
    _ = send("teacher", "hurry mouth\nhurry stomach\nhurry intestine")
    discard_news(team_1)
    results = """
      Before the split:
      Games: 2, with 12 of 38 letters absorbed.
      amylase missed 4, teams: 1
      maltase missed 4, teams: 1
      peptidase missed 4, teams: 1
      lipase missed 4, teams: 1 2
      pepsin missed 2, teams: 1
      trypsin missed 2, teams: 1

      """
    shown = send("teacher", "split 3")
    roll_call = send("teacher", "who")
    expect shown == results + roll_call
    for name in team_1 { expect receive(name) == roll_call }
    expect_refusal("teacher", "tally")
  })
}

test "`start all` shows each team its own board, and tells the teacher which" with scenarios {
  with_server(() => {
    _ = open_table("teacher", both_teams)
    _ = send("teacher", "split 3")
    discard_news(["ann", "dan"])
    told = send("teacher", "start all")
    (first, second) = (receive("ann"), receive("dan"))
    expect told == "{first}Served teams: 1 2\n"
    expect first.starts_with("Lunch is a cheese sandwich.") and first.count("=== Round") == 1
    expect second == first.replace("ann", "dan").replace("ben", "eve")
  })
}

test "`start all` serves a team that has finished, and not one that's still playing"
    with scenarios {
  with_server(() => {
    _ = serve_both_teams()
    finish_team_2_and_stall_team_1()
    expect send("teacher", "start all tuna") == "Served teams: 2\n"
    expect_refusal("teacher", "start all tuna")
  })
}

test "`start all` skips a team that has gone home, which keeps its result" with scenarios {
  with_server(() => {
    _ = finish_lunch_and_send_team_2_home()
    expect send("teacher", "start all tuna")
      .ends_with("\nServed teams: 1\nSkipped, with nobody here: 2\n")
    expect_refusal("teacher", "start all")
    expect send("teacher", "class") == """
      Team 1: tuna, in the mouth (ann), 0 of 23 absorbed
      Team 2: cheese, finished, 12 of 15 absorbed

      """
  })
}

test "plain `start` serves a team whoever is here, and one student is enough for `start all`"
    with scenarios {
  with_server(() => {
    invitation = finish_lunch_and_send_team_2_home()
    _ = send("teacher", "split 3")
    join_all(invitation, team_2)
    _ = send("teacher", "add dan eve fay")
    quit(both_teams)
    expect_refusal("teacher", "start all")
    expect send("teacher", "start").contains("dan, your turn")
    _ = join(invitation, "cat")
    discard_news(["teacher"])
    expect send("teacher", "start all") == "Served teams: 1\n"
  })
}

test "`class` shows a team that's waiting for an absent player, and it holds up `split`"
    with scenarios {
  with_server(() => {
    _ = serve_both_teams()
    finish_team_2_and_stall_team_1()
    expect_refusal("teacher", "split 3")
    expect send("teacher", "class") == """
      Team 1: cheese, in the stomach (ben, away), 0 of 15 absorbed
      Team 2: cheese, finished, 12 of 15 absorbed

      """
  })
}

test "`tally` counts only finished games, even of a team that has begun another" with scenarios {
  with_server(() => {
    _ = serve_both_teams()
    expect_refusal("teacher", "tally")
    finish_team_2_and_stall_team_1()
    _ = send("teacher", "start all tuna")
    expect send("teacher", "hurry stomach\nhurry intestine").contains("0 absorbed, 15 passed out")
    expect send("teacher", "class").contains("Team 2: tuna, in the mouth (dan), 0 of 23 absorbed")
    expect send("teacher", "tally") == """
      Games: 2, with 12 of 30 letters absorbed.
      lipase missed 4, teams: 1 2
      maltase missed 3, teams: 1
      peptidase missed 3, teams: 1
      amylase missed 2, teams: 1
      pepsin missed 1, teams: 1
      trypsin missed 1, teams: 1

      """
  })
}

test "sixty students play as twenty teams at once" with scenarios {
  set_time_limit(120s)
  with_server(() => {
    names = List.filled_by(60, n => "s{n.zero_pad(2)}")
    invitation = open_table("teacher", names)
    expect send("teacher", "split 3").count("Team ") == 20
    close("s58")
    expect join(invitation, "late").ends_with("! That table is full.\n")
    expect join(invitation, "s58").contains("s58 is here.")
    _ = send("teacher", "start all")
    _ = tasks.map_index(20, team => { _ = play_rounds(names[team * 3..], perfect_cheese) })

    seen = receive("teacher")
    expect seen.count("Snip!") == 6 and seen.count("finished: 15 of 15 letters absorbed.") == 19
    expect send("teacher", "tally") == "Games: 20, with 300 of 300 letters absorbed.\n"
  })
}
