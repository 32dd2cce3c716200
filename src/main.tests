import tasks
import server/scenarios { checkpoint, send_sigterm }
import ./scenes/steps {
  both_teams, discard_news, expect_refusal, join, join_all, open_table, perfect_cheese, play_rounds,
  quit, receive, send, serve_both_teams, serve_one_team, team_1, team_2, with_server,
}

test "a shutdown doesn't wait for an idle client" with scenarios {
  with_server(() => {
    _ = send("ann", "cards")
    since = checkpoint()
    send_sigterm()
    expect since.exit_codes() == [0]
    elapsed_ms = checkpoint().at - since.at
    expect elapsed_ms < 1000
  })
}

test "a lesson in which two teams take back their slips" with scenarios {
  with_server(() => {
    _ = serve_both_teams()
    expect send("ann", "help").contains("\n  undo ")

    // A wasted card comes back, and only the team's followers are told.
    expect_refusal("ann", "undo")
    expect send("ann", "play amylase 2").contains("Wasted")
    discard_news(["teacher", "ben", "cat", "dan", "eve", "fay"])
    news = send("ann", "undo")
    expect news == "The mouth takes back: play amylase cheese\n{send("ann", "look")}"
    expect news.contains("(ann), at pH 7, no bile, has 4 moves.\n  2 amylase")
    for name in ["teacher", "ben", "cat"] { expect receive(name) == news }
    for name in team_2 { expect receive(name) == "" }

    // An organ has just one.
    _ = send("ann", "play amylase bread\nacid 3")
    expect_refusal("ann", "undo")
    var board = send("ann", "look")
    expect board.contains("(ann), at pH 7, no bile, has 2 moves.")
    expect board.contains("(ben), set for pH 4")

    // A look or a refused line isn't something done.
    _ = send("teacher", "watch 2")
    _ = send("dan", "play amylase bread\nacid 3\nacid 2\nlook")
    expect_refusal("dan", "bile")
    for name in ["eve", "teacher"] { expect_refusal(name, "undo") }
    board = send("dan", "undo")
    expect board.starts_with("The mouth takes back: acid 2\n")
    expect board.contains("(dan), at pH 7, no bile, has 2 moves.")
    expect board.contains("(eve), set for pH 4") and board.contains("S=S S=S S=S")

    // It works with no moves left.
    _ = send("dan", "acid 1\npass")
    expect send("eve", "play pepsin cheese\nbase 3\nbase 2\nbile\nbase 1")
      .ends_with(" 0 moves left.\n")
    board = send("eve", "undo")
    expect board.contains("(eve), at pH 3, no bile, has 1 move.")
    expect board.contains("(fay), set for pH 8, with bile")
    _ = send("eve", "pass")

    // The report and the tally know nothing of a cut that was taken back.
    expect send("fay", "play peptidase cheese").contains("cheese   P P P:P*P:P\n")
    expect send("fay", "undo").contains("cheese   P:P P:P*P:P\n")
    _ = send("fay", "play maltase bread\nplay trypsin cheese\nplay lipase butter")
    report = send("fay", "pass")
    expect report.contains("intestine  pH 8, with bile  6 cuts, 9 absorbed\n")
    expect report.lines().filter(line => line.contains(" in the "))
      == ["    : peptidase in the intestine: it was ready, but wasn't played"]
    discard_news(["teacher"])
    expect send("teacher", "tally") == """
      Games: 1, with 9 of 15 letters absorbed.
      peptidase missed 3, teams: 2

      """

    // It goes with the organ.
    _ = send("ann", "acid 1\npass")
    _ = send("ben", "bile")
    _ = send("teacher", "watch 1\nseat ann cat ben")
    expect_refusal("ben", "undo")
    discard_news(["cat"])
    board = send("cat", "undo")
    expect board.starts_with("The stomach takes back: bile\n")
    expect board.contains("(cat), at pH 3, no bile, has 5 moves.")
    expect board.contains("(ben), set for pH 3, no bile")

    // A new game brings a new one.
    expect send("teacher", "start all").ends_with("Served teams: 2\n")
    _ = send("dan", "base 1")
    expect send("dan", "undo").starts_with("The mouth takes back: base 1\n")
  })
}

test "an `undo` that crosses with `hurry` never takes back the next organ's move" with scenarios {
  with_server(() => {
    _ = serve_one_team()
    _ = send("ann", "acid 3")
    _ = simulate(
      only: [],
      () => tasks.all(
        () => send("teacher", "hurry mouth"),
        () => send("ben", "bile"),
        () => send("ann", "undo\nundo"),
      ),
    )
    seen = receive("cat")
    was_in_time = seen.cut_text("The teacher calls time.").0.contains("mouth takes back: acid 3\n")
    expect seen.count("takes back") == Int(was_in_time)
    ph = if was_in_time { 7 } else { 4 }
    moves = 5 - seen.count("calls for bile")
    expect send("cat", "look").contains("(ben), at pH {ph}, no bile, has {moves} moves.")
  })
}

test "a lesson in which a team goes home" with scenarios {
  with_server(() => {
    invitation = open_table("teacher", both_teams)
    expect send("teacher", "split 3") == receive("ann")
    expect send("teacher", "start all").ends_with("\nServed teams: 1 2\n")

    // Team 1 absorbs everything, and team 2 forgets the bile and goes home.
    _ = play_rounds(team_1, perfect_cheese)
    _ = play_rounds(team_2, perfect_cheese.map(round => round.replace("bile\n", "")))
    quit(team_2)
    expect send("teacher", "start all tuna")
      .ends_with("\nServed teams: 1\nSkipped, with nobody here: 2\n")
    expect_refusal("teacher", "start all")
    expect send("teacher", "class") == """
      Team 1: tuna, in the mouth (ann), 0 of 23 absorbed
      Team 2: cheese, finished, 12 of 15 absorbed

      """

    // Only the teacher is shown the results that `split` forgets, and only if it's accepted.
    expect_refusal("teacher", "split 3")
    _ = send("teacher", "hurry mouth\nhurry stomach\nhurry intestine")
    discard_news(team_1)
    results = """
      Before the split:
      Games: 2, with 12 of 38 letters absorbed.
      amylase missed 4, teams: 1
      maltase missed 4, teams: 1
      peptidase missed 4, teams: 1
      lipase missed 4, teams: 1 2
      pepsin missed 2, teams: 1
      trypsin missed 2, teams: 1

      """
    shown = send("teacher", "split 3")
    roll_call = send("teacher", "who")
    expect shown == results + roll_call
    for name in team_1 { expect receive(name) == roll_call }
    expect_refusal("teacher", "tally")

    // Plain `start` serves a team whoever is here, and one student is enough for `start all`.
    join_all(invitation, team_2)
    _ = send("teacher", "add dan eve fay")
    quit(both_teams)
    expect_refusal("teacher", "start all")
    expect send("teacher", "start").contains("dan, your turn")
    _ = join(invitation, "cat")
    discard_news(["teacher"])
    expect send("teacher", "start all") == "Served teams: 1\n"
  })
}
