// Taking back a move with `undo`.
import tasks
import server/scenarios
import ./steps {
  both_teams, discard_news, expect_refusal, play_rounds, receive, send, serve_both_teams,
  serve_one_team, team_1, team_2, with_server,
}

test "`undo` gives back a wasted card, and only the team's followers are told" with scenarios {
  with_server(() => {
    _ = serve_both_teams()
    expect_refusal("ann", "undo")
    expect send("ann", "play amylase 2").contains("Wasted")
    discard_news(both_teams + ["teacher"])
    news = send("ann", "undo")
    expect news == "The mouth takes back: play amylase cheese\n{send("ann", "look")}"
    expect news.contains("(ann), at pH 7, no bile, has 4 moves.\n  2 amylase")
    for name in ["teacher", "ben", "cat"] { expect receive(name) == news }
    for name in team_2 { expect receive(name) == "" }
  })
}

test "an organ has just one `undo`, and the same organ of another team has its own" with scenarios {
  with_server(() => {
    _ = serve_both_teams()
    _ = send("ann", "play amylase 2\nundo\nplay amylase bread\nacid 3")
    expect_refusal("ann", "undo")
    board = send("ann", "look")
    expect board.contains("(ann), at pH 7, no bile, has 2 moves.")
    expect board.contains("(ben), set for pH 4")
    expect send("dan", "acid 2\nundo").contains("The mouth takes back: acid 2\n")
  })
}

test "`undo` takes back the last move, whatever was looked at or refused since" with scenarios {
  with_server(() => {
    _ = serve_both_teams()
    _ = send("teacher", "watch 2")
    _ = send("dan", "play amylase bread\nacid 3\nacid 2\nlook")
    expect_refusal("dan", "bile")
    for name in ["eve", "teacher"] { expect_refusal(name, "undo") }
    board = send("dan", "undo")
    expect board.starts_with("The mouth takes back: acid 2\n")
    expect board.contains("(dan), at pH 7, no bile, has 2 moves.")
    expect board.contains("(eve), set for pH 4") and board.contains("S=S S=S S=S")
  })
}

// A perfect round for the mouth, but for a slip that it takes back.
const mouth_with_slip: Str = "play amylase bread\nacid 3\nacid 2\nundo\nacid 1\npass"

test "`undo` works with no moves left" with scenarios {
  with_server(() => {
    _ = serve_both_teams()
    _ = send("dan", mouth_with_slip)
    expect send("eve", "play pepsin cheese\nbase 3\nbase 2\nbile\nbase 1")
      .ends_with(" 0 moves left.\n")
    board = send("eve", "undo")
    expect board.contains("(eve), at pH 3, no bile, has 1 move.")
    expect board.contains("(fay), set for pH 8, with bile")
  })
}

test "the report and the tally know nothing of what was taken back" with scenarios {
  with_server(() => {
    _ = serve_both_teams()
    _ = send("dan", mouth_with_slip)
    _ = send("eve", "play pepsin cheese\nbase 3\nbase 2\nbile\nbase 1\nundo\npass")
    expect send("fay", "play peptidase cheese").contains("cheese   P P P:P*P:P\n")
    expect send("fay", "undo").contains("cheese   P:P P:P*P:P\n")
    _ = send("fay", "play maltase bread\nplay trypsin cheese\nplay lipase butter")
    report = send("fay", "pass")
    expect report.contains("intestine  pH 8, with bile  6 cuts, 9 absorbed\n")
    expect report.lines().filter(line => line.contains(" in the "))
      == ["    : peptidase in the intestine: it was ready, but wasn't played"]
    discard_news(["teacher"])
    expect send("teacher", "tally") == """
      Games: 1, with 9 of 15 letters absorbed.
      peptidase missed 3, teams: 2

      """
  })
}

test "an unused `undo` goes with the organ when `seat` changes its player" with scenarios {
  with_server(() => {
    _ = serve_both_teams()
    _ = play_rounds(team_1, [mouth_with_slip, "bile"])
    _ = send("teacher", "seat ann cat ben")
    expect_refusal("ben", "undo")
    discard_news(["cat"])
    board = send("cat", "undo")
    expect board.starts_with("The stomach takes back: bile\n")
    expect board.contains("(cat), at pH 3, no bile, has 5 moves.")
    expect board.contains("(ben), set for pH 3, no bile")
  })
}

test "a new game brings a new `undo`" with scenarios {
  with_server(() => {
    _ = serve_both_teams()
    _ = play_rounds(team_2, [mouth_with_slip, "pass", "pass"])
    expect send("teacher", "start all").ends_with("Served teams: 2\n")
    _ = send("dan", "base 1")
    expect send("dan", "undo").starts_with("The mouth takes back: base 1\n")
  })
}

test "an `undo` that crosses with `hurry` never takes back the next organ's move" with scenarios {
  with_server(() => {
    _ = serve_one_team()
    _ = send("ann", "acid 3")
    _ = simulate(
      only: [],
      () => tasks.all(
        () => send("teacher", "hurry mouth"),
        () => send("ben", "bile"),
        () => send("ann", "undo\nundo"),
      ),
    )
    seen = receive("cat")
    was_in_time = seen.cut_text("The teacher calls time.").0.contains("mouth takes back: acid 3\n")
    expect seen.count("takes back") == Int(was_in_time)
    ph = if was_in_time { 7 } else { 4 }
    moves = 5 - seen.count("calls for bile")
    expect send("cat", "look").contains("(ben), at pH {ph}, no bile, has {moves} moves.")
  })
}
