// Who follows which team at a table with several, and so who hears what.
import tasks
import server/scenarios { close }
import ./steps {
  both_teams, discard_news, expect_refusal, join, join_all, open_table, play_rounds, receive, send,
  serve_both_teams, team_1, team_2, with_server,
}
import /test/invitation { Invitation }

// Team 1 has finished a cheese sandwich, and ben is away. Team 2 has just been served tuna. The
// teacher follows team 1, and so do three latecomers: gus, hal and ivy.
fn open_class_with_latecomers() -> Invitation {
  invitation = open_table("teacher", both_teams)
  _ = send("teacher", "split 3\nstart\nstart all tuna")
  _ = play_rounds(team_1, ["pass", "pass", "pass"])
  close("ben")
  join_all(invitation, ["gus", "hal", "ivy"])
  discard_news(["teacher", "dan", "gus", "hal"])
  invitation
}

test "a team's news goes only to its followers, and arrivals go to everyone" with scenarios {
  with_server(() => {
    invitation = open_table("teacher", both_teams + ["gus"])
    everyone = both_teams + ["gus", "teacher"]
    steps: List<(Str, Str, List<Text>)> = [
      ("teacher", "seat ann ben cat", everyone),
      ("teacher", "start", everyone),
      ("teacher", "add dan eve fay", team_2 + ["teacher"]),
      ("teacher", "start", team_2 + ["teacher"]),
      ("ann", "acid 1", team_1 + ["gus"]),
      ("dan", "pass", team_2 + ["teacher"]),
      ("teacher", "seat gus eve fay", team_2 + ["gus", "teacher"]),
      ("ann", "pass", team_1),
      ("teacher", "hurry stomach", team_2 + ["gus", "teacher"]),
    ]
    for (sender, line, followers) in steps {
      story = send(sender, line)
      expect story != "" and not story.starts_with("!")
      for name in everyone {
        expect receive(name) == if name != sender and followers.has(name) { story } else { "" }
      }
    }

    expect join(invitation, "hal").contains("ben, your turn")
    for name in everyone { expect receive(name) == "hal is here.\n" }
    close("fay")
    expect receive("ann") == "fay has left.\n"
    expect join(invitation, "fay").contains("fay, your turn")
  })
}

test "a move changes only its own team's game, and no other team hears it" with scenarios {
  with_server(() => {
    _ = serve_both_teams()
    cut = send("dan", "play amylase bread")
    expect cut.contains("S=S S=S S=S")
    for name in ["eve", "fay"] { expect receive(name) == cut }
    for name in team_1 + ["teacher"] { expect receive(name) == "" }
    board = send("ann", "look")
    expect board.contains("S=S-S=S-S=S") and board.contains("(ann), at pH 7, no bile, has 4 moves.")
  })
}

test "a latecomer hears another team only if they `watch` it" with scenarios {
  with_server(() => {
    _ = open_class_with_latecomers()
    expect_refusal("hal", "watch 3")
    expect send("gus", "watch 2").contains("3 tuna     P+P:P*P:P+P")
    move = send("dan", "acid 1")
    expect move.contains("pH 6") and receive("gus") == move and receive("hal") == ""
  })
}

test "a student with a seat can't watch another team, or be seated in one" with scenarios {
  with_server(() => {
    _ = open_class_with_latecomers()
    expect_refusal("dan", "watch 1")
    expect_refusal("teacher", "add gus hal ben")
    expect_refusal("teacher", "seat ann ben dan")
  })
}

test "watchers who are added as a team hear that one, and no longer the one they watched"
    with scenarios {
  with_server(() => {
    _ = open_class_with_latecomers()
    _ = send("gus", "watch 2")
    _ = send("dan", "acid 1")
    expect send("teacher", "add gus hal ivy\nclass").ends_with("\nTeam 3: not started\n")
    expect send("teacher", "start club").contains("gus, your turn")
    for name in ["dan", "hal"] { expect receive(name).contains("club") == (name == "hal") }
    discard_news(["gus"])
    expect send("dan", "acid 1").contains("pH 5") and receive("gus") == ""
  })
}

test "`resume` keeps the teacher's choice of team, and a watcher who rejoins is back at team 1"
    with scenarios {
  with_server(() => {
    invitation = open_table("teacher", both_teams + ["gus"])
    _ = send("teacher", "seat ann ben cat\nstart\nadd dan eve fay\nstart\nwatch 1\nwatch 2")
    _ = send("gus", "watch 2")
    close("gus")
    if each(false, true) { close("teacher") }
    expect join(invitation, "gus").contains("ann, your turn")
    expect send("new laptop", invitation.resume_line()).contains("dan, your turn")
  })
}

test "after `resume`, `hurry` moves only the team that the teacher was watching" with scenarios {
  with_server(() => {
    invitation = open_class_with_latecomers()
    _ = send("teacher", "add gus hal ivy\nstart club\nwatch 2")
    close("teacher")
    expect send("teacher", "{invitation.resume_line()}\nhurry mouth").contains("eve, your turn")
    expect send("teacher", "class") == """
      Team 1: cheese, finished, 0 of 15 absorbed
      Team 2: tuna, in the stomach (eve), 0 of 23 absorbed
      Team 3: club, in the mouth (gus), 0 of 32 absorbed

      """
  })
}

test "the teacher gets one line when a team that they aren't following finishes" with scenarios {
  with_server(() => {
    _ = serve_both_teams()
    for name in team_2 { _ = send(name, "pass") }
    expect receive("teacher") == "Team 2 finished: 0 of 15 letters absorbed.\n"
    for name in team_1 { expect not send(name, "pass").contains("finished") }
    seen = receive("teacher")
    expect seen.contains("=== After lunch ===") and not seen.contains("finished")

    _ = send("teacher", "start all")
    close("teacher")
    for name in ["dan", "eve"] { _ = send(name, "pass") }
    expect send("fay", "pass").ends_with("The teacher can `start` another.\n")
  })
}

test "a team's last pass and the teacher's `watch` at the same moment tell of the finish once"
    with scenarios {
  with_server(() => {
    _ = serve_both_teams()
    for name in ["dan", "eve"] { _ = send(name, "pass") }
    (_, _, told) = simulate(
      only: [],
      () => tasks.all(
        () => send("fay", "pass"),
        () => send("ann", "pass"),
        () => send("teacher", "watch 2"),
      ),
    )
    seen = told + receive("teacher")
    expect seen.count("=== After lunch ===") == 1
    expect seen.contains("Team 2 finished") != seen.contains("The intestine absorbs")
    expect send("teacher", "class") == """
      Team 1: cheese, in the stomach (ben), 0 of 15 absorbed
      Team 2: cheese, finished, 0 of 15 absorbed

      """
  })
}
