// One team at lunch, and what its table hears of the game.
import tasks
import server/scenarios { close }
import ./steps { join, open_table, receive, send, serve_one_team, with_server }

test "the teacher seats a team and serves lunch, and everyone sees the first round" with scenarios {
  with_server(() => {
    _ = open_table("teacher", ["ann", "ben", "cat", "dan"])
    expect send("teacher", "seat ann ben cat").contains("The stomach is ben, with 5 moves.\n")
    _ = send("teacher", "start")
    first_round = """
      === Round 1: [MOUTH] > stomach > intestine ===
        1 bread    S=S-S=S-S=S
        2 cheese   P:P+P:P*P:P
        3 butter   F~F~F
      15 letters swallowed: 15 inside, 0 absorbed, 0 passed out.

      Now: the mouth (ann), at pH 7, no bile, has 4 moves.
        2 amylase    cuts - in starch at pH 6-7
      Next: the stomach (ben), set for pH 7, no bile, has 5 moves.
        2 pepsin     cuts + in protein at pH 1-3
      ann, your turn: play CARD CHAIN, acid N, base N or pass

      """
    for name in ["ann", "ben", "cat", "dan"] { expect receive(name).ends_with(first_round) }
    expect send("dan", "look") == "\n{first_round}"
  })
}

test "the whole table hears each step of a game, and no other table does" with scenarios {
  with_server(() => {
    _ = open_table("other teacher", [])
    _ = open_table("teacher", ["ann", "ben", "cat", "dan"])
    steps: List<(Str, Str, Str)> = [
      ("teacher", "seat ann ben cat", "The team:\n"),
      ("teacher", "start", "Lunch is a cheese sandwich.\n"),
      ("ann", "play amylase bread", "The mouth plays amylase on the bread. Snip!\n"),
      ("ann", "acid 2", "The mouth calls for acid. The stomach is set for pH 5, no bile.\n"),
      ("ann", "pass", "The mouth sends the food down.\n"),
      ("ben", "play pepsin 2", "The stomach plays pepsin on the cheese.\n  Wasted: it needs pH"),
      ("ben", "base 3", "The stomach calls for bicarbonate. The intestine is set for pH 8, no"),
      ("teacher", "seat ann cat ben", "The teacher is here.\nThe mouth is ann.\n"),
      ("cat", "bile", "The stomach calls for bile. The intestine is set for pH 8, with bile.\n"),
      ("teacher", "hurry stomach", "The teacher calls time. The stomach sends the food down.\n"),
      ("ben", "play lipase 3", "The intestine plays lipase on the butter. Snip!\n"),
      ("ben", "pass", "The intestine absorbs 3 letters, and passes on what's left.\n\n=== After"),
    ]
    for (sender, line, opening) in steps {
      story = send(sender, line)
      expect story.starts_with(opening)
      for name in ["teacher", "ann", "ben", "cat", "dan"] {
        expect receive(name) == if name == sender { "" } else { story }
      }
    }

    expect receive("other teacher") == ""
  })
}

test "only the sender hears an answer or a refusal" with scenarios {
  with_server(() => {
    _ = serve_one_team()
    for line in ["help", "cards", "menu", "who", "team", "look", "bile", "start", "play", "x"] {
      expect send("ann", line) != ""
    }

    for name in ["teacher", "ben", "cat"] { expect receive(name) == "" }
  })
}

test "a pass and the teacher's hurry at the same moment end just one round" with scenarios {
  with_server(() => {
    _ = serve_one_team()
    _ = simulate(
      only: [],
      () => tasks.all(() => send("ann", "pass\npass"), () => send("teacher", "hurry mouth")),
    )
    seen = receive("cat")
    expect seen.count("=== Round") == 1 and seen.contains("[STOMACH]")
  })
}

test "a student who drops out comes back to the same seat, cards and moves" with scenarios {
  with_server(() => {
    invitation = serve_one_team()
    _ = send("ann", "play amylase 1")
    close("ann")
    expect receive("ben").ends_with("ann has left.\n")
    board = join(invitation, "ann")
    expect board.contains("(ann), at pH 7, no bile, has 3 moves.\n  1 amylase")
    expect send("ann", "pass").contains("ben, your turn")
  })
}
