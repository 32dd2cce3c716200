// One connection: its lines, its mistakes and its silences.
import server/scenarios { wait, write_bytes }
import ./steps { discard_news, join, open_table, receive, send, serve_one_team, with_server }

test "a visitor is greeted, can read the cards, and is forgiven a typo" with scenarios {
  with_server(() => {
    expect send("ann", "").starts_with("LUNCH GOES DOWN\n")
    expect send("ann", "crads").starts_with("! That isn't a command.")
    expect send("ann", "CARDS\r") == """
        amylase    cuts - in starch at pH 6-7
        maltase    cuts = in starch at pH 6-8, pairs only
        pepsin     cuts + in protein at pH 1-3
        trypsin    cuts * in protein at pH 8-9
        peptidase  cuts : in protein at pH 7-8, pairs only
        lipase     cuts ~ in fat at pH 7-9, with bile

      """

    reply = write_bytes("ann", "quit\n", 1s)
    expect reply.bytes() == "Goodbye.\r\n"
    expect reply.is_closed()
  })
}

test "a stranger gets five mistakes, and a student any number" with scenarios {
  with_server(() => {
    _ = open_table("teacher", ["ann"])
    for _ in 0..4 {
      expect send("eve", "join aaaaa eve").ends_with("! No table has that code.\n")
    }

    expect write_bytes("eve", "join aaaaa eve\n", 1s).is_closed()

    for _ in 0..6 {
      expect send("ann", "a".repeat(1000)) == "! That line is too long.\n"
    }

    expect send("ann", "who").contains("ann")
  })
}

test "a blank line gets no answer, and isn't one of a stranger's five mistakes" with scenarios {
  with_server(() => {
    discard_news(["eve"])
    for _ in 0..10 { expect send("eve", "") == "" }
    for _ in 0..4 {
      expect send("eve", "x") == "! That isn't a command. Type `help`.\n"
    }

    last = write_bytes("eve", "x\n", 1s)
    expect last.bytes() == "! That isn't a command. Type `help`.\r\n! Too many tries. Goodbye.\r\n"
    expect last.is_closed()
  })
}

test "a quiet student stays, and a quiet stranger doesn't" with scenarios {
  with_server(() => {
    _ = open_table("teacher", ["ann"])
    _ = receive("eve")
    wait(1h, jumps: 10)
    expect receive("eve") == "! You were quiet for too long. Goodbye.\n"
    expect send("ann", "who").contains("ann")
  })
}

test "a student who is partway through a very long line still hears the table" with scenarios {
  with_server(() => {
    _ = serve_one_team()
    _ = write_bytes("ben", "x".repeat(300), 1s)
    _ = send("ann", "pass")
    expect receive("ben").contains("ben, your turn")
  })
}

test "news and goodbyes arrive wherever a line pauses, and it's still read as one" with scenarios {
  size = each(3, 256, 257, 300, 100_000)
  line = "who".pad_start(size)
  pause = min(each(1, 255, 256, 257, 258, 297, 99_997, 100_000), size)
  with_server(() => {
    invitation = open_table("old laptop", [])
    _ = write_bytes("old laptop", line[..pause], 1s)
    _ = join(invitation, "ann")
    expect receive("old laptop") == "ann is here.\n"

    roll_call = "The teacher is here.\nWatching: ann\n"
    reply = if size <= 256 { roll_call } else { "! That line is too long.\n" }
    expect send("old laptop", "{line[pause..]}\r\nwho") == "{reply}{roll_call}"

    _ = write_bytes("old laptop", line[..pause], 1s)
    _ = send("new laptop", invitation.resume_line())
    expect write_bytes("old laptop", "", 1s).is_closed()
  })
}

test "`help` lists the commands for a whole class, and `undo`" with scenarios {
  with_server(() => {
    help = send("ann", "help")
    for line in [
      "split N",
      "add NAME...",
      "watch N",
      "start all [SANDWICH]",
      "class",
      "tally",
      "undo ",
    ] {
      expect help.contains("\n  {line}")
    }
  })
}
