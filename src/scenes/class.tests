// The teacher's commands for a whole class: `split`, `start all`, `class` and `tally`.
import tasks
import server/scenarios { close }
import ./steps {
  both_teams, discard_news, join, open_table, perfect_cheese, play_rounds, receive, send,
  with_server,
}

test "`help` lists the commands for a whole class" with scenarios {
  with_server(() => {
    help = send("ann", "help")
    for line in ["split N", "add NAME...", "watch N", "start all [SANDWICH]", "class", "tally"] {
      expect help.contains("\n  {line}")
    }
  })
}

test "everyone is shown `who` after a split" with scenarios {
  with_server(() => {
    _ = open_table("teacher", both_teams)
    shown = send("teacher", "split 3")
    expect shown.contains("Team 2:\nThe mouth is dan.\n") and shown == send("teacher", "who")
    for name in both_teams { expect receive(name) == shown }
  })
}

test "`start all` shows each team its own board, and tells the teacher which" with scenarios {
  with_server(() => {
    _ = open_table("teacher", both_teams)
    _ = send("teacher", "split 3")
    discard_news(["ann", "dan"])
    told = send("teacher", "start all")
    (first, second) = (receive("ann"), receive("dan"))
    expect told == "{first}Served teams: 1 2\n"
    expect first.starts_with("Lunch is a cheese sandwich.") and first.count("=== Round") == 1
    expect second == first.replace("ann", "dan").replace("ben", "eve")
  })
}

test "sixty students play as twenty teams at once" with scenarios {
  set_time_limit(120s)
  with_server(() => {
    names = List.filled_by(60, n => "s{n.zero_pad(2)}")
    invitation = open_table("teacher", names)
    expect send("teacher", "split 3").count("Team ") == 20
    close("s58")
    expect join(invitation, "late").ends_with("! That table is full.\n")
    expect join(invitation, "s58").contains("s58 is here.")
    _ = send("teacher", "start all")
    _ = tasks.map_index(20, team => { _ = play_rounds(names[team * 3..], perfect_cheese) })

    seen = receive("teacher")
    expect seen.count("Snip!") == 6 and seen.count("finished: 15 of 15 letters absorbed.") == 19
    expect send("teacher", "tally") == "Games: 20, with 300 of 300 letters absorbed.\n"
  })
}
