// Coming to a table and leaving it: names, codes and the teacher's key.
import tasks
import server/scenarios { close, write_bytes }
import ./steps { discard_news, open_table, quit, receive, send, with_server }
import /test/invitation { Invitation }

test "a table sees its own people come and go, and nobody else's" with scenarios {
  with_server(() => {
    invitation = open_table("teacher", ["ann"])
    _ = open_table("other teacher", ["zed"])
    _ = send("ben", invitation.join_line("Ben"))
    expect receive("ann") == "ben is here.\n"
    close("ann")
    expect receive("teacher") == "ben is here.\nann has left.\n"
    expect send("teacher", "who") == "The teacher is here.\nWatching: ben\n"
    expect receive("zed") == ""
  })
}

test "a client is at one table at most" with scenarios {
  with_server(() => {
    invitation = open_table("teacher", ["ann"])
    expect send("ann", each("open", invitation.join_line("amy")))
      == "! You're already at a table.\n"
    expect send("ben", "who").contains("! You aren't at a table.")
  })
}

test "a name is up to sixteen plain letters, and capitals don't matter" with scenarios {
  with_server(() => {
    code = open_table("teacher", []).code
    discard_news(["student"])
    for name in ["abcdefghijklmnopq", "zoë"] {
      expect send("student", "join {code} {name}")
        == "! A name is 1 to 16 letters (a-z) or digits.\n"
    }

    expect send("student", "join {code.upper_ascii()} ABCDEFGHIJKLMNOP") == """
      abcdefghijklmnop is here.
      While you wait for lunch, type `cards` to meet the enzymes.

      """
  })
}

test "a student who is named teacher is just a student" with scenarios {
  with_server(() => {
    _ = open_table("real teacher", ["teacher", "ann", "ben"])
    expect send("teacher", "split 3") == "! Only the teacher can do that.\n"
    expect send("real teacher", "split 3").contains("The intestine is teacher.\n")
    discard_news(["ann", "ben"])
    quit(["teacher"])
    for name in ["real teacher", "ann", "ben"] { expect receive(name) == "teacher has left.\n" }
    expect send("ann", "who").starts_with("The teacher is here.\n")
  })
}

test "of students who ask for one name at once, just one gets it" with scenarios {
  with_server(() => {
    invitation = open_table("teacher", [])
    replies =
      simulate(only: [], () => tasks.map_index(3, i => send("{i}", invitation.join_line("ann"))))
    expect replies.count(reply => reply.contains("! Someone here has that name.")) == 2
    expect receive("teacher") == "ann is here.\n"
  })
}

test "only a table's own key makes someone its teacher" with scenarios {
  with_server(() => {
    Invitation { code, key } = open_table("old laptop", [])
    other_key = open_table("other teacher", []).key
    for wrong in [other_key[..], key[..31], "{key}0"] {
      expect send("eve", "resume {code} {wrong}").ends_with("! That isn't the table's key.\n")
    }

    expect send("old laptop", "resume {code} {key}") == "! You're already at a table.\n"
    expect send("new laptop", "resume {code} {key}").contains("The teacher is here.")
    expect write_bytes("old laptop", "", 1s).is_closed()
    expect send("new laptop", "who") == "The teacher is here.\n"
  })
}

test "`resume` ends the teacher's old connection, and the table sees them go and come"
    with scenarios {
  with_server(() => {
    invitation = open_table("old laptop", ["ann"])
    discard_news(["new laptop"])
    expect send("new laptop", invitation.resume_line()) == """
      The teacher is here.
      When your students are here, type `seat NAME NAME NAME`, and then `start`.

      """

    last = write_bytes("old laptop", "", 1s)
    expect last.bytes() == "! You've resumed from another connection. Goodbye.\r\n"
    expect last.is_closed()
    expect receive("ann") == "The teacher has left.\nThe teacher is here.\n"
  })
}

test "no student or stranger is sent the teacher's key" with scenarios {
  with_server(() => {
    Invitation { code, key } = open_table("old laptop", [])
    students = ["ann", "ben", "cat", "dan", "eve"]
    var seen = send("eve", "resume {code} guess")
    for name in students[..3] { seen.add(send(name, "join {code} {name}")) }
    _ = send("old laptop", "seat ann ben cat\nstart")
    seen.add(send("dan", "join {code} ann\njoin {code} dan"))
    _ = send("new laptop", "resume {code} {key}\nresume {code} {key}\nseat ann ben {key}")
    for name in students[..3] {
      seen.add(send(name, "help\nwho\nteam\nlook\nstart\nacid 1\npass"))
    }

    seen.add(send("eve", "join {code} eve"))
    close("new laptop")
    for name in students { seen.add(receive(name)) }
    expect seen.count("=== After lunch ===") == 4
    expect not seen.contains(key)
  })
}
