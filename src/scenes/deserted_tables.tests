// Which tables are kept once everyone has left them.
import server/scenarios { close, wait }
import ./steps { join, join_all, open_table, quit, send, serve_one_team, team_1, with_server }
import /test/invitation { Invitation }

const no_such_table: Str = "! No table has that code.\n"

// Opens a table, serves a lunch there if asked to, and has everyone leave.
fn desert_table(has_lunch: Bool) -> Invitation {
  invitation = open_table("teacher", if has_lunch { team_1 } else { [] })
  if has_lunch {
    expect send("teacher", "split 3\nstart\nhurry mouth").contains("[STOMACH]")
    for name in team_1 { close(name) }
  }

  quit(["teacher"])
  invitation
}

test "a game survives everyone being cut off" with scenarios {
  with_server(() => {
    invitation = serve_one_team()
    _ = send("ann", "pass")
    for name in team_1 + ["teacher"] { close(name) }
    wait(10m)
    expect join(invitation, "ben").contains("ben, your turn")
  })
}

test "tables that hold no game close each other, and not one with food inside" with scenarios {
  with_server(() => {
    real = desert_table(has_lunch: true)
    var empty = List<Invitation>()
    for _ in 0..1001 { empty.push(desert_table(has_lunch: false)) }
    expect send("first", empty[0].resume_line()).ends_with(no_such_table)
    expect send("second", empty[1].resume_line()).contains("The teacher is here.")
    expect send("teacher", real.resume_line()).contains("[STOMACH]")
  })
}

test "a hundred tables with a game are kept, and they close none without" with scenarios {
  with_server(() => {
    empty = desert_table(has_lunch: false)
    forgotten = desert_table(has_lunch: true)
    join_all(forgotten, team_1)
    expect send("teacher", "{forgotten.resume_line()}\nhurry stomach\nhurry intestine\nsplit 3")
      .contains("Before the split:")
    quit(team_1 + ["teacher"])

    var served = List<Invitation>()
    for _ in 0..101 { served.push(desert_table(has_lunch: true)) }
    expect send("first", served[0].resume_line()).ends_with(no_such_table)
    for index, kept in [served[1], empty, forgotten] {
      expect send("teacher {index}", kept.resume_line()).contains("The teacher is here.")
    }
  })
}
