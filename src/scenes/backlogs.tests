// Clients that stop reading, and so fall behind, do no harm to the rest of their table.
import server/scenarios { close, wait }
import ./steps { join_all, open_table, receive, send, team_1, with_server }

fn watchers(count: Size) -> List<Text> { List.filled_by(count, n => "watcher{n}") }

// Has the teacher seat the team again and again, which sends the whole table about 10 KB.
fn send_much_news() {
  expect send("teacher", "seat ann ben cat\n".repeat(20)).count("The team:\n") == 20
}

test "watchers who stop reading don't get the teacher cut off" with scenarios {
  with_server(() => {
    invitation = open_table("teacher", team_1)
    join_all(invitation, watchers(57))
    for _ in 0..20 { send_much_news() }
  })
}

// The rounds take the watchers through every backlog that they can have, up to their being dropped.
test "however many fall behind, and however far, the others can do all that they could"
    with scenarios {
  set_time_limit(120s)
  with_server(() => {
    invitation = open_table("teacher", team_1)
    join_all(invitation, watchers(each(1, 20, 56)))
    for _ in 0..16 {
      send_much_news()
      for name in team_1 { expect receive(name).count("The team:\n") == 20 }
      expect send("teacher", "start").contains("ann, your turn")
      expect send("ann", "acid 1\npass").contains("ben, your turn")

      expect send("dan", "{invitation.join_line("dan")}\nquit").ends_with("Goodbye.\n")
      close("dan")
      close("ben")
      expect receive("cat").ends_with("dan is here.\ndan has left.\nben has left.\n")
      expect send("ben", "{invitation.join_line("ben")}\npass").contains("cat, your turn")

      close("teacher")
      expect send("teacher", "{invitation.resume_line()}\nhurry intestine")
        .contains("=== After lunch ===")
    }

    wait(2m)
    _ = receive("ann")
    expect not send("ann", "who").contains("Watching")
  })
}
