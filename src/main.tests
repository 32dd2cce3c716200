// How the server starts and stops. The scenes of what it does in between are in scenes/.
import server/scenarios { checkpoint, run_command, send_sigterm }
import ./scenes/steps { open_table, receive, send, with_server }

test "a shutdown doesn't wait for an idle client" with scenarios {
  with_server(() => {
    _ = send("ann", "cards")
    since = checkpoint()
    send_sigterm()
    expect since.exit_codes() == [0]
    elapsed_ms = checkpoint().at - since.at
    expect elapsed_ms < 1000
  })
}

test "a shutdown says goodbye to everyone at a table" with scenarios {
  with_server(() => {
    _ = open_table("teacher", ["ann"])
    since = checkpoint()
    send_sigterm()
    for name in ["teacher", "ann"] { expect receive(name) == "! The server is shutting down.\n" }
    expect since.exit_codes() == [0]
  })
}

test "the server exits with 2 if `--listen` is missing, or an option is unknown" with scenarios {
  scenarios.run(main, autostart: false, () => {
    expect run_command(each("", "--listen 127.0.0.1:8090 --verbose")).exit_code == 2
  })
}

test "the server exits with 1 if its port is in use" with scenarios {
  with_server(() => { expect run_command("--listen 127.0.0.1:8090").exit_code == 1 })
}
