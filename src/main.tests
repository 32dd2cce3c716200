// How the server starts and stops. The scenes of what it does in between are in scenes/.
import server/scenarios { checkpoint, send_sigterm }
import ./scenes/steps { send, with_server }

test "a shutdown doesn't wait for an idle client" with scenarios {
  with_server(() => {
    _ = send("ann", "cards")
    since = checkpoint()
    send_sigterm()
    expect since.exit_codes() == [0]
    elapsed_ms = checkpoint().at - since.at
    expect elapsed_ms < 1000
  })
}
