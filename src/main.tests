// These tests run the real main on a simulated network and clock, so a wait takes no time and a
// race can be repeated.
import server/scenarios { checkpoint, send_sigterm, write_bytes }

fn with_server(scenario: fn()) {
  scenarios.run(main, settings: ["--listen", "127.0.0.1:8090"], scenario)
}

// Sends a line on the named connection, which stays open, and returns what arrives within a second.
fn send(connection: Str, line: Str) -> Text {
  write_bytes(connection, "{line}\n", 1s).bytes().utf8_lossy().replace("\r\n", "\n")
}

test "a visitor is greeted, can read the cards, and is forgiven a typo" with scenarios {
  with_server(() => {
    expect send("ann", "").starts_with("LUNCH GOES DOWN\n")
    expect send("ann", "crads").starts_with("! That isn't a command.")
    expect send("ann", "CARDS\r") == """
        amylase    cuts - in starch at pH 6-7
        maltase    cuts = in starch at pH 6-8, pairs only
        pepsin     cuts + in protein at pH 1-3
        trypsin    cuts * in protein at pH 8-9
        peptidase  cuts : in protein at pH 7-8, pairs only
        lipase     cuts ~ in fat at pH 7-9, with bile

      """

    reply = write_bytes("ann", "quit\n", 1s)
    expect reply.bytes() == "Goodbye.\r\n"
    expect reply.is_closed()
  })
}

test "a shutdown doesn't wait for an idle client" with scenarios {
  with_server(() => {
    _ = send("ann", "cards")
    since = checkpoint()
    send_sigterm()
    expect since.exit_codes() == [0]
    elapsed_ms = checkpoint().at - since.at
    expect elapsed_ms < 1000
  })
}
