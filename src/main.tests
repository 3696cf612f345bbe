// These tests run the real main on a simulated network, disk and clock.
import server/scenarios { checkpoint, power_loss, send_sigterm, start, write_bytes }

with scenarios

fn with_server(scenario: fn()) {
  scenarios.run(main, settings: ["--listen", "127.0.0.1:8090"], scenario)
}

// Sends a request on the named connection, which stays open. Returns the reply, which is empty if
// there wasn't one.
fn send(connection: Str, request: Str) -> Text {
  write_bytes(connection, "{request}\n", 10s).bytes().utf8_lossy().trim_end()
}

test "a recipient is added once, however it's spelled, and survives a power failure" {
  with_server(() => {
    expect send("before", "RECIPIENT acme") == "OK"
    power_loss()
    start([])
    expect send("after", "recipient ACME") == "ERR exists acme is already a recipient"
  })
}

test "a malformed request is told what's wrong" {
  with_server(() => {
    expect send("ann", "RECIPIENT") == "ERR syntax usage: RECIPIENT name"
    expect send("ann", "RECIPIENT café") == "ERR syntax caf%C3%A9 isn't a recipient's name"
    expect send("ann", "DRAW") == "ERR unknown that isn't a command"
    expect send("ann", "") == "ERR unknown that isn't a command"
    expect send("ann", "x".repeat(40_000)) == "BYE the line is too long"
  })
}

test "a shutdown doesn't wait for an idle client" {
  with_server(() => {
    expect send("ann", "RECIPIENT acme") == "OK"
    since = checkpoint()
    send_sigterm()
    expect since.exit_codes() == [0]
    elapsed_ms = checkpoint().at - since.at
    expect elapsed_ms < 1000
  })
}
