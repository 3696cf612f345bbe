// Signing in, lines and shutdown, on the real main. src/scenes has a file for each other subject.
import server/scenarios { checkpoint, power_loss, send_sigterm, start, wait, write_bytes }
import ./scenes/helpers { converse, open, send, with_server }

with scenarios

test "nothing is run without a drafter's token" {
  with_server(() => {
    first_line = each("RECIPIENT acme", "OPEN", "OPEN guess", "OPEN token-for-tests-ann now")
    reply = write_bytes("stranger", "{first_line}\nRECIPIENT acme\n", 1s)
    expect reply.bytes().starts_with("ERR denied ") and reply.bytes().count(c => c == '\n') == 1
    expect reply.is_closed()
    expect send("ann", "RECIPIENT acme") == "OK"
  })
}

test "a session outlasts a lunch break, and ends with QUIT" {
  with_server(() => {
    wait(1h, jumps: 10)
    reply = write_bytes("ann", "QUIT\n", 1s)
    expect reply.bytes() == "BYE\n" and reply.is_closed()
  })
}

test "a session ends after 8 hours of silence, and not before" {
  with_server(() => {
    wait(8h - 1m, jumps: 10)
    converse("> RESUME")
    wait(8h + 1m, jumps: 10)
    reply = write_bytes("ann", "", 1s)
    expect reply.bytes() == "BYE the connection was idle for too long\n" and reply.is_closed()
  })
}

test "a line can have 400,000 bytes before its ending, but only after OPEN" {
  with_server(() => {
    ending = each("", "\r")
    expect send("ann", "RESUME".pad_end(400_000) + ending) == "OK"
    expect send("ann", "RESUME".pad_end(400_001) + ending) == "BYE the line is too long"
    expect send("stranger", "OPEN token-for-tests-ann".pad_end(1_025)) == "BYE the line is too long"
  })
}

fn longest_names(count: Size) -> Text { List.filled_by(count, i => i.zero_pad(32)).join(" ") }

test "a line has room for all that the register's limits let any request name" {
  with_server(() => {
    items = List.filled_by(250, i => "{i.zero_pad(16)} {i.zero_pad(16)}/{i.zero_pad(32)}")
    converse("> STAGE {longest_names(1)} {0.zero_pad(16)} {items.join(" ")}")

    request = each(
      "RETURN {longest_names(1)} {longest_names(register.max_sheets)}",
      "SELECT {longest_names(register.max_recipients)}",
      "UPDATE {longest_names(register.max_recipients)}",
      "DESELECT {longest_names(register.max_recipients)}",
    )
    expect send("ann", request).starts_with("ERR missing {longest_names(1)} isn't ")
  })
}

test "a recipient is added once, however it's spelled, and survives a power failure" {
  with_server(() => {
    expect send("ann", "RECIPIENT acme") == "OK"
    power_loss()
    start([])
    open("after", "bob")
    expect send("after", "recipient ACME") == "ERR exists acme is already a recipient"
  })
}

test "a malformed request is told what's wrong" {
  with_server(() => {
    expect send("ann", "RECIPIENT") == "ERR syntax usage: RECIPIENT name"
    expect send("ann", "RECIPIENT café") == "ERR syntax 'caf%C3%A9' isn't a recipient's name"
    expect send("ann", "DRAW") == "ERR unknown that isn't a command"
    expect send("ann", "") == "ERR unknown that isn't a command"
    expect send("ann", "x".repeat(500_000)) == "BYE the line is too long"
  })
}

test "a shutdown doesn't wait for an idle client" {
  with_server(() => {
    expect send("ann", "RECIPIENT acme") == "OK"
    since = checkpoint()
    send_sigterm()
    expect since.exit_codes() == [0]
    elapsed_ms = checkpoint().at - since.at
    expect elapsed_ms < 1000
  })
}
