// How long a drafter or a stranger can keep the server waiting.
import server/scenarios { checkpoint, send_sigterm, wait, write_bytes }
import ./helpers { converse, open, send, with_server }

with scenarios

const idle_goodbye = "BYE the connection was idle for too long\n"

// Sends the text without waiting for a reply, or reading any.
fn send_only(connection: Str, text: Str) {
  reply = write_bytes(connection, text, 0s)
  expect reply.bytes().is_empty() and not reply.is_closed()
}

// Stages that many more sheets, and selects 30 recipients, so that CHECK has 30 lines for each.
fn stage_for_thirty(sheet_count: Size) {
  names = List.filled_by(30, i => "r{i}")
  script = names.map(name => "RECIPIENT {name}")
    + List.filled_by(sheet_count, i => "STAGE {i.zero_pad(25)} A")
    + ["SELECT {names.join(" ")}"]
  expect send("ann", script.join("\n")).lines().count(reply => reply == "OK") == script.size
}

test "a pause partway through a line doesn't lose the draft" {
  with_server(() => {
    send_only("ann", "STAGE PLAN A")
    wait(5m)
    expect send("ann", " 1") == "OK"
  })
}

test "a long reply that's left unread doesn't lose the draft, or hold up another drafter" {
  with_server(() => {
    stage_for_thirty(1_200)
    send_only("ann", "CHECK\n")
    wait(2m)
    open("bob", "bob")
    converse("> RECIPIENT late", "bob")
    wait(3m)

    lines = write_bytes("ann", "", 10s).bytes().utf8_lossy().lines().map(line => Text(line))
    expect lines.size == 36_001 and lines[0] == "LIST 36000"
    converse("> COMMIT\nOK 1")
  })
}

// Each place where a session can be waiting for its drafter.
table Pause           | before: Str  | after: Str | reply: Str {
  between_requests    | ""           | "RESUME\n" | "OK\n"
  in_a_line           | "RES"        | "UME\n"    | "OK\n"
  in_a_line_ending    | "RESUME\r"   | "\n"       | "OK\n"
  in_a_reply          | "CHECK\n"    | ""         | ""
  in_a_reply_and_line | "CHECK\nRES" | "UME\n"    | "OK\n"
}

test "only 8 hours of silence ends a session, wherever it comes" {
  with_server(() => {
    stage_for_thirty(100)
    (draft, check) = (send("ann", "DRAFT"), send("ann", "CHECK"))
    pause = each(Pause.all)
    expected = if pause.before.starts_with("CHECK") {
      "{check}\n{pause.reply}"
    } else {
      pause.reply
    }

    for time in [40s, 75s, 8h - 1m, 8h - 1m] {
      send_only("ann", pause.before)
      wait(time, jumps: 10)
      expect write_bytes("ann", pause.after, 10s).bytes() == expected.bytes
      expect send("ann", "DRAFT") == draft
    }

    send_only("ann", pause.before)
    wait(8h + 1m, jumps: 10)
    expect write_bytes("ann", "", 10s).is_closed()
  })
}

test "a line can take any time, so long as no gap in it lasts 8 hours" {
  with_server(() => {
    for piece in ["RE", "SU", "ME"] {
      send_only("ann", piece)
      wait(8h - 1m, jumps: 10)
    }

    expect send("ann", "") == "OK"
  })
}

// Expects the connection to be closed as idle within a second of that much more time.
fn expect_idle_after(connection: Str, time: Duration) {
  wait(time - 1s, jumps: 10)
  early = write_bytes(connection, "", 100ms)
  expect early.bytes().is_empty() and not early.is_closed()

  wait(1.5s)
  late = write_bytes(connection, "", 100ms)
  expect late.bytes() == idle_goodbye and late.is_closed()
}

test "a stranger has 60 seconds to begin its line" {
  with_server(() => {
    send_only("stranger", "")
    expect_idle_after("stranger", 60s)
  })
}

test "a stranger has 30 seconds to finish its line, however it's spread out" {
  with_server(() => {
    send_only("stranger", "")
    wait(each(1s, 55s))
    send_only("stranger", "OPEN")
    wait(20s)
    send_only("stranger", each("", " token"))
    expect_idle_after("stranger", 10s)
  })
}

test "a drafter can take all of that time to sign in" {
  with_server(() => {
    send_only("slow", "")
    wait(59s)
    send_only("slow", "OPEN")
    wait(29s)
    expect send("slow", " token-for-tests-bob") == "OK bob"
    wait(5m)
    converse("> RESUME", "slow")
  })
}

test "a shutdown waits under 4 seconds for someone who has paused" {
  with_server(() => {
    stage_for_thirty(100)
    (connection, text) =
      each(("ann", "STAGE PLAN"), ("ann", "CHECK\n"), ("stranger", "OPEN"), ("stranger", ""))
    send_only(connection, text)
    wait(10s)
    since = checkpoint()
    send_sigterm()
    expect since.exit_codes() == [0]
    expect checkpoint().at - since.at < 4000
  })
}
