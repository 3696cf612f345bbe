// What the scenes share. A scene runs the real main on a simulated network, disk and clock.
import tasks
import server/scenarios { write_bytes }
import ../main

// ## Talking to the server

// Sends a request on the named connection, which stays open. Returns the reply, which is empty if
// there wasn't one.
pub fn send(connection: Str, request: Str) -> Text {
  write_bytes(connection, "{request}\n", 10s).bytes().utf8_lossy().trim_end()
}

pub fn open(connection: Str, drafter: Str = "ann") {
  expect send(connection, "OPEN token-for-tests-{drafter}") == "OK {drafter}"
}

// Sends each line that begins with "> ", and expects the lines below it as the reply. A request
// with none below it has to get a plain OK.
pub fn converse(transcript: Str, connection: Str = "ann") {
  for exchange in transcript.trim_prefix("> ").split_text("\n> ") {
    (request, reply) = exchange.cut('\n')
    expect (request, send(connection, request)) == (request, reply else "OK")
  }
}

// Makes one edit, and commits it to the recipients as the issue with that number.
pub fn issue(number: Int, request: Str, recipients: Str, connection: Str = "ann") {
  converse("> {request}\n> SELECT {recipients}\n> COMMIT\nOK {number}", connection)
}

pub fn check_draft(connection: Str = "ann") {
  expect send(connection, "CHECK").starts_with("LIST ")
}

// Opens a cursor, and returns all of its lines.
pub fn fetch_all(request: Str, connection: Str = "ann") -> List<Text> {
  cursor = Text(send(connection, request).trim_prefix("OK "))
  lines = send(connection, "FETCH {cursor} 10000").lines().map(line => Text(line))
  expect lines[0] == "LIST {lines.size - 1} end"
  lines[1..]
}

pub fn drafters_of_issues(connection: Str = "ann") -> List<Text> {
  send(connection, "ISSUES").lines()[1..].map(line => Text(line.cut_last(' ').1 else ""))
}

// Sends ann's request and bob's at once, and returns their replies in that order.
pub fn race(from_ann: Str, from_bob: Str) -> List<Text> {
  requests = [("ann", from_ann), ("bob", from_bob)]
  order = each([0, 1], [1, 0])
  replies = simulate(only: [], () => tasks.map(order, i => send(requests[i].0, requests[i].1)))
  order.map(i => replies[i])
}

// ## Replies that many tests expect

pub const held = "ERR held an earlier request failed, so send RESUME or DISCARD"

pub const wall_changed = "ERR changed CHECK didn't show that bolt gets WALL B"

// ## Registers to start from

// Starts the server, with a session open on the connection "ann".
pub fn with_server(scenario: fn()) {
  drafters = "DRAFTERS=ann:token-for-tests-ann,bob:token-for-tests-bob"
  scenarios.run(main.main, settings: ["--listen", "127.0.0.1:8090", drafters], () => {
    open("ann")
    scenario()
  })
}

pub fn with_recipients(scenario: fn()) {
  with_server(() => {
    converse("> RECIPIENT acme\n> RECIPIENT bolt\n> RECIPIENT crux")
    scenario()
  })
}

// After this, acme holds PLAN A and WALL A, bolt holds WALL A, and crux holds ROOF A.
pub fn with_three_holders(scenario: fn()) {
  with_recipients(() => {
    converse("> STAGE WALL A 4 5")
    issue(1, "STAGE PLAN A 5/WALL", "acme")
    issue(2, "INCLUDE WALL", "bolt")
    issue(3, "STAGE ROOF A 1", "crux")
    scenario()
  })
}
