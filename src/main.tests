// These tests run the real main on a simulated network, disk and clock.
import time
import server/scenarios {
  checkpoint, close, DiskFault, kill, power_loss, send_sigterm, set_disk_fault, start, wait,
  write_bytes, write_bytes_until,
}
import ./scenes/helpers {
  check_draft, converse, drafters_of_issues, fetch_all, held, issue, open, race, send, wall_changed,
  with_recipients, with_server, with_three_holders,
}

with scenarios

test "nothing is run without a drafter's token" {
  with_server(() => {
    first_line = each("RECIPIENT acme", "OPEN", "OPEN guess", "OPEN token-for-tests-ann now")
    reply = write_bytes("stranger", "{first_line}\nRECIPIENT acme\n", 1s)
    expect reply.bytes().starts_with("ERR denied ") and reply.bytes().count(c => c == '\n') == 1
    expect reply.is_closed()
    expect send("ann", "RECIPIENT acme") == "OK"
  })
}

test "a session outlasts a lunch break, and ends with QUIT" {
  with_server(() => {
    wait(1h, jumps: 10)
    reply = write_bytes("ann", "QUIT\n", 1s)
    expect reply.bytes() == "BYE\n" and reply.is_closed()
  })
}

test "a session ends after 8 hours of silence, and not before" {
  with_server(() => {
    wait(8h - 1m, jumps: 10)
    converse("> RESUME")
    wait(8h + 1m, jumps: 10)
    reply = write_bytes("ann", "", 1s)
    expect reply.bytes() == "BYE the connection was idle for too long\n" and reply.is_closed()
  })
}

test "a line can have 400,000 bytes before its ending, but only after OPEN" {
  with_server(() => {
    ending = each("", "\r")
    expect send("ann", "RESUME".pad_end(400_000) + ending) == "OK"
    expect send("ann", "RESUME".pad_end(400_001) + ending) == "BYE the line is too long"
    expect send("stranger", "OPEN token-for-tests-ann".pad_end(1_025)) == "BYE the line is too long"
  })
}

fn longest_names(count: Size) -> Text { List.filled_by(count, i => i.zero_pad(32)).join(" ") }

test "a line has room for all that the register's limits let any request name" {
  with_server(() => {
    items = List.filled_by(250, i => "{i.zero_pad(16)} {i.zero_pad(16)}/{i.zero_pad(32)}")
    converse("> STAGE {longest_names(1)} {0.zero_pad(16)} {items.join(" ")}")

    request = each(
      "RETURN {longest_names(1)} {longest_names(register.max_sheets)}",
      "SELECT {longest_names(register.max_recipients)}",
      "UPDATE {longest_names(register.max_recipients)}",
      "DESELECT {longest_names(register.max_recipients)}",
    )
    expect send("ann", request).starts_with("ERR missing {longest_names(1)} isn't ")
  })
}

test "a recipient is added once, however it's spelled, and survives a power failure" {
  with_server(() => {
    expect send("ann", "RECIPIENT acme") == "OK"
    power_loss()
    start([])
    open("after", "bob")
    expect send("after", "recipient ACME") == "ERR exists acme is already a recipient"
  })
}

test "a malformed request is told what's wrong" {
  with_server(() => {
    expect send("ann", "RECIPIENT") == "ERR syntax usage: RECIPIENT name"
    expect send("ann", "RECIPIENT café") == "ERR syntax 'caf%C3%A9' isn't a recipient's name"
    expect send("ann", "DRAW") == "ERR unknown that isn't a command"
    expect send("ann", "") == "ERR unknown that isn't a command"
    expect send("ann", "x".repeat(500_000)) == "BYE the line is too long"
  })
}

test "a shutdown doesn't wait for an idle client" {
  with_server(() => {
    expect send("ann", "RECIPIENT acme") == "OK"
    since = checkpoint()
    send_sigterm()
    expect since.exit_codes() == [0]
    elapsed_ms = checkpoint().at - since.at
    expect elapsed_ms < 1000
  })
}

// ## Pauses

const idle_goodbye = "BYE the connection was idle for too long\n"

// Sends the text without waiting for a reply, or reading any.
fn send_only(connection: Str, text: Str) {
  reply = write_bytes(connection, text, 0s)
  expect reply.bytes().is_empty() and not reply.is_closed()
}

// Stages that many more sheets, and selects 30 recipients, so that CHECK has 30 lines for each.
fn stage_for_thirty(sheet_count: Size) {
  names = List.filled_by(30, i => "r{i}")
  script = names.map(name => "RECIPIENT {name}")
    + List.filled_by(sheet_count, i => "STAGE {i.zero_pad(25)} A")
    + ["SELECT {names.join(" ")}"]
  expect send("ann", script.join("\n")).lines().count(reply => reply == "OK") == script.size
}

test "a pause partway through a line doesn't lose the draft" {
  with_server(() => {
    send_only("ann", "STAGE PLAN A")
    wait(5m)
    expect send("ann", " 1") == "OK"
  })
}

test "a long reply that's left unread doesn't lose the draft, or hold up another drafter" {
  with_server(() => {
    stage_for_thirty(1_200)
    send_only("ann", "CHECK\n")
    wait(2m)
    open("bob", "bob")
    converse("> RECIPIENT late", "bob")
    wait(3m)

    lines = write_bytes("ann", "", 10s).bytes().utf8_lossy().lines().map(line => Text(line))
    expect lines.size == 36_001 and lines[0] == "LIST 36000"
    converse("> COMMIT\nOK 1")
  })
}

// Each place where a session can be waiting for its drafter.
table Pause           | before: Str  | after: Str | reply: Str {
  between_requests    | ""           | "RESUME\n" | "OK\n"
  in_a_line           | "RES"        | "UME\n"    | "OK\n"
  in_a_line_ending    | "RESUME\r"   | "\n"       | "OK\n"
  in_a_reply          | "CHECK\n"    | ""         | ""
  in_a_reply_and_line | "CHECK\nRES" | "UME\n"    | "OK\n"
}

test "only 8 hours of silence ends a session, wherever it comes" {
  with_server(() => {
    stage_for_thirty(100)
    (draft, check) = (send("ann", "DRAFT"), send("ann", "CHECK"))
    pause = each(Pause.all)
    expected = if pause.before.starts_with("CHECK") {
      "{check}\n{pause.reply}"
    } else {
      pause.reply
    }

    for time in [40s, 75s, 8h - 1m, 8h - 1m] {
      send_only("ann", pause.before)
      wait(time, jumps: 10)
      expect write_bytes("ann", pause.after, 10s).bytes() == expected.bytes
      expect send("ann", "DRAFT") == draft
    }

    send_only("ann", pause.before)
    wait(8h + 1m, jumps: 10)
    expect write_bytes("ann", "", 10s).is_closed()
  })
}

test "a line can take any time, so long as no gap in it lasts 8 hours" {
  with_server(() => {
    for piece in ["RE", "SU", "ME"] {
      send_only("ann", piece)
      wait(8h - 1m, jumps: 10)
    }

    expect send("ann", "") == "OK"
  })
}

// Expects the connection to be closed as idle within a second of that much more time.
fn expect_idle_after(connection: Str, time: Duration) {
  wait(time - 1s, jumps: 10)
  early = write_bytes(connection, "", 100ms)
  expect early.bytes().is_empty() and not early.is_closed()

  wait(1.5s)
  late = write_bytes(connection, "", 100ms)
  expect late.bytes() == idle_goodbye and late.is_closed()
}

test "a stranger has 60 seconds to begin its line" {
  with_server(() => {
    send_only("stranger", "")
    expect_idle_after("stranger", 60s)
  })
}

test "a stranger has 30 seconds to finish its line, however it's spread out" {
  with_server(() => {
    send_only("stranger", "")
    wait(each(1s, 55s))
    send_only("stranger", "OPEN")
    wait(20s)
    send_only("stranger", each("", " token"))
    expect_idle_after("stranger", 10s)
  })
}

test "a drafter can take all of that time to sign in" {
  with_server(() => {
    send_only("slow", "")
    wait(59s)
    send_only("slow", "OPEN")
    wait(29s)
    expect send("slow", " token-for-tests-bob") == "OK bob"
    wait(5m)
    converse("> RESUME", "slow")
  })
}

test "a shutdown waits under 4 seconds for someone who has paused" {
  with_server(() => {
    stage_for_thirty(100)
    (connection, text) =
      each(("ann", "STAGE PLAN"), ("ann", "CHECK\n"), ("stranger", "OPEN"), ("stranger", ""))
    send_only(connection, text)
    wait(10s)
    since = checkpoint()
    send_sigterm()
    expect since.exit_codes() == [0]
    expect checkpoint().at - since.at < 4000
  })
}

// ## Drafts

test "a draft is edited, and belongs to its session" {
  with_server(() => {
    converse("""
      > RECIPIENT acme
      > RECIPIENT bolt
      > STAGE wall a 5
      > STAGE PLAN A 1 5/WALL
      > STAGE PLAN B 1 5/WALL
      > STAGE ROOF A
      > UNSTAGE roof
      > SELECT Bolt acme acme
      > DESELECT bolt
      > SELECT bolt nobody
      ERR missing nobody isn't a recipient
      > DESELECT acme bolt
      ERR missing bolt isn't selected
      > UNSTAGE ROOF
      ERR missing ROOF isn't in the draft
      > INCLUDE ROOF
      ERR missing ROOF has never been issued
      > DRAFT
      LIST 3
      staged PLAN B
      staged WALL A
      selected acme
      """)
    open("other")
    expect send("other", "DRAFT") == "LIST 0"
    converse("> DISCARD\n> DRAFT\nLIST 0")
  })
}

test "a sheet has 250 details and 250 references at most, and a hold comes before that limit" {
  with_server(() => {
    most = List.filled_by(250, i => "{i} {i}/WALL").join(" ")
    too_many = "STAGE PLAN A {most} {each("X", "X/WALL")}"
    converse("""
      > STAGE PLAN A {most}
      > {too_many}
      ERR limit a sheet can have 250 details and 250 references
      > COMMIT
      {held}
      > {too_many}
      {held}
      """)
  })
}

// ## Checks

test "a check reports what leads nowhere, and what each recipient would get" {
  with_server(() => converse("""
    > RECIPIENT acme
    > RECIPIENT bolt
    > CHECK
    LIST 0
    > SELECT acme
    > STAGE PLAN A 5/WALL 6/WALL 1/ROOF
    > STAGE WALL A 5
    > CHECK
    LIST 4
    broken acme PLAN 6/WALL no-such-detail
    broken acme PLAN 1/ROOF no-such-sheet
    deliver acme PLAN A chosen
    deliver acme WALL A chosen
    """))
}

test "a check says when there are more broken references than it lists" {
  with_server(() => {
    converse("> RECIPIENT acme\n> SELECT acme")
    references = List.filled_by(250, i => "{i}/GONE").join(" ")
    for sheet in 0..4 { converse("> STAGE {sheet} A {references}") }
    expect send("ann", "CHECK").starts_with("LIST 1004\n")

    converse("> STAGE 4 A 1/GONE")
    reply = send("ann", "CHECK")
    expect reply.starts_with("LIST 1006\n") and reply.contains("\nmore-broken acme\n")
  })
}

// ## Issues

test "each recipient is sent what its own set needs" {
  with_three_holders(() => {
    issue(4, "INCLUDE PLAN", "bolt")
    converse("""
      > STAGE WALL B 5 6
      > SELECT acme
      > COMMIT
      OK 5
      > STAGE PLAN B 1 6/WALL
      > SELECT acme bolt crux
      > CHECK
      LIST 8
      deliver acme PLAN B chosen
      withdraw acme PLAN A replaced B
      deliver bolt PLAN B chosen
      deliver bolt WALL B needed-by PLAN
      withdraw bolt PLAN A replaced B
      withdraw bolt WALL A replaced B
      deliver crux PLAN B chosen
      deliver crux WALL B needed-by PLAN
      > COMMIT
      OK 6
      > DRAFT
      LIST 0
      """)
  })
}

test "a detail can't be dropped until the sheets that refer to it are revised" {
  with_three_holders(() => {
    issue(4, "INCLUDE PLAN", "bolt")
    converse("""
      > STAGE WALL B 6
      > SELECT acme
      > COMMIT
      ERR broken 5/WALL on PLAN leads nowhere for acme
      > RESUME
      > STAGE PLAN B 1 6/WALL
      > COMMIT
      OK 5
      > INCLUDE WALL
      > SELECT bolt
      > CHECK
      LIST 4
      deliver bolt PLAN B follows WALL
      deliver bolt WALL B chosen
      withdraw bolt PLAN A replaced B
      withdraw bolt WALL A replaced B
      > COMMIT
      OK 6
      """)
  })
}

test "an issue has to send somebody something" {
  with_three_holders(() => converse("""
    > STAGE WALL B 5
    > COMMIT
    ERR empty nobody would be sent anything
    > DISCARD
    > INCLUDE WALL
    > SELECT acme
    > COMMIT
    ERR empty nobody would be sent anything
    """))
}

test "a sheet is either staged or included, and an included one goes at its newest revision" {
  with_three_holders(() => {
    converse("""
      > INCLUDE WALL
      > INCLUDE ROOF
      > STAGE ROOF B
      > INCLUDE ROOF
      ERR exists ROOF is already staged
      > DRAFT
      LIST 2
      staged ROOF B
      included WALL
      > UNSTAGE ROOF
      > SELECT crux
      """)
    open("other", "bob")
    converse("> STAGE WALL B 5\n> SELECT acme\n> COMMIT\nOK 4", "other")
    converse("> CHECK\nLIST 1\ndeliver crux WALL B chosen")
  })
}

test "a label is never reused, even once it's superseded or in another case" {
  with_three_holders(() => converse("""
    > STAGE WALL B 5
    > SELECT acme bolt
    > COMMIT
    OK 4
    > STAGE wall a 5
    ERR used WALL A was in issue 1
    > STAGE WALL B 5
    ERR used WALL B was in issue 4
    """))
}

// Ann and bob each stage a revision, and commit it to acme at once. The replies are sorted.
fn commit_together(from_ann: Str, from_bob: Str) -> List<Text> {
  open("bob", "bob")
  converse("> STAGE {from_ann}\n> SELECT acme")
  converse("> STAGE {from_bob}\n> SELECT acme", "bob")
  race("COMMIT", "COMMIT").sorted()
}

test "of two drafters who issue the same label at once, one succeeds" {
  with_three_holders(() => {
    expect commit_together("WALL B 5 6", "WALL B 5 7") == ["ERR used WALL B was in issue 4", "OK 4"]
  })
}

test "a drafter can't supersede a revision that came out after they staged theirs" {
  with_three_holders(() => {
    replies = commit_together("WALL B 5", "WALL C 5")
    expect replies[0].starts_with("ERR outdated WALL ") and replies[1] == "OK 4"
  })
}

test "a draft that's out of date is refused until its sheet is staged again or unstaged" {
  with_three_holders(() => {
    converse("> STAGE WALL C 5\n> STAGE DOOR A\n> SELECT acme")
    open("other", "bob")
    converse("> STAGE WALL B 5\n> SELECT acme\n> COMMIT\nOK 4", "other")
    converse("""
      > CHECK
      ERR outdated WALL B was issued after you staged C
      > {each("STAGE WALL C 5", "UNSTAGE WALL")}
      > COMMIT
      OK 5
      """)
  })
}

test "two issues that are each sound can't break a reference between them" {
  with_three_holders(() => {
    converse("> STAGE WALL B 5 6\n> SELECT acme\n> COMMIT\nOK 4")
    expect commit_together("WALL C 5", "DOOR A 6/WALL")
      == ["ERR broken 6/WALL on DOOR leads nowhere for acme", "OK 5"]
  })
}

// ## Withdrawn details

// After this, WALL B has dropped detail 5, and bolt still holds WALL A.
fn with_withdrawn_detail(scenario: fn()) {
  with_recipients(() => {
    issue(1, "STAGE WALL A 4 5", "acme bolt")
    issue(2, "STAGE WALL B 4", "acme")
    scenario()
  })
}

test "a new sheet can't rely on a detail that's only on a superseded revision" {
  with_withdrawn_detail(() => {
    converse("""
      > STAGE PLAN A 5/WALL
      > SELECT bolt
      > CHECK
      LIST 2
      broken bolt PLAN 5/WALL withdrawn-detail
      deliver bolt PLAN A chosen
      > COMMIT
      ERR broken 5/WALL on PLAN leads nowhere for bolt
      > RESUME
      > SELECT acme
      > CHECK
      LIST 4
      broken acme PLAN 5/WALL no-such-detail
      broken bolt PLAN 5/WALL withdrawn-detail
      deliver acme PLAN A chosen
      deliver bolt PLAN A chosen
      """)
    expect send("ann", "ISSUES").starts_with("LIST 2\n")
  })
}

test "a detail that's on both the held and the current revision brings no replacement" {
  with_withdrawn_detail(() => converse("""
    > STAGE PLAN A 4/WALL
    > SELECT bolt
    > CHECK
    LIST 1
    deliver bolt PLAN A chosen
    > COMMIT
    OK 3
    > HOLDINGS bolt
    LIST 2
    PLAN A current
    WALL A outstanding B
    """))
}

test "a staged revision can bring a withdrawn detail back" {
  with_withdrawn_detail(() => converse("""
    > STAGE PLAN A 5/WALL
    > STAGE WALL C 4 5
    > SELECT bolt
    > COMMIT
    OK 3
    > DELIVERIES 3
    OK 1
    > FETCH 1 10
    LIST 2 end
    bolt PLAN A chosen
    bolt WALL C chosen
    """))
}

test "a withdrawn detail stops a sheet that the server adds, but not one that's already held" {
  with_recipients(() => {
    converse("> STAGE WALL A 5")
    issue(1, "STAGE PLAN A 1 5/WALL", "acme")
    issue(2, "INCLUDE WALL", "bolt")
    issue(3, "STAGE WALL B 6", "crux")
    converse("""
      > STAGE KEY A 1/PLAN
      > SELECT acme bolt
      > CHECK
      LIST 4
      broken bolt PLAN 5/WALL withdrawn-detail
      deliver acme KEY A chosen
      deliver bolt KEY A chosen
      deliver bolt PLAN A needed-by KEY
      > DESELECT bolt
      > INCLUDE PLAN
      > COMMIT
      OK 4
      > DELIVERIES 4
      OK 1
      > FETCH 1 10
      LIST 1 end
      acme KEY A chosen
      """)
  })
}

test "withdrawn details are ordered and limited along with the other broken references" {
  with_withdrawn_detail(() => {
    converse("""
      > STAGE ROOF A 5/WALL
      > STAGE PLAN A 9/WALL 5/WALL 1/GONE
      > SELECT bolt
      > CHECK
      LIST 6
      broken bolt PLAN 9/WALL no-such-detail
      broken bolt PLAN 5/WALL withdrawn-detail
      broken bolt PLAN 1/GONE no-such-sheet
      broken bolt ROOF 5/WALL withdrawn-detail
      deliver bolt PLAN A chosen
      deliver bolt ROOF A chosen
      """)
    references = List.filled_by(249, i => "{i}/GONE").join(" ")
    for sheet in 0..4 { converse("> STAGE {sheet} A {references}") }
    expect send("ann", "CHECK").starts_with("LIST 1006\n")

    converse("> STAGE SITE A 5/WALL")
    reply = send("ann", "CHECK")
    expect reply.starts_with("LIST 1008\n")
    expect reply.contains("\nbroken bolt ROOF 5/WALL withdrawn-detail\nmore-broken bolt\n")
  })
}

// ## Issues that have changed since their CHECK

// After this, acme holds WALL A, and bob has a session on the connection "bob".
fn with_second_drafter(scenario: fn()) {
  with_recipients(() => {
    issue(1, "STAGE WALL A 5", "acme")
    open("bob", "bob")
    scenario()
  })
}

// Ann has checked that bolt gets WALL A, and bob has since issued WALL B.
fn with_stale_check(scenario: fn()) {
  with_second_drafter(() => {
    converse("> INCLUDE WALL\n> SELECT bolt\n> CHECK\nLIST 1\ndeliver bolt WALL A chosen")
    issue(2, "STAGE WALL B 5", "acme", "bob")
    scenario()
  })
}

test "a revision that CHECK didn't show isn't sent until the draft is checked again" {
  with_stale_check(() => converse("""
    > COMMIT
    {wall_changed}
    > COMMIT
    {held}
    > RESUME
    > COMMIT
    {wall_changed}
    > CHECK
    LIST 1
    deliver bolt WALL B chosen
    > RESUME
    > COMMIT
    OK 3
    """))
}

test "a sheet that the server adds is compared with the CHECK too" {
  with_second_drafter(() => {
    converse("> STAGE PLAN A 5/WALL\n> SELECT bolt")
    check_draft()
    issue(2, "STAGE WALL B 5", "acme", "bob")
    converse("""
      > COMMIT
      {wall_changed}
      > RESUME
      > SELECT crux
      > COMMIT
      OK 3
      > DELIVERIES 3
      OK 1
      > FETCH 1 10
      LIST 4 end
      bolt PLAN A chosen
      bolt WALL B needed-by PLAN
      crux PLAN A chosen
      crux WALL B needed-by PLAN
      """)
  })
}

test "any other refusal comes before changed" {
  with_second_drafter(() => {
    converse("> STAGE PLAN A 5/WALL\n> SELECT bolt")
    check_draft()
    (revision, code) = each(("WALL B 6", "broken"), ("PLAN A", "used"), ("PLAN B", "outdated"))
    converse("> STAGE WALL B 5", "bob")
    issue(2, "STAGE {revision}", "acme", "bob")
    expect send("ann", "COMMIT").starts_with("ERR {code} ")
  })
}

test "a withdrawal that CHECK didn't show doesn't stop the issue" {
  with_second_drafter(() => {
    converse("> STAGE WALL B 5\n> SELECT acme")
    check_draft()
    issue(2, "INCLUDE WALL", "crux", "bob")
    converse("""
      > COMMIT
      OK 3
      > WITHDRAWALS 3
      OK 1
      > FETCH 1 10
      LIST 2 end
      acme WALL A replaced B
      crux WALL A outstanding B
      """)
  })
}

test "an issue may deliver less than its CHECK showed" {
  with_second_drafter(() => {
    converse("> INCLUDE WALL\n> SELECT bolt crux")
    check_draft()
    issue(2, "INCLUDE WALL", "crux", "bob")
    converse("> COMMIT\nOK 3\n> DELIVERIES 3\nOK 1\n> FETCH 1 10\nLIST 1 end\nbolt WALL A chosen")
  })
}

test "a CHECK whose list was empty, or had broken references, is compared too" {
  with_second_drafter(() => {
    issue(2, "INCLUDE WALL", "bolt")
    (request, head) = each(("INCLUDE WALL", "LIST 0"), ("STAGE PLAN A 6/WALL", "LIST 2\nbroken"))
    converse("> {request}\n> SELECT bolt")
    expect send("ann", "CHECK").starts_with(head)
    issue(3, "STAGE WALL B 6", "acme", "bob")
    expect send("ann", "COMMIT") == wall_changed
  })
}

test "each accepted edit makes the session forget its CHECK" {
  with_second_drafter(() => {
    converse("> INCLUDE WALL\n> STAGE ROOF A\n> SELECT bolt crux")
    check_draft()
    issue(2, "STAGE WALL B 5", "acme", "bob")
    request = each(
      "STAGE ROOF A",
      "INCLUDE WALL",
      "UNSTAGE ROOF",
      "SELECT bolt",
      "UPDATE crux",
      "DESELECT crux",
      "CIRCULATE ON",
      "CIRCULATE OFF",
    )
    converse("> {request}\n> COMMIT\nOK 3")
  })
}

test "no other request makes the session forget its CHECK, and nor does another session's" {
  with_stale_check(() => {
    refused = [
      "STAGE WALL A", "INCLUDE X", "UNSTAGE X", "SELECT x", "UPDATE x", "DESELECT x",
      "CIRCULATE YES", "DISCARD 1",
    ]
    for request in refused { expect send("ann", request).starts_with("ERR ") }
    for request in ["CHECK 1", "DRAW", "COMMIT"] { expect send("ann", request).starts_with("ERR ") }
    for request in ["RECIPIENT dale", "DRAFT", "SHEETS", "DELIVERIES 1", "FETCH 1 1", "RESUME"] {
      expect send("ann", request).words().first() is some("OK" | "LIST")
    }

    converse("> INCLUDE WALL\n> SELECT bolt", "bob")
    check_draft("bob")
    expect send("ann", "COMMIT") == wall_changed
  })
}

test "a COMMIT that couldn't be saved keeps its CHECK" {
  with_second_drafter(() => {
    converse("> INCLUDE WALL\n> SELECT bolt")
    check_draft()
    set_disk_fault(:full)
    converse("> COMMIT\nERR down nothing was saved\n> RESUME")

    set_disk_fault(:ok)
    issue(2, "STAGE WALL B 5", "acme", "bob")
    expect send("ann", "COMMIT") == wall_changed
  })
}

test "a checked issue that races a revision sends what was shown, or nothing" {
  with_second_drafter(() => {
    converse("> INCLUDE WALL\n> SELECT bolt")
    check_draft()
    converse("> STAGE WALL B 5\n> SELECT acme", "bob")

    replies = race("COMMIT", "COMMIT").sorted()
    holdings = send("ann", "HOLDINGS bolt")
    if replies == ["OK 2", "OK 3"] {
      expect holdings == "LIST 1\nWALL A outstanding B"
    } else {
      expect replies == [wall_changed, "OK 2"] and holdings == "LIST 0"
    }
  })
}

// ## Circulating

test "a circulated sheet goes to its holders, and to whoever is selected" {
  with_three_holders(() => {
    converse("""
      > STAGE WALL B 4 5
      > STAGE ROOF B 1 2/EAVE
      > STAGE EAVE A 2
      > CIRCULATE ON
      > CHECK
      LIST 7
      deliver acme WALL B update
      withdraw acme WALL A replaced B
      deliver bolt WALL B update
      withdraw bolt WALL A replaced B
      deliver crux EAVE A needed-by ROOF
      deliver crux ROOF B update
      withdraw crux ROOF A replaced B
      > SELECT bolt
      > COMMIT
      OK 4
      > DRAFT
      LIST 0
      """)
    expect fetch_all("DELIVERIES 4") == [
      "acme WALL B update",
      "bolt EAVE A chosen",
      "bolt ROOF B chosen",
      "bolt WALL B chosen",
      "crux EAVE A needed-by ROOF",
      "crux ROOF B update",
    ]
  })
}

test "a circulated issue has to suit every holder, and send each staged sheet to someone" {
  with_three_holders(() => {
    converse("> STAGE WALL B 4\n> CIRCULATE ON")
    expect send("ann", "CHECK").lines()[1] == "broken acme PLAN 5/WALL no-such-detail"
    converse("""
      > COMMIT
      ERR broken 5/WALL on PLAN leads nowhere for acme
      > RESUME
      > STAGE PLAN B 4/WALL
      > STAGE KEY A 1
      > COMMIT
      ERR empty nobody would be sent KEY A
      > RESUME
      > UNSTAGE KEY
      > COMMIT
      OK 4
      """)
    expect fetch_all("DELIVERIES 4")
      == ["acme PLAN B update", "acme WALL B update", "bolt WALL B update"]
  })
}

test "a staged sheet that goes to nobody is refused after broken, and before changed" {
  with_three_holders(() => {
    converse("> STAGE KEY A 1\n> INCLUDE WALL\n> CIRCULATE ON\n> CHECK\nLIST 0")
    converse("> COMMIT\nERR empty nobody would be sent KEY A\n> RESUME")
    open("bob", "bob")
    (revision, code) = each(("WALL B 4", "broken"), ("WALL B 4 5", "empty"))
    issue(4, "STAGE {revision}", "crux", "bob")
    expect send("ann", "COMMIT").starts_with("ERR {code} ")
  })
}

test "a sheet that the server adds isn't circulated" {
  with_three_holders(() => {
    converse("> STAGE WALL B 4")
    issue(4, "STAGE PLAN B 4/WALL 1/ROOF", "crux")
    converse("""
      > INCLUDE WALL
      > CIRCULATE ON
      > CHECK
      LIST 7
      deliver acme PLAN B follows WALL
      deliver acme ROOF A needed-by PLAN
      deliver acme WALL B update
      withdraw acme PLAN A replaced B
      withdraw acme WALL A replaced B
      deliver bolt WALL B update
      withdraw bolt WALL A replaced B
      > CIRCULATE OFF
      > CHECK
      LIST 0
      """)
  })
}

test "a holder that CHECK didn't show isn't sent a circulated sheet until it's checked again" {
  with_three_holders(() => {
    converse("> STAGE WALL B 4 5\n> CIRCULATE ON")
    check_draft()
    open("bob", "bob")
    issue(4, "INCLUDE WALL", "crux", "bob")
    converse("> COMMIT\nERR changed CHECK didn't show that crux gets WALL B")
    check_draft()
    converse("> RESUME\n> COMMIT\nOK 5\n> SUPERSEDED WALL\nLIST 0")
  })
}

test "a circulated issue that races a delivery leaves nobody with the old revision" {
  with_three_holders(() => {
    converse("> STAGE WALL B 4 5\n> CIRCULATE ON")
    open("bob", "bob")
    converse("> INCLUDE WALL\n> SELECT crux", "bob")

    expect race("COMMIT", "COMMIT").sorted() == ["OK 4", "OK 5"]
    converse("> SUPERSEDED WALL\nLIST 0\n> HOLDINGS crux\nLIST 2\nROOF A current\nWALL B current")
  })
}

// ## Updating

test "an updated recipient is sent its superseded sheets, and what they need" {
  with_three_holders(() => {
    converse("> STAGE WALL B 4")
    issue(4, "STAGE PLAN B 4/WALL 1/ROOF", "crux")
    converse("""
      > INCLUDE WALL
      > CIRCULATE ON
      > UPDATE bolt
      > DISCARD
      > UPDATE crux acme
      > DRAFT
      LIST 2
      updated acme
      updated crux
      > COMMIT
      OK 5
      > DRAFT
      LIST 0
      > SUPERSEDED WALL
      LIST 1
      bolt A
      > UPDATE acme
      > COMMIT
      ERR empty nobody would be sent anything
      """)
    deliveries = fetch_all("DELIVERIES 5")
    expect deliveries == ["acme PLAN B update", "acme ROOF A needed-by PLAN", "acme WALL B update"]

    power_loss()
    start([])
    open("after")
    expect fetch_all("DELIVERIES 5", "after") == deliveries
  })
}

test "a sheet that can't go is left out of a catch-up, unless it's in the draft" {
  with_three_holders(() => {
    issue(4, "STAGE PLAN B 4/WALL", "bolt")
    issue(5, "STAGE WALL B 5", "crux")
    converse("""
      > UPDATE acme bolt
      > CHECK
      LIST 4
      blocked acme PLAN A B
      blocked bolt WALL A B
      deliver acme WALL B update
      withdraw acme WALL A replaced B
      > INCLUDE WALL
      > CHECK
      LIST 6
      broken bolt PLAN 4/WALL no-such-detail
      blocked acme PLAN A B
      deliver acme WALL B update
      withdraw acme WALL A replaced B
      deliver bolt WALL B update
      withdraw bolt WALL A replaced B
      > UNSTAGE WALL
      > COMMIT
      OK 6
      > HOLDINGS acme
      LIST 2
      PLAN A outstanding B
      WALL B current
      """)
    expect fetch_all("WITHDRAWALS 6") == ["acme WALL A replaced B"]
  })
}

// After this, acme's PLAN A needs a detail that WALL B has dropped, and ROOF B needs WALL B.
fn with_blocked_sheets(scenario: fn()) {
  with_three_holders(() => {
    issue(4, "INCLUDE ROOF", "acme")
    converse("> STAGE WALL B 4 6\n> STAGE ROOF B 6/WALL 2/EAVE")
    issue(5, "STAGE EAVE A 2", "crux")
    scenario()
  })
}

test "nothing is sent for a blocked sheet's sake, and a staged revision can unblock it" {
  with_blocked_sheets(() => {
    converse("""
      > UPDATE acme
      > CHECK
      LIST 2
      blocked acme ROOF A B
      blocked acme WALL A B
      > COMMIT
      ERR empty nobody would be sent anything
      > RESUME
      > STAGE PLAN B 4/WALL
      > COMMIT
      OK 6
      """)
    expect fetch_all("DELIVERIES 6") == [
      "acme EAVE A needed-by ROOF",
      "acme PLAN B update",
      "acme ROOF B update",
      "acme WALL B update",
    ]
  })
}

test "a sheet that a broken one brings is listed as an update, and not as blocked" {
  with_blocked_sheets(() => converse("""
    > UPDATE acme
    > INCLUDE ROOF
    > CHECK
    LIST 6
    broken acme PLAN 5/WALL no-such-detail
    deliver acme EAVE A needed-by ROOF
    deliver acme ROOF B update
    deliver acme WALL B update
    withdraw acme ROOF A replaced B
    withdraw acme WALL A replaced B
    """))
}

test "a new sheet doesn't go to someone who's only updated" {
  with_three_holders(() => converse("""
    > STAGE WALL B 4 5
    > STAGE KEY A 1
    > UPDATE acme
    > COMMIT
    ERR empty nobody would be sent KEY A
    > RESUME
    > SELECT acme
    > CHECK
    LIST 4
    deliver acme KEY A chosen
    deliver acme WALL B chosen
    withdraw acme WALL A replaced B
    withdraw bolt WALL A outstanding B
    """))
}

test "UPDATE and CIRCULATE are edits of the draft" {
  with_three_holders(() => converse("""
    > UPDATE acme nobody
    ERR missing nobody isn't a recipient
    > DRAFT
    LIST 0
    > COMMIT
    {held}
    > UPDATE
    ERR syntax usage: UPDATE recipient...
    > CIRCULATE
    ERR syntax usage: CIRCULATE ON | OFF
    > CIRCULATE YES
    ERR syntax 'YES' isn't ON or OFF
    > DISCARD
    > circulate on
    > CIRCULATE ON
    > UPDATE ACME bolt
    > UPDATE bolt
    > SELECT acme
    > DESELECT bolt crux
    ERR missing crux isn't selected
    > DRAFT
    LIST 4
    selected acme
    updated acme
    updated bolt
    circulate on
    > DESELECT acme bolt
    > CIRCULATE OFF
    > DRAFT
    LIST 0
    """))
}

test "a catch-up sends only the revisions that its CHECK showed" {
  with_three_holders(() => {
    converse("> UPDATE bolt\n> CHECK\nLIST 0")
    open("bob", "bob")
    issue(4, "STAGE WALL B 4 5", "acme", "bob")
    expect send("ann", "COMMIT") == wall_changed
  })
}

test "over 100 recipients can be circulated to, or updated" {
  with_server(() => {
    names = List.filled_by(150, i => i.zero_pad(3))
    for name in names { converse("> RECIPIENT {name}") }
    issue(1, "STAGE WALL A 5", names[..100].join(" "))
    issue(2, "INCLUDE WALL", names[100..].join(" "))
    converse("> STAGE WALL B 5\n> CIRCULATE ON\n> COMMIT\nOK 3")
    expect fetch_all("DELIVERIES 3") == names.map(name => "{name} WALL B update")

    issue(4, "STAGE WALL C 5", names[0])
    converse("> UPDATE {names.join(" ")}\n> COMMIT\nOK 5")
    expect fetch_all("DELIVERIES 5") == names[1..].map(name => "{name} WALL C update")
  })
}

// ## Returns

fn expect_plan_is_returned(connection: Str) {
  expect fetch_all("WITHDRAWALS 4", connection) == ["acme PLAN A returned A"]
  expect fetch_all("DELIVERIES 4", connection).is_empty()
  expect send(connection, "HOLDINGS acme") == "LIST 1\nWALL A current"
  expect drafters_of_issues(connection) == ["ann", "ann", "ann", "ann"]
  expect send(connection, "SHEETS") == "LIST 3\nPLAN A\nROOF A\nWALL A"
  expect fetch_all("DELIVERIES 1", connection) == ["acme PLAN A chosen", "acme WALL A chosen"]
}

test "a return is an issue of its own, and survives a power failure" {
  with_three_holders(() => {
    converse("> RETURN acme PLAN\nOK 4")
    expect_plan_is_returned("ann")

    power_loss()
    start([])
    open("after")
    expect_plan_is_returned("after")
  })
}

test "a returned revision is no longer outstanding, and a return works during a hold" {
  with_three_holders(() => {
    issue(4, "STAGE WALL B 4 5", "crux")
    converse("""
      > RETURN bolt WALL
      OK 5
      > SUPERSEDED WALL
      LIST 1
      acme A
      > UPDATE bolt
      > CHECK
      LIST 0
      > COMMIT
      ERR empty nobody would be sent anything
      > RETURN crux ROOF
      OK 6
      > COMMIT
      {held}
      """)
    expect fetch_all("WITHDRAWALS 5") == ["bolt WALL A returned B"]
    expect fetch_all("WITHDRAWALS 4") == ["acme WALL A outstanding B", "bolt WALL A outstanding B"]
  })
}

test "a return leaves the draft alone, and its sheet isn't circulated to that recipient" {
  with_three_holders(() => {
    converse("""
      > STAGE WALL B 4 5
      > CIRCULATE ON
      > RETURN bolt WALL
      OK 4
      > DRAFT
      LIST 2
      staged WALL B
      circulate on
      > CHECK
      LIST 2
      deliver acme WALL B update
      withdraw acme WALL A replaced B
      > COMMIT
      OK 5
      """)
    expect fetch_all("WITHDRAWALS 4") == ["bolt WALL A returned A"]
  })
}

test "a whole set can be returned, and sent again" {
  with_three_holders(() => {
    converse("""
      > return ACME wall plan WALL
      OK 4
      > HOLDINGS acme
      LIST 0
      > RECIPIENTS
      LIST 3
      acme
      bolt
      crux
      """)
    expect fetch_all("WITHDRAWALS 4") == ["acme PLAN A returned A", "acme WALL A returned A"]

    issue(5, "INCLUDE PLAN", "acme")
    expect fetch_all("DELIVERIES 5") == ["acme PLAN A chosen", "acme WALL A needed-by PLAN"]
    expect fetch_all("WITHDRAWALS 5").is_empty()
  })
}

test "a refused return changes nothing, uses no number and starts no hold" {
  with_three_holders(() => {
    converse("""
      > RETURN nobody WALL
      ERR missing nobody isn't a recipient
      > RETURN bolt WALL ROOF
      ERR missing bolt doesn't hold ROOF
      > RETURN bolt NONE
      ERR missing bolt doesn't hold NONE
      > RETURN
      ERR syntax usage: RETURN recipient sheet...
      > RETURN bolt
      ERR syntax usage: RETURN recipient sheet...
      > RETURN bolt 5/WALL
      ERR syntax '5%2FWALL' isn't a sheet number
      > RETURN acme WALL ROOF
      ERR missing acme doesn't hold ROOF
      > RETURN acme WALL
      ERR broken 5/WALL on PLAN would lead nowhere for acme
      > HOLDINGS bolt
      LIST 1
      WALL A current
      > HOLDINGS acme
      LIST 2
      PLAN A current
      WALL A current
      """)
    issue(4, "INCLUDE ROOF", "bolt")
  })
}

test "a sheet that's returned after a CHECK isn't sent again unseen" {
  with_three_holders(() => {
    converse("> INCLUDE WALL\n> SELECT bolt crux\n> CHECK\nLIST 1\ndeliver crux WALL A chosen")
    open("bob", "bob")
    drafter = each("bob", "ann")
    converse("> RETURN bolt WALL\nOK 4", drafter)
    expect drafters_of_issues() == ["ann", "ann", "ann", drafter]

    converse("> COMMIT\nERR changed CHECK didn't show that bolt gets WALL A")
    check_draft()
    converse("> RESUME\n> COMMIT\nOK 5")
    expect fetch_all("DELIVERIES 5") == ["bolt WALL A chosen", "crux WALL A chosen"]
  })
}

test "the references that stop a return are on the revisions that the recipient holds" {
  with_three_holders(() => {
    issue(4, "INCLUDE ROOF", "acme")
    issue(5, "STAGE PLAN B 1/ROOF", "crux")
    converse("""
      > RETURN acme WALL
      ERR broken 5/WALL on PLAN would lead nowhere for acme
      > RETURN acme ROOF
      OK 6
      """)
  })
}

test "of two drafters who return the same sheet at once, one succeeds" {
  with_three_holders(() => {
    open("bob", "bob")
    expect race("RETURN bolt WALL", "RETURN bolt WALL").sorted()
      == ["ERR missing bolt doesn't hold WALL", "OK 4"]
  })
}

test "a return that races an issue which needs its sheet leaves no broken reference" {
  with_three_holders(() => {
    open("bob", "bob")
    converse("> INCLUDE PLAN\n> SELECT bolt")
    replies = race("COMMIT", "RETURN bolt WALL")
    expect replies == ["OK 5", "OK 4"]
      or replies == ["OK 4", "ERR broken 5/WALL on PLAN would lead nowhere for bolt"]
    converse("> HOLDINGS bolt\nLIST 2\nPLAN A current\nWALL A current")
  })
}

// ## Stranded references

fn stranded_lines() -> List<Text> {
  lines = send("ann", "CHECK").lines().map(line => Text(line))
  expect lines[0] == "LIST {lines.size - 1}"
  lines.filter(line => line.starts_with("stranded "))
}

test "CHECK warns of a reference to a detail that the draft drops, and COMMIT goes ahead" {
  with_three_holders(() => {
    converse("""
      > STAGE WALL B 4
      > SELECT bolt
      > CHECK
      LIST 4
      stranded PLAN 5/WALL
      withdraw acme WALL A outstanding B
      deliver bolt WALL B chosen
      withdraw bolt WALL A replaced B
      > COMMIT
      OK 4
      > STAGE WALL C 4
      > SELECT bolt
      """)
    expect stranded_lines().is_empty()
  })
}

test "a reference is stranded whether or not anyone holds it, until its sheet is staged" {
  with_three_holders(() => converse("""
    > STAGE WALL B 4
    > CIRCULATE ON
    > CHECK
    LIST 6
    broken acme PLAN 5/WALL no-such-detail
    stranded PLAN 5/WALL
    deliver acme WALL B update
    withdraw acme WALL A replaced B
    deliver bolt WALL B update
    withdraw bolt WALL A replaced B
    > CIRCULATE OFF
    > RETURN acme PLAN
    OK 4
    > CHECK
    LIST 3
    stranded PLAN 5/WALL
    withdraw acme WALL A outstanding B
    withdraw bolt WALL A outstanding B
    > STAGE PLAN B 4/WALL
    > CHECK
    LIST 2
    withdraw acme WALL A outstanding B
    withdraw bolt WALL A outstanding B
    """))
}

test "stranded references are on current revisions, in the order of their sheets and then SHOW's" {
  with_three_holders(() => {
    issue(4, "STAGE KEY A 5/WALL 1/ROOF 4/WALL", "crux")
    converse("""
      > STAGE WALL B 6
      > STAGE ROOF B 2
      > CHECK
      LIST 8
      stranded KEY 5/WALL
      stranded KEY 1/ROOF
      stranded KEY 4/WALL
      stranded PLAN 5/WALL
      withdraw acme WALL A outstanding B
      withdraw bolt WALL A outstanding B
      withdraw crux ROOF A outstanding B
      withdraw crux WALL A outstanding B
      > DISCARD
      """)
    issue(5, "STAGE PLAN B 4/WALL", "bolt")
    converse("> STAGE WALL B 4")
    expect stranded_lines() == ["stranded KEY 5/WALL"]
  })
}

test "an included sheet's references can be stranded, and any number of them are listed" {
  with_recipients(() => {
    sheets = ["A", "A-10", "A-9", "A.1", "A1", "A_1"]
    details = List.filled_by(250, i => "{250 - i}")
    for sheet in sheets.reversed() {
      converse("> STAGE {sheet} A {details.map(it => "{it}/WALL").join(" ")}")
    }

    issue(1, "STAGE WALL A {details.join(" ")}", "acme")
    converse("> STAGE WALL B\n> INCLUDE A1")
    expect stranded_lines()
      == sheets.flat_map(sheet => details.map(it => "stranded {sheet} {it}/WALL"))
  })
}

test "a reference that's stranded only since the CHECK doesn't stop the issue" {
  with_three_holders(() => {
    converse("> STAGE WALL B 5\n> SELECT bolt")
    expect stranded_lines().is_empty()
    open("bob", "bob")
    issue(4, "STAGE KEY A 4/WALL", "acme", "bob")
    converse("> COMMIT\nOK 5")
  })
}

// ## Holds

// Sends the mistake and then the rest of an issue, without waiting for any reply.
fn expect_script_is_held(mistake: Str) {
  replies = send("ann", "{mistake}\nSTAGE WALL B 5\nSELECT acme\nCOMMIT\nCOMMIT").lines()
  expect replies.size == 5 and replies[3..].all(reply => reply == held)
}

test "a script with a mistaken edit doesn't issue what's left, which stays in the draft" {
  with_three_holders(() => {
    expect_script_is_held(each("STAGE ROOF A", "STAGE ROOF B 1/", "SELECT blot"))
    converse("> RESUME\n> COMMIT\nOK 4")
  })
}

test "a script with an unknown command or a refused COMMIT doesn't even stage what's left" {
  with_three_holders(() => {
    expect_script_is_held(each("STGAE ROOF B", "COMMIT"))
    converse("> RESUME\n> DRAFT\nLIST 0")
    issue(4, "STAGE WALL B 5", "acme")
  })
}

test "a refusal holds the draft just if its command could have changed the issue" {
  holding = "STAGE INCLUDE UNSTAGE SELECT UPDATE DESELECT CIRCULATE DISCARD COMMIT"
  harmless = """
    QUIT RECIPIENT CHECK DRAFT RESUME RETURN DELIVERIES WITHDRAWALS FETCH CLOSE
    RECIPIENTS HOLDINGS SHEETS REVISIONS SHOW SUPERSEDED ISSUES
    """
  with_server(() => {
    for (commands, code) in [(holding, "held"), (harmless, "empty")] {
      for command in commands.words() {
        expect send("ann", "{command} ? ? ?").starts_with("ERR syntax ")
        expect (command, send("ann", "COMMIT").words().get(1)) == (command, code)
        converse("> RESUME")
      }
    }
  })
}

test "a mistake that isn't about the draft doesn't hold it" {
  with_three_holders(() => {
    expect send("ann", each("", "RECIPIENT acme", "DRAFT 1")).starts_with("ERR ")
    converse("> STAGE WALL B 5\n> SELECT acme\n> COMMIT\nOK 4")
  })
}

test "a script's next issue isn't merged into a refused one" {
  with_three_holders(() => {
    converse("""
      > STAGE TENDER A 9/WALL
      > SELECT acme
      > COMMIT
      ERR broken 9/WALL on TENDER leads nowhere for acme
      """)
    requests = [
      "STAGE ROOF B 1", "SELECT crux", "COMMIT", "INCLUDE ROOF", "UNSTAGE TENDER", "UPDATE bolt",
      "DESELECT acme", "CIRCULATE ON",
    ]
    for request in requests { expect (request, send("ann", request)) == (request, held) }
    expect send("ann", "STAGE").starts_with("ERR syntax ")
    converse("""
      > DRAFT
      LIST 2
      staged TENDER A
      selected acme
      > RESUME
      > STAGE TENDER A 5/WALL
      > COMMIT
      OK 4
      """)
    expect fetch_all("DELIVERIES 4") == ["acme TENDER A chosen"]
  })
}

test "a refused edit stops only COMMIT, an unknown command stops edits, and a blank line nothing" {
  with_three_holders(() => {
    expect send("ann", "STAGE TENDER").starts_with("ERR syntax ")
    converse("""
      > STAGE EAVE A 1
      > SELECT acme
      > COMMIT
      {held}
      > SELECT crux
      {held}
      > RETURN crux ROOF
      OK 4
      > DISCARD
      > STAGE EAVE A 1
      """)
    expect send("ann", "") == "ERR unknown that isn't a command"
    converse("""
      > SELECT bolt
      > COMIT
      ERR unknown that isn't a command
      > SELECT crux
      {held}
      > RESUME
      > COMMIT
      OK 5
      """)
    expect fetch_all("DELIVERIES 5") == ["bolt EAVE A chosen"]
  })
}

test "a COMMIT that couldn't be saved stops edits too" {
  with_three_holders(() => {
    converse("> STAGE EAVE A 1\n> SELECT acme")
    (fault, code) = each((DiskFault.full, "down"), (DiskFault.error, "unsure"))
    set_disk_fault(fault)
    expect send("ann", "COMMIT").starts_with("ERR {code} ")
    converse("> SELECT crux\n{held}\n> DRAFT\nLIST 2\nstaged EAVE A\nselected acme")
  })
}

test "a carriage return doesn't join two requests, and CRLF still ends one" {
  with_three_holders(() => {
    expect send("ann", "STAGE ROOF B 1\rSTAGE EAVE A 2").starts_with("ERR syntax ")
    converse("> DRAFT\nLIST 0\n> SELECT crux\n{held}\n> RESUME")

    expect send("ann", "RETURN acme PLAN \rWALL").starts_with("ERR syntax ")
    converse("> HOLDINGS acme\nLIST 2\nPLAN A current\nWALL A current\n> COMMIT\n{held}\n> RESUME")

    expect send("ann", "STAGE ROOF B 1\r\nSELECT crux\r\nCOMMIT\r") == "OK\nOK\nOK 4"
    converse("> SHOW ROOF B\nLIST 1\ndetail 1")
  })
}

// `other` is a request that has nothing to do with a hold, whether or not it's refused.
type Kind = edit_draft | malformed_edit | commit | malformed_commit | unknown | release | other

table Step       | kind: Kind        | line: Str {
  stage          | :edit_draft       | "STAGE EAVE A 1"
  stage_broken   | :edit_draft       | "STAGE TENDER A 9/WALL"
  stage_used     | :edit_draft       | "STAGE WALL A"
  include        | :edit_draft       | "INCLUDE ROOF"
  unstage        | :edit_draft       | "UNSTAGE TENDER"
  select         | :edit_draft       | "SELECT acme"
  select_missing | :edit_draft       | "SELECT nobody"
  update         | :edit_draft       | "UPDATE bolt"
  deselect       | :edit_draft       | "DESELECT acme"
  circulate      | :edit_draft       | "CIRCULATE ON"
  bare_stage     | :malformed_edit   | "STAGE"
  bad_discard    | :malformed_edit   | "DISCARD all"
  commit         | :commit           | "commit"
  bad_commit     | :malformed_commit | "COMMIT now"
  misspelled     | :unknown          | "COMIT"
  resume         | :release          | "RESUME"
  discard        | :release          | "DISCARD"
  bad_resume     | :other            | "RESUME now"
  blank          | :other            | " \t"
  check          | :other            | "CHECK"
  return         | :other            | "RETURN crux ROOF"
  recipient      | :other            | "RECIPIENT dale"
}

test "whatever is sent, a refused draft stays as it was until RESUME or DISCARD" (steps: [Step]) {
  with_three_holders(() => {
    var refused_draft: Text? = none, is_commit_held = false
    for step in steps {
      draft = send("ann", "DRAFT")
      reply = send("ann", step.line)
      is_held = match step.kind {
        :edit_draft => refused_draft is not none
        :commit => is_commit_held
        else => false
      }

      expect (step, reply == held) == (step, is_held)
      if step.kind is :release {
        refused_draft = none
        is_commit_held = false
      } else if reply.starts_with("ERR ") and step.kind is not :other {
        is_commit_held = true
        if step.kind is :commit | :malformed_commit | :unknown { refused_draft = draft }
      }

      if refused_draft is some(kept) { expect send("ann", "DRAFT") == kept }
    }
  })
}

// ## Cursors

test "everyone who held a superseded sheet is on the withdrawal list, selected or not" {
  with_three_holders(() => converse("""
    > STAGE WALL B 5
    > SELECT bolt crux
    > COMMIT
    OK 4
    > WITHDRAWALS 4
    OK 1
    > FETCH 1 10
    LIST 2 end
    acme WALL A outstanding B
    bolt WALL A replaced B
    > DELIVERIES 4 crux
    OK 2
    > FETCH 2 10
    LIST 1 end
    crux WALL B chosen
    > DELIVERIES 4 acme
    OK 3
    > FETCH 3 10
    LIST 0 end
    """))
}

test "a cursor keeps its place while other issues are made, and closes at its end" {
  with_three_holders(() => converse("""
    > STAGE PLAN B 5/WALL
    > STAGE ROOF B 1
    > STAGE WALL B 5
    > SELECT acme bolt
    > COMMIT
    OK 4
    > DELIVERIES 4
    OK 1
    > FETCH 1 2
    LIST 2 more
    acme PLAN B chosen
    acme ROOF B chosen
    > STAGE WALL C 5
    > SELECT acme bolt
    > COMMIT
    OK 5
    > FETCH 1 1
    LIST 1 more
    acme WALL B chosen
    > FETCH 1 3
    LIST 3 end
    bolt PLAN B chosen
    bolt ROOF B chosen
    bolt WALL B chosen
    > FETCH 1 3
    ERR missing cursor 1 isn't open
    """))
}

test "a session has 16 cursors of its own, on lists that exist" {
  with_three_holders(() => {
    for id in 1..=16 { expect send("ann", "DELIVERIES 1") == "OK {id}" }
    open("other")
    expect send("other", "CLOSE 1") == "ERR missing cursor 1 isn't open"
    converse("""
      > DELIVERIES 1
      ERR limit a session can have 16 cursors open
      > CLOSE 3
      > DELIVERIES 4
      ERR missing there's no issue 4
      > WITHDRAWALS 1 nobody
      ERR missing nobody isn't a recipient
      > FETCH 1 0
      ERR syntax '0' isn't a count from 1 to 10000
      > DELIVERIES 1
      OK 17
      """)
  })
}

// ## Queries

test "a holder stays on a sheet's withdrawal list until they're sent its current revision" {
  with_three_holders(() => converse("""
    > STAGE WALL 2 5
    > SELECT crux
    > COMMIT
    OK 4
    > STAGE WALL 10 5
    > SELECT bolt
    > COMMIT
    OK 5
    > SUPERSEDED WALL
    LIST 2
    acme A
    crux 2
    > HOLDINGS acme
    LIST 2
    PLAN A current
    WALL A outstanding 10
    > INCLUDE WALL
    > SELECT acme bolt
    > COMMIT
    OK 6
    > SUPERSEDED WALL
    LIST 1
    crux 2
    > REVISIONS WALL
    LIST 3
    A 1
    2 4
    10 5
    """))
}

test "the register lists its recipients, sheets and issues" {
  with_three_holders(() => {
    converse("""
      > RECIPIENTS
      LIST 3
      acme
      bolt
      crux
      > SHEETS
      LIST 3
      PLAN A
      ROOF A
      WALL A
      """)
    issue(4, "STAGE KEY A 1 5/WALL", "acme")
    converse("> SHOW KEY A\nLIST 2\ndetail 1\nreference 5/WALL")

    issues = send("ann", "ISSUES")
    expect issues.starts_with("LIST 4\n1 20") and issues.ends_with("Z ann")
    for query in ["SHOW PLAN B", "HOLDINGS nobody", "REVISIONS DOOR", "SUPERSEDED DOOR"] {
      expect send("ann", query).starts_with("ERR missing ")
    }
  })
}

test "an issue is recorded with its own drafter, and the time of its commit" {
  with_three_holders(() => {
    open("other", "bob")
    converse("> STAGE WALL B 5\n> SELECT acme", "other")
    wait(1m)
    earliest = Clock.now()
    converse("> COMMIT\nOK 4", "other")
    latest = Clock.now()

    words = send("ann", "ISSUES").lines()[4].words().map(word => Text(word))
    expect words[0] == "4" and words[2] == "bob"
    expect time.parse(words[1]) is some(at) and earliest <= at <= latest
  })
}

// ## Failures

// Everything that issue 4, a revision of WALL, could change.
fn wall_records(connection: Str) -> Text {
  requests = ["REVISIONS WALL", "HOLDINGS acme", "WITHDRAWALS 4", "FETCH 1 10"]
  requests.map(request => send(connection, request)).join("\n")
}

const wall_before = """
  LIST 1
  A 1
  LIST 2
  PLAN A current
  WALL A current
  ERR missing there's no issue 4
  ERR missing cursor 1 isn't open
  """

const wall_after = """
  LIST 2
  A 1
  B 4
  LIST 2
  PLAN A current
  WALL B current
  OK 1
  LIST 2 end
  acme WALL A replaced B
  bolt WALL A outstanding B
  """

test "an issue survives a power failure, and so do its labels and references" {
  with_three_holders(() => {
    converse("> STAGE WALL B 5\n> SELECT acme\n> COMMIT\nOK 4")
    power_loss()
    start([])
    open("after", "bob")
    expect wall_records("after") == wall_after
    converse(
      transcript: """
        > STAGE WALL C 6
        > SELECT acme
        > COMMIT
        ERR broken 5/WALL on PLAN leads nowhere for acme
        > RESUME
        > STAGE WALL B 5
        ERR used WALL B was in issue 4
        """,
      connection: "after",
    )
  })
}

test "a draft is kept when the disk is full, and can be committed later" {
  with_three_holders(() => {
    set_disk_fault(:full)
    converse("> STAGE WALL B 5\n> SELECT acme\n> COMMIT\nERR down nothing was saved")
    expect wall_records("ann") == wall_before

    set_disk_fault(:ok)
    converse("> RESUME\n> COMMIT\nOK 4")
    expect wall_records("ann") == wall_after
  })
}

test "a commit whose sync fails isn't said to have saved nothing, and is safe to send again" {
  with_three_holders(() => {
    converse("> STAGE WALL B 5\n> SELECT acme")
    set_disk_fault(:error)
    converse("> COMMIT\nERR unsure it may have been saved")

    set_disk_fault(:ok)
    if each(false, true) { power_loss() } else { kill() }
    start([])
    open("after")
    _ = send("after", "STAGE WALL B 5\nSELECT acme\nCOMMIT")
    expect wall_records("after") == wall_after
    expect send("after", "ISSUES").starts_with("LIST 4\n")
  })
}

test "an issue is confirmed once it's saved, without waiting for the rest of its script" {
  with_three_holders(() => {
    set_disk_fault(:slow(3s))
    script = "STAGE WALL B 5\nSELECT acme\nCOMMIT\nINCLUDE WALL\nSELECT bolt\nCOMMIT\n"
    replies = write_bytes_until("ann", script, 1m, reply => reply.bytes().contains("OK 4\n"))
    expect replies.bytes().utf8_lossy() == "OK\nOK\nOK 4\nOK\nOK\n"
    expect write_bytes("ann", "", 1m).bytes() == "OK 5\n"
  })
}

test "an issue that's still being saved isn't listed yet, and is safe to send again" {
  with_three_holders(() => {
    converse("> STAGE WALL B 5\n> SELECT acme")
    set_disk_fault(:slow(3s))
    expect write_bytes("ann", "COMMIT\n", 1s).bytes().is_empty()
    close("ann")

    open("after")
    expect send("after", "ISSUES").starts_with("LIST 3\n")
    converse("> STAGE WALL B 5\n> SELECT acme\n> COMMIT\nERR used WALL B was in issue 4", "after")
    expect wall_records("after") == wall_after
  })
}

// This runs many times, each with a different fault inside `simulate`: a crash, a power loss, a
// full disk or a failed sync, at each write and sync in turn.
test "whatever fails, an issue is recorded whole or not at all, and a confirmed one is kept" {
  with_three_holders(() => {
    converse("> STAGE WALL B 5\n> SELECT acme")
    reply = simulate(() => send("ann", "COMMIT"))

    // A COMMIT may outlive its connection, and land between two reads. A write waits for it.
    open("reader")
    converse("> RECIPIENT dale", "reader")
    records = wall_records("reader")
    expect records == wall_after or records == wall_before
    if reply == "OK 4" { expect records == wall_after }
    if reply.starts_with("ERR down") { expect records == wall_before }
  })
}

test "whatever fails, a return is recorded whole or not at all, and a confirmed one is kept" {
  with_three_holders(() => {
    reply = simulate(() => send("ann", "RETURN acme PLAN WALL"))

    open("reader")
    converse("> RECIPIENT dale", "reader")
    is_recorded = drafters_of_issues("reader").size == 4
    if is_recorded {
      converse("> HOLDINGS acme\nLIST 0", "reader")
      expect fetch_all("WITHDRAWALS 4", "reader")
        == ["acme PLAN A returned A", "acme WALL A returned A"]
    } else {
      converse("> HOLDINGS acme\nLIST 2\nPLAN A current\nWALL A current", "reader")
      converse("> WITHDRAWALS 4\nERR missing there's no issue 4", "reader")
    }

    if reply == "OK 4" { expect is_recorded }
    if reply.starts_with("ERR down") { expect not is_recorded }
  })
}
