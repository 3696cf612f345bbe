// Crashes, power failures and disks that are full, slow or failing.
import server/scenarios {
  close, kill, power_loss, set_disk_fault, start, write_bytes, write_bytes_until,
}
import ./helpers { converse, drafters_of_issues, fetch_all, open, send, with_three_holders }

with scenarios

// Everything that issue 4, a revision of WALL, could change.
fn wall_records(connection: Str) -> Text {
  requests = ["REVISIONS WALL", "HOLDINGS acme", "WITHDRAWALS 4", "FETCH 1 10"]
  requests.map(request => send(connection, request)).join("\n")
}

const wall_before = """
  LIST 1
  A 1
  LIST 2
  PLAN A current
  WALL A current
  ERR missing there's no issue 4
  ERR missing cursor 1 isn't open
  """

const wall_after = """
  LIST 2
  A 1
  B 4
  LIST 2
  PLAN A current
  WALL B current
  OK 1
  LIST 2 end
  acme WALL A replaced B
  bolt WALL A outstanding B
  """

test "an issue survives a power failure, and so do its labels and references" {
  with_three_holders(() => {
    converse("> STAGE WALL B 5\n> SELECT acme\n> COMMIT\nOK 4")
    power_loss()
    start([])
    open("after", "bob")
    expect wall_records("after") == wall_after
    converse(
      transcript: """
        > STAGE WALL C 6
        > SELECT acme
        > COMMIT
        ERR broken 5/WALL on PLAN leads nowhere for acme
        > RESUME
        > STAGE WALL B 5
        ERR used WALL B was in issue 4
        """,
      connection: "after",
    )
  })
}

test "a draft is kept when the disk is full, and can be committed later" {
  with_three_holders(() => {
    set_disk_fault(:full)
    converse("> STAGE WALL B 5\n> SELECT acme\n> COMMIT\nERR down nothing was saved")
    expect wall_records("ann") == wall_before

    set_disk_fault(:ok)
    converse("> RESUME\n> COMMIT\nOK 4")
    expect wall_records("ann") == wall_after
  })
}

test "a commit whose sync fails isn't said to have saved nothing, and is safe to send again" {
  with_three_holders(() => {
    converse("> STAGE WALL B 5\n> SELECT acme")
    set_disk_fault(:error)
    converse("> COMMIT\nERR unsure it may have been saved")

    set_disk_fault(:ok)
    if each(false, true) { power_loss() } else { kill() }
    start([])
    open("after")
    _ = send("after", "STAGE WALL B 5\nSELECT acme\nCOMMIT")
    expect wall_records("after") == wall_after
    expect send("after", "ISSUES").starts_with("LIST 4\n")
  })
}

test "an issue is confirmed once it's saved, without waiting for the rest of its script" {
  with_three_holders(() => {
    set_disk_fault(:slow(3s))
    script = "STAGE WALL B 5\nSELECT acme\nCOMMIT\nINCLUDE WALL\nSELECT bolt\nCOMMIT\n"
    replies = write_bytes_until("ann", script, 1m, reply => reply.bytes().contains("OK 4\n"))
    expect replies.bytes().utf8_lossy() == "OK\nOK\nOK 4\nOK\nOK\n"
    expect write_bytes("ann", "", 1m).bytes() == "OK 5\n"
  })
}

test "an issue that's still being saved isn't listed yet, and is safe to send again" {
  with_three_holders(() => {
    converse("> STAGE WALL B 5\n> SELECT acme")
    set_disk_fault(:slow(3s))
    expect write_bytes("ann", "COMMIT\n", 1s).bytes().is_empty()
    close("ann")

    open("after")
    expect send("after", "ISSUES").starts_with("LIST 3\n")
    converse("> STAGE WALL B 5\n> SELECT acme\n> COMMIT\nERR used WALL B was in issue 4", "after")
    expect wall_records("after") == wall_after
  })
}

// This runs many times, each with a different fault inside `simulate`: a crash, a power loss, a
// full disk or a failed sync, at each write and sync in turn.
test "whatever fails, an issue is recorded whole or not at all, and a confirmed one is kept" {
  with_three_holders(() => {
    converse("> STAGE WALL B 5\n> SELECT acme")
    reply = simulate(() => send("ann", "COMMIT"))

    // A COMMIT may outlive its connection, and land between two reads. A write waits for it.
    open("reader")
    converse("> RECIPIENT dale", "reader")
    records = wall_records("reader")
    expect records == wall_after or records == wall_before
    if reply == "OK 4" { expect records == wall_after }
    if reply.starts_with("ERR down") { expect records == wall_before }
  })
}

test "whatever fails, a return is recorded whole or not at all, and a confirmed one is kept" {
  with_three_holders(() => {
    reply = simulate(() => send("ann", "RETURN acme PLAN WALL"))

    open("reader")
    converse("> RECIPIENT dale", "reader")
    is_recorded = drafters_of_issues("reader").size == 4
    if is_recorded {
      converse("> HOLDINGS acme\nLIST 0", "reader")
      expect fetch_all("WITHDRAWALS 4", "reader")
        == ["acme PLAN A returned A", "acme WALL A returned A"]
    } else {
      converse("> HOLDINGS acme\nLIST 2\nPLAN A current\nWALL A current", "reader")
      converse("> WITHDRAWALS 4\nERR missing there's no issue 4", "reader")
    }

    if reply == "OK 4" { expect is_recorded }
    if reply.starts_with("ERR down") { expect not is_recorded }
  })
}
