// Issues that have changed since their CHECK.
import server/scenarios { set_disk_fault }
import ./helpers {
  check_draft, converse, held, issue, open, race, send, wall_changed, with_recipients,
}

with scenarios

// After this, acme holds WALL A, and bob has a session on the connection "bob".
fn with_second_drafter(scenario: fn()) {
  with_recipients(() => {
    issue(1, "STAGE WALL A 5", "acme")
    open("bob", "bob")
    scenario()
  })
}

// Ann has checked that bolt gets WALL A, and bob has since issued WALL B.
fn with_stale_check(scenario: fn()) {
  with_second_drafter(() => {
    converse("> INCLUDE WALL\n> SELECT bolt\n> CHECK\nLIST 1\ndeliver bolt WALL A chosen")
    issue(2, "STAGE WALL B 5", "acme", "bob")
    scenario()
  })
}

test "a revision that CHECK didn't show isn't sent until the draft is checked again" {
  with_stale_check(() => converse("""
    > COMMIT
    {wall_changed}
    > COMMIT
    {held}
    > RESUME
    > COMMIT
    {wall_changed}
    > CHECK
    LIST 1
    deliver bolt WALL B chosen
    > RESUME
    > COMMIT
    OK 3
    """))
}

test "a sheet that the server adds is compared with the CHECK too" {
  with_second_drafter(() => {
    converse("> STAGE PLAN A 5/WALL\n> SELECT bolt")
    check_draft()
    issue(2, "STAGE WALL B 5", "acme", "bob")
    converse("""
      > COMMIT
      {wall_changed}
      > RESUME
      > SELECT crux
      > COMMIT
      OK 3
      > DELIVERIES 3
      OK 1
      > FETCH 1 10
      LIST 4 end
      bolt PLAN A chosen
      bolt WALL B needed-by PLAN
      crux PLAN A chosen
      crux WALL B needed-by PLAN
      """)
  })
}

test "any other refusal comes before changed" {
  with_second_drafter(() => {
    converse("> STAGE PLAN A 5/WALL\n> SELECT bolt")
    check_draft()
    (revision, code) = each(("WALL B 6", "broken"), ("PLAN A", "used"), ("PLAN B", "outdated"))
    converse("> STAGE WALL B 5", "bob")
    issue(2, "STAGE {revision}", "acme", "bob")
    expect send("ann", "COMMIT").starts_with("ERR {code} ")
  })
}

test "a withdrawal that CHECK didn't show doesn't stop the issue" {
  with_second_drafter(() => {
    converse("> STAGE WALL B 5\n> SELECT acme")
    check_draft()
    issue(2, "INCLUDE WALL", "crux", "bob")
    converse("""
      > COMMIT
      OK 3
      > WITHDRAWALS 3
      OK 1
      > FETCH 1 10
      LIST 2 end
      acme WALL A replaced B
      crux WALL A outstanding B
      """)
  })
}

test "an issue may deliver less than its CHECK showed" {
  with_second_drafter(() => {
    converse("> INCLUDE WALL\n> SELECT bolt crux")
    check_draft()
    issue(2, "INCLUDE WALL", "crux", "bob")
    converse("> COMMIT\nOK 3\n> DELIVERIES 3\nOK 1\n> FETCH 1 10\nLIST 1 end\nbolt WALL A chosen")
  })
}

test "a CHECK whose list was empty, or had broken references, is compared too" {
  with_second_drafter(() => {
    issue(2, "INCLUDE WALL", "bolt")
    (request, head) = each(("INCLUDE WALL", "LIST 0"), ("STAGE PLAN A 6/WALL", "LIST 2\nbroken"))
    converse("> {request}\n> SELECT bolt")
    expect send("ann", "CHECK").starts_with(head)
    issue(3, "STAGE WALL B 6", "acme", "bob")
    expect send("ann", "COMMIT") == wall_changed
  })
}

test "each accepted edit makes the session forget its CHECK" {
  with_second_drafter(() => {
    converse("> INCLUDE WALL\n> STAGE ROOF A\n> SELECT bolt crux")
    check_draft()
    issue(2, "STAGE WALL B 5", "acme", "bob")
    request = each(
      "STAGE ROOF A",
      "INCLUDE WALL",
      "UNSTAGE ROOF",
      "SELECT bolt",
      "UPDATE crux",
      "DESELECT crux",
      "CIRCULATE ON",
      "CIRCULATE OFF",
    )
    converse("> {request}\n> COMMIT\nOK 3")
  })
}

test "no other request makes the session forget its CHECK, and nor does another session's" {
  with_stale_check(() => {
    refused = [
      "STAGE WALL A", "INCLUDE X", "UNSTAGE X", "SELECT x", "UPDATE x", "DESELECT x",
      "CIRCULATE YES", "DISCARD 1",
    ]
    for request in refused { expect send("ann", request).starts_with("ERR ") }
    for request in ["CHECK 1", "DRAW", "COMMIT"] { expect send("ann", request).starts_with("ERR ") }
    for request in ["RECIPIENT dale", "DRAFT", "SHEETS", "DELIVERIES 1", "FETCH 1 1", "RESUME"] {
      expect send("ann", request).words().first() is some("OK" | "LIST")
    }

    converse("> INCLUDE WALL\n> SELECT bolt", "bob")
    check_draft("bob")
    expect send("ann", "COMMIT") == wall_changed
  })
}

test "a COMMIT that couldn't be saved keeps its CHECK" {
  with_second_drafter(() => {
    converse("> INCLUDE WALL\n> SELECT bolt")
    check_draft()
    set_disk_fault(:full)
    converse("> COMMIT\nERR down nothing was saved\n> RESUME")

    set_disk_fault(:ok)
    issue(2, "STAGE WALL B 5", "acme", "bob")
    expect send("ann", "COMMIT") == wall_changed
  })
}

test "a checked issue that races a revision sends what was shown, or nothing" {
  with_second_drafter(() => {
    converse("> INCLUDE WALL\n> SELECT bolt")
    check_draft()
    converse("> STAGE WALL B 5\n> SELECT acme", "bob")

    replies = race("COMMIT", "COMMIT").sorted()
    holdings = send("ann", "HOLDINGS bolt")
    if replies == ["OK 2", "OK 3"] {
      expect holdings == "LIST 1\nWALL A outstanding B"
    } else {
      expect replies == [wall_changed, "OK 2"] and holdings == "LIST 0"
    }
  })
}
