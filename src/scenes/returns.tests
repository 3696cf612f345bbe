// Handing sheets back.
import server/scenarios { power_loss, send_sigterm, start }
import ./helpers {
  check_draft, converse, drafters_of_issues, fetch_all, held, issue, open, race, send,
  with_three_holders,
}

with scenarios

fn expect_plan_is_returned(connection: Str) {
  expect fetch_all("WITHDRAWALS 4", connection) == ["acme PLAN A returned A"]
  expect fetch_all("DELIVERIES 4", connection).is_empty()
  expect send(connection, "HOLDINGS acme") == "LIST 1\nWALL A current"
  expect drafters_of_issues(connection) == ["ann", "ann", "ann", "ann"]
  expect send(connection, "SHEETS") == "LIST 3\nPLAN A\nROOF A\nWALL A"
  expect fetch_all("DELIVERIES 1", connection) == ["acme PLAN A chosen", "acme WALL A chosen"]
}

test "a return is an issue of its own, and survives a power failure" {
  with_three_holders(() => {
    converse("> RETURN acme PLAN\nOK 4")
    expect_plan_is_returned("ann")

    power_loss()
    start([])
    open("after")
    expect_plan_is_returned("after")
  })
}

test "a returned revision is no longer outstanding, and a return works during a hold" {
  with_three_holders(() => {
    issue(4, "STAGE WALL B 4 5", "crux")
    converse("""
      > RETURN bolt WALL
      OK 5
      > SUPERSEDED WALL
      LIST 1
      acme A
      > UPDATE bolt
      > CHECK
      LIST 0
      > COMMIT
      ERR empty nobody would be sent anything
      > RETURN crux ROOF
      OK 6
      > COMMIT
      {held}
      """)
    expect fetch_all("WITHDRAWALS 5") == ["bolt WALL A returned B"]
    expect fetch_all("WITHDRAWALS 4") == ["acme WALL A outstanding B", "bolt WALL A outstanding B"]
  })
}

test "a return leaves the draft alone, and its sheet isn't circulated to that recipient" {
  with_three_holders(() => {
    converse("""
      > STAGE WALL B 4 5
      > CIRCULATE ON
      > RETURN bolt WALL
      OK 4
      > DRAFT
      LIST 2
      staged WALL B
      circulate on
      > CHECK
      LIST 2
      deliver acme WALL B update
      withdraw acme WALL A replaced B
      > COMMIT
      OK 5
      """)
    expect fetch_all("WITHDRAWALS 4") == ["bolt WALL A returned A"]
  })
}

test "a whole set can be returned, and sent again" {
  with_three_holders(() => {
    converse("""
      > return ACME wall plan WALL
      OK 4
      > HOLDINGS acme
      LIST 0
      > RECIPIENTS
      LIST 3
      acme
      bolt
      crux
      """)
    expect fetch_all("WITHDRAWALS 4") == ["acme PLAN A returned A", "acme WALL A returned A"]

    issue(5, "INCLUDE PLAN", "acme")
    expect fetch_all("DELIVERIES 5") == ["acme PLAN A chosen", "acme WALL A needed-by PLAN"]
    expect fetch_all("WITHDRAWALS 5").is_empty()
  })
}

test "a refused return changes nothing, uses no number and starts no hold" {
  with_three_holders(() => {
    converse("""
      > RETURN nobody WALL
      ERR missing nobody isn't a recipient
      > RETURN bolt WALL ROOF
      ERR missing bolt doesn't hold ROOF
      > RETURN bolt NONE
      ERR missing bolt doesn't hold NONE
      > RETURN
      ERR syntax usage: RETURN recipient sheet...
      > RETURN bolt
      ERR syntax usage: RETURN recipient sheet...
      > RETURN bolt 5/WALL
      ERR syntax '5%2FWALL' isn't a sheet number
      > RETURN acme WALL ROOF
      ERR missing acme doesn't hold ROOF
      > RETURN acme WALL
      ERR broken 5/WALL on PLAN would lead nowhere for acme
      > HOLDINGS bolt
      LIST 1
      WALL A current
      > HOLDINGS acme
      LIST 2
      PLAN A current
      WALL A current
      """)
    issue(4, "INCLUDE ROOF", "bolt")
  })
}

test "a sheet that's returned after a CHECK isn't sent again unseen" {
  with_three_holders(() => {
    converse("> INCLUDE WALL\n> SELECT bolt crux\n> CHECK\nLIST 1\ndeliver crux WALL A chosen")
    open("bob", "bob")
    drafter = each("bob", "ann")
    converse("> RETURN bolt WALL\nOK 4", drafter)
    expect drafters_of_issues() == ["ann", "ann", "ann", drafter]

    converse("> COMMIT\nERR changed CHECK didn't show that bolt gets WALL A")
    check_draft()
    converse("> RESUME\n> COMMIT\nOK 5")
    expect fetch_all("DELIVERIES 5") == ["bolt WALL A chosen", "crux WALL A chosen"]
  })
}

test "the references that stop a return are on the revisions that the recipient holds" {
  with_three_holders(() => {
    issue(4, "INCLUDE ROOF", "acme")
    issue(5, "STAGE PLAN B 1/ROOF", "crux")
    converse("""
      > RETURN acme WALL
      ERR broken 5/WALL on PLAN would lead nowhere for acme
      > RETURN acme ROOF
      OK 6
      """)
  })
}

test "a sheet that refers to itself is shown as it was staged, and can be returned" {
  with_three_holders(() => {
    issue(4, "STAGE ROOF 1 3 2 3/ROOF 3", "crux")
    converse("""
      > SHOW ROOF 1
      LIST 3
      detail 3
      detail 2
      reference 3/ROOF
      > REVISIONS ROOF
      LIST 2
      A 3
      1 4
      > RETURN crux ROOF
      OK 5
      """)
    expect fetch_all("WITHDRAWALS 5") == ["crux ROOF 1 returned 1"]
  })
}

const roof_deliveries: List<Text> = [
  "bolt ROOF B update",
  "bolt WALL A needed-by ROOF",
  "crux ROOF B update",
  "crux WALL A needed-by ROOF",
]

// Bolt returns WALL in issue 5, and issue 6 circulates a ROOF that refers to it.
fn return_wall_and_circulate_roof() {
  issue(4, "INCLUDE ROOF", "bolt")
  converse("> RETURN bolt WALL\nOK 5\n> STAGE ROOF B 1 4/WALL\n> CIRCULATE ON\n> COMMIT\nOK 6")
}

test "a returned sheet is sent again when a circulated one needs it" {
  with_three_holders(() => {
    return_wall_and_circulate_roof()
    expect fetch_all("DELIVERIES 6") == roof_deliveries
  })
}

test "a return, and every reason for a delivery, read the same after a restart" {
  with_three_holders(() => {
    return_wall_and_circulate_roof()
    converse("> STAGE WALL B 4")
    issue(7, "STAGE PLAN B 4/WALL", "crux")
    issue(8, "INCLUDE WALL", "acme")

    send_sigterm()
    start([])
    open("after")
    expect fetch_all("WITHDRAWALS 5", "after") == ["bolt WALL A returned A"]
    expect fetch_all("DELIVERIES 6", "after") == roof_deliveries
    expect fetch_all("DELIVERIES 8", "after") == ["acme PLAN B follows WALL", "acme WALL B chosen"]
    expect send("after", "SUPERSEDED WALL") == "LIST 1\nbolt A"
    expect send("after", "STAGE WALL A") == "ERR used WALL A was in issue 1"
  })
}

test "of two drafters who return the same sheet at once, one succeeds" {
  with_three_holders(() => {
    open("bob", "bob")
    expect race("RETURN bolt WALL", "RETURN bolt WALL").sorted()
      == ["ERR missing bolt doesn't hold WALL", "OK 4"]
  })
}

test "a return that races an issue which needs its sheet leaves no broken reference" {
  with_three_holders(() => {
    open("bob", "bob")
    converse("> INCLUDE PLAN\n> SELECT bolt")
    replies = race("COMMIT", "RETURN bolt WALL")
    expect replies == ["OK 5", "OK 4"]
      or replies == ["OK 4", "ERR broken 5/WALL on PLAN would lead nowhere for bolt"]
    converse("> HOLDINGS bolt\nLIST 2\nPLAN A current\nWALL A current")
  })
}
