// Handing sheets back.
import server/scenarios { power_loss, start }
import ./helpers {
  check_draft, converse, drafters_of_issues, fetch_all, held, issue, open, race, send,
  with_three_holders,
}

with scenarios

fn expect_plan_is_returned(connection: Str) {
  expect fetch_all("WITHDRAWALS 4", connection) == ["acme PLAN A returned A"]
  expect fetch_all("DELIVERIES 4", connection).is_empty()
  expect send(connection, "HOLDINGS acme") == "LIST 1\nWALL A current"
  expect drafters_of_issues(connection) == ["ann", "ann", "ann", "ann"]
  expect send(connection, "SHEETS") == "LIST 3\nPLAN A\nROOF A\nWALL A"
  expect fetch_all("DELIVERIES 1", connection) == ["acme PLAN A chosen", "acme WALL A chosen"]
}

test "a return is an issue of its own, and survives a power failure" {
  with_three_holders(() => {
    converse("> RETURN acme PLAN\nOK 4")
    expect_plan_is_returned("ann")

    power_loss()
    start([])
    open("after")
    expect_plan_is_returned("after")
  })
}

test "a returned revision is no longer outstanding, and a return works during a hold" {
  with_three_holders(() => {
    issue(4, "STAGE WALL B 4 5", "crux")
    converse("""
      > RETURN bolt WALL
      OK 5
      > SUPERSEDED WALL
      LIST 1
      acme A
      > UPDATE bolt
      > CHECK
      LIST 0
      > COMMIT
      ERR empty nobody would be sent anything
      > RETURN crux ROOF
      OK 6
      > COMMIT
      {held}
      """)
    expect fetch_all("WITHDRAWALS 5") == ["bolt WALL A returned B"]
    expect fetch_all("WITHDRAWALS 4") == ["acme WALL A outstanding B", "bolt WALL A outstanding B"]
  })
}

test "a return leaves the draft alone, and its sheet isn't circulated to that recipient" {
  with_three_holders(() => {
    converse("""
      > STAGE WALL B 4 5
      > CIRCULATE ON
      > RETURN bolt WALL
      OK 4
      > DRAFT
      LIST 2
      staged WALL B
      circulate on
      > CHECK
      LIST 2
      deliver acme WALL B update
      withdraw acme WALL A replaced B
      > COMMIT
      OK 5
      """)
    expect fetch_all("WITHDRAWALS 4") == ["bolt WALL A returned A"]
  })
}

test "a whole set can be returned, and sent again" {
  with_three_holders(() => {
    converse("""
      > return ACME wall plan WALL
      OK 4
      > HOLDINGS acme
      LIST 0
      > RECIPIENTS
      LIST 3
      acme
      bolt
      crux
      """)
    expect fetch_all("WITHDRAWALS 4") == ["acme PLAN A returned A", "acme WALL A returned A"]

    issue(5, "INCLUDE PLAN", "acme")
    expect fetch_all("DELIVERIES 5") == ["acme PLAN A chosen", "acme WALL A needed-by PLAN"]
    expect fetch_all("WITHDRAWALS 5").is_empty()
  })
}

test "a refused return changes nothing, uses no number and starts no hold" {
  with_three_holders(() => {
    converse("""
      > RETURN nobody WALL
      ERR missing nobody isn't a recipient
      > RETURN bolt WALL ROOF
      ERR missing bolt doesn't hold ROOF
      > RETURN bolt NONE
      ERR missing bolt doesn't hold NONE
      > RETURN
      ERR syntax usage: RETURN recipient sheet...
      > RETURN bolt
      ERR syntax usage: RETURN recipient sheet...
      > RETURN bolt 5/WALL
      ERR syntax '5%2FWALL' isn't a sheet number
      > RETURN acme WALL ROOF
      ERR missing acme doesn't hold ROOF
      > RETURN acme WALL
      ERR broken 5/WALL on PLAN would lead nowhere for acme
      > HOLDINGS bolt
      LIST 1
      WALL A current
      > HOLDINGS acme
      LIST 2
      PLAN A current
      WALL A current
      """)
    issue(4, "INCLUDE ROOF", "bolt")
  })
}

test "a sheet that's returned after a CHECK isn't sent again unseen" {
  with_three_holders(() => {
    converse("> INCLUDE WALL\n> SELECT bolt crux\n> CHECK\nLIST 1\ndeliver crux WALL A chosen")
    open("bob", "bob")
    drafter = each("bob", "ann")
    converse("> RETURN bolt WALL\nOK 4", drafter)
    expect drafters_of_issues() == ["ann", "ann", "ann", drafter]

    converse("> COMMIT\nERR changed CHECK didn't show that bolt gets WALL A")
    check_draft()
    converse("> RESUME\n> COMMIT\nOK 5")
    expect fetch_all("DELIVERIES 5") == ["bolt WALL A chosen", "crux WALL A chosen"]
  })
}

test "the references that stop a return are on the revisions that the recipient holds" {
  with_three_holders(() => {
    issue(4, "INCLUDE ROOF", "acme")
    issue(5, "STAGE PLAN B 1/ROOF", "crux")
    converse("""
      > RETURN acme WALL
      ERR broken 5/WALL on PLAN would lead nowhere for acme
      > RETURN acme ROOF
      OK 6
      """)
  })
}

test "of two drafters who return the same sheet at once, one succeeds" {
  with_three_holders(() => {
    open("bob", "bob")
    expect race("RETURN bolt WALL", "RETURN bolt WALL").sorted()
      == ["ERR missing bolt doesn't hold WALL", "OK 4"]
  })
}

test "a return that races an issue which needs its sheet leaves no broken reference" {
  with_three_holders(() => {
    open("bob", "bob")
    converse("> INCLUDE PLAN\n> SELECT bolt")
    replies = race("COMMIT", "RETURN bolt WALL")
    expect replies == ["OK 5", "OK 4"]
      or replies == ["OK 4", "ERR broken 5/WALL on PLAN would lead nowhere for bolt"]
    converse("> HOLDINGS bolt\nLIST 2\nPLAN A current\nWALL A current")
  })
}
