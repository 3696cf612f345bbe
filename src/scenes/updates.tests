// Replacing old revisions, by CIRCULATE and UPDATE.
import server/scenarios { power_loss, start }
import ./helpers {
  check_draft, converse, fetch_all, held, issue, open, race, send, wall_changed, with_server,
  with_three_holders,
}

with scenarios

// ## Circulating

test "a circulated sheet goes to its holders, and to whoever is selected" {
  with_three_holders(() => {
    converse("""
      > STAGE WALL B 4 5
      > STAGE ROOF B 1 2/EAVE
      > STAGE EAVE A 2
      > CIRCULATE ON
      > CHECK
      LIST 7
      deliver acme WALL B update
      withdraw acme WALL A replaced B
      deliver bolt WALL B update
      withdraw bolt WALL A replaced B
      deliver crux EAVE A needed-by ROOF
      deliver crux ROOF B update
      withdraw crux ROOF A replaced B
      > SELECT bolt
      > COMMIT
      OK 4
      > DRAFT
      LIST 0
      """)
    expect fetch_all("DELIVERIES 4") == [
      "acme WALL B update",
      "bolt EAVE A chosen",
      "bolt ROOF B chosen",
      "bolt WALL B chosen",
      "crux EAVE A needed-by ROOF",
      "crux ROOF B update",
    ]
  })
}

test "a circulated issue has to suit every holder, and send each staged sheet to someone" {
  with_three_holders(() => {
    converse("> STAGE WALL B 4\n> CIRCULATE ON")
    expect send("ann", "CHECK").lines()[1] == "broken acme PLAN 5/WALL no-such-detail"
    converse("""
      > COMMIT
      ERR broken 5/WALL on PLAN leads nowhere for acme
      > RESUME
      > STAGE PLAN B 4/WALL
      > STAGE KEY A 1
      > COMMIT
      ERR empty nobody would be sent KEY A
      > RESUME
      > UNSTAGE KEY
      > COMMIT
      OK 4
      """)
    expect fetch_all("DELIVERIES 4")
      == ["acme PLAN B update", "acme WALL B update", "bolt WALL B update"]
  })
}

test "a staged sheet that goes to nobody is refused after broken, and before changed" {
  with_three_holders(() => {
    converse("> STAGE KEY A 1\n> INCLUDE WALL\n> CIRCULATE ON\n> CHECK\nLIST 0")
    converse("> COMMIT\nERR empty nobody would be sent KEY A\n> RESUME")
    open("bob", "bob")
    (revision, code) = each(("WALL B 4", "broken"), ("WALL B 4 5", "empty"))
    issue(4, "STAGE {revision}", "crux", "bob")
    expect send("ann", "COMMIT").starts_with("ERR {code} ")
  })
}

test "a sheet that the server adds isn't circulated" {
  with_three_holders(() => {
    converse("> STAGE WALL B 4")
    issue(4, "STAGE PLAN B 4/WALL 1/ROOF", "crux")
    converse("""
      > INCLUDE WALL
      > CIRCULATE ON
      > CHECK
      LIST 7
      deliver acme PLAN B follows WALL
      deliver acme ROOF A needed-by PLAN
      deliver acme WALL B update
      withdraw acme PLAN A replaced B
      withdraw acme WALL A replaced B
      deliver bolt WALL B update
      withdraw bolt WALL A replaced B
      > CIRCULATE OFF
      > CHECK
      LIST 0
      """)
  })
}

test "a holder that CHECK didn't show isn't sent a circulated sheet until it's checked again" {
  with_three_holders(() => {
    converse("> STAGE WALL B 4 5\n> CIRCULATE ON")
    check_draft()
    open("bob", "bob")
    issue(4, "INCLUDE WALL", "crux", "bob")
    converse("> COMMIT\nERR changed CHECK didn't show that crux gets WALL B")
    check_draft()
    converse("> RESUME\n> COMMIT\nOK 5\n> SUPERSEDED WALL\nLIST 0")
  })
}

test "a circulated issue that races a delivery leaves nobody with the old revision" {
  with_three_holders(() => {
    converse("> STAGE WALL B 4 5\n> CIRCULATE ON")
    open("bob", "bob")
    converse("> INCLUDE WALL\n> SELECT crux", "bob")

    expect race("COMMIT", "COMMIT").sorted() == ["OK 4", "OK 5"]
    converse("> SUPERSEDED WALL\nLIST 0\n> HOLDINGS crux\nLIST 2\nROOF A current\nWALL B current")
  })
}

// ## Updating

test "an updated recipient is sent its superseded sheets, and what they need" {
  with_three_holders(() => {
    converse("> STAGE WALL B 4")
    issue(4, "STAGE PLAN B 4/WALL 1/ROOF", "crux")
    converse("""
      > INCLUDE WALL
      > CIRCULATE ON
      > UPDATE bolt
      > DISCARD
      > UPDATE crux acme
      > DRAFT
      LIST 2
      updated acme
      updated crux
      > COMMIT
      OK 5
      > DRAFT
      LIST 0
      > SUPERSEDED WALL
      LIST 1
      bolt A
      > UPDATE acme
      > COMMIT
      ERR empty nobody would be sent anything
      """)
    deliveries = fetch_all("DELIVERIES 5")
    expect deliveries == ["acme PLAN B update", "acme ROOF A needed-by PLAN", "acme WALL B update"]

    power_loss()
    start([])
    open("after")
    expect fetch_all("DELIVERIES 5", "after") == deliveries
  })
}

test "a sheet that can't go is left out of a catch-up, unless it's in the draft" {
  with_three_holders(() => {
    issue(4, "STAGE PLAN B 4/WALL", "bolt")
    issue(5, "STAGE WALL B 5", "crux")
    converse("""
      > UPDATE acme bolt
      > CHECK
      LIST 4
      blocked acme PLAN A B
      blocked bolt WALL A B
      deliver acme WALL B update
      withdraw acme WALL A replaced B
      > INCLUDE WALL
      > CHECK
      LIST 6
      broken bolt PLAN 4/WALL no-such-detail
      blocked acme PLAN A B
      deliver acme WALL B update
      withdraw acme WALL A replaced B
      deliver bolt WALL B update
      withdraw bolt WALL A replaced B
      > UNSTAGE WALL
      > COMMIT
      OK 6
      > HOLDINGS acme
      LIST 2
      PLAN A outstanding B
      WALL B current
      """)
    expect fetch_all("WITHDRAWALS 6") == ["acme WALL A replaced B"]
  })
}

// After this, acme's PLAN A needs a detail that WALL B has dropped, and ROOF B needs WALL B.
fn with_blocked_sheets(scenario: fn()) {
  with_three_holders(() => {
    issue(4, "INCLUDE ROOF", "acme")
    converse("> STAGE WALL B 4 6\n> STAGE ROOF B 6/WALL 2/EAVE")
    issue(5, "STAGE EAVE A 2", "crux")
    scenario()
  })
}

test "nothing is sent for a blocked sheet's sake, and a staged revision can unblock it" {
  with_blocked_sheets(() => {
    converse("""
      > UPDATE acme
      > CHECK
      LIST 2
      blocked acme ROOF A B
      blocked acme WALL A B
      > COMMIT
      ERR empty nobody would be sent anything
      > RESUME
      > STAGE PLAN B 4/WALL
      > COMMIT
      OK 6
      """)
    expect fetch_all("DELIVERIES 6") == [
      "acme EAVE A needed-by ROOF",
      "acme PLAN B update",
      "acme ROOF B update",
      "acme WALL B update",
    ]
  })
}

test "a sheet that a broken one brings is listed as an update, and not as blocked" {
  with_blocked_sheets(() => converse("""
    > UPDATE acme
    > INCLUDE ROOF
    > CHECK
    LIST 6
    broken acme PLAN 5/WALL no-such-detail
    deliver acme EAVE A needed-by ROOF
    deliver acme ROOF B update
    deliver acme WALL B update
    withdraw acme ROOF A replaced B
    withdraw acme WALL A replaced B
    """))
}

test "a new sheet doesn't go to someone who's only updated" {
  with_three_holders(() => converse("""
    > STAGE WALL B 4 5
    > STAGE KEY A 1
    > UPDATE acme
    > COMMIT
    ERR empty nobody would be sent KEY A
    > RESUME
    > SELECT acme
    > CHECK
    LIST 4
    deliver acme KEY A chosen
    deliver acme WALL B chosen
    withdraw acme WALL A replaced B
    withdraw bolt WALL A outstanding B
    """))
}

test "UPDATE and CIRCULATE are edits of the draft" {
  with_three_holders(() => converse("""
    > UPDATE acme nobody
    ERR missing nobody isn't a recipient
    > DRAFT
    LIST 0
    > COMMIT
    {held}
    > UPDATE
    ERR syntax usage: UPDATE recipient...
    > CIRCULATE
    ERR syntax usage: CIRCULATE ON | OFF
    > CIRCULATE YES
    ERR syntax 'YES' isn't ON or OFF
    > DISCARD
    > circulate on
    > CIRCULATE ON
    > UPDATE ACME bolt
    > UPDATE bolt
    > SELECT acme
    > DESELECT bolt crux
    ERR missing crux isn't selected
    > DRAFT
    LIST 4
    selected acme
    updated acme
    updated bolt
    circulate on
    > DESELECT acme bolt
    > CIRCULATE OFF
    > DRAFT
    LIST 0
    """))
}

test "a catch-up sends only the revisions that its CHECK showed" {
  with_three_holders(() => {
    converse("> UPDATE bolt\n> CHECK\nLIST 0")
    open("bob", "bob")
    issue(4, "STAGE WALL B 4 5", "acme", "bob")
    expect send("ann", "COMMIT") == wall_changed
  })
}

test "over 100 recipients can be circulated to, or updated" {
  with_server(() => {
    names = List.filled_by(150, i => i.zero_pad(3))
    for name in names { converse("> RECIPIENT {name}") }
    issue(1, "STAGE WALL A 5", names[..100].join(" "))
    issue(2, "INCLUDE WALL", names[100..].join(" "))
    converse("> STAGE WALL B 5\n> CIRCULATE ON\n> COMMIT\nOK 3")
    expect fetch_all("DELIVERIES 3") == names.map(name => "{name} WALL B update")

    issue(4, "STAGE WALL C 5", names[0])
    converse("> UPDATE {names.join(" ")}\n> COMMIT\nOK 5")
    expect fetch_all("DELIVERIES 5") == names[1..].map(name => "{name} WALL C update")
  })
}
