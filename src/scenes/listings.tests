// Reading the register back.
import time
import server/scenarios { wait }
import ./helpers { converse, issue, open, send, with_three_holders }

with scenarios

// ## Cursors

test "everyone who held a superseded sheet is on the withdrawal list, selected or not" {
  with_three_holders(() => converse("""
    > STAGE WALL B 5
    > SELECT bolt crux
    > COMMIT
    OK 4
    > WITHDRAWALS 4
    OK 1
    > FETCH 1 10
    LIST 2 end
    acme WALL A outstanding B
    bolt WALL A replaced B
    > DELIVERIES 4 crux
    OK 2
    > FETCH 2 10
    LIST 1 end
    crux WALL B chosen
    > DELIVERIES 4 acme
    OK 3
    > FETCH 3 10
    LIST 0 end
    """))
}

test "a cursor keeps its place while other issues are made, and closes at its end" {
  with_three_holders(() => converse("""
    > STAGE PLAN B 5/WALL
    > STAGE ROOF B 1
    > STAGE WALL B 5
    > SELECT acme bolt
    > COMMIT
    OK 4
    > DELIVERIES 4
    OK 1
    > FETCH 1 2
    LIST 2 more
    acme PLAN B chosen
    acme ROOF B chosen
    > STAGE WALL C 5
    > SELECT acme bolt
    > COMMIT
    OK 5
    > FETCH 1 1
    LIST 1 more
    acme WALL B chosen
    > FETCH 1 3
    LIST 3 end
    bolt PLAN B chosen
    bolt ROOF B chosen
    bolt WALL B chosen
    > FETCH 1 3
    ERR missing cursor 1 isn't open
    """))
}

test "a cursor outlasts a return, a hold and a refused FETCH" {
  with_three_holders(() => converse("""
    > DELIVERIES 1
    OK 1
    > FETCH 1 1
    LIST 1 more
    acme PLAN A chosen
    > RETURN acme PLAN WALL
    OK 4
    > COMIT
    ERR unknown that isn't a command
    > FETCH 1 10001
    ERR syntax '10001' isn't a count from 1 to 10000
    > FETCH 1 10000
    LIST 1 end
    acme WALL A chosen
    > CLOSE 1
    ERR missing cursor 1 isn't open
    > DELIVERIES 0
    ERR missing there's no issue 0
    """))
}

test "a session has 16 cursors of its own, on lists that exist" {
  with_three_holders(() => {
    for id in 1..=16 { expect send("ann", "DELIVERIES 1") == "OK {id}" }
    open("other")
    expect send("other", "CLOSE 1") == "ERR missing cursor 1 isn't open"
    converse("""
      > DELIVERIES 1
      ERR limit a session can have 16 cursors open
      > CLOSE 3
      > DELIVERIES 4
      ERR missing there's no issue 4
      > WITHDRAWALS 1 nobody
      ERR missing nobody isn't a recipient
      > FETCH 1 0
      ERR syntax '0' isn't a count from 1 to 10000
      > DELIVERIES 1
      OK 17
      """)
  })
}

// ## Queries

test "a holder stays on a sheet's withdrawal list until they're sent its current revision" {
  with_three_holders(() => converse("""
    > STAGE WALL 2 5
    > SELECT crux
    > COMMIT
    OK 4
    > STAGE WALL 10 5
    > SELECT bolt
    > COMMIT
    OK 5
    > SUPERSEDED WALL
    LIST 2
    acme A
    crux 2
    > HOLDINGS acme
    LIST 2
    PLAN A current
    WALL A outstanding 10
    > INCLUDE WALL
    > SELECT acme bolt
    > COMMIT
    OK 6
    > SUPERSEDED WALL
    LIST 1
    crux 2
    > REVISIONS WALL
    LIST 3
    A 1
    2 4
    10 5
    """))
}

test "the register lists its recipients, sheets and issues" {
  with_three_holders(() => {
    converse("""
      > RECIPIENTS
      LIST 3
      acme
      bolt
      crux
      > SHEETS
      LIST 3
      PLAN A
      ROOF A
      WALL A
      """)
    issue(4, "STAGE KEY A 1 5/WALL", "acme")
    converse("> SHOW KEY A\nLIST 2\ndetail 1\nreference 5/WALL")

    issues = send("ann", "ISSUES")
    expect issues.starts_with("LIST 4\n1 20") and issues.ends_with("Z ann")
    for query in ["SHOW PLAN B", "HOLDINGS nobody", "REVISIONS DOOR", "SUPERSEDED DOOR"] {
      expect send("ann", query).starts_with("ERR missing ")
    }
  })
}

test "an issue is recorded with its own drafter, and the time of its commit" {
  with_three_holders(() => {
    open("other", "bob")
    converse("> STAGE WALL B 5\n> SELECT acme", "other")
    wait(1m)
    earliest = Clock.now()
    converse("> COMMIT\nOK 4", "other")
    latest = Clock.now()

    words = send("ann", "ISSUES").lines()[4].words().map(word => Text(word))
    expect words[0] == "4" and words[2] == "bob"
    expect time.parse(words[1]) is some(at) and earliest <= at <= latest
  })
}
