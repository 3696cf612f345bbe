// What COMMIT sends to the selected recipients, and when it refuses to.
import server/scenarios
import ./helpers { converse, issue, open, race, send, with_recipients, with_three_holders }

with scenarios

// ## Issues

test "each recipient is sent what its own set needs" {
  with_three_holders(() => {
    issue(4, "INCLUDE PLAN", "bolt")
    converse("""
      > STAGE WALL B 5 6
      > SELECT acme
      > COMMIT
      OK 5
      > STAGE PLAN B 1 6/WALL
      > SELECT acme bolt crux
      > CHECK
      LIST 8
      deliver acme PLAN B chosen
      withdraw acme PLAN A replaced B
      deliver bolt PLAN B chosen
      deliver bolt WALL B needed-by PLAN
      withdraw bolt PLAN A replaced B
      withdraw bolt WALL A replaced B
      deliver crux PLAN B chosen
      deliver crux WALL B needed-by PLAN
      > COMMIT
      OK 6
      > DRAFT
      LIST 0
      """)
  })
}

test "a detail can't be dropped until the sheets that refer to it are revised" {
  with_three_holders(() => {
    issue(4, "INCLUDE PLAN", "bolt")
    converse("""
      > STAGE WALL B 6
      > SELECT acme
      > COMMIT
      ERR broken 5/WALL on PLAN leads nowhere for acme
      > RESUME
      > STAGE PLAN B 1 6/WALL
      > COMMIT
      OK 5
      > INCLUDE WALL
      > SELECT bolt
      > CHECK
      LIST 4
      deliver bolt PLAN B follows WALL
      deliver bolt WALL B chosen
      withdraw bolt PLAN A replaced B
      withdraw bolt WALL A replaced B
      > COMMIT
      OK 6
      """)
  })
}

test "an issue has to send somebody something" {
  with_three_holders(() => converse("""
    > STAGE WALL B 5
    > COMMIT
    ERR empty nobody would be sent anything
    > DISCARD
    > INCLUDE WALL
    > SELECT acme
    > COMMIT
    ERR empty nobody would be sent anything
    """))
}

test "a sheet is either staged or included, and an included one goes at its newest revision" {
  with_three_holders(() => {
    converse("""
      > INCLUDE WALL
      > INCLUDE ROOF
      > STAGE ROOF B
      > INCLUDE ROOF
      ERR exists ROOF is already staged
      > DRAFT
      LIST 2
      staged ROOF B
      included WALL
      > UNSTAGE ROOF
      > SELECT crux
      """)
    open("other", "bob")
    converse("> STAGE WALL B 5\n> SELECT acme\n> COMMIT\nOK 4", "other")
    converse("> CHECK\nLIST 1\ndeliver crux WALL B chosen")
  })
}

test "a label is never reused, even once it's superseded or in another case" {
  with_three_holders(() => converse("""
    > STAGE WALL B 5
    > SELECT acme bolt
    > COMMIT
    OK 4
    > STAGE wall a 5
    ERR used WALL A was in issue 1
    > STAGE WALL B 5
    ERR used WALL B was in issue 4
    """))
}

// Ann and bob each stage a revision, and commit it to acme at once. The replies are sorted.
fn commit_together(from_ann: Str, from_bob: Str) -> List<Text> {
  open("bob", "bob")
  converse("> STAGE {from_ann}\n> SELECT acme")
  converse("> STAGE {from_bob}\n> SELECT acme", "bob")
  race("COMMIT", "COMMIT").sorted()
}

test "of two drafters who issue the same label at once, one succeeds" {
  with_three_holders(() => {
    expect commit_together("WALL B 5 6", "WALL B 5 7") == ["ERR used WALL B was in issue 4", "OK 4"]
  })
}

test "a drafter can't supersede a revision that came out after they staged theirs" {
  with_three_holders(() => {
    replies = commit_together("WALL B 5", "WALL C 5")
    expect replies[0].starts_with("ERR outdated WALL ") and replies[1] == "OK 4"
  })
}

test "a draft that's out of date is refused until its sheet is staged again or unstaged" {
  with_three_holders(() => {
    converse("> STAGE WALL C 5\n> STAGE DOOR A\n> SELECT acme")
    open("other", "bob")
    converse("> STAGE WALL B 5\n> SELECT acme\n> COMMIT\nOK 4", "other")
    converse("""
      > CHECK
      ERR outdated WALL B was issued after you staged C
      > {each("STAGE WALL C 5", "UNSTAGE WALL")}
      > COMMIT
      OK 5
      """)
  })
}

test "two issues that are each sound can't break a reference between them" {
  with_three_holders(() => {
    converse("> STAGE WALL B 5 6\n> SELECT acme\n> COMMIT\nOK 4")
    expect commit_together("WALL C 5", "DOOR A 6/WALL")
      == ["ERR broken 6/WALL on DOOR leads nowhere for acme", "OK 5"]
  })
}

// ## Withdrawn details

// After this, WALL B has dropped detail 5, and bolt still holds WALL A.
fn with_withdrawn_detail(scenario: fn()) {
  with_recipients(() => {
    issue(1, "STAGE WALL A 4 5", "acme bolt")
    issue(2, "STAGE WALL B 4", "acme")
    scenario()
  })
}

test "a new sheet can't rely on a detail that's only on a superseded revision" {
  with_withdrawn_detail(() => {
    converse("""
      > STAGE PLAN A 5/WALL
      > SELECT bolt
      > CHECK
      LIST 2
      broken bolt PLAN 5/WALL withdrawn-detail
      deliver bolt PLAN A chosen
      > COMMIT
      ERR broken 5/WALL on PLAN leads nowhere for bolt
      > RESUME
      > SELECT acme
      > CHECK
      LIST 4
      broken acme PLAN 5/WALL no-such-detail
      broken bolt PLAN 5/WALL withdrawn-detail
      deliver acme PLAN A chosen
      deliver bolt PLAN A chosen
      """)
    expect send("ann", "ISSUES").starts_with("LIST 2\n")
  })
}

test "a detail that's on both the held and the current revision brings no replacement" {
  with_withdrawn_detail(() => converse("""
    > STAGE PLAN A 4/WALL
    > SELECT bolt
    > CHECK
    LIST 1
    deliver bolt PLAN A chosen
    > COMMIT
    OK 3
    > HOLDINGS bolt
    LIST 2
    PLAN A current
    WALL A outstanding B
    """))
}

test "a staged revision can bring a withdrawn detail back" {
  with_withdrawn_detail(() => converse("""
    > STAGE PLAN A 5/WALL
    > STAGE WALL C 4 5
    > SELECT bolt
    > COMMIT
    OK 3
    > DELIVERIES 3
    OK 1
    > FETCH 1 10
    LIST 2 end
    bolt PLAN A chosen
    bolt WALL C chosen
    """))
}

test "a withdrawn detail stops a sheet that the server adds, but not one that's already held" {
  with_recipients(() => {
    converse("> STAGE WALL A 5")
    issue(1, "STAGE PLAN A 1 5/WALL", "acme")
    issue(2, "INCLUDE WALL", "bolt")
    issue(3, "STAGE WALL B 6", "crux")
    converse("""
      > STAGE KEY A 1/PLAN
      > SELECT acme bolt
      > CHECK
      LIST 4
      broken bolt PLAN 5/WALL withdrawn-detail
      deliver acme KEY A chosen
      deliver bolt KEY A chosen
      deliver bolt PLAN A needed-by KEY
      > DESELECT bolt
      > INCLUDE PLAN
      > COMMIT
      OK 4
      > DELIVERIES 4
      OK 1
      > FETCH 1 10
      LIST 1 end
      acme KEY A chosen
      """)
  })
}

test "withdrawn details are ordered and limited along with the other broken references" {
  with_withdrawn_detail(() => {
    converse("""
      > STAGE ROOF A 5/WALL
      > STAGE PLAN A 9/WALL 5/WALL 1/GONE
      > SELECT bolt
      > CHECK
      LIST 6
      broken bolt PLAN 9/WALL no-such-detail
      broken bolt PLAN 5/WALL withdrawn-detail
      broken bolt PLAN 1/GONE no-such-sheet
      broken bolt ROOF 5/WALL withdrawn-detail
      deliver bolt PLAN A chosen
      deliver bolt ROOF A chosen
      """)
    references = List.filled_by(249, i => "{i}/GONE").join(" ")
    for sheet in 0..4 { converse("> STAGE {sheet} A {references}") }
    expect send("ann", "CHECK").starts_with("LIST 1006\n")

    converse("> STAGE SITE A 5/WALL")
    reply = send("ann", "CHECK")
    expect reply.starts_with("LIST 1008\n")
    expect reply.contains("\nbroken bolt ROOF 5/WALL withdrawn-detail\nmore-broken bolt\n")
  })
}
