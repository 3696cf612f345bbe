// Editing a draft, and what CHECK says of it.
import server/scenarios
import ./helpers {
  converse, held, issue, open, send, with_recipients, with_server, with_three_holders,
}

with scenarios

// ## Drafts

test "a draft is edited, and belongs to its session" {
  with_server(() => {
    converse("""
      > RECIPIENT acme
      > RECIPIENT bolt
      > STAGE wall a 5
      > STAGE PLAN A 1 5/WALL
      > STAGE PLAN B 1 5/WALL
      > STAGE ROOF A
      > UNSTAGE roof
      > SELECT Bolt acme acme
      > DESELECT bolt
      > SELECT bolt nobody
      ERR missing nobody isn't a recipient
      > DESELECT acme bolt
      ERR missing bolt isn't selected
      > UNSTAGE ROOF
      ERR missing ROOF isn't in the draft
      > INCLUDE ROOF
      ERR missing ROOF has never been issued
      > DRAFT
      LIST 3
      staged PLAN B
      staged WALL A
      selected acme
      """)
    open("other")
    expect send("other", "DRAFT") == "LIST 0"
    converse("> DISCARD\n> DRAFT\nLIST 0")
  })
}

test "a sheet has 250 details and 250 references at most, and a hold comes before that limit" {
  with_server(() => {
    most = List.filled_by(250, i => "{i} {i}/WALL").join(" ")
    too_many = "STAGE PLAN A {most} {each("X", "X/WALL")}"
    converse("""
      > STAGE PLAN A {most}
      > {too_many}
      ERR limit a sheet can have 250 details and 250 references
      > COMMIT
      {held}
      > {too_many}
      {held}
      """)
  })
}

test "a STAGE is refused for its syntax, then its size, then its label, however it's spaced" {
  with_three_holders(() => {
    details = List.filled_by(251, i => "{i}").join(" ")
    expect send("ann", "\rSTAGE\u{c}ROOF B\t1") == "OK"
    converse("""
      > STAGE WALL A {details}
      ERR limit a sheet can have 250 details and 250 references
      > STAGE WALL A/B {details}
      ERR syntax 'A%2FB' isn't a revision label
      > DRAFT
      LIST 1
      staged ROOF B
      """)
  })
}

// ## Checks

test "a check reports what leads nowhere, and what each recipient would get" {
  with_server(() => converse("""
    > RECIPIENT acme
    > RECIPIENT bolt
    > CHECK
    LIST 0
    > SELECT acme
    > STAGE PLAN A 5/WALL 6/WALL 1/ROOF
    > STAGE WALL A 5
    > CHECK
    LIST 4
    broken acme PLAN 6/WALL no-such-detail
    broken acme PLAN 1/ROOF no-such-sheet
    deliver acme PLAN A chosen
    deliver acme WALL A chosen
    """))
}

test "a check lists what's broken, blocked and stranded, and then the issue" {
  with_three_holders(() => {
    issue(4, "STAGE PLAN B 4/WALL", "bolt")
    issue(5, "STAGE WALL B 5", "crux")
    issue(6, "STAGE KEY A 1/ROOF", "crux")
    converse("""
      > STAGE ROOF B 2
      > SELECT crux
      > UPDATE bolt
      > CHECK
      LIST 5
      broken crux KEY 1/ROOF no-such-detail
      blocked bolt WALL A B
      stranded KEY 1/ROOF
      deliver crux ROOF B chosen
      withdraw crux ROOF A replaced B
      > COMMIT
      ERR broken 1/ROOF on KEY leads nowhere for crux
      """)
  })
}

test "a check says when there are more broken references than it lists" {
  with_server(() => {
    converse("> RECIPIENT acme\n> SELECT acme")
    references = List.filled_by(250, i => "{i}/GONE").join(" ")
    for sheet in 0..4 { converse("> STAGE {sheet} A {references}") }
    expect send("ann", "CHECK").starts_with("LIST 1004\n")

    converse("> STAGE 4 A 1/GONE")
    reply = send("ann", "CHECK")
    expect reply.starts_with("LIST 1006\n") and reply.contains("\nmore-broken acme\n")
  })
}

// ## Stranded references

fn stranded_lines() -> List<Text> {
  lines = send("ann", "CHECK").lines().map(line => Text(line))
  expect lines[0] == "LIST {lines.size - 1}"
  lines.filter(line => line.starts_with("stranded "))
}

test "CHECK warns of a reference to a detail that the draft drops, and COMMIT goes ahead" {
  with_three_holders(() => {
    converse("""
      > STAGE WALL B 4
      > SELECT bolt
      > CHECK
      LIST 4
      stranded PLAN 5/WALL
      withdraw acme WALL A outstanding B
      deliver bolt WALL B chosen
      withdraw bolt WALL A replaced B
      > COMMIT
      OK 4
      > STAGE WALL C 4
      > SELECT bolt
      """)
    expect stranded_lines().is_empty()
  })
}

test "a reference is stranded whether or not anyone holds it, until its sheet is staged" {
  with_three_holders(() => converse("""
    > STAGE WALL B 4
    > CIRCULATE ON
    > CHECK
    LIST 6
    broken acme PLAN 5/WALL no-such-detail
    stranded PLAN 5/WALL
    deliver acme WALL B update
    withdraw acme WALL A replaced B
    deliver bolt WALL B update
    withdraw bolt WALL A replaced B
    > CIRCULATE OFF
    > RETURN acme PLAN
    OK 4
    > CHECK
    LIST 3
    stranded PLAN 5/WALL
    withdraw acme WALL A outstanding B
    withdraw bolt WALL A outstanding B
    > STAGE PLAN B 4/WALL
    > CHECK
    LIST 2
    withdraw acme WALL A outstanding B
    withdraw bolt WALL A outstanding B
    """))
}

test "stranded references are on current revisions, in the order of their sheets and then SHOW's" {
  with_three_holders(() => {
    issue(4, "STAGE KEY A 5/WALL 1/ROOF 4/WALL", "crux")
    converse("""
      > STAGE WALL B 6
      > STAGE ROOF B 2
      > CHECK
      LIST 8
      stranded KEY 5/WALL
      stranded KEY 1/ROOF
      stranded KEY 4/WALL
      stranded PLAN 5/WALL
      withdraw acme WALL A outstanding B
      withdraw bolt WALL A outstanding B
      withdraw crux ROOF A outstanding B
      withdraw crux WALL A outstanding B
      > DISCARD
      """)
    issue(5, "STAGE PLAN B 4/WALL", "bolt")
    converse("> STAGE WALL B 4")
    expect stranded_lines() == ["stranded KEY 5/WALL"]
  })
}

test "an included sheet's references can be stranded, and any number of them are listed" {
  with_recipients(() => {
    sheets = ["A", "A-10", "A-9", "A.1", "A1", "A_1"]
    details = List.filled_by(250, i => "{250 - i}")
    for sheet in sheets.reversed() {
      converse("> STAGE {sheet} A {details.map(it => "{it}/WALL").join(" ")}")
    }

    issue(1, "STAGE WALL A {details.join(" ")}", "acme")
    converse("> STAGE WALL B\n> INCLUDE A1")
    expect stranded_lines()
      == sheets.flat_map(sheet => details.map(it => "stranded {sheet} {it}/WALL"))
  })
}

test "a reference that's stranded only since the CHECK doesn't stop the issue" {
  with_three_holders(() => {
    converse("> STAGE WALL B 5\n> SELECT bolt")
    expect stranded_lines().is_empty()
    open("bob", "bob")
    issue(4, "STAGE KEY A 4/WALL", "acme", "bob")
    converse("> COMMIT\nOK 5")
  })
}
