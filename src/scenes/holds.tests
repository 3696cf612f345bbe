// What a session refuses after an earlier refusal, until RESUME or DISCARD.
import server/scenarios { DiskFault, set_disk_fault }
import ./helpers { converse, fetch_all, held, issue, send, with_server, with_three_holders }

with scenarios

// Sends the mistake and then the rest of an issue, without waiting for any reply.
fn expect_script_is_held(mistake: Str) {
  replies = send("ann", "{mistake}\nSTAGE WALL B 5\nSELECT acme\nCOMMIT\nCOMMIT").lines()
  expect replies.size == 5 and replies[3..].all(reply => reply == held)
}

test "a script with a mistaken edit doesn't issue what's left, which stays in the draft" {
  with_three_holders(() => {
    expect_script_is_held(each("STAGE ROOF A", "STAGE ROOF B 1/", "SELECT blot"))
    converse("> RESUME\n> COMMIT\nOK 4")
  })
}

test "a script with an unknown command or a refused COMMIT doesn't even stage what's left" {
  with_three_holders(() => {
    expect_script_is_held(each("STGAE ROOF B", "COMMIT"))
    converse("> RESUME\n> DRAFT\nLIST 0")
    issue(4, "STAGE WALL B 5", "acme")
  })
}

test "a refusal holds the draft just if its command could have changed the issue" {
  holding = "STAGE INCLUDE UNSTAGE SELECT UPDATE DESELECT CIRCULATE DISCARD COMMIT"
  harmless = """
    QUIT RECIPIENT CHECK DRAFT RESUME RETURN DELIVERIES WITHDRAWALS FETCH CLOSE
    RECIPIENTS HOLDINGS SHEETS REVISIONS SHOW SUPERSEDED ISSUES
    """
  with_server(() => {
    for (commands, code) in [(holding, "held"), (harmless, "empty")] {
      for command in commands.words() {
        expect send("ann", "{command} ? ? ?").starts_with("ERR syntax ")
        expect (command, send("ann", "COMMIT").words().get(1)) == (command, code)
        converse("> RESUME")
      }
    }
  })
}

test "a mistake that isn't about the draft doesn't hold it" {
  with_three_holders(() => {
    expect send("ann", each("", "RECIPIENT acme", "DRAFT 1")).starts_with("ERR ")
    converse("> STAGE WALL B 5\n> SELECT acme\n> COMMIT\nOK 4")
  })
}

test "a script's next issue isn't merged into a refused one" {
  with_three_holders(() => {
    converse("""
      > STAGE TENDER A 9/WALL
      > SELECT acme
      > COMMIT
      ERR broken 9/WALL on TENDER leads nowhere for acme
      """)
    requests = [
      "STAGE ROOF B 1", "SELECT crux", "COMMIT", "INCLUDE ROOF", "UNSTAGE TENDER", "UPDATE bolt",
      "DESELECT acme", "CIRCULATE ON",
    ]
    for request in requests { expect (request, send("ann", request)) == (request, held) }
    expect send("ann", "STAGE").starts_with("ERR syntax ")
    converse("""
      > DRAFT
      LIST 2
      staged TENDER A
      selected acme
      > RESUME
      > STAGE TENDER A 5/WALL
      > COMMIT
      OK 4
      """)
    expect fetch_all("DELIVERIES 4") == ["acme TENDER A chosen"]
  })
}

test "a refused edit stops only COMMIT, an unknown command stops edits, and a blank line nothing" {
  with_three_holders(() => {
    expect send("ann", "STAGE TENDER").starts_with("ERR syntax ")
    converse("""
      > STAGE EAVE A 1
      > SELECT acme
      > COMMIT
      {held}
      > SELECT crux
      {held}
      > RETURN crux ROOF
      OK 4
      > DISCARD
      > STAGE EAVE A 1
      """)
    expect send("ann", "") == "ERR unknown that isn't a command"
    converse("""
      > SELECT bolt
      > COMIT
      ERR unknown that isn't a command
      > SELECT crux
      {held}
      > RESUME
      > COMMIT
      OK 5
      """)
    expect fetch_all("DELIVERIES 5") == ["bolt EAVE A chosen"]
  })
}

test "a COMMIT that couldn't be saved stops edits too" {
  with_three_holders(() => {
    converse("> STAGE EAVE A 1\n> SELECT acme")
    (fault, code) = each((DiskFault.full, "down"), (DiskFault.error, "unsure"))
    set_disk_fault(fault)
    expect send("ann", "COMMIT").starts_with("ERR {code} ")
    converse("> SELECT crux\n{held}\n> DRAFT\nLIST 2\nstaged EAVE A\nselected acme")
  })
}

test "a carriage return doesn't join two requests, and CRLF still ends one" {
  with_three_holders(() => {
    expect send("ann", "STAGE ROOF B 1\rSTAGE EAVE A 2").starts_with("ERR syntax ")
    converse("> DRAFT\nLIST 0\n> SELECT crux\n{held}\n> RESUME")

    expect send("ann", "RETURN acme PLAN \rWALL").starts_with("ERR syntax ")
    converse("> HOLDINGS acme\nLIST 2\nPLAN A current\nWALL A current\n> COMMIT\n{held}\n> RESUME")

    expect send("ann", "STAGE ROOF B 1\r\nSELECT crux\r\nCOMMIT\r") == "OK\nOK\nOK 4"
    converse("> SHOW ROOF B\nLIST 1\ndetail 1")
  })
}

// `other` is a request that has nothing to do with a hold, whether or not it's refused.
type Kind = edit_draft | malformed_edit | commit | malformed_commit | unknown | release | other

table Step       | kind: Kind        | line: Str {
  stage          | :edit_draft       | "STAGE EAVE A 1"
  stage_broken   | :edit_draft       | "STAGE TENDER A 9/WALL"
  stage_used     | :edit_draft       | "STAGE WALL A"
  include        | :edit_draft       | "INCLUDE ROOF"
  unstage        | :edit_draft       | "UNSTAGE TENDER"
  select         | :edit_draft       | "SELECT acme"
  select_missing | :edit_draft       | "SELECT nobody"
  update         | :edit_draft       | "UPDATE bolt"
  deselect       | :edit_draft       | "DESELECT acme"
  circulate      | :edit_draft       | "CIRCULATE ON"
  bare_stage     | :malformed_edit   | "STAGE"
  bad_discard    | :malformed_edit   | "DISCARD all"
  commit         | :commit           | "commit"
  bad_commit     | :malformed_commit | "COMMIT now"
  misspelled     | :unknown          | "COMIT"
  resume         | :release          | "RESUME"
  discard        | :release          | "DISCARD"
  bad_resume     | :other            | "RESUME now"
  blank          | :other            | " \t"
  check          | :other            | "CHECK"
  return         | :other            | "RETURN crux ROOF"
  recipient      | :other            | "RECIPIENT dale"
}

test "whatever is sent, a refused draft stays as it was until RESUME or DISCARD" (steps: [Step]) {
  with_three_holders(() => {
    var refused_draft: Text? = none, is_commit_held = false
    for step in steps {
      draft = send("ann", "DRAFT")
      reply = send("ann", step.line)
      is_held = match step.kind {
        :edit_draft => refused_draft is not none
        :commit => is_commit_held
        else => false
      }

      expect (step, reply == held) == (step, is_held)
      if step.kind is :release {
        refused_draft = none
        is_commit_held = false
      } else if reply.starts_with("ERR ") and step.kind is not :other {
        is_commit_held = true
        if step.kind is :commit | :malformed_commit | :unknown { refused_draft = draft }
      }

      if refused_draft is some(kept) { expect send("ann", "DRAFT") == kept }
    }
  })
}
