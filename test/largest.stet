// Runs the built server at its largest sizes, on real sockets and a real disk: a full register with
// the longest names, a full draft, issues at both of their limits, and the longest returns.
import settings
import tasks
import server/listener { Connection }
import ./client { ask, confirm, with_server, with_session }
import ./samples { add_recipients, mark, max_recipients, max_sheets, name, names, stage_sheets }

const too_large =
  "ERR limit the issue is too large, so send fewer sheets or select fewer recipients"

fn issue_at_the_limits(edit connection: Connection) {
  add_recipients(edit connection, max_recipients)
  confirm(edit connection, "RECIPIENT extra", "ERR limit the register has room for 1000 recipients")

  // Forty sets have 19,600,000 references.
  stage_sheets(edit connection, max_sheets, label: 1, reference_count: 49)
  confirm(edit connection, "STAGE EXTRA A", "ERR limit a draft can stage 10000 sheets")
  confirm(edit connection, "SELECT {names(0, count: 41)}")
  confirm(edit connection, "CHECK", too_large)
  confirm(edit connection, "DESELECT {name(40)}")
  confirm(edit connection, "RESUME")
  confirm(edit connection, "CHECK", "LIST 400000")
  confirm(edit connection, "COMMIT", "OK 1")

  // That makes 400,000 withdrawals, which leaves room for 100,000 deliveries.
  stage_sheets(edit connection, max_sheets, label: 2, reference_count: 49)
  confirm(edit connection, "SELECT {names(0, count: 11)}")
  confirm(edit connection, "CHECK", too_large)
  confirm(edit connection, "DESELECT {name(10)}")
  confirm(edit connection, "CHECK", "LIST 500000")
  confirm(edit connection, "COMMIT", "OK 2")

  confirm(edit connection, "STAGE EXTRA A")
  confirm(edit connection, "CHECK", "ERR limit the register has room for 10000 sheets")
}

fn read_back(edit connection: Connection) {
  confirm(edit connection, "SHEETS", "LIST 10000")
  confirm(edit connection, "SUPERSEDED {name(0)}", "LIST 30")
  confirm(edit connection, "WITHDRAWALS 2", "OK 1")
  for _ in 0..39 { confirm(edit connection, "FETCH 1 10000", "LIST 10000 more") }
  confirm(edit connection, "FETCH 1 10000", "LIST 10000 end")
}

// One sheet pulls in all of the others, for a recipient who has none.
fn issue_to_newcomer(edit connection: Connection, number: Int) {
  confirm(edit connection, "INCLUDE {name(0)}")
  confirm(edit connection, "SELECT {name(number)}")
  if not ask(edit connection, "COMMIT").head.starts_with("OK ") { panic("the issue was refused") }
  confirm(edit connection, "HOLDINGS {name(number)}", "LIST 10000")
}

// Ten recipients and the five newcomers are up to date, and 30 hold an old revision of every sheet.
fn catch_up_at_the_limits(edit connection: Connection) {
  newcomers = names(100, count: 5)
  confirm(edit connection, "UPDATE {names(0, count: 36)}")
  confirm(edit connection, "CHECK", too_large)
  confirm(edit connection, "DESELECT {name(35)}")
  confirm(edit connection, "UPDATE {newcomers}")
  confirm(edit connection, "COMMIT", "OK 8")

  // An updated recipient's references count even if it's sent nothing.
  confirm(edit connection, "UPDATE {names(0, count: 36)} {newcomers}")
  confirm(edit connection, "CHECK", too_large)
  confirm(edit connection, "DISCARD")

  // A holder's count only if it's sent the circulated sheet.
  confirm(edit connection, "CIRCULATE ON")
  confirm(edit connection, "INCLUDE {name(0)}")
  confirm(edit connection, "CHECK", "LIST 10")
  confirm(edit connection, "STAGE {name(0)} C {mark(1)}")
  confirm(edit connection, "CHECK", too_large)
}

// The first recipient hands back that many sheets.
fn return_request(first: Int, count: Size) -> Text { "RETURN {name(0)} {names(first, count)}" }

// No part of the circle can go back without the rest.
fn return_the_whole_set(edit connection: Connection) {
  broken = "ERR broken {mark(1)}/{name(0)} on {name(9_951)} would lead nowhere for {name(0)}"
  confirm(edit connection, return_request(0, count: 5_000), broken)
  confirm(edit connection, return_request(0, count: max_sheets), "OK 9")
}

fn read_back_the_return(edit connection: Connection) {
  confirm(edit connection, "HOLDINGS {name(0)}", "LIST 0")
  confirm(edit connection, "WITHDRAWALS 9", "OK 1")
  expected = List.filled_by(max_sheets, i => "{name(0)} {name(i)} {mark(2)} returned {mark(2)}")
  page = ask(edit connection, "FETCH 1 10000")
  if page.head != "LIST 10000 end" or page.lines != expected { panic("the return's list is wrong") }

  confirm(edit connection, "x".repeat(500_000), "BYE the line is too long")
}

// Sheets with no references can go back a part at a time.
fn return_in_parts(edit connection: Connection) {
  stage_sheets(edit connection, max_sheets, label: 3)
  confirm(edit connection, "SELECT {name(0)}")
  confirm(edit connection, "COMMIT", "OK 10")

  for part in 0..10 {
    confirm(edit connection, return_request(1_000 * part, count: 1_000), "OK {11 + part}")
  }

  confirm(edit connection, "HOLDINGS {name(0)}", "LIST 0")
  confirm(edit connection, "WITHDRAWALS 11", "OK 1")
  confirm(edit connection, "FETCH 1 10000", "LIST 1000 end")
}

fn main() {
  port = settings.port("PORT") else panic("PORT isn't set")
  with_server(port, () => with_session(port, issue_at_the_limits))
  with_server(port, () => {
    with_session(port, read_back)
    _ = tasks.map_index(5, i => with_session(port, it => issue_to_newcomer(edit it, 100 + i)))
    with_session(port, catch_up_at_the_limits)
    with_session(port, return_the_whole_set)
    with_session(port, read_back_the_return)
  })

  with_server(port, () => {
    with_session(port, read_back_the_return)
    with_session(port, return_in_parts)
  })
}
