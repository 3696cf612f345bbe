// Runs the built server at its largest sizes, on real sockets and a real disk: a full register with
// the longest names, a full draft, issues at both of their limits, and the longest returns.
import settings
import tasks
import server/listener { Connection }
import ./client { ask, confirm, with_server, with_session }
import ./samples { add_recipients, mark, max_recipients, max_sheets, name, names, stage_sheets }

const too_large =
  "ERR limit the issue is too large, so send fewer sheets or select fewer recipients"

fn issue_at_the_limits(edit connection: Connection) {
  add_recipients(edit connection, max_recipients)
  confirm(edit connection, "RECIPIENT extra", "ERR limit the register has room for 1000 recipients")

  // Forty sets have 19,600,000 references.
  stage_sheets(edit connection, max_sheets, label: 1, reference_count: 49)
  confirm(edit connection, "STAGE EXTRA A", "ERR limit a draft can stage 10000 sheets")
  confirm(edit connection, "SELECT {names(0, count: 41)}")
  confirm(edit connection, "CHECK", too_large)
  confirm(edit connection, "DESELECT {name(40)}")
  confirm(edit connection, "RESUME")
  confirm(edit connection, "CHECK", "LIST 400000")
  confirm(edit connection, "COMMIT", "OK 1")

  // That makes 400,000 withdrawals, which leaves room for 100,000 deliveries.
  stage_sheets(edit connection, max_sheets, label: 2, reference_count: 49)
  confirm(edit connection, "SELECT {names(0, count: 11)}")
  confirm(edit connection, "CHECK", too_large)
  confirm(edit connection, "DESELECT {name(10)}")
  confirm(edit connection, "CHECK", "LIST 500000")
  confirm(edit connection, "COMMIT", "OK 2")

  confirm(edit connection, "STAGE EXTRA A")
  confirm(edit connection, "CHECK", "ERR limit the register has room for 10000 sheets")
}

fn read_back(edit connection: Connection) {
  confirm(edit connection, "SHEETS", "LIST 10000")
  confirm(edit connection, "SUPERSEDED {name(0)}", "LIST 30")
  confirm(edit connection, "WITHDRAWALS 2", "OK 1")
  for _ in 0..39 { confirm(edit connection, "FETCH 1 10000", "LIST 10000 more") }
  confirm(edit connection, "FETCH 1 10000", "LIST 10000 end")
}

// One sheet pulls in all of the others, for a recipient who has none.
fn issue_to_newcomer(edit connection: Connection, number: Int) {
  confirm(edit connection, "INCLUDE {name(0)}")
  confirm(edit connection, "SELECT {name(number)}")
  if not ask(edit connection, "COMMIT").starts_with("OK ") { panic("the issue was refused") }
  confirm(edit connection, "HOLDINGS {name(number)}", "LIST 10000")
}

// Ten recipients and the five newcomers are up to date, and 30 hold an old revision of every sheet.
fn catch_up_at_the_limits(edit connection: Connection) {
  newcomers = names(100, count: 5)
  confirm(edit connection, "UPDATE {names(0, count: 36)}")
  confirm(edit connection, "CHECK", too_large)
  confirm(edit connection, "DESELECT {name(35)}")
  confirm(edit connection, "UPDATE {newcomers}")
  confirm(edit connection, "COMMIT", "OK 8")

  // An updated recipient's references count even if it's sent nothing.
  confirm(edit connection, "UPDATE {names(0, count: 36)} {newcomers}")
  confirm(edit connection, "CHECK", too_large)
  confirm(edit connection, "DISCARD")

  // A holder's count only if it's sent the circulated sheet.
  confirm(edit connection, "CIRCULATE ON")
  confirm(edit connection, "INCLUDE {name(0)}")
  confirm(edit connection, "CHECK", "LIST 10")
  confirm(edit connection, "STAGE {name(0)} C {mark(1)}")
  confirm(edit connection, "CHECK", too_large)
}

fn return_from(first: Int, most: Int = 991) -> Text {
  "RETURN {name(0)} {names(first, Size(min(most, max_sheets - first)))}"
}

fn return_at_the_limits(edit connection: Connection) {
  // No part of the circle can go back without the rest.
  if not ask(edit connection, return_from(0)).starts_with("ERR broken ") {
    panic("the return wasn't refused as broken")
  }

  confirm(edit connection, return_from(0, most: max_sheets), "OK 9")

  // Sheets with no references can go back a part at a time.
  stage_sheets(edit connection, max_sheets, label: 3)
  confirm(edit connection, "SELECT {name(0)}")
  confirm(edit connection, "COMMIT", "OK 10")

  for part in 0..11 {
    confirm(edit connection, return_from(991 * part), "OK {11 + part}")
  }

  confirm(edit connection, "HOLDINGS {name(0)}", "LIST 0")
  confirm(edit connection, "WITHDRAWALS 11", "OK 1")
  confirm(edit connection, "FETCH 1 10000", "LIST 991 end")
}

fn main() {
  port = settings.port("PORT") else panic("PORT isn't set")
  with_server(port, () => with_session(port, issue_at_the_limits))
  with_server(port, () => {
    with_session(port, read_back)
    _ = tasks.map_index(5, i => with_session(port, it => issue_to_newcomer(edit it, 100 + i)))
    with_session(port, catch_up_at_the_limits)
    with_session(port, return_at_the_limits)
  })
}
