// Runs the built server at its largest sizes, on real sockets and a real disk: a full register with
// the longest names, a full draft, issues at both of their limits, and the longest returns.
import settings
import tasks
import server/listener { Connection }
import ./client { ask, confirm, with_server, with_session }

const sheet_count = 10_000

const too_large =
  "ERR limit the issue is too large, so send fewer sheets or select fewer recipients"

fn sheet(number: Int) -> Text { (number % sheet_count).zero_pad(32) }
fn recipients(count: Size) -> Text { List.filled_by(count, i => i.zero_pad(32)).join(" ") }

// Each sheet has one detail, and refers to the next 49 sheets, around in a circle.
fn stage_every_sheet(edit connection: Connection, label: Int) {
  detail = 1.zero_pad(16)
  for number in 0..sheet_count {
    references = List.filled_by(49, i => "{detail}/{sheet(number + i + 1)}").join(" ")
    confirm(edit connection, "STAGE {sheet(number)} {label.zero_pad(16)} {detail} {references}")
  }
}

fn issue_at_the_limits(edit connection: Connection) {
  for number in 0..1_000 { confirm(edit connection, "RECIPIENT {number.zero_pad(32)}") }
  confirm(edit connection, "RECIPIENT extra", "ERR limit the register has room for 1000 recipients")

  // Forty sets have 19,600,000 references.
  stage_every_sheet(edit connection, 1)
  confirm(edit connection, "STAGE EXTRA A", "ERR limit a draft can stage 10000 sheets")
  confirm(edit connection, "SELECT {recipients(41)}")
  confirm(edit connection, "CHECK", too_large)
  confirm(edit connection, "DESELECT {40.zero_pad(32)}")
  confirm(edit connection, "RESUME")
  confirm(edit connection, "CHECK", "LIST 400000")
  confirm(edit connection, "COMMIT", "OK 1")

  // That makes 400,000 withdrawals, which leaves room for 100,000 deliveries.
  stage_every_sheet(edit connection, 2)
  confirm(edit connection, "SELECT {recipients(11)}")
  confirm(edit connection, "CHECK", too_large)
  confirm(edit connection, "DESELECT {10.zero_pad(32)}")
  confirm(edit connection, "CHECK", "LIST 500000")
  confirm(edit connection, "COMMIT", "OK 2")

  confirm(edit connection, "STAGE EXTRA A")
  confirm(edit connection, "CHECK", "ERR limit the register has room for 10000 sheets")
}

fn read_back(edit connection: Connection) {
  confirm(edit connection, "SHEETS", "LIST 10000")
  confirm(edit connection, "SUPERSEDED {sheet(0)}", "LIST 30")
  confirm(edit connection, "WITHDRAWALS 2", "OK 1")
  for _ in 0..39 { confirm(edit connection, "FETCH 1 10000", "LIST 10000 more") }
  confirm(edit connection, "FETCH 1 10000", "LIST 10000 end")
}

// One sheet pulls in all of the others, for a recipient who has none.
fn issue_to_newcomer(edit connection: Connection, number: Int) {
  confirm(edit connection, "INCLUDE {sheet(0)}")
  confirm(edit connection, "SELECT {number.zero_pad(32)}")
  if not ask(edit connection, "COMMIT").starts_with("OK ") { panic("the issue was refused") }
  confirm(edit connection, "HOLDINGS {number.zero_pad(32)}", "LIST 10000")
}

// Ten recipients and the five newcomers are up to date, and 30 hold an old revision of every sheet.
fn catch_up_at_the_limits(edit connection: Connection) {
  newcomers = List.filled_by(5, i => (100 + i).zero_pad(32)).join(" ")
  confirm(edit connection, "UPDATE {recipients(36)}")
  confirm(edit connection, "CHECK", too_large)
  confirm(edit connection, "DESELECT {35.zero_pad(32)}")
  confirm(edit connection, "UPDATE {newcomers}")
  confirm(edit connection, "COMMIT", "OK 8")

  // An updated recipient's references count even if it's sent nothing.
  confirm(edit connection, "UPDATE {recipients(36)} {newcomers}")
  confirm(edit connection, "CHECK", too_large)
  confirm(edit connection, "DISCARD")

  // A holder's count only if it's sent the circulated sheet.
  confirm(edit connection, "CIRCULATE ON")
  confirm(edit connection, "INCLUDE {sheet(0)}")
  confirm(edit connection, "CHECK", "LIST 10")
  confirm(edit connection, "STAGE {sheet(0)} C {1.zero_pad(16)}")
  confirm(edit connection, "CHECK", too_large)
}

fn return_from(first: Int, most: Int = 991) -> Text {
  sheets = List.filled_by(Size(min(most, sheet_count - first)), i => sheet(first + i))
  "RETURN {0.zero_pad(32)} {sheets.join(" ")}"
}

fn return_at_the_limits(edit connection: Connection) {
  // No part of the circle can go back without the rest.
  if not ask(edit connection, return_from(0)).starts_with("ERR broken ") {
    panic("the return wasn't refused as broken")
  }

  confirm(edit connection, return_from(0, most: sheet_count), "OK 9")

  // Sheets with no references can go back a part at a time.
  for number in 0..sheet_count { confirm(edit connection, "STAGE {sheet(number)} D") }
  confirm(edit connection, "SELECT {0.zero_pad(32)}")
  confirm(edit connection, "COMMIT", "OK 10")

  for part in 0..11 {
    confirm(edit connection, return_from(991 * part), "OK {11 + part}")
  }

  confirm(edit connection, "HOLDINGS {0.zero_pad(32)}", "LIST 0")
  confirm(edit connection, "WITHDRAWALS 11", "OK 1")
  confirm(edit connection, "FETCH 1 10000", "LIST 991 end")
}

fn main() {
  port = settings.port("PORT") else panic("PORT isn't set")
  with_server(port, () => with_session(port, issue_at_the_limits))
  with_server(port, () => {
    with_session(port, read_back)
    _ = tasks.map_index(5, i => with_session(port, it => issue_to_newcomer(edit it, 100 + i)))
    with_session(port, catch_up_at_the_limits)
    with_session(port, return_at_the_limits)
  })
}
