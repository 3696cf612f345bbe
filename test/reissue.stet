// Times a reissue on the built server. The limits that keep an issue short count the references in
// the resulting sets, so those on the old revisions of its chosen sheets mustn't add to its time.
import settings
import server/listener { Connection }
import ./client { confirm, with_server, with_session }
import ./samples { add_recipients, include_sheets, names, stage_sheets }

const sheet_count = 2_000
const group_size = 10

// A plain group's old sheets have no references, and a dense one's have as many as a draft allows.
table Group | first: Int | reference_count: Size {
  plain     | 0          | 0
  dense     | group_size | 249
}

fn Group.members(self) -> Text { names(@first, group_size) }

fn issue_every_sheet(edit connection: Connection, group: Group, issue: Int) {
  stage_sheets(edit connection, sheet_count, label: issue, reference_count: group.reference_count)
  confirm(edit connection, "SELECT {group.members()}")
  confirm(edit connection, "COMMIT", "OK {issue}")
}

fn time_check(edit connection: Connection, group: Group, line_count: Int) -> Duration {
  confirm(edit connection, "SELECT {group.members()}")
  start = Clock.monotonic()
  confirm(edit connection, "CHECK", "LIST {line_count}")
  elapsed = Clock.monotonic() - start
  confirm(edit connection, "DESELECT {group.members()}")
  elapsed
}

// The groups take turns and their best times count, since the machine may be busy.
fn compare_groups(edit connection: Connection, what: Str, line_count: Int) {
  var plain: Duration = forever, dense: Duration = forever
  for _ in 0..5 {
    plain = min(plain, time_check(edit connection, :plain, line_count))
    dense = min(dense, time_check(edit connection, :dense, line_count))
  }

  if dense > plain * 3 {
    panic("{what} took {dense} where the old sheets had references, and {plain} where they hadn't")
  }
}

fn reissue(edit connection: Connection) {
  add_recipients(edit connection, 2 * group_size)
  issue_every_sheet(edit connection, :plain, issue: 1)
  issue_every_sheet(edit connection, :dense, issue: 2)

  // One group is sent every sheet, and both groups withdraw every sheet.
  list_size = group_size * sheet_count
  for (what, detail) in [("keeping the details", 1), ("renumbering the details", 2)] {
    stage_sheets(edit connection, sheet_count, label: 3, detail: detail, reference_count: 1)
    compare_groups(edit connection, what, line_count: 3 * list_size)
  }

  // Once someone else has been issued them, only the group that's sent them withdraws anything.
  confirm(edit connection, "RECIPIENT other")
  confirm(edit connection, "SELECT other")
  confirm(edit connection, "COMMIT", "OK 3")
  include_sheets(edit connection, sheet_count)
  compare_groups(edit connection, "including the renumbered sheets", line_count: 2 * list_size)
}

fn main() {
  port = settings.port("PORT") else panic("PORT isn't set")
  with_server(port, () => with_session(port, reissue))
}
