// Times a reissue on the built server. The limits that keep an issue short count the references in
// the resulting sets, so those on the old revisions of its chosen sheets mustn't add to its time.
import settings
import server/listener { Connection }
import ./client { confirm, with_server, with_session }

const sheet_count = 2_000
const group_size = 10

fn group(name: Str) -> List<Text> { List.filled_by(group_size, i => "{name}-{i}") }

// Each sheet has one detail, and refers to the next few sheets, around in a circle.
fn stage_every_sheet(edit connection: Connection, label: Str, detail: Int, reference_count: Size) {
  for number in 0..sheet_count {
    references = List.filled_by(reference_count, i => "{detail}/{(number + i + 1) % sheet_count}")
    confirm(edit connection, "STAGE {number} {label} {detail} {references.join(" ")}")
  }
}

// Gives a group every sheet, with that many references on each.
fn issue_to(edit connection: Connection, name: Str, reference_count: Size, issue: Int) {
  for recipient in group(name) { confirm(edit connection, "RECIPIENT {recipient}") }
  stage_every_sheet(edit connection, "{issue}", 1, reference_count)
  confirm(edit connection, "SELECT {group(name).join(" ")}")
  confirm(edit connection, "COMMIT", "OK {issue}")
}

fn time_check(edit connection: Connection, name: Str, line_count: Int) -> Duration {
  confirm(edit connection, "SELECT {group(name).join(" ")}")
  start = Clock.monotonic()
  confirm(edit connection, "CHECK", "LIST {line_count}")
  elapsed = Clock.monotonic() - start
  confirm(edit connection, "DESELECT {group(name).join(" ")}")
  elapsed
}

// The groups take turns and their best times count, since the machine may be busy.
fn compare_groups(edit connection: Connection, what: Str, line_count: Int) {
  var plain: Duration = forever, dense: Duration = forever
  for _ in 0..5 {
    plain = min(plain, time_check(edit connection, "plain", line_count))
    dense = min(dense, time_check(edit connection, "dense", line_count))
  }

  if dense > plain * 3 {
    panic("{what} took {dense} where the old sheets had references, and {plain} where they hadn't")
  }
}

fn reissue(edit connection: Connection) {
  issue_to(edit connection, "plain", reference_count: 0, issue: 1)
  issue_to(edit connection, "dense", reference_count: 249, issue: 2)

  // One group is sent every sheet, and both groups withdraw every sheet.
  list_size = group_size * sheet_count
  for (what, detail) in [("keeping the details", 1), ("renumbering the details", 2)] {
    stage_every_sheet(edit connection, "3", detail, reference_count: 1)
    compare_groups(edit connection, what, line_count: 3 * list_size)
  }

  // Once someone else has been issued them, only the group that's sent them withdraws anything.
  confirm(edit connection, "RECIPIENT other")
  confirm(edit connection, "SELECT other")
  confirm(edit connection, "COMMIT", "OK 3")
  for number in 0..sheet_count { confirm(edit connection, "INCLUDE {number}") }
  compare_groups(edit connection, "including the renumbered sheets", line_count: 2 * list_size)
}

fn main() {
  port = settings.port("PORT") else panic("PORT isn't set")
  with_server(port, () => with_session(port, reissue))
}
