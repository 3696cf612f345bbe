// Reads an issue's delivery or withdrawal lists a few lines at a time. Those never change, so a
// cursor gives the same lines however many issues come while it's open.
import ./names { Recipient }
import ./refusal { Refusal }
import ./register { IssueNumber, Register }

const max_open = 16

pub type CursorId = distinct Int
pub type PageSize = Int where 1 <= it <= 10_000

pub type ListKind = deliveries | withdrawals

// With no recipient, it's everyone's lists, in the order of their names.
pub data Selection { kind: ListKind, issue: IssueNumber, recipient: Recipient? }

pub data Page { lines: List<Text>, has_more: Bool }

// Only one recipient's list is in memory at a time. Both fields are in reverse order, to be popped.
type Cursor { selection: Selection, lines_left: List<Text> = [], recipients_left: List<Recipient> }

// One session's open cursors.
pub type Cursors { open: Map<CursorId, Cursor> = Map(), opened_count: Int = 0 }

pub fn Cursors.new() -> Cursors { Cursors {} }

pub fn Cursors.add(edit self, register: Register, selection: Selection) -> CursorId {
  _ = register.issue(selection.issue)
  var recipients = register.transmittals.all().under(selection.issue).keys().map(key => key.1)
  if selection.recipient is some(recipient) {
    register.check_recipient(recipient)
    recipients.retain(it => it == recipient)
  }

  if @open.size >= max_open {
    fail Refusal(:limit, "a session can have {max_open} cursors open")
  }

  @opened_count += 1
  id = CursorId(@opened_count)
  @open[id] = Cursor { selection, recipients_left: recipients.reversed() }
  id
}

// The cursor is closed once it has given its last line.
pub fn Cursors.fetch(edit self, register: Register, id: CursorId, size: PageSize) -> Page {
  edit cursor = @open.get(id) else fail not_open(id)
  var lines = List<Text>()
  cursor.refill(register)
  while lines.size < size {
    lines.push(cursor.lines_left.pop() else break)
    cursor.refill(register)
  }

  has_more = not cursor.lines_left.is_empty()
  if not has_more { @close(id) }
  Page { lines, has_more }
}

pub fn Cursors.close(edit self, id: CursorId) {
  if @open.swap_remove(id) is none { fail not_open(id) }
}

fn not_open(id: CursorId) -> Refusal { Refusal(:missing, "cursor {id} isn't open") }

// Afterward, `lines_left` is empty only if every list has been read.
fn Cursor.refill(edit self, register: Register) {
  while @lines_left.is_empty() {
    recipient = @recipients_left.pop() else return
    transmittal = register.transmittals.get((@selection.issue, recipient))
      else panic("a transmittal is never removed")
    lines = match @selection.kind {
      :deliveries => transmittal.delivery_lines()
      :withdrawals => transmittal.withdrawal_lines()
    }

    @lines_left = lines.reversed().map(line => "{recipient} {line}")
  }
}
