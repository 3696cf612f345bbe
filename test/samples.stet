// Recipients and sheets with the longest names, for the scripts in this folder and in slow/.
import server/listener { Connection }
import ./client { confirm }

pub const max_sheets = 10_000
pub const max_recipients = 1_000

// This names a sheet or a recipient.
pub fn name(number: Int) -> Text { number.zero_pad(32) }

pub fn names(first: Int, count: Size) -> Text {
  List.filled_by(count, i => name(first + i)).join(" ")
}

// This names a label or a detail.
pub fn mark(number: Int) -> Text { number.zero_pad(16) }

pub fn add_recipients(edit connection: Connection, count: Size) {
  for number in 0..count { confirm(edit connection, "RECIPIENT {name(number)}") }
}

// Each sheet has one detail, and refers to that detail on the next few sheets, around in a circle.
pub fn stage_sheets(
  edit connection: Connection,
  count: Size,
  label: Int,
  detail: Int = 1,
  reference_count: Size = 0,
) {
  target = mark(detail)
  for number in 0..count {
    references = List.filled_by(reference_count, i => "{target}/{name((number + i + 1) % count)}")
    confirm(edit connection, "STAGE {name(number)} {mark(label)} {target} {references.join(" ")}")
  }
}

pub fn include_sheets(edit connection: Connection, count: Size) {
  for number in 0..count { confirm(edit connection, "INCLUDE {name(number)}") }
}
