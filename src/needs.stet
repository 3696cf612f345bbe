// Works out which sheets a recipient needs at their current revisions.
//
// A recipient's set was complete before the issue, so sending it a sheet can break a reference in
// only two ways, and each has just one remedy:
// - The new revision refers to a detail that the recipient lacks. The sheet with that detail has to
//   go too.
// - The new revision drops a detail that one of the recipient's other sheets refers to. That sheet
//   has to be brought up to date too.
// So there's nothing to search for. Following those two from the chosen sheets gives the smallest
// issue that could work, and if that leaves a broken reference, so would any other.
import ./drawings { DrawingSet, leads_somewhere }
import ./names { Sheet }

pub type Reason =
  | chosen            // The drafter staged or included it.
  | needed_by(Sheet)  // That sheet refers to a detail on it which the recipient lacks.
  | follows(Sheet)    // The recipient's revision refers to a detail that's gone from that sheet.

// `current` has the newest revision of every sheet, including those that are being issued.
pub fn needed_sheets(held: DrawingSet, current: DrawingSet, chosen: [Sheet]) -> Map<Sheet, Reason> {
  var needed = Map<Sheet, Reason>(), pending = List<Sheet>()
  for sheet in chosen { add_need(edit needed, edit pending, sheet, :chosen) }

  stranded = stranded_sheets(held, current)
  while pending.pop() is some(sheet) {
    for target in missing_targets(held, current, sheet) {
      add_need(edit needed, edit pending, target, :needed_by(sheet))
    }

    if stranded.get(sheet) is some(sources) {
      for source in sources { add_need(edit needed, edit pending, source, :follows(sheet)) }
    }
  }

  needed
}

fn add_need(
  edit needed: Map<Sheet, Reason>,
  edit pending: List<Sheet>,
  sheet: Sheet,
  reason: Reason,
) {
  if needed.has(sheet) { return }
  needed[sheet] = reason
  pending.push(sheet)
}

// Returns the sheets whose current revisions have details that this one refers to and the
// recipient lacks.
fn missing_targets(held: DrawingSet, current: DrawingSet, sheet: Sheet) -> Set<Sheet> {
  var targets = Set<Sheet>()
  revision = current.get(sheet) else return targets
  for reference in revision.references {
    if not leads_somewhere(reference, held) and leads_somewhere(reference, current) {
      targets.add(reference.sheet)
    }
  }

  targets
}

// Returns, for each sheet that has dropped details, the held sheets that still refer to one.
fn stranded_sheets(held: DrawingSet, current: DrawingSet) -> Map<Sheet, Set<Sheet>> {
  var stranded = Map<Sheet, Set<Sheet>>()
  for source, revision in held {
    for reference in revision.references {
      if not leads_somewhere(reference, current) {
        stranded.get_or_insert(reference.sheet, Set()).add(source)
      }
    }
  }

  stranded
}
