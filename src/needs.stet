// Works out which sheets a recipient needs at their current revisions, given those that it's owed
// by SELECT, CIRCULATE or UPDATE.
//
// A recipient's set was complete before the issue, so sending it a sheet can break a reference in
// only two ways, and each has just one remedy:
// - The new revision refers to a detail that the recipient lacks. The sheet with that detail has to
//   go too.
// - The new revision drops a detail that one of the recipient's other sheets refers to. That sheet
//   has to be brought up to date too.
// So there's nothing to search for. Following those two from the owed sheets gives the smallest
// issue that could keep the set complete, and if that one doesn't, nor would any other.
import ./drawings { DrawingSet, holds_detail, is_complete, leads_somewhere }
import ./names { Sheet }

// Why a sheet has to go.
pub type Need =
  | owed              // It goes for its own sake, and not for a reference's.
  | needed_by(Sheet)  // That sheet refers to a detail on it which the recipient lacks.
  | follows(Sheet)    // The recipient's revision refers to a detail that's gone from that sheet.

// For each sheet, some of those that refer to it.
type SourcesByTarget = Map<Sheet, List<Sheet>>

// Sending `sheet` means sending `target`, for a detail that only its current revision has.
spec fn needs(held: DrawingSet, current: DrawingSet, sheet: Sheet, target: Sheet) -> Bool {
  opaque
  current.get(sheet) is some(revision) and any reference in revision.references {
    reference.sheet == target
      and not holds_detail(held, reference)
      and holds_detail(current, reference)
  }
}

// Sending `target` means sending `sheet`, whose held revision refers to a detail that's gone.
spec fn must_follow(held: DrawingSet, current: DrawingSet, sheet: Sheet, target: Sheet) -> Bool {
  opaque
  held.get(sheet) is some(revision) and any reference in revision.references {
    reference.sheet == target and not holds_detail(current, reference)
  }
}

// An owed sheet says so. Any other names the sent sheet that it has to go with.
pub spec fn has_true_needs(
  held: DrawingSet,
  current: DrawingSet,
  owed: [Sheet],
  sent: Map<Sheet, Need>,
) -> Bool {
  every sheet, need in sent {
    (need == :owed) == owed.has(sheet) and match need {
      :owed => true
      :needed_by(source) =>
        source != sheet and sent.has(source) and needs(held, current, source, sheet)
      :follows(target) => sent.has(target) and must_follow(held, current, sheet, target)
    }
  }
}

// Sending just these sheets would leave every reference leading somewhere.
pub spec fn stays_complete(held: DrawingSet, current: DrawingSet, sent: Map<Sheet, Need>) -> Bool {
  every sheet: Sheet {
    if (if sent.has(sheet) { current.get(sheet) } else { held.get(sheet) }) is some(revision) {
      every reference in revision.references {
        if sent.has(reference.sheet) {
          holds_detail(current, reference)
        } else {
          holds_detail(held, reference)
        }
      }
    }
  }
}

// No issue of the owed sheets leaves a complete set without this one.
pub spec fn is_unavoidable(
  held: DrawingSet,
  current: DrawingSet,
  owed: [Sheet],
  sheet: Sheet,
) -> Bool {
  opaque
  every sent: Map<Sheet, Need> {
    if stays_complete(held, current, sent) and owed.all(it => sent.has(it)) { sent.has(sheet) }
  }
}

// The sheet's current revision refers to a detail that no current revision has.
spec fn refers_to_nothing(current: DrawingSet, sheet: Sheet) -> Bool {
  current.get(sheet) is some(revision)
    and any reference in revision.references { not holds_detail(current, reference) }
}

pub spec fn is_held_already(held: DrawingSet, current: DrawingSet, sheet: Sheet) -> Bool {
  identical(held.get(sheet), current.get(sheet))
}

// Sending just these sheets would leave no broken reference, whatever its cause.
pub spec fn is_sound(held: DrawingSet, current: DrawingSet, sent: Map<Sheet, Need>) -> Bool {
  stays_complete(held, current, sent) and every sheet: Sheet {
    if sent.has(sheet) {
      is_held_already(held, current, sheet) or not refers_to_nothing(current, sheet)
    }
  }
}

pub spec fn is_sendable(held: DrawingSet, current: DrawingSet, sheet: Sheet) -> Bool {
  opaque
  any sent: Map<Sheet, Need> { is_sound(held, current, sent) and sent.has(sheet) }
}

// `current` has the newest revision of every sheet, including those that are being issued.
pub fn needed_sheets(held: DrawingSet, current: DrawingSet, owed: [Sheet]) -> Map<Sheet, Need> {
  claim every sheet in owed { result.has(sheet) }
  claim every sheet, _ in result { is_accompanied(held, current, result, sheet) }
  claim has_true_needs(held, current, owed, result)

  // Nothing is added that the issue could do without.
  claim every sheet, _ in result { is_unavoidable(held, current, owed, sheet) }

  // If any choice of sheets would leave a complete set, this one does.
  claim every other: Map<Sheet, Need> {
    if is_complete(held)
        and stays_complete(held, current, other)
        and owed.all(it => other.has(it)) {
      stays_complete(held, current, result)
    }
  }

  // Sheets that can each go can all go together.
  claim if is_complete(held) and every sheet in owed { is_sendable(held, current, sheet) } {
    is_sound(held, current, result)
  }

  var needed = Map<Sheet, Need>(), pending = List<Sheet>()
  owed_set = Set.of(owed)
  add_needs(edit needed, edit pending, owed_set, :owed)

  followers = sheets_that_follow(held, current, owed_set)
  while not pending.is_empty() {
    invariant every sheet in owed { needed.has(sheet) }
    invariant every sheet in pending { needed.has(sheet) }
    invariant has_true_needs(held, current, owed, needed)
    invariant every sheet, _ in needed { is_unavoidable(held, current, owed, sheet) }
    invariant every sheet, _ in needed {
      pending.has(sheet) or is_accompanied(held, current, needed, sheet)
    }

    invariant if every sheet in owed { is_sendable(held, current, sheet) } {
      every sheet, _ in needed { is_sendable(held, current, sheet) }
    }

    sheet = pending.pop() else panic("it isn't empty")
    proof consequences_are_unavoidable(held, current, owed, sheet)
    proof consequences_are_sendable(held, current, sheet)
    add_needs(edit needed, edit pending, missing_targets(held, current, sheet), :needed_by(sheet))
    if followers.get(sheet) is some(sources) {
      add_needs(edit needed, edit pending, Set.of(sources), :follows(sheet))
    }
  }

  proof stays_complete_if_any_choice_does(held, current, owed, needed)
  proof sendable_sheets_go_together(held, current, needed)
  needed
}

// A sheet keeps the first need that's found for it.
fn add_needs(
  edit needed: Map<Sheet, Need>,
  edit pending: List<Sheet>,
  sheets: Set<Sheet>,
  need: Need,
) {
  claim every sheet: Sheet {
    needed.get(sheet)
      == if sheets.has(sheet) and not (old needed).has(sheet) {
        some(need)
      } else {
        (old needed).get(sheet)
      }
  }

  claim every sheet: Sheet {
    pending.has(sheet)
      == ((old pending).has(sheet) or (sheets.has(sheet) and not (old needed).has(sheet)))
  }

  for sheet in sheets {
    if needed.has(sheet) { continue }
    needed[sheet] = need
    pending.push(sheet)
  }
}

// Returns the sheets whose current revisions have details that this one refers to and the
// recipient lacks.
fn missing_targets(held: DrawingSet, current: DrawingSet, sheet: Sheet) -> Set<Sheet> {
  claim every target: Sheet { result.has(target) == needs(held, current, sheet, target) }

  var targets = Set<Sheet>()
  revision = current.get(sheet) else return targets
  for reference in revision.references {
    invariant every target in targets { needs(held, current, sheet, target) }

    if not leads_somewhere(reference, held) and leads_somewhere(reference, current) {
      targets.add(reference.sheet)
    }
  }

  targets
}

// Returns, for each sheet that has dropped details, the held sheets that still refer to one. The
// owed sheets go anyway, so they're left out, which spares a reissue most of its work.
fn sheets_that_follow(held: DrawingSet, current: DrawingSet, owed: Set<Sheet>) -> SourcesByTarget {
  claim every sheet: Sheet {
    every source: Sheet {
      is_source(result, sheet, source)
        == (not owed.has(source) and must_follow(held, current, source, sheet))
    }
  }

  var followers = SourcesByTarget()
  for source, revision in held {
    invariant every sheet: Sheet {
      every other: Sheet {
        is_source(followers, sheet, other)
          == (not _rest.has(other)
            and not owed.has(other)
            and must_follow(held, current, other, sheet))
      }
    }

    if owed.has(source) { continue }

    spec before = followers
    for at, reference in revision.references {
      invariant every sheet: Sheet {
        every other: Sheet {
          if is_source(before, sheet, other) { is_source(followers, sheet, other) }
        }
      }

      invariant every sheet: Sheet {
        every other: Sheet {
          if is_source(followers, sheet, other) {
            is_source(before, sheet, other)
              or (other == source and must_follow(held, current, source, sheet))
          }
        }
      }

      invariant every i in 0..at {
        holds_detail(current, revision.references[i])
          or is_source(followers, revision.references[i].sheet, source)
      }

      if not leads_somewhere(reference, current) {
        edit sources = followers.get_or_insert(reference.sheet, [])
        if sources.last() != source { sources.push(source) }
      }
    }
  }

  followers
}

// ## Catching up

// Returns the held sheets that no issue could bring up to date. One that's already up to date may
// be among them.
//
// The remedies never conflict, so sheets that can each go can all go together. One is blocked just
// if it refers to a detail that isn't current, or if sending it means sending a blocked sheet. So
// this starts by sending everything, and works back from those references.
pub fn blocked_sheets(held: DrawingSet, current: DrawingSet) -> Set<Sheet> {
  claim if is_complete(held) {
    every sheet: Sheet {
      if held.has(sheet) and not is_held_already(held, current, sheet) {
        result.has(sheet) != is_sendable(held, current, sheet)
      }
    }
  }

  var sent = needed_sheets(held, current, held.keys())
  var pending = sent.keys().filter(sheet => has_dead_reference(current, sheet))
  if pending.is_empty() {
    proof accompanied_sheets_are_sound(held, current, sent)
    return Set()
  }

  needers = sheets_that_need(held, current, sent)
  spec everything = sent
  while not pending.is_empty() {
    invariant every sheet: Sheet {
      if sent.has(sheet) { everything.has(sheet) }
    }

    invariant every sheet in pending { cannot_be_delivered(held, current, sheet) }
    invariant every sheet: Sheet {
      if held.has(sheet) { sent.has(sheet) or cannot_be_delivered(held, current, sheet) }
    }

    invariant every sheet: Sheet {
      if sent.has(sheet) and not pending.has(sheet) {
        not refers_to_nothing(current, sheet) and is_accompanied(held, current, sent, sheet)
      }
    }

    sheet = pending.pop() else panic("it isn't empty")
    proof causes_cannot_be_delivered(held, current, sheet)
    if sent.swap_remove(sheet) is none { continue }
    if needers.get(sheet) is some(sources) { pending.extend(sources) }
    pending += dropped_targets(held, current, sheet)
  }

  proof accompanied_sheets_are_sound(held, current, sent)
  Set.of(held.keys().filter(sheet => not sent.has(sheet)))
}

fn has_dead_reference(current: DrawingSet, sheet: Sheet) -> Bool {
  claim result == refers_to_nothing(current, sheet)

  current.get(sheet) is some(revision)
    and revision.references.any(it => not leads_somewhere(it, current))
}

// Returns, for each sheet, the sent sheets that refer to a detail on it which the recipient lacks.
fn sheets_that_need(
  held: DrawingSet,
  current: DrawingSet,
  sent: Map<Sheet, Need>,
) -> SourcesByTarget {
  claim every target: Sheet {
    every source: Sheet {
      is_source(result, target, source)
        == (sent.has(source) and needs(held, current, source, target))
    }
  }

  var needers = SourcesByTarget()
  for source, _ in sent {
    invariant every target: Sheet {
      every other: Sheet {
        is_source(needers, target, other)
          == (sent.has(other) and not _rest.has(other) and needs(held, current, other, target))
      }
    }

    spec before = needers
    targets = missing_targets(held, current, source)
    for target in targets {
      invariant every sheet: Sheet {
        every other: Sheet {
          is_source(needers, sheet, other)
            == (is_source(before, sheet, other)
              or (other == source and targets.has(sheet) and not _rest.has(sheet)))
        }
      }

      needers.get_or_insert(target, []).push(source)
    }
  }

  needers
}

// Returns the sheets that have dropped a detail which the held revision of this one refers to.
fn dropped_targets(held: DrawingSet, current: DrawingSet, sheet: Sheet) -> List<Sheet> {
  claim every target: Sheet {
    result.has(target) == must_follow(held, current, sheet, target)
  }

  revision = held.get(sheet) else return []
  revision.references.filter(it => not leads_somewhere(it, current)).map(it => it.sheet)
}

// ## For the proofs

spec fn is_source(index: SourcesByTarget, target: Sheet, source: Sheet) -> Bool {
  index.get(target) is some(sources) and sources.has(source)
}

// Everything that has to go with this sheet is there.
spec fn is_accompanied(
  held: DrawingSet,
  current: DrawingSet,
  sent: Map<Sheet, Need>,
  sheet: Sheet,
) -> Bool {
  every other: Sheet {
    if needs(held, current, sheet, other) or must_follow(held, current, other, sheet) {
      sent.has(other)
    }
  }
}

proof fn consequences_are_unavoidable(
  held: DrawingSet,
  current: DrawingSet,
  owed: [Sheet],
  sheet: Sheet,
) {
  require is_unavoidable(held, current, owed, sheet)
  claim every other: Sheet {
    if needs(held, current, sheet, other) or must_follow(held, current, other, sheet) {
      is_unavoidable(held, current, owed, other)
    }
  }
}

proof fn stays_complete_if_any_choice_does(
  held: DrawingSet,
  current: DrawingSet,
  owed: [Sheet],
  sent: Map<Sheet, Need>,
) {
  require every sheet, _ in sent { is_unavoidable(held, current, owed, sheet) }
  require every sheet, _ in sent { is_accompanied(held, current, sent, sheet) }
  claim every other: Map<Sheet, Need> {
    if is_complete(held)
        and stays_complete(held, current, other)
        and owed.all(it => other.has(it)) {
      stays_complete(held, current, sent)
    }
  }
}

proof fn consequences_are_sendable(held: DrawingSet, current: DrawingSet, sheet: Sheet) {
  claim if is_sendable(held, current, sheet) {
    every other: Sheet {
      if needs(held, current, sheet, other) or must_follow(held, current, other, sheet) {
        is_sendable(held, current, other)
      }
    }
  }
}

proof fn sendable_sheets_go_together(
  held: DrawingSet,
  current: DrawingSet,
  sent: Map<Sheet, Need>,
) {
  require every sheet, _ in sent { is_accompanied(held, current, sent, sheet) }
  claim if is_complete(held) and every sheet, _ in sent { is_sendable(held, current, sheet) } {
    is_sound(held, current, sent)
  }
}

// It supposes that the held set is complete, as every recipient's is.
spec fn cannot_be_delivered(held: DrawingSet, current: DrawingSet, sheet: Sheet) -> Bool {
  not is_complete(held)
    or is_held_already(held, current, sheet)
    or not is_sendable(held, current, sheet)
}

proof fn causes_cannot_be_delivered(held: DrawingSet, current: DrawingSet, sheet: Sheet) {
  require cannot_be_delivered(held, current, sheet)
  claim every other: Sheet {
    if needs(held, current, other, sheet) or must_follow(held, current, sheet, other) {
      cannot_be_delivered(held, current, other)
    }
  }
}

proof fn accompanied_sheets_are_sound(
  held: DrawingSet,
  current: DrawingSet,
  sent: Map<Sheet, Need>,
) {
  require every sheet: Sheet {
    if sent.has(sheet) {
      not refers_to_nothing(current, sheet) and is_accompanied(held, current, sent, sheet)
    }
  }

  claim if is_complete(held) { is_sound(held, current, sent) }
}
