// These lemmas carry what's proved of drawing sets over to the rows that they were read from.
part of plans

import ../drawings { is_broken, is_complete, refers_to_current }
import ../needs { has_true_reasons, is_unavoidable, Reason, would_work }
import ../outcomes {
  avoids_withdrawn, gives_true_reasons, is_workable, resulting_revision, sends_nothing_spare,
  sends_only_newest, would_be_broken, would_be_sound, would_be_whole,
}
import ../promises { held_revision }

spec fn is_read_from(set: DrawingSet, register: Register, holdings: Holdings) -> Bool {
  every sheet: Sheet {
    identical(set.get(sheet), held_revision(register, holdings, sheet))
  }
}

// The lists deliver each needed sheet that isn't already held at its newest revision.
spec fn delivers(
  lists: Transmittal,
  holdings: Holdings,
  current: DrawingSet,
  needed: Map<Sheet, Reason>,
) -> Bool {
  every sheet, _ in needed {
    current.get(sheet) is some(newest)
      and (holdings.get(sheet) == newest.label or lists.deliveries.has(sheet))
  } and every sheet, delivery in lists.deliveries { needed.get(sheet) == delivery.reason }
}

proof fn undelivered_sheets_are_held(
  sheets: Sheets,
  register: Register,
  draft: Draft,
  holdings: Holdings,
  needed: Map<Sheet, Reason>,
  lists: Transmittal,
) {
  require sheets.describe(register, draft), has_new_labels(register, draft)
  require delivers(lists, holdings, sheets.current, needed)
  require is_filed(register), is_whole(register, holdings)
  claim every sheet, _ in needed {
    lists.deliveries.has(sheet)
      or identical(
        held_revision(register, holdings, sheet),
        newest_revision(register, draft, sheet),
      )
  }
}

proof fn reasons_are_true(
  sheets: Sheets,
  register: Register,
  draft: Draft,
  recipient: Recipient,
  holdings: Holdings,
  held: DrawingSet,
  needed: Map<Sheet, Reason>,
  lists: Transmittal,
) {
  require sheets.describe(register, draft), has_new_labels(register, draft)
  require is_read_from(held, register, holdings), delivers(lists, holdings, sheets.current, needed)
  require has_true_reasons(held, sheets.current, sheets.chosen, needed)
  claim if is_filed(register) and is_whole(register, holdings) {
    gives_true_reasons(register, draft, recipient, holdings, lists)
  }

  if is_filed(register) and is_whole(register, holdings) {
    undelivered_sheets_are_held(sheets, register, draft, holdings, needed, lists)
  }
}

proof fn workable_choices_work(
  sheets: Sheets,
  register: Register,
  draft: Draft,
  recipient: Recipient,
  holdings: Holdings,
  held: DrawingSet,
  sent: Map<Sheet, Reason>,
) {
  require sheets.describe(register, draft), is_read_from(held, register, holdings)
  claim would_be_whole(register, draft, holdings, sent) == would_work(held, sheets.current, sent)
  claim if is_workable(register, draft, recipient, holdings, sent) {
    sheets.chosen.all(it => sent.has(it))
  }
}

proof fn nothing_is_spare(
  sheets: Sheets,
  register: Register,
  draft: Draft,
  recipient: Recipient,
  holdings: Holdings,
  held: DrawingSet,
  needed: Map<Sheet, Reason>,
  lists: Transmittal,
) {
  require sheets.describe(register, draft)
  require is_read_from(held, register, holdings), delivers(lists, holdings, sheets.current, needed)
  require every sheet, _ in needed { is_unavoidable(held, sheets.current, sheets.chosen, sheet) }
  claim sends_nothing_spare(register, draft, recipient, holdings, lists)

  prove every other: Map<Sheet, Reason> {
    if is_workable(register, draft, recipient, holdings, other) {
      every sheet, _ in needed { other.has(sheet) }
    }
  } by {
    workable_choices_work(sheets, register, draft, recipient, holdings, held, other)
  }
}

proof fn works_if_anything_does(
  sheets: Sheets,
  register: Register,
  draft: Draft,
  recipient: Recipient,
  holdings: Holdings,
  held: DrawingSet,
  needed: Map<Sheet, Reason>,
  lists: Transmittal,
) {
  require sheets.describe(register, draft), has_new_labels(register, draft)
  require is_read_from(held, register, holdings), delivers(lists, holdings, sheets.current, needed)
  require every sheet in sheets.chosen { needed.has(sheet) }

  // So a delivery that refers to a withdrawn detail is in every other choice too.
  require sends_nothing_spare(register, draft, recipient, holdings, lists)
  require every other: Map<Sheet, Reason> {
    if is_complete(held)
        and would_work(held, sheets.current, other)
        and sheets.chosen.all(it => other.has(it)) {
      would_work(held, sheets.current, needed)
    }
  }

  claim if is_filed(register) and is_whole(register, holdings) {
    can_be_sent(register, draft, recipient, holdings)
      == would_be_sound(register, draft, holdings, lists.deliveries)
  }

  if is_filed(register) and is_whole(register, holdings) {
    prove is_complete(held)
    prove every other: Map<Sheet, Reason> {
      if is_workable(register, draft, recipient, holdings, other) {
        would_work(held, sheets.current, needed)
      }
    } by {
      workable_choices_work(sheets, register, draft, recipient, holdings, held, other)
    }

    workable_choices_work(sheets, register, draft, recipient, holdings, held, needed)
    undelivered_sheets_are_held(sheets, register, draft, holdings, needed, lists)
    prove every sheet: Sheet {
      identical(
        resulting_revision(register, draft, holdings, needed, sheet),
        resulting_revision(register, draft, holdings, lists.deliveries, sheet),
      )
    }
  }
}

proof fn same_references_are_broken(
  sheets: Sheets,
  register: Register,
  draft: Draft,
  holdings: Holdings,
  lists: Transmittal,
  set: DrawingSet,
  delivered: Set<Sheet>,
) {
  require sheets.describe(register, draft), sends_only_newest(register, draft, holdings, lists)
  require every sheet: Sheet { delivered.has(sheet) == lists.deliveries.has(sheet) }
  require every sheet: Sheet {
    identical(
      set.get(sheet),
      resulting_revision(register, draft, holdings, lists.deliveries, sheet),
    )
  }

  claim is_complete(set) == would_be_whole(register, draft, holdings, lists.deliveries)
  claim refers_to_current(set, sheets.current, delivered)
    == avoids_withdrawn(register, draft, holdings, lists.deliveries)
  claim every broken: Broken {
    is_broken(set, sheets.current, delivered, broken)
      == would_be_broken(register, draft, holdings, lists, broken)
  }
}
