// These lemmas carry what's proved of drawing sets over to the rows that they were read from.
part of plans

import ../drawings { is_broken, is_complete, refers_to_current }
import ../needs {
  has_true_needs, is_held_already, is_sendable, is_sound, is_unavoidable, stays_complete,
}
import ../outcomes {
  avoids_withdrawn, can_go, gives_true_reasons, is_needed_by, is_owed, is_to_be_replaced,
  is_complete_choice, resulting_revision, sends_nothing_spare, sends_only_newest,
  withdraws_just_old, would_be_broken, would_be_sound, would_be_complete,
}
import ../promises { every_set_is_complete, held_revision, lists_are_true, revision_of }
import ../transmittals { reason_for }

// The sheets and the held set were read from these rows, which keep the register's rules.
spec fn mirror_rows(
  sheets: Sheets,
  register: Register,
  draft: Draft,
  holdings: Holdings,
  held: DrawingSet,
) -> Bool {
  sheets.describe(register, draft)
    and has_new_labels(register, draft)
    and is_filed(register)
    and holds_complete_set(register, holdings)
    and is_set_of(register, holdings, held)
}

spec fn is_set_of(register: Register, holdings: Holdings, held: DrawingSet) -> Bool {
  every sheet: Sheet {
    identical(held.get(sheet), held_revision(register, holdings, sheet))
  }
}

// If any choice of sheets would leave no broken reference, these lists do, and lack nothing.
spec fn is_sound_if_possible(
  register: Register,
  draft: Draft,
  recipient: Recipient,
  holdings: Holdings,
  lists: Transmittal,
) -> Bool {
  is_possible = can_be_sent(register, draft, recipient, holdings)
  is_possible == would_be_sound(register, draft, holdings, lists.deliveries)
    and if is_possible {
      sends_all_needed(register, draft, recipient, holdings, lists)
    }
}

spec fn are_updates(
  register: Register,
  draft: Draft,
  recipient: Recipient,
  holdings: Holdings,
  updates: Set<Sheet>,
) -> Bool {
  every sheet: Sheet {
    updates.has(sheet)
      == (is_to_be_replaced(register, draft, recipient, holdings, sheet)
        and not (is_chosen(draft, sheet) and draft.selected.has(recipient)))
  }
}

spec fn are_owed(
  register: Register,
  draft: Draft,
  recipient: Recipient,
  holdings: Holdings,
  owed: [Sheet],
) -> Bool {
  every sheet: Sheet {
    owed.has(sheet) == is_owed(register, draft, recipient, holdings, sheet)
  }
}

// The lists deliver each needed sheet that isn't already held at its newest revision.
spec fn delivers(
  lists: Transmittal,
  holdings: Holdings,
  current: DrawingSet,
  needed: Map<Sheet, Need>,
) -> Bool {
  every sheet, _ in needed {
    current.get(sheet) is some(newest)
      and (holdings.get(sheet) == newest.label or lists.deliveries.has(sheet))
  } and every sheet, _ in lists.deliveries { needed.has(sheet) }
}

proof fn labels_identify_revisions(
  sheets: Sheets,
  register: Register,
  draft: Draft,
  holdings: Holdings,
  held: DrawingSet,
) {
  require mirror_rows(sheets, register, draft, holdings, held)
  claim is_complete(held)
  claim every sheet: Sheet {
    is_held_already(held, sheets.current, sheet)
      == (holdings.get(sheet) == newest_revision(register, draft, sheet)?.label)
  }
}

proof fn same_choices_are_sound(
  sheets: Sheets,
  register: Register,
  draft: Draft,
  holdings: Holdings,
  held: DrawingSet,
  sent: Map<Sheet, Need>,
) {
  require mirror_rows(sheets, register, draft, holdings, held)
  claim would_be_complete(register, draft, holdings, sent)
    == stays_complete(held, sheets.current, sent)
  claim would_be_sound(register, draft, holdings, sent) == is_sound(held, sheets.current, sent)

  labels_identify_revisions(sheets, register, draft, holdings, held)
}

proof fn same_sheets_can_go(
  sheets: Sheets,
  register: Register,
  draft: Draft,
  holdings: Holdings,
  held: DrawingSet,
) {
  require mirror_rows(sheets, register, draft, holdings, held)
  claim every sheet: Sheet {
    can_go(register, draft, holdings, sheet) == is_sendable(held, sheets.current, sheet)
  }

  prove every sent: Map<Sheet, Need> {
    would_be_sound(register, draft, holdings, sent) == is_sound(held, sheets.current, sent)
  } by {
    same_choices_are_sound(sheets, register, draft, holdings, held, sent)
  }
}

proof fn reasons_are_true(
  sheets: Sheets,
  register: Register,
  draft: Draft,
  recipient: Recipient,
  holdings: Holdings,
  held: DrawingSet,
  updates: Set<Sheet>,
  owed: [Sheet],
  needed: Map<Sheet, Need>,
  lists: Transmittal,
) {
  require mirror_rows(sheets, register, draft, holdings, held)
  require are_updates(register, draft, recipient, holdings, updates)
  require are_owed(register, draft, recipient, holdings, owed)
  require delivers(lists, holdings, sheets.current, needed)
  require has_true_needs(held, sheets.current, owed, needed)
  require every sheet, delivery in lists.deliveries {
    needed.get(sheet) is some(need) and delivery.reason == reason_for(need, updates.has(sheet))
  }

  claim gives_true_reasons(register, draft, recipient, holdings, lists)

  labels_identify_revisions(sheets, register, draft, holdings, held)
  prove every sheet, _ in needed {
    lists.deliveries.has(sheet) or is_held_already(held, sheets.current, sheet)
  }
}

proof fn nothing_is_spare(
  sheets: Sheets,
  register: Register,
  draft: Draft,
  recipient: Recipient,
  holdings: Holdings,
  held: DrawingSet,
  owed: [Sheet],
  needed: Map<Sheet, Need>,
  lists: Transmittal,
) {
  require mirror_rows(sheets, register, draft, holdings, held)
  require are_owed(register, draft, recipient, holdings, owed)
  require delivers(lists, holdings, sheets.current, needed)
  require every sheet, _ in needed { is_unavoidable(held, sheets.current, owed, sheet) }
  claim sends_nothing_spare(register, draft, recipient, holdings, lists)

  prove every other: Map<Sheet, Need> {
    if is_complete_choice(register, draft, recipient, holdings, other) {
      every sheet, _ in needed { other.has(sheet) }
    }
  } by {
    same_choices_are_sound(sheets, register, draft, holdings, held, other)
  }
}

// A needed sheet that's already held makes no difference.
proof fn deliveries_are_as_sound_as_needed(
  sheets: Sheets,
  register: Register,
  draft: Draft,
  holdings: Holdings,
  held: DrawingSet,
  needed: Map<Sheet, Need>,
  lists: Transmittal,
) {
  require mirror_rows(sheets, register, draft, holdings, held)
  require delivers(lists, holdings, sheets.current, needed)
  claim would_be_sound(register, draft, holdings, needed)
    == would_be_sound(register, draft, holdings, lists.deliveries)

  prove every sheet: Sheet {
    identical(
      resulting_revision(register, draft, holdings, needed, sheet),
      resulting_revision(register, draft, holdings, lists.deliveries, sheet),
    )
  }
}

proof fn is_sound_if_any_choice_is(
  sheets: Sheets,
  register: Register,
  draft: Draft,
  recipient: Recipient,
  holdings: Holdings,
  held: DrawingSet,
  owed: [Sheet],
  needed: Map<Sheet, Need>,
  lists: Transmittal,
) {
  require mirror_rows(sheets, register, draft, holdings, held)
  require are_owed(register, draft, recipient, holdings, owed)
  require delivers(lists, holdings, sheets.current, needed)
  require every sheet in owed { needed.has(sheet) }
  require if every sheet in owed { is_sendable(held, sheets.current, sheet) } {
    is_sound(held, sheets.current, needed)
  }

  claim is_sound_if_possible(register, draft, recipient, holdings, lists)

  prove if can_be_sent(register, draft, recipient, holdings) {
    every sheet in owed { can_go(register, draft, holdings, sheet) }
  }

  same_sheets_can_go(sheets, register, draft, holdings, held)
  same_choices_are_sound(sheets, register, draft, holdings, held, needed)
  prove can_be_sent(register, draft, recipient, holdings)
    == would_be_sound(register, draft, holdings, needed)
  prove if can_be_sent(register, draft, recipient, holdings) {
    is_complete_choice(register, draft, recipient, holdings, needed)
  }

  deliveries_are_as_sound_as_needed(sheets, register, draft, holdings, held, needed, lists)
}

proof fn same_references_are_broken(
  sheets: Sheets,
  register: Register,
  draft: Draft,
  holdings: Holdings,
  lists: Transmittal,
  set: DrawingSet,
  delivered: Set<Sheet>,
) {
  require sheets.describe(register, draft), sends_only_newest(register, draft, holdings, lists)
  require every sheet: Sheet { delivered.has(sheet) == lists.deliveries.has(sheet) }
  require every sheet: Sheet {
    identical(
      set.get(sheet),
      resulting_revision(register, draft, holdings, lists.deliveries, sheet),
    )
  }

  claim is_complete(set) == would_be_complete(register, draft, holdings, lists.deliveries)
  claim refers_to_current(set, sheets.current, delivered)
    == avoids_withdrawn(register, draft, holdings, lists.deliveries)
  claim every broken: Broken {
    is_broken(set, sheets.current, delivered, broken)
      == would_be_broken(register, draft, holdings, lists, broken)
  }
}

proof fn bystander_needs_nothing(
  register: Register,
  draft: Draft,
  recipient: Recipient,
  holdings: Holdings,
  nothing: Map<Sheet, Need>,
) {
  require nothing.is_empty()
  require every sheet: Sheet { not is_owed(register, draft, recipient, holdings, sheet) }
  claim if holds_complete_set(register, holdings) {
    is_complete_choice(register, draft, recipient, holdings, nothing)
      and can_be_sent(register, draft, recipient, holdings)
  }
}

// ## The whole issue

proof fn staged_sheets_are_sent(plan: Plan, register: Register, draft: Draft) {
  require plan.broken.is_empty()
  claim if all_staged_have_to_be_sent(register, draft)
      and every recipient: Recipient { plan.is_right_for(register, draft, recipient) } {
    plan.sends_all_staged(draft)
  }
}

// The staged revisions have become current, and the earlier ones are kept.
spec fn issues_staged(before: Register, after: Register, draft: Draft) -> Bool {
  every sheet: Sheet {
    identical(current_revision(after, sheet), newest_revision(before, draft, sheet))
      and after.sheets.row(sheet) == newest_revision(before, draft, sheet)?.label
      and draft.staged.has(sheet) == (after.sheets.row(sheet) != before.sheets.row(sheet))
      and every label: Label {
        revision_of(before, sheet, label) is none
          or identical(revision_of(after, sheet, label), revision_of(before, sheet, label))
      }
  }
}

// The recipient's saved lists were sound, and its set has changed as they say.
spec fn gets_sound_lists(
  before: Register,
  after: Register,
  draft: Draft,
  recipient: Recipient,
) -> Bool {
  lists = lists_of(after, before.next_issue(), recipient)
  had = before.recipients.row(recipient)
    else return after.recipients.row(recipient) is none
      and not lists.is_return
      and lists.deliveries.is_empty()
      and lists.withdrawals.is_empty()
  not lists.is_return
    and sends_only_newest(before, draft, had, lists)
    and withdraws_just_old(before, draft, had, lists)
    and would_be_sound(before, draft, had, lists.deliveries)
    and after.recipients.row(recipient) is some(has)
    and every sheet: Sheet {
      has.get(sheet) == (lists.deliveries.get(sheet)?.label else had.get(sheet))
    }
}

proof fn sets_are_as_planned(before: Register, after: Register, draft: Draft) {
  require every_set_is_complete(before), issues_staged(before, after, draft)
  require every recipient: Recipient { gets_sound_lists(before, after, draft, recipient) }
  claim every recipient: Recipient {
    if before.recipients.row(recipient) is some(had)
        and after.recipients.row(recipient) is some(has) {
      every sheet: Sheet {
        identical(
          held_revision(after, has, sheet),
          resulting_revision(
            before,
            draft,
            had,
            lists_of(after, before.next_issue(), recipient).deliveries,
            sheet,
          ),
        )
      }
    }
  }
}

proof fn sound_lists_keep_promises(before: Register, after: Register, draft: Draft) {
  require every_set_is_complete(before), issues_staged(before, after, draft)
  require every recipient: Recipient { gets_sound_lists(before, after, draft, recipient) }
  claim every_set_is_complete(after)
  claim all_lists_are_true(before, after)
  claim no_withdrawn_detail_is_sent(before, after)

  sets_are_as_planned(before, after, draft)
}

proof fn new_sheets_are_referenced(before: Register, after: Register, draft: Draft) {
  require every_set_is_complete(before), issues_staged(before, after, draft)
  require every recipient: Recipient { gets_sound_lists(before, after, draft, recipient) }
  require every recipient: Recipient {
    if before.recipients.row(recipient) is some(had) {
      gives_true_reasons(
        before,
        draft,
        recipient,
        had,
        lists_of(after, before.next_issue(), recipient),
      )
    }
  }

  claim adds_only_referenced(before, after, draft)

  sets_are_as_planned(before, after, draft)
  prove every recipient: Recipient {
    deliveries = lists_of(after, before.next_issue(), recipient).deliveries
    every sheet: Sheet {
      if not draft.selected.has(recipient)
          and before.recipients.row(recipient) is some(had)
          and not had.has(sheet)
          and deliveries.get(sheet) is some(delivery) {
        delivery.reason is :needed_by(source)
          and source != sheet
          and deliveries.has(source)
          and is_needed_by(before, draft, had, sheet, source)
      }
    }
  }
}

proof fn selection_sends_staged(plan: Plan, register: Register, draft: Draft) {
  require every_set_is_complete(register), has_new_labels(register, draft)
  require every recipient: Recipient { plan.is_right_for(register, draft, recipient) }
  require any _, lists in plan.transmittals { not lists.deliveries.is_empty() }
  claim if not draft.is_circulated and draft.updated.is_empty() { plan.sends_all_staged(draft) }

  if not draft.is_circulated and draft.updated.is_empty() {
    prove every recipient, lists in plan.transmittals {
      lists.deliveries.is_empty() or draft.selected.has(recipient)
    }

    prove every recipient, _ in plan.transmittals {
      if draft.selected.has(recipient) {
        every sheet, _ in draft.staged { plan.label_for(recipient, sheet) is not none }
      }
    }
  }
}
