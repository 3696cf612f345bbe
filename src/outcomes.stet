// What a draft has to mean for one recipient, stated on the draft and on the register's rows from
// before the issue. Only proofs read these, and they call none of the code that they judge.
import ./drafts { Draft }
import ./drawings { Blocked, Broken, Revision }
import ./names { Recipient, Sheet }
import ./needs { Need }
import ./promises { current_revision, has_detail, held_revision }
import ./register { Register }
import ./transmittals { Holdings, Transmittal }

// The sheet's current revision, once the draft is issued.
pub spec fn newest_revision(register: Register, draft: Draft, sheet: Sheet) -> Frozen<Revision>? {
  draft.staged.get(sheet)?.revision else current_revision(register, sheet)
}

pub spec fn has_new_labels(register: Register, draft: Draft) -> Bool {
  every sheet, staged in draft.staged {
    register.revisions.row((sheet, staged.revision.label)) is none
  }
}

// No other issue has revised a sheet since it was staged.
pub spec fn is_up_to_date(register: Register, draft: Draft) -> Bool {
  has_new_labels(register, draft) and every sheet, staged in draft.staged {
    register.sheets.row(sheet) is none or register.sheets.row(sheet) == staged.supersedes
  }
}

pub spec fn is_chosen(draft: Draft, sheet: Sheet) -> Bool {
  draft.staged.has(sheet) or draft.included.has(sheet)
}

pub spec fn holds_superseded(
  register: Register,
  draft: Draft,
  holdings: Holdings,
  sheet: Sheet,
) -> Bool {
  holdings.has(sheet) and holdings.get(sheet) != newest_revision(register, draft, sheet)?.label
}

// The recipient holds an old revision, and the draft asks for it to be replaced.
pub spec fn is_to_be_replaced(
  register: Register,
  draft: Draft,
  recipient: Recipient,
  holdings: Holdings,
  sheet: Sheet,
) -> Bool {
  holds_superseded(register, draft, holdings, sheet)
    and (draft.updated.has(recipient) or (draft.is_circulated and is_chosen(draft, sheet)))
}

// The sheet is in the draft, which is broken if it can't go to this recipient.
pub spec fn is_due(
  register: Register,
  draft: Draft,
  recipient: Recipient,
  holdings: Holdings,
  sheet: Sheet,
) -> Bool {
  is_chosen(draft, sheet)
    and (draft.selected.has(recipient)
      or is_to_be_replaced(register, draft, recipient, holdings, sheet))
}

// What the recipient would hold, if it were sent the newest revisions of the sheets in `sent`.
pub spec fn resulting_revision<T>(
  register: Register,
  draft: Draft,
  holdings: Holdings,
  sent: Map<Sheet, T>,
  sheet: Sheet,
) -> Frozen<Revision>? {
  if sent.has(sheet) {
    newest_revision(register, draft, sheet)
  } else {
    held_revision(register, holdings, sheet)
  }
}

// Sending just these sheets would leave every reference leading somewhere.
pub spec fn would_be_complete<T>(
  register: Register,
  draft: Draft,
  holdings: Holdings,
  sent: Map<Sheet, T>,
) -> Bool {
  every sheet: Sheet {
    if resulting_revision(register, draft, holdings, sent, sheet) is some(revision) {
      every reference in revision.references {
        has_detail(
          resulting_revision(register, draft, holdings, sent, reference.sheet),
          reference.detail,
        )
      }
    }
  }
}

// This is one way to send the owed sheets that leaves a complete set. Only its keys matter.
pub spec fn is_complete_choice(
  register: Register,
  draft: Draft,
  recipient: Recipient,
  holdings: Holdings,
  sent: Map<Sheet, Need>,
) -> Bool {
  opaque
  would_be_complete(register, draft, holdings, sent) and every sheet: Sheet {
    not is_owed(register, draft, recipient, holdings, sheet) or sent.has(sheet)
  }
}

// Each of these sheets that the recipient doesn't hold yet refers only to current details.
pub spec fn avoids_withdrawn<T>(
  register: Register,
  draft: Draft,
  holdings: Holdings,
  sent: Map<Sheet, T>,
) -> Bool {
  every sheet: Sheet {
    if sent.has(sheet)
        and newest_revision(register, draft, sheet) is some(revision)
        and holdings.get(sheet) != revision.label {
      every reference in revision.references {
        has_detail(newest_revision(register, draft, reference.sheet), reference.detail)
      }
    }
  }
}

// Sending just these sheets would leave no broken reference, whatever its cause.
pub spec fn would_be_sound<T>(
  register: Register,
  draft: Draft,
  holdings: Holdings,
  sent: Map<Sheet, T>,
) -> Bool {
  would_be_complete(register, draft, holdings, sent)
    and avoids_withdrawn(register, draft, holdings, sent)
}

// Some choice of sheets has all that the recipient is due, and no broken reference.
pub spec fn can_be_sent(
  register: Register,
  draft: Draft,
  recipient: Recipient,
  holdings: Holdings,
) -> Bool {
  opaque
  any sent: Map<Sheet, Need> {
    would_be_sound(register, draft, holdings, sent) and every sheet: Sheet {
      sent.has(sheet) or not is_due(register, draft, recipient, holdings, sheet)
    }
  }
}

// Some choice of sheets has this one, and no broken reference.
pub spec fn can_go(register: Register, draft: Draft, holdings: Holdings, sheet: Sheet) -> Bool {
  opaque
  any sent: Map<Sheet, Need> {
    would_be_sound(register, draft, holdings, sent) and sent.has(sheet)
  }
}

// The sheet goes for its own sake, and not for a reference's.
pub spec fn is_owed(
  register: Register,
  draft: Draft,
  recipient: Recipient,
  holdings: Holdings,
  sheet: Sheet,
) -> Bool {
  opaque
  is_due(register, draft, recipient, holdings, sheet)
    or (is_to_be_replaced(register, draft, recipient, holdings, sheet)
      and can_go(register, draft, holdings, sheet))
}

// ## The lists

pub spec fn are_right(
  register: Register,
  draft: Draft,
  recipient: Recipient,
  holdings: Holdings,
  lists: Transmittal,
) -> Bool {
  not lists.is_return
    and sends_only_newest(register, draft, holdings, lists)
    and withdraws_just_old(register, draft, holdings, lists)
    and gives_true_reasons(register, draft, recipient, holdings, lists)
    and sends_nothing_spare(register, draft, recipient, holdings, lists)
    and sends_all_owed(register, draft, recipient, holdings, lists)
    and (lists.deliveries.is_empty() or takes_part(register, draft, recipient, holdings))
}

pub spec fn takes_part(
  register: Register,
  draft: Draft,
  recipient: Recipient,
  holdings: Holdings,
) -> Bool {
  opaque
  draft.selected.has(recipient)
    or draft.updated.has(recipient)
    or any sheet: Sheet { is_due(register, draft, recipient, holdings, sheet) }
}

// Each delivery is of the newest revision, to a recipient who doesn't hold that yet.
pub spec fn sends_only_newest(
  register: Register,
  draft: Draft,
  holdings: Holdings,
  lists: Transmittal,
) -> Bool {
  every sheet, delivery in lists.deliveries {
    newest_revision(register, draft, sheet)?.label == delivery.label
      and holdings.get(sheet) != delivery.label
  }
}

// A held revision is withdrawn just if the issue supersedes it or replaces it.
pub spec fn withdraws_just_old(
  register: Register,
  draft: Draft,
  holdings: Holdings,
  lists: Transmittal,
) -> Bool {
  every sheet: Sheet {
    lists.withdrawals.has(sheet)
      == (holdings.has(sheet) and (draft.staged.has(sheet) or lists.deliveries.has(sheet)))
  }
    and every sheet, withdrawal in lists.withdrawals {
      holdings.get(sheet) == withdrawal.label
        and newest_revision(register, draft, sheet)?.label == withdrawal.superseded_by
        and withdrawal.label != withdrawal.superseded_by
    }
}

pub spec fn sends_all_owed(
  register: Register,
  draft: Draft,
  recipient: Recipient,
  holdings: Holdings,
  lists: Transmittal,
) -> Bool {
  every sheet: Sheet {
    if is_owed(register, draft, recipient, holdings, sheet) {
      newest_revision(register, draft, sheet) is some(newest)
        and (lists.deliveries.has(sheet) or holdings.get(sheet) == newest.label)
    }
  }
}

// No way of sending the owed sheets leaves a complete set without each of these.
pub spec fn sends_nothing_spare(
  register: Register,
  draft: Draft,
  recipient: Recipient,
  holdings: Holdings,
  lists: Transmittal,
) -> Bool {
  every other: Map<Sheet, Need> {
    if is_complete_choice(register, draft, recipient, holdings, other) {
      every sheet, _ in lists.deliveries { other.has(sheet) }
    }
  }
}

// The recipient lacks the sheet's newest revision, and no way of issuing the draft leaves it out.
spec fn is_essential(
  register: Register,
  draft: Draft,
  recipient: Recipient,
  holdings: Holdings,
  sheet: Sheet,
) -> Bool {
  holdings.get(sheet) != newest_revision(register, draft, sheet)?.label
    and every sent: Map<Sheet, Need> {
      if is_complete_choice(register, draft, recipient, holdings, sent) { sent.has(sheet) }
    }
}

pub spec fn sends_all_needed(
  register: Register,
  draft: Draft,
  recipient: Recipient,
  holdings: Holdings,
  lists: Transmittal,
) -> Bool {
  every sheet: Sheet {
    if is_essential(register, draft, recipient, holdings, sheet) { lists.deliveries.has(sheet) }
  }
}

// A chosen sheet or an update says so, and any other names a sheet that's in the same delivery.
pub spec fn gives_true_reasons(
  register: Register,
  draft: Draft,
  recipient: Recipient,
  holdings: Holdings,
  lists: Transmittal,
) -> Bool {
  opaque
  every sheet, delivery in lists.deliveries {
    is_selected = is_chosen(draft, sheet) and draft.selected.has(recipient)
    is_update = not is_selected and is_to_be_replaced(register, draft, recipient, holdings, sheet)
    (delivery.reason == :chosen) == is_selected
      and (delivery.reason == :update) == is_update
      and match delivery.reason {
        :chosen | :update => true
        :needed_by(source) => source != sheet
          and lists.deliveries.has(source)
          and is_needed_by(register, draft, holdings, sheet, source)
        :follows(target) =>
          lists.deliveries.has(target) and has_to_follow(register, draft, holdings, sheet, target)
      }
  }
}

// The newest `source` refers to a detail that the newest `sheet` has, and the recipient lacks.
pub spec fn is_needed_by(
  register: Register,
  draft: Draft,
  holdings: Holdings,
  sheet: Sheet,
  source: Sheet,
) -> Bool {
  newest_revision(register, draft, source) is some(revision)
    and any reference in revision.references {
      reference.sheet == sheet
        and has_detail(newest_revision(register, draft, sheet), reference.detail)
        and not has_detail(held_revision(register, holdings, sheet), reference.detail)
    }
}

// The recipient's `sheet` refers to a detail that the newest `target` lacks.
pub spec fn has_to_follow(
  register: Register,
  draft: Draft,
  holdings: Holdings,
  sheet: Sheet,
  target: Sheet,
) -> Bool {
  held_revision(register, holdings, sheet) is some(revision)
    and any reference in revision.references {
      reference.sheet == target
        and not has_detail(newest_revision(register, draft, target), reference.detail)
    }
}

// ## Broken references

pub spec fn would_be_broken(
  register: Register,
  draft: Draft,
  holdings: Holdings,
  lists: Transmittal,
  broken: Broken,
) -> Bool {
  target = resulting_revision(register, draft, holdings, lists.deliveries, broken.reference.sheet)
  newest = newest_revision(register, draft, broken.reference.sheet)
  is_held = has_detail(target, broken.reference.detail)
  resulting_revision(register, draft, holdings, lists.deliveries, broken.from) is some(revision)
    and revision.references.has(broken.reference)
    and match broken.cause {
      :no_such_sheet => not is_held and newest is none
      :no_such_detail => not is_held and newest is not none
      :withdrawn_detail => is_held
        and lists.deliveries.has(broken.from)
        and not has_detail(newest, broken.reference.detail)
    }
}

// Nothing is reported wrongly, and unless there are over 1,000, nothing is left out.
pub spec fn reports_broken(
  register: Register,
  draft: Draft,
  holdings: Holdings,
  lists: Transmittal,
  found: [Broken],
) -> Bool {
  opaque
  every broken in found { would_be_broken(register, draft, holdings, lists, broken) }
    and (found.size > 1_000 or every broken: Broken {
      if would_be_broken(register, draft, holdings, lists, broken) { found.has(broken) }
    })
}

// ## Blocked sheets

// They're just the superseded sheets that an updated recipient holds and isn't sent.
pub spec fn reports_blocked(
  register: Register,
  draft: Draft,
  recipient: Recipient,
  holdings: Holdings,
  lists: Transmittal,
  blocked: Map<Sheet, Blocked>,
) -> Bool {
  every sheet: Sheet {
    blocked.has(sheet)
      == (draft.updated.has(recipient)
        and holds_superseded(register, draft, holdings, sheet)
        and not lists.deliveries.has(sheet))
  }
    and every sheet, kept in blocked {
      holdings.get(sheet) == kept.held
        and newest_revision(register, draft, sheet)?.label == kept.current
    }
}

// ## The whole issue

// For one of the recipients, every choice of sheets leaves a broken reference.
pub spec fn has_no_sound_choice(register: Register, draft: Draft) -> Bool {
  any recipient: Recipient {
    register.recipients.row(recipient) is some(holdings)
      and not can_be_sent(register, draft, recipient, holdings)
  }
}

// One of the recipients lacks the newest revision of a sheet that it's owed.
pub spec fn has_something_to_send(register: Register, draft: Draft) -> Bool {
  any recipient: Recipient {
    register.recipients.row(recipient) is some(holdings) and any sheet: Sheet {
      is_owed(register, draft, recipient, holdings, sheet)
        and holdings.get(sheet) != newest_revision(register, draft, sheet)?.label
    }
  }
}

pub spec fn has_to_be_sent(
  register: Register,
  draft: Draft,
  recipient: Recipient,
  sheet: Sheet,
) -> Bool {
  register.recipients.row(recipient) is some(holdings)
    and is_essential(register, draft, recipient, holdings, sheet)
}

pub spec fn all_staged_have_to_be_sent(register: Register, draft: Draft) -> Bool {
  every sheet, _ in draft.staged {
    any recipient: Recipient { has_to_be_sent(register, draft, recipient, sheet) }
  }
}

// ## What recipients hold afterward

// Rule 10.
pub spec fn leaves_no_old_revision(after: Register, draft: Draft) -> Bool {
  every recipient: Recipient {
    every sheet: Sheet {
      if is_chosen(draft, sheet) and after.recipients.row(recipient)?.get(sheet) is some(label) {
        after.sheets.row(sheet) == label
      }
    }
  }
}

// Rule 11.
pub spec fn updates_all_that_can_go(before: Register, after: Register, draft: Draft) -> Bool {
  every recipient in draft.updated {
    every sheet: Sheet {
      if before.recipients.row(recipient) is some(had)
          and after.recipients.row(recipient)?.get(sheet) is some(label) {
        after.sheets.row(sheet) == label or not can_go(before, draft, had, sheet)
      }
    }
  }
}

// Rule 4, for someone who isn't selected: another sheet in their set refers to each new one.
pub spec fn adds_only_referenced(before: Register, after: Register, draft: Draft) -> Bool {
  every recipient: Recipient {
    every sheet: Sheet {
      if not draft.selected.has(recipient)
          and before.recipients.row(recipient)?.get(sheet) is none
          and after.recipients.row(recipient) is some(has)
          and has.has(sheet) {
        any source: Sheet {
          source != sheet
            and held_revision(after, has, source) is some(revision)
            and any reference in revision.references { reference.sheet == sheet }
        }
      }
    }
  }
}
