// The rules in NOTES.md, stated on the register's stored rows. Only proofs read these, and they
// call none of the code that they judge.
import ./drawings { Revision }
import ./names { Detail, Label, Recipient, Sheet }
import ./register { IssueNumber, Register }
import ./transmittals { Holdings, Transmittal }

// ## What's true of the register at any time

pub spec fn revision_of(register: Register, sheet: Sheet, label: Label?) -> Frozen<Revision>? {
  register.revisions.row((sheet, try label))?.revision
}

pub spec fn current_revision(register: Register, sheet: Sheet) -> Frozen<Revision>? {
  revision_of(register, sheet, register.sheets.row(sheet))
}

pub spec fn held_revision(
  register: Register,
  holdings: Holdings,
  sheet: Sheet,
) -> Frozen<Revision>? {
  revision_of(register, sheet, holdings.get(sheet))
}

pub spec fn has_detail(revision: Frozen<Revision>?, detail: Detail) -> Bool {
  revision is some(found) and found.details.has(detail)
}

// Each sheet in the set was issued, and each reference on it leads to a detail in the set.
pub spec fn holds_complete_set(register: Register, holdings: Holdings) -> Bool {
  every sheet: Sheet {
    if holdings.has(sheet) {
      held_revision(register, holdings, sheet) is some(revision)
        and every reference in revision.references {
          has_detail(held_revision(register, holdings, reference.sheet), reference.detail)
        }
    }
  }
}

// Rule 1.
pub spec fn every_set_is_complete(register: Register) -> Bool {
  every recipient: Recipient {
    if register.recipients.row(recipient) is some(holdings) {
      holds_complete_set(register, holdings)
    }
  }
}

// The issue that brought out the sheet's current revision tells the recipient to withdraw this one.
pub spec fn is_told_to_withdraw(
  register: Register,
  recipient: Recipient,
  sheet: Sheet,
  label: Label,
) -> Bool {
  register.sheets.row(sheet) is some(current)
    and register.revisions.row((sheet, current)) is some(issued)
    and register.transmittals.row((issued.issue, recipient)) is some(lists)
    and lists.withdrawals.get(sheet) is some(withdrawal)
    and withdrawal.label == label
    and withdrawal.superseded_by == current
}

// Rule 2.
pub spec fn every_holder_is_told(register: Register) -> Bool {
  every recipient: Recipient {
    every sheet: Sheet {
      if register.recipients.row(recipient)?.get(sheet) is some(label) {
        register.sheets.row(sheet) == label
          or is_told_to_withdraw(register, recipient, sheet, label)
      }
    }
  }
}

// Each revision is filed under its own label, and a sheet has a current one once it has any.
pub spec fn is_filed(register: Register) -> Bool {
  every sheet: Sheet {
    (register.sheets.row(sheet) is none or current_revision(register, sheet) is not none)
      and every label: Label {
        if revision_of(register, sheet, label) is some(revision) {
          revision.label == label and register.sheets.row(sheet) is not none
        }
      }
  }
}

// There are no lists yet for an issue that's still to come.
pub spec fn has_no_early_lists(register: Register) -> Bool {
  every key: (IssueNumber, Recipient) {
    register.transmittals.row(key) is none or Int(key.0) <= register.issues.size()
  }
}

// This is true of a new register, and every change is proved to keep it true.
pub spec fn is_valid(register: Register) -> Bool {
  is_filed(register)
    and has_no_early_lists(register)
    and every_set_is_complete(register)
    and every_holder_is_told(register)
}

pub proof fn new_register_is_valid() { claim is_valid(Register()) }

// ## What's true of each change

// They're empty if the issue has none for the recipient.
pub spec fn lists_of(register: Register, number: IssueNumber, recipient: Recipient) -> Transmittal {
  register.transmittals.row((number, recipient)) else Transmittal.empty()
}

// The delivery list has just the sheets that change hands, each at its current revision. The
// withdrawal list has just the held revisions that are superseded or replaced. A return delivers
// and revises nothing, and its withdrawal list has just the revisions that leave the set.
pub spec fn lists_are_true(
  before: Register,
  after: Register,
  recipient: Recipient,
  sheet: Sheet,
) -> Bool {
  had = before.recipients.row(recipient)?.get(sheet)
  has = after.recipients.row(recipient)?.get(sheet)
  current = after.sheets.row(sheet)
  lists = lists_of(after, before.next_issue(), recipient)
  if lists.is_return {
    return not lists.deliveries.has(sheet)
      and current == before.sheets.row(sheet)
      and match lists.withdrawals.get(sheet) {
        some(withdrawal) =>
          has is none and had == withdrawal.label and current == withdrawal.superseded_by
        none => has == had
      }
  }

  is_delivery_true = match lists.deliveries.get(sheet) {
    some(delivery) => has != had and has == delivery.label and current == delivery.label
    none => has == had
  }

  is_outdated = had is not none and (has != had or current != before.sheets.row(sheet))
  is_withdrawal_true = match lists.withdrawals.get(sheet) {
    some(withdrawal) => is_outdated
      and had == withdrawal.label
      and current == withdrawal.superseded_by
      and had != current
    none => not is_outdated
  }

  is_delivery_true and is_withdrawal_true
}

// Rule 5, and rule 2 for someone whose old revision is replaced at once.
pub spec fn all_lists_are_true(before: Register, after: Register) -> Bool {
  every recipient: Recipient {
    every sheet: Sheet { lists_are_true(before, after, recipient, sheet) }
  }
}

// Rule 7, for every revision that someone has come to hold.
pub spec fn no_withdrawn_detail_is_sent(before: Register, after: Register) -> Bool {
  every recipient: Recipient {
    every sheet: Sheet {
      had = before.recipients.row(recipient)?.get(sheet)
      has = after.recipients.row(recipient)?.get(sheet)
      if has != had and revision_of(after, sheet, has) is some(revision) {
        every reference in revision.references {
          has_detail(current_revision(after, reference.sheet), reference.detail)
        }
      }
    }
  }
}

// An earlier issue can't gain a list for someone who had none.
pub spec fn earlier_lists_are_fixed(before: Register, after: Register) -> Bool {
  every key: (IssueNumber, Recipient) {
    key.0 == before.next_issue()
      or identical(after.transmittals.row(key), before.transmittals.row(key))
  }
}
