// The rules in NOTES.md, stated on the register's stored rows. Only proofs read these, and they
// call none of the code that they judge.
import ./drawings { Revision }
import ./names { Detail, Label, Recipient, Sheet }
import ./register { Register }
import ./transmittals { Holdings }

pub spec fn revision_of(register: Register, sheet: Sheet, label: Label?) -> Frozen<Revision>? {
  register.revisions.row((sheet, try label))?.revision
}

pub spec fn current_revision(register: Register, sheet: Sheet) -> Frozen<Revision>? {
  revision_of(register, sheet, register.sheets.row(sheet))
}

pub spec fn held_revision(
  register: Register,
  holdings: Holdings,
  sheet: Sheet,
) -> Frozen<Revision>? {
  revision_of(register, sheet, holdings.get(sheet))
}

pub spec fn has_detail(revision: Frozen<Revision>?, detail: Detail) -> Bool {
  revision is some(found) and found.details.has(detail)
}

// Each sheet in the set was issued, and each reference on it leads to a detail in the set.
pub spec fn is_whole(register: Register, holdings: Holdings) -> Bool {
  every sheet: Sheet {
    if holdings.has(sheet) {
      held_revision(register, holdings, sheet) is some(revision)
        and every reference in revision.references {
          has_detail(held_revision(register, holdings, reference.sheet), reference.detail)
        }
    }
  }
}

// Rule 1.
pub spec fn every_set_is_whole(register: Register) -> Bool {
  every recipient: Recipient {
    if register.recipients.row(recipient) is some(holdings) { is_whole(register, holdings) }
  }
}

// The issue that brought out the sheet's current revision tells the recipient to withdraw this one.
pub spec fn is_told_to_withdraw(
  register: Register,
  recipient: Recipient,
  sheet: Sheet,
  label: Label,
) -> Bool {
  register.sheets.row(sheet) is some(current)
    and register.revisions.row((sheet, current)) is some(issued)
    and register.transmittals.row((issued.issue, recipient)) is some(lists)
    and lists.withdrawals.get(sheet) is some(withdrawal)
    and withdrawal.label == label
    and withdrawal.superseded_by == current
}

// Rule 2.
pub spec fn every_holder_is_told(register: Register) -> Bool {
  every recipient: Recipient {
    every sheet: Sheet {
      if register.recipients.row(recipient)?.get(sheet) is some(label) {
        register.sheets.row(sheet) == label
          or is_told_to_withdraw(register, recipient, sheet, label)
      }
    }
  }
}

// Each revision is filed under its own label, and a sheet has a current one once it has any.
pub spec fn is_filed(register: Register) -> Bool {
  every sheet: Sheet {
    (register.sheets.row(sheet) is none or current_revision(register, sheet) is not none)
      and every label: Label {
        if revision_of(register, sheet, label) is some(revision) {
          revision.label == label and register.sheets.row(sheet) is not none
        }
      }
  }
}

// This is true of a new register, and every change is proved to keep it true.
pub spec fn is_valid(register: Register) -> Bool {
  is_filed(register) and every_set_is_whole(register) and every_holder_is_told(register)
}

pub proof fn new_register_is_valid() { claim is_valid(Register()) }
