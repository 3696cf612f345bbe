// What a draft has to mean for one recipient, stated on the draft and on the register's rows from
// before the issue. Only proofs read these, and they call none of the code that they judge.
import ./drafts { Draft }
import ./drawings { Revision }
import ./names { Sheet }
import ./promises { current_revision, has_detail, held_revision }
import ./register { Register }
import ./transmittals { Holdings, Transmittal }

// The sheet's current revision, once the draft is issued.
pub spec fn newest_revision(register: Register, draft: Draft, sheet: Sheet) -> Frozen<Revision>? {
  draft.staged.get(sheet)?.revision else current_revision(register, sheet)
}

pub spec fn has_new_labels(register: Register, draft: Draft) -> Bool {
  every sheet, staged in draft.staged {
    register.revisions.row((sheet, staged.revision.label)) is none
  }
}

// What the recipient would hold, if it were sent the newest revisions of the sheets in `sent`.
pub spec fn resulting_revision<T>(
  register: Register,
  draft: Draft,
  holdings: Holdings,
  sent: Map<Sheet, T>,
  sheet: Sheet,
) -> Frozen<Revision>? {
  if sent.has(sheet) {
    newest_revision(register, draft, sheet)
  } else {
    held_revision(register, holdings, sheet)
  }
}

// Sending just these sheets would leave every reference leading somewhere.
pub spec fn would_be_whole<T>(
  register: Register,
  draft: Draft,
  holdings: Holdings,
  sent: Map<Sheet, T>,
) -> Bool {
  every sheet: Sheet {
    if resulting_revision(register, draft, holdings, sent, sheet) is some(revision) {
      every reference in revision.references {
        has_detail(
          resulting_revision(register, draft, holdings, sent, reference.sheet),
          reference.detail,
        )
      }
    }
  }
}

// Each delivery is of the newest revision, to a recipient who doesn't hold that yet.
pub spec fn sends_only_newest(
  register: Register,
  draft: Draft,
  holdings: Holdings,
  lists: Transmittal,
) -> Bool {
  every sheet, delivery in lists.deliveries {
    newest_revision(register, draft, sheet)?.label == delivery.label
      and holdings.get(sheet) != delivery.label
  }
}

// A held revision is withdrawn just if the issue supersedes it or replaces it.
pub spec fn withdraws_just_old(
  register: Register,
  draft: Draft,
  holdings: Holdings,
  lists: Transmittal,
) -> Bool {
  every sheet: Sheet {
    lists.withdrawals.has(sheet)
      == (holdings.has(sheet) and (draft.staged.has(sheet) or lists.deliveries.has(sheet)))
  }
    and every sheet, withdrawal in lists.withdrawals {
      holdings.get(sheet) == withdrawal.label
        and newest_revision(register, draft, sheet)?.label == withdrawal.superseded_by
        and withdrawal.label != withdrawal.superseded_by
    }
}
