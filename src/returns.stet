// Records that a recipient has handed sheets back. That's an issue of its own, with no deliveries.
import ./drawings { DrawingSet }
import ./names { Label, Recipient, Sheet }
import ./promises {
  all_lists_are_true, earlier_lists_are_fixed, every_set_is_complete, held_revision, is_valid,
  lists_of, no_withdrawn_detail_is_sent,
}
import ./refusal { Refusal }
import ./register { Issue, IssueNumber, Register }
import ./transmittals { Holdings, Transmittal, Withdrawal }

pub fn record(
  edit register: Register,
  recipient: Recipient,
  sheets: [Sheet],
  issue: Issue,
) -> IssueNumber {
  // The store's rules rest on these.
  claim if is_valid(old register) { is_valid(register) }
  claim if is_valid(old register) { all_lists_are_true(old register, register) }
  claim no_withdrawn_detail_is_sent(old register, register)
  claim earlier_lists_are_fixed(old register, register)
  claim if fails { identical(register, old register) }

  // It's the next issue, and it takes just the named sheets, from just that recipient (rule 5).
  claim if succeeds {
    result == (old register).next_issue() and register.issues.size() == Int(result)
  }

  claim if succeeds { takes_just(old register, register, recipient, sheets) }
  claim if succeeds and is_valid(old register) { lists_just(register, result, recipient, sheets) }

  // The sheets stay in the register.
  claim every sheet: Sheet { register.sheets.row(sheet) == old register.sheets.row(sheet) }

  // It's refused only for a sheet that isn't held, or one that a kept sheet refers to.
  claim if is_valid(old register) {
    if not holds_all(old register, recipient, sheets) {
      fails Refusal { code: :missing, .. }
    } else if old register.recipients.row(recipient) is some(held)
        and is_one_needed(old register, held, sheets) {
      fails Refusal { code: :broken, .. }
    } else {
      succeeds
    }
  }

  holdings = register.holdings(recipient)
  var withdrawals = Map<Sheet, Withdrawal>()
  for at, sheet in sheets {
    invariant every other: Sheet { withdrawals.has(other) == sheets[..at].has(other) }
    invariant every done, withdrawal in withdrawals {
      holdings.get(done) == withdrawal.label
        and register.sheets.row(done) == withdrawal.superseded_by
    }

    label = holdings.get(sheet) else fail Refusal(:missing, "{recipient} doesn't hold {sheet}")
    withdrawals[sheet] = Withdrawal { label, superseded_by: register.current_label(sheet) }
  }

  check_none_is_needed(register, recipient, holdings, sheets)

  transmittal = Transmittal { deliveries: Map(), withdrawals, is_return: true }
  number = register.record(issue, DrawingSet(), Map.of_pairs([(recipient, transmittal)]))
  prove takes_just(old register, register, recipient, sheets)
  proof {
    if is_valid(old register) {
      sets_stay_complete(old register, register, recipient, sheets)
    }
  }

  number
}

// The references on the sheets that the recipient keeps still have to lead somewhere (rule 1).
fn check_none_is_needed(
  register: Register,
  recipient: Recipient,
  holdings: Holdings,
  sheets: [Sheet],
) {
  claim fails == is_one_needed(register, holdings, sheets)
  claim succeeds or fails Refusal { code: :broken, .. }

  returned = Set.of(sheets)
  for from, revision in register.set_of(holdings) {
    if returned.has(from) { continue }
    for reference in revision.references {
      if returned.has(reference.sheet) {
        fail Refusal(:broken, "{reference.notation()} on {from} would lead nowhere for {recipient}")
      }
    }
  }
}

// ## For the proofs

spec fn takes_just(
  before: Register,
  after: Register,
  recipient: Recipient,
  sheets: [Sheet],
) -> Bool {
  every name: Recipient {
    (had, has) = (before.recipients.row(name), after.recipients.row(name))
    (has is none) == (had is none) and every sheet: Sheet {
      if name == recipient and sheets.has(sheet) {
        has?.get(sheet) is none
      } else {
        has?.get(sheet) == had?.get(sheet)
      }
    }
  }
}

// The issue delivers nothing, and withdraws just the named sheets, as returned.
spec fn lists_just(
  register: Register,
  number: IssueNumber,
  recipient: Recipient,
  sheets: [Sheet],
) -> Bool {
  lists_of(register, number, recipient).is_return and every name: Recipient {
    lists = lists_of(register, number, name)
    lists.deliveries.is_empty() and every sheet: Sheet {
      lists.withdrawals.has(sheet) == (name == recipient and sheets.has(sheet))
    }
  }
}

spec fn holds_all(register: Register, recipient: Recipient, sheets: [Sheet]) -> Bool {
  register.recipients.row(recipient) is some(holdings)
    and every sheet in sheets { holdings.has(sheet) }
}

// A revision that the recipient would keep refers to one of the sheets.
spec fn is_one_needed(register: Register, holdings: Holdings, sheets: [Sheet]) -> Bool {
  any kept: Sheet {
    not sheets.has(kept)
      and held_revision(register, holdings, kept) is some(revision)
      and any reference in revision.references { sheets.has(reference.sheet) }
  }
}

proof fn sets_stay_complete(
  before: Register,
  after: Register,
  recipient: Recipient,
  sheets: [Sheet],
) {
  require every_set_is_complete(before), takes_just(before, after, recipient, sheets)
  require before.recipients.row(recipient) is some(had) and not is_one_needed(before, had, sheets)
  require every key: (Sheet, Label) {
    identical(after.revisions.row(key), before.revisions.row(key))
  }

  claim every_set_is_complete(after)
}
