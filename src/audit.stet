// Compares the register before and after a change, whichever command made it. These read what's
// about to be saved, and nothing of the plan that led to it.
import ./drawings { leads_somewhere }
import ./names { Recipient, Sheet }
import ./register { Register }
import ./transmittals { Transmittal }

pub fn sets_are_complete(before: Register, after: Register) -> Bool {
  after.recipients.all_changes(before.recipients, (_, _, saved) => {
    holdings = saved else return false
    set = after.set_of(holdings)
    set.all((_, revision) => revision.references.all(it => leads_somewhere(it, set)))
  })
}

pub fn superseded_sheets_are_listed(before: Register, after: Register) -> Bool {
  var revised = Set<Sheet>()
  _ = after.sheets.all_changes(before.sheets, (sheet, _, _) => {
    revised.add(sheet)
    true
  })

  if revised.is_empty() { return true }

  before.recipients.all().all(row => {
    withdrawals = new_transmittal(before, after, row.key()).withdrawals
    row.value()
      .all((sheet, label) => not revised.has(sheet) or withdrawals.get(sheet)?.label == label)
  })
}

pub fn holdings_match_lists(before: Register, after: Register) -> Bool {
  after.recipients.all_changes(
    before.recipients,
    (name, _, _) => matches_lists(before, after, name),
  )
    and after.transmittals.all_changes(
      before.transmittals,
      (key, _, _) => key.0 == before.next_issue() and matches_lists(before, after, key.1),
    )
}

// Each delivery is of a current revision, and whatever it replaces is withdrawn. Each returned
// revision was held.
fn matches_lists(before: Register, after: Register, recipient: Recipient) -> Bool {
  Transmittal { deliveries, withdrawals, is_return } = new_transmittal(before, after, recipient)
  var expected = before.recipients.get(recipient) else Map()
  for sheet, delivery in deliveries {
    if after.sheets.get(sheet) != delivery.label { return false }
    if withdrawals.get(sheet)?.label != expected.get(sheet) { return false }
    expected[sheet] = delivery.label
  }

  if is_return {
    for sheet, withdrawal in withdrawals {
      if expected.swap_remove(sheet) != withdrawal.label { return false }
    }
  }

  after.recipients.get(recipient) == expected
}

// It's empty if this change has none for the recipient.
fn new_transmittal(before: Register, after: Register, recipient: Recipient) -> Transmittal {
  after.transmittals.get((before.next_issue(), recipient)) else Transmittal.empty()
}
