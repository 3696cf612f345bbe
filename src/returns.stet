// Records that a recipient has handed sheets back. That's an issue of its own, with no deliveries.
import ./drawings { DrawingSet }
import ./names { Recipient, Sheet }
import ./refusal { Refusal }
import ./register { Issue, IssueNumber, Register }
import ./transmittals { Holdings, Transmittal, Withdrawal }

pub fn record(
  edit register: Register,
  recipient: Recipient,
  sheets: [Sheet],
  issue: Issue,
) -> IssueNumber {
  holdings = register.holdings(recipient)
  var withdrawals = Map<Sheet, Withdrawal>()
  for sheet in sheets {
    label = holdings.get(sheet) else fail Refusal(:missing, "{recipient} doesn't hold {sheet}")
    withdrawals[sheet] = Withdrawal { label, superseded_by: register.current_label(sheet) }
  }

  check_none_is_needed(register, recipient, holdings, Set.of(sheets))

  transmittal = Transmittal { deliveries: Map(), withdrawals, is_return: true }
  register.record(issue, DrawingSet(), Map.of_pairs([(recipient, transmittal)]))
}

// The references on the sheets that the recipient keeps still have to lead somewhere (rule 1).
fn check_none_is_needed(
  register: Register,
  recipient: Recipient,
  holdings: Holdings,
  returned: Set<Sheet>,
) {
  for from, revision in register.set_of(holdings) {
    if returned.has(from) { continue }
    for reference in revision.references {
      if returned.has(reference.sheet) {
        fail Refusal(:broken, "{reference.notation()} on {from} would lead nowhere for {recipient}")
      }
    }
  }
}
