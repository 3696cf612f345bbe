// What one issue means for one recipient: the sheets to deliver, and the old ones to withdraw.
import ./drawings { DrawingSet }
import ./names { Label, Sheet }
import ./needs { Need }

// The revision of each sheet that a recipient holds.
pub type Holdings = Map<Sheet, Label>

pub type Reason =
  | chosen            // The drafter staged or included it, and selected the recipient.
  | needed_by(Sheet)  // That sheet refers to a detail on it which the recipient lacks.
  | follows(Sheet)    // The recipient's revision refers to a detail that's gone from that sheet.
  | update            // It replaces an old revision, by CIRCULATE or UPDATE.

// An update says so even if it only goes for a reference's sake, as a blocked one does when a
// broken sheet brings it. Any other sheet that's owed was chosen.
pub fn reason_for(need: Need, is_update: Bool) -> Reason {
  if is_update { return :update }
  match need {
    :owed => :chosen
    :needed_by(source) => :needed_by(source)
    :follows(target) => :follows(target)
  }
}

pub data Delivery { label: Label, reason: Reason }

// `superseded_by` is the sheet's current revision. In a return, that may be the withdrawn one.
pub data Withdrawal { label: Label, superseded_by: Label }

pub data Transmittal {
  deliveries: Map<Sheet, Delivery>,
  withdrawals: Map<Sheet, Withdrawal>,
  is_return: Bool = false,  // The recipient has handed back the withdrawn sheets.
}

pub fn Transmittal.empty() -> Transmittal { Transmittal { deliveries: Map(), withdrawals: Map() } }

// `revised` has the sheets that get a new revision in this issue. `needed` is empty for someone who
// isn't due anything, who is still told which of their sheets have been superseded. `updates` has
// the held sheets that CIRCULATE or UPDATE asks to replace.
pub fn prepare(
  held: Holdings,
  current: DrawingSet,
  revised: Set<Sheet>,
  needed: Map<Sheet, Need>,
  updates: Set<Sheet>,
) -> Transmittal {
  claim not result.is_return

  // A needed sheet is delivered at its current revision unless that's already held, and nothing
  // else is.
  claim every sheet, _ in needed {
    current.get(sheet) is some(newest)
      and (held.get(sheet) == newest.label or result.deliveries.has(sheet))
  }

  claim every sheet, delivery in result.deliveries {
    needed.get(sheet) is some(need)
      and delivery.reason == reason_for(need, updates.has(sheet))
      and current.get(sheet)?.label == delivery.label
      and held.get(sheet) != delivery.label
  }

  // An old revision is listed if this issue supersedes it or replaces it.
  claim every sheet, label in held {
    if (revised.has(sheet) or needed.has(sheet)) and current.get(sheet)?.label != label {
      result.withdrawals.has(sheet)
    }
  }

  // Nobody is told to withdraw a current revision, or one that they don't hold.
  claim every sheet, withdrawal in result.withdrawals {
    held.get(sheet) == withdrawal.label
      and current.get(sheet)?.label == withdrawal.superseded_by
      and withdrawal.label != withdrawal.superseded_by
  }

  // One that was superseded earlier isn't listed again, unless this issue replaces it.
  claim every sheet, _ in result.withdrawals { revised.has(sheet) or result.deliveries.has(sheet) }

  var deliveries = Map<Sheet, Delivery>(), withdrawals = Map<Sheet, Withdrawal>()
  for sheet, need in needed {
    label = current[sheet].label
    if held.get(sheet) != label {
      deliveries[sheet] = Delivery { label, reason: reason_for(need, updates.has(sheet)) }
    }
  }

  for sheet, label in held {
    if not revised.has(sheet) and not needed.has(sheet) { continue }
    superseded_by = current[sheet].label
    if label != superseded_by { withdrawals[sheet] = Withdrawal { label, superseded_by } }
  }

  Transmittal { deliveries, withdrawals }
}

pub fn Transmittal.apply_to(self, edit holdings: Holdings) {
  claim every sheet: Sheet {
    holdings.get(sheet) == @label_after(sheet, (old holdings).get(sheet))
  }

  for sheet, delivery in @deliveries {
    invariant every other: Sheet {
      had = (old holdings).get(other)
      holdings.get(other)
        == if _rest.has(other) { had } else { @deliveries.get(other)?.label else had }
    }

    holdings[sheet] = delivery.label
  }

  if @is_return { holdings.retain((sheet, _) => not @withdrawals.has(sheet)) }
}

// The revision of the sheet that the recipient is left with, if it held `had`.
pub spec fn Transmittal.label_after(self, sheet: Sheet, had: Label?) -> Label? {
  if @is_return and @withdrawals.has(sheet) { return none }
  @deliveries.get(sheet)?.label else had
}

pub fn Transmittal.size(self) -> Int { @deliveries.size + @withdrawals.size }

// Both lists are in the order of their sheets.
pub fn Transmittal.delivery_lines(self) -> List<Text> {
  @deliveries.keys().sorted().map(sheet => {
    Delivery { label, reason } = @deliveries[sheet]
    match reason {
      :chosen => "{sheet} {label} chosen"
      :needed_by(source) => "{sheet} {label} needed-by {source}"
      :follows(target) => "{sheet} {label} follows {target}"
      :update => "{sheet} {label} update"
    }
  })
}

pub fn Transmittal.withdrawal_lines(self) -> List<Text> {
  @withdrawals.keys().sorted().map(sheet => {
    Withdrawal { label, superseded_by } = @withdrawals[sheet]
    status = if @is_return {
      "returned"
    } else if @deliveries.has(sheet) {
      "replaced"
    } else {
      "outstanding"
    }

    "{sheet} {label} {status} {superseded_by}"
  })
}
