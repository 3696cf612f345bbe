// Works out what a draft would mean for every recipient, if it were issued now, and issues it.
part proofs/plans

import ./drafts { Draft }
import ./drawings { Blocked, Broken, broken_references, count_references, DrawingSet }
import ./names { Label, Recipient, Sheet }
import ./needs { blocked_sheets, Need, needed_sheets }
import ./outcomes {
  adds_only_referenced, all_staged_have_to_be_sent, are_right, can_be_sent, has_new_labels,
  has_something_to_send, has_to_be_sent, is_chosen, is_due, has_no_sound_choice, is_up_to_date,
  leaves_no_old_revision, newest_revision, reports_blocked, reports_broken, sends_all_needed,
  takes_part, updates_all_that_can_go, would_be_sound,
}
import ./promises {
  all_lists_are_true, current_revision, earlier_lists_are_fixed, is_filed, is_valid,
  holds_complete_set, lists_of, no_withdrawn_detail_is_sent,
}
import ./refusal { Refusal }
import ./register { Issue, IssueNumber, max_sheets, Register }
import ./stranded { Stranded }
import ./transmittals { Holdings, Transmittal }

// These two limit how long an issue takes, since other writers wait for it (NOTES.md). Each is a
// total over the recipients.
const max_references = 20_000_000
const max_list_lines = 500_000

const max_broken_listed = 1_000  // for each recipient

// A recipient has an entry only if there's something in it.
pub type Plan {
  pub readonly transmittals: Map<Recipient, Transmittal> = Map(),
  pub readonly broken: Map<Recipient, List<Broken>> = Map(),
  pub readonly blocked: Map<Recipient, Map<Sheet, Blocked>> = Map(),
}

// The part of a plan that's the same for every recipient.
type Sheets {
  current: DrawingSet,  // The newest revision of every sheet, once the staged ones are issued.
  revised: Set<Sheet>,
  chosen: List<Sheet>,  // The draft's sheets, whether staged or included.
}

// One recipient's part of a plan.
type Outcome {
  transmittal: Transmittal,
  broken: List<Broken> = [],
  blocked: Map<Sheet, Blocked> = Map(),
  reference_count: Int = 0,
}

pub fn Plan.new(register: Register, draft: Draft) -> Plan {
  claim if succeeds and is_valid(register) {
    every recipient: Recipient { result.is_right_for(register, draft, recipient) }
  }

  claim if succeeds {
    every _, lists in result.transmittals { not lists.is_return }
  }

  claim if is_up_to_date(register, draft) {
    succeeds or fails Refusal { code: :limit, .. }
  } else {
    fails Refusal { code: :used | :outdated, .. }
  }

  draft.check_is_up_to_date(register)

  sheets = Sheets(register, draft)
  var plan = Plan {}
  var reference_count = 0, line_count = 0
  for row in register.recipients.all() {
    invariant every name: Recipient {
      if _rest.rows_left().has(name) {
        not plan.transmittals.has(name) and not plan.broken.has(name) and not plan.blocked.has(name)
      } else {
        not is_valid(register) or plan.is_right_for(register, draft, name)
      }
    }

    recipient = row.key()
    outcome = sheets.outcome_for(register, draft, recipient, row.value())
    reference_count += outcome.reference_count
    line_count += outcome.transmittal.size()
    if reference_count > max_references or line_count > max_list_lines {
      fail Refusal(
        :limit,
        "the issue is too large, so send fewer sheets or select fewer recipients",
      )
    }

    if not outcome.broken.is_empty() { plan.broken[recipient] = outcome.broken }
    if not outcome.blocked.is_empty() { plan.blocked[recipient] = outcome.blocked }
    if outcome.transmittal.size() > 0 { plan.transmittals[recipient] = outcome.transmittal }
  }

  plan
}

fn Sheets.new(register: Register, draft: Draft) -> Sheets {
  claim if succeeds { result.describe(register, draft) }
  claim succeeds or fails Refusal { code: :limit, .. }

  var current = register.set_of(register.sheets.all().to_map())
  for sheet, staged in draft.staged {
    invariant every other: Sheet {
      identical(
        current.get(other),
        if _rest.has(other) {
          current_revision(register, other)
        } else {
          newest_revision(register, draft, other)
        },
      )
    }

    current[sheet] = staged.revision
  }

  if current.size > max_sheets {
    fail Refusal(:limit, "the register has room for {max_sheets} sheets")
  }

  revised = Set.of(draft.staged.keys())
  chosen = (revised.keys() + draft.included.keys()).sorted()
  Sheets { current, revised, chosen }
}

fn Sheets.outcome_for(
  self,
  register: Register,
  draft: Draft,
  recipient: Recipient,
  holdings: Holdings,
) -> Outcome {
  proved require @describe(register, draft)
  proved require has_new_labels(register, draft)
  claim if is_filed(register) and holds_complete_set(register, holdings) {
    are_right(register, draft, recipient, holdings, result.transmittal)
  }

  claim if holds_complete_set(register, holdings) {
    result.broken.is_empty()
      == would_be_sound(register, draft, holdings, result.transmittal.deliveries)
  }

  claim if is_filed(register) and holds_complete_set(register, holdings) {
    result.broken.is_empty() == can_be_sent(register, draft, recipient, holdings)
      and if result.broken.is_empty() {
        sends_all_needed(register, draft, recipient, holdings, result.transmittal)
      }
  }

  claim if holds_complete_set(register, holdings) {
    reports_broken(register, draft, holdings, result.transmittal, result.broken)
  }

  claim reports_blocked(register, draft, recipient, holdings, result.transmittal, result.blocked)
  claim not result.transmittal.is_return

  is_updated = draft.updated.has(recipient)
  updates = @updates_for(draft, recipient, holdings)
  if not draft.selected.has(recipient) and not is_updated and updates.is_empty() {
    proof bystander_needs_nothing(register, draft, recipient, holdings, Map())
    return Outcome {
      transmittal: transmittals.prepare(holdings, @current, @revised, Map(), updates),
    }
  }

  held = register.set_of(holdings)
  transmittal = @transmittal_for(register, draft, recipient, holdings, held, updates)
  (broken, reference_count) = @check_references(register, draft, holdings, held, transmittal)
  blocked = if is_updated { @left_blocked(holdings, transmittal) } else { Map() }
  Outcome { transmittal, broken, blocked, reference_count }
}

// Returns the lists of a recipient who takes part in the issue.
fn Sheets.transmittal_for(
  self,
  register: Register,
  draft: Draft,
  recipient: Recipient,
  holdings: Holdings,
  held: DrawingSet,
  updates: Set<Sheet>,
) -> Transmittal {
  proved require @describe(register, draft), is_set_of(register, holdings, held)
  proved require are_updates(register, draft, recipient, holdings, updates)
  proved require has_new_labels(register, draft)
  proved require takes_part(register, draft, recipient, holdings)
  claim not result.is_return and sends_only_newest(register, draft, holdings, result)
  claim if is_filed(register) and holds_complete_set(register, holdings) {
    are_right(register, draft, recipient, holdings, result)
      and is_sound_if_possible(register, draft, recipient, holdings, result)
  }

  owed = @owed_to(draft, recipient, held, updates)
  needed = needed_sheets(held, @current, owed)
  transmittal = transmittals.prepare(holdings, @current, @revised, needed, updates)
  proof {
    if is_filed(register) and holds_complete_set(register, holdings) {
      labels_identify_revisions(self, register, draft, holdings, held)
      same_sheets_can_go(self, register, draft, holdings, held)
      prove every sheet in updates {
        held.has(sheet) and not is_held_already(held, @current, sheet)
      }

      prove are_owed(register, draft, recipient, holdings, owed)
      reasons_are_true(
        self, register, draft, recipient, holdings, held, updates, owed, needed, transmittal,
      )
      nothing_is_spare(self, register, draft, recipient, holdings, held, owed, needed, transmittal)
      is_sound_if_any_choice_is(
        self, register, draft, recipient, holdings, held, owed, needed, transmittal,
      )
    }
  }

  transmittal
}

// Returns the broken references in the set once the deliveries are made, and how many references
// it has in all.
fn Sheets.check_references(
  self,
  register: Register,
  draft: Draft,
  holdings: Holdings,
  take set: DrawingSet,
  transmittal: Transmittal,
) -> (List<Broken>, Int) {
  proved require @describe(register, draft), is_set_of(register, holdings, set)
  proved require sends_only_newest(register, draft, holdings, transmittal)
  claim result.0.is_empty() == would_be_sound(register, draft, holdings, transmittal.deliveries)
  claim reports_broken(register, draft, holdings, transmittal, result.0)

  for sheet, _ in transmittal.deliveries { set[sheet] = @current[sheet] }
  delivered = Set.of(transmittal.deliveries.keys())
  proof same_references_are_broken(self, register, draft, holdings, transmittal, set, delivered)

  // One more than is listed shows whether there are more.
  (broken_references(set, @current, delivered, max_broken_listed + 1), count_references(set))
}

// Returns the recipient's superseded sheets that the draft asks to replace, other than by SELECT.
fn Sheets.updates_for(self, draft: Draft, recipient: Recipient, holdings: Holdings) -> Set<Sheet> {
  claim every sheet: Sheet {
    result.has(sheet)
      == (holdings.has(sheet)
        and holdings.get(sheet) != @current.get(sheet)?.label
        and (draft.updated.has(recipient) or (draft.is_circulated and is_chosen(draft, sheet)))
        and not (draft.selected.has(recipient) and is_chosen(draft, sheet)))
  }

  var updates = Set<Sheet>()
  (is_selected, is_updated) = (draft.selected.has(recipient), draft.updated.has(recipient))
  if not draft.is_circulated and not is_updated { return updates }

  for sheet, label in holdings {
    is_wanted = if draft.has_sheet(sheet) { not is_selected } else { is_updated }
    if is_wanted and label != @current[sheet].label { updates.add(sheet) }
  }

  updates
}

// Returns the sheets that go for their own sake. One that's in the draft goes even if it's blocked,
// so that its broken references stop the issue.
fn Sheets.owed_to(
  self,
  draft: Draft,
  recipient: Recipient,
  held: DrawingSet,
  updates: Set<Sheet>,
) -> List<Sheet> {
  claim if is_complete(held) and every sheet in updates {
    held.has(sheet) and not is_held_already(held, @current, sheet)
  } {
    every sheet: Sheet {
      result.has(sheet)
        == ((draft.selected.has(recipient) and @chosen.has(sheet))
          or (updates.has(sheet)
            and (is_chosen(draft, sheet) or is_sendable(held, @current, sheet))))
    }
  }

  var owed = updates.keys().sorted()
  prove every sheet: Sheet { owed.has(sheet) == updates.has(sheet) }
  if not updates.all(sheet => draft.has_sheet(sheet)) {
    blocked = blocked_sheets(held, @current)
    owed.retain(sheet => draft.has_sheet(sheet) or not blocked.has(sheet))
  }

  if draft.selected.has(recipient) { owed += @chosen }
  owed
}

// Returns the superseded revisions that an updated recipient would still hold.
fn Sheets.left_blocked(self, holdings: Holdings, transmittal: Transmittal) -> Map<Sheet, Blocked> {
  claim every sheet: Sheet {
    result.has(sheet)
      == (holdings.has(sheet)
        and holdings.get(sheet) != @current.get(sheet)?.label
        and not transmittal.deliveries.has(sheet))
  }

  claim every sheet, kept in result {
    holdings.get(sheet) == kept.held and @current.get(sheet)?.label == kept.current
  }

  var blocked = Map<Sheet, Blocked>()
  for sheet, held in holdings {
    current = @current[sheet].label
    if held != current and not transmittal.deliveries.has(sheet) {
      blocked[sheet] = Blocked { held, current }
    }
  }

  blocked
}

// The plan is made here, and not taken from an earlier check, since other issues may have come
// between the two. `checked` is the plan that the drafter was shown for this draft, if any.
pub fn commit(
  edit register: Register,
  draft: Draft,
  checked: Frozen<Plan>?,
  issue: Issue,
) -> IssueNumber {
  // The store's rules rest on these.
  claim if is_valid(old register) { is_valid(register) }
  claim if is_valid(old register) { all_lists_are_true(old register, register) }
  claim if is_valid(old register) { no_withdrawn_detail_is_sent(old register, register) }
  claim earlier_lists_are_fixed(old register, register)
  claim if fails { identical(register, old register) }

  // What's issued is what was staged, and each recipient's saved lists are right for the draft.
  claim if succeeds {
    every sheet: Sheet {
      identical(current_revision(register, sheet), newest_revision(old register, draft, sheet))
    }
  }

  claim if succeeds and is_valid(old register) {
    every recipient: Recipient {
      if old register.recipients.row(recipient) is some(holdings) {
        are_right(old register, draft, recipient, holdings, lists_of(register, result, recipient))
      }
    }
  }

  // Nobody is left with an old revision that should have gone, or is sent a sheet for no reason.
  claim if succeeds and is_valid(old register) and draft.is_circulated {
    leaves_no_old_revision(register, draft)
  }

  claim if succeeds and is_valid(old register) {
    updates_all_that_can_go(old register, register, draft)
  }

  claim if succeeds and is_valid(old register) {
    adds_only_referenced(old register, register, draft)
  }

  // No revision is recorded without going to someone.
  claim if succeeds and is_valid(old register) {
    every sheet, _ in draft.staged {
      any recipient: Recipient { lists_of(register, result, recipient).deliveries.has(sheet) }
    }
  }

  // A draft that's out of date or sends nothing is refused.
  claim if succeeds { is_up_to_date(old register, draft) }
  claim if succeeds {
    any recipient: Recipient {
      not lists_of(register, result, recipient).deliveries.is_empty()
    }
  }

  // After a check, nobody comes to hold a revision that it didn't show.
  claim if checked is some(shown) {
    every recipient: Recipient {
      every sheet: Sheet {
        has = register.recipients.row(recipient)?.get(sheet)
        has == old register.recipients.row(recipient)?.get(sheet)
          or (has is not none and has == shown.label_for(recipient, sheet))
      }
    }
  }

  // Only a sound draft is refused as changed, and only for a delivery that the check didn't show.
  claim if is_valid(old register) and fails Refusal { code: :changed, .. } {
    is_up_to_date(old register, draft)
      and not has_no_sound_choice(old register, draft)
      and checked is some(shown)
      and shown.omits_a_delivery(old register, draft)
  }

  // Apart from that, a sound draft is only refused for its size.
  claim if is_valid(old register)
      and is_up_to_date(old register, draft)
      and has_something_to_send(old register, draft)
      and all_staged_have_to_be_sent(old register, draft)
      and not has_no_sound_choice(old register, draft) {
    succeeds or fails Refusal { code: :limit | :changed, .. }
  }

  plan = Plan(register, draft)
  for recipient, found in plan.broken {
    Broken { from, reference, .. } = found[0]
    fail Refusal(:broken, "{reference.notation()} on {from} leads nowhere for {recipient}")
  }

  proof staged_sheets_are_sent(plan, register, draft)

  // With SELECT alone, a staged revision goes to everyone who's sent anything.
  if draft.is_circulated or not draft.updated.is_empty() { plan.check_sends_staged(draft) }

  if plan.transmittals.all((_, transmittal) => transmittal.deliveries.is_empty()) {
    fail Refusal(:empty, "nobody would be sent anything")
  }

  if checked is some(shown) { plan.check_was_shown(shown) }

  number = register.record(issue, draft.revisions(), plan.transmittals)
  proof {
    if is_valid(old register) {
      prove every recipient: Recipient {
        identical(
          lists_of(register, number, recipient),
          plan.transmittals.get(recipient) else Transmittal.empty(),
        )
      }

      prove issues_staged(old register, register, draft)
      prove every recipient: Recipient {
        gets_sound_lists(old register, register, draft, recipient)
      }

      sound_lists_keep_promises(old register, register, draft)
      new_sheets_are_referenced(old register, register, draft)
      selection_sends_staged(plan, old register, draft)
    }
  }

  number
}

fn Plan.check_sends_staged(self, draft: Draft) {
  claim succeeds == @sends_all_staged(draft)
  claim succeeds or fails Refusal { code: :empty, .. }

  for sheet, staged in draft.staged {
    if not @transmittals.any((_, transmittal) => transmittal.deliveries.has(sheet)) {
      fail Refusal(:empty, "nobody would be sent {sheet} {staged.revision.label}")
    }
  }
}

fn Plan.check_was_shown(self, shown: Plan) {
  claim succeeds == @is_within(shown)
  claim succeeds or fails Refusal { code: :changed, .. }

  for recipient, transmittal in @transmittals {
    for sheet, delivery in transmittal.deliveries {
      if shown.transmittals.get(recipient)?.deliveries.get(sheet)?.label != delivery.label {
        fail Refusal(:changed, "CHECK didn't show that {recipient} gets {sheet} {delivery.label}")
      }
    }
  }
}

// The broken references come first, since they stop the issue.
pub fn Plan.lines(self, warnings: [Stranded]) -> List<Text> {
  var lines = List<Text>()
  for recipient, found in @broken {
    for Broken { from, reference, cause } in found.first_items(max_broken_listed)
        .sorted_by(it => it.from[..]) {
      lines.push("broken {recipient} {from} {reference.notation()} {cause.name.replace("_", "-")}")
    }

    if found.size > max_broken_listed { lines.push("more-broken {recipient}") }
  }

  for recipient, kept in @blocked {
    for sheet in kept.keys().sorted() {
      Blocked { held, current } = kept[sheet]
      lines.push("blocked {recipient} {sheet} {held} {current}")
    }
  }

  for Stranded { from, reference } in warnings {
    lines.push("stranded {from} {reference.notation()}")
  }

  for recipient, transmittal in @transmittals {
    for line in transmittal.delivery_lines() { lines.push("deliver {recipient} {line}") }
    for line in transmittal.withdrawal_lines() { lines.push("withdraw {recipient} {line}") }
  }

  lines
}

// ## For the proofs

spec fn Sheets.describe(self, register: Register, draft: Draft) -> Bool {
  every sheet: Sheet {
    identical(@current.get(sheet), newest_revision(register, draft, sheet))
      and @revised.has(sheet) == draft.staged.has(sheet)
      and @chosen.has(sheet) == is_chosen(draft, sheet)
  }
}

// The lists are right, and references are reported as broken just if no choice of sheets would do.
spec fn Plan.is_right_for(self, register: Register, draft: Draft, recipient: Recipient) -> Bool {
  holdings = register.recipients.row(recipient)
    else return not @transmittals.has(recipient)
      and not @broken.has(recipient)
      and not @blocked.has(recipient)
  lists = @transmittals.get(recipient) else Transmittal.empty()
  are_right(register, draft, recipient, holdings, lists)
    and reports_blocked(
      register,
      draft,
      recipient,
      holdings,
      lists,
      @blocked.get(recipient) else Map(),
    )
    and @broken.has(recipient) != would_be_sound(register, draft, holdings, lists.deliveries)
    and @broken.has(recipient) != can_be_sent(register, draft, recipient, holdings)
    and if @broken.get(recipient) is some(found) {
      reports_broken(register, draft, holdings, lists, found)
    } else {
      sends_all_needed(register, draft, recipient, holdings, lists)
    }
}

// The revision of the sheet that the plan delivers to the recipient, if any.
spec fn Plan.label_for(self, recipient: Recipient, sheet: Sheet) -> Label? {
  @transmittals.get(recipient)?.deliveries.get(sheet)?.label
}

spec fn Plan.sends_all_staged(self, draft: Draft) -> Bool {
  every sheet, _ in draft.staged {
    any recipient: Recipient { @label_for(recipient, sheet) is not none }
  }
}

spec fn Plan.is_within(self, shown: Plan) -> Bool {
  every recipient, lists in @transmittals {
    every sheet, delivery in lists.deliveries {
      shown.label_for(recipient, sheet) == delivery.label
    }
  }
}

spec fn Plan.omits_a_delivery(self, register: Register, draft: Draft) -> Bool {
  any recipient: Recipient {
    any sheet: Sheet {
      has_to_be_sent(register, draft, recipient, sheet)
        and @label_for(recipient, sheet) != newest_revision(register, draft, sheet)?.label
    }
  }
}
