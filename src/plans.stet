// Works out what a draft would mean for every recipient, if it were issued now, and issues it.
import ./drafts { Draft }
import ./drawings { Broken, broken_references, DrawingSet }
import ./names { Recipient }
import ./needs { needed_sheets }
import ./refusal { Refusal }
import ./register { Issue, IssueNumber, max_sheets, Register }
import ./transmittals { Transmittal }

// These two keep an issue to a few seconds, during which other writers wait. Each is a total over
// the recipients.
const max_references = 20_000_000
const max_list_lines = 500_000

const max_broken_listed = 1_000  // for each recipient

// A recipient has an entry only if there's something in it.
pub type Plan {
  pub readonly transmittals: Map<Recipient, Transmittal> = Map(),
  pub readonly broken: Map<Recipient, List<Broken>> = Map(),
  current: DrawingSet,  // The newest revision of every sheet, once the staged ones are issued.
}

pub fn Plan.new(register: Register, draft: Draft) -> Plan {
  draft.check_is_up_to_date(register)

  var plan = Plan { current: current_set_with(register, draft) }
  var reference_count = 0, line_count = 0
  revised = Set.of(draft.staged.keys())
  chosen = (revised.keys() + draft.included.keys()).sorted()
  for row in register.recipients.all() {
    (recipient, holdings) = (row.key(), row.value())
    transmittal = if draft.selected.has(recipient) {
      var set = register.set_of(holdings)
      needed = needed_sheets(set, plan.current, chosen)
      prepared = transmittals.prepare(holdings, plan.current, revised, needed)
      for sheet, _ in prepared.deliveries { set[sheet] = plan.current[sheet] }

      // One more than is listed shows whether the list is whole.
      broken = broken_references(set, max_broken_listed + 1)
      if not broken.is_empty() { plan.broken[recipient] = broken }
      for _, revision in set { reference_count += revision.references.size }
      prepared
    } else {
      transmittals.prepare(holdings, plan.current, revised, Map())
    }

    line_count += transmittal.size()
    if reference_count > max_references or line_count > max_list_lines {
      fail Refusal(
        :limit,
        "the issue is too large, so send fewer sheets or select fewer recipients",
      )
    }

    if transmittal.size() > 0 { plan.transmittals[recipient] = transmittal }
  }

  plan
}

fn current_set_with(register: Register, draft: Draft) -> DrawingSet {
  var current = register.set_of(register.sheets.all().to_map())
  for sheet, staged in draft.staged { current[sheet] = staged.revision }
  if current.size > max_sheets {
    fail Refusal(:limit, "the register has room for {max_sheets} sheets")
  }

  current
}

// The plan is made here, and not taken from an earlier check, since other issues may have come
// between the two.
pub fn commit(edit register: Register, draft: Draft, issue: Issue) -> IssueNumber {
  plan = Plan(register, draft)
  for recipient, found in plan.broken {
    Broken { from, reference } = found[0]
    fail Refusal(:broken, "{reference.notation()} on {from} leads nowhere for {recipient}")
  }

  if plan.transmittals.all((_, transmittal) => transmittal.deliveries.is_empty()) {
    fail Refusal(:empty, "nobody would be sent anything")
  }

  register.record(issue, draft.revisions(), plan.transmittals)
}

// The broken references come first, since they stop the issue.
pub fn Plan.lines(self) -> List<Text> {
  var lines = List<Text>()
  for recipient, found in @broken {
    for Broken { from, reference } in found.first_items(max_broken_listed)
        .sorted_by(it => it.from[..]) {
      cause = if @current.has(reference.sheet) { "no-such-detail" } else { "no-such-sheet" }
      lines.push("broken {recipient} {from} {reference.notation()} {cause}")
    }

    if found.size > max_broken_listed { lines.push("more-broken {recipient}") }
  }

  for recipient, transmittal in @transmittals {
    for line in transmittal.delivery_lines() { lines.push("deliver {recipient} {line}") }
    for line in transmittal.withdrawal_lines() { lines.push("withdraw {recipient} {line}") }
  }

  lines
}
