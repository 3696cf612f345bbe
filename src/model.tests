// A slow model of the register, which follows no references. It tries every choice of sheets to
// send, and takes the smallest that leaves a complete set. It calls no code that it checks.
import ./refusal { Code, Refusal }

pub const sheet_names: List<Text> = ["S0", "S1", "S2", "S3"]

// One name begins with another, which a lookup mustn't confuse.
pub const recipient_names: List<Text> = ["acme", "acme2", "bolt"]

// `details` and `references` are both written as "1/S0".
pub data Print { label: Text, details: List<Text>, references: List<Text> }
pub type Prints = Map<Text, Print>

pub data Model { newest: Prints = Map(), held: Map<Text, Prints> }

pub data Proposal {
  staged: Prints,
  included: List<Text>,
  selected: List<Text>,
  updated: List<Text>,
  is_circulated: Bool,
}

fn Proposal.chosen(self) -> List<Text> { @staged.keys() + @included }

pub data Lists {
  broken: List<Text>,
  blocked: List<Text>,
  stranded: List<Text>,
  unsent: List<Text>,              // The staged revisions that go to nobody.
  reasons: Map<Text, List<Text>>,  // Each delivery in order, with every reason that's true of it.
  withdrawals: List<Text>,
}

pub fn Lists.deliveries(self) -> List<Text> { @reasons.keys() }

fn has_detail(prints: Prints, detail: Str) -> Bool {
  prints.any((_, print) => print.details.has(detail))
}

fn is_complete(prints: Prints) -> Bool {
  prints.all((_, print) => print.references.all(reference => has_detail(prints, reference)))
}

// Whatever is still broken, the drafter has to mend it, since no newer sheet would.
fn is_past_help(prints: Prints, newest: Prints) -> Bool {
  prints.all((sheet, print) => print.references.all(reference => {
    has_detail(prints, reference) or (print == newest[sheet] and not has_detail(newest, reference))
  }))
}

// A print that the recipient didn't have is a delivery, so its details have to be current too.
fn broken_lines(name: Str, had: Prints, prints: Prints, newest: Prints) -> List<Text> {
  var lines = List<Text>()
  for sheet in sheet_names {
    print = prints.get(sheet) else continue
    for reference in print.references {
      if not has_detail(prints, reference) {
        has_target = newest.any((target, _) => reference.ends_with("/{target}"))
        cause = if has_target { "no-such-detail" } else { "no-such-sheet" }
        lines.push_unique("{name} {sheet} {reference} {cause}")
      } else if had.get(sheet) != print and not has_detail(newest, reference) {
        lines.push_unique("{name} {sheet} {reference} withdrawn-detail")
      }
    }
  }

  lines
}

fn smallest_set(
  held: Prints,
  newest: Prints,
  chosen: [Text],
  suits: fn(Prints) -> Bool,
) -> Prints? {
  var options = List<Prints>()
  for choice in 0..(1 << newest.size) {
    var prints = copy held
    for i, sheet in newest.keys() {
      if chosen.has(sheet) or ((choice >> i) & 1) == 1 { prints[sheet] = newest[sheet] }
    }

    if suits(prints) { options.push(prints) }
  }

  try options.min_by(prints => prints.count((sheet, print) => held.get(sheet) != print))
}

fn can_send(held: Prints, newest: Prints, sheets: [Text]) -> Bool {
  smallest_set(held, newest, sheets, it => broken_lines("", held, it, newest).is_empty())
    is not none
}

// Returns all that README.md would let a list say of a delivered sheet that's neither chosen nor an
// update.
fn reasons_for_adding(sheet: Str, had: Prints, has: Prints) -> List<Text> {
  gained = has[sheet].details.filter(detail => not has_detail(had, detail))
  old_references = had.get(sheet)?.references else List<Text>()
  var reasons = List<Text>()
  for other, print in has {
    if had.get(other) == print { continue }
    if print.references.any(it => gained.has(it)) { reasons.push("needed-by {other}") }
    if old_references.any(it => it.ends_with("/{other}") and not print.details.has(it)) {
      reasons.push("follows {other}")
    }
  }

  reasons
}

// Returns what the recipient would hold after the issue.
fn resulting_set(proposal: Proposal, name: Text, held: Prints, newest: Prints) -> Prints {
  is_updated = proposal.updated.has(name)
  superseded = held.keys().filter(sheet => held[sheet] != newest[sheet])
  due = proposal.chosen().filter(sheet => {
    proposal.selected.has(name)
      or (superseded.has(sheet) and (proposal.is_circulated or is_updated))
  })

  owed = due + superseded.filter(sheet => is_updated and can_send(held, newest, [sheet]))
  prints = smallest_set(held, newest, owed, is_complete)
    else smallest_set(held, newest, owed, it => is_past_help(it, newest))
    else panic("sending every sheet leaves nothing to send")

  // Something is broken just if it would be with any other choice of sheets.
  expect broken_lines(name, held, prints, newest).is_empty() == can_send(held, newest, due)
  prints
}

fn true_reasons(
  proposal: Proposal,
  name: Text,
  sheet: Text,
  had: Prints,
  has: Prints,
) -> List<Text> {
  is_chosen = proposal.chosen().has(sheet)
  if is_chosen and proposal.selected.has(name) { return ["chosen"] }
  if had.has(sheet) and (proposal.updated.has(name) or (proposal.is_circulated and is_chosen)) {
    return ["update"]
  }

  reasons_for_adding(sheet, had, has)
}

fn delivery_reasons(proposal: Proposal, before: Model, after: Model) -> Map<Text, List<Text>> {
  var reasons = Map<Text, List<Text>>()
  for name in recipient_names {
    (had, has) = (before.held[name], after.held[name])
    for sheet in sheet_names {
      if has.get(sheet)?.label is some(label) and had.get(sheet)?.label != label {
        reasons["{name} {sheet} {label}"] = true_reasons(proposal, name, sheet, had, has)
      }
    }
  }

  reasons
}

fn withdrawal_lines(proposal: Proposal, before: Model, after: Model) -> List<Text> {
  recipient_names.flat_map(name => sheet_names.filter_map(sheet => {
    (label, newest) = ((try before.held[name].get(sheet)).label, after.newest[sheet].label)
    if after.held[name][sheet].label != label {
      "{name} {sheet} {label} replaced {newest}"
    } else if proposal.staged.has(sheet) {
      "{name} {sheet} {label} outstanding {newest}"
    } else {
      none
    }
  }))
}

fn blocked_lines(proposal: Proposal, after: Model) -> List<Text> {
  updated = recipient_names.filter(name => proposal.updated.has(name))
  updated.flat_map(name => sheet_names.filter_map(sheet => {
    (label, newest) = ((try after.held[name].get(sheet)).label, after.newest[sheet].label)
    if label == newest { none } else { "{name} {sheet} {label} {newest}" }
  }))
}

// The issue leaves each of these sheets as it is, and takes away what its reference led to.
fn stranded_lines(before: Model, after: Model) -> List<Text> {
  var lines = List<Text>()
  for sheet in sheet_names {
    print = before.newest.get(sheet) else continue
    if print != after.newest[sheet] { continue }
    for reference in print.references {
      if has_detail(before.newest, reference) and not has_detail(after.newest, reference) {
        lines.push_unique("{sheet} {reference}")
      }
    }
  }

  lines
}

fn unsent_revisions(proposal: Proposal, after: Model) -> List<Text> {
  proposal.staged.filter_map((sheet, print) => {
    is_sent = after.held.any((_, prints) => prints.get(sheet) == print)
    if is_sent { none } else { "{sheet} {print.label}" }
  })
}

// Returns the issue's lists, and what the model would be afterward.
pub fn Model.plan(self, proposal: Proposal) -> (Lists, Model) {
  var after = copy self
  for sheet, print in proposal.staged { after.newest[sheet] = print }
  for name, held in @held {
    after.held[name] = resulting_set(proposal, name, held, after.newest)
  }

  lists = Lists {
    broken: recipient_names.flat_map(
      name => broken_lines(name, @held[name], after.held[name], after.newest)
    ),
    blocked: blocked_lines(proposal, after),
    stranded: stranded_lines(self, after),
    unsent: unsent_revisions(proposal, after),
    reasons: delivery_reasons(proposal, self, after),
    withdrawals: withdrawal_lines(proposal, self, after),
  }

  (lists, after)
}

pub fn Lists.refusal(self) -> Code? {
  if not @broken.is_empty() { return :broken }
  if @deliveries().is_empty() or not @unsent.is_empty() { :empty } else { none }
}

pub fn Model.superseded_holders(self, sheet: Str) -> List<Text> {
  @held.filter_map((name, prints) => {
    print = try prints.get(sheet)
    if print == @newest[sheet] { none } else { "{name} {print.label}" }
  })
}

pub fn Model.holdings(self, name: Str) -> List<Text> {
  sheet_names.filter_map(sheet => {
    (label, newest) = ((try @held[name].get(sheet)).label, @newest[sheet].label)
    if label == newest { "{sheet} {label} current" } else { "{sheet} {label} outstanding {newest}" }
  })
}

pub fn Print.lines(self, sheet: Str) -> List<Text> {
  @details.map(detail => "detail {detail.trim_suffix("/{sheet}")}")
    + Set.of(@references).map(reference => "reference {reference}")
}

// Returns the withdrawal list and what the model would be afterward, or fails as RETURN should.
pub fn Model.hand_back(self, name: Text, sheets: [Text]) -> (List<Text>, Model) {
  if not sheets.all(sheet => @held[name].has(sheet)) { fail Refusal(:missing, "") }

  var after = copy self
  after.held[name].retain((sheet, _) => not sheets.has(sheet))
  if not is_complete(after.held[name]) { fail Refusal(:broken, "") }

  withdrawals = sheet_names.filter(sheet => sheets.has(sheet)).map(sheet => {
    "{name} {sheet} {@held[name][sheet].label} returned {@newest[sheet].label}"
  })

  (withdrawals, after)
}
