// Compares the register with a model that follows no references. It tries every choice of sheets
// to send, and takes the smallest that works.
import random
import server/saved_state
import ./cursors { Cursors, ListKind, Selection }
import ./protocol
import ./queries
import ./returns

const sheet_names: List<Text> = ["S0", "S1", "S2", "S3"]

// One name begins with another, which a lookup mustn't confuse.
const recipient_names: List<Text> = ["acme", "acme2", "bolt"]

// `details` and `references` are both written as "1/S0".
data Print { label: Text, details: List<Text>, references: List<Text> }
type Prints = Map<Text, Print>

type Model { newest: Prints = Map(), held: Map<Text, Prints> }

data Proposal {
  staged: Prints,
  included: List<Text>,
  selected: List<Text>,
  updated: List<Text>,
  is_circulated: Bool,
}

fn Proposal.chosen(self) -> List<Text> { @staged.keys() + @included }

data Lists {
  broken: List<Text>,
  blocked: List<Text>,
  stranded: List<Text>,
  unsent: List<Text>,              // The staged revisions that go to nobody.
  reasons: Map<Text, List<Text>>,  // Each delivery in order, with every reason that's true of it.
  withdrawals: List<Text>,
}

fn Lists.deliveries(self) -> List<Text> { @reasons.keys() }

fn has_detail(prints: Prints, detail: Str) -> Bool {
  prints.any((_, print) => print.details.has(detail))
}

fn works(prints: Prints) -> Bool {
  prints.all((_, print) => print.references.all(reference => has_detail(prints, reference)))
}

// Whatever is still broken, the drafter has to mend it, since no newer sheet would.
fn is_past_help(prints: Prints, newest: Prints) -> Bool {
  prints.all((sheet, print) => print.references.all(reference => {
    has_detail(prints, reference) or (print == newest[sheet] and not has_detail(newest, reference))
  }))
}

// A print that the recipient didn't have is a delivery, so its details have to be current too.
fn broken_lines(name: Str, had: Prints, prints: Prints, newest: Prints) -> List<Text> {
  var lines = List<Text>()
  for sheet in sheet_names {
    print = prints.get(sheet) else continue
    for reference in print.references {
      if not has_detail(prints, reference) {
        has_target = newest.any((target, _) => reference.ends_with("/{target}"))
        cause = if has_target { "no-such-detail" } else { "no-such-sheet" }
        lines.push_unique("{name} {sheet} {reference} {cause}")
      } else if had.get(sheet) != print and not has_detail(newest, reference) {
        lines.push_unique("{name} {sheet} {reference} withdrawn-detail")
      }
    }
  }

  lines
}

fn smallest_set(
  held: Prints,
  newest: Prints,
  chosen: [Text],
  suits: fn(Prints) -> Bool,
) -> Prints? {
  var options = List<Prints>()
  for choice in 0..(1 << newest.size) {
    var prints = copy held
    for i, sheet in newest.keys() {
      if chosen.has(sheet) or ((choice >> i) & 1) == 1 { prints[sheet] = newest[sheet] }
    }

    if suits(prints) { options.push(prints) }
  }

  try options.min_by(prints => prints.count((sheet, print) => held.get(sheet) != print))
}

fn can_send(held: Prints, newest: Prints, sheets: [Text]) -> Bool {
  smallest_set(held, newest, sheets, it => broken_lines("", held, it, newest).is_empty())
    is not none
}

// Returns all that README.md would let a list say of a delivered sheet that's neither chosen nor an
// update.
fn reasons_for_adding(sheet: Str, had: Prints, has: Prints) -> List<Text> {
  gained = has[sheet].details.filter(detail => not has_detail(had, detail))
  old_references = had.get(sheet)?.references else List<Text>()
  var reasons = List<Text>()
  for other, print in has {
    if had.get(other) == print { continue }
    if print.references.any(it => gained.has(it)) { reasons.push("needed-by {other}") }
    if old_references.any(it => it.ends_with("/{other}") and not print.details.has(it)) {
      reasons.push("follows {other}")
    }
  }

  reasons
}

// Returns what the recipient would hold after the issue.
fn resulting_set(proposal: Proposal, name: Text, held: Prints, newest: Prints) -> Prints {
  is_updated = proposal.updated.has(name)
  superseded = held.keys().filter(sheet => held[sheet] != newest[sheet])
  due = proposal.chosen().filter(sheet => {
    proposal.selected.has(name)
      or (superseded.has(sheet) and (proposal.is_circulated or is_updated))
  })

  owed = due + superseded.filter(sheet => is_updated and can_send(held, newest, [sheet]))
  prints = smallest_set(held, newest, owed, works)
    else smallest_set(held, newest, owed, it => is_past_help(it, newest))
    else panic("sending every sheet leaves nothing to send")

  // Something is broken just if it would be with any other choice of sheets.
  expect broken_lines(name, held, prints, newest).is_empty() == can_send(held, newest, due)
  prints
}

fn true_reasons(
  proposal: Proposal,
  name: Text,
  sheet: Text,
  had: Prints,
  has: Prints,
) -> List<Text> {
  is_chosen = proposal.chosen().has(sheet)
  if is_chosen and proposal.selected.has(name) { return ["chosen"] }
  if had.has(sheet) and (proposal.updated.has(name) or (proposal.is_circulated and is_chosen)) {
    return ["update"]
  }

  reasons_for_adding(sheet, had, has)
}

fn delivery_reasons(proposal: Proposal, before: Model, after: Model) -> Map<Text, List<Text>> {
  var reasons = Map<Text, List<Text>>()
  for name in recipient_names {
    (had, has) = (before.held[name], after.held[name])
    for sheet in sheet_names {
      if has.get(sheet)?.label is some(label) and had.get(sheet)?.label != label {
        reasons["{name} {sheet} {label}"] = true_reasons(proposal, name, sheet, had, has)
      }
    }
  }

  reasons
}

fn withdrawal_lines(proposal: Proposal, before: Model, after: Model) -> List<Text> {
  recipient_names.flat_map(name => sheet_names.filter_map(sheet => {
    (label, newest) = ((try before.held[name].get(sheet)).label, after.newest[sheet].label)
    if after.held[name][sheet].label != label {
      "{name} {sheet} {label} replaced {newest}"
    } else if proposal.staged.has(sheet) {
      "{name} {sheet} {label} outstanding {newest}"
    } else {
      none
    }
  }))
}

fn blocked_lines(proposal: Proposal, after: Model) -> List<Text> {
  updated = recipient_names.filter(name => proposal.updated.has(name))
  updated.flat_map(name => sheet_names.filter_map(sheet => {
    (label, newest) = ((try after.held[name].get(sheet)).label, after.newest[sheet].label)
    if label == newest { none } else { "{name} {sheet} {label} {newest}" }
  }))
}

// The issue leaves each of these sheets as it is, and takes away what its reference led to.
fn stranded_lines(before: Model, after: Model) -> List<Text> {
  var lines = List<Text>()
  for sheet in sheet_names {
    print = before.newest.get(sheet) else continue
    if print != after.newest[sheet] { continue }
    for reference in print.references {
      if has_detail(before.newest, reference) and not has_detail(after.newest, reference) {
        lines.push_unique("{sheet} {reference}")
      }
    }
  }

  lines
}

fn unsent_revisions(proposal: Proposal, after: Model) -> List<Text> {
  proposal.staged.filter_map((sheet, print) => {
    is_sent = after.held.any((_, prints) => prints.get(sheet) == print)
    if is_sent { none } else { "{sheet} {print.label}" }
  })
}

// Returns the issue's lists, and what the model would be afterward.
fn Model.plan(self, proposal: Proposal) -> (Lists, Model) {
  var after = copy self
  for sheet, print in proposal.staged { after.newest[sheet] = print }
  for name, held in @held {
    after.held[name] = resulting_set(proposal, name, held, after.newest)
  }

  lists = Lists {
    broken: recipient_names.flat_map(
      name => broken_lines(name, @held[name], after.held[name], after.newest)
    ),
    blocked: blocked_lines(proposal, after),
    stranded: stranded_lines(self, after),
    unsent: unsent_revisions(proposal, after),
    reasons: delivery_reasons(proposal, self, after),
    withdrawals: withdrawal_lines(proposal, self, after),
  }

  (lists, after)
}

fn Lists.refusal(self) -> refusal.Code? {
  if not @broken.is_empty() { return :broken }
  if @deliveries().is_empty() or not @unsent.is_empty() { :empty } else { none }
}

fn Model.superseded_holders(self, sheet: Str) -> List<Text> {
  @held.filter_map((name, prints) => {
    print = try prints.get(sheet)
    if print == @newest[sheet] { none } else { "{name} {print.label}" }
  })
}

fn Model.holdings(self, name: Str) -> List<Text> {
  sheet_names.filter_map(sheet => {
    (label, newest) = ((try @held[name].get(sheet)).label, @newest[sheet].label)
    if label == newest { "{sheet} {label} current" } else { "{sheet} {label} outstanding {newest}" }
  })
}

fn Print.lines(self, sheet: Str) -> List<Text> {
  @details.map(detail => "detail {detail.trim_suffix("/{sheet}")}")
    + Set.of(@references).map(reference => "reference {reference}")
}

// What a run draws. If no draft uses CIRCULATE or UPDATE, old revisions pile up.
table Mix                | has_updates: Bool | has_returns: Bool {
  selections             | false             | false
  selections_and_returns | false             | true
  all_issues             | true              | false
  all_issues_and_returns | true              | true
}

// Most references are to details that exist, or few issues would get through.
fn random_proposal(edit rng: random.Rng, model: Model, label: Str, mix: Mix) -> Proposal {
  var staged = Prints(), newest = copy model.newest
  for sheet in sheet_names.filter(_ => rng.below(3) == 0) {
    details = ["1", "2", "3"].filter(_ => rng.below(2) == 0).map(detail => "{detail}/{sheet}")
    staged[sheet] = Print { label, details, references: [] }
    newest[sheet] = staged[sheet]
  }

  targets = newest.values().flat_map(print => print.details)
  held_targets = model.held.values().flat_map(prints => prints.values().flat_map(it => it.details))
  for sheet in staged.keys() {
    staged[sheet].references = targets.filter(_ => rng.below(4) == 0)
    if rng.below(10) == 0 { staged[sheet].references.push("1/S{rng.below(4)}") }
    if rng.below(5) == 0 and rng.choice(held_targets) is some(target) {
      staged[sheet].references.push(target)
    }
  }

  Proposal {
    staged,
    included: model.newest.keys().filter(sheet => not staged.has(sheet) and rng.below(4) == 0),
    selected: recipient_names.filter(_ => rng.below(2) == 0),
    updated: recipient_names.filter(_ => mix.has_updates and rng.below(4) == 0),
    is_circulated: mix.has_updates and rng.below(4) == 0,
  }
}

fn Proposal.draft(self, register: Register) -> Draft {
  var lines = @included.map(sheet => "INCLUDE {sheet}") + @selected.map(name => "SELECT {name}")
  lines += @updated.map(name => "UPDATE {name}")
  if @is_circulated { lines.push("CIRCULATE ON") }
  for sheet, print in @staged {
    items = print.details.map(detail => detail.trim_suffix("/{sheet}") + "") + print.references
    lines.push("STAGE {sheet} {print.label} {items.join(" ")}")
  }

  var draft = Draft()
  for line in lines {
    :edit_draft(change) = protocol.parse(line) else panic("each line edits the draft")
    draft.apply(register, change)
  }

  draft
}

fn read_list(
  register: Register,
  kind: ListKind,
  issue: IssueNumber,
  recipient: Recipient? = none,
) -> List<Text> {
  var open = Cursors(), lines = List<Text>()
  id = open.add(register, Selection { kind, issue, recipient })
  loop {
    page = open.fetch(register, id, 2)
    lines += page.lines
    if not page.has_more { return lines }
  }
}

// Each line has to give a true reason, and the sheets that those name have to lead back to a chosen
// one or an update, so that two sheets can't just account for each other.
fn expect_deliveries(lines: [Text], expected: Lists) {
  var deliveries = List<Text>(), causes = Map<Text, Text>()
  for line in lines {
    words = line.words().list()
    (delivery, reason) = (words[..3].join(" "), words[3..].join(" "))
    expect expected.reasons.get(delivery)?.has(reason) == true
    deliveries.push(delivery)
    if words.get(4) is some(cause) { causes["{words[0]} {words[1]}"] = "{words[0]} {cause}" }
  }

  expect deliveries == expected.deliveries()
  for start, _ in causes {
    var at = copy start
    for _ in sheet_names { at = causes.get(at) else break }
    expect not causes.has(at)
  }
}

fn lines_of_kind(lines: [Text], kind: Str) -> List<Text> {
  lines.filter_map(line => Text(try line.strip_prefix("{kind} ")))
}

// Returns CHECK's delivery and withdrawal lines.
fn expect_check(register: Register, draft: Draft, expected: Lists) -> (List<Text>, List<Text>) {
  lines = Plan(register, draft).lines(stranded.references(register, draft))
  (deliveries, withdrawals) = (lines_of_kind(lines, "deliver"), lines_of_kind(lines, "withdraw"))
  problems = expected.broken.map(line => "broken {line}")
    + expected.blocked.map(line => "blocked {line}")
    + expected.stranded.map(line => "stranded {line}")
  expect lines.size == problems.size + deliveries.size + withdrawals.size
  expect lines.first_items(problems.size) == problems
  expect_deliveries(deliveries, expected)
  expect withdrawals == expected.withdrawals
  (deliveries, withdrawals)
}

// The explanation has to name one of the references that CHECK lists, or a revision that isn't
// sent.
fn expect_refusal(found: Refusal, proposal: Proposal, expected: Lists) {
  expect found.code == expected.refusal()
  if found.code is :broken {
    expect expected.broken.any(line => {
      words = line.words().list()
      found.explanation == "{words[2]} on {words[1]} leads nowhere for {words[0]}"
    })
  } else if expected.unsent.is_empty()
      or (proposal.updated.is_empty() and not proposal.is_circulated) {
    expect found.explanation == "nobody would be sent anything"
  } else {
    expect expected.unsent.any(it => found.explanation == "nobody would be sent {it}")
  }
}

fn ask(register: Register, line: Str) -> List<Text> {
  :query(query) = protocol.parse(line) else panic("it's a query")
  queries.run(register, query)
}

fn expect_listings(register: Register, model: Model) {
  sheets = model.newest.keys().sorted()
  expect ask(register, "SHEETS") == sheets.map(sheet => "{sheet} {model.newest[sheet].label}")
  for sheet in sheets {
    expect ask(register, "SUPERSEDED {sheet}") == model.superseded_holders(sheet)
  }

  for name in recipient_names {
    expect ask(register, "HOLDINGS {name}") == model.holdings(name)
  }
}

fn expect_rules_are_kept(before: Register, after: Register) {
  var tx = saved_state.fake_tx("", Moment.epoch())
  saved_state.run_rules(before, after, edit tx)
  expect tx.broken_rule is none
}

// An issue as it was when it was committed.
data PastIssue { staged: Prints, deliveries: List<Text>, withdrawals: List<Text> }

// However many issues have come since, each one's revisions and lists read just as they did.
fn expect_history(register: Register, history: [PastIssue]) {
  var revisions = Map<Text, List<Text>>()
  for at, past in history {
    number = IssueNumber(at + 1)
    for (kind, lines) in [
      (ListKind.deliveries, past.deliveries),
      (ListKind.withdrawals, past.withdrawals),
    ] {
      expect read_list(register, kind, number) == lines
      for name in recipient_names {
        expect read_list(register, kind, number, Recipient(name))
          == lines.filter(line => line.starts_with("{name} "))
      }
    }

    for sheet, print in past.staged {
      expect ask(register, "SHOW {sheet} {print.label}") == print.lines(sheet)
      revisions.get_or_insert(sheet, []).push("{print.label} {number}")
    }
  }

  for sheet, lines in revisions { expect ask(register, "REVISIONS {sheet}") == lines }
}

// A second drafter's draft, with the plan and the deliveries that its CHECK showed.
data CheckedDraft { proposal: Proposal, draft: Draft, plan: Frozen<Plan>, deliveries: List<Text> }

fn CheckedDraft.new(register: Register, model: Model, proposal: Proposal) -> CheckedDraft {
  draft = proposal.draft(register)
  (lists, _) = model.plan(proposal)
  plan = Frozen.of(Plan(register, draft))
  CheckedDraft { proposal, draft, plan, deliveries: lists.deliveries() }
}

// Commits the draft to a copy of the register, in which `revised` has been issued since the CHECK.
// Returns the code of any refusal.
fn CheckedDraft.expect_commit(
  self,
  take register: Register,
  model: Model,
  revised: Prints,
) -> refusal.Code? {
  (expected, _) = model.plan(@proposal)
  is_outdated = @proposal.staged.any((sheet, _) => revised.has(sheet))
  unseen = expected.deliveries().filter(it => not @deliveries.has(it))
  issue = Issue { drafter: "bob", at: Moment.epoch() }
  number = commit(edit register, @draft, @plan, issue) catch found {
    if is_outdated {
      expect found.code == :outdated
    } else if expected.refusal() is not none {
      expect_refusal(found, @proposal, expected)
    } else {
      expect found.code == :changed
      expect unseen.any(line => {
        words = line.words().list()
        found.explanation == "CHECK didn't show that {words[0]} gets {words[1]} {words[2]}"
      })
    }

    return found.code
  }

  expect not is_outdated and expected.refusal() is none and unseen.is_empty()
  expect_deliveries(read_list(register, :deliveries, number), expected)
  none
}

// Returns the withdrawal list and what the model would be afterward, or fails as RETURN should.
fn Model.hand_back(self, name: Text, sheets: [Text]) -> (List<Text>, Model) {
  if not sheets.all(sheet => @held[name].has(sheet)) { fail Refusal(:missing, "") }

  var after = copy self
  after.held[name].retain((sheet, _) => not sheets.has(sheet))
  if not works(after.held[name]) { fail Refusal(:broken, "") }

  withdrawals = sheet_names.filter(sheet => sheets.has(sheet)).map(sheet => {
    "{name} {sheet} {@held[name][sheet].label} returned {@newest[sheet].label}"
  })

  (withdrawals, after)
}

// The register and the model, as the same random requests change both.
type Comparison {
  rng: random.Rng,
  register: Register = Register(),
  model: Model,
  history: List<PastIssue> = [],

  // The refusals, kinds of line, causes of broken references and reasons that have come up.
  seen: Set<Text> = Set(),
}

// Tries a return between another drafter's CHECK and COMMIT.
fn Comparison.try_return(edit self) {
  name = recipient_names[@rng.below(recipient_names.size)]
  sheets = List.filled_by(1 + @rng.below(3), _ => sheet_names[@rng.below(sheet_names.size)])
  other = CheckedDraft(@register, @model, random_proposal(edit @rng, @model, "Q", :all_issues))
  before = copy @register
  issue = Issue { drafter: "ann", at: Moment.epoch() }
  named = sheets.map(it => Sheet(it))
  number = returns.record(edit @register, Recipient(name), named, issue) catch found {
    expect @model.hand_back(name, sheets) fails Refusal { code, .. } and code == found.code
    expect_listings(@register, @model)
    @seen.add("return {found.code.name}")
    return
  }

  (withdrawals, after) = @model.hand_back(name, sheets)
  @model = after
  expect_rules_are_kept(before, @register)
  expect_listings(@register, @model)
  @history.push(PastIssue { staged: Prints(), deliveries: [], withdrawals })
  expect Int(number) == @history.size

  is_changed = other.expect_commit(copy @register, @model, Prints()) == :changed
  @seen.add(if is_changed { "return changed" } else { "return" })
}

// Checks and commits a draft, between another drafter's CHECK and COMMIT.
fn Comparison.try_issue(edit self, step: Int, mix: Mix) {
  proposal = random_proposal(edit @rng, @model, "R{step}", mix)
  draft = proposal.draft(@register)
  (expected, after) = @model.plan(proposal)
  (deliveries, withdrawals) = expect_check(@register, draft, expected)
  for line in expected.broken { @seen.add(line.words().list()[3]) }
  if not expected.blocked.is_empty() { @seen.add("blocked") }
  if not expected.stranded.is_empty() { @seen.add("stranded") }

  other = CheckedDraft(@register, @model, random_proposal(edit @rng, @model, "Q{step}", mix))
  before = copy @register
  issue = Issue { drafter: "ann", at: Moment.epoch() }
  number = commit(edit @register, draft, none, issue) catch found {
    expect_refusal(found, proposal, expected)
    @seen.add(found.code.name)
    return
  }

  expect expected.refusal() is none
  @model = after
  expect_rules_are_kept(before, @register)

  // COMMIT records just what CHECK listed.
  expect read_list(@register, :deliveries, number) == deliveries
  expect read_list(@register, :withdrawals, number) == withdrawals
  for line in deliveries { @seen.add(line.words().list()[3]) }
  expect_listings(@register, @model)
  if other.expect_commit(copy @register, @model, proposal.staged) is some(code) {
    @seen.add(code.name)
  }

  @history.push(PastIssue { staged: proposal.staged, deliveries, withdrawals })
}

// Returns the outcomes that came up.
fn compare_with_model(seed: u64, mix: Mix) -> Set<Text> {
  model = Model { held: Map.of(recipient_names, name => (name, Prints())) }
  var comparison = Comparison { rng: random.new(seed), model }
  for name in recipient_names { comparison.register.add_recipient(Recipient(name)) }

  for step in 0..30 {
    if mix.has_returns { comparison.try_return() }
    comparison.try_issue(step, mix)
  }

  expect_history(comparison.register, comparison.history)
  comparison.seen
}

fn outcomes_of(mix: Mix) -> Set<Text> {
  var seen = Set<Text>()
  for seed in 0..20 { seen.add_all(compare_with_model(u64(seed), mix)) }
  seen
}

test "checks and issues agree with the model" (seed: u64) {
  _ = compare_with_model(seed, :selections)
}

test "circulated issues and catch-ups agree with the model" (seed: u64) {
  _ = compare_with_model(seed, :all_issues)
}

test "returns, and the issues between them, agree with the model" (seed: u64) {
  _ = compare_with_model(seed, each(:selections_and_returns, :all_issues_and_returns))
}

test "the comparison reaches every outcome of a return" {
  seen = outcomes_of(:all_issues_and_returns)
  expect seen.has_all(Set.of(["return", "return broken", "return changed", "return missing"]))
}

test "the comparison reaches every outcome" {
  mix: Mix = each(:selections, :all_issues)
  var seen = outcomes_of(mix)
  for outcome in ["blocked", "update"] { expect seen.swap_remove(outcome) == mix.has_updates }
  expect seen.keys().sorted() == [
    "broken", "changed", "chosen", "empty", "follows", "needed-by", "no-such-detail",
    "no-such-sheet", "outdated", "stranded", "withdrawn-detail",
  ]
}
