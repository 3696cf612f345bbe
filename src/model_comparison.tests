// Gives the register and the model the same random drafts and returns, and compares their checks,
// issues, refusals, cursors and queries.
import random
import server/saved_state
import ./cursors { Cursors, ListKind, Selection }
import ./drafts { Draft }
import ./model { Lists, Model, Print, Prints, Proposal, recipient_names, sheet_names }
import ./names { Recipient, Sheet }
import ./plans { commit, Plan }
import ./protocol { Line }
import ./queries
import ./refusal { Code, Refusal }
import ./register { Issue, IssueNumber, Register }
import ./returns
import ./stranded

// ## Random drafts

// What a run draws. If no draft uses CIRCULATE or UPDATE, old revisions pile up.
table Mix                | has_updates: Bool | has_returns: Bool {
  selections             | false             | false
  selections_and_returns | false             | true
  all_issues             | true              | false
  all_issues_and_returns | true              | true
}

// Most references are to details that exist, or few issues would get through.
fn random_proposal(edit rng: random.Rng, model: Model, label: Str, mix: Mix) -> Proposal {
  var staged = Prints(), newest = copy model.newest
  for sheet in sheet_names.filter(_ => rng.below(3) == 0) {
    details = ["1", "2", "3"].filter(_ => rng.below(2) == 0).map(detail => "{detail}/{sheet}")
    staged[sheet] = Print { label, details, references: [] }
    newest[sheet] = staged[sheet]
  }

  targets = newest.values().flat_map(print => print.details)
  held_targets = model.held.values().flat_map(prints => prints.values().flat_map(it => it.details))
  for sheet in staged.keys() {
    staged[sheet].references = targets.filter(_ => rng.below(4) == 0)
    if rng.below(10) == 0 { staged[sheet].references.push("1/S{rng.below(4)}") }
    if rng.below(5) == 0 and rng.choice(held_targets) is some(target) {
      staged[sheet].references.push(target)
    }
  }

  Proposal {
    staged,
    included: model.newest.keys().filter(sheet => not staged.has(sheet) and rng.below(4) == 0),
    selected: recipient_names.filter(_ => rng.below(2) == 0),
    updated: recipient_names.filter(_ => mix.has_updates and rng.below(4) == 0),
    is_circulated: mix.has_updates and rng.below(4) == 0,
  }
}

fn draft_of(proposal: Proposal, register: Register) -> Draft {
  var lines = proposal.included.map(sheet => "INCLUDE {sheet}")
    + proposal.selected.map(name => "SELECT {name}")
  lines += proposal.updated.map(name => "UPDATE {name}")
  if proposal.is_circulated { lines.push("CIRCULATE ON") }
  for sheet, print in proposal.staged {
    items = print.details.map(detail => detail.trim_suffix("/{sheet}") + "") + print.references
    lines.push("STAGE {sheet} {print.label} {items.join(" ")}")
  }

  var draft = Draft()
  for line in lines {
    :edit_draft(change) = protocol.parse(Line(line)) else panic("each line edits the draft")
    draft.apply(register, change)
  }

  draft
}

// ## What the register has to say

fn read_list(
  register: Register,
  kind: ListKind,
  issue: IssueNumber,
  recipient: Recipient? = none,
) -> List<Text> {
  var open = Cursors(), lines = List<Text>()
  id = open.add(register, Selection { kind, issue, recipient })
  loop {
    page = open.fetch(register, id, 2)
    lines += page.lines
    if not page.has_more { return lines }
  }
}

// Each line has to give a true reason, and the sheets that those name have to lead back to a chosen
// one or an update, so that two sheets can't just account for each other.
fn expect_deliveries(lines: [Text], expected: Lists) {
  var deliveries = List<Text>(), causes = Map<Text, Text>()
  for line in lines {
    words = line.words().list()
    (delivery, reason) = (words[..3].join(" "), words[3..].join(" "))
    expect expected.reasons.get(delivery)?.has(reason) == true
    deliveries.push(delivery)
    if words.get(4) is some(cause) { causes["{words[0]} {words[1]}"] = "{words[0]} {cause}" }
  }

  expect deliveries == expected.deliveries()
  for start, _ in causes {
    var at = copy start
    for _ in sheet_names { at = causes.get(at) else break }
    expect not causes.has(at)
  }
}

fn lines_of_kind(lines: [Text], kind: Str) -> List<Text> {
  lines.filter_map(line => Text(try line.strip_prefix("{kind} ")))
}

// Returns CHECK's delivery and withdrawal lines.
fn expect_check(register: Register, draft: Draft, expected: Lists) -> (List<Text>, List<Text>) {
  lines = Plan(register, draft).lines(stranded.references(register, draft))
  (deliveries, withdrawals) = (lines_of_kind(lines, "deliver"), lines_of_kind(lines, "withdraw"))
  problems = expected.broken.map(line => "broken {line}")
    + expected.blocked.map(line => "blocked {line}")
    + expected.stranded.map(line => "stranded {line}")
  expect lines.size == problems.size + deliveries.size + withdrawals.size
  expect lines.first_items(problems.size) == problems
  expect_deliveries(deliveries, expected)
  expect withdrawals == expected.withdrawals
  (deliveries, withdrawals)
}

// The explanation has to name one of the references that CHECK lists, or a revision that isn't
// sent.
fn expect_refusal(found: Refusal, proposal: Proposal, expected: Lists) {
  expect found.code == expected.refusal()
  if found.code is :broken {
    expect expected.broken.any(line => {
      words = line.words().list()
      found.explanation == "{words[2]} on {words[1]} leads nowhere for {words[0]}"
    })
  } else if expected.unsent.is_empty()
      or (proposal.updated.is_empty() and not proposal.is_circulated) {
    expect found.explanation == "nobody would be sent anything"
  } else {
    expect expected.unsent.any(it => found.explanation == "nobody would be sent {it}")
  }
}

fn ask(register: Register, line: Str) -> List<Text> {
  :query(query) = protocol.parse(Line(line)) else panic("it's a query")
  queries.run(register, query)
}

fn expect_listings(register: Register, model: Model) {
  sheets = model.newest.keys().sorted()
  expect ask(register, "SHEETS") == sheets.map(sheet => "{sheet} {model.newest[sheet].label}")
  for sheet in sheets {
    expect ask(register, "SUPERSEDED {sheet}") == model.superseded_holders(sheet)
  }

  for name in recipient_names {
    expect ask(register, "HOLDINGS {name}") == model.holdings(name)
  }
}

fn expect_rules_are_kept(before: Register, after: Register) {
  var tx = saved_state.fake_tx("", Moment.epoch())
  saved_state.run_rules(before, after, edit tx)
  expect tx.broken_rule is none
}

// An issue as it was when it was committed.
data PastIssue { staged: Prints, deliveries: List<Text>, withdrawals: List<Text> }

// However many issues have come since, each one's revisions and lists read just as they did.
fn expect_history(register: Register, history: [PastIssue]) {
  var revisions = Map<Text, List<Text>>()
  for at, past in history {
    number = IssueNumber(at + 1)
    for (kind, lines) in [
      (ListKind.deliveries, past.deliveries),
      (ListKind.withdrawals, past.withdrawals),
    ] {
      expect read_list(register, kind, number) == lines
      for name in recipient_names {
        expect read_list(register, kind, number, Recipient(name))
          == lines.filter(line => line.starts_with("{name} "))
      }
    }

    for sheet, print in past.staged {
      expect ask(register, "SHOW {sheet} {print.label}") == print.lines(sheet)
      revisions.get_or_insert(sheet, []).push("{print.label} {number}")
    }
  }

  for sheet, lines in revisions { expect ask(register, "REVISIONS {sheet}") == lines }
}

// A second drafter's draft, with the plan and the deliveries that its CHECK showed.
data CheckedDraft { proposal: Proposal, draft: Draft, plan: Frozen<Plan>, deliveries: List<Text> }

fn CheckedDraft.new(register: Register, model: Model, proposal: Proposal) -> CheckedDraft {
  draft = draft_of(proposal, register)
  (lists, _) = model.plan(proposal)
  plan = Frozen.of(Plan(register, draft))
  CheckedDraft { proposal, draft, plan, deliveries: lists.deliveries() }
}

// Commits the draft to a copy of the register, in which `revised` has been issued since the CHECK.
// Returns the code of any refusal.
fn CheckedDraft.expect_commit(
  self,
  take register: Register,
  model: Model,
  revised: Prints,
) -> Code? {
  (expected, _) = model.plan(@proposal)
  is_outdated = @proposal.staged.any((sheet, _) => revised.has(sheet))
  unseen = expected.deliveries().filter(it => not @deliveries.has(it))
  issue = Issue { drafter: "bob", at: Moment.epoch() }
  number = commit(edit register, @draft, @plan, issue) catch found {
    if is_outdated {
      expect found.code == :outdated
    } else if expected.refusal() is not none {
      expect_refusal(found, @proposal, expected)
    } else {
      expect found.code == :changed
      expect unseen.any(line => {
        words = line.words().list()
        found.explanation == "CHECK didn't show that {words[0]} gets {words[1]} {words[2]}"
      })
    }

    return found.code
  }

  expect not is_outdated and expected.refusal() is none and unseen.is_empty()
  expect_deliveries(read_list(register, :deliveries, number), expected)
  none
}

// ## A run

// The register and the model, as the same random requests change both.
type Comparison {
  rng: random.Rng,
  register: Register = Register(),
  model: Model,
  history: List<PastIssue> = [],

  // The refusals, kinds of line, causes of broken references and reasons that have come up.
  seen: Set<Text> = Set(),
}

// Tries a return between another drafter's CHECK and COMMIT.
fn Comparison.try_return(edit self) {
  name = recipient_names[@rng.below(recipient_names.size)]
  sheets = List.filled_by(1 + @rng.below(3), _ => sheet_names[@rng.below(sheet_names.size)])
  other = CheckedDraft(@register, @model, random_proposal(edit @rng, @model, "Q", :all_issues))
  before = copy @register
  issue = Issue { drafter: "ann", at: Moment.epoch() }
  named = sheets.map(it => Sheet(it))
  number = returns.record(edit @register, Recipient(name), named, issue) catch found {
    expect @model.hand_back(name, sheets) fails Refusal { code, .. } and code == found.code
    expect_listings(@register, @model)
    @seen.add("return {found.code.name}")
    return
  }

  (withdrawals, after) = @model.hand_back(name, sheets)
  @model = after
  expect_rules_are_kept(before, @register)
  expect_listings(@register, @model)
  @history.push(PastIssue { staged: Prints(), deliveries: [], withdrawals })
  expect Int(number) == @history.size

  is_changed = other.expect_commit(copy @register, @model, Prints()) == :changed
  @seen.add(if is_changed { "return changed" } else { "return" })
}

// Checks and commits a draft, between another drafter's CHECK and COMMIT.
fn Comparison.try_issue(edit self, step: Int, mix: Mix) {
  proposal = random_proposal(edit @rng, @model, "R{step}", mix)
  draft = draft_of(proposal, @register)
  (expected, after) = @model.plan(proposal)
  (deliveries, withdrawals) = expect_check(@register, draft, expected)
  for line in expected.broken { @seen.add(line.words().list()[3]) }
  if not expected.blocked.is_empty() { @seen.add("blocked") }
  if not expected.stranded.is_empty() { @seen.add("stranded") }

  other = CheckedDraft(@register, @model, random_proposal(edit @rng, @model, "Q{step}", mix))
  before = copy @register
  issue = Issue { drafter: "ann", at: Moment.epoch() }
  number = commit(edit @register, draft, none, issue) catch found {
    expect_refusal(found, proposal, expected)
    @seen.add(found.code.name)
    return
  }

  expect expected.refusal() is none
  @model = after
  expect_rules_are_kept(before, @register)

  // COMMIT records just what CHECK listed.
  expect read_list(@register, :deliveries, number) == deliveries
  expect read_list(@register, :withdrawals, number) == withdrawals
  for line in deliveries { @seen.add(line.words().list()[3]) }
  expect_listings(@register, @model)
  if other.expect_commit(copy @register, @model, proposal.staged) is some(code) {
    @seen.add(code.name)
  }

  @history.push(PastIssue { staged: proposal.staged, deliveries, withdrawals })
}

// Returns the outcomes that came up.
fn compare_with_model(seed: u64, mix: Mix) -> Set<Text> {
  model = Model { held: Map.of(recipient_names, name => (name, Prints())) }
  var comparison = Comparison { rng: random.new(seed), model }
  for name in recipient_names { comparison.register.add_recipient(Recipient(name)) }

  for step in 0..30 {
    if mix.has_returns { comparison.try_return() }
    comparison.try_issue(step, mix)
  }

  expect_history(comparison.register, comparison.history)
  comparison.seen
}

fn outcomes_of(mix: Mix) -> Set<Text> {
  var seen = Set<Text>()
  for seed in 0..20 { seen.add_all(compare_with_model(u64(seed), mix)) }
  seen
}

test "checks and issues agree with the model" (seed: u64) {
  _ = compare_with_model(seed, :selections)
}

test "circulated issues and catch-ups agree with the model" (seed: u64) {
  _ = compare_with_model(seed, :all_issues)
}

test "returns, and the issues between them, agree with the model" (seed: u64) {
  _ = compare_with_model(seed, each(:selections_and_returns, :all_issues_and_returns))
}

test "the comparison reaches every outcome of a return" {
  seen = outcomes_of(:all_issues_and_returns)
  expect seen.has_all(Set.of(["return", "return broken", "return changed", "return missing"]))
}

test "the comparison reaches every outcome" {
  mix: Mix = each(:selections, :all_issues)
  var seen = outcomes_of(mix)
  for outcome in ["blocked", "update"] { expect seen.swap_remove(outcome) == mix.has_updates }
  expect seen.keys().sorted() == [
    "broken", "changed", "chosen", "empty", "follows", "needed-by", "no-such-detail",
    "no-such-sheet", "outdated", "stranded", "withdrawn-detail",
  ]
}
