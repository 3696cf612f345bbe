// The stored data, and the rules that every change to it has to follow.
import server/saved_state
import server/store
import ./audit
import ./drawings { DrawingSet, Revision }
import ./names { Label, Recipient, Sheet }
import ./promises {
  all_lists_are_true, current_revision, earlier_lists_are_fixed, is_valid,
  no_withdrawn_detail_is_sent, revision_of,
}
import ./refusal { Refusal }
import ./transmittals { Holdings, Transmittal }

pub const max_sheets = 10_000
pub const max_recipients = 1_000

pub type IssueNumber = distinct Int  // These count from 1.

pub data Issued { issue: IssueNumber, revision: Frozen<Revision> }

pub data Issue { drafter: Text, at: Moment }

pub type Register {
  pub readonly sheets: store.Table<Sheet, Label> = store.Table(),  // Each sheet's current revision.
  pub readonly revisions: store.Table<(Sheet, Label), Issued> = store.Table(),
  pub readonly recipients: store.Table<Recipient, Holdings> = store.Table(),
  pub readonly issues: store.Table<IssueNumber, Issue> = store.Table(),
  pub readonly transmittals: store.Table<(IssueNumber, Recipient), Transmittal> = store.Table(),
}

pub Register is store.Tables

pub const database = saved_state.Database<Register>.new()

pub fn Register.new() -> Register { Register {} }

pub Register is saved_state.Stored {
  // This runs after every change, and nothing is saved if a rule is broken.
  fn rules(before: Register, after: Register, edit tx: saved_state.Tx) {
    revisions_are_fixed = after.revisions.all_old_rows(before.revisions, _ => false)
    kept_revisions_are_fixed =
      tx.keeps_rule("an issued revision never changes", revisions_are_fixed)
    proved require kept_revisions_are_fixed

    labels_are_new = after.sheets.all_changes(before.sheets, (sheet, _, current) => {
      current is some(label)
        and not before.revisions.has((sheet, label))
        and after.revisions.has((sheet, label))
    })

    kept_labels_are_new = tx.keeps_rule("a label is never reused", labels_are_new)
    proved require kept_labels_are_new

    issues_are_fixed = after.issues.all_old_rows(before.issues, _ => false)
      and after.transmittals.all_old_rows(before.transmittals, _ => false)
    kept_issues_are_fixed = tx.keeps_rule("an issue and its lists never change", issues_are_fixed)
    proved require kept_issues_are_fixed

    tx.guard_rule(
      "every reference leads to a detail that its recipient holds",
      audit.sets_are_complete(before, after),
    )
    tx.guard_rule(
      "everyone holding a superseded sheet is on its withdrawal list",
      audit.superseded_sheets_are_listed(before, after),
    )
    tx.guard_rule(
      "a recipient's set changes just as its lists say",
      audit.holdings_match_lists(before, after),
    )

    // The guards above also cover rows that are damaged, or older than these proofs. Only a test
    // may skip a proof (package.stet).
    if not tx.skips_proof {
      proved require if is_valid(before) { is_valid(after) }
      proved require if is_valid(before) { all_lists_are_true(before, after) }
      proved require if is_valid(before) { no_withdrawn_detail_is_sent(before, after) }
      proved require earlier_lists_are_fixed(before, after)
    }
  }
}

pub fn Register.add_recipient(edit self, recipient: Recipient) {
  if @recipients.has(recipient) { fail Refusal(:exists, "{recipient} is already a recipient") }
  if @recipients.size() >= max_recipients {
    fail Refusal(:limit, "the register has room for {max_recipients} recipients")
  }

  @recipients.insert(recipient, Holdings())
}

pub fn Register.check_recipient(self, recipient: Recipient) {
  if not @recipients.has(recipient) { fail no_such_recipient(recipient) }
}

pub fn Register.holdings(self, recipient: Recipient) -> Holdings {
  @recipients.get(recipient) else fail no_such_recipient(recipient)
}

fn no_such_recipient(name: Recipient) -> Refusal { Refusal(:missing, "{name} isn't a recipient") }

pub fn Register.next_issue(self) -> IssueNumber { IssueNumber(@issues.size() + 1) }

pub fn Register.issue(self, number: IssueNumber) -> Issue {
  @issues.get(number) else fail Refusal(:missing, "there's no issue {number}")
}

pub fn Register.current_label(self, sheet: Sheet) -> Label {
  @sheets.get(sheet) else fail Refusal(:missing, "{sheet} has never been issued")
}

// It's none if the sheet has never been issued.
pub fn Register.last_issued(self, sheet: Sheet) -> Frozen<Revision>? {
  claim identical(result, current_revision(self, sheet))

  label = try @sheets.get(sheet)
  issued = @revisions.get((sheet, label)) else panic("a stored label is an issued revision's")
  issued.revision
}

pub fn Register.check_label_is_new(self, sheet: Sheet, label: Label) {
  earlier = @revisions.get((sheet, label)) else return
  fail Refusal(:used, "{sheet} {label} was in issue {earlier.issue}")
}

pub fn Register.set_of(self, labels: Map<Sheet, Label>) -> DrawingSet {
  claim every sheet: Sheet {
    identical(result.get(sheet), revision_of(self, sheet, labels.get(sheet)))
  }

  var set = DrawingSet()
  for sheet, label in labels {
    issued = @revisions.get((sheet, label)) else panic("a stored label is an issued revision's")
    set[sheet] = issued.revision
  }

  set
}

pub fn Register.record(
  edit self,
  issue: Issue,
  revised: DrawingSet,
  prepared: Map<Recipient, Transmittal>,
) -> IssueNumber {
  // What's recorded is just what was given.
  claim every sheet, revision in revised { is_current(self, result, sheet, revision) }
  claim every recipient, transmittal in prepared {
    @transmittals.row((result, recipient)) is some(saved) and identical(saved, transmittal)
  }

  // A recipient gets what its transmittal delivers, loses what it returns, and keeps the rest.
  claim every recipient: Recipient {
    has_received(
      old @recipients.row(recipient),
      @recipients.row(recipient),
      prepared.get(recipient),
    )
  }

  // Nothing else is added or changed.
  claim result == (old self).next_issue() and @issues.size() == Int(result)
  claim adds_only_lists(old self, self, result, prepared)
  claim revises_only(old self, self, revised)
  claim keeps_revisions(old self, self)
  claim has_only_new_labels(old self, self)
  claim keeps_transmittals(old self, self)

  number = @next_issue()
  @issues.insert(number, issue)
  for sheet, revision in revised {
    invariant every done, given in revised {
      _rest.has(done) or is_current(self, number, done, given)
    }

    @revisions.insert((sheet, revision.label), Issued { issue: number, revision })
    @sheets.put(sheet, revision.label)
  }

  for recipient, transmittal in prepared {
    invariant every done, given in prepared {
      _rest.has(done)
        or (@transmittals.row((number, done)) is some(saved) and identical(saved, given))
    }

    invariant every name: Recipient {
      if _rest.has(name) {
        identical(@recipients.row(name), old @recipients.row(name))
      } else {
        has_received(old @recipients.row(name), @recipients.row(name), prepared.get(name))
      }
    }

    @transmittals.insert((number, recipient), transmittal)
    if transmittal.deliveries.is_empty() and not transmittal.is_return { continue }

    var holdings = @recipients.get(recipient) else panic("a transmittal is for a recipient")
    transmittal.apply_to(edit holdings)
    @recipients.put(recipient, holdings)
  }

  number
}

// ## For the proofs

spec fn is_current(
  register: Register,
  number: IssueNumber,
  sheet: Sheet,
  revision: Frozen<Revision>,
) -> Bool {
  register.sheets.row(sheet) == revision.label
    and register.revisions.row((sheet, revision.label)) is some(issued)
    and issued.issue == number
    and identical(issued.revision, revision)
}

spec fn has_received(before: Holdings?, after: Holdings?, transmittal: Transmittal?) -> Bool {
  (after is none) == (before is none) and every sheet: Sheet {
    after?.get(sheet)
      == (transmittal else Transmittal.empty()).label_after(sheet, before?.get(sheet))
  }
}

spec fn revises_only(before: Register, after: Register, revised: DrawingSet) -> Bool {
  every sheet: Sheet {
    (revised.has(sheet) or after.sheets.row(sheet) == before.sheets.row(sheet))
      and every label: Label {
        revised.get(sheet)?.label == label
          or identical(after.revisions.row((sheet, label)), before.revisions.row((sheet, label)))
      }
  }
}

spec fn adds_only_lists(
  before: Register,
  after: Register,
  number: IssueNumber,
  prepared: Map<Recipient, Transmittal>,
) -> Bool {
  every key: (IssueNumber, Recipient) {
    (key.0 == number and prepared.has(key.1))
      or identical(after.transmittals.row(key), before.transmittals.row(key))
  }
}

spec fn keeps_revisions(before: Register, after: Register) -> Bool {
  every key: (Sheet, Label) {
    before.revisions.row(key) is none
      or identical(after.revisions.row(key), before.revisions.row(key))
  }
}

spec fn has_only_new_labels(before: Register, after: Register) -> Bool {
  every sheet: Sheet {
    after.sheets.row(sheet) == before.sheets.row(sheet)
      or (after.sheets.row(sheet) is some(label)
        and before.revisions.row((sheet, label)) is none
        and after.revisions.row((sheet, label)) is not none)
  }
}

spec fn keeps_transmittals(before: Register, after: Register) -> Bool {
  every key: (IssueNumber, Recipient) {
    before.transmittals.row(key) is none
      or identical(after.transmittals.row(key), before.transmittals.row(key))
  }
}
