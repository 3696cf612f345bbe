// These tests break each rule on purpose, which the commands never do.
import ./samples { set_of }
import ./transmittals { Delivery, Withdrawal }

fn transmittal(delivered: [(Sheet, Label)], withdrawn: [(Sheet, Label)]) -> Transmittal {
  Transmittal {
    deliveries: Map.of(delivered, ((sheet, label)) => (sheet, Delivery { label, reason: :chosen })),
    withdrawals: Map.of(
      withdrawn,
      ((sheet, label)) => (sheet, Withdrawal { label, superseded_by: "Z" }),
    ),
  }
}

fn Register.send_to_acme(edit self, revised: [Str], lists: Transmittal) {
  issue = Issue { drafter: "ann", at: Moment.epoch() }
  _ = @record(issue, set_of(revised), Map.of_pairs([("acme", lists)]))
}

// Returns the rule that an edit breaks, or "". It starts with acme holding PLAN A and WALL B, and
// with WALL A superseded.
fn rule_broken_by(make_edit: fn(edit Register)) -> Text {
  var before = Register()
  before.recipients.put("acme", Holdings())
  before.send_to_acme(
    ["PLAN A 5/WALL", "WALL A 5"],
    transmittal([("PLAN", "A"), ("WALL", "A")], []),
  )
  before.send_to_acme(["WALL B 5"], transmittal([("WALL", "B")], [("WALL", "A")]))

  var after = copy before, tx = saved_state.fake_tx("", Moment.epoch())
  make_edit(edit after)
  tx.skip_proof()
  saved_state.run_rules(before, after, edit tx)
  "{tx.broken_rule else return ""}"
}

fn rule_broken_by_issue(revised: [Str], lists: Transmittal) -> Text {
  rule_broken_by(register => register.send_to_acme(revised, lists))
}

test "a sound issue breaks no rule, whether or not a holder is sent it" {
  expect rule_broken_by_issue(["WALL C 5"], transmittal([("WALL", "C")], [("WALL", "B")])) == ""
  expect rule_broken_by_issue(["WALL C 6"], transmittal([], [("WALL", "B")])) == ""
}

test "a recipient can't be left with a broken reference" {
  expect rule_broken_by_issue(["WALL C 6"], transmittal([("WALL", "C")], [("WALL", "B")]))
    .contains("every reference")
}

test "a holder can't be left off a withdrawal list" {
  expect rule_broken_by_issue(["WALL C 5"], transmittal([], [])).contains("withdrawal list")
}

test "a recipient's set can't change behind its lists, or go back to an old revision" {
  expect rule_broken_by(register => register.recipients.put("acme", Holdings()))
    .contains("as its lists say")
  expect rule_broken_by_issue([], transmittal([("WALL", "A")], [("WALL", "B")]))
    .contains("as its lists say")
}

test "a revision can't be replaced without being withdrawn" {
  expect rule_broken_by_issue([], transmittal([("WALL", "B")], [])).contains("as its lists say")
}

fn return_of(returned: [(Sheet, Label)]) -> Transmittal {
  Transmittal { ..transmittal([], returned), is_return: true }
}

test "a return takes its sheets out of the set, and can't leave a broken reference" {
  expect rule_broken_by_issue([], return_of([("PLAN", "A")])) == ""
  expect rule_broken_by_issue([], return_of([("PLAN", "A"), ("WALL", "B")])) == ""
  expect rule_broken_by_issue([], return_of([("WALL", "B")])).contains("every reference")
}

test "a return lists just the revisions that leave the set" {
  expect rule_broken_by_issue([], return_of([each(("PLAN", "B"), ("ROOF", "A"))]))
    .contains("as its lists say")

  kept: Holdings = Map.of_pairs(each([], [("PLAN", "A"), ("WALL", "B")]))
  expect rule_broken_by(register => {
    register.send_to_acme([], return_of([("PLAN", "A")]))
    register.recipients.put("acme", kept)
  }).contains("as its lists say")
}

test "an issued revision can't be changed, removed or made current again" {
  changed = Issued { issue: IssueNumber(1), revision: set_of(["WALL A 5 6"])["WALL"] }
  expect rule_broken_by(register => register.revisions.put(("WALL", "A"), changed))
    .contains("never changes")
  expect rule_broken_by(register => register.revisions.remove(("WALL", "A")))
    .contains("never changes")
  expect rule_broken_by(register => register.sheets.put("WALL", "A")).contains("never reused")
}

test "an issue's lists can't be changed" {
  expect rule_broken_by(register => register.transmittals.remove((IssueNumber(1), "acme")))
    .contains("its lists never change")
}

test "an earlier issue can't gain a list" {
  lists = transmittal([], [("WALL", "B")])
  expect rule_broken_by(register => {
    register.recipients.put("bolt", Holdings())
    register.transmittals.put((IssueNumber(1), "bolt"), lists)
  }).contains("as its lists say")
}
