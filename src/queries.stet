// The commands that list what's in the register now.
import ./names { Label, Recipient, Sheet }
import ./refusal { Refusal }
import ./register { Register }

pub type Query =
  | recipients
  | holdings(Recipient)
  | sheets
  | revisions(Sheet)
  | show(Sheet, Label)
  | superseded(Sheet)
  | issues

pub fn run(register: Register, query: Query) -> List<Text> {
  match query {
    :recipients => register.recipients.all().keys().map(recipient => "{recipient}")
    :holdings(recipient) => holdings_lines(register, recipient)
    :sheets => register.sheets.all().map(row => "{row.key()} {row.value()}")
    :revisions(sheet) => revision_lines(register, sheet)
    :show(sheet, label) => content_lines(register, sheet, label)
    :superseded(sheet) =>
      superseded_holders(register, sheet).map((recipient, label) => "{recipient} {label}")
    :issues =>
      register.issues.all().map(row => "{row.key()} {row.value().at} {row.value().drafter}")
  }
}

fn holdings_lines(register: Register, recipient: Recipient) -> List<Text> {
  holdings = register.holdings(recipient)
  holdings.keys().sorted().map(sheet => {
    (label, current) = (holdings[sheet], register.current_label(sheet))
    if label == current {
      "{sheet} {label} current"
    } else {
      "{sheet} {label} outstanding {current}"
    }
  })
}

// Labels needn't sort, so these go in the order that they were issued.
fn revision_lines(register: Register, sheet: Sheet) -> List<Text> {
  _ = register.current_label(sheet)
  revisions = register.revisions.all().under(sheet).values().sorted_by(it => Int(it.issue))
  revisions.map(issued => "{issued.revision.label} {issued.issue}")
}

fn content_lines(register: Register, sheet: Sheet, label: Label) -> List<Text> {
  issued = register.revisions.get((sheet, label))
    else fail Refusal(:missing, "{sheet} {label} has never been issued")
  issued.revision.details.map(detail => "detail {detail}")
    + issued.revision.references.map(reference => "reference {reference.notation()}")
}

// The sheet's withdrawal list as it stands: everyone who still holds an old revision of it.
fn superseded_holders(register: Register, sheet: Sheet) -> Map<Recipient, Label> {
  claim if succeeds {
    every recipient: Recipient {
      every label: Label {
        (result.get(recipient) == label)
          == (register.recipients.row(recipient) is some(holdings)
            and holdings.get(sheet) == label
            and register.sheets.row(sheet) != label)
      }
    }
  }

  claim succeeds == (register.sheets.row(sheet) is not none)

  current = register.current_label(sheet)
  var holders = Map<Recipient, Label>()
  for row in register.recipients.all() {
    if row.value().get(sheet) is some(label) and label != current { holders[row.key()] = label }
  }

  holders
}
