// The issue that a drafter is preparing. It belongs to one session, and isn't saved.
import ./drawings { DrawingSet, Revision }
import ./names { Label, Recipient, Sheet }
import ./outcomes { is_up_to_date }
import ./refusal { Refusal }
import ./register { max_sheets, Register }

const max_selected = 100
const max_details = 250     // on one sheet
const max_references = 250  // on one sheet
const max_items = 500_000   // Details and references, over all of the staged sheets.

pub type Edit =
  | stage(Sheet, Revision)
  | include(Sheet)
  | unstage(Sheet)
  | select(List<Recipient>)
  | update(List<Recipient>)
  | deselect(List<Recipient>)
  | circulate(Bool)
  | discard

// `supersedes` is the revision that was current when this one was staged.
pub data Staged { revision: Frozen<Revision>, supersedes: Label? }

pub type Draft {
  pub readonly staged: Map<Sheet, Staged> = Map(),
  pub readonly included: Set<Sheet> = Set(),  // Sheets to send at their current revisions.
  pub readonly selected: Set<Recipient> = Set(),
  pub readonly updated: Set<Recipient> = Set(),  // Recipients to bring up to date.
  pub readonly is_circulated: Bool = false,  // Its sheets also go to whoever holds older revisions.
  item_count: Int = 0,
}

pub fn Draft.new() -> Draft { Draft {} }

pub fn Draft.apply(edit self, register: Register, change: Edit) {
  claim if fails { identical(self, old self) }
  claim if succeeds { edits_sheets(old self, self, register, change) }
  claim if succeeds { edits_selection(old self, self, change) }
  claim if succeeds { edits_updates(old self, self, change) }
  claim if succeeds { edits_circulation(old self, self, change) }

  match change {
    :stage(sheet, revision) => @stage(register, sheet, revision)
    :include(sheet) => {
      _ = register.current_label(sheet)
      if @staged.has(sheet) { fail Refusal(:exists, "{sheet} is already staged") }
      @included.add(sheet)
    }
    :unstage(sheet) => {
      if not @has_sheet(sheet) { fail Refusal(:missing, "{sheet} isn't in the draft") }

      @item_count -= @items_on(sheet)
      @staged.swap_remove(sheet)
      @included.swap_remove(sheet)
    }
    :select(recipients) => {
      for recipient in recipients { register.check_recipient(recipient) }
      selected = Set.of(recipients).union(@selected)
      if selected.size > max_selected {
        fail Refusal(:limit, "a draft can select {max_selected} recipients")
      }

      @selected = selected
    }
    :update(recipients) => {
      for recipient in recipients { register.check_recipient(recipient) }
      @updated.extend(recipients)
    }
    :deselect(recipients) => {
      for recipient in recipients {
        if not @selected.has(recipient) and not @updated.has(recipient) {
          fail Refusal(:missing, "{recipient} isn't selected")
        }
      }

      named = Set.of(recipients)
      @selected.remove_all(named)
      @updated.remove_all(named)
    }
    :circulate(is_on) => @is_circulated = is_on
    :discard => self = Draft()
  }
}

// This replaces whatever the draft had for the sheet.
fn Draft.stage(edit self, register: Register, sheet: Sheet, revision: Revision) {
  if revision.details.size > max_details or revision.references.size > max_references {
    fail Refusal(:limit, "a sheet can have {max_details} details and {max_references} references")
  }

  register.check_label_is_new(sheet, revision.label)
  if @staged.size >= max_sheets and not @staged.has(sheet) {
    fail Refusal(:limit, "a draft can stage {max_sheets} sheets")
  }

  item_count = @item_count - @items_on(sheet) + revision.item_count()
  if item_count > max_items {
    fail Refusal(:limit, "a draft can have {max_items} details and references")
  }

  @staged[sheet] = Staged { revision: Frozen.of(revision), supersedes: register.sheets.get(sheet) }
  @included.swap_remove(sheet)
  @item_count = item_count
}

pub fn Draft.has_sheet(self, sheet: Sheet) -> Bool { @staged.has(sheet) or @included.has(sheet) }

fn Draft.items_on(self, sheet: Sheet) -> Int {
  staged = @staged.get(sheet) else return 0
  staged.revision.item_count()
}

// Other sessions may have issued a sheet since this one staged it. Going ahead would supersede a
// revision that this drafter has never seen.
pub fn Draft.check_is_up_to_date(self, register: Register) {
  claim succeeds == is_up_to_date(register, self)
  claim succeeds or fails Refusal { code: :used | :outdated, .. }

  for sheet, staged in @staged {
    register.check_label_is_new(sheet, staged.revision.label)
    if register.sheets.get(sheet) is some(label) and staged.supersedes != label {
      fail Refusal(:outdated, "{sheet} {label} was issued after you staged {staged.revision.label}")
    }
  }
}

pub fn Draft.revisions(self) -> DrawingSet {
  claim every sheet: Sheet { identical(result.get(sheet), @staged.get(sheet)?.revision) }

  var set = DrawingSet()
  for sheet, staged in @staged { set[sheet] = staged.revision }
  set
}

pub fn Draft.lines(self) -> List<Text> {
  @staged.map((sheet, staged) => "staged {sheet} {staged.revision.label}").sorted()
    + @included.map(sheet => "included {sheet}").sorted()
    + @selected.map(recipient => "selected {recipient}").sorted()
    + @updated.map(recipient => "updated {recipient}").sorted()
    + if @is_circulated { ["circulate on"] } else { [] }
}

// ## For the proofs

spec fn edits_sheets(before: Draft, after: Draft, register: Register, change: Edit) -> Bool {
  every sheet: Sheet {
    (staged, is_included) = (after.staged.get(sheet), after.included.has(sheet))
    match change {
      :stage(named, revision) if named == sheet => staged is some(found)
        and identical(found.revision, Frozen.of(revision))
        and found.supersedes == register.sheets.row(sheet)
        and not is_included
      :include(named) if named == sheet => staged is none and is_included
      :unstage(named) if named == sheet => staged is none and not is_included
      :discard => staged is none and not is_included
      else =>
        identical(staged, before.staged.get(sheet)) and is_included == before.included.has(sheet)
    }
  }
}

spec fn edits_selection(before: Draft, after: Draft, change: Edit) -> Bool {
  every recipient: Recipient {
    after.selected.has(recipient) == match change {
      :select(named) => before.selected.has(recipient) or named.has(recipient)
      :deselect(named) => before.selected.has(recipient) and not named.has(recipient)
      :discard => false
      :stage(_, _) | :include(_) | :unstage(_) | :update(_) | :circulate(_) =>
        before.selected.has(recipient)
    }
  }
}

spec fn edits_updates(before: Draft, after: Draft, change: Edit) -> Bool {
  every recipient: Recipient {
    after.updated.has(recipient) == match change {
      :update(named) => before.updated.has(recipient) or named.has(recipient)
      :deselect(named) => before.updated.has(recipient) and not named.has(recipient)
      :discard => false
      else => before.updated.has(recipient)
    }
  }
}

spec fn edits_circulation(before: Draft, after: Draft, change: Edit) -> Bool {
  after.is_circulated == match change {
    :circulate(is_on) => is_on
    :discard => false
    else => before.is_circulated
  }
}
