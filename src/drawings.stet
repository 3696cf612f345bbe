// Revisions of sheets, the sets that they make up, and where their references lead.
import ./names { Detail, Label, Sheet }

// Drafters write "5/A-501" for detail 5 on sheet A-501. A reference names no revision, so it leads
// to whichever one its reader holds.
pub data Reference { detail: Detail, sheet: Sheet }

pub fn Reference.notation(self) -> Text { "{@detail}/{@sheet}" }

pub data Revision { label: Label, details: Set<Detail>, references: List<Reference> }

pub fn Revision.item_count(self) -> Int { @details.size + @references.size }

// One revision of each of some sheets, such as those that a recipient holds.
pub type DrawingSet = Map<Sheet, Frozen<Revision>>

pub fn count_references(set: DrawingSet) -> Int {
  var count = 0
  for _, revision in set { count += revision.references.size }
  count
}

pub type Cause =
  | no_such_sheet     // The sheet has been neither issued nor staged.
  | no_such_detail    // The recipient wouldn't hold the detail.
  | withdrawn_detail  // The recipient would hold it, but only on a superseded revision.

// A reference that stops an issue, and the sheet that it's on.
pub data Broken { from: Sheet, reference: Reference, cause: Cause }

// A superseded revision that an updated recipient keeps, since the current one can't go to it.
pub data Blocked { held: Label, current: Label }

pub spec fn holds_detail(set: DrawingSet, reference: Reference) -> Bool {
  set.get(reference.sheet) is some(target) and target.details.has(reference.detail)
}

// A set is complete if every reference in it leads to a detail in it.
pub spec fn is_complete(set: DrawingSet) -> Bool {
  every _, revision in set {
    every reference in revision.references { holds_detail(set, reference) }
  }
}

// Every reference on the set's delivered sheets leads to a detail on a current revision.
pub spec fn refers_to_current(set: DrawingSet, current: DrawingSet, delivered: Set<Sheet>) -> Bool {
  every from, revision in set {
    if delivered.has(from) {
      every reference in revision.references { holds_detail(current, reference) }
    }
  }
}

pub fn leads_somewhere(reference: Reference, set: DrawingSet) -> Bool {
  claim result == holds_detail(set, reference)

  target = set.get(reference.sheet) else return false
  target.details.has(reference.detail)
}

// The reference is in the set, and is broken for the cause that's given.
pub spec fn is_broken(
  set: DrawingSet,
  current: DrawingSet,
  delivered: Set<Sheet>,
  broken: Broken,
) -> Bool {
  Broken { from, reference, cause } = broken
  is_held = holds_detail(set, reference)
  set.get(from) is some(revision) and revision.references.has(reference) and match cause {
    :no_such_sheet => not is_held and not current.has(reference.sheet)
    :no_such_detail => not is_held and current.has(reference.sheet)
    :withdrawn_detail => is_held and delivered.has(from) and not holds_detail(current, reference)
  }
}

// Returns the broken references in the set that a recipient would hold, or the first `limit` of
// them. One on a delivered sheet has to lead somewhere among the current revisions too.
pub fn broken_references(
  set: DrawingSet,
  current: DrawingSet,
  delivered: Set<Sheet>,
  limit: Size,
) -> List<Broken> {
  require limit > 0
  claim result.is_empty() == (is_complete(set) and refers_to_current(set, current, delivered))

  // Nothing is reported wrongly, and short of the limit, nothing is left out.
  claim every broken in result { is_broken(set, current, delivered, broken) }
  claim if result.size < limit {
    every broken: Broken {
      if is_broken(set, current, delivered, broken) { result.has(broken) }
    }
  }

  var found = List<Broken>()
  for from, revision in set {
    invariant every broken: Broken {
      if is_broken(set, current, delivered, broken) { _rest.has(broken.from) or found.has(broken) }
    }

    is_delivered = delivered.has(from)
    for at, reference in revision.references {
      invariant every broken in found { is_broken(set, current, delivered, broken) }
      invariant every broken: Broken {
        if broken.from == from and is_broken(set, current, delivered, broken) {
          found.has(broken) or not revision.references[..at].has(broken.reference)
        }
      }

      cause: Cause = if not leads_somewhere(reference, set) {
        if current.has(reference.sheet) { :no_such_detail } else { :no_such_sheet }
      } else if is_delivered and not leads_somewhere(reference, current) {
        :withdrawn_detail
      } else {
        continue
      }

      found.push(Broken { from, reference, cause })
      if found.size == limit { return found }
    }
  }

  found
}
