// Revisions of sheets, the sets that they make up, and where their references lead.
import ./names { Detail, Label, Sheet }

// Drafters write "5/A-501" for detail 5 on sheet A-501. A reference names no revision, so it leads
// to whichever one its reader holds.
pub data Reference { detail: Detail, sheet: Sheet }

pub fn Reference.notation(self) -> Text { "{@detail}/{@sheet}" }

pub data Revision { label: Label, details: Set<Detail>, references: List<Reference> }

pub fn Revision.item_count(self) -> Int { @details.size + @references.size }

// One revision of each of some sheets, such as those that a recipient holds.
pub type DrawingSet = Map<Sheet, Frozen<Revision>>

// A reference that leads nowhere, and the sheet that it's on.
pub data Broken { from: Sheet, reference: Reference }

pub spec fn holds_detail(set: DrawingSet, reference: Reference) -> Bool {
  set.get(reference.sheet) is some(target) and target.details.has(reference.detail)
}

// Every reference in the set leads to a detail in the set.
pub spec fn is_complete(set: DrawingSet) -> Bool {
  every _, revision in set {
    every reference in revision.references { holds_detail(set, reference) }
  }
}

pub fn leads_somewhere(reference: Reference, set: DrawingSet) -> Bool {
  claim result == holds_detail(set, reference)

  target = set.get(reference.sheet) else return false
  target.details.has(reference.detail)
}

// Returns the references in a set that lead nowhere, or the first `limit` of them.
pub fn broken_references(set: DrawingSet, limit: Size) -> List<Broken> {
  require limit > 0
  claim result.is_empty() == is_complete(set)

  // Nothing is reported wrongly, and short of the limit, nothing is left out.
  claim every broken in result {
    set.get(broken.from) is some(revision)
      and revision.references.has(broken.reference)
      and not holds_detail(set, broken.reference)
  }

  claim if result.size < limit {
    every from, revision in set {
      every reference in revision.references {
        holds_detail(set, reference) or result.has(Broken { from, reference })
      }
    }
  }

  var found = List<Broken>()
  for from, revision in set {
    for reference in revision.references {
      if leads_somewhere(reference, set) { continue }
      found.push(Broken { from, reference })
      if found.size == limit { return found }
    }
  }

  found
}
