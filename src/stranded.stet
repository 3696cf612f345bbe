// Finds the references to details that a draft drops. Their sheets couldn't be sent to anyone after
// the issue. Only CHECK needs these, so they aren't part of a plan.
import ./drafts { Draft }
import ./drawings { Reference }
import ./names { Detail, Sheet }
import ./outcomes { newest_revision }
import ./promises { current_revision, has_detail }
import ./register { Register }

// A reference, and the sheet that it's on.
pub data Stranded { from: Sheet, reference: Reference }

// They're in the order of their sheets, and then in each sheet's own order.
pub fn references(register: Register, draft: Draft) -> List<Stranded> {
  claim every it: Stranded { result.has(it) == is_stranded(register, draft, it) }

  var found = List<Stranded>()
  dropped = dropped_details(register, draft)
  if dropped.is_empty() { return found }

  for row in register.sheets.all() {
    invariant every it: Stranded {
      found.has(it) == (is_stranded(register, draft, it) and not _rest.rows_left().has(it.from))
    }

    from = row.key()
    if draft.staged.has(from) { continue }

    revision = register.last_issued(from) else panic("a stored sheet has a current revision")
    spec earlier = found
    for at, reference in revision.references {
      invariant every it: Stranded {
        found.has(it)
          == (earlier.has(it)
            or (it.from == from
              and revision.references[..at].has(it.reference)
              and is_dropped(register, draft, it.reference)))
      }

      if dropped.get(reference.sheet) is some(details) and details.has(reference.detail) {
        found.push(Stranded { from, reference })
      }
    }
  }

  found
}

// A sheet has an entry only if it drops something.
fn dropped_details(register: Register, draft: Draft) -> Map<Sheet, Set<Detail>> {
  claim every reference: Reference {
    (result.get(reference.sheet) is some(details) and details.has(reference.detail))
      == is_dropped(register, draft, reference)
  }

  var dropped = Map<Sheet, Set<Detail>>()
  for sheet, staged in draft.staged {
    invariant every reference: Reference {
      (dropped.get(reference.sheet) is some(details) and details.has(reference.detail))
        == (is_dropped(register, draft, reference) and not _rest.has(reference.sheet))
    }

    issued = register.last_issued(sheet) else continue
    details = issued.details.difference(staged.revision.details)
    if not details.is_empty() { dropped[sheet] = details }
  }

  dropped
}

// ## For the proofs

// The reference leads to a current detail now, and wouldn't once the draft is issued.
spec fn is_dropped(register: Register, draft: Draft, reference: Reference) -> Bool {
  has_detail(current_revision(register, reference.sheet), reference.detail)
    and not has_detail(newest_revision(register, draft, reference.sheet), reference.detail)
}

spec fn is_stranded(register: Register, draft: Draft, it: Stranded) -> Bool {
  not draft.staged.has(it.from)
    and current_revision(register, it.from) is some(revision)
    and revision.references.has(it.reference)
    and is_dropped(register, draft, it.reference)
}
