import ./samples { set_of }

fn broken_in(lines: [Str], limit: Size = 100) -> List<Text> {
  broken_references(set_of(lines), set_of(lines), Set(), limit)
    .map(broken => "{broken.from} {broken.reference.notation()}")
}

test "references may lead to other sheets, to their own, and around in a circle" {
  expect broken_in([]).is_empty()
  expect broken_in(["PLAN A 1 1/PLAN 5/WALL", "WALL A 5 1/PLAN"]).is_empty()
}

test "a reference is broken if its sheet is missing, or lacks the detail" {
  expect broken_in(["PLAN A 6 5/WALL 6/WALL 1/ROOF", "WALL A 5 5/PLAN"])
    == ["PLAN 6/WALL", "PLAN 1/ROOF", "WALL 5/PLAN"]
}

test "the report stops at its limit" {
  expect broken_in(["PLAN A 1/X 2/X", "WALL A 3/X"], limit: 2) == ["PLAN 1/X", "PLAN 2/X"]
}
