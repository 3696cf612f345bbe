import ./names { Detail }

fn revision_with(detail_count: Size) -> Revision {
  details = Set.of(List.filled_by(detail_count, i => Detail("{i}")))
  Revision { label: "A", details, references: [] }
}

test "a draft selects 100 recipients at most" {
  var register = Register(), draft = Draft()
  names = List.filled_by(101, i => Recipient("r{i}"))
  for name in names { register.add_recipient(name) }

  draft.apply(register, :select(names[..100]))
  draft.apply(register, :select(["r0"]))
  expect draft.apply(register, :select(["r100"])) fails Refusal {
    code: :limit,
    explanation: "a draft can select 100 recipients",
  }
}

test "a sheet that's replaced or unstaged gives its room back" {
  register = Register()
  var draft = Draft { item_count: max_items - 3 }
  draft.apply(register, :stage("PLAN", revision_with(3)))
  draft.apply(register, :stage("PLAN", revision_with(2)))
  expect draft.apply(register, :stage("WALL", revision_with(2))) fails Refusal { code: :limit, .. }

  draft.apply(register, :unstage("PLAN"))
  draft.apply(register, :stage("WALL", revision_with(3)))
}

test "a draft that's discarded gives all of its room back" {
  var draft = Draft { item_count: max_items }
  draft.apply(Register(), :discard)
  expect draft.apply(Register(), :stage("PLAN", revision_with(3))) succeeds
}
