import ./samples { set_of }

// PLAN is being revised. The recipient's WALL and ROOF were superseded earlier.
fn transmittal_for(needed: Map<Sheet, Need>, updates: [Sheet] = []) -> Transmittal {
  held: Holdings = Map.of_pairs([("WALL", "A"), ("PLAN", "A"), ("ROOF", "A"), ("SITE", "A")])
  prepare(
    held,
    set_of(["PLAN B", "WALL C", "ROOF B", "SITE A", "DOOR A"]),
    Set.of(["PLAN"]),
    needed,
    Set.of(updates),
  )
}

test "a delivery replaces the old revision, and a sheet that's already held isn't sent again" {
  transmittal = transmittal_for(Map.of_pairs([
    ("PLAN", :owed),
    ("SITE", :owed),
    ("WALL", :follows("PLAN")),
    ("DOOR", :needed_by("WALL")),
  ]))
  expect transmittal.delivery_lines()
    == ["DOOR A needed-by WALL", "PLAN B chosen", "WALL C follows PLAN"]
  expect transmittal.withdrawal_lines() == ["PLAN A replaced B", "WALL A replaced C"]
}

test "an update says so, whatever else it's needed for" {
  needed: Map<Sheet, Need> = Map.of_pairs([("PLAN", :owed), ("WALL", :needed_by("PLAN"))])
  expect transmittal_for(needed, updates: ["PLAN", "WALL", "ROOF"]).delivery_lines()
    == ["PLAN B update", "WALL C update"]
}

test "someone who wasn't selected is told what the issue supersedes" {
  transmittal = transmittal_for(Map())
  expect transmittal.delivery_lines().is_empty()
  expect transmittal.withdrawal_lines() == ["PLAN A outstanding B"]
}

test "a return takes its withdrawn sheets out of the set, and another issue doesn't" {
  var held: Holdings = Map.of_pairs([("PLAN", "A"), ("WALL", "A")])
  var transmittal = transmittal_for(Map())
  transmittal.apply_to(edit held)
  expect held.keys() == ["PLAN", "WALL"]

  transmittal.is_return = true
  transmittal.apply_to(edit held)
  expect held.keys() == ["WALL"]
  expect transmittal.withdrawal_lines() == ["PLAN A returned B"]
}
