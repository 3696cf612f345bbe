import ./samples { set_of }

// Returns the needed sheets other than PLAN, which is the owed one.
fn added_to_plan(held: [Str], current: [Str]) -> List<(Sheet, Need)> {
  var needed = needed_sheets(set_of(held), set_of(current), ["PLAN"])
  expect needed.swap_remove("PLAN") == :owed
  needed.into_list().sorted_by(((sheet, _)) => sheet[..])
}

test "references are followed through each sheet that's added, even in a circle" {
  current = ["PLAN A 1 5/WALL", "WALL A 5 2/DOOR", "DOOR A 2 1/PLAN", "ROOF A 1/PLAN"]
  expect added_to_plan([], current) == [("DOOR", :needed_by("WALL")), ("WALL", :needed_by("PLAN"))]
}

test "an old revision is replaced only if it lacks the detail" {
  current = ["PLAN A 5/WALL", "WALL C 4 5"]
  expect added_to_plan(["WALL B 4 5"], current).is_empty()
  expect added_to_plan(["WALL A 4"], current) == [("WALL", :needed_by("PLAN"))]
}

test "a held sheet follows one that drops a detail which it refers to" {
  held = ["PLAN A 1 2", "WALL A 1/PLAN", "ROOF A 2/PLAN"]
  current = ["PLAN B 2 3", "WALL B 3/PLAN 1/DOOR", "ROOF B 2/PLAN", "DOOR A 1"]
  expect added_to_plan(held, current) == [("DOOR", :needed_by("WALL")), ("WALL", :follows("PLAN"))]
}

test "a sheet that's added can make another follow it" {
  held = ["WALL A 4", "ROOF A 4/WALL"]
  current = ["PLAN A 5/WALL", "WALL B 5", "ROOF B 5/WALL"]
  expect added_to_plan(held, current) == [("ROOF", :follows("WALL")), ("WALL", :needed_by("PLAN"))]
}

test "a sheet isn't added if its current revision wouldn't help" {
  expect added_to_plan([], ["PLAN A 9/WALL 1/ROOF", "WALL A 5"]).is_empty()
}

fn blocked(held: [Str], current: [Str]) -> List<Sheet> {
  blocked_sheets(set_of(held), set_of(current)).keys().sorted()
}

test "sheets that can only go together aren't blocked" {
  expect blocked([], ["PLAN A 9/GONE"]).is_empty()
  held = ["PLAN A 1 4/WALL", "WALL A 4 1/PLAN"]
  expect blocked(held, ["PLAN B 2 5/WALL", "WALL B 5 2/PLAN"]).is_empty()
}

test "a sheet is blocked by a dead reference on one that it needs, however far away" {
  current = ["PLAN B 5/WALL", "WALL A 5 2/DOOR", "DOOR A 2 5/WALL 9/ROOF", "ROOF B"]
  expect blocked(["PLAN A", "ROOF A 9"], current) == ["PLAN"]
}

test "a blocked sheet blocks those that have dropped a detail which its old revision refers to" {
  held = ["PLAN A 4/WALL 1/SITE", "WALL A 4 1/ROOF", "ROOF A 1", "SITE A 1"]
  current = ["PLAN B 9/SITE", "WALL B 5", "ROOF B 2", "SITE B 1"]
  expect blocked(held, current) == ["PLAN", "ROOF", "WALL"]
}

test "a sheet can refer to a blocked one, if the held revision has the detail too" {
  expect blocked(["PLAN A", "WALL A 4"], ["PLAN B 4/WALL", "WALL B 4 9/PLAN"]) == ["WALL"]
}
