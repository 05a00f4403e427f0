fn part(id: Str, parent: Str) -> Part { Part { id, parent } }

test "a lineage runs outward, whatever order the parts come in" {
  tree = PartsTree([part("pump", "engine"), Part { id: "loader" }, part("engine", "loader")])
  expect tree.lineage("pump") == ["pump", "engine", "loader"]
  expect tree.lineage("loader") == ["loader"]
  expect tree.lineage("cab") fails :unknown_part("cab")
}

test "a list that isn't a tree is refused" {
  expect PartsTree([Part { id: "pump" }, Part { id: "pump" }]) fails :duplicate_part("pump")
  expect PartsTree([part("pump", "engine")]) fails :unknown_part("engine")
  expect PartsTree([part("pump", "pump")]) fails :part_inside_itself("pump")
  expect PartsTree([part("a", "b"), part("b", "c"), part("c", "b")]) fails :part_inside_itself("b")
}
