// The machine's parts tree, which says which assembly each part is in.
import graph
import ./problem { Problem }

// A part's id names a position in the machine, so it stays the same when the part is replaced.
pub data Part { id: Text, parent: Text? = none }

// Every parent is in the tree, and no part is inside itself.
pub type PartsTree { parents: Map<Text, Text?> }

// The parts may come in any order.
pub fn PartsTree.new(parts: [Part]) -> PartsTree {
  var tree = PartsTree { parents: Map() }
  for part in parts {
    if tree.parents.has(part.id) { fail Problem.duplicate_part(part.id) }
    tree.parents[part.id] = part.parent
  }

  var links = List<(Text, Text)>()
  for part in parts {
    parent = part.parent else continue
    tree.check_known(parent)
    links.push((part.id, parent))
  }

  if graph.dependency_order(tree.parents.keys(), links) is :cycle(cycle) {
    fail Problem.part_inside_itself(cycle[0])
  }

  tree
}

pub fn PartsTree.check_known(self, part: Str) {
  if not @parents.has(part) { fail Problem.unknown_part(part) }
}

// Returns the part, and then each assembly that it's in, from the nearest outward.
pub fn PartsTree.lineage(self, part: Str) -> List<Text> {
  @check_known(part)
  var lineage: List<Text> = [part]
  while @parents[lineage[lineage.size - 1]] is some(parent) { lineage.push(parent) }
  lineage
}
