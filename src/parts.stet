// The machine's parts tree, which says which assembly each part is in.
part parts_proof

import graph
import ./problem { Problem }
import ./promises { lineage_of, outward, parent_of }

// A part's id names a position in the machine, so it stays the same when the part is replaced.
pub data Part { id: Text, parent: Text? = none }

// Every parent is in the tree, and no part is inside itself.
pub type PartsTree { parents: Map<Text, Text?> }

pub spec fn PartsTree.is_from(self, parts: [Part]) -> Bool {
  every id, parent in @parents { parent == parent_of(parts, id) }
}

// Whether this leads from the part to the top of the tree, one assembly at a time.
pub spec fn PartsTree.is_lineage(self, lineage: [Text], part: Text) -> Bool {
  lineage.size > 0
    and lineage[0] == part
    and every at, id in lineage { @parents.has(id) and @parents[id] == lineage.get(at + 1) }
}

// The parts may come in any order.
pub fn PartsTree.new(parts: [Part]) -> PartsTree {
  claim if succeeds { result.is_from(parts) }

  var tree = PartsTree { parents: Map() }
  for at, part in parts {
    invariant every earlier in 0..at { tree.parents.has(parts[earlier].id) }

    if tree.parents.has(part.id) { fail Problem.duplicate_part(part.id) }
    tree.parents[part.id] = part.parent
  }

  var links = List<(Text, Text)>()
  for part in parts {
    parent = part.parent else continue
    tree.check_known(parent)
    links.push((part.id, parent))
  }

  if graph.dependency_order(tree.parents.keys(), links) is :cycle(cycle) {
    fail Problem.part_inside_itself(cycle[0])
  }

  tree
}

pub fn PartsTree.check_known(self, part: Str) {
  if not @parents.has(part) { fail Problem.unknown_part(part) }
}

// Returns the part, and then each assembly that it's in, from the nearest outward.
pub fn PartsTree.lineage(self, part: Str) -> List<Text> {
  claim if succeeds { @is_lineage(result, part) }

  @check_known(part)
  var lineage: List<Text> = [part]
  while @parents[lineage[lineage.size - 1]] is some(parent) {
    invariant every at in 0..lineage.size - 1 {
      @parents.has(lineage[at]) and @parents[lineage[at]] == lineage[at + 1]
    }

    lineage.push(parent)
  }

  lineage
}
