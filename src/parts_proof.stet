// Shows that a walk up the tree is the lineage that the promises read from the list of parts.
part of parts

pub proof fn walk_is_lineage(parts: [Part], tree: PartsTree, lineage: [Text], part: Text) {
  require tree.is_from(parts), tree.is_lineage(lineage, part)

  claim lineage == lineage_of(parts, part)

  walk_is_short(parts, lineage)
  walk_is_outward(parts, lineage, parts.size)
}

spec fn is_walk(parts: [Part], walk: [Text]) -> Bool {
  walk.size > 0 and every at, id in walk { parent_of(parts, id) == walk.get(at + 1) }
}

proof fn walk_is_outward(parts: [Part], walk: [Text], steps: Int) {
  require is_walk(parts, walk), steps >= walk.size - 1

  claim walk == outward(parts, walk[0], steps)

  if walk.size > 1 { walk_is_outward(parts, walk[1..], steps - 1) }
}

proof fn walk_is_short(parts: [Part], walk: [Text]) {
  require is_walk(parts, walk)

  claim walk.size - 1 <= parts.size

  // A walk that came back to a part would never reach the top.
  steps = walk[..walk.size - 1]
  prove every j in 0..steps.size, i in 0..j { steps[i] != steps[j] }

  pigeonhole_in_range(steps, id => parts.find_where(part => part.id == id) else 0, 0, parts.size)
}
