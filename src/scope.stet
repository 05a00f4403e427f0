// Which parts of the tree a term reaches.
import ./parts { PartsTree }
import ./problem { Problem }

pub type Scope { pub readonly covered: Set<Text>, pub readonly excluded: Set<Text> }
  claim every part in @excluded { not @covered.has(part) }

// Whether the lineage meets one of these names before any of the others.
pub spec fn meets_first(lineage: [Text], names: Set<Text>, others: Set<Text>) -> Bool {
  any at, part in lineage {
    names.has(part) and every nearer in 0..at { not others.has(lineage[nearer]) }
  }
}

pub spec fn Scope.lists(self, lineage: [Text]) -> Bool { meets_first(lineage, @covered, @excluded) }
pub spec fn Scope.bars(self, lineage: [Text]) -> Bool { meets_first(lineage, @excluded, @covered) }

// `excluded` holds the part or the assembly that the term names.
pub type Standing = listed | unlisted | excluded(Text)

pub fn Scope.new(covers: [Text], excludes: [Text], tree: PartsTree) -> Scope {
  claim if succeeds {
    every part: Text {
      result.covered.has(part) == covers.has(part)
        and result.excluded.has(part) == excludes.has(part)
    }
  }

  covered = Set.of(covers)
  for part in covers { tree.check_known(part) }
  for part in excludes {
    tree.check_known(part)
    if covered.has(part) { fail Problem.covered_and_excluded(part) }
  }

  Scope { covered, excluded: Set.of(excludes) }
}

// The nearest mention wins, so a term can exclude the engine and still cover its turbo.
pub fn Scope.standing(self, lineage: [Text]) -> Standing {
  claim (result is :listed) == @lists(lineage)
  claim (result is :excluded(_)) == @bars(lineage)

  for part in lineage {
    if @excluded.has(part) { return :excluded(part) }
    if @covered.has(part) { return :listed }
  }

  :unlisted
}
