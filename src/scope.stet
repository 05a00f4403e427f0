// Which parts of the tree a term reaches.
import ./parts { PartsTree }
import ./problem { Problem }

pub type Scope { covered: Set<Text>, excluded: Set<Text> }

// `excluded` holds the part or the assembly that the term names.
pub type Standing = listed | unlisted | excluded(Text)

pub fn Scope.new(covers: [Text], excludes: [Text], tree: PartsTree) -> Scope {
  covered = Set.of(covers)
  for part in covers { tree.check_known(part) }
  for part in excludes {
    tree.check_known(part)
    if covered.has(part) { fail Problem.covered_and_excluded(part) }
  }

  Scope { covered, excluded: Set.of(excludes) }
}

// The nearest mention wins, so a term can exclude the engine and still cover its turbo.
pub fn Scope.standing(self, lineage: [Text]) -> Standing {
  for part in lineage {
    if @excluded.has(part) { return :excluded(part) }
    if @covered.has(part) { return :listed }
  }

  :unlisted
}
