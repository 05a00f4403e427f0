// Works out which part was in each position of the machine when it broke down.
import ./case { Breakdown, Replacement }
import ./parts { PartsTree }
import ./problem { Problem }

pub type History {
  by_id: Map<Text, Replacement>,
  earlier: Set<Text>,  // These are the ids of the replacements that came before the breakdown.
  latest_by_part: Map<Text, Replacement>,  // This holds only those earlier ones.
}

pub spec fn History.is_from(self, replacements: [Replacement]) -> Bool {
  (every id, replacement in @by_id { replacement.id == id and replacements.has(replacement) })
    and every replacement in replacements { @by_id.get(replacement.id) == replacement }
}

pub fn History.new(replacements: [Replacement], breakdown: Breakdown, tree: PartsTree) -> History {
  claim if succeeds { result.is_from(replacements) }

  var history = History { by_id: Map(), earlier: Set(), latest_by_part: Map() }

  for at, replacement in replacements {
    invariant history.is_from(replacements[..at])

    tree.check_known(replacement.part)
    if history.by_id.has(replacement.id) { fail Problem.duplicate_replacement(replacement.id) }

    history.by_id[replacement.id] = replacement
    if came_before(replacement, breakdown) {
      history.earlier.add(replacement.id)

      // If a part was replaced twice in a day, the one that's listed last stays.
      latest = history.latest_by_part.get(replacement.part)?.date else replacement.date
      if latest <= replacement.date { history.latest_by_part[replacement.part] = replacement }
    }
  }

  for id in breakdown.fitted_earlier_that_day {
    if history.get(id).date != breakdown.date { fail Problem.not_fitted_that_day(id) }
  }

  history
}

// A replacement on the day of the breakdown is its repair, unless the technician says otherwise.
fn came_before(replacement: Replacement, breakdown: Breakdown) -> Bool {
  replacement.date < breakdown.date or breakdown.fitted_earlier_that_day.has(replacement.id)
}

pub fn History.get(self, id: Str) -> Replacement {
  @by_id.get(id) else fail Problem.unknown_replacement(id)
}

pub fn History.is_earlier(self, id: Str) -> Bool { @earlier.has(id) }

// Returns the replacement that brought in the part with this lineage, or none if it's the original.
// A new assembly replaces all that's in it, apart from a part that got its own on the same day.
pub fn History.origin(self, lineage: [Text]) -> Replacement? {
  var origin: Replacement? = none
  for part in lineage {
    replacement = @latest_by_part.get(part) else continue
    if origin is some(nearer) and nearer.date >= replacement.date { continue }
    origin = replacement
  }

  origin
}
