// Works out which part was in each position of the machine when it broke down.
part replacements_proof

import ./case { Breakdown, Case, Replacement }
import ./parts { PartsTree }
import ./problem { Problem }
import ./promises { came_from, is_last_for_its_part, was_fitted }

pub type ReplacementLog {
  by_id: Map<Text, Replacement>,
  earlier: Set<Text>,  // These are the ids of the replacements that came before the breakdown.
  latest_by_part: Map<Text, Replacement>,  // This holds only those earlier ones.
}

pub spec fn ReplacementLog.is_from(self, replacements: [Replacement]) -> Bool {
  (every id, replacement in @by_id { replacement.id == id and replacements.has(replacement) })
    and replacements.all_distinct(replacement => replacement.id)
    and every replacement in replacements { @by_id.get(replacement.id) == replacement }
}

// Whether it knows which replacements came before the breakdown, and which was each part's last.
pub spec fn ReplacementLog.is_as_of(
  self,
  replacements: [Replacement],
  breakdown: Breakdown,
) -> Bool {
  (every id in @earlier { @by_id.has(id) })
    and (every job in replacements { @earlier.has(job.id) == was_fitted(job, breakdown) })
    and (every part, job in @latest_by_part {
      job.part == part and is_last_for_its_part(replacements, breakdown, job)
    })
    and every job in replacements {
      if was_fitted(job, breakdown) { @latest_by_part.has(job.part) }
    }
}

// Whether this is the latest replacement along the lineage, and the nearest of that day's.
pub spec fn ReplacementLog.is_origin(self, origin: Replacement?, lineage: [Text]) -> Bool {
  job = origin else return every part in lineage { not @latest_by_part.has(part) }
  any depth, part in lineage {
    @latest_by_part.get(part) == job and every at in 0..lineage.size {
      if @latest_by_part.get(lineage[at]) is some(other) {
        other.date < job.date or (other.date == job.date and depth <= at)
      }
    }
  }
}

pub fn ReplacementLog.new(
  replacements: [Replacement],
  breakdown: Breakdown,
  tree: PartsTree,
) -> ReplacementLog {
  claim if succeeds {
    result.is_from(replacements) and result.is_as_of(replacements, breakdown)
  }

  var log = ReplacementLog { by_id: Map(), earlier: Set(), latest_by_part: Map() }

  for at, replacement in replacements {
    invariant log.is_from(replacements[..at])
    invariant log.is_as_of(replacements[..at], breakdown)

    tree.check_known(replacement.part)
    if log.by_id.has(replacement.id) { fail Problem.duplicate_replacement(replacement.id) }

    log.by_id[replacement.id] = replacement
    if came_before(replacement, breakdown) {
      log.earlier.add(replacement.id)

      // If a part was replaced twice in a day, the one that's listed last stays.
      latest = log.latest_by_part.get(replacement.part)?.date else replacement.date
      if latest <= replacement.date { log.latest_by_part[replacement.part] = replacement }
    }
  }

  for id in breakdown.fitted_earlier_that_day {
    if log.get(id).date != breakdown.date { fail Problem.not_fitted_that_day(id) }
  }

  log
}

// A replacement on the day of the breakdown is its repair, unless the technician says otherwise.
fn came_before(replacement: Replacement, breakdown: Breakdown) -> Bool {
  if replacement.date != breakdown.date { return replacement.date < breakdown.date }

  breakdown.fitted_earlier_that_day.has(replacement.id)
}

pub fn ReplacementLog.get(self, id: Str) -> Replacement {
  @by_id.get(id) else fail Problem.unknown_replacement(id)
}

pub fn ReplacementLog.is_earlier(self, id: Str) -> Bool { @earlier.has(id) }

// Returns the replacement that brought in the part with this lineage, or none if it's the original.
// A new assembly replaces all that's in it, apart from a part that got its own on the same day.
pub fn ReplacementLog.origin(self, lineage: [Text]) -> Replacement? {
  claim @is_origin(result, lineage)

  var origin: Replacement? = none
  for part in lineage {
    replacement = @latest_by_part.get(part) else continue
    if origin is some(nearer) and nearer.date >= replacement.date { continue }
    origin = replacement
  }

  origin
}
