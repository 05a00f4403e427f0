// Shows that the origin that a ReplacementLog finds is the one that the promises read from the
// case.
part of replacements

pub proof fn origin_is_true(
  case: Case,
  log: ReplacementLog,
  lineage: [Text],
  origin: Replacement?,
) {
  require log.is_from(case.machine.replacements)
  require log.is_as_of(case.machine.replacements, case.breakdown)
  require log.is_origin(origin, lineage)

  claim if origin is some(job) {
    case.machine.replacements.has(job) and log.is_earlier(job.id)
  }

  claim if origin is some(job) { came_from(case, lineage, job) }
  claim every job in case.machine.replacements {
    if came_from(case, lineage, job) { origin == job }
  }
}
