// Shows that the origin that a History finds is the one that the promises read from the case.
part of replacements

pub proof fn origin_is_true(case: Case, history: History, lineage: [Text], origin: Replacement?) {
  require history.is_from(case.machine.replacements)
  require history.is_as_of(case.machine.replacements, case.breakdown)
  require history.is_origin(origin, lineage)

  claim if origin is some(job) {
    case.machine.replacements.has(job) and history.is_earlier(job.id)
  }

  claim if origin is some(job) { came_from(case, lineage, job) }
  claim every job in case.machine.replacements {
    if came_from(case, lineage, job) { origin == job }
  }
}
