// Connects the rules, which read the indexed facts, to the promises, which read the case.
part of coverage

proof fn in_force_is_live(case: Case, facts: Facts, warranty: Warranty, charge: Charge) {
  require facts.describes(case), warranty.is_dated_by(case.machine, facts.meter)

  claim if is_in_force(warranty, charge, facts) { is_live(case, warranty.term, charge) }
}

proof fn taken_in_is_provided_for(
  case: Case,
  facts: Facts,
  warranty: Warranty,
  failed: FailedPart,
  failure: Failure,
) {
  require warranty.is_scoped_by(case), failed.describes(case, failure, facts.history)

  claim takes_in(warranty, failed, facts) == provides_for(case, warranty.term, failure)

  prove warranty.scope.bars(failed.lineage) == is_excluded(case, warranty.term, failed.lineage)
  prove warranty.scope.lists(failed.lineage) == is_listed(case, warranty.term, failed.lineage)
  prove owns(warranty, failed, facts) == is_own_part(case, warranty.term, failed.lineage)
}

proof fn chain_is_reached(case: Case, facts: Facts, warranty: Warranty, at: Int, links: Int) {
  require facts.describes(case), warranty.is_scoped_by(case)
  require 0 <= at < case.breakdown.failures.size, links >= 0
  decreases links

  claim takes_in_chain(warranty, at, facts, links)
    == reaches_within(case, warranty.term, case.breakdown.failures[at], links)

  taken_in_is_provided_for(
    case,
    facts,
    warranty,
    facts.failed_parts[at],
    case.breakdown.failures[at],
  )
  if links > 0 and facts.causes.cause_of[at] is some(cause) {
    chain_is_reached(case, facts, warranty, cause, links - 1)
  }
}

// Whether the review covers only what the case, as it was given, allows.
spec fn Review.is_sound(self, case: Case) -> Bool {
  failures = case.breakdown.failures
  case.terms.has(@term)
    and @parts.size == failures.size
    and @labor.size == failures.size
    and (every at, failure in failures {
      if @parts[at] is :covers { may_be_billed(case, @term, failure, :parts) }
    })
    and (every at, failure in failures {
      if @labor[at] is :covers { may_be_billed(case, @term, failure, :labor) }
    })
}
