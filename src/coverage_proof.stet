// Connects the rules, which read the indexed facts, to the promises, which read the case.
part of coverage

proof fn in_force_is_live(case: Case, facts: Facts, warranty: Warranty, charge: Charge) {
  require facts.describes(case), warranty.is_dated_by(case.machine, facts.meter)

  claim if is_in_force(warranty, charge, facts) { is_live(case, warranty.term, charge) }
}

// Whether the review covers only what the case, as it was given, allows.
spec fn Review.is_sound(self, case: Case) -> Bool {
  failures = case.breakdown.failures
  case.terms.has(@term)
    and @parts.size == failures.size
    and @labor.size == failures.size
    and (every at, failure in failures {
      if @parts[at] is :covers { may_be_billed(case, @term, failure, :parts) }
    })
    and (every at, failure in failures {
      if @labor[at] is :covers { may_be_billed(case, @term, failure, :labor) }
    })
}
