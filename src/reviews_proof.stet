// Connects the rules, which read the indexed facts, to the promises, which read the case.
part of reviews

proof fn in_force_is_live(case: Case, facts: Facts, warranty: Warranty, charge: Charge) {
  require facts.describes(case), warranty.is_dated_by(case.machine, facts.meter)

  claim is_in_force(warranty, charge, facts) == is_live(case, warranty.term, charge, :surely)
  claim may_be_in_force(warranty, charge, facts) == is_live(case, warranty.term, charge, :possibly)
}

proof fn taken_in_is_provided_for(
  case: Case,
  facts: Facts,
  warranty: Warranty,
  failed: FailedPart,
  failure: Failure,
) {
  require warranty.is_scoped_by(case), failed.describes(case, failure, facts.replacements)

  claim takes_in(warranty, failed, facts) == provides_for(case, warranty.term, failure)
}

proof fn chain_is_reached(case: Case, facts: Facts, warranty: Warranty, at: Int, links: Int) {
  require facts.describes(case), warranty.is_scoped_by(case)
  require 0 <= at < case.breakdown.failures.size, links >= 0
  decreases links

  claim takes_in_chain(warranty, at, facts, links)
    == reaches_within(case, warranty.term, case.breakdown.failures[at], links)

  taken_in_is_provided_for(
    case,
    facts,
    warranty,
    facts.failed_parts[at],
    case.breakdown.failures[at],
  )
  if links > 0 and facts.causes.cause_of[at] is some(cause) {
    chain_is_reached(case, facts, warranty, cause, links - 1)
  }
}

proof fn rulings_are_true(
  rulings: [Ruling],
  case: Case,
  facts: Facts,
  warranty: Warranty,
  charge: Charge,
) {
  require facts.describes(case), facts.warranties.has(warranty)
  require rulings.size == facts.failed_parts.size
  require every at, ruling in rulings {
    is_due(ruling, warranty, charge, facts.failed_parts[at], facts)
  }

  require every at, ruling in rulings {
    may_have_lapsed(ruling, warranty, facts)
      or ruling.is_open()
        == (may_be_in_force(warranty, charge, facts)
          and takes_in_chain(warranty, at, facts, rulings.size))
  }

  claim every at, failure in case.breakdown.failures {
    is_true_ruling(rulings[at], case, warranty.term, failure, charge)
  } by {
    chain_is_reached(case, facts, warranty, at, rulings.size)
  }

  in_force_is_live(case, facts, warranty, charge)
}

// Whether the ruling is the one that the case, as it was given, calls for.
pub spec fn is_true_ruling(
  ruling: Ruling,
  case: Case,
  term: Term,
  failure: Failure,
  charge: Charge,
) -> Bool {
  is_billable = may_be_billed(case, term, failure, charge)
  (ruling.is_open() == may_cover(case, term, failure, charge)
      or (may_lapse(case, term) and could_be_for_lapse(ruling)))
    and fits_history(ruling, case.machine.services_complete)
    and (if ruling is :covers { is_billable })
    and (if is_billable and term.maintenance.is_empty() { ruling is :covers })
    and (if ruling is :needs(records) { not records.is_empty() })
    and if ruling is :does_not_apply { not mentions(case, term, failure.part) }
}

spec fn Review.is_true_to(self, case: Case) -> Bool {
  failures = case.breakdown.failures
  case.terms.has(@term)
    and @parts.size == failures.size
    and @labor.size == failures.size
    and (every at, failure in failures { is_true_ruling(@parts[at], case, @term, failure, :parts) })
    and (every at, failure in failures { is_true_ruling(@labor[at], case, @term, failure, :labor) })
}

// Whether each term has a true review, in a case where an item's part says which failure it's for,
// and an id says which term.
pub spec fn are_true_to(reviews: [Review], case: Case) -> Bool {
  has_no_repeats(case.breakdown.failures)
    and case.terms.all_distinct(term => term.id)
    and (every review in reviews { review.is_true_to(case) })
    and every term in case.terms {
      any review in reviews { review.term == term }
    }
}

pub spec fn are_in_order(reviews: [Review], case: Case) -> Bool {
  every j in 0..reviews.size, i in 0..j { comes_before(case, reviews[i].term, reviews[j].term) }
}

pub spec fn Review.is_open(self, at: Int, charge: Charge) -> Bool {
  (if charge == :parts { @parts.get(at) } else { @labor.get(at) }) is some(:covers | :needs(_))
}
