// Connects the rules, which read the indexed facts, to the promises, which read the case.
part of coverage

proof fn in_force_is_live(case: Case, facts: Facts, warranty: Warranty, charge: Charge) {
  require facts.describes(case), warranty.is_dated_by(case.machine, facts.meter)

  claim is_in_force(warranty, charge, facts) == is_live(case, warranty.term, charge, :surely)
  claim may_be_in_force(warranty, charge, facts) == is_live(case, warranty.term, charge, :possibly)
}

proof fn taken_in_is_provided_for(
  case: Case,
  facts: Facts,
  warranty: Warranty,
  failed: FailedPart,
  failure: Failure,
) {
  require warranty.is_scoped_by(case), failed.describes(case, failure, facts.replacements)

  claim takes_in(warranty, failed, facts) == provides_for(case, warranty.term, failure)
}

proof fn chain_is_reached(case: Case, facts: Facts, warranty: Warranty, at: Int, links: Int) {
  require facts.describes(case), warranty.is_scoped_by(case)
  require 0 <= at < case.breakdown.failures.size, links >= 0
  decreases links

  claim takes_in_chain(warranty, at, facts, links)
    == reaches_within(case, warranty.term, case.breakdown.failures[at], links)

  taken_in_is_provided_for(
    case,
    facts,
    warranty,
    facts.failed_parts[at],
    case.breakdown.failures[at],
  )
  if links > 0 and facts.causes.cause_of[at] is some(cause) {
    chain_is_reached(case, facts, warranty, cause, links - 1)
  }
}

proof fn rulings_are_true(
  rulings: [Ruling],
  case: Case,
  facts: Facts,
  warranty: Warranty,
  charge: Charge,
) {
  require facts.describes(case), facts.warranties.has(warranty)
  require rulings.size == facts.failed_parts.size
  require every at, ruling in rulings {
    is_due(ruling, warranty, charge, facts.failed_parts[at], facts)
  }

  require every at, ruling in rulings {
    may_have_lapsed(ruling, warranty, facts)
      or ruling.is_open()
        == (may_be_in_force(warranty, charge, facts)
          and takes_in_chain(warranty, at, facts, rulings.size))
  }

  claim every at, failure in case.breakdown.failures {
    is_true_ruling(rulings[at], case, warranty.term, failure, charge)
  } by {
    chain_is_reached(case, facts, warranty, at, rulings.size)
  }

  in_force_is_live(case, facts, warranty, charge)
}

// Whether the ruling is the one that the case, as it was given, calls for.
spec fn is_true_ruling(
  ruling: Ruling,
  case: Case,
  term: Term,
  failure: Failure,
  charge: Charge,
) -> Bool {
  is_billable = may_be_billed(case, term, failure, charge)
  (ruling.is_open() == may_cover(case, term, failure, charge)
      or (may_lapse(case, term) and could_be_for_lapse(ruling)))
    and fits_history(ruling, case.machine.services_complete)
    and (if ruling is :covers { is_billable })
    and (if is_billable and term.maintenance.is_empty() { ruling is :covers })
    and (if ruling is :needs(records) { not records.is_empty() })
    and if ruling is :does_not_apply { not mentions(case, term, failure.part) }
}

spec fn Review.is_true_to(self, case: Case) -> Bool {
  failures = case.breakdown.failures
  case.terms.has(@term)
    and @parts.size == failures.size
    and @labor.size == failures.size
    and (every at, failure in failures { is_true_ruling(@parts[at], case, @term, failure, :parts) })
    and (every at, failure in failures { is_true_ruling(@labor[at], case, @term, failure, :labor) })
}

// Whether each term has a true review, in a case where an item's part says which failure it's for,
// and an id says which term.
spec fn are_true_to(reviews: [Review], case: Case) -> Bool {
  has_no_repeats(case.breakdown.failures)
    and case.terms.all_distinct(term => term.id)
    and (every review in reviews { review.is_true_to(case) })
    and every term in case.terms {
      any review in reviews { review.term == term }
    }
}

spec fn are_in_order(reviews: [Review], case: Case) -> Bool {
  every j in 0..reviews.size, i in 0..j { comes_before(case, reviews[i].term, reviews[j].term) }
}

spec fn Review.is_open(self, at: Int, charge: Charge) -> Bool {
  (if charge == :parts { @parts.get(at) } else { @labor.get(at) }) is some(:covers | :needs(_))
}

spec fn are_open_terms(ids: [Text], reviews: [Review], at: Int, charge: Charge) -> Bool {
  (every review in reviews {
    if review.is_open(at, charge) { ids.has(review.term.id) }
  })
    and every id in ids {
      any review in reviews { review.term.id == id and review.is_open(at, charge) }
    }
}

proof fn later_terms_are_true(
  outcome: Outcome,
  case: Case,
  at: Size,
  reviews: [Review],
  paying: Size,
) {
  require are_true_to(reviews, case), are_in_order(reviews, case)
  require at < case.breakdown.failures.size, case.breakdown.failures[at].part == outcome.part
  require paying < reviews.size,
    outcome.verdict is :covered(cover) and reviews[paying].term.id == cover.term
  require (outcome.amounts?.customer else 0) > 0
  require are_open_terms(outcome.may_also_cover, reviews[paying + 1..], at, outcome.charge)

  claim hides_no_later_term(case, outcome)
  claim raises_no_false_hope(case, outcome)

  prove every i, review in reviews {
    comes_before(case, reviews[paying].term, review.term) == (paying < i)
  }

  prove every i, review in reviews {
    if paying < i and review.is_open(at, outcome.charge) {
      outcome.may_also_cover.has(review.term.id)
    }
  }
}

// Whether the outcome has nothing yet that depends on prices.
spec fn is_bare(outcome: Outcome) -> Bool {
  outcome.amounts is none and outcome.may_also_cover.is_empty()
}

spec fn differ_only_in_later_terms(before: [Outcome], after: [Outcome]) -> Bool {
  before.size == after.size and every at, outcome in after {
    outcome == Outcome { ..before[at], may_also_cover: outcome.may_also_cover }
  }
}

proof fn bill_still_holds(before: Decision, after: Decision, terms: [Term]) {
  require differ_only_in_later_terms(before.outcomes, after.outcomes), before.bill == after.bill
  require before.bill is some(bill) and is_bill_for(bill, terms, before.outcomes)

  claim after.bill is some(bill) and is_bill_for(bill, terms, after.outcomes)

  prove every count in 0..=after.outcomes.size {
    have_same_sums(before.outcomes[..count], after.outcomes[..count])
  } by {
    sums_are_kept(before.outcomes[..count], after.outcomes[..count])
  }

  sums_are_kept(before.outcomes, after.outcomes)
}

spec fn have_same_sums(a: [Outcome], b: [Outcome]) -> Bool {
  (every name: Text {
    price_under(a, name) == price_under(b, name)
      and paid_under(a, name) == paid_under(b, name)
      and paid_by(a, name) == paid_by(b, name)
  })
    and a.sum(outcome => outcome.amounts?.customer else 0)
      == b.sum(outcome => outcome.amounts?.customer else 0)
    and a.sum(outcome => outcome.amounts?.undecided else 0)
      == b.sum(outcome => outcome.amounts?.undecided else 0)
    and a.sum(outcome => outcome.amounts?.price else 0)
      == b.sum(outcome => outcome.amounts?.price else 0)
}

proof fn sums_are_kept(before: [Outcome], after: [Outcome]) {
  require differ_only_in_later_terms(before, after)
  decreases after.size

  claim have_same_sums(before, after)

  if not after.is_empty() {
    sums_are_kept(before[..after.size - 1], after[..after.size - 1])
  }
}

spec fn keep_promises(outcomes: [Outcome], case: Case) -> Bool {
  items_of(outcomes) == claimed_items(case.breakdown.failures) and every outcome in outcomes {
    is_justified(case, outcome)
      and was_bought_in_time(case, outcome)
      and is_fair(case, outcome)
      and is_explained(case, outcome)
      and heeds_history(case, outcome)
  }
}

proof fn a_price_for_each_item(failures: [Failure]) {
  decreases failures.size

  claim given_prices(failures).size == claimed_items(failures).size

  if not failures.is_empty() { a_price_for_each_item(failures[..failures.size - 1]) }
}

proof fn bill_is_for_the_case(case: Case, decision: Decision, terms: [Term]) {
  require is_permutation(terms, case.terms), case.terms.all_distinct(term => term.id)
  require decision.bill is some(bill) and is_bill_for(bill, terms, decision.outcomes)

  claim decision.bill is some(bill) and is_bill_for(bill, case.terms, decision.outcomes)
  claim stay_within_caps(decision.outcomes, case.terms)
  claim decision.bill is some(bill) and stay_within_customer_max(bill.terms, case.terms)
  claim cost_no_more_than_promised(decision.outcomes, case.terms)
  claim pay_no_less_than_usual(decision.outcomes, case.terms)

  prove decision.outcomes[..decision.outcomes.size] == decision.outcomes
}
