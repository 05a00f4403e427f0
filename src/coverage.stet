// Decides a whole case. It uses no ports, so the same case always gets the same decision.
part coverage_proof

import ./bill_promises {
  cost_no_more_than_promised, given_prices, is_bill_for, paid_by, paid_under, price_under,
  pay_no_less_than_usual, prices_of, stay_within_caps, stay_within_customer_max,
}
import ./billing { add_bill }
import ./case { Case, Charge, Failure, Kind, Term }
import ./decision { Decision, Finding, Outcome, settle }
import ./eligibility {
  is_due, is_in_force, may_be_in_force, may_have_lapsed, owns, rule_on_failures, takes_in,
  takes_in_chain,
}
import ./facts { Facts, FailedPart, Warranty }
import ./prices { claimed_prices }
import ./problem { Problem }
import ./promises {
  are_named, are_readings, claimed_items, comes_before, could_be_for_lapse, fits_history,
  has_no_repeats, heeds_history, hides_no_later_term, is_excluded, is_explained, is_fair,
  is_justified, is_listed, is_live, is_own_part, items_of, may_be_billed, may_cover, may_lapse,
  mentions, provides_for, raises_no_false_hope, reaches, reaches_within, was_bought_in_time,
}
import ./ruling { Ruling }

// Decides who pays for each claimed item. It fails if the case has a Problem.
pub fn decide(case: Case) -> Decision fails Problem uses nothing {
  // Every claimed item gets exactly one outcome, and nothing else gets one.
  claim if succeeds {
    items_of(result.outcomes) == claimed_items(case.breakdown.failures)
  }

  // No item is claimed twice, so none can be paid twice.
  claim if succeeds { has_no_repeats(case.breakdown.failures) }

  // Every term has an id and a payer, so a bill always says who pays it, and under which term.
  claim if succeeds { are_named(case.terms) }

  // Whoever is told to pay has a term that's within its limits, and whose wording takes in that
  // part and the way that it failed. For damage, the same is true of each failure that led to it.
  claim if succeeds {
    every outcome in result.outcomes { is_justified(case, outcome) }
  }

  // No plan pays for a breakdown on or before the day that it was bought.
  claim if succeeds {
    every outcome in result.outcomes { was_bought_in_time(case, outcome) }
  }

  // An item that a term covers, or may cover, is never turned away, but for a lapse in the
  // maintenance that the term requires, in a history that's complete.
  claim if succeeds {
    every outcome in result.outcomes { is_fair(case, outcome) }
  }

  // An item that isn't paid is told why.
  claim if succeeds {
    every outcome in result.outcomes { is_explained(case, outcome) }
  }

  // Nobody is turned away for a lapse unless they said that the history is complete, and then
  // they're never asked for a service record.
  claim if succeeds {
    every outcome in result.outcomes { heeds_history(case, outcome) }
  }

  claim if succeeds and case.machine.services_complete { are_readings(result.missing_records) }

  // Each item has the price that the case gave it, and there's a bill just if some item has one.
  claim if succeeds {
    prices_of(result.outcomes) == given_prices(case.breakdown.failures)
      and (result.bill is none) == every outcome in result.outcomes { outcome.amounts is none }
  }

  // Each price is split as the terms say, and the bill's figures are the sums of the items'.
  claim if succeeds and result.bill is some(bill) {
    is_bill_for(bill, case.terms, result.outcomes)
      and bill.provisional == not result.missing_records.is_empty()
  }

  // No term is billed for more than is left of its cap.
  claim if succeeds { stay_within_caps(result.outcomes, case.terms) }

  // The deductible and the copay never come to more than a `customer_max`. Only a cap that runs out
  // can leave the customer with more to pay for that term's items.
  claim if succeeds and result.bill is some(bill) {
    stay_within_customer_max(bill.terms, case.terms)
      and cost_no_more_than_promised(result.outcomes, case.terms)
  }

  // A `customer_max` never leaves the customer with more to pay.
  claim if succeeds and result.bill is not none {
    pay_no_less_than_usual(result.outcomes, case.terms)
  }

  // A customer who pays for part of a covered item is told of the later terms that may cover it,
  // and of no others.
  claim if succeeds {
    every outcome in result.outcomes {
      hides_no_later_term(case, outcome) and raises_no_false_hope(case, outcome)
    }
  }

  reviews = review_terms(case)
  priced = claimed_prices(case.breakdown.failures)
  var decision = settle_case(case, reviews)
  proof a_price_for_each_item(case.breakdown.failures)
  if priced is some(prices) {
    terms = reviews.map(review => review.term)
    add_bill(edit decision, prices, terms)
    spec billed = decision
    name_later_terms(edit decision.outcomes, case, reviews)
    proof bill_still_holds(billed, decision, terms)
    proof bill_is_for_the_case(case, decision, terms)
  }

  decision
}

// Gives every item its verdict, with no regard to prices.
fn settle_case(case: Case, reviews: [Review]) -> Decision {
  proved require are_true_to(reviews, case)
  claim keep_promises(result.outcomes, case)
  claim if case.machine.services_complete { are_readings(result.missing_records) }
  claim result.bill is none and every outcome in result.outcomes { is_bare(outcome) }

  var outcomes = List<Outcome>()
  for at in 0..case.breakdown.failures.size {
    invariant items_of(outcomes) == claimed_items(case.breakdown.failures[..at])

    outcomes.append(settle_failure(case, at, reviews))
  }

  Decision(outcomes)
}

// Returns an outcome for each charge that's claimed for the failure at this position.
fn settle_failure(case: Case, at: Size, reviews: [Review]) -> List<Outcome> {
  proved require at < case.breakdown.failures.size, are_true_to(reviews, case)
  spec claimed = case.breakdown.failures[at]
  claim items_of(result) == claimed.charges.map(charge => (claimed.part, charge))
  claim every outcome in result {
    is_justified(case, outcome) and is_fair(case, outcome) and is_explained(case, outcome)
  }

  claim every outcome in result {
    was_bought_in_time(case, outcome) and heeds_history(case, outcome) and is_bare(outcome)
  }

  case.breakdown.failures[at].charges.map(charge => settle_item(case, at, charge, reviews))
}

fn settle_item(case: Case, at: Size, charge: Charge, reviews: [Review]) -> Outcome {
  proved require at < case.breakdown.failures.size, are_true_to(reviews, case)
  claim result.part == case.breakdown.failures[at].part and result.charge == charge
  claim is_justified(case, result) and is_fair(case, result) and is_explained(case, result)
  claim was_bought_in_time(case, result) and heeds_history(case, result) and is_bare(result)

  failure = case.breakdown.failures[at]
  findings = reviews.map(review => review.finding(at, charge))
  prove every i, finding in findings {
    finding.term == reviews[i].term.id
      and is_true_ruling(finding.ruling, case, reviews[i].term, failure, charge)
  }

  settle(failure.part, charge, findings)
}

// Names the terms that the desk could try next, once it's known what each item costs the customer.
fn name_later_terms(edit outcomes: List<Outcome>, case: Case, reviews: [Review]) {
  proved require are_true_to(reviews, case), are_in_order(reviews, case)
  proved require every outcome in outcomes { outcome.may_also_cover.is_empty() }
  claim differ_only_in_later_terms(old outcomes, outcomes)
  claim every outcome in outcomes {
    hides_no_later_term(case, outcome) and raises_no_false_hope(case, outcome)
  }

  failures = case.breakdown.failures
  var positions = Map<Text, Size>()
  for at, failure in failures {
    invariant every part, position in positions {
      position < failures.size and failures[position].part == part
    }

    positions[failure.part] = at
  }

  for edit outcome in outcomes {
    at = positions.get(outcome.part) else panic("each outcome is for one of the failures")
    add_later_terms(edit outcome, case, at, reviews)
  }
}

// If the item is covered and still costs the customer something, this names each term after its
// payer that covers it or waits for a record on it.
fn add_later_terms(edit outcome: Outcome, case: Case, at: Size, reviews: [Review]) {
  proved require are_true_to(reviews, case), are_in_order(reviews, case)
  proved require at < case.breakdown.failures.size, case.breakdown.failures[at].part == outcome.part
  proved require outcome.may_also_cover.is_empty()
  claim outcome == Outcome { ..old outcome, may_also_cover: outcome.may_also_cover }
  claim hides_no_later_term(case, outcome) and raises_no_false_hope(case, outcome)

  :covered(cover) = outcome.verdict else return
  if (outcome.amounts?.customer else 0) == 0 { return }

  paying = reviews.find_where(review => review.term.id == cover.term)
    else panic("a payer's term is one of the case's")
  outcome.may_also_cover = open_terms(reviews[paying + 1..], at, outcome.charge)
  proof later_terms_are_true(outcome, case, at, reviews, paying)
}

// Returns the ids of the terms that cover the item, or wait for a record on it.
fn open_terms(reviews: [Review], at: Size, charge: Charge) -> List<Text> {
  proved require every review in reviews { at < review.parts.size and at < review.labor.size }
  claim are_open_terms(result, reviews, at, charge)

  var ids = List<Text>()
  for review in reviews {
    if review.ruling(at, charge) is :covers | :needs(_) { ids.push(review.term.id) }
  }

  ids
}

// Returns a review for each term, in the order that they pay.
fn review_terms(case: Case) -> List<Review> {
  claim if succeeds { are_true_to(result, case) and are_named(case.terms) }
  claim if succeeds { are_in_order(result, case) }
  claim if succeeds {
    is_permutation(result.map(review => review.term), case.terms)
  }

  facts = Facts(case)
  in_order = facts.warranties.sorted_by(warranty => precedence(warranty.term.kind))
  var reviews = List<Review>()
  for at, warranty in in_order {
    invariant reviews.size == at
    invariant every i, review in reviews {
      review.term == in_order[i].term and review.is_true_to(case)
    }

    review = Review(warranty, facts)
    proof rulings_are_true(review.parts, case, facts, warranty, :parts)
    proof rulings_are_true(review.labor, case, facts, warranty, :labor)
    reviews.push(review)
  }

  prove reviews.map(review => review.term) == in_order.map(warranty => warranty.term)
  proof permutation_map(in_order, facts.warranties, warranty => warranty.term)
  reviews
}

// The lowest pays first. An extended plan is the payer of last resort.
table precedence(kind: Kind) -> Int {
  :guarantee(_) => 0
  :factory(_)   => 1
  :extended(_)  => 2
}

// One term's rulings on all of the failures.
type Review { term: Term, parts: List<Ruling>, labor: List<Ruling> }

fn Review.new(warranty: Warranty, facts: Facts) -> Review {
  Review {
    term: warranty.term,
    parts: rule_on_failures(warranty, :parts, facts),
    labor: rule_on_failures(warranty, :labor, facts),
  }
}

fn Review.ruling(self, failure_index: Int, charge: Charge) -> read Ruling {
  match charge {
    :parts => @parts[failure_index]
    :labor => @labor[failure_index]
  }
}

fn Review.finding(self, failure_index: Int, charge: Charge) -> Finding {
  Finding { term: @term.id, payer: @term.payer, ruling: @ruling(failure_index, charge) }
}
