// Decides a whole case, and states what's promised of every decision. It uses no ports, so the same
// case always gets the same decision.
part coverage_proof

import ./bill_promises {
  cost_no_more_than_promised, given_prices, is_bill_for, pay_no_less_than_usual, prices_of,
  stay_within_caps, stay_within_customer_max,
}
import ./billing { add_bill }
import ./case { Case, Failure, Term }
import ./decision { Decision }
import ./later_terms { bill_still_holds, name_later_terms }
import ./prices { claimed_prices }
import ./problem { Problem }
import ./promises {
  are_named, are_readings, claimed_items, has_no_repeats, heeds_history, hides_no_later_term,
  is_explained, is_fair, is_justified, items_of, raises_no_false_hope, was_bought_in_time,
}
import ./reviews { review_terms }
import ./verdicts { settle_case }

// Decides who pays for each claimed item. It fails if the case has a Problem.
pub fn decide(case: Case) -> Decision fails Problem uses nothing {
  // Every claimed item gets exactly one outcome, and nothing else gets one.
  claim if succeeds {
    items_of(result.outcomes) == claimed_items(case.breakdown.failures)
  }

  // No item is claimed twice, so none can be paid twice.
  claim if succeeds { has_no_repeats(case.breakdown.failures) }

  // Every term has an id and a payer, so a bill always says who pays it, and under which term.
  claim if succeeds { are_named(case.terms) }

  // Whoever is told to pay has a term that's within its limits, and whose wording takes in that
  // part and the way that it failed. For damage, the same is true of each failure that led to it.
  claim if succeeds {
    every outcome in result.outcomes { is_justified(case, outcome) }
  }

  // No plan pays for a breakdown on or before the day that it was bought.
  claim if succeeds {
    every outcome in result.outcomes { was_bought_in_time(case, outcome) }
  }

  // An item that a term covers, or may cover, is never turned away, but for a lapse in the
  // maintenance that the term requires, in a history that's complete.
  claim if succeeds {
    every outcome in result.outcomes { is_fair(case, outcome) }
  }

  // An item that isn't paid is told why.
  claim if succeeds {
    every outcome in result.outcomes { is_explained(case, outcome) }
  }

  // Nobody is turned away for a lapse unless they said that the history is complete, and then
  // they're never asked for a service record.
  claim if succeeds {
    every outcome in result.outcomes { heeds_history(case, outcome) }
  }

  claim if succeeds and case.machine.services_complete { are_readings(result.missing_records) }

  // Each item has the price that the case gave it, and there's a bill just if some item has one.
  claim if succeeds {
    prices_of(result.outcomes) == given_prices(case.breakdown.failures)
      and (result.bill is none) == every outcome in result.outcomes { outcome.amounts is none }
  }

  // Each price is split as the terms say, and the bill's figures are the sums of the items'.
  claim if succeeds and result.bill is some(bill) {
    is_bill_for(bill, case.terms, result.outcomes)
      and bill.provisional == not result.missing_records.is_empty()
  }

  // No term is billed for more than is left of its cap.
  claim if succeeds { stay_within_caps(result.outcomes, case.terms) }

  // The deductible and the copay never come to more than a `customer_max`. Only a cap that runs out
  // can leave the customer with more to pay for that term's items.
  claim if succeeds and result.bill is some(bill) {
    stay_within_customer_max(bill.terms, case.terms)
      and cost_no_more_than_promised(result.outcomes, case.terms)
  }

  // A `customer_max` never leaves the customer with more to pay.
  claim if succeeds and result.bill is not none {
    pay_no_less_than_usual(result.outcomes, case.terms)
  }

  // A customer who pays for part of a covered item is told of the later terms that may cover it,
  // and of no others.
  claim if succeeds {
    every outcome in result.outcomes {
      hides_no_later_term(case, outcome) and raises_no_false_hope(case, outcome)
    }
  }

  reviews = review_terms(case)
  priced = claimed_prices(case.breakdown.failures)
  var (decision, places) = settle_case(case, reviews)
  proof a_price_for_each_item(case.breakdown.failures)
  if priced is some(prices) {
    terms = reviews.map(review => review.term)
    add_bill(edit decision, prices, terms)
    spec billed = decision
    name_later_terms(edit decision.outcomes, places, case, reviews)
    proof bill_still_holds(billed, decision, terms)
    proof bill_is_for_the_case(case, decision, terms)
  }

  decision
}
