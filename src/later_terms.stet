// Names the terms after an item's payer that may also cover it.
part later_terms_proof

import ./bill_promises { is_bill_for, paid_by, paid_under, price_under }
import ./case { Case, Charge, Term }
import ./decision { Decision, Outcome }
import ./promises { comes_before, hides_no_later_term, raises_no_false_hope }
import ./reviews { Review, are_in_order, are_true_to }
import ./verdicts { Place, are_places_of, is_place_of }

// Names the terms that the desk could try next, once it's known what each item costs the customer.
pub fn name_later_terms(
  edit outcomes: List<Outcome>,
  places: [Place],
  case: Case,
  reviews: [Review],
) {
  proved require are_true_to(reviews, case), are_in_order(reviews, case)
  proved require are_places_of(places, outcomes, case, reviews)
  proved require every outcome in outcomes { outcome.may_also_cover.is_empty() }
  claim differ_only_in_later_terms(old outcomes, outcomes)
  claim every outcome in outcomes {
    hides_no_later_term(case, outcome) and raises_no_false_hope(case, outcome)
  }

  for at, edit outcome in outcomes { add_later_terms(edit outcome, places[at], case, reviews) }
}

// If the item is covered and still costs the customer something, this names each term after its
// payer that covers it or waits for a record on it.
fn add_later_terms(edit outcome: Outcome, place: Place, case: Case, reviews: [Review]) {
  proved require are_true_to(reviews, case), are_in_order(reviews, case)
  proved require is_place_of(place, outcome, case, reviews), outcome.may_also_cover.is_empty()
  claim outcome == Outcome { ..old outcome, may_also_cover: outcome.may_also_cover }
  claim hides_no_later_term(case, outcome) and raises_no_false_hope(case, outcome)

  paying = place.payer else return
  if (outcome.amounts?.customer else 0) == 0 { return }

  outcome.may_also_cover = open_terms(reviews[paying + 1..], place.failure, outcome.charge)
  proof later_terms_are_true(outcome, case, place.failure, reviews, paying)
}

// Returns the ids of the terms that cover the item, or wait for a record on it.
fn open_terms(reviews: [Review], at: Size, charge: Charge) -> List<Text> {
  proved require every review in reviews { at < review.parts.size and at < review.labor.size }
  claim are_open_terms(result, reviews, at, charge)

  var ids = List<Text>()
  for review in reviews {
    if review.ruling(at, charge) is :covers | :needs(_) { ids.push(review.term.id) }
  }

  ids
}
