// Names the terms after an item's payer that may also cover it.
part later_terms_proof

import ./bill_promises { is_bill_for, paid_by, paid_under, price_under }
import ./case { Case, Charge, Term }
import ./decision { Decision, Outcome }
import ./promises { comes_before, hides_no_later_term, raises_no_false_hope }
import ./reviews { Review, are_in_order, are_true_to }

// Names the terms that the desk could try next, once it's known what each item costs the customer.
pub fn name_later_terms(edit outcomes: List<Outcome>, case: Case, reviews: [Review]) {
  proved require are_true_to(reviews, case), are_in_order(reviews, case)
  proved require every outcome in outcomes { outcome.may_also_cover.is_empty() }
  claim differ_only_in_later_terms(old outcomes, outcomes)
  claim every outcome in outcomes {
    hides_no_later_term(case, outcome) and raises_no_false_hope(case, outcome)
  }

  failures = case.breakdown.failures
  var positions = Map<Text, Size>()
  for at, failure in failures {
    invariant every part, position in positions {
      position < failures.size and failures[position].part == part
    }

    positions[failure.part] = at
  }

  for edit outcome in outcomes {
    at = positions.get(outcome.part) else panic("each outcome is for one of the failures")
    add_later_terms(edit outcome, case, at, reviews)
  }
}

// If the item is covered and still costs the customer something, this names each term after its
// payer that covers it or waits for a record on it.
fn add_later_terms(edit outcome: Outcome, case: Case, at: Size, reviews: [Review]) {
  proved require are_true_to(reviews, case), are_in_order(reviews, case)
  proved require at < case.breakdown.failures.size, case.breakdown.failures[at].part == outcome.part
  proved require outcome.may_also_cover.is_empty()
  claim outcome == Outcome { ..old outcome, may_also_cover: outcome.may_also_cover }
  claim hides_no_later_term(case, outcome) and raises_no_false_hope(case, outcome)

  :covered(cover) = outcome.verdict else return
  if (outcome.amounts?.customer else 0) == 0 { return }

  paying = reviews.find_where(review => review.term.id == cover.term)
    else panic("a payer's term is one of the case's")
  outcome.may_also_cover = open_terms(reviews[paying + 1..], at, outcome.charge)
  proof later_terms_are_true(outcome, case, at, reviews, paying)
}

// Returns the ids of the terms that cover the item, or wait for a record on it.
fn open_terms(reviews: [Review], at: Size, charge: Charge) -> List<Text> {
  proved require every review in reviews { at < review.parts.size and at < review.labor.size }
  claim are_open_terms(result, reviews, at, charge)

  var ids = List<Text>()
  for review in reviews {
    if review.ruling(at, charge) is :covers | :needs(_) { ids.push(review.term.id) }
  }

  ids
}
