// Puts the terms in the order that they're asked, and has each rule on every failure.
part reviews_proof

import ./case { Case, Charge, Failure, Kind, Term }
import ./decision { Finding }
import ./eligibility {
  is_due, is_in_force, may_be_in_force, may_have_lapsed, rule_on_failures, takes_in, takes_in_chain,
}
import ./facts { Facts, FailedPart, Warranty }
import ./promises {
  are_named, comes_before, could_be_for_lapse, fits_history, has_no_repeats, is_live, may_be_billed,
  may_cover, may_lapse, mentions, provides_for, reaches_within,
}
import ./ruling { Ruling }

// One term's rulings on all of the failures.
pub data Review { term: Term, parts: List<Ruling>, labor: List<Ruling> }

// Returns a review for each term, in the order that they pay.
pub fn review_terms(case: Case) -> List<Review> {
  claim if succeeds { are_true_to(result, case) and are_named(case.terms) }
  claim if succeeds { are_in_order(result, case) }
  claim if succeeds {
    is_permutation(result.map(review => review.term), case.terms)
  }

  facts = Facts(case)
  in_order = facts.warranties.sorted_by(warranty => precedence(warranty.term.kind))
  var reviews = List<Review>()
  for at, warranty in in_order {
    invariant reviews.size == at
    invariant every i, review in reviews {
      review.term == in_order[i].term and review.is_true_to(case)
    }

    review = Review(warranty, facts)
    proof rulings_are_true(review.parts, case, facts, warranty, :parts)
    proof rulings_are_true(review.labor, case, facts, warranty, :labor)
    reviews.push(review)
  }

  prove reviews.map(review => review.term) == in_order.map(warranty => warranty.term)
  proof permutation_map(in_order, facts.warranties, warranty => warranty.term)
  reviews
}

// The lowest pays first. An extended plan is the payer of last resort.
table precedence(kind: Kind) -> Int {
  :guarantee(_) => 0
  :factory(_)   => 1
  :extended(_)  => 2
}

fn Review.new(warranty: Warranty, facts: Facts) -> Review {
  Review {
    term: warranty.term,
    parts: rule_on_failures(warranty, :parts, facts),
    labor: rule_on_failures(warranty, :labor, facts),
  }
}

pub fn Review.ruling(self, failure_index: Int, charge: Charge) -> read Ruling {
  match charge {
    :parts => @parts[failure_index]
    :labor => @labor[failure_index]
  }
}

pub fn Review.finding(self, failure_index: Int, charge: Charge) -> Finding {
  Finding { term: @term.id, payer: @term.payer, ruling: @ruling(failure_index, charge) }
}
