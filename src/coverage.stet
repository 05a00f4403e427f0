// The library's entry point. It uses no ports, so the same case always gets the same decision.
part coverage_proof

import ./case { Case, Charge, Failure, Kind, Term }
import ./decision { Decision, Finding, Outcome, settle }
import ./eligibility { is_in_force, owns, rule_on_failures, takes_in, takes_in_chain }
import ./facts { Facts, FailedPart, Warranty }
import ./problem { Problem }
import ./promises {
  claimed_items, is_excluded, is_justified, is_listed, is_live, is_own_part, items_of,
  may_be_billed, provides_for, reaches, reaches_within, has_no_repeats,
}
import ./ruling { Ruling }

// Decides who pays for each claimed item. It fails if the case contradicts itself.
pub fn decide(case: Case) -> Decision fails Problem uses nothing {
  // Every claimed item gets exactly one outcome, and nothing else gets one.
  claim if succeeds {
    items_of(result.outcomes) == claimed_items(case.breakdown.failures)
  }

  // No item is claimed twice, so none can be paid twice.
  claim if succeeds { has_no_repeats(case.breakdown.failures) }

  // Whoever is told to pay has a term that's within its limits, and whose wording takes in that
  // part and the way that it failed. For damage, the same is true of each failure that led to it.
  claim if succeeds {
    every outcome in result.outcomes { is_justified(case, outcome) }
  }

  reviews = review_terms(case)
  var outcomes = List<Outcome>()
  for at in 0..case.breakdown.failures.size {
    invariant items_of(outcomes) == claimed_items(case.breakdown.failures[..at])

    outcomes.append(settle_failure(case, at, reviews))
  }

  Decision(outcomes)
}

// Returns an outcome for each charge that's claimed for the failure at this position.
fn settle_failure(case: Case, at: Size, reviews: [Review]) -> List<Outcome> {
  proved require at < case.breakdown.failures.size
  proved require every review in reviews { review.is_sound(case) }
  spec claimed = case.breakdown.failures[at]
  claim items_of(result) == claimed.charges.map(charge => (claimed.part, charge))
  claim every outcome in result { is_justified(case, outcome) }

  failure = case.breakdown.failures[at]
  failure.charges.map(
    charge => settle(failure.part, charge, reviews.map(review => review.finding(at, charge)))
  )
}

// Returns a review for each term, in the order that they pay.
fn review_terms(case: Case) -> List<Review> {
  claim if succeeds { has_no_repeats(case.breakdown.failures) }
  claim if succeeds {
    every review in result { review.is_sound(case) }
  }

  facts = Facts(case)
  in_order = facts.warranties.sorted_by(warranty => precedence(warranty.term.kind))
  var reviews = List<Review>()
  for warranty in in_order {
    // What the facts show to be in force is live by the case's own records.
    proof in_force_is_live(case, facts, warranty, :parts)
    proof in_force_is_live(case, facts, warranty, :labor)  // The same goes for labor.
    prove every at, failure in case.breakdown.failures {
      takes_in_chain(warranty, at, facts, facts.failed_parts.size)
        == reaches(case, warranty.term, failure)
    } by {
      chain_is_reached(case, facts, warranty, at, facts.failed_parts.size)
    }

    reviews.push(Review(warranty, facts))
  }

  reviews
}

// The lowest pays first. An extended plan is the payer of last resort.
table precedence(kind: Kind) -> Int {
  :guarantee(_) => 0
  :factory(_)   => 1
  :extended(_)  => 2
}

// One term's rulings on all of the failures.
type Review { term: Term, parts: List<Ruling>, labor: List<Ruling> }

fn Review.new(warranty: Warranty, facts: Facts) -> Review {
  Review {
    term: warranty.term,
    parts: rule_on_failures(warranty, :parts, facts),
    labor: rule_on_failures(warranty, :labor, facts),
  }
}

fn Review.finding(self, failure_index: Int, charge: Charge) -> Finding {
  ruling = match charge {
    :parts => @parts[failure_index]
    :labor => @labor[failure_index]
  }

  Finding { term: @term.id, payer: @term.payer, ruling }
}
