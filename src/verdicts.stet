// Gives each claimed item its verdict, from the terms' reviews.
import ./case { Case, Charge }
import ./decision { Decision, Outcome, settle }
import ./promises {
  are_readings, claimed_items, heeds_history, is_explained, is_fair, is_justified, items_of,
  was_bought_in_time,
}
import ./reviews { Review, are_true_to, is_true_ruling }

// Gives every item its verdict, with no regard to prices.
pub fn settle_case(case: Case, reviews: [Review]) -> Decision {
  proved require are_true_to(reviews, case)
  claim keep_promises(result.outcomes, case)
  claim if case.machine.services_complete { are_readings(result.missing_records) }
  claim result.bill is none and every outcome in result.outcomes { is_bare(outcome) }

  var outcomes = List<Outcome>()
  for at in 0..case.breakdown.failures.size {
    invariant items_of(outcomes) == claimed_items(case.breakdown.failures[..at])

    outcomes.append(settle_failure(case, at, reviews))
  }

  Decision(outcomes)
}

// Returns an outcome for each charge that's claimed for the failure at this position.
fn settle_failure(case: Case, at: Size, reviews: [Review]) -> List<Outcome> {
  proved require at < case.breakdown.failures.size, are_true_to(reviews, case)
  spec claimed = case.breakdown.failures[at]
  claim items_of(result) == claimed.charges.map(charge => (claimed.part, charge))
  claim every outcome in result {
    is_justified(case, outcome) and is_fair(case, outcome) and is_explained(case, outcome)
  }

  claim every outcome in result {
    was_bought_in_time(case, outcome) and heeds_history(case, outcome) and is_bare(outcome)
  }

  case.breakdown.failures[at].charges.map(charge => settle_item(case, at, charge, reviews))
}

fn settle_item(case: Case, at: Size, charge: Charge, reviews: [Review]) -> Outcome {
  proved require at < case.breakdown.failures.size, are_true_to(reviews, case)
  claim result.part == case.breakdown.failures[at].part and result.charge == charge
  claim is_justified(case, result) and is_fair(case, result) and is_explained(case, result)
  claim was_bought_in_time(case, result) and heeds_history(case, result) and is_bare(result)

  failure = case.breakdown.failures[at]
  findings = reviews.map(review => review.finding(at, charge))
  prove every i, finding in findings {
    finding.term == reviews[i].term.id
      and is_true_ruling(finding.ruling, case, reviews[i].term, failure, charge)
  }

  settle(failure.part, charge, findings)
}

spec fn keep_promises(outcomes: [Outcome], case: Case) -> Bool {
  items_of(outcomes) == claimed_items(case.breakdown.failures) and every outcome in outcomes {
    is_justified(case, outcome)
      and was_bought_in_time(case, outcome)
      and is_fair(case, outcome)
      and is_explained(case, outcome)
      and heeds_history(case, outcome)
  }
}

// Whether the outcome has nothing yet that depends on prices.
spec fn is_bare(outcome: Outcome) -> Bool {
  outcome.amounts is none and outcome.may_also_cover.is_empty()
}
