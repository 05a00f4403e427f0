// Gives each claimed item its verdict, from the terms' reviews.
import ./case { Case, Charge }
import ./decision { Cover, Decision, Finding, Outcome, Verdict }
import ./promises {
  are_readings, claimed_items, heeds_history, is_explained, is_fair, is_justified, items_of,
  was_bought_in_time,
}
import ./reviews { Review, are_true_to, is_true_ruling }

// Gives every item its verdict, with no regard to prices.
pub fn settle_case(case: Case, reviews: [Review]) -> Decision {
  proved require are_true_to(reviews, case)
  claim items_of(result.outcomes) == claimed_items(case.breakdown.failures)
  claim every outcome in result.outcomes { has_sound_verdict(case, outcome) and is_bare(outcome) }
  claim if case.machine.services_complete { are_readings(result.missing_records) }
  claim result.bill is none

  var outcomes = List<Outcome>()
  for at in 0..case.breakdown.failures.size {
    invariant items_of(outcomes) == claimed_items(case.breakdown.failures[..at])

    outcomes.append(settle_failure(case, at, reviews))
  }

  Decision(outcomes)
}

// Returns an outcome for each charge that's claimed for the failure at this position.
fn settle_failure(case: Case, at: Size, reviews: [Review]) -> List<Outcome> {
  proved require at < case.breakdown.failures.size, are_true_to(reviews, case)
  spec claimed = case.breakdown.failures[at]
  claim items_of(result) == claimed.charges.map(charge => (claimed.part, charge))
  claim every outcome in result { has_sound_verdict(case, outcome) and is_bare(outcome) }

  case.breakdown.failures[at].charges.map(charge => settle_item(case, at, charge, reviews))
}

fn settle_item(case: Case, at: Size, charge: Charge, reviews: [Review]) -> Outcome {
  proved require at < case.breakdown.failures.size, are_true_to(reviews, case)
  claim result.part == case.breakdown.failures[at].part and result.charge == charge
  claim has_sound_verdict(case, result) and is_bare(result)

  failure = case.breakdown.failures[at]
  findings = reviews.map(review => review.finding(at, charge))
  prove every i, finding in findings {
    finding.term == reviews[i].term.id
      and is_true_ruling(finding.ruling, case, reviews[i].term, failure, charge)
  }

  settle(failure.part, charge, findings)
}

// Gives an item to the first term that covers it. The findings are in order of precedence.
fn settle(part: Str, charge: Charge, findings: [Finding]) -> Outcome {
  claim result.part == part and result.charge == charge and result.amounts is none
  claim result.may_also_cover.is_empty()
  claim match result.verdict {
    :covered(cover) => findings.find_where(finding => finding.ruling is :covers) is some(first)
      and findings[first].term == cover.term
      and findings[first].payer == cover.payer
    :pending => findings.all(finding => finding.ruling is not :covers)
      and result.passed_over.any(finding => finding.ruling is :needs(_))
    :excluded => findings.all(finding => finding.ruling is :excludes(_) | :does_not_apply)
      and result.passed_over.any(finding => finding.ruling is :excludes(_))
    :no_term => findings.all(finding => finding.ruling is :does_not_apply)
  }

  // If nobody pays, every term that applies says why.
  claim if result.verdict is not :covered(_) {
    result.passed_over == findings.filter(finding => finding.ruling is not :does_not_apply)
  }

  paying = findings.find_where(finding => finding.ruling is :covers)
  asked_first = findings[..(paying else findings.size)]
  passed_over = asked_first.filter(finding => finding.ruling is not :does_not_apply)
  verdict: Verdict = if paying is some(at) {
    :covered(Cover { term: findings[at].term, payer: findings[at].payer })
  } else if passed_over.any(finding => finding.ruling is :needs(_)) {
    :pending
  } else if passed_over.is_empty() {
    :no_term
  } else {
    :excluded
  }

  Outcome { part, charge, verdict, passed_over }
}

// What `decide` promises of one item's verdict. This leaves out money and later terms.
spec fn has_sound_verdict(case: Case, outcome: Outcome) -> Bool {
  is_justified(case, outcome)
    and was_bought_in_time(case, outcome)
    and is_fair(case, outcome)
    and is_explained(case, outcome)
    and heeds_history(case, outcome)
}

// Whether the outcome has nothing yet that depends on prices.
spec fn is_bare(outcome: Outcome) -> Bool {
  outcome.amounts is none and outcome.may_also_cover.is_empty()
}
