// Gives each claimed item its verdict, from the terms' reviews.
import ./case { Case, Charge }
import ./decision { Cover, Decision, Finding, Outcome, Verdict }
import ./promises {
  are_readings, claimed_items, heeds_history, is_explained, is_fair, is_justified, items_of,
  was_bought_in_time,
}
import ./reviews { Review, are_true_to, is_true_ruling }

// Where an outcome came from: the position of its failure in the breakdown and, if it's covered,
// that of its payer among the reviews.
pub data Place { failure: Size, payer: Size? }

// Gives every item its verdict, with no regard to prices. There's a place for each outcome.
pub fn settle_case(case: Case, reviews: [Review]) -> (Decision, List<Place>) {
  proved require are_true_to(reviews, case)
  spec settled = result.0.outcomes
  claim items_of(settled) == claimed_items(case.breakdown.failures)
  claim every outcome in settled { has_sound_verdict(case, outcome) and is_bare(outcome) }
  claim are_places_of(result.1, settled, case, reviews)
  claim if case.machine.services_complete { are_readings(result.0.missing_records) }
  claim result.0.bill is none

  var outcomes = List<Outcome>(), places = List<Place>()
  for at, failure in case.breakdown.failures {
    invariant items_of(outcomes) == claimed_items(case.breakdown.failures[..at])

    spec earlier = items_of(outcomes)
    for done, charge in failure.charges {
      invariant items_of(outcomes)
        == earlier + failure.charges[..done].map(each => (failure.part, each))

      (outcome, place) = settle_item(case, at, charge, reviews)
      outcomes.push(outcome)
      places.push(place)
    }
  }

  (Decision(outcomes), places)
}

fn settle_item(case: Case, at: Size, charge: Charge, reviews: [Review]) -> (Outcome, Place) {
  proved require at < case.breakdown.failures.size, are_true_to(reviews, case)
  claim result.0.part == case.breakdown.failures[at].part and result.0.charge == charge
  claim has_sound_verdict(case, result.0) and is_bare(result.0)
  claim is_place_of(result.1, result.0, case, reviews)

  failure = case.breakdown.failures[at]
  findings = reviews.map(review => review.finding(at, charge))
  prove every i, finding in findings {
    finding.term == reviews[i].term.id
      and is_true_ruling(finding.ruling, case, reviews[i].term, failure, charge)
  }

  paying = findings.find_where(finding => finding.ruling is :covers)
  (settle(failure.part, charge, findings, paying), Place { failure: at, payer: paying })
}

// Gives an item to the first term that covers it. The findings are in order of precedence.
fn settle(part: Str, charge: Charge, findings: [Finding], paying: Size?) -> Outcome {
  proved require paying == findings.find_where(finding => finding.ruling is :covers)
  claim result.part == part and result.charge == charge and result.amounts is none
  claim result.may_also_cover.is_empty()
  claim match result.verdict {
    :covered(cover) => findings.find_where(finding => finding.ruling is :covers) is some(first)
      and findings[first].term == cover.term
      and findings[first].payer == cover.payer
    :pending => findings.all(finding => finding.ruling is not :covers)
      and result.passed_over.any(finding => finding.ruling is :needs(_))
    :excluded => findings.all(finding => finding.ruling is :excludes(_) | :does_not_apply)
      and result.passed_over.any(finding => finding.ruling is :excludes(_))
    :no_term => findings.all(finding => finding.ruling is :does_not_apply)
  }

  // If nobody pays, every term that applies says why.
  claim if result.verdict is not :covered(_) {
    result.passed_over == findings.filter(finding => finding.ruling is not :does_not_apply)
  }

  asked_first = findings[..(paying else findings.size)]
  passed_over = asked_first.filter(finding => finding.ruling is not :does_not_apply)
  verdict: Verdict = if paying is some(at) {
    :covered(Cover { term: findings[at].term, payer: findings[at].payer })
  } else if passed_over.any(finding => finding.ruling is :needs(_)) {
    :pending
  } else if passed_over.is_empty() {
    :no_term
  } else {
    :excluded
  }

  Outcome { part, charge, verdict, passed_over }
}

// What `decide` promises of one item's verdict. This leaves out money and later terms.
spec fn has_sound_verdict(case: Case, outcome: Outcome) -> Bool {
  is_justified(case, outcome)
    and was_bought_in_time(case, outcome)
    and is_fair(case, outcome)
    and is_explained(case, outcome)
    and heeds_history(case, outcome)
}

// Whether the outcome has nothing yet that depends on prices.
spec fn is_bare(outcome: Outcome) -> Bool {
  outcome.amounts is none and outcome.may_also_cover.is_empty()
}

pub spec fn is_place_of(place: Place, outcome: Outcome, case: Case, reviews: [Review]) -> Bool {
  failures = case.breakdown.failures
  place.failure < failures.size
    and failures[place.failure].part == outcome.part
    and if outcome.verdict is :covered(cover) {
      place.payer is some(at) and at < reviews.size and reviews[at].term.id == cover.term
    } else {
      place.payer is none
    }
}

pub spec fn are_places_of(
  places: [Place],
  outcomes: [Outcome],
  case: Case,
  reviews: [Review],
) -> Bool {
  places.size == outcomes.size
    and every at, place in places { is_place_of(place, outcomes[at], case, reviews) }
}
