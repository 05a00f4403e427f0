// The library's entry point. It uses no ports, so the same case always gets the same decision.
import ./case { Case, Charge, Failure, Kind }
import ./decision { Decision, Finding, Outcome, settle }
import ./eligibility { rule_on_failures }
import ./facts { Facts, Warranty }
import ./problem { Problem }
import ./ruling { Ruling }

// Decides who pays for each claimed item. It fails if the case contradicts itself.
pub fn decide(case: Case) -> Decision fails Problem uses nothing {
  // Every claimed item gets exactly one outcome, and nothing else gets one.
  claim if succeeds {
    items_of(result.outcomes) == claimed_items(case.breakdown.failures)
  }

  facts = Facts(case)
  in_order = facts.warranties.sorted_by(warranty => precedence(warranty.term.kind))
  reviews = in_order.map(warranty => Review(warranty, facts))

  var outcomes = List<Outcome>()
  for at, failure in case.breakdown.failures {
    invariant items_of(outcomes) == claimed_items(case.breakdown.failures[..at])

    for done, charge in failure.charges {
      invariant items_of(outcomes)
        == claimed_items(case.breakdown.failures[..at])
          + failure.charges[..done].map(each => (failure.part, each))

      findings = reviews.map(review => review.finding(at, charge))
      outcomes.push(settle(failure.part, charge, findings))
    }
  }

  Decision(outcomes)
}

pub spec fn claimed_items(failures: [Failure]) -> [(Text, Charge)] {
  failures.flat_map(failure => failure.charges.map(charge => (failure.part, charge)))
}

pub spec fn items_of(outcomes: [Outcome]) -> [(Text, Charge)] {
  outcomes.map(outcome => (outcome.part, outcome.charge))
}

// The lowest pays first. An extended plan is the payer of last resort.
table precedence(kind: Kind) -> Int {
  :guarantee(_) => 0
  :factory(_)   => 1
  :extended(_)  => 2
}

// One term's rulings on all of the failures.
type Review { term: Text, payer: Text, parts: List<Ruling>, labor: List<Ruling> }

fn Review.new(warranty: Warranty, facts: Facts) -> Review {
  Review {
    term: warranty.term.id,
    payer: warranty.term.payer,
    parts: rule_on_failures(warranty, :parts, facts),
    labor: rule_on_failures(warranty, :labor, facts),
  }
}

fn Review.finding(self, failure_index: Int, charge: Charge) -> Finding {
  ruling = match charge {
    :parts => @parts[failure_index]
    :labor => @labor[failure_index]
  }

  Finding { term: @term, payer: @payer, ruling }
}
