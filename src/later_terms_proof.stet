// Shows that the right later terms are named, and that naming them leaves the bill as it was.
part of later_terms

// ---- The right terms are named ----

spec fn are_open_terms(ids: [Text], reviews: [Review], at: Int, charge: Charge) -> Bool {
  (every review in reviews {
    if review.is_open(at, charge) { ids.has(review.term.id) }
  })
    and every id in ids {
      any review in reviews { review.term.id == id and review.is_open(at, charge) }
    }
}

proof fn later_terms_are_true(
  outcome: Outcome,
  case: Case,
  at: Size,
  reviews: [Review],
  paying: Size,
) {
  require are_true_to(reviews, case), are_in_order(reviews, case)
  require at < case.breakdown.failures.size, case.breakdown.failures[at].part == outcome.part
  require paying < reviews.size,
    outcome.verdict is :covered(cover) and reviews[paying].term.id == cover.term
  require (outcome.amounts?.customer else 0) > 0
  require are_open_terms(outcome.may_also_cover, reviews[paying + 1..], at, outcome.charge)

  claim hides_no_later_term(case, outcome)
  claim raises_no_false_hope(case, outcome)

  prove every i, review in reviews {
    comes_before(case, reviews[paying].term, review.term) == (paying < i)
  }

  prove every i, review in reviews {
    if paying < i and review.is_open(at, outcome.charge) {
      outcome.may_also_cover.has(review.term.id)
    }
  }
}

// ---- The bill still holds ----

// Later terms are named once the bill is made, since they depend on the customer's share. The
// bill's promises add up whole outcomes, so they have to be carried over to the new ones.
pub proof fn bill_still_holds(before: Decision, after: Decision, terms: [Term]) {
  require differ_only_in_later_terms(before.outcomes, after.outcomes), before.bill == after.bill
  require before.bill is some(bill) and is_bill_for(bill, terms, before.outcomes)

  claim after.bill is some(bill) and is_bill_for(bill, terms, after.outcomes)

  prove every count in 0..=after.outcomes.size {
    have_same_sums(before.outcomes[..count], after.outcomes[..count])
  } by {
    sums_are_kept(before.outcomes[..count], after.outcomes[..count])
  }

  sums_are_kept(before.outcomes, after.outcomes)
}

spec fn differ_only_in_later_terms(before: [Outcome], after: [Outcome]) -> Bool {
  before.size == after.size and every at, outcome in after {
    outcome == Outcome { ..before[at], may_also_cover: outcome.may_also_cover }
  }
}

spec fn have_same_sums(a: [Outcome], b: [Outcome]) -> Bool {
  (every name: Text {
    price_under(a, name) == price_under(b, name)
      and paid_under(a, name) == paid_under(b, name)
      and paid_by(a, name) == paid_by(b, name)
  })
    and a.sum(outcome => outcome.amounts?.customer else 0)
      == b.sum(outcome => outcome.amounts?.customer else 0)
    and a.sum(outcome => outcome.amounts?.undecided else 0)
      == b.sum(outcome => outcome.amounts?.undecided else 0)
    and a.sum(outcome => outcome.amounts?.price else 0)
      == b.sum(outcome => outcome.amounts?.price else 0)
}

proof fn sums_are_kept(before: [Outcome], after: [Outcome]) {
  require differ_only_in_later_terms(before, after)
  decreases after.size

  claim have_same_sums(before, after)

  if not after.is_empty() {
    sums_are_kept(before[..after.size - 1], after[..after.size - 1])
  }
}
