// Connects the bill, which is made from lists of prices and terms, to the case that they came from.
part of coverage

proof fn a_price_for_each_item(failures: [Failure]) {
  decreases failures.size

  claim given_prices(failures).size == claimed_items(failures).size

  if not failures.is_empty() { a_price_for_each_item(failures[..failures.size - 1]) }
}

proof fn bill_is_for_the_case(case: Case, decision: Decision, terms: [Term]) {
  require is_permutation(terms, case.terms), case.terms.all_distinct(term => term.id)
  require decision.bill is some(bill) and is_bill_for(bill, terms, decision.outcomes)

  claim decision.bill is some(bill) and is_bill_for(bill, case.terms, decision.outcomes)
  claim stay_within_caps(decision.outcomes, case.terms)
  claim decision.bill is some(bill) and stay_within_customer_max(bill.terms, case.terms)
  claim cost_no_more_than_promised(decision.outcomes, case.terms)
  claim pay_no_less_than_usual(decision.outcomes, case.terms)

  prove decision.outcomes[..decision.outcomes.size] == decision.outcomes
}
