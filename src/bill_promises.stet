// The terms that the claims about money are stated in. They read only the case as it was given and
// the decision, and share no code with the billing.
import ./case { Cents, Failure, Term }
import ./decision { Bill, Outcome, TermBill }

// The price that the case gives for each claimed item, if it gives one.
pub spec fn given_prices(failures: [Failure]) -> [Cents?] {
  failures.flat_map(failure => failure.charges.map(charge => if charge == :parts {
    failure.prices?.parts
  } else {
    failure.prices?.labor
  }))
}

pub spec fn prices_of(outcomes: [Outcome]) -> [Cents?] {
  outcomes.map(outcome => outcome.amounts?.price)
}

// The price is exactly its three shares. Only a covered item has a payer's share, and a pending one
// is billed to nobody.
pub spec fn is_split(outcome: Outcome) -> Bool {
  amounts = outcome.amounts else return false
  amounts.price == amounts.payer + amounts.customer + amounts.undecided
    and (outcome.verdict is :covered(_) or amounts.payer == 0)
    and amounts.undecided == if outcome.verdict is :pending { amounts.price } else { 0 }
}

pub spec fn is_under(outcome: Outcome, id: Text) -> Bool {
  outcome.verdict is :covered(cover) and cover.term == id
}

pub spec fn price_under(outcomes: [Outcome], id: Text) -> Int {
  outcomes.sum(outcome => if is_under(outcome, id) { outcome.amounts?.price else 0 } else { 0 })
}

pub spec fn paid_under(outcomes: [Outcome], id: Text) -> Int {
  outcomes.sum(outcome => if is_under(outcome, id) { outcome.amounts?.payer else 0 } else { 0 })
}

pub spec fn paid_by(outcomes: [Outcome], payer: Text) -> Int {
  outcomes.sum(outcome => {
    is_theirs = outcome.verdict is :covered(cover) and cover.payer == payer
    if is_theirs { outcome.amounts?.payer else 0 } else { 0 }
  })
}

// What the term would pay of items that cost this much, if it had no cap. That's its percent, or
// all but the `customer_max` if that's more.
pub spec fn due(term: Term, price: Int) -> Int {
  by_percent = max(price - term.deductible, 0) * term.percent / 100
  if term.customer_max is some(most) { max(by_percent, price - most) } else { by_percent }
}

pub spec fn owed(term: Term, price: Int) -> Int {
  if term.cap is some(cap) {
    min(due(term, price), max(cap.total - cap.used, 0))
  } else {
    due(term, price)
  }
}

pub spec fn without_max(term: Term) -> Term { Term { ..term, customer_max: none } }

// However many of the items are counted, the term's shares add up to what it owes for them. So each
// share is what its item adds to that figure.
pub spec fn pays_what_it_owes(term: Term, outcomes: [Outcome]) -> Bool {
  every count in 0..=outcomes.size {
    paid_under(outcomes[..count], term.id) == owed(term, price_under(outcomes[..count], term.id))
  }
}

pub spec fn is_line_for(line: TermBill, term: Term, price: Int) -> Bool {
  line.term == term.id
    and line.payer == term.payer
    and line.price == price
    and line.deductible == min(min(term.deductible, price), term.customer_max else price)
    and line.over_cap == due(term, price) - line.pays
    and line.pays == owed(term, price)
    and (line.saved is none) == (term.customer_max is none)
    and (line.saved else 0) == line.pays - owed(without_max(term), price)
    and line.price == line.deductible + line.copay + line.over_cap + line.pays
    and match term.cap {
      some(cap) => line.cap_left is some(left) and left == cap.total - cap.used - line.pays
      none => line.cap_left is none
    }
}

// Each term that's the payer of an item has one line, which adds up its items. No other has any.
pub spec fn are_lines_for(lines: [TermBill], terms: [Term], outcomes: [Outcome]) -> Bool {
  lines.all_distinct(line => line.term)
    and (every line in lines {
      line.pays == paid_under(outcomes, line.term)
        and (any outcome in outcomes { is_under(outcome, line.term) })
        and any term in terms { is_line_for(line, term, price_under(outcomes, term.id)) }
    })
    and every outcome in outcomes {
      if outcome.verdict is :covered(cover) {
        any line in lines { line.term == cover.term and line.payer == cover.payer }
      }
    }
}

// Each line's payer is listed once, with its shares of all the items, and nobody else is.
pub spec fn lists_payers(bill: Bill, outcomes: [Outcome]) -> Bool {
  bill.payers.all_distinct(invoice => invoice.payer)
    and (every line in bill.terms {
      any invoice in bill.payers { invoice.payer == line.payer }
    })
    and every invoice in bill.payers {
      invoice.pays == paid_by(outcomes, invoice.payer)
        and any line in bill.terms { line.payer == invoice.payer }
    }
}

pub spec fn has_totals(bill: Bill, outcomes: [Outcome]) -> Bool {
  bill.customer == outcomes.sum(outcome => outcome.amounts?.customer else 0)
    and bill.undecided == outcomes.sum(outcome => outcome.amounts?.undecided else 0)
    and bill.total == outcomes.sum(outcome => outcome.amounts?.price else 0)
}

pub spec fn is_bill_for(bill: Bill, terms: [Term], outcomes: [Outcome]) -> Bool {
  (every outcome in outcomes { is_split(outcome) })
    and (every term in terms { pays_what_it_owes(term, outcomes) })
    and are_lines_for(bill.terms, terms, outcomes)
    and lists_payers(bill, outcomes)
    and has_totals(bill, outcomes)
}

pub spec fn stay_within_caps(outcomes: [Outcome], terms: [Term]) -> Bool {
  every term in terms {
    if term.cap is some(cap) {
      paid_under(outcomes, term.id) <= max(cap.total - cap.used, 0)
    }
  }
}

pub spec fn stay_within_customer_max(lines: [TermBill], terms: [Term]) -> Bool {
  every line in lines {
    every term in terms {
      if term.id == line.term and term.customer_max is some(most) {
        line.deductible + line.copay <= most
      }
    }
  }
}

// A term's items cost the customer no more than its `customer_max`, unless they use up its cap.
pub spec fn cost_no_more_than_promised(outcomes: [Outcome], terms: [Term]) -> Bool {
  every term in terms {
    paid = paid_under(outcomes, term.id)
    if term.customer_max is some(most) and price_under(outcomes, term.id) - paid > most {
      term.cap is some(cap) and cap.used + paid >= cap.total
    }
  }
}

// Each term pays at least what it would owe for the same items if it had no `customer_max`.
pub spec fn pay_no_less_than_usual(outcomes: [Outcome], terms: [Term]) -> Bool {
  every term in terms {
    paid_under(outcomes, term.id) >= owed(without_max(term), price_under(outcomes, term.id))
  }
}
