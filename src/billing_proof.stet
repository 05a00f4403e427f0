// Connects the billing's running totals to the promises, which add up the items.
part of billing

// Whether each payer is named under one of these terms, and an id says which.
spec fn are_paid_from(outcomes: [Outcome], terms: [Term]) -> Bool {
  terms.all_distinct(term => term.id) and every outcome in outcomes {
    if outcome.verdict is :covered(cover) {
      any term in terms { term.id == cover.term and term.payer == cover.payer }
    }
  }
}

// Whether the outcomes have gained these prices, and are otherwise as they were.
spec fn are_priced(outcomes: [Outcome], unpriced: [Outcome], prices: [Cents]) -> Bool {
  outcomes.size == unpriced.size
    and outcomes.size == prices.size
    and every at, outcome in outcomes {
      outcome == Outcome { ..unpriced[at], amounts: outcome.amounts }
        and outcome.amounts?.price == prices[at]
    }
}

// The outcomes that have amounts so far, with them.
spec fn with_amounts(outcomes: [Outcome], items: [Amounts]) -> [Outcome] {
  range_list(0, min(outcomes.size, items.size))
    .map(at => Outcome { ..outcomes[at], amounts: items[at] })
}

spec fn is_shared_out(outcomes: [Outcome], terms: [Term], charged: Map<Text, Sum>) -> Bool {
  (every outcome in outcomes { is_split(outcome) }) and every term in terms {
    pays_what_it_owes(term, outcomes)
      and (charged.get(term.id) else 0) == price_under(outcomes, term.id)
      and charged.has(term.id) == any outcome in outcomes { is_under(outcome, term.id) }
  }
}

proof fn one_more_item(
  done: [Outcome],
  next: Outcome,
  terms: [Term],
  before: Map<Text, Sum>,
  after: Map<Text, Sum>,
) {
  require is_shared_out(done, terms, before), is_split(next)
  require every term in terms {
    if is_under(next, term.id) {
      next.amounts is some(amounts)
        and after.get(term.id) is some(total)
        and total == (before.get(term.id) else 0) + amounts.price
        and amounts.payer == owed(term, total) - owed(term, before.get(term.id) else 0)
    } else {
      after.get(term.id) == before.get(term.id)
    }
  }

  claim is_shared_out(done + [next], terms, after)

  prove every term in terms { pays_what_it_owes(term, done + [next]) } by {
    still_pays(term, done, next)
  }
}

proof fn still_pays(term: Term, done: [Outcome], next: Outcome) {
  require pays_what_it_owes(term, done)
  require if is_under(next, term.id) {
    next.amounts is some(amounts)
      and amounts.payer
        == owed(term, price_under(done, term.id) + amounts.price)
          - owed(term, price_under(done, term.id))
  }

  claim pays_what_it_owes(term, done + [next])
}

spec fn are_lines_of(lines: [TermBill], terms: [Term], charged: Map<Text, Sum>) -> Bool {
  lines.all_distinct(line => line.term)
    and (every line in lines {
      any term in terms {
        charged.get(term.id) is some(price) and is_line_for(line, term, price)
      }
    })
    and every term in terms {
      if charged.has(term.id) {
        any line in lines { line.term == term.id and line.payer == term.payer }
      }
    }
}

proof fn lines_are_true(
  lines: [TermBill],
  terms: [Term],
  outcomes: [Outcome],
  charged: Map<Text, Sum>,
) {
  require are_lines_of(lines, terms, charged),
    is_shared_out(outcomes, terms, charged),
    are_paid_from(outcomes, terms)

  claim are_lines_for(lines, terms, outcomes)

  // The whole list is one of the counts that a term pays what it owes for.
  prove every term in terms {
    paid_under(outcomes, term.id) == owed(term, price_under(outcomes, term.id))
  }
}

spec fn billed_to(lines: [TermBill], payer: Text) -> Int {
  lines.sum(line => if line.payer == payer { line.pays } else { 0 })
}

// Adding up a payer's shares term by term misses none, and counts none twice.
proof fn lines_add_up(lines: [TermBill], outcomes: [Outcome], payer: Text) {
  require lines.all_distinct(line => line.term)
  require every line in lines { line.pays == paid_under(outcomes, line.term) }
  require every outcome in outcomes {
    if outcome.verdict is :covered(cover) {
      any line in lines { line.term == cover.term and line.payer == cover.payer }
    }
  }

  claim billed_to(lines, payer) == paid_by(outcomes, payer)

  grouped(lines, outcomes, payer)
}

spec fn is_billed_to(outcome: Outcome, lines: [TermBill], payer: Text) -> Bool {
  any line in lines { line.payer == payer and is_under(outcome, line.term) }
}

spec fn paid_through(outcomes: [Outcome], lines: [TermBill], payer: Text) -> Int {
  outcomes.sum(outcome => if is_billed_to(outcome, lines, payer) {
    outcome.amounts?.payer else 0
  } else {
    0
  })
}

proof fn grouped(lines: [TermBill], outcomes: [Outcome], payer: Text) {
  require lines.all_distinct(line => line.term)
  require every line in lines { line.pays == paid_under(outcomes, line.term) }
  decreases lines.size

  claim billed_to(lines, payer) == paid_through(outcomes, lines, payer)

  if lines.last() is some(last) {
    earlier = lines[..lines.size - 1]
    grouped(earlier, outcomes, payer)
  }
}

proof fn sums_carry_over(outcomes: [Outcome], items: [Amounts]) {
  require outcomes.size == items.size, every at, item in items { outcomes[at].amounts == item }
  decreases items.size

  claim items.sum(item => item.customer)
    == outcomes.sum(outcome => outcome.amounts?.customer else 0)
  claim items.sum(item => item.undecided)
    == outcomes.sum(outcome => outcome.amounts?.undecided else 0)
  claim items.sum(item => item.price) == outcomes.sum(outcome => outcome.amounts?.price else 0)

  if not items.is_empty() {
    sums_carry_over(outcomes[..items.size - 1], items[..items.size - 1])
  }
}

// However the percent rounds, an item's share is never negative, and never more than its price.
// No proof calls this, since `Amounts` refuses such a share with a panic, and the other claims are
// only about calls that return. This is what shows that a share never causes that panic.
pub proof fn share_is_within_price(term: Term, before: Sum, price: Cents) {
  claim 0 <= owed(term, before + price) - owed(term, before) <= price
}
