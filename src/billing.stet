// Splits the price of a repair between the payers and the customer, once the verdicts are known.
part billing_proof

import ./bill_promises {
  are_lines_for, has_totals, is_bill_for, is_line_for, is_split, is_under, lists_payers, owed,
  paid_by, paid_under, pays_what_it_owes, price_under,
}
import ./case { Cents, Term }
import ./decision { Amounts, Bill, Decision, Outcome, PayerBill, Sum, TermBill }

// Adds the amounts and the bill. There's a price for each outcome, and the terms are in the order
// that they're asked.
pub fn add_bill(edit decision: Decision, prices: [Cents], terms: [Term]) {
  proved require prices.size == decision.outcomes.size, are_paid_from(decision.outcomes, terms)
  claim decision.missing_records == (old decision).missing_records
  claim are_priced(decision.outcomes, (old decision).outcomes, prices)
  claim decision.bill is some(bill)
    and is_bill_for(bill, terms, decision.outcomes)
    and bill.provisional == not decision.missing_records.is_empty()

  (items, charged) = share_out(decision.outcomes, prices, terms)
  spec priced = with_amounts(decision.outcomes, items)
  for at, edit outcome in decision.outcomes { outcome.amounts = items[at] }
  prove decision.outcomes == priced

  lines = bill_terms(terms, charged)
  proof lines_are_true(lines, terms, priced, charged)
  payers = bill_payers(lines)
  prove every invoice in payers { invoice.pays == paid_by(priced, invoice.payer) } by {
    lines_add_up(lines, priced, invoice.payer)
  }

  proof sums_carry_over(priced, items)
  decision.bill = Bill {
    terms: lines,
    payers,
    customer: items.sum(item => item.customer),
    undecided: items.sum(item => item.undecided),
    total: items.sum(item => item.price),
    provisional: not decision.missing_records.is_empty(),
  }
}

// Returns each outcome's amounts, and the price of each paying term's items, by the term's id.
fn share_out(
  outcomes: [Outcome],
  prices: [Cents],
  terms: [Term],
) -> (List<Amounts>, Map<Text, Sum>) {
  proved require prices.size == outcomes.size, are_paid_from(outcomes, terms)
  claim result.0.size == prices.size and every at, item in result.0 { item.price == prices[at] }
  claim is_shared_out(with_amounts(outcomes, result.0), terms, result.1)

  terms_by_id = Map.of(terms, term => (term.id, term))
  var items = List<Amounts>(), charged = Map<Text, Sum>()
  for at, outcome in outcomes {
    invariant items.size == at and every i, item in items { item.price == prices[i] }
    invariant is_shared_out(with_amounts(outcomes, items), terms, charged)

    spec done = with_amounts(outcomes, items)
    spec was_charged = charged
    price = prices[at]
    items.push(match outcome.verdict {
      :covered(cover) => {
        term = terms_by_id.get(cover.term) else panic("a payer's term is one of the case's")
        before = charged.get(term.id) else 0
        charged[term.id] = before + price
        share = bill_term(term, before + price).pays - bill_term(term, before).pays
        Amounts { price, payer: share, customer: price - share }
      }
      :pending => Amounts { price, undecided: price }
      :excluded | :no_term => Amounts { price, customer: price }
    })

    spec next = Outcome { ..outcome, amounts: items[at] }
    prove with_amounts(outcomes, items) == done + [next]
    proof one_more_item(done, next, terms, was_charged, charged)
  }

  (items, charged)
}

fn bill_terms(terms: [Term], charged: Map<Text, Sum>) -> List<TermBill> {
  proved require terms.all_distinct(term => term.id)
  claim are_lines_of(result, terms, charged)

  terms.filter_map(term => bill_term(term, try charged.get(term.id)))
}

// Works out what a term pays of items that cost this much in all.
fn bill_term(term: Term, price: Sum) -> TermBill {
  require if term.cap is some(cap) { cap.used < cap.total }
  claim is_line_for(result, term, price)

  usual_due = max(price - term.deductible, 0).mul_div(term.percent, 100, :floor) else never

  // The customer's part is the deductible and the copay. If it's cut, the copay goes first.
  customer_part = min(price - usual_due, term.customer_max else price)
  deductible = min(term.deductible, customer_part)
  due = price - customer_part
  available = term.cap.map(cap => cap.total - cap.used)
  pays = min(due, available else due)
  TermBill {
    term: term.id,
    payer: term.payer,
    price,
    deductible,
    copay: customer_part - deductible,
    over_cap: due - pays,
    saved: term.customer_max.map(_ => pays - min(usual_due, available else usual_due)),
    pays,
    cap_left: available.map(cents => cents - pays),
  }
}

fn bill_payers(lines: [TermBill]) -> List<PayerBill> {
  claim result.all_distinct(invoice => invoice.payer)
  claim every line in lines {
    any invoice in result { invoice.payer == line.payer }
  }

  claim every invoice in result {
    invoice.pays == billed_to(lines, invoice.payer)
      and any line in lines { line.payer == invoice.payer }
  }

  var totals = Map<Text, Sum>()
  for at, line in lines {
    invariant every payer: Text {
      (totals.get(payer) else 0) == billed_to(lines[..at], payer)
        and totals.has(payer) == any earlier in lines[..at] { earlier.payer == payer }
    }

    totals.get_or_insert(line.payer, 0) += line.pays
  }

  totals.map((payer, pays) => PayerBill { payer, pays })
}
