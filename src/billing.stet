// Splits the price of a repair between the payers and the customer, once the verdicts are known.
import ./case { Cents, Term }
import ./decision { Amounts, Bill, Decision, Outcome, PayerBill, Sum, TermBill }

// Adds the amounts and the bill. There's a price for each outcome, and the terms are in the order
// that they're asked.
pub fn add_bill(edit decision: Decision, prices: [Cents], terms: [Term]) {
  (items, charged) = share_out(decision.outcomes, prices, terms)
  for at, edit outcome in decision.outcomes { outcome.amounts = items[at] }

  lines = terms.filter_map(term => bill_term(term, try charged.get(term.id)))
  decision.bill = Bill {
    terms: lines,
    payers: bill_payers(lines),
    customer: items.sum(item => item.customer),
    undecided: items.sum(item => item.undecided),
    total: items.sum(item => item.price),
    provisional: not decision.missing_records.is_empty(),
  }
}

// Returns each outcome's amounts, and the price of each paying term's items, by the term's id.
fn share_out(
  outcomes: [Outcome],
  prices: [Cents],
  terms: [Term],
) -> (List<Amounts>, Map<Text, Sum>) {
  terms_by_id = Map.of(terms, term => (term.id, term))
  var items = List<Amounts>(), charged = Map<Text, Sum>()
  for at, outcome in outcomes {
    price = prices[at]
    items.push(match outcome.verdict {
      :covered(cover) => {
        term = terms_by_id.get(cover.term) else panic("a payer's term is one of the case's")
        before = charged.get(term.id) else 0
        charged[term.id] = before + price
        share = bill_term(term, before + price).pays - bill_term(term, before).pays
        Amounts { price, payer: share, customer: price - share }
      }
      :pending => Amounts { price, undecided: price }
      :excluded | :no_term => Amounts { price, customer: price }
    })
  }

  (items, charged)
}

// Works out what a term pays of items that cost this much in all.
fn bill_term(term: Term, price: Sum) -> TermBill {
  deductible = min(term.deductible, price)
  due = (price - deductible).mul_div(term.percent, 100, :floor) else never
  available = term.cap.map(cap => cap.total - cap.used)
  pays = min(due, available else due)
  TermBill {
    term: term.id,
    payer: term.payer,
    price,
    deductible,
    copay: price - deductible - due,
    over_cap: due - pays,
    pays,
    cap_left: available.map(cents => cents - pays),
  }
}

fn bill_payers(lines: [TermBill]) -> List<PayerBill> {
  var owed = Map<Text, Sum>()
  for line in lines { owed.get_or_insert(line.payer, 0) += line.pays }
  owed.map((payer, pays) => PayerBill { payer, pays })
}
