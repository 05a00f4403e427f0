// Splits the price of a repair between the payers and the customer, once the verdicts are known.
import ./case { Cents, Term }
import ./decision { Amounts, Outcome, Sum, TermBill }

// Gives each outcome its amounts. There's a price for each, in the same order.
pub fn share_out(edit outcomes: List<Outcome>, prices: [Cents], terms: [Term]) {
  terms_by_id = Map.of(terms, term => (term.id, term))
  var charged = Map<Text, Sum>()  // This has the price of each term's items so far.
  for at, edit outcome in outcomes {
    price = prices[at]
    outcome.amounts = match outcome.verdict {
      :covered(cover) => {
        term = terms_by_id.get(cover.term) else panic("a payer's term is one of the case's")
        before = charged.get(term.id) else 0
        charged[term.id] = before + price
        share = bill_term(term, before + price).pays - bill_term(term, before).pays
        Amounts { price, payer: share, customer: price - share }
      }
      :pending => Amounts { price, undecided: price }
      :excluded | :no_term => Amounts { price, customer: price }
    }
  }
}

// Works out what a term pays of items that cost this much in all.
fn bill_term(term: Term, price: Sum) -> TermBill {
  deductible = min(term.deductible, price)
  due = (price - deductible).mul_div(term.percent, 100, :floor) else never
  available = term.cap.map(cap => cap.total - cap.used)
  pays = min(due, available else due)
  TermBill {
    term: term.id,
    payer: term.payer,
    price,
    deductible,
    copay: price - deductible - due,
    over_cap: due - pays,
    pays,
    cap_left: available.map(cents => cents - pays),
  }
}
