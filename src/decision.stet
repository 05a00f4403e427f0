// The answer for a case.
import json { Json }
import ./case { Cents, Charge }
import ./ruling { Record, Ruling }

pub data Decision {
  outcomes: List<Outcome>,        // There's one for each item, in the order that they were claimed.
  missing_records: List<Record>,  // These are all that the outcomes name, once each.
  bill: Bill? = none,             // This is none if the case has no prices.
}

pub data Outcome {
  part: Text,
  charge: Charge,
  verdict: Verdict,
  passed_over: List<Finding>,  // Why each term that was asked before the payer didn't pay.
  amounts: Amounts? = none,    // This is none if the case has no prices.

  // If the item is covered and still costs the customer something, these are the ids of the terms
  // after its payer that cover it or wait for a record on it, in the order that they're asked.
  may_also_cover: List<Text> = [],
}

pub type Verdict =
  | covered(Cover)
  | pending   // A term may cover it, once the missing records are supplied.
  | excluded  // Every term that applies has an exclusion.
  | no_term   // No term applies to the part.

pub data Cover { term: Text, payer: Text }
pub data Finding { term: Text, payer: Text, ruling: Ruling }

// An item's price, and the three shares that it's made of.
pub data Amounts { price: Cents, payer: Cents = 0, customer: Cents = 0, undecided: Cents = 0 }

// Cents that were added up, and so may be more than any one price.
pub type Sum = Int where it >= 0

pub data Bill {
  terms: List<TermBill>,  // Each term that's the payer of an item, in the order that they're asked.
  payers: List<PayerBill>,  // Each of their payers once, in that order.
  customer: Sum,
  undecided: Sum,
  total: Sum,
  provisional: Bool,  // Whether a record is missing, which could change the bill.
}

pub data PayerBill { payer: Text, pays: Sum }

// The price of a term's items, and the four parts that it's made of. The customer pays all but
// `pays`, which includes what was `saved`.
pub data TermBill {
  term: Text,
  payer: Text,
  price: Sum,
  deductible: Cents,  // This is as much as was taken.
  copay: Sum,         // This is what the term's percent leaves, or as much of it as was taken.
  over_cap: Sum,
  saved: Sum? = none,  // This is how much less the customer pays, if the term has a `customer_max`.
  pays: Sum,
  cap_left: Cents?,  // This is what's left after this repair, if the term has a cap.
}

// The part of the customer's total that's for items which are excluded or have no term.
pub fn Bill.not_covered(self) -> Sum { @customer - @terms.sum(line => line.price - line.pays) }

// A term that comes after the payer can't change who pays, so its records aren't asked for.
pub fn Decision.new(take outcomes: List<Outcome>) -> Decision {
  var missing = Set<Record>()
  for outcome in outcomes {
    for finding in outcome.passed_over {
      if finding.ruling is :needs(records) { missing.extend(records) }
    }
  }

  Decision { outcomes, missing_records: missing.keys() }
}

Outcome is Json { omits_defaults = true }
pub Decision is Json
