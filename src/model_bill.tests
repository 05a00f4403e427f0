// Checks the money on small random cases, against a slow model. The verdicts are checked in
// model.tests.
import random
import ./case { Case, Term }
import ./coverage { decide }
import ./decision { Amounts, Bill, Decision, Outcome, PayerBill, TermBill }
import ./helpers { failure_for }
import ./model { in_paying_order, open_after }
import ./random_cases { case_with_money }

fn price_of(case: Case, outcome: Outcome) -> Int {
  prices = failure_for(outcome, case).prices
  (if outcome.charge == :parts { prices?.parts } else { prices?.labor }) else panic("it was priced")
}

fn items_under(term: Term, outcomes: [Outcome]) -> List<Outcome> {
  outcomes.filter(outcome => outcome.verdict is :covered(cover) and cover.term == term.id)
}

// The term's line, if these were all the items.
fn model_line(case: Case, term: Term, outcomes: [Outcome]) -> TermBill {
  price = items_under(term, outcomes).sum(outcome => price_of(case, outcome))
  rest = max(price - term.deductible, 0)
  var deductible = price - rest, copay = rest - rest * term.percent / 100
  if term.customer_max is some(most) and deductible + copay > most {
    excess = deductible + copay - most
    off_copay = min(excess, copay)
    copay -= off_copay
    deductible -= excess - off_copay
  }

  due = price - deductible - copay
  over_cap = if term.cap is some(cap) { max(cap.used + due - cap.total, 0) } else { 0 }
  TermBill {
    term: term.id,
    payer: term.payer,
    price,
    deductible,
    copay,
    over_cap,
    saved: term.customer_max.map(_ => {
      without = model_line(case, Term { ..term, customer_max: none }, outcomes)
      without.deductible + without.copay + without.over_cap - (deductible + copay + over_cap)
    }),
    pays: due - over_cap,
    cap_left: term.cap.map(cap => max(cap.total - cap.used - due, 0)),
  }
}

fn model_amounts(case: Case, outcomes: [Outcome], at: Int) -> Amounts {
  price = price_of(case, outcomes[at])
  if outcomes[at].verdict == :pending { return Amounts { price, undecided: price } }

  payer = case.terms
    .filter(term => not items_under(term, [outcomes[at]]).is_empty())
    .sum(
      term => model_line(case, term, outcomes[..at + 1]).pays
        - model_line(case, term, outcomes[..at]).pays
    )
  Amounts { price, payer, customer: price - payer }
}

fn model_bill(case: Case, decision: Decision) -> Bill {
  outcomes = decision.outcomes
  lines = in_paying_order(case)
    .filter(term => not items_under(term, outcomes).is_empty())
    .map(term => model_line(case, term, outcomes))

  var payers = List<PayerBill>()
  for line in lines {
    pays = lines.filter(other => other.payer == line.payer).sum(other => other.pays)
    payers.push_unique(PayerBill { payer: line.payer, pays })
  }

  total = outcomes.sum(outcome => price_of(case, outcome))
  undecided =
    outcomes.filter(outcome => outcome.verdict == :pending).sum(outcome => price_of(case, outcome))
  customer = total - undecided - lines.sum(line => line.pays)
  provisional =
    outcomes.any(outcome => outcome.passed_over.any(finding => finding.ruling is :needs(_)))
  Bill { terms: lines, payers, customer, undecided, total, provisional }
}

test "every item gets the model's amounts, and every case its bill" {
  var over_cap = 0, shared_payer = 0, all_decided_for_now = 0
  for seed in 0..20_000 {
    case = case_with_money(seed)
    decision = decide(case)
    outcomes = decision.outcomes
    if outcomes.is_empty() {
      expect decision.bill is none
      continue
    }

    for at, outcome in outcomes {
      expect (seed, outcome.amounts) == (seed, some(model_amounts(case, outcomes, at)))
    }

    bill = model_bill(case, decision)
    expect (seed, decision.bill) == (seed, some(bill))
    expect bill.not_covered()
      == outcomes
        .filter(outcome => outcome.verdict is :excluded | :no_term)
        .sum(outcome => price_of(case, outcome))

    over_cap += bill.terms.count(line => line.over_cap > 0)
    shared_payer += bill.terms.size - bill.payers.size
    if bill.provisional and bill.undecided == 0 { all_decided_for_now += 1 }
  }

  // The comparison would show little if these never came up.
  expect over_cap > 100 and shared_payer > 100 and all_decided_for_now > 100
}

test "a covered item that costs the customer anything names just the later terms that are open" {
  var of_one = 0, of_several = 0, paid_in_full = 0
  for seed in 0..30_000 {
    case = case_with_money(seed)
    for outcome in decide(case).outcomes {
      :covered(cover) = outcome.verdict else {
        expect (seed, outcome.may_also_cover) == (seed, [])
        continue
      }

      failure = failure_for(outcome, case)
      open = open_after(cover.term, case, failure, outcome.charge)
      is_paid_in_full = outcome.amounts?.customer == 0
      expect (seed, outcome.may_also_cover) == (seed, if is_paid_in_full { [] } else { open })

      if open.is_empty() { continue }
      if is_paid_in_full {
        paid_in_full += 1
      } else if open.size == 1 {
        of_one += 1
      } else {
        of_several += 1
      }
    }
  }

  // The comparison would show little if these never came up.
  expect of_one > 100 and of_several > 20 and paid_in_full > 100
}

fn without_money(take decision: Decision) -> Decision {
  decision.bill = none
  for edit outcome in decision.outcomes {
    outcome.amounts = none
    outcome.may_also_cover = []
  }

  decision
}

test "prices change no verdict, reason or missing record" {
  for seed in 0..20_000 {
    var case = case_with_money(seed)
    decision = without_money(decide(case))
    for edit failure in case.breakdown.failures { failure.prices = none }
    expect (seed, decide(case)) == (seed, decision)
  }
}

test "a customer_max is kept to, changes no verdict, and saves the customer what its line says" {
  var deductible_cut = 0, only_copay_cut = 0, cut_but_capped = 0
  for seed in 0..20_000 {
    case = case_with_money(seed)
    limited = decide(case)
    for at, term in case.terms {
      most = term.customer_max else continue
      var other_case = copy case
      other_case.terms[at].customer_max = none
      usual = decide(other_case)
      expect (seed, without_money(limited)) == (seed, without_money(usual))

      bill = limited.bill else continue
      usual_bill = usual.bill else panic("it has the same prices")
      position = bill.terms.find_where(line => line.term == term.id) else {
        expect (seed, limited) == (seed, usual)
        continue
      }

      (line, usual_line) = (bill.terms[position], usual_bill.terms[position])
      expect line.deductible + line.copay <= most and bill.customer <= usual_bill.customer
      expect (seed, line.saved) == (seed, some(usual_bill.customer - bill.customer))

      if line.deductible < usual_line.deductible {
        deductible_cut += 1
      } else if line.copay < usual_line.copay {
        only_copay_cut += 1
      }

      if line.over_cap > usual_line.over_cap { cut_but_capped += 1 }
    }
  }

  // The comparison would show little if these never came up.
  expect deductible_cut > 100 and only_copay_cut > 100 and cut_but_capped > 100
}

test "the order of the failures, and of their charges, never changes the bill" {
  for seed in 0..20_000 {
    var case = case_with_money(seed), rng = random.new(seed)
    bill = decide(case).bill
    rng.shuffle(edit case.breakdown.failures)
    for edit failure in case.breakdown.failures { rng.shuffle(edit failure.charges) }
    expect (seed, decide(case).bill) == (seed, bill)
  }
}
