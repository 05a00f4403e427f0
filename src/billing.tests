import ./case { Cap, Case, Failure, Prices, Requirement }
import ./coverage { decide }
import ./decision { Cover }
import ./helpers { extra_plan, failure, priced_repair }
import ./limits { Limits }

fn amounts(case: Case) -> List<Amounts> {
  decide(case).outcomes.map(outcome => outcome.amounts else panic("the case has prices"))
}

fn shares(case: Case) -> List<Cents> { amounts(case).map(item => item.payer) }

fn reversed_repair() -> Case {
  var case = priced_repair()
  case.breakdown.failures.reverse()
  case
}

// The plan has paid out this much of its 500,000, and another plan comes after it.
fn with_extra(used: Cents) -> Case {
  var case = priced_repair()
  case.terms[1].cap = Cap { total: 500_000, used }
  case.terms.push(extra_plan())
  case
}

fn small_repair() -> Case {
  var case = priced_repair()
  case.breakdown.failures = [
    Failure { ..failure("pump"), charges: [:labor], prices: Prices { labor: 8000 } },
  ]
  case
}

// The plan requires oil, and none is on record.
fn without_oil() -> Case {
  var case = priced_repair()
  case.terms[1].maintenance = [
    Requirement { task: "oil", part: "engine", interval: Limits { months: 12 } },
  ]
  case
}

const by_plan = Cover { term: "plan", payer: "Shield" }

test "each item's price is split between its payer and the customer" {
  expect amounts(priced_repair()) == [
    Amounts { price: 90_000, payer: 90_000 },
    Amounts { price: 30_000, payer: 16_000, customer: 14_000 },
    Amounts { price: 12_001, payer: 9600, customer: 2401 },
    Amounts { price: 60_000, payer: 48_000, customer: 12_000 },
    Amounts { price: 4000, customer: 4000 },
  ]
}

test "the deductible falls on the items that are claimed first" {
  expect shares(reversed_repair()) == [0, 1600, 48_000, 90_000, 24_000]
}

test "a cap that runs out leaves its items covered, and the rest of them to the customer" {
  expect shares(with_extra(480_000)) == [90_000, 16_000, 4000, 0, 0]
  expect decide(with_extra(480_000)).outcomes[1..4]
    .all(outcome => outcome.verdict == :covered(by_plan))
}

test "an item that costs less than the deductible is covered, for nothing" {
  expect decide(small_repair()).outcomes[0].verdict == :covered(by_plan)
  expect amounts(small_repair()) == [Amounts { price: 8000, customer: 8000 }]
}

test "nobody is billed for a pending item" {
  expect amounts(without_oil())[1..4]
    == [30_000, 12_001, 60_000].map(price => Amounts { price, undecided: price })
}

test "the percent is rounded once for the term, and not for each item" {
  var case = priced_repair()
  case.terms = [Term { ..extra_plan(), percent: 50 }]
  for edit failed in case.breakdown.failures[..2] { failed.prices = Prices { parts: 1, labor: 1 } }
  expect shares(case) == [0, 1, 0, 1, 0]
}

test "a percent of millions of the highest prices is exact" {
  line = bill_term(Term { ..extra_plan(), percent: 99 }, 9_000_000_000_000_000_001)
  expect (line.pays, line.copay) == (8_910_000_000_000_000_000, 90_000_000_000_000_001)
}
