import json
import ./case { Cap, Case, Failure, Prices, Requirement }
import ./coverage { decide }
import ./decision { Cover }
import ./helpers { extra_plan, failure, priced_repair }
import ./limits { Limits }

fn amounts(case: Case) -> List<Amounts> {
  decide(case).outcomes.map(outcome => outcome.amounts else panic("the case has prices"))
}

fn shares(case: Case) -> List<Cents> { amounts(case).map(item => item.payer) }

fn reversed_repair() -> Case {
  var case = priced_repair()
  case.breakdown.failures.reverse()
  case
}

// The plan has paid out this much of its 500,000, and another plan comes after it.
fn with_extra(used: Cents) -> Case {
  var case = priced_repair()
  case.terms[1].cap = Cap { total: 500_000, used }
  case.terms.push(extra_plan())
  case
}

fn small_repair() -> Case {
  var case = priced_repair()
  case.breakdown.failures = [
    Failure { ..failure("pump"), charges: [:labor], prices: Prices { labor: 8000 } },
  ]
  case
}

// The plan requires oil, and none is on record.
fn without_oil() -> Case {
  var case = priced_repair()
  case.terms[1].maintenance = [
    Requirement { task: "oil", part: "engine", interval: Limits { months: 12 } },
  ]
  case
}

const by_plan = Cover { term: "plan", payer: "Shield" }

test "each item's price is split between its payer and the customer" {
  expect amounts(priced_repair()) == [
    Amounts { price: 90_000, payer: 90_000 },
    Amounts { price: 30_000, payer: 16_000, customer: 14_000 },
    Amounts { price: 12_001, payer: 9600, customer: 2401 },
    Amounts { price: 60_000, payer: 48_000, customer: 12_000 },
    Amounts { price: 4000, customer: 4000 },
  ]
}

test "the deductible falls on the items that are claimed first" {
  expect shares(reversed_repair()) == [0, 1600, 48_000, 90_000, 24_000]
}

test "a cap that runs out leaves its items covered, and the rest of them to the customer" {
  expect shares(with_extra(480_000)) == [90_000, 16_000, 4000, 0, 0]
  expect decide(with_extra(480_000)).outcomes[1..4]
    .all(outcome => outcome.verdict == :covered(by_plan))
}

test "an item that costs less than the deductible is covered, for nothing" {
  expect decide(small_repair()).outcomes[0].verdict == :covered(by_plan)
  expect amounts(small_repair()) == [Amounts { price: 8000, customer: 8000 }]
}

test "nobody is billed for a pending item" {
  expect amounts(without_oil())[1..4]
    == [30_000, 12_001, 60_000].map(price => Amounts { price, undecided: price })
}

test "the percent is rounded once for the term, and not for each item" {
  var case = priced_repair()
  case.terms = [Term { ..extra_plan(), percent: 50 }]
  for edit failed in case.breakdown.failures[..2] { failed.prices = Prices { parts: 1, labor: 1 } }
  expect shares(case) == [0, 1, 0, 1, 0]
}

test "a percent of millions of the highest prices is exact" {
  line = bill_term(Term { ..extra_plan(), percent: 99 }, 9_000_000_000_000_000_001)
  expect (line.pays, line.copay) == (8_910_000_000_000_000_000, 90_000_000_000_000_001)
}

fn bill(case: Case) -> Bill { decide(case).bill else panic("the case has prices") }

fn invoices(case: Case) -> List<(Text, Sum)> {
  bill(case).payers.map(owed => (owed.payer, owed.pays))
}

test "the bill has each term's line, each payer's total and the customer's" {
  expected = [
    `{"terms":[{"term":"factory","payer":"Acme","price":90000,"deductible":0,"copay":0,`,
    `"over_cap":0,"pays":90000},{"term":"plan","payer":"Shield","price":102001,"deductible":10000,`,
    `"copay":18401,"over_cap":0,"pays":73600,"cap_left":426400}],`,
    `"payers":[{"payer":"Acme","pays":90000},{"payer":"Shield","pays":73600}],`,
    `"customer":32401,"undecided":0,"total":196001,"provisional":false}`,
  ].join("")

  output = json.encode(decide(priced_repair()))
  expect output.ends_with(`"missing_records":[],"bill":` + expected + "}")
  expect output.contains(`"amounts":{"price":4000,"payer":0,"customer":4000,"undecided":0}`)
  expect bill(priced_repair()).not_covered() == 4000
}

test "the bill is the same however the failures, or terms of different kinds, are listed" {
  var case = reversed_repair()
  expect bill(case) == bill(priced_repair())

  case.terms.reverse()
  expect bill(case) == bill(priced_repair())
}

test "a payer with two terms has two lines, and one total" {
  var case = reversed_repair()
  case.terms[1].payer = "Acme"
  expect bill(case).terms.map(line => line.term) == ["factory", "plan"]
  expect invoices(case) == [("Acme", 163_600)]
}

test "what's over a cap never passes to a later term" {
  case = with_extra(480_000)
  expect bill(case).terms[1].over_cap == 53_600 and bill(case).terms[1].cap_left == 0
  expect invoices(case) == [("Acme", 90_000), ("Shield", 20_000)]
  expect bill(case).customer == 86_001
}

test "a term whose cap was already used up isn't billed, and a later one is" {
  expect invoices(with_extra(500_000)) == [("Acme", 90_000), ("Zenith", 102_001)]
  expect bill(with_extra(500_000)).customer == 4000
}

test "a term that's the payer of an item is in the bill, even if it pays nothing" {
  expect invoices(small_repair()) == [("Shield", 0)]
  expect bill(small_repair()).terms.map(line => line.deductible) == [8000]
  expect bill(small_repair()).customer == 8000
}

test "a price of 0 is billed like any other" {
  var case = small_repair()
  case.breakdown.failures[0].prices = Prices { labor: 0 }
  expect invoices(case) == [("Shield", 0)]
  expect bill(case).total == 0 and bill(case).terms[0].cap_left == 500_000
}

// The customer's total, what's undecided, and whether the bill is provisional.
fn standing(case: Case) -> (Sum, Sum, Bool) {
  (bill(case).customer, bill(case).undecided, bill(case).provisional)
}

test "the bill is provisional while a record is missing, even if nothing is undecided" {
  var case = without_oil()
  expect bill(case).terms.map(line => line.term) == ["factory"]
  expect invoices(case) == [("Acme", 90_000)]
  expect standing(case) == (4000, 102_001, true)

  case.terms.push(extra_plan())
  expect invoices(case) == [("Acme", 90_000), ("Zenith", 102_001)]
  expect standing(case) == (4000, 0, true)
}

test "once the history is complete, the customer pays for what lapsed" {
  var case = without_oil()
  case.machine.services_complete = true
  expect standing(case) == (106_001, 0, false)
}
