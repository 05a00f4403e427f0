import json
import ./case { Cap, Case, Failure, Prices }
import ./coverage { decide }
import ./decision { Cover }
import ./helpers { extra_plan, failure, limited_repair, priced_repair, yearly_oil }

fn amounts(case: Case) -> List<Amounts> {
  decide(case).outcomes.map(outcome => outcome.amounts else panic("the case has prices"))
}

fn shares(case: Case) -> List<Cents> { amounts(case).map(item => item.payer) }

fn reversed_repair() -> Case {
  var case = priced_repair()
  case.breakdown.failures.reverse()
  case
}

// The plan has paid out this much of its 500,000, and another plan comes after it.
fn with_extra(used: Cents) -> Case {
  var case = priced_repair()
  case.terms[1].cap = Cap { total: 500_000, used }
  case.terms.push(extra_plan())
  case
}

fn small_repair() -> Case {
  var case = priced_repair()
  case.breakdown.failures = [
    Failure { ..failure("pump"), charges: [:labor], prices: Prices { labor: 8000 } },
  ]
  case
}

// The plan requires oil, and none is on record.
fn without_oil() -> Case {
  var case = priced_repair()
  case.terms[1].maintenance = [yearly_oil]
  case
}

const by_plan = Cover { term: "plan", payer: "Shield" }

test "each item's price is split between its payer and the customer" {
  expect amounts(priced_repair()) == [
    Amounts { price: 90_000, payer: 90_000 },
    Amounts { price: 30_000, payer: 16_000, customer: 14_000 },
    Amounts { price: 12_001, payer: 9600, customer: 2401 },
    Amounts { price: 60_000, payer: 48_000, customer: 12_000 },
    Amounts { price: 4000, customer: 4000 },
  ]
}

test "the deductible falls on the items that are claimed first" {
  expect shares(reversed_repair()) == [0, 1600, 48_000, 90_000, 24_000]
}

test "a cap that runs out leaves its items covered, and the rest of them to the customer" {
  expect shares(with_extra(480_000)) == [90_000, 16_000, 4000, 0, 0]
  expect decide(with_extra(480_000)).outcomes[1..4]
    .all(outcome => outcome.verdict == :covered(by_plan))
}

test "an item that costs less than the deductible is covered, for nothing" {
  expect decide(small_repair()).outcomes[0].verdict == :covered(by_plan)
  expect amounts(small_repair()) == [Amounts { price: 8000, customer: 8000 }]
}

test "nobody is billed for a pending item" {
  expect amounts(without_oil())[1..4]
    == [30_000, 12_001, 60_000].map(price => Amounts { price, undecided: price })
}

test "the percent is rounded once for the term, and not for each item" {
  var case = priced_repair()
  case.terms = [Term { ..extra_plan(), percent: 50 }]
  for edit failed in case.breakdown.failures[..2] { failed.prices = Prices { parts: 1, labor: 1 } }
  expect shares(case) == [0, 1, 0, 1, 0]
}

test "a percent of millions of the highest prices is exact" {
  line = bill_term(Term { ..extra_plan(), percent: 99 }, 9_000_000_000_000_000_001)
  expect (line.pays, line.copay) == (8_910_000_000_000_000_000, 90_000_000_000_000_001)
}

fn bill(case: Case) -> Bill { decide(case).bill else panic("the case has prices") }

fn invoices(case: Case) -> List<(Text, Sum)> {
  bill(case).payers.map(owed => (owed.payer, owed.pays))
}

test "the bill has each term's line, each payer's total and the customer's" {
  expected = [
    `{"terms":[{"term":"factory","payer":"Acme","price":90000,"deductible":0,"copay":0,`,
    `"over_cap":0,"pays":90000},{"term":"plan","payer":"Shield","price":102001,"deductible":10000,`,
    `"copay":18401,"over_cap":0,"pays":73600,"cap_left":426400}],`,
    `"payers":[{"payer":"Acme","pays":90000},{"payer":"Shield","pays":73600}],`,
    `"customer":32401,"undecided":0,"total":196001,"provisional":false}`,
  ].join("")

  output = json.encode(decide(priced_repair()))
  expect output.ends_with(`"missing_records":[],"bill":` + expected + "}")
  expect output.contains(`"amounts":{"price":4000,"payer":0,"customer":4000,"undecided":0}`)
  expect bill(priced_repair()).not_covered() == 4000
}

test "the bill is the same however the failures, or terms of different kinds, are listed" {
  var case = reversed_repair()
  expect bill(case) == bill(priced_repair())

  case.terms.reverse()
  expect bill(case) == bill(priced_repair())
}

test "a payer with two terms has two lines, and one total" {
  var case = reversed_repair()
  case.terms[1].payer = "Acme"
  expect bill(case).terms.map(line => line.term) == ["factory", "plan"]
  expect invoices(case) == [("Acme", 163_600)]
}

test "what's over a cap never passes to a later term" {
  case = with_extra(480_000)
  expect bill(case).terms[1].over_cap == 53_600 and bill(case).terms[1].cap_left == 0
  expect invoices(case) == [("Acme", 90_000), ("Shield", 20_000)]
  expect bill(case).customer == 86_001
}

test "a term whose cap was already used up isn't billed, and a later one is" {
  expect invoices(with_extra(500_000)) == [("Acme", 90_000), ("Zenith", 102_001)]
  expect bill(with_extra(500_000)).customer == 4000
}

test "a term that's the payer of an item is in the bill, even if it pays nothing" {
  expect invoices(small_repair()) == [("Shield", 0)]
  expect bill(small_repair()).terms.map(line => line.deductible) == [8000]
  expect bill(small_repair()).customer == 8000
}

test "a price of 0 is billed like any other" {
  var case = small_repair()
  case.breakdown.failures[0].prices = Prices { labor: 0 }
  expect invoices(case) == [("Shield", 0)]
  expect bill(case).total == 0 and bill(case).terms[0].cap_left == 500_000
}

// The customer's total, what's undecided, and whether the bill is provisional.
fn standing(case: Case) -> (Sum, Sum, Bool) {
  (bill(case).customer, bill(case).undecided, bill(case).provisional)
}

test "the bill is provisional while a record is missing, even if nothing is undecided" {
  var case = without_oil()
  expect bill(case).terms.map(line => line.term) == ["factory"]
  expect invoices(case) == [("Acme", 90_000)]
  expect standing(case) == (4000, 102_001, true)

  case.terms.push(extra_plan())
  expect invoices(case) == [("Acme", 90_000), ("Zenith", 102_001)]
  expect standing(case) == (4000, 0, true)
}

test "once the history is complete, the customer pays for what lapsed" {
  var case = without_oil()
  case.machine.services_complete = true
  expect standing(case) == (106_001, 0, false)
}

// A term's deductible, its copay, what's over its cap and what it pays.
fn figures(case: Case, at: Size = 1) -> (Sum, Sum, Sum, Sum) {
  line = bill(case).terms[at]
  (line.deductible, line.copay, line.over_cap, line.pays)
}

test "once the customer has paid the customer_max, the term pays all the rest" {
  expect shares(limited_repair()) == [90_000, 16_000, 9600, 56_401, 0]
  expect figures(limited_repair()) == (10_000, 10_000, 0, 82_001)
  expect bill(limited_repair()).customer == 24_000 and bill(limited_repair()).total == 196_001
}

test "a customer_max is reached in the order claimed, which doesn't change the bill" {
  var case = limited_repair()
  case.breakdown.failures.reverse()
  expect shares(case) == [0, 1600, 50_401, 90_000, 30_000]
  expect bill(case) == bill(limited_repair())
}

test "a customer_max cuts the copay first, and then the deductible" {
  expect figures(limited_repair(28_401)) == (10_000, 18_401, 0, 73_600)
  expect figures(limited_repair(28_400)) == (10_000, 18_400, 0, 73_601)
  expect figures(limited_repair(6000)) == (6000, 0, 0, 96_001)
  expect figures(limited_repair(0)) == (0, 0, 0, 102_001)
  expect bill(limited_repair(6000)).customer == 10_000 and bill(limited_repair(0)).customer == 4000
}

fn both_limited() -> Case {
  var case = limited_repair()
  case.terms[0] = Term { ..case.terms[0], deductible: 5000, percent: 90, customer_max: 10_000 }
  case
}

test "each term's customer_max counts separately, even under one payer" {
  var case = both_limited()
  case.terms[0].payer = each("Acme", "Shield")
  expect figures(case, 0) == (5000, 5000, 0, 80_000)
  expect bill(case).terms[1] == bill(limited_repair()).terms[1]
  expect bill(case).customer == 34_000
}

test "a pending item doesn't count toward a customer_max" {
  var case = without_oil()
  case.terms[1].customer_max = 20_000
  expect bill(case).terms.map(line => line.term) == ["factory"]
  expect standing(case) == (4000, 102_001, true)
}

fn limited_with_cap(left: Cents) -> Case {
  var case = limited_repair()
  case.terms[1].cap = Cap { total: 500_000, used: 500_000 - left }
  case
}

test "a customer_max never makes a term pay more than is left of its cap" {
  expect figures(limited_with_cap(82_001)) == (10_000, 10_000, 0, 82_001)
  expect figures(limited_with_cap(82_000)) == (10_000, 10_000, 1, 82_000)
  expect figures(limited_with_cap(20_000)) == (10_000, 10_000, 62_001, 20_000)
  expect bill(limited_with_cap(20_000)).customer == bill(with_extra(480_000)).customer
}

test "a customer_max can spend a cap on earlier items, and leave less for a later one" {
  var case = with_extra(480_000)
  case.terms[1].customer_max = 0
  expect shares(case) == [90_000, 20_000, 0, 0, 0]
}

fn savings(case: Case) -> List<Sum?> { bill(case).terms.map(line => line.saved) }

test "a line says what was saved, even if that's nothing, just if its term has a customer_max" {
  expect savings(priced_repair()) == [none, none]
  expect savings(both_limited()) == [3500, 8401]
  for (most, saved) in [(20_000, 8401), (28_401, 0), (28_400, 1), (6000, 22_401), (0, 28_401)] {
    expect savings(limited_repair(most)) == [none, saved]
  }
}

test "only what the cap lets the term pay is saved" {
  for (left, saved) in [(82_001, 8401), (82_000, 8400), (73_601, 1), (73_600, 0), (20_000, 0)] {
    expect savings(limited_with_cap(left)) == [none, saved]
  }
}

test "in JSON, what was saved comes before what the term pays" {
  expected = [
    `"terms":[{"term":"factory","payer":"Acme","price":90000,"deductible":0,"copay":0,`,
    `"over_cap":0,"pays":90000},{"term":"plan","payer":"Shield","price":102001,"deductible":10000,`,
    `"copay":10000,"over_cap":0,"saved":8401,"pays":82001,"cap_left":417999}]`,
  ].join("")

  expect json.encode(decide(limited_repair())).contains(expected)
  expect json.encode(decide(limited_repair(28_401))).contains(`"saved":0,"pays":73600`)
}
