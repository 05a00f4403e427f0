// What the desk is told of the terms that come after an item's payer.
import json
import ./case { Cap, Case, Cents, Charge, Failure, Prices, Term }
import ./coverage { decide }
import ./helpers { acme_pays, extra_plan, failure, priced_repair, told, yearly_oil }

// The factory warranty has one cent of its cap left.
fn last_cent() -> Case {
  var case = priced_repair()
  case.terms[0].cap = Cap { total: 100_000, used: 99_999 }
  case
}

fn hints(case: Case) -> List<Text> { told(case).filter(line => line.contains("may also")) }

const plan_hint = "  plan may also cover it"

test "a later term is named if the payer's cap leaves the customer something to pay" {
  expect told(last_cent())[..4] == [
    "pump, parts: covered by factory, and Acme pays 0.01 of 900.00",
    "  the customer pays 899.99",
    plan_hint,
    "pump, labor: covered by plan, and Shield pays 160.00 of 300.00",
  ]
  expect hints(last_cent()) == [plan_hint]
  expect decide(last_cent()).bill?.customer == 122_400
}

test "so it is if the payer's deductible does" {
  var case = priced_repair()
  case.terms[0].deductible = 100_000
  expect told(case)[1..3] == ["  the customer pays 900.00", plan_hint]
  expect hints(case) == [plan_hint]
  expect decide(case).bill?.customer == 122_401
}

test "in JSON, only an outcome that has such terms lists them" {
  output = json.encode(decide(last_cent()))
  expect output.contains(`"payer":1,"customer":89999,"undecided":0},"may_also_cover":["plan"]}`)
  expect output.count("may_also_cover") == 1
  expect not json.encode(decide(priced_repair())).contains("may_also_cover")
}

test "later terms are named at the end of the item, in the order that they're asked" {
  var case = last_cent()
  case.terms = [case.terms[1], Term { ..extra_plan(), id: "another" }, case.terms[0]]
  expect told(case)[1..8] == [
    "  the customer pays 899.99",
    plan_hint,
    "  another may also cover it",
    "pump, labor: covered by plan, and Shield pays 160.00 of 300.00",
    "  the customer pays 140.00",
    "  factory reached its age limit of 12 months on 2026-01-01",
    "  another may also cover it",
  ]
}

// Each item that names a later term, with its payer's share.
fn with_hints(case: Case) -> List<(Text, Charge, Cents?)> {
  decide(case).outcomes
    .filter(outcome => not outcome.may_also_cover.is_empty())
    .map(outcome => (outcome.part, outcome.charge, outcome.amounts?.payer))
}

test "the order of the failures decides which item bears the deductible, and so names the term" {
  var case = priced_repair()
  case.terms[1].percent = 100
  case.terms.push(extra_plan())
  expect with_hints(case) == [("pump", :labor, 20_000)]
  expect hints(case) == ["  extra may also cover it"]

  bill = decide(case).bill else panic("the case has prices")
  expect (bill.payers[1].payer, bill.payers[1].pays, bill.customer) == ("Shield", 92_001, 14_000)

  case.breakdown.failures.reverse()
  expect with_hints(case) == [("gasket", :parts, 2001)]
  expect hints(case) == ["  extra may also cover it"]
  expect decide(case).bill == bill
}

// Only the pump's parts are claimed. The plan requires oil, and none is on record.
fn plan_waits() -> Case {
  var case = last_cent()
  case.breakdown.failures = [
    Failure { ..failure("pump"), charges: [:parts], prices: Prices { parts: 90_000 } },
  ]
  case.terms[1].maintenance = [yearly_oil]
  case
}

test "a later term that waits for a record is named, and the record isn't asked for" {
  expect hints(plan_waits()) == [plan_hint]
  expect decide(plan_waits()).missing_records == []
  expect decide(plan_waits()).bill?.provisional == false
}

test "a later term isn't named if its maintenance lapsed, or if there are no prices" {
  var case = plan_waits()
  case.machine.services_complete = true
  expect hints(case) == []

  case = plan_waits()
  case.breakdown.failures[0].prices = none
  expect told(case) == [acme_pays]
}

test "a later term's name can't add a line to the report" {
  var case = last_cent()
  case.terms[1].id = "plan\nbelt, parts: covered"
  expect told(case).size == told(last_cent()).size
}
