// What the desk is told of a term whose cap is used up.
import json
import ./case { Cap, Case, Cents, Term }
import ./coverage { decide }
import ./decision { Cover }
import ./helpers {
  aged_out, engine_repair, extra_plan, over_usage, priced_repair, reading, told, yearly_oil,
}
import ./limits { Limits }
import ./ruling { CapReached, Ruling }

fn with_used(used: Cents) -> Case {
  var case = engine_repair()
  case.terms[1].cap = Cap { total: 500_000, used }
  case
}

const paid_out = Ruling.excludes(:cap_reached(CapReached { total: 500_000 }))

fn plan_on_pump_labor(case: Case) -> Ruling { decide(case).outcomes[1].passed_over[1].ruling }

test "with no prices, a deductible, a percent and a cap with anything left change nothing" {
  var plain = engine_repair()
  plain.terms[1] = Term { ..plain.terms[1], deductible: 0, percent: 100, cap: none }
  expect decide(with_used(each(0, 499_999))) == decide(plain)
  expect decide(plain).bill is none
  expect decide(plain).outcomes.all(outcome => outcome.amounts is none)
}

test "a term whose cap is used up has ended, and asks for no reading" {
  var case = with_used(600_000)
  case.terms[1].parts = Limits { months: 60, usage: 5000 }
  case.terms[1].labor = Limits { months: 60, usage: 5000 }
  expect told(case) == [
    "pump, parts: covered by factory, and Acme pays",
    "pump, labor: excluded",
    "  factory reached its age limit of 12 months on 2026-01-01",
    "  plan has paid out its cap of 5000.00",
    "gasket, parts: excluded",
    "  factory doesn't extend to this damage from pump",
    "  plan has paid out its cap of 5000.00",
    "gasket, labor: excluded",
    "  factory reached its age limit of 12 months on 2026-01-01",
    "  plan has paid out its cap of 5000.00",
    "belt, parts: excluded",
    "  factory excludes belt",
    "  plan excludes belt",
  ]
  expect json.encode(decide(case)).contains(`{"excludes":{"cap_reached":{"total":500000}}}`)
}

test "a cap of 0 is used up from the start" {
  var case = priced_repair()
  case.terms[1].cap = Cap { total: 0, used: 0 }
  for outcome in decide(case).outcomes[1..4] {
    expect outcome.verdict == :excluded
    expect outcome.passed_over[1].ruling == :excludes(:cap_reached(CapReached { total: 0 }))
  }

  expect told(case).count(line => line == "  plan has paid out its cap of 0.00") == 3
  expect told(case).has("  Acme pays 900.00") and told(case).has("  The customer pays 1060.01")
}

test "after a cap that's used up, a later term is asked" {
  var case = with_used(500_000)
  case.terms.push(extra_plan())
  for outcome in decide(case).outcomes[1..4] {
    expect outcome.verdict == :covered(Cover { term: "extra", payer: "Zenith" })
    expect outcome.passed_over[1].ruling == paid_out
  }
}

test "an age or usage limit is named before the cap" {
  var case = with_used(500_000)
  case.terms[1].labor = Limits { months: 13 }
  expect plan_on_pump_labor(case) == aged_out(13, "2026-02-01")

  case.terms[1].labor = Limits { usage: 5000 }
  case.machine.readings = [reading("2026-03-01", 5000)]
  expect plan_on_pump_labor(case) == over_usage(5000, 5000)
}

test "the cap is named before the cause or maintenance, and no service is asked for" {
  var case = with_used(500_000)
  case.terms[1].maintenance = [yearly_oil]
  case.machine.services_complete = each(false, true)
  case.breakdown.failures[0].cause = if each(false, true) { :misuse } else { :defect }
  expect plan_on_pump_labor(case) == paid_out
  expect decide(case).missing_records == []
}
