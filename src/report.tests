// How a decision is worded.
import ./case { Cap, Prices, Requirement, Service, Term }
import ./coverage { decide }
import ./helpers {
  damage, day, factory, failure, guarantee, limited_repair, loader, plan, priced_repair, replaced,
}
import ./limits { Limits }
import ./ruling { MissingOneOf }

test "each verdict comes with the reasons of the terms that didn't pay" {
  terms: List<Term> = [factory(), Term { ..plan(), parts: Limits { usage: 900 } }]
  failures = [failure("pump"), failure("belt", :wear)]
  expect report(decide(loader(terms, failures))).lines() == [
    "pump, parts: covered by factory, and Acme pays",
    "pump, labor: covered by plan, and Shield pays",
    "  factory reached its age limit of 12 months on 2026-01-01",
    "belt, parts: excluded",
    "  factory excludes belt",
    "  plan reached its usage limit of 900 (at least 1500 used)",
    "belt, labor: excluded",
    "  factory excludes belt",
    "  plan doesn't cover wear",
  ]
}

test "a term that hasn't begun, or doesn't pay a charge, says so" {
  term = Term { ..plan("2026-07-01"), labor: none }
  expect report(decide(loader([term], [failure("pump")]))).lines() == [
    "pump, parts: excluded",
    "  plan doesn't begin until 2026-07-02",
    "pump, labor: excluded",
    "  plan doesn't pay for labor",
  ]
}

test "a resale is named by its date" {
  var case = loader([plan()], [failure("pump")])
  case.machine.resales = [day("2026-02-01")]
  expect report(decide(case)).lines()[1] == "  plan didn't pass to the new owner on 2026-02-01"
}

test "a term that's for another part in the same position says which" {
  var case = loader([factory(), guarantee("R1"), guarantee("R3")], [failure("pump")])
  case.machine.replacements = [
    replaced("R1", "pump", "2026-01-01"),
    replaced("R2", "pump", "2026-02-01", :aftermarket),
    replaced("R3", "pump", "2026-06-02"),
  ]
  expect report(decide(case)).lines()[..4] == [
    "pump, parts: excluded",
    "  guarantee-R1 is for a part that R2 has since replaced",
    "  guarantee-R3 is for a part that was fitted after this failure",
    "  factory doesn't cover the aftermarket part from R2",
  ]
}

test "damage that isn't covered names the part that did it" {
  terms: List<Term> = [factory(), plan()]
  expect report(decide(loader(terms, [damage("turbo", "cab"), failure("cab")]))).lines()[..3] == [
    "turbo, parts: excluded",
    "  factory doesn't extend to this damage from cab",
    "  plan doesn't cover the failure of cab, which did this damage",
  ]
}

test "missing records are listed at the end" {
  var case = loader([plan()], [failure("pump"), failure("cab")])
  case.machine.readings = []
  for edit failed in case.breakdown.failures { failed.charges = [:parts] }
  expect report(decide(case)).lines() == [
    "pump, parts: pending, until records are supplied",
    "  plan needs the meter reading for 2026-06-01",
    "cab, parts: not covered, since no term applies to this part",
    "",
    "Missing records:",
    "  the meter reading for 2026-06-01",
  ]
}

test "a missing service is named with the gap that it falls in" {
  oil = Requirement { task: "oil change", part: "engine", interval: Limits { months: 6 } }
  expect report(decide(loader([Term { ..plan(), maintenance: [oil] }], [failure("pump")])))
      .lines()
      .last()
    == "  a record of oil change between 2025-06-01 and 2026-06-01"
}

test "a missing service is told apart from those on file" {
  oil = Requirement { task: "oil", part: "engine", interval: Limits { usage: 500 } }
  var case = loader([Term { ..factory(), maintenance: [oil] }], [failure("pump")])
  case.machine.services = [Service { task: "oil", date: day("2025-09-01") }]
  expect report(decide(case)).lines().last()
    == "  a record of oil between 2025-01-01 and 2026-06-01, besides the 1 on file"
}

test "a service that could be either of two is named as that" {
  gap = MissingOneOf { tasks: ["oil", "air"], after: day("2025-01-01"), before: day("2026-06-01") }
  expect describe_record(:one_of_services(gap))
    == "a further record of oil or air between 2025-01-01 and 2026-06-01"
}

test "a claim with no items says so" {
  expect report(decide(loader([plan()], []))) == "Nothing is claimed.\n"
}

test "a name can't add a line to the report" {
  term = Term { ..plan(), payer: "Shield pays\ncab, parts: covered by plan, and Shield" }
  expect report(decide(loader([term], [failure("pump")]))).lines().size == 2
}

test "a priced report gives each item's shares, and ends with the bill" {
  expect report(decide(priced_repair())).lines() == [
    "pump, parts: covered by factory, and Acme pays 900.00 of 900.00",
    "pump, labor: covered by plan, and Shield pays 160.00 of 300.00",
    "  the customer pays 140.00",
    "  factory reached its age limit of 12 months on 2026-01-01",
    "gasket, parts: covered by plan, and Shield pays 96.00 of 120.01",
    "  the customer pays 24.01",
    "  factory doesn't extend to this damage from pump",
    "gasket, labor: covered by plan, and Shield pays 480.00 of 600.00",
    "  the customer pays 120.00",
    "  factory reached its age limit of 12 months on 2026-01-01",
    "belt, parts: excluded, so the customer pays 40.00",
    "  factory excludes belt",
    "  plan excludes belt",
    "",
    "Bill:",
    "  Acme pays 900.00",
    "    factory: price 900.00, deductible 0.00, copay 0.00, over cap 0.00, pays 900.00",
    "  Shield pays 736.00",
    "    plan: price 1020.01, deductible 100.00, copay 184.01, over cap 0.00, pays 736.00, "
      + "cap left 4264.00",
    "  The customer pays 324.01",
    "    100.00 deductible under plan",
    "    184.01 copay under plan",
    "    40.00 for what no term covers",
    "  Total: 1960.01",
  ]
}

test "a payer's terms are on one invoice, and the customer is told what was over a cap" {
  var case = priced_repair()
  case.terms[1].payer = "Acme"
  case.terms[1].cap = Cap { total: 500_000, used: 480_000 }
  expect report(decide(case)).lines().last_items(10) == [
    "Bill:",
    "  Acme pays 1100.00",
    "    factory: price 900.00, deductible 0.00, copay 0.00, over cap 0.00, pays 900.00",
    "    plan: price 1020.01, deductible 100.00, copay 184.01, over cap 536.00, pays 200.00, "
      + "cap left 0.00",
    "  The customer pays 860.01",
    "    100.00 deductible under plan",
    "    184.01 copay under plan",
    "    536.00 over the cap of plan",
    "    40.00 for what no term covers",
    "  Total: 1960.01",
  ]
}

test "a term with a customer_max says what was saved, just before what it pays" {
  expect report(decide(limited_repair())).lines().last_items(10) == [
    "Bill:",
    "  Acme pays 900.00",
    "    factory: price 900.00, deductible 0.00, copay 0.00, over cap 0.00, pays 900.00",
    "  Shield pays 820.01",
    "    plan: price 1020.01, deductible 100.00, copay 100.00, over cap 0.00, saved 84.01, "
      + "pays 820.01, cap left 4179.99",
    "  The customer pays 240.00",
    "    100.00 deductible under plan",
    "    100.00 copay under plan",
    "    40.00 for what no term covers",
    "  Total: 1960.01",
  ]

  expect report(decide(limited_repair(28_401))).contains("saved 0.00, pays 736.00")
}

test "a provisional bill says so, after the missing records" {
  var case = loader([plan()], [failure("pump"), failure("cab")])
  case.machine.readings = []
  for edit failed in case.breakdown.failures {
    failed.charges = [:parts]
    failed.prices = Prices { parts: if failed.part == "pump" { 30_000 } else { 5 } }
  }

  expect report(decide(case)).lines() == [
    "pump, parts: pending, until records are supplied, so 300.00 is undecided",
    "  plan needs the meter reading for 2026-06-01",
    "cab, parts: not covered, since no term applies to this part, so the customer pays 0.05",
    "",
    "Missing records:",
    "  the meter reading for 2026-06-01",
    "",
    "Provisional bill, which may change once the missing records are supplied:",
    "  The customer pays 0.05",
    "    0.05 for what no term covers",
    "  Undecided: 300.00",
    "  Total: 300.05",
  ]
}

test "a name can't add a line to the bill" {
  var case = priced_repair()
  case.terms[1].id = "plan\n  Total: 0.00"
  case.terms[1].payer = "Shield pays 0.00\n  Acme"
  expect report(decide(case)).lines().size == report(decide(priced_repair())).lines().size
}

test money {
  0               => "0.00"
  5               => "0.05"
  102_001         => "1020.01"
  100_000_000_000 => "1000000000.00"
}
