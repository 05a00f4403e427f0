// The order in which terms are asked, and how their rulings add up to an item's verdict.
import ./case { Failure, Prices, Term }
import ./coverage { decide }
import ./helpers {
  aged_out, damage, factory, failure, guarantee, loader, parts_only, plan, priced_repair,
  reading_for, replaced, told,
}
import ./limits { Limits }

const by_factory = Verdict.covered(Cover { term: "factory", payer: "Acme" })
const by_plan = Verdict.covered(Cover { term: "plan", payer: "Shield" })

fn verdicts(case: Case) -> List<Verdict> { decide(case).outcomes.map(outcome => outcome.verdict) }

test "parts and labor can have different payers" {
  expect decide(loader([plan(), factory()], [failure("pump")])) == Decision {
    outcomes: [
      Outcome { part: "pump", charge: :parts, verdict: by_factory, passed_over: [] },
      Outcome {
        part: "pump",
        charge: :labor,
        verdict: by_plan,
        passed_over: [
          Finding { term: "factory", payer: "Acme", ruling: aged_out(12, "2026-01-01") },
        ],
      },
    ],
    missing_records: [],
  }
}

test "a part's guarantee pays before the factory does" {
  var case = loader([factory(), Term { ..guarantee("R1"), parts: Limits {} }], [failure("pump")])
  case.machine.replacements = [replaced("R1", "pump", "2026-01-01")]
  expect verdicts(case) == [:covered(Cover { term: "guarantee-R1", payer: "PartsCo" }), :excluded]
}

test "a plan pays for damage whose cause it covers, even if another term pays for that cause" {
  terms: List<Term> = [factory(), Term { ..plan(), resulting_damage: :own_parts }]
  expect verdicts(loader(terms, [failure("pump"), damage("turbo", "pump")]))
    == [by_factory, by_plan, by_plan, by_plan]
}

test "of two terms of one kind, the first that's listed pays" {
  other = Term { ..plan(), id: "another", payer: "Bolt" }
  expect verdicts(loader([plan(), other], [failure("pump")])) == [by_plan, by_plan]
}

test "only what's claimed gets a verdict" {
  failures = [
    Failure { ..failure("cab"), charges: [] },
    Failure { ..failure("pump"), charges: [:labor] },
  ]
  expect decide(loader([plan()], failures)).outcomes
    == [Outcome { part: "pump", charge: :labor, verdict: by_plan, passed_over: [] }]
}

test "an assembly and a part inside it are both paid in full, whatever is excluded inside it" {
  var case = priced_repair()
  case.breakdown.failures = [
    Failure { ..parts_only(failure("engine")), prices: Prices { parts: 500_000 } },
    Failure { ..parts_only(failure("pump")), prices: Prices { parts: 90_000 } },
  ]
  expect told(case) == [
    "engine, parts: covered by factory, and Acme pays 5000.00 of 5000.00",
    "pump, parts: covered by factory, and Acme pays 900.00 of 900.00",
    "",
    "Bill:",
    "  Acme pays 5900.00",
    "    factory: price 5900.00, deductible 0.00, copay 0.00, over cap 0.00, pays 5900.00",
    "  The customer pays 0.00",
    "  Total: 5900.00",
  ]
}

test "an item is excluded if a term applies to it, and otherwise has no term" {
  expect verdicts(loader([plan()], [failure("pump", :misuse), failure("cab")]))
    == [:excluded, :excluded, :no_term, :no_term]
  expect verdicts(loader([], [failure("pump")])) == [:no_term, :no_term]
}

test "an item waits for a missing record, which is named once" {
  var case = loader([factory(), plan()], [failure("pump"), failure("cab")])
  case.machine.readings = []
  expect verdicts(case) == [:pending, :pending, :pending, :excluded]
  expect decide(case).missing_records == [reading_for("2026-06-01")]
}

test "a record is named if it could move the bill, and not otherwise" {
  by_age = Limits { months: 48 }
  var case = loader([factory(), Term { ..plan(), parts: by_age, labor: by_age }], [failure("pump")])
  case.machine.readings = []
  expect verdicts(case) == [by_plan, by_plan]
  expect decide(case).missing_records == [reading_for("2026-06-01")]

  case.terms = [Term { ..factory(), parts: by_age, labor: by_age }, plan()]
  expect verdicts(case) == [by_factory, by_factory]
  expect decide(case).missing_records == []
}
