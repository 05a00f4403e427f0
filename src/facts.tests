// The cases that are refused. A broken tree, meter or price is in parts.tests, meter.tests or
// prices.tests.
import ./coverage { decide }
import ./helpers {
  damage, factory, failure, guarantee, loader, plan, replaced, serviced, twice_a_year,
}

test "a case that contradicts itself is refused" {
  expect Facts(loader([factory(), factory()], [])) fails :duplicate_term("factory")
  expect Facts(loader([], [failure("wing")])) fails :unknown_part("wing")
  expect Facts(loader([Term { ..plan(), excludes: ["wing"] }], [])) fails :unknown_part("wing")
  expect Facts(loader([Term { ..plan(), excludes: ["engine"] }], [])) fails :covered_and_excluded(
    "engine"
  )
  expect Facts(loader([], [failure("pump"), failure("pump", :wear)])) fails :claimed_twice("pump")

  var case = loader([], [failure("pump")])
  case.breakdown.failures[0].charges = [:labor, :labor]
  expect Facts(case) fails :claimed_twice("pump")
}

test "an account whose causes lead nowhere is refused" {
  expect Facts(loader([], [damage("cab", "pump")])) fails :cause_not_reported("pump")
  expect Facts(loader([], [damage("cab", "cab")])) fails :circular_cause("cab")
  expect Facts(loader([], [damage("cab", "pump"), damage("pump", "cab")])) fails :circular_cause(
    "cab"
  )
}

fn facts_after(replacements: [Replacement], that_day: [Text] = []) -> Facts {
  var case = loader([guarantee("R1")], [failure("pump"), failure("turbo")])
  case.machine.replacements = copy replacements
  case.breakdown.fitted_earlier_that_day = copy that_day
  Facts(case)
}

test "replacements that contradict the rest of the case are refused" {
  pump = replaced("R1", "pump", "2026-01-01")
  expect facts_after([]) fails :unknown_replacement("R1")
  expect facts_after([pump, pump]) fails :duplicate_replacement("R1")
  expect facts_after([replaced("R1", "wing", "2026-01-01")]) fails :unknown_part("wing")
  expect facts_after([pump], that_day: ["R1"]) fails :not_fitted_that_day("R1")
  expect facts_after([pump], that_day: ["R9"]) fails :unknown_replacement("R9")
}

test "a requirement on an unknown part is refused" {
  var case = serviced(twice_a_year, [])
  case.terms[0].maintenance[0].part = "wing"
  expect decide(case) fails :unknown_part("wing")
}

test "a part's name has to match exactly, unlike a task's" {
  var case = serviced(twice_a_year, [])
  case.terms[0].maintenance[0].part = "Engine"
  expect decide(case) fails :unknown_part("Engine")
}

test "a term with a blank id or payer gets no decision, even if another term would pay" {
  blank = each("", "  ", "\t\n", "\u{a0}")
  expect decide(
    loader([plan(), Term { ..factory(), id: blank }], [failure("pump")])
  ) fails :blank_term_id(1)
  expect decide(
    loader([factory(), Term { ..plan(), payer: blank }], [failure("cab")])
  ) fails :blank_payer("plan")
}
