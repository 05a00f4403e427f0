// What one term says of a failure: its parts, its start, resales, replacements and damage.
import json
import ./case { Case, DamageClause, Factory, Failure, Kind }
import ./coverage { decide }
import ./decision { Cover }
import ./helpers {
  aged_out, damage, day, factory, failure, guarantee, loader, over_usage, plan, reading,
  reading_for, replaced, told,
}
import ./limits { Limits }

// Returns what the case's first term says of each failure.
fn rulings(case: Case, charge: Charge = :parts) -> List<Ruling> {
  facts = Facts(case)
  rule_on_failures(facts.warranties[0], charge, facts)
}

test "parts and labor have their own limits" {
  case = loader([factory()], [failure("pump")])
  expect rulings(case, :parts) == [:covers]
  expect rulings(case, :labor) == [aged_out(12, "2026-01-01")]

  parts_only = loader([Term { ..factory(), labor: none }], [failure("pump")])
  expect rulings(parts_only, :labor) == [:excludes(:charge_not_covered)]
}

test "the nearest mention in the tree decides whether a part is covered" {
  kind = Kind.factory(Factory { covers: ["loader", "turbo"] })
  term = Term { ..factory(), kind, excludes: ["engine"] }
  expect rulings(loader([term], [failure("cab"), failure("pump"), failure("turbo")]))
    == [:covers, :excludes(:part_excluded("engine")), :covers]
  expect rulings(loader([plan()], [failure("cab"), failure("loader")]))
    == [:does_not_apply, :does_not_apply]
}

test "a term covers only the causes that it lists" {
  failures = [failure("pump", :wear), failure("cab", :accident)]
  expect rulings(loader([Term { ..factory(), causes: [:defect, :accident] }], failures))
    == [:excludes(:cause_not_covered(:wear)), :covers]
}

fn begins_on(date: Str) -> Ruling { :excludes(:not_begun(day(date))) }

test "a plan covers failures from the day after it was bought" {
  expect rulings(loader([plan("2026-05-31")], [failure("pump")])) == [:covers]
  expect rulings(loader([plan("2026-06-01")], [failure("pump")])) == [begins_on("2026-06-02")]
  expect rulings(loader([plan("2026-06-02")], [failure("pump")])) == [begins_on("2026-06-03")]
}

test "a plan that's bought on the day of the breakdown doesn't pay for it" {
  var case = loader([plan("2025-09-01", :purchase)], [failure("pump")])
  case.breakdown.date = day("2025-09-01")
  expect told(case) == [
    "pump, parts: excluded",
    "  plan doesn't begin until 2025-09-02",
    "pump, labor: excluded",
    "  plan doesn't begin until 2025-09-02",
  ]
}

test "a plan that's bought on the calendar's last day pays for nothing" {
  var case = loader([plan("9999-12-31", :purchase)], [failure("pump")])
  case.breakdown.date = day(each("2026-06-01", "9999-12-31"))
  expect told(case)[..2]
    == ["pump, parts: excluded", "  plan was bought on the calendar's last day, so it never begins"]
}

test "a plan covers from delivery, if it was bought before that day" {
  var case = loader([plan("2024-12-31")], [failure("pump")])
  case.breakdown.date = day("2025-01-01")
  expect rulings(case) == [:covers]

  case.terms = [plan("2025-01-01")]
  expect rulings(case) == [begins_on("2025-01-02")]

  case.terms = [plan("2024-10-01")]
  case.breakdown.date = day(each("2024-09-30", "2024-10-01", "2024-12-31"))
  expect rulings(case) == [begins_on("2025-01-01")]
}

test "a plan's age and owner go by the day that it was bought, and not the next" {
  term = Term { ..plan("2025-12-01", :purchase), parts: Limits { months: 6 } }
  var case = loader([term], [failure("pump")])
  expect rulings(case) == [aged_out(6, "2026-06-01")]

  case.machine.resales = [day("2025-12-02")]
  expect rulings(case) == [:excludes(:resold(day("2025-12-02")))]
}

test "a plan counts from new, or from its purchase" {
  limits = Limits { usage: 1000 }
  from_new = Term { ..plan("2026-01-01", :new), parts: limits }
  expect rulings(loader([from_new], [failure("pump")])) == [over_usage(1000, 1500)]

  var case = loader([Term { ..plan("2026-01-01", :purchase), parts: limits }], [failure("pump")])
  expect rulings(case) == [:needs([reading_for("2026-01-01")])]
  case.machine.readings.push(reading("2026-01-01", 501))
  expect rulings(case) == [:covers]
}

test "a plan that's bought before delivery counts from delivery" {
  term = Term { ..plan("2024-10-01", :purchase), parts: Limits { months: 17 } }
  expect rulings(loader([term], [failure("pump")])) == [aged_out(17, "2026-06-01")]
}

test "a resale ends a term, unless it's transferable" {
  var case = loader([factory()], [failure("pump")])
  case.machine.resales = [day("2026-02-01"), day("2025-09-01")]
  expect rulings(case) == [:excludes(:resold(day("2025-09-01")))]

  case.terms[0].transferable = true
  expect rulings(case) == [:covers]
}

test "the day of a sale is the buyer's" {
  var case = loader([plan("2025-06-01")], [failure("pump")])
  case.machine.resales = [day("2025-03-01"), day("2025-06-01"), day("2026-06-02")]
  expect rulings(case) == [:covers]

  case.machine.resales = [day("2026-06-01")]
  expect rulings(case) == [:excludes(:resold(day("2026-06-01")))]
}

test "a replacement keeps the original's coverage, unless it's aftermarket" {
  var case = loader([factory()], [failure("pump"), failure("turbo"), failure("cab")])
  case.machine.replacements = [
    replaced("R2", "pump", "2026-02-01", :genuine),
    replaced("R1", "engine", "2026-01-01", :aftermarket),
  ]
  expect rulings(case) == [:covers, :excludes(:aftermarket_part("R1")), :covers]

  case.terms[0].kind = :factory(Factory { covers: ["loader"], covers_aftermarket: true })
  expect rulings(case) == [:covers, :covers, :covers]
}

test "a guarantee counts age and usage from the day that its part was fitted" {
  var case = loader([guarantee("R1")], [failure("pump"), failure("turbo")])
  case.machine.replacements = [replaced("R1", "pump", "2026-01-01")]
  expect rulings(case) == [:needs([reading_for("2026-01-01")]), :does_not_apply]
  expect rulings(case, :labor) == [aged_out(3, "2026-04-01"), :does_not_apply]

  case.machine.readings.push(reading("2026-01-01", 500))
  expect rulings(case)[0] == over_usage(1000, 1000)
  case.machine.readings[1].usage = 501
  expect rulings(case)[0] == :covers
}

// Returns what the guarantee on R1 says of a failed pump and a failed turbo.
fn after_replacing(replacements: [Replacement], that_day: [Text] = []) -> List<Ruling> {
  var case =
    loader([Term { ..guarantee("R1"), parts: Limits {} }], [failure("pump"), failure("turbo")])
  case.machine.replacements = copy replacements
  case.breakdown.fitted_earlier_that_day = copy that_day
  rulings(case)
}

test "a guarantee ends when its part, or an assembly around it, is replaced again" {
  gone = Ruling.excludes(:replaced_since("R2"))
  pump = replaced("R1", "pump", "2026-01-01")
  expect after_replacing([replaced("R2", "pump", "2026-02-01"), pump])[0] == gone
  expect after_replacing([pump, replaced("R2", "engine", "2026-02-01")])[0] == gone
  expect after_replacing([pump, replaced("R2", "engine", "2025-12-01")])[0] == :covers

  engine = replaced("R1", "engine", "2026-01-01")
  expect after_replacing([engine, replaced("R2", "pump", "2026-02-01")]) == [gone, :covers]
}

test "on one day, a part's own replacement beats its assembly's, and a second beats a first" {
  pump = replaced("R1", "pump", "2026-01-01")
  expect after_replacing([pump, replaced("R2", "engine", "2026-01-01")])[0] == :covers
  expect after_replacing([replaced("R2", "pump", "2026-01-01"), pump])[0] == :covers
  expect after_replacing([pump, replaced("R2", "pump", "2026-01-01")])[0]
    == :excludes(:replaced_since("R2"))
}

test "the repair neither pays for the failure nor ends the old part's guarantee" {
  expect after_replacing([replaced("R1", "pump", "2026-06-01")])[0]
    == :excludes(:fitted_after_failure)
  expect after_replacing([
    replaced("R1", "pump", "2026-01-01"),
    replaced("R2", "pump", "2026-06-01"),
  ])[0] == :covers
}

test "a part that fails on the day that it's fitted is covered" {
  replacements = [replaced("R1", "pump", "2026-06-01"), replaced("R2", "pump", "2026-06-01")]
  expect after_replacing(replacements, that_day: ["R1"])[0] == :covers
}

// Returns what a plan on the engine, which excludes the belt, says of each failure.
fn under_clause(clause: DamageClause, failures: [Failure]) -> List<Ruling> {
  rulings(loader([Term { ..plan(), excludes: ["belt"], resulting_damage: clause }], failures))
}

test "damage from a covered failure is covered only as far as the term says" {
  failures = [
    failure("pump"),
    damage("turbo", "pump"),
    damage("cab", "pump"),
    damage("belt", "pump"),
  ]
  refused = Ruling.excludes(:damage_not_covered("pump"))
  belt = Ruling.excludes(:part_excluded("belt"))
  expect under_clause(:not_covered, failures) == [:covers, refused, refused, belt]
  expect under_clause(:own_parts, failures) == [:covers, :covers, refused, belt]
  expect under_clause(:any_part, failures) == [:covers, :covers, :covers, belt]
}

const loader_example: [u8] = embed "../examples/loader.json"

test "a guarantee for damage to any part pays for other parts, even one that other terms exclude" {
  var case = json.decode_strict<Case>(loader_example)
  var expected = decide(case)
  for edit outcome in expected.outcomes[2..4] {
    expect outcome.part == "head-gasket" or outcome.part == "fan-belt"
    outcome.verdict = :covered(Cover { term: "pump-guarantee", payer: "Acme Parts" })
    outcome.passed_over = []
  }

  case.terms[2].resulting_damage = :any_part
  expect decide(case) == expected
}

test "damage from a failure that isn't covered isn't covered either" {
  for culprit in [failure("belt"), failure("cab"), failure("pump", :misuse)] {
    expect under_clause(:any_part, [culprit, damage("turbo", culprit.part)])[1]
      == :excludes(:cause_not_covered(:damage_from(culprit.part)))
  }
}

test "a chain of damage is covered up to its first link that isn't, in whatever order it's told" {
  chain = [damage("turbo", "cab"), damage("cab", "pump"), failure("pump")]
  expect under_clause(:any_part, chain) == [:covers, :covers, :covers]
  expect under_clause(:own_parts, chain) == [
    :excludes(:cause_not_covered(:damage_from("cab"))),
    :excludes(:damage_not_covered("pump")),
    :covers,
  ]
}

test "damage shares the limits of its term, and the records that its cause waits for" {
  term = Term { ..factory(), resulting_damage: :own_parts }
  var case = loader([term], [failure("pump"), damage("cab", "pump")])
  case.machine.readings = []
  expect rulings(case, :labor)[1] == aged_out(12, "2026-01-01")
  expect rulings(case, :parts)[1] == :needs([reading_for("2026-06-01")])
}

test "a term that would pay for damage to any part says why it doesn't" {
  term = Term { ..plan(), labor: Limits { months: 12 }, resulting_damage: :any_part }
  var case = loader([term], [failure("pump"), damage("cab", "pump"), damage("turbo", "pump")])
  case.machine.replacements = [replaced("R1", "turbo", "2026-01-01", :aftermarket)]
  expect rulings(case, :parts) == [:covers, :covers, :covers]
  expect rulings(case, :labor) == List.filled(3, aged_out(12, "2026-01-01"))

  case.breakdown.failures[0].cause = :misuse
  refused = Ruling.excludes(:cause_not_covered(:damage_from("pump")))
  expect rulings(case)[1..] == [refused, refused]
}

test "damage to an aftermarket part is refused for the part, if the clause is for the term's own" {
  term = Term { ..plan(), resulting_damage: :own_parts }
  var case = loader([term], [failure("pump"), damage("turbo", "pump")])
  case.machine.replacements = [replaced("R1", "turbo", "2026-01-01", :aftermarket)]
  expect rulings(case) == [:covers, :excludes(:aftermarket_part("R1"))]
}
