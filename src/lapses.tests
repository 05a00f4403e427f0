// What the desk is told once it has said that the service history is complete.
import json
import ./case { Breakdown, Case, Factory, Failure, Machine, Requirement, Service, Term }
import ./coverage { decide }
import ./helpers { damage, day, failure, plan, reading, reading_for }
import ./limits { Limits }
import ./parts { Part }
import ./report { report }

// Oil is due every 500 hours, and was changed at 503. The pump then failed at 800.
fn late_oil() -> Case {
  factory = Term {
    id: "factory",
    payer: "Acme",
    kind: :factory(Factory { covers: ["engine"] }),
    parts: Limits { months: 24, usage: 2000 },
    resulting_damage: :own_parts,
    maintenance: [Requirement { task: "oil", part: "engine", interval: Limits { usage: 500 } }],
  }

  machine = Machine {
    in_service: day("2025-01-01"),
    parts: [Part { id: "engine" }, Part { id: "pump", parent: "engine" }],
    readings: [reading("2025-06-01", 503), reading("2025-09-01", 800)],
    services: [Service { task: "oil", date: day("2025-06-01") }],
    services_complete: true,
  }

  failures: List<Failure> = [Failure { ..failure("pump"), charges: [:parts] }]
  Case { machine, terms: [factory], breakdown: Breakdown { date: day("2025-09-01"), failures } }
}

// The whole report, so a test that compares it also sees any record that's asked for.
fn told(case: Case) -> List<Text> { report(decide(case)).lines().map(line => copy line) }

const excluded = "pump, parts: excluded"
const acme_pays = "pump, parts: covered by factory, and Acme pays"
const lapsed = "  factory requires oil, which wasn't done in time between 2025-01-01 and 2025-06-01"

test "a late service excludes the item, and no record is asked for" {
  expect told(late_oil()) == [excluded, lapsed]

  lapse = `{"maintenance_lapsed":{"tasks":["oil"],"after":"2025-01-01","before":"2025-06-01"}}`
  expect json.encode(decide(late_oil())).contains(lapse)
}

test "unless the history is said to be complete, the item waits for that service's record" {
  var case = late_oil()
  case.machine.services_complete = false
  expect told(case) == [
    "pump, parts: pending, until records are supplied",
    "  factory needs a record of oil between 2025-01-01 and 2025-06-01",
    "",
    "Missing records:",
    "  a record of oil between 2025-01-01 and 2025-06-01",
  ]
}

test "a service in time gets the item paid either way" {
  var case = late_oil()
  case.machine.readings[0].usage = 500
  case.machine.services_complete = each(true, false)
  expect told(case) == [acme_pays]
}

test "a reading is still asked for if the service may have been in time" {
  var case = late_oil()
  case.machine.readings = [reading("2025-09-01", 800)]
  expect decide(case).outcomes[0].verdict == :pending
  expect decide(case).missing_records == [reading_for("2025-06-01")]

  case.machine.readings[0].usage = 1100
  expect told(case) == [
    excluded,
    "  factory requires oil, which wasn't done in time between 2025-01-01 and 2025-09-01",
  ]
}

test "after a lapse, not even the reading for the usage limit is asked for" {
  var case = late_oil()
  case.machine.readings = [reading("2025-06-01", 503)]
  expect told(case) == [excluded, lapsed]
}

test "damage from a failure whose maintenance lapsed isn't covered" {
  var case = late_oil()
  case.breakdown.failures.push(Failure { ..damage("engine", "pump"), charges: [:parts] })
  expect told(case) == [
    excluded,
    lapsed,
    "engine, parts: excluded",
    "  factory doesn't cover the failure of pump, which did this damage",
  ]
}

test "a limit or a cause is named before a lapse" {
  var case = late_oil()
  case.machine.readings[1].usage = 2000
  expect told(case) == [excluded, "  factory reached its usage limit of 2000 (at least 2000 used)"]

  case = late_oil()
  case.breakdown.failures[0].cause = :wear
  expect told(case) == [excluded, "  factory doesn't cover wear"]
}

test "a lapse doesn't matter to an accident" {
  var case = late_oil()
  case.terms[0].causes = [:defect, :accident]
  case.breakdown.failures[0].cause = :accident
  expect told(case) == [acme_pays]
}

fn with_plan(bought: Str) -> Case {
  var case = late_oil()
  case.terms.push(Term { ..plan(bought, :purchase), parts: Limits { months: 6 }, labor: none })
  case
}

test "after a lapse, a later term is asked as before" {
  expect told(with_plan("2025-08-31")) == ["pump, parts: covered by plan, and Shield pays", lapsed]
  expect told(with_plan("2025-09-01"))
    == [excluded, lapsed, "  plan doesn't begin until 2025-09-02"]
  expect told(with_plan("2025-03-01"))
    == [excluded, lapsed, "  plan reached its age limit of 6 months on 2025-09-01"]
}
