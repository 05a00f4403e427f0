// What the desk is told once it has said that the service history is complete.
import json
import ./case { Case, Requirement, Term }
import ./coverage { decide }
import ./helpers {
  acme_pays, damage, failure, lapsed, missing, parts_only, plan, pump_excluded, reading,
  reading_for, serviced, told, twice_a_year, with_oil_and_air,
}
import ./limits { Limits }

// Oil is due every 500 hours, and was changed at 503. The pump then failed at 800.
fn late_oil() -> Case {
  var case = serviced(Limits { usage: 500 }, ["2025-06-01"], failed: "2025-09-01")
  case.terms[0].parts = Limits { months: 24, usage: 2000 }
  case.machine.readings = [reading("2025-06-01", 503), reading("2025-09-01", 800)]
  case.machine.services_complete = true
  case
}

const oil_was_late = lapsed("oil", "2025-01-01", "2025-06-01")

test "a late service excludes the item, and no record is asked for" {
  expect told(late_oil()) == [pump_excluded, oil_was_late]

  lapse = `{"maintenance_lapsed":{"tasks":["oil"],"after":"2025-01-01","before":"2025-06-01"}}`
  expect json.encode(decide(late_oil())).contains(lapse)
}

test "unless the history is said to be complete, the item waits for that service's record" {
  var case = late_oil()
  case.machine.services_complete = false
  expect told(case) == [
    "pump, parts: pending, until records are supplied",
    "  factory needs a record of oil between 2025-01-01 and 2025-06-01",
    "",
    "Missing records:",
    "  a record of oil between 2025-01-01 and 2025-06-01",
  ]
}

test "a service in time gets the item paid either way" {
  var case = late_oil()
  case.machine.readings[0].usage = 500
  case.machine.services_complete = each(true, false)
  expect told(case) == [acme_pays]
}

test "a reading is still asked for if the service may have been in time" {
  var case = late_oil()
  case.machine.readings = [reading("2025-09-01", 800)]
  expect decide(case).outcomes[0].verdict == :pending
  expect decide(case).missing_records == [reading_for("2025-06-01")]

  case.machine.readings[0].usage = 1100
  expect told(case) == [pump_excluded, lapsed("oil", "2025-01-01", "2025-09-01")]
}

test "after a lapse, not even the reading for the usage limit is asked for" {
  var case = late_oil()
  case.machine.readings = [reading("2025-06-01", 503)]
  expect told(case) == [pump_excluded, oil_was_late]
}

test "of several lapses, the one that's named is the earliest of the first task that has one" {
  var case = serviced(twice_a_year, ["2025-03-01", "2025-10-01"])
  case.machine.services_complete = true
  case.terms[0].maintenance.push(Requirement { task: "air", part: "pump", interval: twice_a_year })
  expect told(case)[1] == lapsed("oil", "2025-03-01", "2025-10-01")
}

test "in a complete history, a lapse of one task or another names both" {
  var case = with_oil_and_air()
  case.machine.readings[0].usage = 1001
  case.machine.services_complete = true
  expect missing(case) == []
  expect told(case)[1] == lapsed("oil or air", "2025-01-01", "2026-06-01")
}

test "damage from a failure whose maintenance lapsed isn't covered" {
  var case = late_oil()
  case.breakdown.failures.push(parts_only(damage("engine", "pump")))
  expect told(case) == [
    pump_excluded,
    oil_was_late,
    "engine, parts: excluded",
    "  factory doesn't cover the failure of pump, which did this damage",
  ]
}

test "a limit or a cause is named before a lapse" {
  var case = late_oil()
  case.machine.readings[1].usage = 2000
  expect told(case)
    == [pump_excluded, "  factory reached its usage limit of 2000 (at least 2000 used)"]

  case = late_oil()
  case.breakdown.failures[0].cause = :wear
  expect told(case) == [pump_excluded, "  factory doesn't cover wear"]
}

test "a lapse doesn't matter to an accident" {
  var case = late_oil()
  case.terms[0].causes = [:defect, :accident]
  case.breakdown.failures[0].cause = :accident
  expect told(case) == [acme_pays]
}

fn with_plan(bought: Str) -> Case {
  var case = late_oil()
  case.terms.push(Term { ..plan(bought, :purchase), parts: Limits { months: 6 }, labor: none })
  case
}

test "after a lapse, a later term is asked as before" {
  expect told(with_plan("2025-08-31"))
    == ["pump, parts: covered by plan, and Shield pays", oil_was_late]
  expect told(with_plan("2025-09-01"))
    == [pump_excluded, oil_was_late, "  plan doesn't begin until 2025-09-02"]
  expect told(with_plan("2025-03-01"))
    == [pump_excluded, oil_was_late, "  plan reached its age limit of 6 months on 2025-09-01"]
}
