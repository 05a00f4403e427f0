// When a required service is due, and which failures that matters to. The rest is in:
// - maintenance_gaps.tests, for the records that are asked for when a service is missing
// - maintenance_lapses.tests, for a history that's said to be complete
// - maintenance_spelling.tests, for which spellings are the same task
// - maintenance_kept_up.tests, for an owner who does every service in time
import random
import ./case { Case, Failure, Term }
import ./coverage { decide }
import ./helpers {
  acme_pays, damage, every_500_hours, failure, greased_on, lapsed, missing, oil_between, plan,
  pump_excluded, reading, reading_for, replaced, service, serviced, told, twice_a_year,
}
import ./random_cases { any_mixed_case }

// ---- When a service is in time ----

test "a service on the day that it's due is in time" {
  expect missing(serviced(twice_a_year, ["2026-01-01", "2025-07-01", "2025-07-01"])) == []
  expect missing(serviced(twice_a_year, ["2025-07-02", "2026-01-01"]))
    == [oil_between("2025-01-01", "2025-07-02")]
}

test "an interval in hours is judged by the readings at each service" {
  var case = serviced(every_500_hours, ["2025-06-01", "2025-12-01"])
  case.machine.readings.push(reading("2025-06-01", 500))
  expect missing(case) == [reading_for("2025-12-01")]

  case.machine.readings.push(reading("2025-12-01", 1000))
  expect missing(case) == []

  case.machine.readings[2].usage = 1001
  expect missing(case) == [oil_between("2025-06-01", "2025-12-01")]
}

test "an interval too large for any meter is never overrun" {
  var case = serviced(Limits { usage: Int.max_value() }, ["2025-06-01", "2025-12-01"])
  case.machine.readings[0].usage = Int.max_value()
  expect missing(case) == []
}

test "a service that's entered twice counts once" {
  expect missing(serviced(every_500_hours, ["2025-06-01", "2025-06-01"]))
    == [reading_for("2025-06-01"), oil_between("2025-01-01", "2026-06-01", on_record: 1)]
}

test "a service on the day of the breakdown is part of the repair, so one before it goes a day early" {
  var case = serviced(Limits { usage: 5000 }, ["2025-09-01"], failed: "2025-09-01")
  case.machine.services_complete = true
  case.machine.readings = [reading("2025-08-31", 4900), reading("2025-09-01", 5200)]
  expect told(case) == [pump_excluded, lapsed("oil", "2025-01-01", "2025-09-01")]

  case.machine.readings[0].usage = 4950
  case.machine.services = [service("oil", "2025-08-31")]
  expect told(case) == [acme_pays]
}

// ---- Intervals of one day ----

test "an interval from one day to the next is in time, whatever the meter reads" {
  var case = greased_on(["2025-01-02", "2025-01-03"], each(false, true))
  expect told(case) == [acme_pays]

  case.machine.services.push(service("grease", "2025-01-03"))
  expect told(case) == [acme_pays]
}

test "so are a schedule's first and last intervals, and none needs a reading" {
  var case = greased_on(["2025-01-02", "2025-01-03"], each(false, true))
  case.machine.readings = [reading("2025-01-02", 24), reading("2025-01-04", 72)]
  expect told(case) == [acme_pays]

  case.machine.readings = []
  expect told(case) == [acme_pays]
}

test "a day with no service can still be a gap" {
  expect told(greased_on(["2025-01-02"], false)) == [
    "pump, parts: pending, until records are supplied",
    "  factory needs a record of grease between 2025-01-02 and 2025-01-04",
    "",
    "Missing records:",
    "  a record of grease between 2025-01-02 and 2025-01-04",
  ]
  expect told(greased_on(["2025-01-02"], true))
    == [pump_excluded, lapsed("grease", "2025-01-02", "2025-01-04")]
}

test "a longer interval is judged by its own readings, and not by the day that follows it" {
  var case = greased_on(["2025-01-03"], true)
  case.machine.readings = [reading("2025-01-04", 28)]
  expect decide(case).outcomes[0].verdict == :pending
  expect decide(case).missing_records == [reading_for("2025-01-03")]

  case.machine.readings.push(reading("2025-01-03", 10))
  expect told(case) == [acme_pays]

  case.machine.readings[1].usage = 11
  expect told(case) == [pump_excluded, lapsed("grease", "2025-01-01", "2025-01-03")]
}

test "a term's own usage limit still needs its reading, and still ends the cover" {
  var case = greased_on(["2025-01-02", "2025-01-03"], each(false, true))
  case.terms[0].parts = Limits { usage: 28 }
  expect told(case) == [pump_excluded, "  factory reached its usage limit of 28 (at least 28 used)"]

  case.machine.readings = []
  expect decide(case).missing_records == [reading_for("2025-01-04")]
}

// This is the harm, whatever the rules are.
test "a task that's on record for every day is as good as not required" {
  is_complete = each(false, true)
  var relieved = 0
  for seed in 0..6000 {
    var rng = random.new(seed)
    var case = any_mixed_case(edit rng, seed)
    case.machine.services_complete = is_complete
    var excused = copy case
    for edit term in excused.terms { term.maintenance.retain(required => required.task != "oil") }
    expected = decide(excused)
    if decide(case) != expected { relieved += 1 }

    days = case.machine.in_service.through(case.breakdown.date)
    case.machine.services += days.map(date => Service { task: "oil", date })
    expect (seed, decide(case)) == (seed, expected)
  }

  expect relieved > 1000
}

// ---- Where a schedule starts ----

test "the schedule starts again with a new part, or a new plan" {
  var case = serviced(twice_a_year, [], [failure("pump")])
  case.machine.replacements = [replaced("R1", "engine", "2025-12-01")]
  expect missing(case) == []

  case.machine.replacements = []
  case.terms = [Term { ..plan("2025-11-30"), maintenance: case.terms[0].maintenance }]
  expect missing(case) == [oil_between("2025-11-30", "2026-06-01")]
}

// A dealer's demonstrator, whose oil was changed when it was delivered with 600 hours.
fn demonstrator() -> Case {
  var case = serviced(every_500_hours, ["2025-01-01", "2025-09-01"])
  case.machine.readings += [reading("2025-01-01", 600), reading("2025-09-01", 1100)]
  case
}

test "the first interval counts from the meter at delivery" {
  var case = demonstrator()
  expect missing(case) == []
  expect decide(case).outcomes[0].verdict is :covered(_)

  case.machine.readings[1].usage = 599
  expect missing(case) == [oil_between("2025-01-01", "2025-09-01")]
}

test "the reading at delivery is asked for if the machine had been used before then" {
  var case = demonstrator()
  case.machine.readings[1] = reading("2024-10-01", 450)
  expect missing(case) == [reading_for("2025-01-01")]
}

test "with no reading from then or earlier, the meter at delivery is zero, even for a lapse" {
  var case = serviced(Limits { usage: 5000 }, ["2025-08-01"], failed: "2025-09-01")
  case.machine.services_complete = true
  case.machine.readings = [
    reading("2025-01-02", 900),
    reading("2025-08-01", 5500),
    reading("2025-09-01", 6000),
  ]
  expect told(case) == [pump_excluded, lapsed("oil", "2025-01-01", "2025-08-01")]

  case.machine.readings[0] = reading("2025-01-01", 900)
  expect told(case) == [acme_pays]
}

test "no maintenance is due on the day of delivery" {
  var case = serviced(every_500_hours, [], [failure("pump")], failed: "2025-01-01")
  expect missing(case) == []

  case.machine.readings.push(reading("2025-01-01", 600))
  expect missing(case) == []
}

// ---- Which failures it matters to ----

test "a gap matters only to a part that the task protects, and that failed from within" {
  expect missing(serviced(twice_a_year, [], [failure("cab")])) == []
  expect missing(serviced(twice_a_year, [], [failure("pump", :accident)])) == []
  expect missing(serviced(twice_a_year, [], [failure("pump", :misuse)])) == []
  expect missing(serviced(twice_a_year, [], [failure("cab"), damage("pump", "cab")])) == []
}

test "an assembly isn't held to the maintenance of a part inside it" {
  var case = serviced(twice_a_year, [], [failure("loader"), failure("engine")])
  case.machine.services_complete = true
  for edit failed in case.breakdown.failures { failed.charges = [:parts] }
  expect told(case) == [
    "loader, parts: covered by factory, and Acme pays",
    "engine, parts: excluded",
    lapsed("oil", "2025-01-01", "2026-06-01"),
  ]
}

test "a gap doesn't matter to an item that's excluded anyway" {
  expect missing(serviced(twice_a_year, [], [failure("belt"), failure("pump", :wear)])) == []
}

test "damage waits for the maintenance of its cause, even if that isn't claimed" {
  culprit = Failure { ..failure("pump"), charges: [] }
  expect missing(serviced(twice_a_year, [], [culprit, damage("cab", "pump")]))
    == [oil_between("2025-01-01", "2026-06-01")]
}
