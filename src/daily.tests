// Maintenance that falls due within a day or two. The meter has one value a day, so it can't show
// when in a day a service was done.
import random
import ./case { Case, Service }
import ./coverage { decide }
import ./helpers { acme_pays, lapsed, pump_excluded, reading, reading_for, service, serviced, told }
import ./limits { Limits }
import ./random_cases { any_mixed_case }

// Grease is due every 10 hours. The loader worked 12 on 3 January, and its pump failed on the 4th.
fn greased_on(dates: [Str], is_complete: Bool) -> Case {
  var case = serviced(Limits { usage: 10 }, dates, task: "grease", failed: "2025-01-04")
  case.machine.readings = [
    reading("2025-01-02", 8),
    reading("2025-01-03", 20),
    reading("2025-01-04", 28),
  ]
  case.machine.services_complete = is_complete
  case
}

test "an interval from one day to the next is in time, whatever the meter reads" {
  var case = greased_on(["2025-01-02", "2025-01-03"], each(false, true))
  expect told(case) == [acme_pays]

  case.machine.services.push(service("grease", "2025-01-03"))
  expect told(case) == [acme_pays]
}

test "so are a schedule's first and last intervals, and none needs a reading" {
  var case = greased_on(["2025-01-02", "2025-01-03"], each(false, true))
  case.machine.readings = [reading("2025-01-02", 24), reading("2025-01-04", 72)]
  expect told(case) == [acme_pays]

  case.machine.readings = []
  expect told(case) == [acme_pays]
}

test "a day with no service can still be a gap" {
  expect told(greased_on(["2025-01-02"], false)) == [
    "pump, parts: pending, until records are supplied",
    "  factory needs a record of grease between 2025-01-02 and 2025-01-04",
    "",
    "Missing records:",
    "  a record of grease between 2025-01-02 and 2025-01-04",
  ]
  expect told(greased_on(["2025-01-02"], true))
    == [pump_excluded, lapsed("grease", "2025-01-02", "2025-01-04")]
}

test "a longer interval is judged by its own readings, and not by the day that follows it" {
  var case = greased_on(["2025-01-03"], true)
  case.machine.readings = [reading("2025-01-04", 28)]
  expect decide(case).outcomes[0].verdict == :pending
  expect decide(case).missing_records == [reading_for("2025-01-03")]

  case.machine.readings.push(reading("2025-01-03", 10))
  expect told(case) == [acme_pays]

  case.machine.readings[1].usage = 11
  expect told(case) == [pump_excluded, lapsed("grease", "2025-01-01", "2025-01-03")]
}

test "a term's own usage limit still needs its reading, and still ends the cover" {
  var case = greased_on(["2025-01-02", "2025-01-03"], each(false, true))
  case.terms[0].parts = Limits { usage: 28 }
  expect told(case) == [pump_excluded, "  factory reached its usage limit of 28 (at least 28 used)"]

  case.machine.readings = []
  expect decide(case).missing_records == [reading_for("2025-01-04")]
}

test "a service on the day of the breakdown is part of the repair, so one before it goes a day early" {
  var case = serviced(Limits { usage: 5000 }, ["2025-09-01"], failed: "2025-09-01")
  case.machine.services_complete = true
  case.machine.readings = [reading("2025-08-31", 4900), reading("2025-09-01", 5200)]
  expect told(case) == [pump_excluded, lapsed("oil", "2025-01-01", "2025-09-01")]

  case.machine.readings[0].usage = 4950
  case.machine.services = [service("oil", "2025-08-31")]
  expect told(case) == [acme_pays]
}

// These two are the harm, whatever the rules are.
test "a task that's on record for every day is as good as not required" {
  is_complete = each(false, true)
  var relieved = 0
  for seed in 0..6000 {
    var rng = random.new(seed)
    var case = any_mixed_case(edit rng, seed)
    case.machine.services_complete = is_complete
    var excused = copy case
    for edit term in excused.terms { term.maintenance.retain(required => required.task != "oil") }
    expected = decide(excused)
    if decide(case) != expected { relieved += 1 }

    days = case.machine.in_service.through(case.breakdown.date)
    case.machine.services += days.map(date => Service { task: "oil", date })
    expect (seed, decide(case)) == (seed, expected)
  }

  expect relieved > 1000
}

test "a service is asked for only if there's a day in its gap that doesn't have one" {
  var asked = 0
  for seed in 0..12_000 {
    var rng = random.new(seed)
    case = any_mixed_case(edit rng, seed)
    for record in decide(case).missing_records {
      (tasks, after, before) = match record {
        :meter_reading(_) => continue
        :service(gap) => (List.filled(1, gap.task), gap.after, gap.before)
        :one_of_services(gap) => (gap.tasks, gap.after, gap.before)
      }

      days = after.through(before).filter(date => after < date < before)
      for task in tasks {
        has_room = days.any(date => not case.machine.services.has(Service { task, date }))
        expect (seed, has_room) == (seed, true)
        asked += 1
      }
    }
  }

  expect asked > 1000
}
