// Which records the desk is asked for when a service is missing. model_records.tests checks them
// against the model too.
import random
import ./case { Requirement, Service }
import ./coverage { decide }
import ./helpers {
  acme_pays, day, every_500_hours, greased_on, missing, oil_between, reading, reading_for, service,
  serviced, told, twice_a_year, with_oil_and_air,
}
import ./limits { Limits }
import ./random_cases { any_mixed_case }
import ./ruling { MissingOneOf, MissingService, Record }

// ---- A gap in one task's record ----

test "every gap is named, and neither a later service nor another task fills one" {
  var case = serviced(twice_a_year, ["2025-09-01", "2026-06-01", "2026-07-01"])
  case.machine.services.push(Service { task: "grease", date: day("2026-01-01") })
  expect missing(case)
    == [oil_between("2025-01-01", "2025-09-01"), oil_between("2025-09-01", "2026-06-01")]
  expect decide(case).outcomes[0].verdict == :pending
}

test "a service is asked for at once if the readings show that one is missing, but not where" {
  var case = serviced(every_500_hours, ["2025-06-01", "2025-12-01"])
  readings: List<Record> = [reading_for("2025-06-01"), reading_for("2025-12-01")]
  expect missing(case) == readings

  for usage in [1501, 1900] {
    case.machine.readings[0].usage = usage
    expect missing(case) == readings + [oil_between("2025-01-01", "2026-06-01", on_record: 2)]
  }
}

test "a gap is no wider than the readings make it, and two may overlap" {
  var case = serviced(every_500_hours, ["2025-03-01", "2025-06-01", "2025-12-01"])
  case.machine.readings = [reading("2025-03-01", 490), reading("2026-06-01", 1999)]
  expect missing(case).filter(record => record is :service(_))
    == [oil_between("2025-03-01", "2026-06-01", on_record: 2)]

  case = serviced(Limits { usage: 400 }, ["2025-06-01", "2025-12-01"])
  case.machine.readings = [reading("2025-09-01", 900), reading("2026-06-01", 1800)]
  expect missing(case).filter(record => record is :service(_)) == [
    oil_between("2025-01-01", "2025-12-01", on_record: 1),
    oil_between("2025-06-01", "2026-06-01", on_record: 1),
  ]
}

test "the readings at the ends of a gap are asked for with it" {
  var case = serviced(Limits { months: 12, usage: 500 }, [])
  case.machine.readings = []
  expect missing(case) == [reading_for("2026-06-01"), oil_between("2025-01-01", "2026-06-01")]

  // However the gap is filled, this meter can't have overrun an interval.
  case.machine.readings = [reading("2026-07-01", 500)]
  expect missing(case) == [oil_between("2025-01-01", "2026-06-01")]
}

test "so they are if the service that fills it would need none" {
  var case = greased_on(["2025-01-02"], false)
  case.machine.readings = [reading("2025-01-02", 8), reading("2025-01-03", 20)]
  gap = MissingService { task: "grease", after: day("2025-01-02"), before: day("2025-01-04") }
  expect decide(case).outcomes[0].verdict == :pending
  expect missing(case) == [reading_for("2025-01-04"), :service(gap)]

  case.machine.services.push(service("grease", "2025-01-03"))
  expect told(case) == [acme_pays]
}

test "records are listed interval by interval, each one's readings before its gap" {
  var case = serviced(Limits { months: 6, usage: 500 }, ["2025-08-01", "2026-03-01"])
  case.machine.readings = [reading("2025-10-01", 400), reading("2026-06-01", 1200)]
  expect missing(case) == [
    oil_between("2025-01-01", "2025-08-01"),
    reading_for("2025-08-01"),
    reading_for("2026-03-01"),
    oil_between("2025-08-01", "2026-03-01"),
  ]
}

// This is the harm, whatever the rules are: the desk is sent for a record that can't exist.
test "a service is asked for only if there's a day in its gap that doesn't have one" {
  var asked = 0
  for seed in 0..12_000 {
    var rng = random.new(seed)
    case = any_mixed_case(edit rng, seed)
    for record in decide(case).missing_records {
      (tasks, after, before) = match record {
        :meter_reading(_) => continue
        :service(gap) => (List.filled(1, gap.task), gap.after, gap.before)
        :one_of_services(gap) => (gap.tasks, gap.after, gap.before)
      }

      days = after.through(before).filter(date => after < date < before)
      for task in tasks {
        has_room = days.any(date => not case.machine.services.has(Service { task, date }))
        expect (seed, has_room) == (seed, true)
        asked += 1
      }
    }
  }

  expect asked > 1000
}

// ---- A gap that several tasks share ----

test "a service is asked for if the readings show that one is missing, but not of which task" {
  var case = with_oil_and_air()
  readings = ["2025-03-01", "2025-09-01", "2026-03-01"].map(reading_for)
  case.machine.readings[0].usage = 1000
  expect missing(case) == readings

  case.machine.readings[0].usage = 1001
  gap = MissingOneOf { tasks: ["oil", "air"], after: day("2025-01-01"), before: day("2026-06-01") }
  expect missing(case) == readings + [:one_of_services(gap)]
}

test "a task isn't offered as the missing one if its record would settle nothing" {
  var case = with_oil_and_air()
  case.machine.readings[0].usage = 1001
  for task in ["coolant", "grease"] {
    case.machine.services.push(Service { task, date: day("2025-07-01") })
    case.terms[0].maintenance.push(Requirement {
      task,
      part: "engine",
      interval: Limits { usage: 1000 },
    })
  }

  gap = MissingOneOf { tasks: ["oil", "air"], after: day("2025-01-01"), before: day("2026-06-01") }
  expect missing(case).filter(record => record is not :meter_reading(_)) == [:one_of_services(gap)]
}

test "of two such gaps, the one that's named is that of the tasks which the term lists first" {
  var case = with_oil_and_air()
  case.machine.readings[0].usage = 1001
  case.terms[0].maintenance.push(Requirement { ..case.terms[0].maintenance[1], task: "coolant" })
  case.machine.services += ["2025-09-01", "2026-03-01"].map(date => service("coolant", date))
  expect missing(case).last() is some(:one_of_services(MissingOneOf { tasks: ["oil", "air"], .. }))

  case.terms[0].maintenance.reverse()
  expect missing(case).last()
    is some(:one_of_services(MissingOneOf { tasks: ["coolant", "oil"], .. }))
}
