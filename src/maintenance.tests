import ./case { Case, Failure, Term }
import ./coverage { decide }
import ./helpers {
  damage, day, failure, lapsed, plan, reading, reading_for, replaced, serviced, told,
}

const twice_a_year = Limits { months: 6 }
const every_500_hours = Limits { usage: 500 }

fn missing(case: Case) -> List<Record> { decide(case).missing_records }

fn oil_between(after: Str, before: Str, on_record: Int? = none) -> Record {
  :service(MissingService { task: "oil", after: day(after), before: day(before), on_record })
}

test "a service on the day that it's due is in time" {
  expect missing(serviced(twice_a_year, ["2026-01-01", "2025-07-01", "2025-07-01"])) == []
  expect missing(serviced(twice_a_year, ["2025-07-02", "2026-01-01"]))
    == [oil_between("2025-01-01", "2025-07-02")]
}

test "every gap is named, and neither a later service nor another task fills one" {
  var case = serviced(twice_a_year, ["2025-09-01", "2026-06-01", "2026-07-01"])
  case.machine.services.push(Service { task: "grease", date: day("2026-01-01") })
  expect missing(case)
    == [oil_between("2025-01-01", "2025-09-01"), oil_between("2025-09-01", "2026-06-01")]
  expect decide(case).outcomes[0].verdict == :pending
}

test "an interval in hours is judged by the readings at each service" {
  var case = serviced(every_500_hours, ["2025-06-01", "2025-12-01"])
  case.machine.readings.push(reading("2025-06-01", 500))
  expect missing(case) == [reading_for("2025-12-01")]

  case.machine.readings.push(reading("2025-12-01", 1000))
  expect missing(case) == []

  case.machine.readings[2].usage = 1001
  expect missing(case) == [oil_between("2025-06-01", "2025-12-01")]
}

test "a service is asked for at once if the readings show that one is missing, but not where" {
  var case = serviced(every_500_hours, ["2025-06-01", "2025-12-01"])
  readings: List<Record> = [reading_for("2025-06-01"), reading_for("2025-12-01")]
  expect missing(case) == readings

  for usage in [1501, 1900] {
    case.machine.readings[0].usage = usage
    expect missing(case) == readings + [oil_between("2025-01-01", "2026-06-01", on_record: 2)]
  }
}

test "a service that's entered twice counts once" {
  expect missing(serviced(every_500_hours, ["2025-06-01", "2025-06-01"]))
    == [reading_for("2025-06-01"), oil_between("2025-01-01", "2026-06-01", on_record: 1)]
}

test "a gap is no wider than the readings make it, and two may overlap" {
  var case = serviced(every_500_hours, ["2025-03-01", "2025-06-01", "2025-12-01"])
  case.machine.readings = [reading("2025-03-01", 490), reading("2026-06-01", 1999)]
  expect missing(case).filter(record => record is :service(_))
    == [oil_between("2025-03-01", "2026-06-01", on_record: 2)]

  case = serviced(Limits { usage: 400 }, ["2025-06-01", "2025-12-01"])
  case.machine.readings = [reading("2025-09-01", 900), reading("2026-06-01", 1800)]
  expect missing(case).filter(record => record is :service(_)) == [
    oil_between("2025-01-01", "2025-12-01", on_record: 1),
    oil_between("2025-06-01", "2026-06-01", on_record: 1),
  ]
}

// The air filter allows 500 hours until September, and the oil 500 from then on.
fn with_oil_and_air() -> Case {
  var case = serviced(every_500_hours, ["2025-03-01", "2025-09-01"])
  case.terms[0].maintenance.push(Requirement {
    task: "air",
    part: "pump",
    interval: every_500_hours,
  })

  for date in ["2025-09-01", "2026-03-01"] {
    case.machine.services.push(Service { task: "air", date: day(date) })
  }

  case
}

test "a service is asked for if the readings show that one is missing, but not of which task" {
  var case = with_oil_and_air()
  readings = ["2025-03-01", "2025-09-01", "2026-03-01"].map(reading_for)
  case.machine.readings[0].usage = 1000
  expect missing(case) == readings

  case.machine.readings[0].usage = 1001
  gap = MissingOneOf { tasks: ["oil", "air"], after: day("2025-01-01"), before: day("2026-06-01") }
  expect missing(case) == readings + [:one_of_services(gap)]
}

test "in a complete history, a lapse of one task or another names both" {
  var case = with_oil_and_air()
  case.machine.readings[0].usage = 1001
  case.machine.services_complete = true
  expect missing(case) == []
  expect told(case)[1] == lapsed("oil or air", "2025-01-01", "2026-06-01")
}

test "of several lapses, the one that's named is the earliest of the first task that has one" {
  var case = serviced(twice_a_year, ["2025-03-01", "2025-10-01"])
  case.machine.services_complete = true
  case.terms[0].maintenance.push(Requirement { task: "air", part: "pump", interval: twice_a_year })
  expect told(case)[1] == lapsed("oil", "2025-03-01", "2025-10-01")
}

test "a task isn't offered as the missing one if its record would settle nothing" {
  var case = with_oil_and_air()
  case.machine.readings[0].usage = 1001
  for task in ["coolant", "grease"] {
    case.machine.services.push(Service { task, date: day("2025-07-01") })
    case.terms[0].maintenance.push(Requirement {
      task,
      part: "engine",
      interval: Limits { usage: 1000 },
    })
  }

  gap = MissingOneOf { tasks: ["oil", "air"], after: day("2025-01-01"), before: day("2026-06-01") }
  expect missing(case).filter(record => record is not :meter_reading(_)) == [:one_of_services(gap)]
}

test "a task that a term spells in two ways is one task, in a gap that it shares" {
  var case = with_oil_and_air()
  case.machine.readings[0].usage = 1001
  case.terms[0].maintenance.push(Requirement {
    task: "Oil",
    part: "pump",
    interval: Limits { usage: 500 },
  })

  case.terms[0].maintenance[0].interval = Limits { usage: 1000 }
  gap = MissingOneOf { tasks: ["oil", "air"], after: day("2025-01-01"), before: day("2026-06-01") }
  expect missing(case).filter(record => record is not :meter_reading(_)) == [:one_of_services(gap)]
}

test "the readings at the ends of a gap are asked for with it" {
  var case = serviced(Limits { months: 12, usage: 500 }, [])
  case.machine.readings = []
  expect missing(case) == [reading_for("2026-06-01"), oil_between("2025-01-01", "2026-06-01")]

  // However the gap is filled, this meter can't have overrun an interval.
  case.machine.readings = [reading("2026-07-01", 500)]
  expect missing(case) == [oil_between("2025-01-01", "2026-06-01")]
}

test "an interval too large for any meter is never overrun" {
  var case = serviced(Limits { usage: Int.max_value() }, ["2025-06-01", "2025-12-01"])
  case.machine.readings[0].usage = Int.max_value()
  expect missing(case) == []
}

test "a gap matters only to a part that the task protects, and that failed from within" {
  expect missing(serviced(twice_a_year, [], [failure("cab")])) == []
  expect missing(serviced(twice_a_year, [], [failure("pump", :accident)])) == []
  expect missing(serviced(twice_a_year, [], [failure("pump", :misuse)])) == []
  expect missing(serviced(twice_a_year, [], [failure("cab"), damage("pump", "cab")])) == []
}

test "an assembly isn't held to the maintenance of a part inside it" {
  var case = serviced(twice_a_year, [], [failure("loader"), failure("engine")])
  case.machine.services_complete = true
  for edit failed in case.breakdown.failures { failed.charges = [:parts] }
  expect told(case) == [
    "loader, parts: covered by factory, and Acme pays",
    "engine, parts: excluded",
    lapsed("oil", "2025-01-01", "2026-06-01"),
  ]
}

test "a gap doesn't matter to an item that's excluded anyway" {
  expect missing(serviced(twice_a_year, [], [failure("belt"), failure("pump", :wear)])) == []
}

test "damage waits for the maintenance of its cause, even if that isn't claimed" {
  culprit = Failure { ..failure("pump"), charges: [] }
  expect missing(serviced(twice_a_year, [], [culprit, damage("cab", "pump")]))
    == [oil_between("2025-01-01", "2026-06-01")]
}

test "the schedule starts again with a new part, or a new plan" {
  var case = serviced(twice_a_year, [], [failure("pump")])
  case.machine.replacements = [replaced("R1", "engine", "2025-12-01")]
  expect missing(case) == []

  case.machine.replacements = []
  case.terms = [Term { ..plan("2025-11-30"), maintenance: case.terms[0].maintenance }]
  expect missing(case) == [oil_between("2025-11-30", "2026-06-01")]
}

// A dealer's demonstrator, whose oil was changed when it was delivered with 600 hours.
fn demonstrator() -> Case {
  var case = serviced(every_500_hours, ["2025-01-01", "2025-09-01"])
  case.machine.readings += [reading("2025-01-01", 600), reading("2025-09-01", 1100)]
  case
}

test "the first interval counts from the meter at delivery" {
  var case = demonstrator()
  expect missing(case) == []
  expect decide(case).outcomes[0].verdict is :covered(_)

  case.machine.readings[1].usage = 599
  expect missing(case) == [oil_between("2025-01-01", "2025-09-01")]
}

test "the reading at delivery is asked for if the machine had been used before then" {
  var case = demonstrator()
  case.machine.readings[1] = reading("2024-10-01", 450)
  expect missing(case) == [reading_for("2025-01-01")]
}

test "no maintenance is due on the day of delivery" {
  var case = serviced(every_500_hours, [], [failure("pump")], failed: "2025-01-01")
  expect missing(case) == []

  case.machine.readings.push(reading("2025-01-01", 600))
  expect missing(case) == []
}

test "a requirement on an unknown part is refused" {
  var case = serviced(twice_a_year, [])
  case.terms[0].maintenance[0].part = "wing"
  expect decide(case) fails :unknown_part("wing")
}
