// An owner who does every service in time is never told that one is missing. These cases are built
// from that answer, a day at a time, so they share no rule with the code or with the model.
import random { Rng }
import time { Date }
import ./case { Case, CountsFrom, Requirement, Service, Term }
import ./coverage { decide }
import ./helpers { factory, failure, guarantee, loader, plan, replaced }
import ./limits { Limits }
import ./meter { Reading }
import ./random_cases { pick }

const longest_workday = 20

// Returns a case that has a reading for every day. Its term has no limits, so only maintenance
// could hold the item.
fn kept_up_case(edit rng: Rng, is_complete: Bool) -> Case {
  var case = loader([], [failure("pump")])
  case.machine.services_complete = is_complete
  delivered = case.machine.in_service
  days = List.filled_by(
    pick(edit rng, [1, 2, 30, 150]),
    n => delivered.plus_days(n) else panic("it's nearby"),
  )
  case.breakdown.date = days[days.size - 1]

  bought = "{pick(edit rng, [delivered, pick(edit rng, days)])}"
  fitted = "{pick(edit rng, [delivered, pick(edit rng, days)])}"
  plans = CountsFrom.all.map(counts_from => plan(bought, counts_from))
  term = pick(edit rng, plans + [factory(), guarantee("R1")])
  if term.kind is :guarantee(_) or rng.below(3) == 0 {
    case.machine.replacements = [replaced("R1", "pump", fitted)]
    if fitted == "{case.breakdown.date}" { case.breakdown.fitted_earlier_that_day = ["R1"] }
  }

  var usage = pick(edit rng, [0, 8, 600])
  case.machine.readings = []
  for date in days {
    case.machine.readings.push(Reading { date, usage })
    usage += rng.below(longest_workday + 1)
  }

  var maintenance = List<Requirement>()
  for task in ["oil", "air"] {
    hours = pick(edit rng, [longest_workday / 2, longest_workday, 100, 500])
    maintenance.push(Requirement {
      task,
      part: "engine",
      interval: Limits { months: 1, usage: hours },
    })

    case.machine.services += service_days(case.machine.readings, hours)
      .map(date => Service { task, date })
  }

  case.terms = [Term { ..term, parts: Limits {}, labor: Limits {}, maintenance }]
  case
}

// From delivery on, the owner has the task done every four weeks, or sooner if the next day's work
// would take it past its hours. If one day's work does, it's on record for that day and the last.
fn service_days(log: [Reading], hours: Int) -> List<Date> {
  var days = List<Date>(), last = 0
  for at in 1..log.size - 1 {
    if at - last == 28 or log[at + 1].usage - log[last].usage > hours {
      days.push(log[at].date)
      last = at
    }
  }

  days
}

// That owner is paid, unless the term is a plan that was bought on the day of the breakdown.
fn is_settled(case: Case) -> Bool {
  outcomes = decide(case).outcomes
  if case.terms[0].kind is :extended(plan) and plan.bought == case.breakdown.date {
    return outcomes.all(outcome => outcome.passed_over[0].ruling is :excludes(:not_begun(_)))
  }

  outcomes.all(outcome => outcome.verdict is :covered(_))
}

test "an owner who kept the schedule is paid, and is asked for nothing" {
  is_complete = each(false, true)
  for seed in 0..2000 {
    var rng = random.new(seed)
    case = kept_up_case(edit rng, is_complete)
    expect (seed, decide(case).missing_records) == (seed, [])
    expect is_settled(case)
  }
}

test "if that owner has lost some readings, supplying those that are asked for is enough" {
  is_complete = each(false, true)
  var held = 0
  for seed in 0..2000 {
    var rng = random.new(seed)
    var case = kept_up_case(edit rng, is_complete)
    log = copy case.machine.readings
    case.machine.readings = [log[0]] + log[1..].filter(_ => rng.below(10) == 0)

    asked = decide(case).missing_records
    for record in asked {
      :meter_reading(missing) = record else panic("seed {seed} asks for a service")
      case.machine.readings += log.filter(reading => reading.date == missing.date)
    }

    expect is_settled(case)
    if not asked.is_empty() { held += 1 }
  }

  expect held > 500
}
