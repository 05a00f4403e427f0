// Helpers that several test files share.
import time { Date }
import ./case {
  Breakdown, Cap, Case, Cause, Cents, CountsFrom, Factory, Failure, Guarantee, Machine, Plan,
  Prices, Replacement, Requirement, Service, Source, Term,
}
import ./coverage { decide }
import ./decision { Finding, Outcome }
import ./limits { Limits }
import ./parts { Part }
import ./meter { Reading, Usage }
import ./report { report }
import ./ruling { AgeLimit, MissingReading, MissingService, Record, Ruling, UsageLimit }

pub fn day(text: Str) -> Date { Date.parse(text) else panic("a test's dates are valid") }

pub fn reading(date: Str, usage: Usage) -> Reading { Reading { date: day(date), usage } }

pub fn service(task: Str, date: Str) -> Service { Service { task, date: day(date) } }

pub fn reading_for(date: Str) -> Record { :meter_reading(MissingReading { date: day(date) }) }

pub fn aged_out(months: Int, ended: Str) -> Ruling {
  :excludes(:age_limit(AgeLimit { months, ended: day(ended) }))
}

pub fn over_usage(limit: Int, used_at_least: Int) -> Ruling {
  :excludes(:usage_limit(UsageLimit { limit, used_at_least }))
}

// The whole report, so a test that compares it also sees any record that's asked for.
pub fn told(case: Case) -> List<Text> {
  text = report(decide(case))
  lines = text.strip_suffix("\n") else panic("a report ends with a line break")
  lines.split('\n').map(line => copy line)
}

pub const acme_pays = "pump, parts: covered by factory, and Acme pays"
pub const pump_excluded = "pump, parts: excluded"

pub fn failure_for(outcome: Outcome, case: Case) -> Failure {
  case.breakdown.failures.first_where(failure => failure.part == outcome.part)
    else panic("it was claimed")
}

pub fn term_for(finding: Finding, case: Case) -> Term {
  case.terms.first_where(term => term.id == finding.term) else panic("it's the case's")
}

// A loader that was new on 2025-01-01, and broke down on 2026-06-01 with 1,500 hours on its meter.
pub fn loader(terms: [Term], failures: [Failure]) -> Case {
  parts: List<Part> = [
    Part { id: "loader" },
    Part { id: "engine", parent: "loader" },
    Part { id: "pump", parent: "engine" },
    Part { id: "turbo", parent: "engine" },
    Part { id: "belt", parent: "engine" },
    Part { id: "cab", parent: "loader" },
  ]

  Case {
    machine: Machine {
      in_service: day("2025-01-01"),
      parts,
      readings: [reading("2026-06-01", 1500)],
    },
    terms,
    breakdown: Breakdown { date: day("2026-06-01"), failures },
  }
}

pub fn failure(part: Str, cause: Cause = :defect) -> Failure { Failure { part, cause } }

pub fn damage(part: Str, from: Str) -> Failure { failure(part, :damage_from(from)) }

pub fn parts_only(failed: Failure) -> Failure { Failure { ..failed, charges: [:parts] } }

// Covers the whole loader but its belt. Its cover for labor has ended by the day of the breakdown.
pub fn factory() -> Term {
  Term {
    id: "factory",
    payer: "Acme",
    kind: :factory(Factory { covers: ["loader"] }),
    parts: Limits { months: 24, usage: 2000 },
    labor: Limits { months: 12, usage: 2000 },
    excludes: ["belt"],
  }
}

// Covers the engine.
pub fn plan(bought: Str = "2025-06-01", counts_from: CountsFrom = :new) -> Term {
  Term {
    id: "plan",
    payer: "Shield",
    kind: :extended(Plan { covers: ["engine"], bought: day(bought), counts_from }),
    parts: Limits { months: 48, usage: 5000 },
    labor: Limits { months: 48, usage: 5000 },
  }
}

pub fn replaced(id: Str, part: Str, date: Str, source: Source = :genuine) -> Replacement {
  Replacement { id, part, date: day(date), source }
}

pub fn guarantee(replacement: Str) -> Term {
  Term {
    id: "guarantee-{replacement}",
    payer: "PartsCo",
    kind: :guarantee(Guarantee { replacement }),
    parts: Limits { months: 12, usage: 1000 },
    labor: Limits { months: 3 },
  }
}

// An engine's pump failed after 14 months and damaged the gasket, and its belt is worn. The factory
// still pays for parts, and the plan has all of its cap left.
pub fn engine_repair() -> Case {
  factory = Term {
    id: "factory",
    payer: "Acme",
    kind: :factory(Factory { covers: ["engine"] }),
    parts: Limits { months: 24 },
    labor: Limits { months: 12 },
    excludes: ["belt"],
  }

  plan = Term {
    ..extra_plan(),
    id: "plan",
    payer: "Shield",
    deductible: 10_000,
    percent: 80,
    cap: Cap { total: 500_000, used: 0 },
  }

  var parts: List<Part> = [Part { id: "engine" }]
  for id in ["pump", "gasket", "belt"] { parts.push(Part { id, parent: "engine" }) }

  failures: List<Failure> = [
    failure("pump"),
    damage("gasket", "pump"),
    parts_only(failure("belt", :wear)),
  ]

  Case {
    machine: Machine { in_service: day("2025-01-01"), parts },
    terms: [factory, plan],
    breakdown: Breakdown { date: day("2026-03-01"), failures },
  }
}

pub fn priced_repair() -> Case {
  var case = engine_repair()
  case.breakdown.failures[0].prices = Prices { parts: 90_000, labor: 30_000 }
  case.breakdown.failures[1].prices = Prices { parts: 12_001, labor: 60_000 }
  case.breakdown.failures[2].prices = Prices { parts: 4000 }
  case
}

// That repair, if the plan limits what it costs the customer.
pub fn limited_repair(customer_max: Cents = 20_000) -> Case {
  var case = priced_repair()
  case.terms[1].customer_max = customer_max
  case
}

// A second plan for that engine, which pays in full.
pub fn extra_plan() -> Term {
  Term {
    id: "extra",
    payer: "Zenith",
    kind: :extended(Plan { covers: ["engine"], bought: day("2025-01-01"), counts_from: :new }),
    parts: Limits { months: 60 },
    labor: Limits { months: 60 },
    excludes: ["belt"],
    resulting_damage: :own_parts,
  }
}

// ---- Maintenance ----

pub const twice_a_year = Limits { months: 6 }
pub const every_500_hours = Limits { usage: 500 }
pub const yearly_oil = Requirement { task: "oil", part: "engine", interval: Limits { months: 12 } }

// The loader, under a factory warranty that requires one task for the engine. It was done on these
// days. Unless a test says otherwise, only that task could keep Acme from paying.
pub fn serviced(
  interval: Limits,
  dates: [Str],
  failures: [Failure] = [parts_only(failure("pump"))],
  task: Str = "oil",
  failed: Str = "2026-06-01",
) -> Case {
  term = Term {
    ..factory(),
    parts: Limits { months: 60 },
    causes: [:defect, :accident, :misuse],
    resulting_damage: :own_parts,
    maintenance: [Requirement { task, part: "engine", interval }],
  }

  var case = loader([term], failures)
  case.machine.services = dates.map(date => service(task, date))
  case.breakdown.date = day(failed)
  case
}

// The air filter allows 500 hours until September, and the oil 500 from then on.
pub fn with_oil_and_air() -> Case {
  var case = serviced(every_500_hours, ["2025-03-01", "2025-09-01"])
  case.terms[0].maintenance.push(Requirement {
    task: "air",
    part: "pump",
    interval: every_500_hours,
  })

  for date in ["2025-09-01", "2026-03-01"] {
    case.machine.services.push(Service { task: "air", date: day(date) })
  }

  case
}

// Grease is due every 10 hours. The loader worked 12 on 3 January, and its pump failed on the 4th.
pub fn greased_on(dates: [Str], is_complete: Bool) -> Case {
  var case = serviced(Limits { usage: 10 }, dates, task: "grease", failed: "2025-01-04")
  case.machine.readings = [
    reading("2025-01-02", 8),
    reading("2025-01-03", 20),
    reading("2025-01-04", 28),
  ]
  case.machine.services_complete = is_complete
  case
}

pub fn missing(case: Case) -> List<Record> { decide(case).missing_records }

pub fn oil_between(after: Str, before: Str, on_record: Int? = none) -> Record {
  :service(MissingService { task: "oil", after: day(after), before: day(before), on_record })
}

pub fn lapsed(task: Str, after: Str, before: Str) -> Text {
  "  factory requires {task}, which wasn't done in time between {after} and {before}"
}
