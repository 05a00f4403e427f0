// Helpers that several test files share.
import time { Date }
import ./case {
  Breakdown, Case, Cause, CountsFrom, Factory, Failure, Guarantee, Machine, Plan, Replacement,
  Source, Term,
}
import ./limits { Limits }
import ./parts { Part }
import ./meter { Reading, Usage }
import ./ruling { AgeLimit, MissingReading, Record, Ruling, UsageLimit }

pub fn day(text: Str) -> Date { Date.parse(text) else panic("a test's dates are valid") }

pub fn reading(date: Str, usage: Usage) -> Reading { Reading { date: day(date), usage } }

pub fn reading_for(date: Str) -> Record { :meter_reading(MissingReading { date: day(date) }) }

pub fn aged_out(months: Int, ended: Str) -> Ruling {
  :excludes(:age_limit(AgeLimit { months, ended: day(ended) }))
}

pub fn used_up(limit: Int, used_at_least: Int) -> Ruling {
  :excludes(:usage_limit(UsageLimit { limit, used_at_least }))
}

// A loader that was new on 2025-01-01, and broke down on 2026-06-01 with 1,500 hours on its meter.
pub fn loader(terms: [Term], failures: [Failure]) -> Case {
  parts: List<Part> = [
    Part { id: "loader" },
    Part { id: "engine", parent: "loader" },
    Part { id: "pump", parent: "engine" },
    Part { id: "turbo", parent: "engine" },
    Part { id: "belt", parent: "engine" },
    Part { id: "cab", parent: "loader" },
  ]

  Case {
    machine: Machine {
      in_service: day("2025-01-01"),
      parts,
      readings: [reading("2026-06-01", 1500)],
    },
    terms,
    breakdown: Breakdown { date: day("2026-06-01"), failures },
  }
}

pub fn failure(part: Str, cause: Cause = :defect) -> Failure { Failure { part, cause } }

pub fn damage(part: Str, from: Str) -> Failure { failure(part, :damage_from(from)) }

// Covers the whole loader but its belt. Its cover for labor has ended by the day of the breakdown.
pub fn factory() -> Term {
  Term {
    id: "factory",
    payer: "Acme",
    kind: :factory(Factory { covers: ["loader"] }),
    parts: Limits { months: 24, usage: 2000 },
    labor: Limits { months: 12, usage: 2000 },
    excludes: ["belt"],
  }
}

// Covers the engine.
pub fn plan(bought: Str = "2025-06-01", counts_from: CountsFrom = :new) -> Term {
  Term {
    id: "plan",
    payer: "Shield",
    kind: :extended(Plan { covers: ["engine"], bought: day(bought), counts_from }),
    parts: Limits { months: 48, usage: 5000 },
    labor: Limits { months: 48, usage: 5000 },
  }
}

pub fn replaced(id: Str, part: Str, date: Str, source: Source = :genuine) -> Replacement {
  Replacement { id, part, date: day(date), source }
}

pub fn guarantee(replacement: Str) -> Term {
  Term {
    id: "guarantee-{replacement}",
    payer: "PartsCo",
    kind: :guarantee(Guarantee { replacement }),
    parts: Limits { months: 12, usage: 1000 },
    labor: Limits { months: 3 },
  }
}
