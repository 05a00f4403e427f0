// Draws small random cases, for the tests that compare `decide` with a model.
import random { Rng }
import time { Date }
import ./case {
  Breakdown, Cap, Case, Cause, Cents, Charge, CountsFrom, DamageClause, Factory, Failure, Guarantee,
  Kind, Machine, Plan, Prices, Replacement, Requirement, Service, Source, Term,
}
import ./helpers { day }
import ./limits { Limits }
import ./meter { Reading }
import ./parts { Part }

// A part's id is its path, and an assembly comes before what's in it.
pub const part_ids: List<Text> = ["m", "m/a", "m/b", "m/a/x", "m/a/y"]

pub fn pick<T: Copy + Owned>(edit rng: Rng, choices: [T]) -> T { choices[rng.below(choices.size)] }
fn one_in(edit rng: Rng, n: Int) -> Bool { rng.below(n) == 0 }

fn days_after(date: Date, count: Int) -> Date { date.plus_days(count) else panic("it's nearby") }

// Everything in a case happens on one of a few days. They begin near the end of a month, in a leap
// year's winter or another's, and often fall on or beside the day that a month is complete.
fn any_days(edit rng: Rng, count: Int) -> List<Date> {
  firsts = ["2023-12-01", "2024-01-01", "2024-02-01", "2024-03-01", "2025-02-01"].map(day)
  var days: List<Date> = [
    days_after(pick(edit rng, firsts), pick(edit rng, [-4, -3, -2, -1, 0, 14])),
  ]
  for at in 0..count - 1 {
    days.push(days_after(days[at], pick(edit rng, [1, 1, 28, 29, 30, 30, 31, 31])))
  }

  days
}

fn any_limits(edit rng: Rng, most: Int) -> Limits {
  Limits {
    months: if one_in(edit rng, 2) { none } else { 1 + rng.below(most + 1) },
    usage: if one_in(edit rng, 3) { none } else { 1 + rng.below(most) },
  }
}

fn any_machine(edit rng: Rng, days: [Date]) -> Machine {
  parts = part_ids.map(id => Part { id, parent: if id == "m" { none } else { id.cut_last('/').0 } })
  var machine = Machine { in_service: days[pick(edit rng, [0, 0, 1])], parts }, usage = 0
  for date in days {
    if usage < 3 { usage += rng.below(2) }
    if one_in(edit rng, 2) { machine.readings.push(Reading { date, usage }) }
    if one_in(edit rng, 8) { machine.resales.push(date) }
    if one_in(edit rng, 2) {
      machine.services.push(Service { task: pick(edit rng, ["oil", "oil", "air"]), date })
    }
  }

  for n in 0..rng.below(4) {
    part = pick(edit rng, part_ids)
    source = pick(edit rng, Source.all)
    machine.replacements.push(Replacement { id: "R{n}", part, date: pick(edit rng, days), source })
  }

  rng.shuffle(edit machine.parts)
  rng.shuffle(edit machine.readings)
  rng.shuffle(edit machine.services)
  machine
}

fn any_term(edit rng: Rng, id: Str, machine: Machine, days: [Date]) -> Term {
  var covers: List<Text> = [pick(edit rng, ["m", "m", "m/a"]), pick(edit rng, part_ids)]
  covers_aftermarket = one_in(edit rng, 3)
  kind: Kind = if one_in(edit rng, 2) and not machine.replacements.is_empty() {
    job = pick(edit rng, machine.replacements)
    covers = [job.part]
    :guarantee(Guarantee { replacement: job.id })
  } else if one_in(edit rng, 2) {
    :factory(Factory { covers, covers_aftermarket })
  } else {
    counts_from = pick(edit rng, CountsFrom.all)
    :extended(Plan { covers, bought: pick(edit rng, days), counts_from, covers_aftermarket })
  }

  var term = Term { id, payer: "payer of {id}", kind, transferable: one_in(edit rng, 2) }
  if not one_in(edit rng, 6) { term.parts = any_limits(edit rng, 3) }
  if not one_in(edit rng, 6) { term.labor = any_limits(edit rng, 3) }
  if one_in(edit rng, 2) { term.causes = [:defect, :wear, :accident] }
  term.excludes = part_ids.filter(part => not covers.has(part) and one_in(edit rng, 6))
  term.resulting_damage = pick(edit rng, DamageClause.all)
  for task in ["oil", "air"] {
    if not one_in(edit rng, 3) { continue }
    term.maintenance.push(Requirement {
      task,
      part: pick(edit rng, part_ids),
      interval: any_limits(edit rng, 2),
    })
  }

  term
}

fn any_breakdown(edit rng: Rng, machine: Machine, days: [Date]) -> Breakdown {
  var breakdown = Breakdown { date: pick(edit rng, days), failures: [] }, parts = copy part_ids
  rng.shuffle(edit parts)
  for at in 0..=rng.below(parts.size) {
    cause: Cause = if at > 0 and one_in(edit rng, 2) {
      :damage_from(parts[rng.below(at)])
    } else {
      pick<Cause>(edit rng, [:defect, :defect, :defect, :wear, :accident, :misuse])
    }

    charges = Charge.all.filter(_ => not one_in(edit rng, 5))
    breakdown.failures.push(Failure { part: parts[at], cause, charges })
  }

  rng.shuffle(edit breakdown.failures)
  for job in machine.replacements {
    if job.date == breakdown.date and one_in(edit rng, 2) {
      breakdown.fitted_earlier_that_day.push(job.id)
    }
  }

  breakdown
}

pub fn any_case(edit rng: Rng) -> Case {
  days = any_days(edit rng, 5)
  machine = any_machine(edit rng, days)
  terms = List.filled_by(1 + rng.below(4), n => any_term(edit rng, "T{n}", machine, days))
  Case { machine, terms, breakdown: any_breakdown(edit rng, machine, days) }
}

// The same task, with any of its letters as capitals, and maybe white space at either end.
pub fn any_spelling(edit rng: Rng, task: Str) -> Text {
  spaces: List<Text> = ["", "", " ", "\t ", "\r\n"]
  var spelling = pick(edit rng, spaces)
  for at in 0..task.size {
    letter = task[at..at + 1]
    spelling.add(if one_in(edit rng, 2) { letter.upper_ascii() } else { letter })
  }

  spelling + pick(edit rng, spaces)
}

// Spells each service's task, and each requirement's, in a way of its own.
pub fn respell_tasks(edit rng: Rng, edit case: Case) {
  for edit service in case.machine.services { service.task = any_spelling(edit rng, service.task) }
  for edit term in case.terms {
    for edit required in term.maintenance { required.task = any_spelling(edit rng, required.task) }
  }
}

// Gives half of the terms a cap, which is often just short of used up, just used up or overdrawn.
pub fn add_caps(edit rng: Rng, edit case: Case) {
  for edit term in case.terms {
    if one_in(edit rng, 2) { continue }
    total = pick(edit rng, [0, 1, 300, 1000, 100_000_000_000 - 1])
    used = pick(edit rng, [0, 0, total / 2, max(total - 1, 0), total, total + 1])
    term.cap = Cap { total, used }
  }
}

fn any_cents(edit rng: Rng) -> Cents {
  if one_in(edit rng, 4) { pick(edit rng, [0, 1, 100_000_000_000]) } else { rng.below(500) }
}

// Gives every claimed item a price, and the terms their money rules. Terms often share a payer.
fn add_money(edit rng: Rng, edit case: Case) {
  add_caps(edit rng, edit case)
  for edit term in case.terms {
    term.payer = pick(edit rng, ["Acme", "Shield"])
    if one_in(edit rng, 2) { term.deductible = any_cents(edit rng) }
    if one_in(edit rng, 2) { term.percent = 1 + rng.below(100) }
  }

  for edit failure in case.breakdown.failures {
    failure.prices = Prices {
      parts: if failure.charges.has(:parts) { any_cents(edit rng) } else { none },
      labor: if failure.charges.has(:labor) { any_cents(edit rng) } else { none },
    }
  }

  for edit term in case.terms {
    if one_in(edit rng, 2) { term.customer_max = any_cents(edit rng) }
  }
}

// A case that turns on maintenance alone. Its machine works hard, and has many services and few
// readings.
fn any_serviced_case(edit rng: Rng) -> Case {
  days = any_days(edit rng, 6)
  tasks = ["oil", "air", "coolant"]
  var machine = Machine { in_service: days[0], parts: [Part { id: "m" }] }, usage = 0
  for date in days[1..] {
    usage += rng.below(3)
    if one_in(edit rng, 5) or (date == days[5] and not one_in(edit rng, 8)) {
      machine.readings.push(Reading { date, usage })
    }

    for task in tasks {
      if not one_in(edit rng, 3) { machine.services.push(Service { task, date }) }
    }
  }

  // The term requires two of the tasks or all three, and may give one of them a second interval.
  required = tasks.first_items(2 + rng.below(2)) + tasks.filter(_ => one_in(edit rng, 10))
  maintenance = required.map(task => Requirement {
    task,
    part: "m",
    interval: Limits {
      months: if one_in(edit rng, 6) { 2 } else { none },
      usage: 1 + rng.below(3),
    },
  })

  counts_from = pick(edit rng, CountsFrom.all)
  kind = Kind.extended(Plan { covers: ["m"], bought: days[rng.below(2)], counts_from })
  Case {
    machine,
    terms: [Term { id: "T", payer: "payer of T", kind, parts: Limits {}, maintenance }],
    breakdown: Breakdown { date: days[5], failures: [Failure { part: "m", cause: :defect }] },
  }
}

// Every so many seeds, the case turns on maintenance alone. The others get any case.
pub fn any_mixed_case(edit rng: Rng, seed: Int, period: Int = 2) -> Case {
  if seed % period == 0 { any_serviced_case(edit rng) } else { any_case(edit rng) }
}

// ---- A case for each seed ----

// One case in three turns on maintenance, and tasks are spelled in many ways.
pub fn respelled_case(seed: Int) -> Case {
  var rng = random.new(seed)
  var case = any_mixed_case(edit rng, seed, period: 3)
  respell_tasks(edit rng, edit case)
  case
}

// Every item has a price, and every other case has a complete history.
pub fn case_with_money(seed: Int) -> Case {
  var rng = random.new(seed)
  var case = any_case(edit rng)
  case.machine.services_complete = seed % 2 == 0
  add_money(edit rng, edit case)
  case
}
