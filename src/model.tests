// Compares `decide` with a slow model, on small random cases. The model has no ranges: it tries
// every way that the meter could really have run, and a term covers an item if it does in them all.
import random { Rng }
import time { Date }
import ./case {
  Breakdown, Case, Cause, Charge, CountsFrom, DamageClause, Factory, Failure, Guarantee, Kind,
  Machine, Plan, Replacement, Requirement, Service, Source, Term,
}
import ./coverage { decide }
import ./decision { Outcome }
import ./limits { Limits }
import ./meter { Reading }
import ./parts { Part }

// Everything happens on one of five days, a month apart. Readings and limits go up to 3, so a meter
// that goes up to 6 can reach any limit from any reading.
const day_count = 5
const top_usage = 6

// A part's id is its path, and an assembly comes before what's in it.
const part_ids: List<Text> = ["m", "m/a", "m/b", "m/a/x", "m/a/y"]

fn date_of(day: Int) -> Date { Date.of(2025, day + 1, 15) else panic("there are few days") }
fn day_of(date: Date) -> Int { date.month - 1 }
fn is_within(part: Str, assembly: Str) -> Bool { part.starts_with(assembly) }

// ---- The model ----

// The true usage on each day.
type World = List<Int>

fn possible_worlds(readings: [Reading]) -> List<World> {
  var worlds: List<World> = [[]]
  for day in 0..day_count {
    var longer = List<World>()
    for world in worlds {
      for usage in (world.last() else 0)..=top_usage {
        if readings.all(reading => day_of(reading.date) != day or reading.usage == usage) {
          longer.push(world + [usage])
        }
      }
    }

    worlds = longer
  }

  worlds
}

// Replays the workshop's days, to see which replacement the part came from.
fn installed(case: Case, part: Str) -> Replacement? {
  var current: Replacement? = none
  for day in 0..=day_of(case.breakdown.date) {
    for position in part_ids {
      for job in case.machine.replacements {
        is_repair =
          job.date == case.breakdown.date and not case.breakdown.fitted_earlier_that_day.has(job.id)
        if day_of(job.date) == day
            and job.part == position
            and is_within(part, position)
            and not is_repair {
          current = job
        }
      }
    }
  }

  current
}

// A term, with the differences between the kinds spelled out.
data Contract { term: Term, covers: List<Text>, first_day: Int, counts_from_new: Bool }

fn contract(case: Case, term: Term) -> Contract {
  new = day_of(case.machine.in_service)
  match term.kind {
    :factory(factory) => Contract {
      term,
      covers: factory.covers,
      first_day: new,
      counts_from_new: true,
    }
    :extended(plan) => {
      first_day = max(new, day_of(plan.bought))
      Contract { term, covers: plan.covers, first_day, counts_from_new: plan.counts_from == :new }
    }
    :guarantee(guarantee) => {
      job = case.machine.replacements.first_where(job => job.id == guarantee.replacement)
        else panic("it was drawn from these")
      Contract {
        term,
        covers: [job.part],
        first_day: max(new, day_of(job.date)),
        counts_from_new: false,
      }
    }
  }
}

// A longer path is a nearer mention.
fn nearest(mentions: [Text], part: Str) -> Int {
  mentions.filter(mention => is_within(part, mention)).map(mention => Int(mention.size)).max()
    else 0
}

fn is_own_part(case: Case, contract: Contract, part: Str) -> Bool {
  job = installed(case, part)
  is_genuine = job?.source != :aftermarket
  nearest(contract.covers, part) > 0 and match contract.term.kind {
    :factory(factory) => is_genuine or factory.covers_aftermarket
    :extended(plan) => is_genuine or plan.covers_aftermarket
    :guarantee(guarantee) => job?.id == guarantee.replacement
  }
}

// Follows the causes back, and returns the first failure if the term's wording reaches every link.
fn covered_root(case: Case, contract: Contract, failure: Failure) -> Failure? {
  term = contract.term
  if nearest(term.excludes, failure.part) > nearest(contract.covers, failure.part) { return none }

  is_own = is_own_part(case, contract, failure.part)
  :damage_from(part) = failure.cause else {
    return if is_own and term.causes.has(failure.cause) { failure } else { none }
  }

  if term.resulting_damage == :not_covered or (term.resulting_damage == :own_parts and not is_own) {
    return none
  }

  covered_root(case, contract, try case.breakdown.failures.first_where(other => other.part == part))
}

fn is_in_force(case: Case, contract: Contract, charge: Charge, world: World) -> Bool {
  limits =
    (if charge == :parts { contract.term.parts } else { contract.term.labor }) else return false
  today = day_of(case.breakdown.date)
  was_sold = case.machine.resales.any(sale => contract.first_day < day_of(sale) <= today)
  age = today
    - if contract.counts_from_new { day_of(case.machine.in_service) } else { contract.first_day }
  usage = world[today] - if contract.counts_from_new { 0 } else { world[contract.first_day] }
  today >= contract.first_day
    and (contract.term.transferable or not was_sold)
    and (limits.months is none or age < (limits.months else 0))
    and (limits.usage is none or usage < (limits.usage else 0))
}

fn was_maintained(case: Case, contract: Contract, root: Failure, world: World) -> Bool {
  if root.cause is :accident | :misuse { return true }

  first_day =
    max(contract.first_day, installed(case, root.part).map(job => day_of(job.date)) else 0)
  is_new = contract.counts_from_new and first_day == day_of(case.machine.in_service)
  for requirement in contract.term.maintenance {
    if not is_within(root.part, requirement.part) { continue }

    var last_day = first_day, last_usage = if is_new { 0 } else { world[first_day] }
    for day in first_day..=day_of(case.breakdown.date) {
      if requirement.interval.months is some(months) and day - last_day > months { return false }
      if requirement.interval.usage is some(usage) and world[day] - last_usage > usage {
        return false
      }

      if day > first_day
          and case.machine.services.has(Service { task: requirement.task, date: date_of(day) }) {
        last_day = day
        last_usage = world[day]
      }
    }
  }

  true
}

// The term that pays, and those before it that depend on missing records.
data Answer { paying: Text? = none, waiting: List<Text> = [] }

fn model_answer(case: Case, failure: Failure, charge: Charge, worlds: [World]) -> Answer {
  in_order = case.terms.filter(term => term.kind is :guarantee(_))
    + case.terms.filter(term => term.kind is :factory(_))
    + case.terms.filter(term => term.kind is :extended(_))

  var waiting = List<Text>()
  for term in in_order {
    terms = contract(case, term)
    root = covered_root(case, terms, failure) else continue
    if worlds.all(
      world => is_in_force(case, terms, charge, world) and was_maintained(case, terms, root, world)
    ) {
      return Answer { paying: term.id, waiting }
    }

    if worlds.any(world => is_in_force(case, terms, charge, world)) { waiting.push(term.id) }
  }

  Answer { waiting }
}

// ---- Random cases ----

fn pick<T: Copy + Owned>(edit rng: Rng, choices: [T]) -> T { choices[rng.below(choices.size)] }
fn one_in(edit rng: Rng, n: Int) -> Bool { rng.below(n) == 0 }
fn any_date(edit rng: Rng) -> Date { date_of(rng.below(day_count)) }

fn any_limits(edit rng: Rng, most: Int) -> Limits {
  Limits {
    months: if one_in(edit rng, 2) { none } else { 1 + rng.below(most + 1) },
    usage: if one_in(edit rng, 3) { none } else { 1 + rng.below(most) },
  }
}

fn any_machine(edit rng: Rng) -> Machine {
  parts = part_ids.map(id => Part { id, parent: if id == "m" { none } else { id.cut_last('/').0 } })
  var machine = Machine { in_service: date_of(pick(edit rng, [0, 0, 1])), parts }, usage = 0
  for day in 0..day_count {
    date = date_of(day)
    if usage < 3 { usage += rng.below(2) }
    if one_in(edit rng, 2) { machine.readings.push(Reading { date, usage }) }
    if one_in(edit rng, 8) { machine.resales.push(date) }
    if one_in(edit rng, 2) {
      machine.services.push(Service { task: pick(edit rng, ["oil", "oil", "air"]), date })
    }
  }

  for n in 0..rng.below(4) {
    part = pick(edit rng, part_ids)
    source = pick(edit rng, Source.all)
    machine.replacements.push(Replacement { id: "R{n}", part, date: any_date(edit rng), source })
  }

  rng.shuffle(edit machine.parts)
  rng.shuffle(edit machine.readings)
  rng.shuffle(edit machine.services)
  machine
}

fn any_term(edit rng: Rng, id: Str, machine: Machine) -> Term {
  var covers: List<Text> = [pick(edit rng, ["m", "m", "m/a"]), pick(edit rng, part_ids)]
  covers_aftermarket = one_in(edit rng, 3)
  kind: Kind = if one_in(edit rng, 2) and not machine.replacements.is_empty() {
    job = pick(edit rng, machine.replacements)
    covers = [job.part]
    :guarantee(Guarantee { replacement: job.id })
  } else if one_in(edit rng, 2) {
    :factory(Factory { covers, covers_aftermarket })
  } else {
    counts_from = pick(edit rng, CountsFrom.all)
    :extended(Plan { covers, bought: any_date(edit rng), counts_from, covers_aftermarket })
  }

  var term = Term { id, payer: "payer of {id}", kind, transferable: one_in(edit rng, 2) }
  if not one_in(edit rng, 6) { term.parts = any_limits(edit rng, 3) }
  if not one_in(edit rng, 6) { term.labor = any_limits(edit rng, 3) }
  if one_in(edit rng, 2) { term.causes = [:defect, :wear, :accident] }
  term.excludes = part_ids.filter(part => not covers.has(part) and one_in(edit rng, 6))
  term.resulting_damage = pick(edit rng, DamageClause.all)
  for task in ["oil", "air"] {
    if not one_in(edit rng, 3) { continue }
    term.maintenance.push(Requirement {
      task,
      part: pick(edit rng, part_ids),
      interval: any_limits(edit rng, 2),
    })
  }

  term
}

fn any_breakdown(edit rng: Rng, machine: Machine) -> Breakdown {
  var breakdown = Breakdown { date: any_date(edit rng), failures: [] }, parts = copy part_ids
  rng.shuffle(edit parts)
  for at in 0..=rng.below(parts.size) {
    cause: Cause = if at > 0 and one_in(edit rng, 2) {
      :damage_from(parts[rng.below(at)])
    } else {
      pick<Cause>(edit rng, [:defect, :defect, :defect, :wear, :accident, :misuse])
    }

    charges = Charge.all.filter(_ => not one_in(edit rng, 5))
    breakdown.failures.push(Failure { part: parts[at], cause, charges })
  }

  rng.shuffle(edit breakdown.failures)
  for job in machine.replacements {
    if job.date == breakdown.date and one_in(edit rng, 2) {
      breakdown.fitted_earlier_that_day.push(job.id)
    }
  }

  breakdown
}

fn any_case(edit rng: Rng) -> Case {
  machine = any_machine(edit rng)
  terms = List.filled_by(1 + rng.below(4), n => any_term(edit rng, "T{n}", machine))
  Case { machine, terms, breakdown: any_breakdown(edit rng, machine) }
}

// ---- The tests ----

fn answer_in(outcome: Outcome) -> Answer {
  waiting =
    outcome.passed_over.filter(finding => finding.ruling is :needs(_)).map(finding => finding.term)
  :covered(cover) = outcome.verdict else {
    expect (outcome.verdict == :pending) == not waiting.is_empty()
    return Answer { waiting }
  }

  expect cover.payer == "payer of {cover.term}"
  Answer { paying: cover.term, waiting }
}

test "every item gets the model's answer" {
  var paid = 0, damage_paid = 0, waiting = 0, denied = 0
  for seed in 0..6000 {
    var rng = random.new(seed)
    case = any_case(edit rng)
    worlds = possible_worlds(case.machine.readings)
    var expected = List<(Text, Charge, Answer)>()
    for failure in case.breakdown.failures {
      for charge in failure.charges {
        answer = model_answer(case, failure, charge, worlds)
        expected.push((failure.part, charge, answer))
        if answer.paying is not none { paid += 1 }
        if answer.paying is not none and failure.cause is :damage_from(_) { damage_paid += 1 }
        if not answer.waiting.is_empty() { waiting += 1 }
        if answer == Answer {} { denied += 1 }
      }
    }

    actual =
      decide(case).outcomes.map(outcome => (outcome.part, outcome.charge, answer_in(outcome)))
    expect (seed, actual) == (seed, expected)
  }

  // The comparison would show little if the cases all came out one way.
  expect paid > 1000 and damage_paid > 200 and waiting > 1000 and denied > 1000
}

test "the readings that are asked for are unknown, and are all that it takes" {
  for seed in 0..6000 {
    var rng = random.new(seed)
    var case = any_case(edit rng)
    worlds = possible_worlds(case.machine.readings)
    truth = pick(edit rng, worlds)
    for record in decide(case).missing_records {
      :meter_reading(missing) = record else continue
      day = day_of(missing.date)
      expect worlds.any(world => world[day] != truth[day])
      case.machine.readings.push(Reading { date: missing.date, usage: truth[day] })
    }

    expect decide(case).missing_records.all(record => record is :service(_))
  }
}
