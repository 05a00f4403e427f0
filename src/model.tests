// Compares `decide` with a slow model, on small random cases. The model has no ranges: it tries
// every way that the meter could really have run, and a term covers an item if it does in them all.
import random
import time { Date }
import ./case { Case, Charge, Failure, Replacement, Term }
import ./coverage { decide }
import ./decision { Outcome }
import ./meter { Reading }
import ./random_cases { add_caps, any_case, part_ids, pick, respell_tasks }

pub fn is_within(part: Str, assembly: Str) -> Bool { part.starts_with(assembly) }

// ---- The model ----

// The same day of a later month, or if that month is too short, the first of the next.
pub fn anniversary(date: Date, months: Int) -> Date {
  count = date.year * 12 + date.month - 1 + months
  Date.of(count / 12, count % 12 + 1, date.day)
    else Date.of(count / 12, count % 12 + 2, 1)
    else panic("December isn't short")
}

pub fn days_between(from: Date, to: Date) -> Int { to.day_number() - from.day_number() }

// The random cases spell their tasks in ASCII.
pub fn is_same_task(a: Str, b: Str) -> Bool { a.trim().equals_no_case_ascii(b.trim()) }

// The days on which the meter could matter, in order.
fn days_in(case: Case) -> List<Date> {
  machine = case.machine
  var days: List<Date> = [machine.in_service, case.breakdown.date]
  days += machine.readings.map(reading => reading.date)
  days += machine.replacements.map(job => job.date)
  days += machine.services.map(service => service.date)
  for term in case.terms {
    if term.kind is :extended(plan) { days.push(plan.bought) }
  }

  days.sort()
  days.dedup()
  days
}

// The true usage on each of those days.
pub type World = List<Reading>

pub fn usage_on(world: World, date: Date) -> Int {
  world.last_where(reading => reading.date <= date)?.usage else 0
}

pub fn possible_worlds(case: Case) -> List<World> {
  // Limits and intervals go up to 3, so this lets the meter pass any of them from any reading.
  top_usage = max(6, 4 + (case.machine.readings.map(reading => reading.usage).max() else 0))
  var worlds: List<World> = [[]]
  for date in days_in(case) {
    var longer = List<World>()
    for world in worlds {
      for usage in usage_on(world, date)..=top_usage {
        if case.machine.readings.all(reading => reading.date != date or reading.usage == usage) {
          longer.push(world + [Reading { date, usage }])
        }
      }
    }

    worlds = longer
  }

  worlds
}

// Replays the workshop's days, to see which replacement the part came from.
pub fn installed(case: Case, part: Str) -> Replacement? {
  var current: Replacement? = none
  for day in days_in(case).filter(day => day <= case.breakdown.date) {
    for position in part_ids {
      for job in case.machine.replacements {
        is_repair =
          job.date == case.breakdown.date and not case.breakdown.fitted_earlier_that_day.has(job.id)
        if job.date == day
            and job.part == position
            and is_within(part, position)
            and not is_repair {
          current = job
        }
      }
    }
  }

  current
}

// A term, with the differences between the kinds spelled out.
pub data Contract { term: Term, covers: List<Text>, first_day: Date, counts_from_new: Bool }

pub fn contract_for(case: Case, term: Term) -> Contract {
  new = case.machine.in_service
  match term.kind {
    :factory(factory) => Contract {
      term,
      covers: factory.covers,
      first_day: new,
      counts_from_new: true,
    }
    :extended(plan) => {
      first_day = max(new, plan.bought)
      Contract { term, covers: plan.covers, first_day, counts_from_new: plan.counts_from == :new }
    }
    :guarantee(guarantee) => {
      job = case.machine.replacements.first_where(job => job.id == guarantee.replacement)
        else panic("it was drawn from these")
      Contract { term, covers: [job.part], first_day: max(new, job.date), counts_from_new: false }
    }
  }
}

// A plan covers breakdowns from the day after it was bought, or from delivery if that's later.
pub fn first_covered_day(case: Case, contract: Contract) -> Date {
  :extended(plan) = contract.term.kind else return contract.first_day
  max(case.machine.in_service, Date.from_day_number(plan.bought.day_number() + 1))
}

// A longer path is a nearer mention.
pub fn nearest(mentions: [Text], part: Str) -> Int {
  mentions.filter(mention => is_within(part, mention)).map(mention => Int(mention.size)).max()
    else 0
}

pub fn is_own_part(case: Case, contract: Contract, part: Str) -> Bool {
  job = installed(case, part)
  is_genuine = job?.source != :aftermarket
  nearest(contract.covers, part) > 0 and match contract.term.kind {
    :factory(factory) => is_genuine or factory.covers_aftermarket
    :extended(plan) => is_genuine or plan.covers_aftermarket
    :guarantee(guarantee) => job?.id == guarantee.replacement
  }
}

// Follows the causes back, and returns the first failure if the term's wording reaches every link.
pub fn covered_root(case: Case, contract: Contract, failure: Failure) -> Failure? {
  term = contract.term
  if nearest(term.excludes, failure.part) > nearest(contract.covers, failure.part) { return none }

  is_own = is_own_part(case, contract, failure.part)
  :damage_from(part) = failure.cause else {
    return if is_own and term.causes.has(failure.cause) { failure } else { none }
  }

  if term.resulting_damage == :not_covered or (term.resulting_damage == :own_parts and not is_own) {
    return none
  }

  covered_root(case, contract, try case.breakdown.failures.first_where(other => other.part == part))
}

pub fn is_paid_out(term: Term) -> Bool { term.cap is some(cap) and not cap.used < cap.total }

pub fn is_in_force(case: Case, contract: Contract, charge: Charge, world: World) -> Bool {
  limits =
    (if charge == :parts { contract.term.parts } else { contract.term.labor }) else return false
  today = case.breakdown.date
  was_sold = case.machine.resales.any(sale => contract.first_day < sale <= today)
  born = if contract.counts_from_new { case.machine.in_service } else { contract.first_day }
  usage = usage_on(world, today) - if contract.counts_from_new { 0 } else { usage_on(world, born) }
  today >= first_covered_day(case, contract)
    and not is_paid_out(contract.term)
    and (contract.term.transferable or not was_sold)
    and (limits.months is none or today < anniversary(born, limits.months else 0))
    and (limits.usage is none or usage < (limits.usage else 0))
}

// Whether a schedule that runs from this day takes the machine to have been delivered unused.
pub fn starts_from_zero(case: Case, contract: Contract, first_day: Date) -> Bool {
  contract.counts_from_new
    and first_day == case.machine.in_service
    and first_day < case.breakdown.date
    and case.machine.readings.all(reading => reading.date > first_day or reading.usage == 0)
}

pub fn was_maintained(case: Case, contract: Contract, root: Failure, world: World) -> Bool {
  if root.cause is :accident | :misuse { return true }

  first_day = max(contract.first_day, installed(case, root.part)?.date else contract.first_day)
  is_new = starts_from_zero(case, contract, first_day)
  for requirement in contract.term.maintenance {
    if not is_within(root.part, requirement.part) { continue }

    var last_day = first_day, last_usage = if is_new { 0 } else { usage_on(world, first_day) }
    for now in world {
      if not first_day <= now.date <= case.breakdown.date { continue }
      if requirement.interval.months is some(months) and now.date > anniversary(last_day, months) {
        return false
      }

      // Until the next day is over, it's in time whatever the meter reads.
      if requirement.interval.usage is some(usage)
          and now.usage - last_usage > usage
          and days_between(last_day, now.date) > 1 {
        return false
      }

      was_done = case.machine.services.any(
        service => service.date == now.date and is_same_task(service.task, requirement.task)
      )
      if now.date > first_day and was_done {
        last_day = now.date
        last_usage = now.usage
      }
    }
  }

  true
}

// Whether the history is complete, and a service was overdue however the meter ran.
pub fn has_lapsed(case: Case, contract: Contract, root: Failure, worlds: [World]) -> Bool {
  case.machine.services_complete
    and not worlds.any(world => was_maintained(case, contract, root, world))
}

pub fn in_paying_order(case: Case) -> List<Term> {
  case.terms.filter(term => term.kind is :guarantee(_))
    + case.terms.filter(term => term.kind is :factory(_))
    + case.terms.filter(term => term.kind is :extended(_))
}

// The term that pays, and those before it that depend on missing records.
data Answer { paying: Text? = none, waiting: List<Text> = [] }

fn model_answer(case: Case, failure: Failure, charge: Charge, worlds: [World]) -> Answer {
  var waiting = List<Text>()
  for term in in_paying_order(case) {
    contract = contract_for(case, term)
    root = covered_root(case, contract, failure) else continue
    if has_lapsed(case, contract, root, worlds) { continue }
    if worlds.all(
      world => is_in_force(case, contract, charge, world)
        and was_maintained(case, contract, root, world)
    ) {
      return Answer { paying: term.id, waiting }
    }

    if worlds.any(world => is_in_force(case, contract, charge, world)) { waiting.push(term.id) }
  }

  Answer { waiting }
}

// The terms after this one that cover the item, or that depend on missing records.
pub fn open_after(paying: Str, case: Case, failure: Failure, charge: Charge) -> List<Text> {
  worlds = possible_worlds(case)
  in_order = in_paying_order(case)
  position = in_order.find_where(term => term.id == paying) else panic("it's the case's")
  in_order[position + 1..]
    .filter(
      term => model_answer(Case { ..case, terms: [term] }, failure, charge, worlds) != Answer {}
    )
    .map(term => term.id)
}

// ---- The tests ----

fn answer_in(outcome: Outcome) -> Answer {
  waiting =
    outcome.passed_over.filter(finding => finding.ruling is :needs(_)).map(finding => finding.term)
  :covered(cover) = outcome.verdict else {
    expect (outcome.verdict == :pending) == not waiting.is_empty()
    return Answer { waiting }
  }

  expect cover.payer == "payer of {cover.term}"
  Answer { paying: cover.term, waiting }
}

test "every item gets the model's answer" {
  is_complete = each(false, true)
  has_caps = each(false, true)
  var paid = 0, damage_paid = 0, waiting = 0, denied = 0
  for seed in 0..6000 {
    var rng = random.new(seed)
    var case = any_case(edit rng)
    case.machine.services_complete = is_complete
    if has_caps { add_caps(edit rng, edit case) }
    respell_tasks(edit rng, edit case)
    worlds = possible_worlds(case)
    var expected = List<(Text, Charge, Answer)>()
    for failure in case.breakdown.failures {
      for charge in failure.charges {
        answer = model_answer(case, failure, charge, worlds)
        expected.push((failure.part, charge, answer))
        if answer.paying is not none { paid += 1 }
        if answer.paying is not none and failure.cause is :damage_from(_) { damage_paid += 1 }
        if not answer.waiting.is_empty() { waiting += 1 }
        if answer == Answer {} { denied += 1 }
      }
    }

    actual =
      decide(case).outcomes.map(outcome => (outcome.part, outcome.charge, answer_in(outcome)))
    expect (seed, actual) == (seed, expected)
  }

  // The comparison would show little if the cases all came out one way.
  expect paid > 1000 and damage_paid > 200 and waiting > 1000 and denied > 1000
}

test "the readings that are asked for are unknown, and are all that it takes" {
  for seed in 0..6000 {
    var rng = random.new(seed)
    var case = any_case(edit rng)
    worlds = possible_worlds(case)
    truth = pick(edit rng, worlds)
    for record in decide(case).missing_records {
      :meter_reading(missing) = record else continue
      usage = usage_on(truth, missing.date)
      expect worlds.any(world => usage_on(world, missing.date) != usage)
      case.machine.readings.push(Reading { date: missing.date, usage })
    }

    expect decide(case).missing_records.all(record => record is :service(_))
  }
}
