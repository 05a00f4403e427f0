// Checks the records that a decision asks for, against the model in model.tests.
import random
import time { Date }
import ./case { Case, Charge, Failure, Machine, Requirement, Service }
import ./coverage { decide }
import ./decision { Cover }
import ./helpers { failure_for, term_for }
import ./model {
  Contract, World, anniversary, contract_for, covered_root, days_between, has_lapsed, installed,
  is_in_force, is_same_task, is_within, possible_worlds, starts_from_zero, usage_on, was_maintained,
}
import ./meter { Reading }
import ./random_cases { pick, respelled_case }
import ./ruling { MissingReading, MissingService, Record }

// A term that waits for records, with the failure that began the item's chain of damage.
data Wait { contract: Contract, root: Failure, charge: Charge, records: List<Record> }

fn waits_in(case: Case) -> List<Wait> {
  var waits = List<Wait>()
  for outcome in decide(case).outcomes {
    for finding in outcome.passed_over {
      :needs(records) = finding.ruling else continue
      term = term_for(finding, case)
      failure = failure_for(outcome, case)
      contract = contract_for(case, term)
      root =
        covered_root(case, contract, failure) else panic("a term waits only for what it reaches")
      waits.push(Wait { contract, root, charge: outcome.charge, records })
    }
  }

  waits
}

// The days that divide one requirement's time into intervals.
data Schedule { requirement: Requirement, days: List<Date>, is_from_zero: Bool }

fn schedules(case: Case, wait: Wait) -> List<Schedule> {
  if wait.root.cause is :accident | :misuse { return [] }

  begins = wait.contract.first_day
  first_day = max(begins, installed(case, wait.root.part)?.date else begins)
  today = case.breakdown.date
  is_from_zero = starts_from_zero(case, wait.contract, first_day)
  wait.contract.term.maintenance
    .filter(requirement => is_within(wait.root.part, requirement.part))
    .map(requirement => {
      services = case.machine.services.filter(
        service => is_same_task(service.task, requirement.task) and first_day < service.date < today
      )
      days = [first_day] + services.map(service => service.date).sorted() + [today]
      Schedule { requirement, days, is_from_zero }
    })
}

fn Schedule.usage(self, at: Int, world: World) -> Int {
  if at == 0 and @is_from_zero { 0 } else { usage_on(world, @days[at]) }
}

// Whether the interval that begins at this position stayed within its usage. One that ends on the
// very next day always counts as having done so.
fn Schedule.is_within_usage(self, at: Int, world: World) -> Bool {
  limit = @requirement.interval.usage else return true
  days_between(@days[at], @days[at + 1]) == 1 or @usage(at + 1, world) - @usage(at, world) <= limit
}

// Whether there's any way that the services between these two positions were all that was due.
fn Schedule.could_do(self, first: Int, last: Int, worlds: [World]) -> Bool {
  if @requirement.interval.months is some(months) {
    for at in first..last {
      if @days[at + 1] > anniversary(@days[at], months) { return false }
    }
  }

  worlds.any(world => every at in first..last { @is_within_usage(at, world) })
}

// Returns each run of intervals that couldn't do, and that has no shorter such run inside it.
fn Schedule.gaps(self, worlds: [World]) -> List<Record> {
  var gaps = List<Record>()
  for last in 1..@days.size {
    for first in 0..last {
      if @could_do(first, last, worlds) { continue }
      if not @could_do(first + 1, last, worlds) or not @could_do(first, last - 1, worlds) {
        continue
      }

      on_record: Int? = if last - first > 1 { last - first - 1 } else { none }
      task = @requirement.task
      gaps.push(:service(MissingService {
        task,
        after: @days[first],
        before: @days[last],
        on_record,
      }))
    }
  }

  gaps
}

test "the gaps that are named are those that no meter could explain, and are as short as can be" {
  var plain = 0, spanning = 0
  for seed in 0..9000 {
    case = respelled_case(seed)
    worlds = possible_worlds(case)
    for wait in waits_in(case) {
      expected = schedules(case, wait).flat_map(schedule => schedule.gaps(worlds))
      named = wait.records.filter(record => record is :service(_))
      expect (seed, Set.of(named)) == (seed, Set.of(expected))
      plain += named.count(record => record is :service(gap) and gap.on_record is none)
      spanning += named.count(record => record is :service(gap) and gap.on_record is not none)
    }
  }

  expect plain > 500 and spanning > 500
}

// Returns the days at the ends of each limit or interval that the meter may have overrun.
fn days_that_matter(case: Case, wait: Wait, worlds: [World]) -> List<Date> {
  var days = List<Date>()
  if not worlds.all(world => is_in_force(case, wait.contract, wait.charge, world)) {
    days.push(case.breakdown.date)
    if not wait.contract.counts_from_new { days.push(wait.contract.first_day) }
  }

  for schedule in schedules(case, wait) {
    for at in 0..schedule.days.size - 1 {
      if worlds.all(world => schedule.is_within_usage(at, world)) { continue }
      if at > 0 or not schedule.is_from_zero { days.push(schedule.days[at]) }
      days.push(schedule.days[at + 1])
    }
  }

  days
}

test "a reading is asked for just when it's unknown, and a limit or an interval turns on it" {
  for seed in 0..9000 {
    case = respelled_case(seed)
    worlds = possible_worlds(case)
    var all_named = Set<Record>()
    for wait in waits_in(case) {
      expected = days_that_matter(case, wait, worlds)
        .filter(date => worlds.any(world => usage_on(world, date) != usage_on(worlds[0], date)))
        .map(date => Record.meter_reading(MissingReading { date }))
      named = wait.records.filter(record => record is :meter_reading(_))
      expect (seed, Set.of(named)) == (seed, Set.of(expected))
      all_named.extend(wait.records)
    }

    expect decide(case).missing_records == all_named.keys()
  }
}

// The meter on any day, if it gained one a day until it stood where the world next has it.
fn usage_in_between(world: World, date: Date) -> Int {
  last = world.last_where(reading => reading.date <= date) else panic("the world began earlier")
  next = world.first_where(reading => reading.date >= date) else panic("the world ends later")
  min(last.usage + days_between(last.date, date), next.usage)
}

// Supplies each reading that's asked for, and a service with its reading on every day of each gap.
fn supply(edit case: Case, records: [Record], truth: World) {
  for record in records {
    match record {
      :meter_reading(missing) => case.machine.readings.push(Reading {
        date: missing.date,
        usage: usage_on(truth, missing.date),
      })
      :one_of_services(_) => {}  // The readings will show which it is.
      :service(gap) => for date in gap.after.through(gap.before) {
        if date == gap.after or date == gap.before { continue }
        case.machine.services.push(Service { task: gap.task, date })
        case.machine.readings.push(Reading { date, usage: usage_in_between(truth, date) })
      }
    }
  }
}

test "supplying what's asked for closes each named gap, and leaves no reading to ask for" {
  var settled = 0
  for seed in 0..9000 {
    var case = respelled_case(seed), rng = random.new(seed)
    asked = decide(case).missing_records
    supply(edit case, asked, pick(edit rng, possible_worlds(case)))

    // The new readings may show another gap.
    left = decide(case).missing_records
    for record in left {
      :service(gap) = record else panic("seed {seed} asks for a reading in a second round")
      is_in_filled_gap = asked.any(
        filled => filled is :service(wider)
          and is_same_task(wider.task, gap.task)
          and wider.after <= gap.after
          and gap.before <= wider.before
      )
      expect (seed, is_in_filled_gap) == (seed, false)
    }

    if left.is_empty() and asked.any(record => record is :service(_)) {
      expect decide(case).outcomes.all(outcome => outcome.verdict != :pending)
      settled += 1
    }
  }

  expect settled > 300
}

fn Requirement.is_among(self, tasks: [Text]) -> Bool {
  tasks.any(task => is_same_task(task, @task))
}

// Whether there's any way that the meter ran in which none of these lacks a service.
fn could_all_do(schedules: [Schedule], worlds: [World]) -> Bool {
  worlds.any(world => schedules.all(schedule => schedule.could_do(0, schedule.days.size - 1, [
    world,
  ])))
}

// This is the harm, whatever the rules are: the desk fetches readings that can't get anything paid.
test "a term asks for readings alone just when some values for them would get the item covered" {
  set_time_limit(120s)
  var of_either_task = 0
  for seed in 0..30_000 {
    case = respelled_case(seed)
    worlds = possible_worlds(case)
    for wait in waits_in(case) {
      could_cover = worlds.any(
        world => is_in_force(case, wait.contract, wait.charge, world)
          and was_maintained(case, wait.contract, wait.root, world)
      )
      expect (seed, wait.records.all(record => record is :meter_reading(_))) == (seed, could_cover)

      for record in wait.records {
        :one_of_services(gap) = record else continue
        named = schedules(case, wait).filter(schedule => schedule.requirement.is_among(gap.tasks))
        expect gap.tasks.all(task => named.any(schedule => schedule.requirement.task == task))
        expect named.all(schedule => schedule.gaps(worlds).is_empty())
        expect named.all(
          schedule => schedule.days[0] == gap.after and schedule.days.last() == gap.before
        )
        expect not could_all_do(named, worlds)

        // The desk may fetch any of them, so each has to be one whose records would close the gap.
        for task in gap.tasks {
          others = named.filter(schedule => not schedule.requirement.is_among([task]))
          expect (seed, task, could_all_do(others, worlds)) == (seed, task, true)
        }

        of_either_task += 1
      }
    }
  }

  expect of_either_task > 20
}

fn completed(case: Case) -> Case {
  Case { ..case, machine: Machine { ..case.machine, services_complete: true } }
}

fn payers(case: Case) -> List<Cover?> {
  decide(case).outcomes
    .map(outcome => if outcome.verdict is :covered(cover) { cover } else { none })
}

test "a complete history changes no payer, and the desk is left only readings that it had to get" {
  for seed in 0..30_000 {
    case = respelled_case(seed)
    expect (seed, payers(completed(case))) == (seed, payers(case))

    of_readings_alone =
      waits_in(case).filter(wait => wait.records.all(record => record is :meter_reading(_)))
    expect (seed, waits_in(completed(case))) == (seed, of_readings_alone)
  }
}

// This is the harm: a customer is turned away over a service that may have been done in time.
test "of the tasks that a lapse names, one was overdue however the meter ran" {
  var of_one_task = 0, of_several = 0
  for seed in 0..30_000 {
    case = completed(respelled_case(seed))
    for outcome in decide(case).outcomes {
      for finding in outcome.passed_over {
        :excludes(:maintenance_lapsed(lapse)) = finding.ruling else continue
        var term = term_for(finding, case)
        term.maintenance.retain(requirement => requirement.is_among(lapse.tasks))
        failure = failure_for(outcome, case)
        expect (seed, has_lapsed(case, contract_for(case, term), failure, possible_worlds(case)))
          == (seed, true)
        if lapse.tasks.size == 1 { of_one_task += 1 } else { of_several += 1 }
      }
    }
  }

  expect of_one_task > 1000 and of_several > 20
}
