// Checks the records that a decision asks for, against the model in model.tests.
import random
import time { Date }
import ./case { Case, Failure, Requirement }
import ./coverage { decide }
import ./model {
  Contract, World, anniversary, contract, covered_root, installed, is_within, possible_worlds,
  usage_on,
}
import ./random_cases { any_case, any_serviced_case }
import ./ruling { MissingService, Record }

// One case in three turns on maintenance.
fn case_for(seed: Int) -> Case {
  var rng = random.new(seed)
  if seed % 3 == 0 { any_serviced_case(edit rng) } else { any_case(edit rng) }
}

// A term that waits for records, with the failure that began the item's chain of damage.
data Wait { terms: Contract, root: Failure, records: List<Record> }

fn waits_in(case: Case) -> List<Wait> {
  var waits = List<Wait>()
  for outcome in decide(case).outcomes {
    for finding in outcome.passed_over {
      :needs(records) = finding.ruling else continue
      term = case.terms.first_where(term => term.id == finding.term) else panic("it's the case's")
      failure = case.breakdown.failures.first_where(failure => failure.part == outcome.part)
        else panic("it was claimed")
      terms = contract(case, term)
      root = covered_root(case, terms, failure) else panic("a term waits only for what it reaches")
      waits.push(Wait { terms, root, records })
    }
  }

  waits
}

// The days that divide one requirement's time into intervals.
data Schedule { requirement: Requirement, days: List<Date>, is_from_zero: Bool }

fn schedules(case: Case, wait: Wait) -> List<Schedule> {
  if wait.root.cause is :accident | :misuse { return [] }

  begins = wait.terms.first_day
  first_day = max(begins, installed(case, wait.root.part)?.date else begins)
  today = case.breakdown.date
  is_from_zero = wait.terms.counts_from_new and first_day == case.machine.in_service
  wait.terms.term.maintenance
    .filter(requirement => is_within(wait.root.part, requirement.part))
    .map(requirement => {
      services = case.machine.services.filter(
        service => service.task == requirement.task and first_day < service.date < today
      )
      days = [first_day] + services.map(service => service.date).sorted() + [today]
      Schedule { requirement, days, is_from_zero }
    })
}

fn Schedule.usage(self, at: Int, world: World) -> Int {
  if at == 0 and @is_from_zero { 0 } else { usage_on(world, @days[at]) }
}

// Whether the interval that begins at this position stayed within its usage.
fn Schedule.is_within_usage(self, at: Int, world: World) -> Bool {
  limit = @requirement.interval.usage else return true
  @usage(at + 1, world) - @usage(at, world) <= limit
}

// Whether there's any way that the services between these two positions were all that was due.
fn Schedule.could_do(self, first: Int, last: Int, worlds: [World]) -> Bool {
  if @requirement.interval.months is some(months) {
    for at in first..last {
      if @days[at + 1] > anniversary(@days[at], months) { return false }
    }
  }

  worlds.any(world => every at in first..last { @is_within_usage(at, world) })
}

// Returns each run of intervals that couldn't do, and that has no shorter such run inside it.
fn Schedule.gaps(self, worlds: [World]) -> List<Record> {
  var gaps = List<Record>()
  for last in 1..@days.size {
    for first in 0..last {
      if @could_do(first, last, worlds) { continue }
      if not @could_do(first + 1, last, worlds) or not @could_do(first, last - 1, worlds) {
        continue
      }

      on_record: Int? = if last - first > 1 { last - first - 1 } else { none }
      task = @requirement.task
      gaps.push(:service(MissingService {
        task,
        after: @days[first],
        before: @days[last],
        on_record,
      }))
    }
  }

  gaps
}

test "the gaps that are named are those that no meter could explain, and are as short as can be" {
  var plain = 0, spanning = 0
  for seed in 0..9000 {
    case = case_for(seed)
    worlds = possible_worlds(case)
    for wait in waits_in(case) {
      expected = schedules(case, wait).flat_map(schedule => schedule.gaps(worlds))
      named = wait.records.filter(record => record is :service(_))
      expect (seed, Set.of(named)) == (seed, Set.of(expected))
      plain += named.count(record => record is :service(gap) and gap.on_record is none)
      spanning += named.count(record => record is :service(gap) and gap.on_record is not none)
    }
  }

  expect plain > 500 and spanning > 500
}
