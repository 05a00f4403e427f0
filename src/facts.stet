// A case that has been checked for contradictions, and indexed for the rules.
import time { Date }
import ./case { Case, Failure, Machine, Replacement, Term }
import ./causes { Causes }
import ./maintenance { ServiceLog }
import ./meter { Mark, Meter }
import ./parts { PartsTree, walk_is_lineage }
import ./problem { Problem }
import ./promises { are_named, came_from, has_no_repeats, lineage_of, names }
import ./replacements { ReplacementLog, origin_is_true }
import ./scope { Scope }

pub type Facts {
  pub readonly date: Date,
  pub readonly meter: Meter,
  pub readonly resales: List<Date>,
  pub readonly replacements: ReplacementLog,
  pub readonly services: ServiceLog,
  pub readonly services_complete: Bool,
  pub readonly failed_parts: List<FailedPart>,
  pub readonly causes: Causes,
  pub readonly warranties: List<Warranty>,
}
  claim @causes.cause_of.size == @failed_parts.size
  claim @causes.order.size == @failed_parts.size
  claim every link in @causes.cause_of {
    if link is some(cause) { cause < @failed_parts.size }
  }
  claim every at, failed in @failed_parts {
    (failed.failure.cause is :damage_from(_)) == (@causes.cause_of.get(at) is some(some(_)))
  }

// A failure, with its place in the tree. `origin` is none if the part came with the machine.
pub data FailedPart { failure: Failure, lineage: List<Text>, origin: Replacement? }

// A term, as it applies to this machine. `begins` decides whose it is, and starts its maintenance
// schedule. For a plan that can be the day of purchase, on which it covers no breakdown yet.
pub data Warranty { term: Term, scope: Scope, begins: Date, counts_from: Mark }

pub spec fn Facts.describes(self, case: Case) -> Bool {
  @date == case.breakdown.date
    and is_permutation(@meter.readings, case.machine.readings)
    and is_permutation(@resales, case.machine.resales)
    and @services_complete == case.machine.services_complete
    and case.machine.replacements.all_distinct(job => job.id)
    and are_named(case.terms)
    and case.terms.all_distinct(term => term.id)
    and has_no_repeats(case.breakdown.failures)
    and @causes.describes(case.breakdown.failures)
    and @failed_parts.size == case.breakdown.failures.size
    and (every at, failed in @failed_parts {
      failed.describes(case, case.breakdown.failures[at], @replacements)
    })
    and @warranties.map(warranty => warranty.term) == case.terms
    and every warranty in @warranties {
      warranty.is_dated_by(case.machine, @meter) and warranty.is_scoped_by(case)
    }
}

pub spec fn FailedPart.describes(
  self,
  case: Case,
  failure: Failure,
  replacements: ReplacementLog,
) -> Bool {
  @failure == failure
    and @lineage == lineage_of(case.machine.parts, failure.part)
    and (if @origin is some(job) {
      case.machine.replacements.has(job) and replacements.is_earlier(job.id)
    })
    and every job in case.machine.replacements {
      came_from(case, @lineage, job) == (@origin == job)
    }
}

pub spec fn Warranty.is_scoped_by(self, case: Case) -> Bool {
  every part: Text {
    @scope.covered.has(part) == names(case, @term, part)
      and @scope.excluded.has(part) == @term.excludes.has(part)
  }
}

// Whether the warranty begins, and starts counting, where its kind of term should.
pub spec fn Warranty.is_dated_by(self, machine: Machine, meter: Meter) -> Bool {
  when_new = Mark.when_new(machine.in_service)
  match @term.kind {
    :factory(_) => @begins == machine.in_service and @counts_from == when_new
    :extended(plan) => @begins == max(plan.bought, machine.in_service)
      and @counts_from == if plan.counts_from == :new { when_new } else { meter.on(@begins) }
    :guarantee(guarantee) => @counts_from == meter.on(@begins)
      and any replacement in machine.replacements {
        replacement.id == guarantee.replacement
          and @begins == max(replacement.date, machine.in_service)
      }
  }
}

pub fn Facts.new(case: Case) -> Facts {
  claim if succeeds { result.describes(case) }

  tree = PartsTree(case.machine.parts)
  meter = Meter(case.machine.readings)
  replacements = ReplacementLog(case.machine.replacements, case.breakdown, tree)
  check_failures(case.breakdown.failures)
  check_terms(case.terms)

  failed_parts = locate_failures(case, tree, replacements)
  causes = Causes(case.breakdown.failures)
  warranties = case.terms.map(term => Warranty(term, case, tree, meter, replacements))
  resales = case.machine.resales.sorted()
  services = ServiceLog(case.machine.services, meter)
  Facts {
    date: case.breakdown.date,
    meter,
    resales,
    replacements,
    services,
    services_complete: case.machine.services_complete,
    failed_parts,
    causes,
    warranties,
  }
}

fn locate_failures(case: Case, tree: PartsTree, replacements: ReplacementLog) -> List<FailedPart> {
  proved require tree.is_from(case.machine.parts), replacements.is_from(case.machine.replacements)
  proved require replacements.is_as_of(case.machine.replacements, case.breakdown)
  claim if succeeds {
    result.size == case.breakdown.failures.size and every at, failed in result {
      failed.describes(case, case.breakdown.failures[at], replacements)
    }
  }

  case.breakdown.failures.map(failure => {
    lineage = tree.lineage(failure.part)
    origin = replacements.origin(lineage)
    proof walk_is_lineage(case.machine.parts, tree, lineage, failure.part)
    proof origin_is_true(case, replacements, lineage, origin)
    FailedPart { failure, lineage, origin }
  })
}

fn Warranty.new(
  term: Term,
  case: Case,
  tree: PartsTree,
  meter: Meter,
  replacements: ReplacementLog,
) -> Warranty {
  claim if succeeds and replacements.is_from(case.machine.replacements) {
    result.term == term and result.is_dated_by(case.machine, meter) and result.is_scoped_by(case)
  }

  for requirement in term.maintenance { tree.check_known(requirement.part) }

  in_service = case.machine.in_service
  when_new = Mark.when_new(in_service)
  match term.kind {
    :factory(factory) => {
      scope = Scope(factory.covers, term.excludes, tree)
      Warranty { term, scope, begins: in_service, counts_from: when_new }
    }
    :extended(plan) => {
      // A plan that's bought before delivery waits for the machine.
      begins = max(plan.bought, in_service)
      counts_from = if plan.counts_from == :purchase { meter.on(begins) } else { when_new }
      Warranty { term, scope: Scope(plan.covers, term.excludes, tree), begins, counts_from }
    }
    :guarantee(guarantee) => {
      replacement = replacements.get(guarantee.replacement)
      begins = max(replacement.date, in_service)
      scope = Scope([replacement.part], term.excludes, tree)
      Warranty { term, scope, begins, counts_from: meter.on(begins) }
    }
  }
}

// A bill has to say who pays it, and under which term.
fn check_terms(terms: [Term]) {
  claim succeeds == (are_named(terms) and terms.all_distinct(term => term.id))

  for at, term in terms {
    if term.id.is_blank() { fail Problem.blank_term_id(at) }
    if term.payer.is_blank() { fail Problem.blank_payer(term.id) }
  }

  if first_repeat(terms.map(term => term.id)) is some(id) { fail Problem.duplicate_term(id) }
}

// An item that's claimed twice could be paid twice.
fn check_failures(failures: [Failure]) {
  claim succeeds == has_no_repeats(failures)

  if first_repeat(failures.map(failure => failure.part)) is some(part) {
    fail Problem.claimed_twice(part)
  }

  for failure in failures {
    if first_repeat(failure.charges) is not none { fail Problem.claimed_twice(failure.part) }
  }
}

fn first_repeat<T: Key + Copy + Owned>(items: [T]) -> T? {
  claim (result is none) == items.all_distinct(item => item)

  var seen = Set<T>()
  for at, item in items {
    invariant every each in seen { items[..at].has(each) }

    if seen.has(item) { return item }
    seen.add(item)
  }

  none
}
