// Checks what a decision says of each term that didn't pay, against the model in model.tests.
import random
import ./case { Breakdown, Case, Charge, Failure, Machine }
import ./coverage { decide }
import ./helpers { failure_for }
import ./model {
  Contract, World, anniversary, contract_for, covered_root, first_covered_day, has_lapsed,
  in_paying_order, installed, is_in_force, is_own_part, is_paid_out, is_within, nearest,
  possible_worlds, usage_on,
}
import ./random_cases { add_caps, any_case }
import ./ruling { AgeLimit, CapReached, Exclusion, Lapse, UsageLimit }

fn culprit_of(case: Case, failure: Failure) -> Failure? {
  :damage_from(part) = failure.cause else return none
  case.breakdown.failures.first_where(other => other.part == part)
}

// Whether the term's wording reaches the failure, and its maintenance hasn't lapsed.
fn stands(case: Case, contract: Contract, failure: Failure, worlds: [World]) -> Bool {
  covered_root(case, contract, failure) is some(root)
    and not has_lapsed(case, contract, root, worlds)
}

// Whether the term has to account for itself. It does for a part that it mentions, for damage from
// a failure that it may cover, and if it promises to pay for any part, from one that it applies to.
fn applies(
  case: Case,
  contract: Contract,
  failure: Failure,
  charge: Charge,
  worlds: [World],
) -> Bool {
  if nearest(contract.covers + contract.term.excludes, failure.part) > 0 { return true }

  culprit = culprit_of(case, failure) else return false
  if contract.term.resulting_damage == :any_part {
    return applies(case, contract, culprit, charge, worlds)
  }

  stands(case, contract, culprit, worlds)
    and worlds.any(world => is_in_force(case, contract, charge, world))
}

fn against_the_part(case: Case, contract: Contract, failure: Failure) -> Exclusion? {
  part = failure.part
  listed = nearest(contract.covers, part)
  named = contract.term.excludes.filter(name => is_within(part, name)).max_by(name => name.size)
  if named is some(name) and name.size > listed { return :part_excluded(name) }

  // Where a part came from is no reason to refuse damage that's promised for any part.
  is_any_part = failure.cause is :damage_from(_) and contract.term.resulting_damage == :any_part
  if is_any_part or listed == 0 or is_own_part(case, contract, part) { return none }

  if contract.term.kind is :guarantee(guarantee) {
    was_in_use = case.breakdown.fitted_earlier_that_day.has(guarantee.replacement)
      or case.machine.replacements.any(
        job => job.id == guarantee.replacement and job.date < case.breakdown.date
      )
    if not was_in_use { return :fitted_after_failure }
  }

  job = installed(case, part) else panic("the original part would be the term's own")
  if contract.term.kind is :guarantee(_) {
    :replaced_since(job.id)
  } else {
    :aftermarket_part(job.id)
  }
}

fn against_the_day(case: Case, contract: Contract, charge: Charge, worlds: [World]) -> Exclusion? {
  term = contract.term
  today = case.breakdown.date
  limits = (if charge == :parts { term.parts } else { term.labor }) else return :charge_not_covered
  begins = first_covered_day(case, contract)
  if today < begins { return :not_begun(begins) }

  sales = case.machine.resales.filter(sale => contract.first_day < sale <= today)
  if not term.transferable and sales.min() is some(sale) { return :resold(sale) }

  born = if contract.counts_from_new { case.machine.in_service } else { contract.first_day }
  age = limits.months.map(months => AgeLimit { months, ended: anniversary(born, months) })
  last_day = min(today, age?.ended.plus_days(-1) else today)
  used_at_least = worlds
      .map(
        world => usage_on(world, last_day)
          - if contract.counts_from_new { 0 } else { usage_on(world, born) }
      )
      .min()
    else panic("the meter ran somehow")

  if limits.usage is some(limit) and used_at_least >= limit {
    return :usage_limit(UsageLimit { limit, used_at_least })
  }

  if age is some(limit) and limit.ended <= today { :age_limit(limit) } else { none }
}

fn against_the_cap(contract: Contract) -> Exclusion? {
  cap = try contract.term.cap
  if is_paid_out(contract.term) { :cap_reached(CapReached { total: cap.total }) } else { none }
}

fn against_the_cause(
  case: Case,
  contract: Contract,
  failure: Failure,
  worlds: [World],
) -> Exclusion? {
  if culprit_of(case, failure) is some(culprit) {
    if not stands(case, contract, culprit, worlds) { return :cause_not_covered(failure.cause) }
    if not stands(case, contract, failure, worlds) { return :damage_not_covered(culprit.part) }
  }

  if covered_root(case, contract, failure) is none {
    :cause_not_covered(failure.cause)
  } else {
    none
  }
}

// A lapse is named by the first service record that the term asks for if the history isn't said to
// be complete. Those records are checked in model_records.tests.
fn against_the_upkeep(
  case: Case,
  contract: Contract,
  failure: Failure,
  charge: Charge,
  worlds: [World],
) -> Exclusion? {
  if stands(case, contract, failure, worlds) { return none }

  machine = Machine { ..case.machine, services_complete: false }
  claimed = Breakdown { ..case.breakdown, failures: [Failure { ..failure, charges: [charge] }] }
  ruling = decide(Case {
    machine,
    terms: [contract.term],
    breakdown: claimed,
  }).outcomes[0].passed_over[0].ruling

  :needs(records) = ruling else panic("the term would have waited")
  lapse = match records.first_where(record => record is not :meter_reading(_)) {
    some(:service(gap)) => Lapse { tasks: [gap.task], after: gap.after, before: gap.before }
    some(:one_of_services(gap)) => Lapse { tasks: gap.tasks, after: gap.after, before: gap.before }
    else => panic("the term would have asked for a service")
  }

  :maintenance_lapsed(Box.of(lapse))
}

// Returns each term that applies, until the one that pays. A term with no exclusion is waiting.
fn model_reasons(
  case: Case,
  failure: Failure,
  charge: Charge,
  paying: Text?,
  worlds: [World],
) -> List<(Text, Exclusion?)> {
  var reasons = List<(Text, Exclusion?)>()
  for term in in_paying_order(case) {
    if term.id == paying { break }

    contract = contract_for(case, term)
    if not applies(case, contract, failure, charge, worlds) { continue }

    exclusion = against_the_part(case, contract, failure)
      else against_the_day(case, contract, charge, worlds)
      else against_the_cap(contract)
      else against_the_cause(case, contract, failure, worlds)
      else against_the_upkeep(case, contract, failure, charge, worlds)
    reasons.push((term.id, exclusion))
  }

  reasons
}

table kind_of(exclusion: Exclusion) -> Str {
  :part_excluded(_)                   => "part"
  :aftermarket_part(_)                => "aftermarket"
  :replaced_since(_)                  => "earlier part"
  :fitted_after_failure               => "later part"
  :charge_not_covered                 => "charge"
  :not_begun(_) or :never_begins      => "start"
  :resold(_)                          => "resale"
  :age_limit(_)                       => "age"
  :usage_limit(_)                     => "usage"
  :cap_reached(_)                     => "cap"
  :cause_not_covered(:damage_from(_)) => "culprit"
  :cause_not_covered(_)               => "cause"
  :damage_not_covered(_)              => "damage"
  :maintenance_lapsed(_)              => "maintenance"
}

test "each term that applies and doesn't pay names the first exclusion that's true" {
  is_complete = each(false, true)
  has_caps = each(false, true)
  var seen = Map<Text, Int>()
  for seed in 0..7000 {
    var rng = random.new(seed)
    var case = any_case(edit rng)
    case.machine.services_complete = is_complete
    if has_caps { add_caps(edit rng, edit case) }
    worlds = possible_worlds(case)
    for outcome in decide(case).outcomes {
      failure = failure_for(outcome, case)
      paying: Text? = if outcome.verdict is :covered(cover) { cover.term } else { none }
      expected = model_reasons(case, failure, outcome.charge, paying, worlds)

      var actual = List<(Text, Exclusion?)>()
      for finding in outcome.passed_over {
        expect finding.payer == "payer of {finding.term}"
        if finding.ruling is :excludes(exclusion) {
          actual.push((finding.term, exclusion))
          seen.increment(kind_of(exclusion))
        } else {
          expect finding.ruling is :needs([_, ..])
          actual.push((finding.term, none))
        }
      }

      expect (seed, failure, actual) == (seed, failure, expected)
      expect (outcome.verdict == :no_term) == (paying is none and expected.is_empty())
      if outcome.verdict == :no_term { seen.increment("no term") }
    }
  }

  // Each kind of exclusion came up often, and so did an item with no term.
  expect seen.has("maintenance") == is_complete and seen.has("cap") == has_caps
  expect seen.size == 13 + [is_complete, has_caps].count(is_on => is_on)
  expect seen.all((_, count) => count > 100)
}
