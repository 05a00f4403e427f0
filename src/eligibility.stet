// Applies one term to each failure, for one charge, without regard to any other term.
import time { Date }
import ./case { Cause, Charge, Guarantee, Replacement, Term }
import ./facts { Facts, FailedPart, Warranty }
import ./maintenance { first_lapse }
import ./promises { could_be_for_lapse, fits_history }
import ./ruling { CapReached, Exclusion, Record, Ruling }

// Returns a ruling for each of the failed parts, in their order.
pub fn rule_on_failures(warranty: Warranty, charge: Charge, facts: Facts) -> List<Ruling> {
  claim result.size == facts.failed_parts.size

  claim every at, ruling in result {
    is_due(ruling, warranty, charge, facts.failed_parts[at], facts)
  }

  // Unless its maintenance lapsed, the item stays open just if the term may be in force, and its
  // wording takes in the whole chain.
  claim every at, ruling in result {
    may_have_lapsed(ruling, warranty, facts)
      or ruling.is_open()
        == (may_be_in_force(warranty, charge, facts)
          and takes_in_chain(warranty, at, facts, result.size))
  }

  // Damage is covered only if the term says so, and covers the failure that did it.
  claim every at, ruling in result {
    if ruling is :covers and facts.causes.cause_of[at] is some(cause) {
      warranty.term.resulting_damage != :not_covered and result[cause] is :covers
    }
  }

  in_force = rule_on_term(warranty, charge, facts)

  var rulings = List<Ruling?>()
  rulings.grow_to(facts.failed_parts.size, none)
  for step, at in facts.causes.order {
    invariant every i, ruled in rulings {
      if ruled is some(ruling) {
        is_due(ruling, warranty, charge, facts.failed_parts[i], facts)
      }
    }

    invariant every i in 0..rulings.size, links in step..=rulings.size {
      if rulings[i] is some(ruling) {
        may_have_lapsed(ruling, warranty, facts)
          or ruling.is_open() == (in_force.is_open() and takes_in_chain(warranty, i, facts, links))
      }
    }

    invariant every i, ruling in rulings {
      if ruling is some(:covers) and facts.causes.cause_of[i] is some(cause) {
        warranty.term.resulting_damage != :not_covered and rulings[cause] is some(:covers)
      }
    }

    if rulings[at] is not none { panic("the order has each failure once") }

    failed = facts.failed_parts[at]
    by_part = rule_on_part(warranty, failed, facts)
    rulings[at] = match facts.causes.cause_of[at] {
      none => rule_on_failure(warranty, failed, by_part, in_force, facts)
      some(cause) => {
        culprit = facts.failed_parts[cause].failure.part
        on_culprit = rulings[cause] else panic("the order puts each cause first")
        rule_on_damage(warranty.term, culprit, on_culprit, by_part, in_force)
      }
    }
  }

  rulings.map(ruling => ruling else panic("the order has every failure"))
}

// What's true of any ruling, whether the part failed by itself or was damaged.
pub spec fn is_due(
  ruling: Ruling,
  warranty: Warranty,
  charge: Charge,
  failed: FailedPart,
  facts: Facts,
) -> Bool {
  fits_history(ruling, facts.services_complete) and match ruling {
    :covers => is_in_force(warranty, charge, facts)
    :needs(records) => not records.is_empty()
      and not (is_in_force(warranty, charge, facts) and warranty.term.maintenance.is_empty())
    :excludes(_) => true
    :does_not_apply =>
      not warranty.scope.lists(failed.lineage) and not warranty.scope.bars(failed.lineage)
  }
}

pub spec fn may_have_lapsed(ruling: Ruling, warranty: Warranty, facts: Facts) -> Bool {
  facts.services_complete
    and not warranty.term.maintenance.is_empty()
    and could_be_for_lapse(ruling)
}

pub spec fn is_in_force(warranty: Warranty, charge: Charge, facts: Facts) -> Bool {
  warranty.term.limits(charge) is some(limits)
    and is_held(warranty, facts)
    and limits.is_surely_unreached(warranty.counts_from, facts.meter.on(facts.date))
}

pub spec fn may_be_in_force(warranty: Warranty, charge: Charge, facts: Facts) -> Bool {
  warranty.term.limits(charge) is some(limits)
    and is_held(warranty, facts)
    and not limits.is_surely_reached(warranty.counts_from, facts.meter.on(facts.date))
}

// Whether the term has begun, and neither a sale nor its cap has ended it.
pub spec fn is_held(warranty: Warranty, facts: Facts) -> Bool {
  warranty.begins <= facts.date
    and (if warranty.term.cap is some(cap) { cap.used < cap.total })
    and (if warranty.term.kind is :extended(plan) { plan.bought < facts.date })
    and (warranty.term.transferable
      or every sale in facts.resales { sale <= warranty.begins or sale > facts.date })
}

// Whether the term's wording takes in the failure at this position, and each that led to it.
pub spec fn takes_in_chain(warranty: Warranty, at: Int, facts: Facts, links: Int) -> Bool {
  decreases max(links, 0)

  0 <= at < facts.failed_parts.size
    and takes_in(warranty, facts.failed_parts[at], facts)
    and if facts.causes.cause_of[at] is some(cause) {
      links > 0 and takes_in_chain(warranty, cause, facts, links - 1)
    }
}

// Whether the term's wording takes in this part and the way that it failed.
pub spec fn takes_in(warranty: Warranty, failed: FailedPart, facts: Facts) -> Bool {
  term = warranty.term
  if warranty.scope.bars(failed.lineage) { return false }

  if failed.failure.cause is :damage_from(_) {
    term.resulting_damage == :any_part
      or (term.resulting_damage == :own_parts and owns(warranty, failed, facts))
  } else {
    term.causes.has(failed.failure.cause) and owns(warranty, failed, facts)
  }
}

pub spec fn owns(warranty: Warranty, failed: FailedPart, facts: Facts) -> Bool {
  is_genuine = failed.origin?.source != :aftermarket
  warranty.scope.lists(failed.lineage) and match warranty.term.kind {
    :factory(factory) => is_genuine or factory.covers_aftermarket
    :extended(plan) => is_genuine or plan.covers_aftermarket
    :guarantee(guarantee) => facts.replacements.is_earlier(guarantee.replacement)
      and failed.origin?.id == guarantee.replacement
  }
}

// Rules on whether the term was in force for this charge on the day, whichever part failed.
fn rule_on_term(warranty: Warranty, charge: Charge, facts: Facts) -> Ruling {
  claim (result is :covers) == is_in_force(warranty, charge, facts)
  claim result.is_open() == may_be_in_force(warranty, charge, facts)
  claim result is :covers | :excludes(_) | :needs([_, ..])
  claim fits_history(result, facts.services_complete)

  limits = warranty.term.limits(charge) else return :excludes(:charge_not_covered)
  if too_early(warranty, facts.date) is some(exclusion) { return :excludes(exclusion) }
  if ending_resale(warranty, facts) is some(date) { return :excludes(:resold(date)) }

  // No reading could revive a term whose cap is used up, so it asks for none.
  by_limits = limits.rule(warranty.counts_from, facts.date, facts.meter)
  if by_limits is not :excludes(_) and warranty.term.cap is some(cap) and cap.used >= cap.total {
    return :excludes(:cap_reached(CapReached { total: cap.total }))
  }

  by_limits
}

// A plan could be bought after the part had failed, so it covers breakdowns only from the next day.
fn too_early(warranty: Warranty, date: Date) -> Exclusion? {
  if warranty.term.kind is :extended(plan) and date <= plan.bought {
    next_day = plan.bought.plus_days(1) else return :never_begins
    return :not_begun(max(next_day, warranty.begins))
  }

  if date < warranty.begins { :not_begun(warranty.begins) } else { none }
}

// A term belongs to whoever owned the machine on the day that it began. The day of a sale counts as
// the buyer's, so a plan that's sold with a used machine is the new owner's.
fn ending_resale(warranty: Warranty, facts: Facts) -> Date? {
  if warranty.term.transferable { return none }

  facts.resales.first_where(date => warranty.begins < date <= facts.date)
}

// Rules on a part that failed by itself.
fn rule_on_failure(
  warranty: Warranty,
  failed: FailedPart,
  by_part: Ruling,
  in_force: Ruling,
  facts: Facts,
) -> Ruling {
  claim if fits_history(by_part, facts.services_complete)
      and fits_history(in_force, facts.services_complete) {
    fits_history(result, facts.services_complete)
  }

  if by_part is not :covers { return by_part }
  if in_force is :excludes(_) { return in_force }

  cause = failed.failure.cause
  if not warranty.term.causes.has(cause) { return :excludes(:cause_not_covered(cause)) }

  var missing = Set<Record>()
  if in_force is :needs(readings) { missing.extend(readings) }
  if maintenance_matters(cause) {
    records = missing_maintenance(warranty, failed, facts)
    if facts.services_complete and first_lapse(records) is some(lapse) {
      return :excludes(:maintenance_lapsed(Box.of(lapse)))
    }

    missing.extend(records)
  }

  if missing.is_empty() { in_force } else { :needs(missing.keys()) }
}

// No service would have prevented an accident, misuse or damage from another part.
table maintenance_matters(cause: Cause) -> Bool {
  :defect or :wear                        => true
  :accident or :misuse or :damage_from(_) => false
}

// Only the maintenance of the part that failed counts, since the term began and that part was
// fitted.
fn missing_maintenance(warranty: Warranty, failed: FailedPart, facts: Facts) -> List<Record> {
  claim if warranty.term.maintenance.is_empty() { result.is_empty() }

  since = max(warranty.begins, failed.origin?.date else warranty.begins)
  if since == facts.date { return [] }

  // Under a term that counts from new, the meter was at zero on delivery unless a reading says not.
  then = facts.meter.on(since)
  is_unused = since == warranty.counts_from.date and then.meter.low == 0
  start = if is_unused { warranty.counts_from } else { then }

  required = warranty.term.maintenance.filter(requirement => failed.lineage.has(requirement.part))
  facts.services.missing_records(required, start, facts.meter.on(facts.date))
}

// Rules on a part that was damaged by the failure of `culprit`, given the ruling on that failure.
fn rule_on_damage(
  term: Term,
  culprit: Str,
  on_culprit: Ruling,
  by_part: Ruling,
  in_force: Ruling,
) -> Ruling {
  if by_part is :excludes(:part_excluded(_)) { return by_part }

  // A clause for any part doesn't ask what the part is, so that's never its reason for refusing.
  is_any_part = term.resulting_damage == :any_part
  if by_part is :excludes(_) and not is_any_part { return by_part }

  if on_culprit is :excludes(_) | :does_not_apply {
    if by_part is :does_not_apply and (on_culprit is :does_not_apply or not is_any_part) {
      return :does_not_apply
    }

    if in_force is :excludes(_) { return in_force }
    return :excludes(:cause_not_covered(:damage_from(culprit)))
  }

  is_promised = match term.resulting_damage {
    :not_covered => false
    :own_parts => by_part is :covers
    :any_part => true
  }

  // If the culprit waits for a record, so does the damage.
  if is_promised { on_culprit } else { :excludes(:damage_not_covered(culprit)) }
}

// Rules on whether the part that failed is one of the term's own, whenever and however it failed.
fn rule_on_part(warranty: Warranty, failed: FailedPart, facts: Facts) -> Ruling {
  claim (result is :covers) == owns(warranty, failed, facts)
  claim (result is :excludes(:part_excluded(_))) == warranty.scope.bars(failed.lineage)
  claim result is not :needs(_)
  claim (result is :does_not_apply)
    == (not warranty.scope.lists(failed.lineage) and not warranty.scope.bars(failed.lineage))

  match warranty.scope.standing(failed.lineage) {
    :unlisted => :does_not_apply
    :excluded(named) => :excludes(:part_excluded(named))
    :listed => match warranty.term.kind {
      :factory(factory) => rule_on_source(failed.origin, factory.covers_aftermarket)
      :extended(plan) => rule_on_source(failed.origin, plan.covers_aftermarket)
      :guarantee(guarantee) => rule_on_origin(failed.origin, guarantee, facts)
    }
  }
}

// A genuine replacement takes over what's left of the original part's coverage.
fn rule_on_source(origin: Replacement?, covers_aftermarket: Bool) -> Ruling {
  if origin is some(replacement) and replacement.source == :aftermarket and not covers_aftermarket {
    return :excludes(:aftermarket_part(replacement.id))
  }

  :covers
}

fn rule_on_origin(origin: Replacement?, guarantee: Guarantee, facts: Facts) -> Ruling {
  if not facts.replacements.is_earlier(guarantee.replacement) {
    return :excludes(:fitted_after_failure)
  }

  latest = origin else panic("an earlier replacement brought in this part, or a later one did")
  if latest.id == guarantee.replacement { :covers } else { :excludes(:replaced_since(latest.id)) }
}
