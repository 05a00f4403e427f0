// Applies one term to each failure, for one charge, without regard to any other term.
import time { Date }
import ./case { Charge }
import ./facts { Facts, FailedPart, Warranty }
import ./ruling { Ruling }

// Returns a ruling for each of the failed parts, in their order.
pub fn rule_on_failures(warranty: Warranty, charge: Charge, facts: Facts) -> List<Ruling> {
  in_force = rule_on_term(warranty, charge, facts)
  facts.failed_parts.map(failed => rule_on_failure(warranty, failed, in_force))
}

// Rules on whether the term was in force for this charge on the day, whichever part failed.
fn rule_on_term(warranty: Warranty, charge: Charge, facts: Facts) -> Ruling {
  limits = warranty.term.limits(charge) else return :excludes(:charge_not_covered)
  if facts.date < warranty.begins { return :excludes(:not_begun(warranty.begins)) }
  if ending_resale(warranty, facts) is some(date) { return :excludes(:resold(date)) }

  limits.rule(warranty.counts_from, facts.date, facts.meter)
}

// A term belongs to whoever owned the machine on the day that it began. The day of a sale counts as
// the buyer's, so a plan that's sold with a used machine is the new owner's.
fn ending_resale(warranty: Warranty, facts: Facts) -> Date? {
  if warranty.term.transferable { return none }

  facts.resales.first_where(date => warranty.begins < date <= facts.date)
}

fn rule_on_failure(warranty: Warranty, failed: FailedPart, in_force: Ruling) -> Ruling {
  match warranty.scope.standing(failed.lineage) {
    :unlisted => return :does_not_apply
    :excluded(named) => return :excludes(:part_excluded(named))
    :listed => {}
  }

  if in_force is :excludes(_) { return in_force }

  cause = failed.failure.cause
  if not warranty.term.causes.has(cause) { return :excludes(:cause_not_covered(cause)) }

  in_force
}
