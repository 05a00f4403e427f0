// The terms that the claims on `decide` are stated in. They read only the case as it was given, and
// share no code with the rules.
import time { Date }
import ./case { Breakdown, Case, Charge, Failure, Replacement, Term }
import ./decision { Outcome }
import ./limits { Limits, whole_months }
import ./meter { Reading }
import ./parts { Part }
import ./ruling { Record, Ruling }

pub spec fn claimed_items(failures: [Failure]) -> [(Text, Charge)] {
  failures.flat_map(failure => failure.charges.map(charge => (failure.part, charge)))
}

pub spec fn has_no_repeats(failures: [Failure]) -> Bool {
  failures.all_distinct(failure => failure.part)
    and every failure in failures { failure.charges.all_distinct(charge => charge) }
}

pub spec fn are_named(terms: [Term]) -> Bool {
  every term in terms { not term.id.is_blank() and not term.payer.is_blank() }
}

pub spec fn items_of(outcomes: [Outcome]) -> [(Text, Charge)] {
  outcomes.map(outcome => (outcome.part, outcome.charge))
}

pub spec fn is_justified(case: Case, outcome: Outcome) -> Bool {
  :covered(cover) = outcome.verdict else return true
  any term in case.terms, failure in case.breakdown.failures {
    term.id == cover.term
      and term.payer == cover.payer
      and failure.part == outcome.part
      and may_be_billed(case, term, failure, outcome.charge)
  }
}

// If the bill goes to a plan, the customer already had it on the day before the breakdown.
pub spec fn was_bought_in_time(case: Case, outcome: Outcome) -> Bool {
  :covered(cover) = outcome.verdict else return true
  every term in case.terms {
    if term.id == cover.term and term.kind is :extended(plan) { plan.bought < case.breakdown.date }
  }
}

// An item is turned away only if no term may cover it, and is paid if one surely does. Maintenance
// can hold an item, but can turn it away only if the history is complete.
pub spec fn is_fair(case: Case, outcome: Outcome) -> Bool {
  every term in case.terms, failure in case.breakdown.failures {
    if failure.part == outcome.part and outcome.verdict is not :covered(_) {
      (if may_cover(case, term, failure, outcome.charge) {
        outcome.verdict is :pending or (may_lapse(case, term) and is_refused_by(term, outcome))
      })
        and if may_be_billed(case, term, failure, outcome.charge) {
          not term.maintenance.is_empty()
        }
    }
  }
}

pub spec fn may_lapse(case: Case, term: Term) -> Bool {
  case.machine.services_complete and not term.maintenance.is_empty()
}

// Whether the term names a lapse, or for damage, the failure that it was turned away for.
spec fn is_refused_by(term: Term, outcome: Outcome) -> Bool {
  any finding in outcome.passed_over {
    finding.term == term.id and could_be_for_lapse(finding.ruling)
  }
}

pub spec fn could_be_for_lapse(ruling: Ruling) -> Bool {
  ruling is :excludes(:maintenance_lapsed(_) | :cause_not_covered(:damage_from(_)))
}

// A service's record is asked for only if the history may be incomplete, and a lapse is named only
// if it's complete.
pub spec fn fits_history(ruling: Ruling, is_complete: Bool) -> Bool {
  match ruling {
    :needs(records) => if is_complete { are_readings(records) }
    :excludes(exclusion) => if exclusion is :maintenance_lapsed(_) { is_complete }
    :covers | :does_not_apply => true
  }
}

pub spec fn are_readings(records: [Record]) -> Bool {
  every record in records { record is :meter_reading(_) }
}

pub spec fn heeds_history(case: Case, outcome: Outcome) -> Bool {
  every finding in outcome.passed_over {
    fits_history(finding.ruling, case.machine.services_complete)
  }
}

// An item that isn't paid comes with a reason.
pub spec fn is_explained(case: Case, outcome: Outcome) -> Bool {
  match outcome.verdict {
    :covered(_) => true
    :pending => any term in case.terms, failure in case.breakdown.failures {
      failure.part == outcome.part
        and may_cover(case, term, failure, outcome.charge)
        and any finding in outcome.passed_over {
          finding.term == term.id and finding.ruling is :needs([_, ..])
        }
    }
    :excluded => (any finding in outcome.passed_over { finding.ruling is :excludes(_) })
      and every term in case.terms {
        if mentions(case, term, outcome.part) {
          any finding in outcome.passed_over {
            finding.term == term.id and finding.ruling is :excludes(_)
          }
        }
      }
    :no_term => every term in case.terms { not mentions(case, term, outcome.part) }
  }
}

// If a covered item costs the customer anything, each later term that covers it or may do is named,
// unless its maintenance could have lapsed.
pub spec fn hides_no_later_term(case: Case, outcome: Outcome) -> Bool {
  every term in case.terms, failure in case.breakdown.failures {
    if failure.part == outcome.part
        and could_pay_the_rest(case, term, failure, outcome)
        and not may_lapse(case, term) {
      outcome.may_also_cover.has(term.id)
    }
  }
}

// No other term is named, so the desk isn't sent to one that's sure to refuse.
pub spec fn raises_no_false_hope(case: Case, outcome: Outcome) -> Bool {
  every id in outcome.may_also_cover {
    any term in case.terms, failure in case.breakdown.failures {
      term.id == id
        and failure.part == outcome.part
        and could_pay_the_rest(case, term, failure, outcome)
    }
  }
}

spec fn could_pay_the_rest(case: Case, term: Term, failure: Failure, outcome: Outcome) -> Bool {
  :covered(cover) = outcome.verdict else return false
  (outcome.amounts?.customer else 0) > 0
    and may_cover(case, term, failure, outcome.charge)
    and any paying in case.terms { paying.id == cover.term and comes_before(case, paying, term) }
}

// Guarantees come first and plans last. Terms of one kind come as they're listed.
pub spec fn comes_before(case: Case, first: Term, second: Term) -> Bool {
  match (first.kind, second.kind) {
    (:guarantee(_), :factory(_) | :extended(_)) | (:factory(_), :extended(_)) => true
    (:factory(_) | :extended(_), :guarantee(_)) | (:extended(_), :factory(_)) => false
    else => any j in 0..case.terms.size, i in 0..j {
      case.terms[i].id == first.id and case.terms[j].id == second.id
    }
  }
}

pub spec fn mentions(case: Case, term: Term, part: Text) -> Bool {
  lineage = lineage_of(case.machine.parts, part)
  is_listed(case, term, lineage) or is_excluded(case, term, lineage)
}

pub spec fn may_be_billed(case: Case, term: Term, failure: Failure, charge: Charge) -> Bool {
  reaches(case, term, failure) and is_live(case, term, charge, :surely)
}

pub spec fn may_cover(case: Case, term: Term, failure: Failure, charge: Charge) -> Bool {
  reaches(case, term, failure) and is_live(case, term, charge, :possibly)
}

// Whether the term provides for this failure, for the one that caused it, and so on back to a part
// that failed by itself.
pub spec fn reaches(case: Case, term: Term, failure: Failure) -> Bool {
  reaches_within(case, term, failure, case.breakdown.failures.size)
}

pub spec fn reaches_within(case: Case, term: Term, failure: Failure, links: Int) -> Bool {
  decreases max(links, 0)

  if not provides_for(case, term, failure) { return false }

  :damage_from(part) = failure.cause else return true
  failures = case.breakdown.failures
  links > 0
    and failures.find_where(other => other.part == part) is some(culprit)
    and reaches_within(case, term, failures[culprit], links - 1)
}

// Whether the term's wording takes in this part and the way that it failed.
pub spec fn provides_for(case: Case, term: Term, failure: Failure) -> Bool {
  lineage = lineage_of(case.machine.parts, failure.part)
  if is_excluded(case, term, lineage) { return false }

  if failure.cause is :damage_from(_) {
    term.resulting_damage == :any_part
      or (term.resulting_damage == :own_parts and is_own_part(case, term, lineage))
  } else {
    term.causes.has(failure.cause) and is_own_part(case, term, lineage)
  }
}

// A guarantee's own part is the very one that it was given with, and no earlier or later one.
pub spec fn is_own_part(case: Case, term: Term, lineage: [Text]) -> Bool {
  is_listed(case, term, lineage) and match term.kind {
    :factory(factory) => factory.covers_aftermarket or not is_aftermarket(case, lineage)
    :extended(plan) => plan.covers_aftermarket or not is_aftermarket(case, lineage)
    :guarantee(guarantee) => any job in case.machine.replacements {
      job.id == guarantee.replacement and came_from(case, lineage, job)
    }
  }
}

pub spec fn is_aftermarket(case: Case, lineage: [Text]) -> Bool {
  any job in case.machine.replacements {
    job.source == :aftermarket and came_from(case, lineage, job)
  }
}

// Whether this replacement brought in the part that failed: no other was fitted over it later, or
// on the same day and nearer to the part.
pub spec fn came_from(case: Case, lineage: [Text], job: Replacement) -> Bool {
  is_last_for_its_part(case.machine.replacements, case.breakdown, job)
    and any depth, part in lineage {
      part == job.part and every at in 0..lineage.size, other in case.machine.replacements {
        if other.part == lineage[at] and was_fitted(other, case.breakdown) {
          other.date < job.date or (other.date == job.date and depth <= at)
        }
      }
    }
}

// Of two replacements of one part on one day, the one that's listed last stands.
pub spec fn is_last_for_its_part(
  jobs: [Replacement],
  breakdown: Breakdown,
  job: Replacement,
) -> Bool {
  was_fitted(job, breakdown) and any position, listed in jobs {
    listed == job and every at, other in jobs {
      if other.part == job.part and was_fitted(other, breakdown) {
        other.date < job.date or (other.date == job.date and at <= position)
      }
    }
  }
}

// Whether the replacement came before the breakdown.
pub spec fn was_fitted(job: Replacement, breakdown: Breakdown) -> Bool {
  job.date < breakdown.date
    or (job.date == breakdown.date and breakdown.fitted_earlier_that_day.has(job.id))
}

// The part, and then each assembly that it's in, from the nearest outward.
pub spec fn lineage_of(parts: [Part], part: Text) -> [Text] { outward(parts, part, parts.size) }

pub spec fn outward(parts: [Part], part: Text, steps: Int) -> [Text] {
  if steps > 0 and parent_of(parts, part) is some(parent) {
    [part] + outward(parts, parent, steps - 1)
  } else {
    [part]
  }
}

pub spec fn parent_of(parts: [Part], id: Text) -> Text? {
  parts[try parts.find_where(part => part.id == id)].parent
}

// Whether the term covers this very part or assembly by name.
pub spec fn names(case: Case, term: Term, part: Text) -> Bool {
  match term.kind {
    :factory(factory) => factory.covers.has(part)
    :extended(plan) => plan.covers.has(part)
    :guarantee(guarantee) => any replacement in case.machine.replacements {
      replacement.id == guarantee.replacement and replacement.part == part
    }
  }
}

// The term excludes the part or an assembly around it, and names nothing nearer.
pub spec fn is_excluded(case: Case, term: Term, lineage: [Text]) -> Bool {
  any at, part in lineage {
    term.excludes.has(part) and every nearer in 0..at { not names(case, term, lineage[nearer]) }
  }
}

// The term names the part or an assembly around it, and excludes nothing nearer.
pub spec fn is_listed(case: Case, term: Term, lineage: [Text]) -> Bool {
  any at, part in lineage {
    names(case, term, part) and every nearer in 0..at { not term.excludes.has(lineage[nearer]) }
  }
}

// Whether the readings have to show that usage is under its limit, or only to leave that open.
pub spec type Certainty = surely | possibly

pub spec fn is_live(case: Case, term: Term, charge: Charge, certainty: Certainty) -> Bool {
  if term.cap is some(cap) and cap.total - cap.used <= 0 { return false }

  in_service = case.machine.in_service
  limits = (if charge == :parts { term.parts } else { term.labor }) else return false
  match term.kind {
    :factory(_) => is_live_since(case, term, limits, in_service, true, certainty)
    :extended(plan) => plan.bought < case.breakdown.date
      and is_live_since(
        case,
        term,
        limits,
        max(plan.bought, in_service),
        plan.counts_from == :new,
        certainty,
      )
    :guarantee(guarantee) => any replacement in case.machine.replacements {
      replacement.id == guarantee.replacement
        and is_live_since(case, term, limits, max(replacement.date, in_service), false, certainty)
    }
  }
}

// The term has begun, no sale has ended it, and it has reached neither of its limits.
pub spec fn is_live_since(
  case: Case,
  term: Term,
  limits: Limits,
  begins: Date,
  from_new: Bool,
  certainty: Certainty,
) -> Bool {
  machine = case.machine
  failed = case.breakdown.date
  begins <= failed
    and (term.transferable or every sale in machine.resales { sale <= begins or sale > failed })
    and (if limits.months is some(months) {
      whole_months(if from_new { machine.in_service } else { begins }, failed) < months
    })
    and if limits.usage is some(limit) {
      match certainty {
        :surely if from_new => reads_under(machine.readings, failed, limit)
        :surely => gains_under(machine.readings, begins, failed, limit)
        :possibly if from_new => not reads_at_least(machine.readings, failed, limit)
        :possibly => not gains_at_least(machine.readings, begins, failed, limit)
      }
    }
}

// Whether a reading from this day or later is under the limit.
pub spec fn reads_under(readings: [Reading], date: Date, limit: Int) -> Bool {
  any reading in readings { reading.date >= date and reading.usage < limit }
}

// Whether the readings show that the meter gained less than the limit between two days.
pub spec fn gains_under(readings: [Reading], from: Date, to: Date, limit: Int) -> Bool {
  from == to or reads_under(readings, to, limit) or any before in readings {
    before.date <= from and reads_under(readings, to, before.usage + limit)
  }
}

// Whether a reading from this day or earlier has reached the limit.
pub spec fn reads_at_least(readings: [Reading], date: Date, limit: Int) -> Bool {
  any reading in readings { reading.date <= date and reading.usage >= limit }
}

// Whether two readings from within these days are the limit or more apart.
pub spec fn gains_at_least(readings: [Reading], from: Date, to: Date, limit: Int) -> Bool {
  any first in readings {
    first.date >= from and reads_at_least(readings, to, first.usage + limit)
  }
}
