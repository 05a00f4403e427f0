// What one term says about one claimed item.
import time { Date }
import ./case { Cause, Cents }

pub type Ruling =
  | covers
  | needs(List<Record>)  // It may cover the item, depending on these records.
  | excludes(Exclusion)  // No record that's missing could change this.
  | does_not_apply       // The term isn't about this part.

// Whether the term covers the item, or still may.
pub spec fn Ruling.is_open(self) -> Bool { self is :covers | :needs(_) }

pub type Exclusion =
  | part_excluded(Text)     // This holds the part, or the assembly around it, that the term names.
  | aftermarket_part(Text)  // This holds the id of the replacement that brought it in.
  | replaced_since(Text)    // The guaranteed part had given way to the replacement with this id.
  | fitted_after_failure    // The guaranteed part isn't the one that failed, but a later one.
  | charge_not_covered
  | not_begun(Date)  // This holds the first day on which it covers a breakdown.
  | never_begins     // The plan was bought on 9999-12-31, so there's no next day to name.
  | resold(Date)
  | age_limit(AgeLimit)
  | usage_limit(UsageLimit)
  | cap_reached(CapReached)
  | cause_not_covered(Cause)  // For damage, the term doesn't cover the failure that did it.
  | damage_not_covered(Text)  // The term covers that part's failure, but not this damage from it.
  | maintenance_lapsed(Box<Lapse>)  // The box keeps every other ruling small.

// `ended` is the first day that isn't covered.
pub data AgeLimit { months: Int, ended: Date }
pub data UsageLimit { limit: Int, used_at_least: Int }
pub data CapReached { total: Cents }

// The service history is complete, and one of these tasks wasn't done in time between these days.
pub data Lapse { tasks: List<Text>, after: Date, before: Date }

// A record that the case doesn't have.
pub type Record =
  | meter_reading(MissingReading)
  | service(MissingService)
  | one_of_services(MissingOneOf)

pub data MissingReading { date: Date }

// Between these days, the task fell due at least once more than it was recorded. `on_record` counts
// the services between them, if there are any.
pub data MissingService { task: Text, after: Date, before: Date, on_record: Int? = none }

// The same is true of one of these tasks, and it takes the missing readings to tell which.
pub data MissingOneOf { tasks: List<Text>, after: Date, before: Date }
