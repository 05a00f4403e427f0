// What one term says about one claimed item.
import time { Date }

pub type Ruling =
  | covers
  | needs(List<Record>)  // It may cover the item, depending on these records.
  | excludes(Exclusion)  // No record that's missing could change this.

pub type Exclusion = age_limit(AgeLimit) | usage_limit(UsageLimit)

// `ended` is the first day that isn't covered.
pub data AgeLimit { months: Int, ended: Date }
pub data UsageLimit { limit: Int, used_at_least: Int }

// A record that the case doesn't have.
pub type Record = | meter_reading(MissingReading)

pub data MissingReading { date: Date }
