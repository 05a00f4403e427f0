// Coverage ends at the age limit or the usage limit, whichever comes first.
import time { Date }
import ./meter { Mark, Meter }
import ./ruling { AgeLimit, MissingReading, Record, Ruling, UsageLimit }

pub type Positive = Int where it >= 1

// A limit that's left out doesn't apply.
pub data Limits { months: Positive? = none, usage: Positive? = none }

// Age as people count it: a month is complete when its starting day comes around again.
pub spec fn whole_months(from: Date, to: Date) -> Int {
  (to.year - from.year) * 12 + to.month - from.month - if to.day < from.day { 1 } else { 0 }
}

// Whether the records show that neither limit had been reached at the failure.
internal spec fn Limits.is_surely_unreached(self, start: Mark, failure: Mark) -> Bool {
  (if @months is some(months) { whole_months(start.date, failure.date) < months })
    and if @usage is some(limit) {
      start.usage_until(failure).high is some(high) and high < limit
    }
}

// Whether the records show that one of the limits had been reached at the failure.
internal spec fn Limits.is_surely_reached(self, start: Mark, failure: Mark) -> Bool {
  (@months is some(months) and whole_months(start.date, failure.date) >= months)
    or (@usage is some(limit) and start.usage_until(failure).low >= limit)
}

// Returns the first day on which that many whole months have passed, or none if the calendar ends
// first. A month from 31 January is 1 March, so that nobody loses the end of February.
pub fn months_after(start: Date, months: Positive) -> Date? {
  claim every day: Date {
    (result is some(end) and end <= day) == (whole_months(start, day) >= months)
  }

  same_day = try start.plus_months(months)
  if same_day.day == start.day { same_day } else { same_day.with_day(1).plus_months(1) }
}

// Rules on a failure by these limits alone, which count from `start`.
internal fn Limits.rule(self, start: Mark, failed: Date, meter: Meter) -> Ruling {
  claim (result is :covers) == @is_surely_unreached(start, meter.on(failed))
  claim (result is :excludes(_)) == @is_surely_reached(start, meter.on(failed))
  claim result is :covers | :excludes(:age_limit(_) | :usage_limit(_)) | :needs([_, ..])
  claim if result is :needs(records) { records.all(record => record is :meter_reading(_)) }

  if @months is some(months)
      and months_after(start.date, months) is some(ended)
      and ended <= failed {
    // If the meter is known to have run out before that day, it's the one to name.
    last_day = ended.plus_days(-1) else panic("the end comes after the start")
    by_usage = @rule_on_usage(start, meter.on(last_day))
    return if by_usage is :excludes(_) {
      by_usage
    } else {
      :excludes(:age_limit(AgeLimit { months, ended }))
    }
  }

  @rule_on_usage(start, meter.on(failed))
}

fn Limits.rule_on_usage(self, start: Mark, end: Mark) -> Ruling {
  limit = @usage else return :covers
  used = start.usage_until(end)
  if used.low >= limit {
    :excludes(:usage_limit(UsageLimit { limit, used_at_least: used.low }))
  } else if used.high is some(high) and high < limit {
    :covers
  } else {
    :needs(missing_readings(start, end))
  }
}

// Returns the readings that would make the usage between two marks exact.
pub fn missing_readings(start: Mark, end: Mark) -> List<Record> {
  var missing = List<Record>()
  for mark in [start, end] {
    if mark.meter.high != mark.meter.low {
      missing.push(:meter_reading(MissingReading { date: mark.date }))
    }
  }

  missing
}
