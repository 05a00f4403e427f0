// Helpers that several test files share.
import time { Date }
import ./meter { Reading, Usage }
import ./ruling { AgeLimit, MissingReading, Record, Ruling, UsageLimit }

pub fn day(text: Str) -> Date { Date.parse(text) else panic("a test's dates are valid") }

pub fn reading(date: Str, usage: Usage) -> Reading { Reading { date: day(date), usage } }

pub fn reading_for(date: Str) -> Record { :meter_reading(MissingReading { date: day(date) }) }

pub fn aged_out(months: Int, ended: Str) -> Ruling {
  :excludes(:age_limit(AgeLimit { months, ended: day(ended) }))
}

pub fn used_up(limit: Int, used_at_least: Int) -> Ruling {
  :excludes(:usage_limit(UsageLimit { limit, used_at_least }))
}
