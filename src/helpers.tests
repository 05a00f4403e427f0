// Helpers that several test files share.
import time { Date }
import ./meter { Reading, Usage }

pub fn day(text: Str) -> Date { Date.parse(text) else panic("a test's dates are valid") }

pub fn reading(date: Str, usage: Usage) -> Reading { Reading { date: day(date), usage } }
