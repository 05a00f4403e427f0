import ./helpers { day, reading }

fn sample() -> Meter {
  Meter([reading("2026-09-01", 900), reading("2026-03-01", 300), reading("2026-09-01", 900)])
}

fn usage_between(from: Str, to: Str) -> Range {
  sample().on(day(from)).usage_until(sample().on(day(to)))
}

test "a day is bounded by the readings on each side of it" {
  expect sample().on(day("2026-02-28")).meter == Range { low: 0, high: 300 }
  expect sample().on(day("2026-03-01")).meter == Range { low: 300, high: 300 }
  expect sample().on(day("2026-03-02")).meter == Range { low: 300, high: 900 }
  expect sample().on(day("2026-09-02")).meter == Range { low: 900, high: none }
  expect Meter([]).on(day("2026-09-02")).meter == Range { low: 0, high: none }
}

test "usage between two days is as exact as the readings allow" {
  expect usage_between("2026-03-01", "2026-09-01") == Range { low: 600, high: 600 }
  expect usage_between("2026-02-01", "2026-09-01") == Range { low: 600, high: 900 }
  expect usage_between("2026-04-01", "2026-05-01") == Range { low: 0, high: 600 }
  expect usage_between("2026-03-01", "2026-10-01") == Range { low: 600, high: none }
  expect usage_between("2026-10-01", "2026-10-01") == Range { low: 0, high: 0 }
}

test "a new machine's usage counts from zero, even on its first day" {
  first_day = day("2026-03-01")
  expect Mark.when_new(first_day).usage_until(sample().on(first_day))
    == Range { low: 300, high: 300 }
}

test "readings that can't all be true are refused" {
  expect Meter([reading("2026-03-01", 5), reading("2026-03-01", 6)]) fails :readings_disagree(
    day("2026-03-01")
  )
  expect Meter([reading("2026-04-01", 5), reading("2026-03-01", 6)]) fails :meter_runs_backward(
    day("2026-04-01")
  )
}
