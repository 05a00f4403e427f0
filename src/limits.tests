import ./helpers { aged_out, day, over_usage, reading, reading_for }
import ./meter { Reading }

const one_year = Limits { months: 12, usage: 2000 }

// Rules on a machine that was new on 2025-03-10.
fn rule_at(failed: Str, readings: [Reading], limits: Limits = one_year) -> Ruling {
  limits.rule(Mark.when_new(day("2025-03-10")), day(failed), Meter(readings))
}

test "coverage ends as the anniversary begins" {
  readings = [reading("2026-04-01", 100)]
  expect rule_at("2026-03-09", readings) == :covers
  expect rule_at("2026-03-10", readings) == aged_out(12, "2026-03-10")
}

test "coverage ends when the meter reaches the limit" {
  expect rule_at("2025-12-01", [reading("2025-12-01", 1999)]) == :covers
  expect rule_at("2025-12-01", [reading("2025-12-01", 2000)]) == over_usage(2000, 2000)
}

test "when both limits have passed, the first is named" {
  expect rule_at("2026-06-01", [reading("2026-03-09", 2100)]) == over_usage(2000, 2100)
  expect rule_at("2026-06-01", [reading("2026-03-10", 2100)]) == aged_out(12, "2026-03-10")
}

test "a reading is asked for only when the others don't settle it" {
  expect rule_at("2025-12-01", [reading("2025-12-05", 1999)]) == :covers
  expect rule_at("2025-12-01", [reading("2025-11-01", 2000)]) == over_usage(2000, 2000)
  expect rule_at("2025-12-01", [reading("2025-11-01", 1900), reading("2025-12-05", 2000)])
    == :needs([reading_for("2025-12-01")])
  expect rule_at("2025-12-01", []) == :needs([reading_for("2025-12-01")])
  expect rule_at("2025-12-01", [], Limits { months: 12 }) == :covers
  expect rule_at("2026-12-01", []) == aged_out(12, "2026-03-10")
}

test "a short month isn't cut shorter" {
  expect months_after(day("2025-01-31"), 1) == day("2025-03-01")
  expect months_after(day("2024-02-29"), 12) == day("2025-03-01")
  expect months_after(day("2024-02-29"), 48) == day("2028-02-29")
}

test "a limit beyond the calendar, or none at all, is never reached" {
  expect rule_at("9999-12-31", [], Limits { months: Int.max_value() }) == :covers
  expect rule_at("9999-12-31", [], Limits {}) == :covers
}
