// What the meter readings show about usage. Between two readings the meter could have stood
// anywhere, so usage is a range, and is never interpolated.
import time { Date }
import ./problem { Problem }

// Whole hours, miles or cycles. A case uses one unit throughout.
pub type Usage = Int where it >= 0

pub data Reading { date: Date, usage: Usage }

// The least and the most that a usage could be. `high` is none if nothing bounds it.
pub data Range { low: Usage, high: Usage? } where low <= (high else low)

pub spec fn Range.allows(self, usage: Int) -> Bool {
  @low <= usage and if @high is some(high) { usage <= high }
}

// A point in the machine's life.
pub data Mark { date: Date, meter: Range }

// The day that the machine went into service, with its usage counted from zero.
pub fn Mark.when_new(date: Date) -> Mark { Mark { date, meter: Range { low: 0, high: 0 } } }

// Returns how much the machine was used between this mark and a later one.
pub fn Mark.usage_until(self, later: Mark) -> Range {
  // The true usage is in the range, wherever the meter really stood at each mark.
  claim every before: Usage, after: Usage {
    if @meter.allows(before) and later.meter.allows(after) and before <= after {
      if self == later { result.allows(0) } else { result.allows(after - before) }
    }
  }

  // Two exact marks give an exact answer.
  claim if @meter.high == @meter.low and later.meter.high == later.meter.low {
    result.high == result.low
  }

  // The meter has one value for each day, even where that value isn't known.
  if self == later { return Range { low: 0, high: 0 } }

  low = match @meter.high {
    some(high) => max(later.meter.low - high, 0)
    none => 0
  }

  Range { low, high: later.meter.high.map(high => max(high - @meter.low, 0)) }
}

pub type Meter { pub readonly readings: List<Reading> }
  // The readings are in order of date, never go down, and give one value for each day.
  claim every j in 0..@readings.size, i in 0..j { may_follow(@readings[i], @readings[j]) }

spec fn may_follow(before: Reading, after: Reading) -> Bool {
  before == after or (before.date < after.date and before.usage <= after.usage)
}

// The readings may come in any order, and one may be repeated.
pub fn Meter.new(readings: [Reading]) -> Meter {
  claim if succeeds { is_permutation(result.readings, readings) }

  sorted = readings.sorted_by(reading => reading.date)
  for at in 1..sorted.size {
    before = sorted[at - 1]
    after = sorted[at]
    if before.date == after.date and before.usage != after.usage {
      fail Problem.readings_disagree(after.date)
    }

    if after.usage < before.usage { fail Problem.meter_runs_backward(after.date) }
  }

  Meter { readings: sorted }
}

// Bounds the meter on a day by the nearest reading on each side of it.
pub fn Meter.on(self, date: Date) -> Mark {
  // Each bound is a real reading, from the right side of that day.
  claim result.date == date
  claim result.meter.low == 0
    or any reading in @readings { reading.date <= date and reading.usage == result.meter.low }
  claim if result.meter.high is some(high) {
    any reading in @readings { reading.date >= date and reading.usage == high }
  }

  // No reading gives a closer bound.
  claim every reading in @readings {
    if reading.date <= date { reading.usage <= result.meter.low }
  }

  claim every reading in @readings {
    if reading.date >= date { result.meter.high is some(high) and high <= reading.usage }
  }

  next = @readings.get(@readings.partition_point(reading => reading.date < date))
  count_so_far = @readings.partition_point(reading => reading.date <= date)
  low = if count_so_far == 0 { 0 } else { @readings[count_so_far - 1].usage }
  Mark { date, meter: Range { low, high: next?.usage } }
}
