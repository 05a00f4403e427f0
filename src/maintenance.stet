// Finds the gaps in the record of the maintenance that a term requires.
import ./case { Requirement, Service }
import ./limits { Limits, Positive, missing_readings, months_after }
import ./meter { Mark, Meter }
import ./ruling { MissingService, Record }

// Each task's services are in order of date, with one for each day.
pub type ServiceLog { by_task: Map<Text, List<Mark>> }

pub fn ServiceLog.new(services: [Service], meter: Meter) -> ServiceLog {
  var by_task = Map<Text, List<Mark>>()
  for service in services.sorted_by(service => service.date) {
    edit marks = by_task.get_or_insert(service.task, [])
    if marks.last()?.date != service.date { marks.push(meter.on(service.date)) }
  }

  ServiceLog { by_task }
}

// Returns the records that it would take to show that the task was kept up from `start` to `end`.
pub fn ServiceLog.missing_records(
  self,
  requirement: Requirement,
  start: Mark,
  end: Mark,
) -> List<Record> {
  marks = @schedule(requirement.task, start, end)
  var missing = List<Record>(), finder = GapFinder { interval: requirement.interval }
  for at in 1..marks.size {
    from = marks[at - 1]
    to = marks[at]

    // A gap needs these too, or the services that fill it couldn't be shown to be in time.
    if may_overrun(requirement.interval, from, to) { missing.append(missing_readings(from, to)) }

    if finder.step(at, from, to) is some(first) {
      missing.push(:service(MissingService {
        task: requirement.task,
        after: marks[first].date,
        before: to.date,
        on_record: Positive.of(at - first - 1),
      }))
    }
  }

  missing
}

// Returns the two ends, with the task's services between them.
fn ServiceLog.schedule(self, task: Str, start: Mark, end: Mark) -> List<Mark> {
  services = @by_task.get(task) else return [start, end]
  [start] + services.filter(service => start.date < service.date < end.date) + [end]
}

// Unlike a limit of coverage, an interval includes its end: a service at exactly 500 hours is in
// time.
fn may_overrun(interval: Limits, from: Mark, to: Mark) -> Bool {
  limit = interval.usage else return false
  high = from.usage_until(to).high else return true
  high > limit
}

fn is_past_due(interval: Limits, from: Mark, to: Mark) -> Bool {
  interval.months is some(months) and months_after(from.date, months) is some(due) and to.date > due
}

// Walks along a schedule, and finds each shortest run of its marks that's sure to lack a service.
// Three intervals of 500 hours can't span 1,900, wherever the meter stood at the two services.
//
// A mark's lead is its usage, less one interval for each mark before it. A run lacks a service if
// the lead is sure to have grown along it.
type GapFinder {
  interval: Limits,
  starts: Deque<Start> = Deque(),  // A shortest run may begin at these. Their leads rise.
}

type Start { at: Int, most_lead: i128 }

// Steps to the mark at this position. If a gap ends there, it returns the position where it begins.
fn GapFinder.step(edit self, at: Int, from: Mark, to: Mark) -> Int? {
  if is_past_due(@interval, from, to) {
    @starts.clear()
    return at - 1
  }

  limit = i128(try @interval.usage)
  if from.meter.high is some(high) {
    most_lead = high - limit * (at - 1)
    while @starts.last() is some(last) and last.most_lead >= most_lead { @starts.pop_back() }
    @starts.push_back(Start { at: at - 1, most_lead })
  }

  least_lead = to.meter.low - limit * at
  var gap_start: Int? = none
  while @starts.first() is some(first) and first.most_lead < least_lead {
    gap_start = first.at
    @starts.pop_front()
  }

  gap_start
}
