// Finds the gaps in the record of the maintenance that a term requires.
import time { Date }
import unicode
import ./case { Requirement, Service }
import ./limits { Limits, Positive, missing_readings, months_after }
import ./meter { Mark, Meter }
import ./ruling { Lapse, MissingOneOf, MissingService, Record }

// A task, whatever its capitals and the white space around it. It's for comparing, and never shown.
type Task = distinct Text

fn Task.named(name: Str) -> Task { Task(unicode.name_key(name)) }

// Each task's services are in order of date, with one for each day.
pub type ServiceLog { by_task: Map<Task, List<Mark>> }

pub fn ServiceLog.new(services: [Service], meter: Meter) -> ServiceLog {
  var by_task = Map<Task, List<Mark>>()
  for service in services.sorted_by(service => service.date) {
    edit marks = by_task.get_or_insert(Task.named(service.task), [])
    if marks.last()?.date != service.date { marks.push(meter.on(service.date)) }
  }

  ServiceLog { by_task }
}

// Returns the records that it would take to show that the tasks were kept up from `start` to `end`.
pub fn ServiceLog.missing_records(
  self,
  requirements: [Requirement],
  start: Mark,
  end: Mark,
) -> List<Record> {
  claim if requirements.is_empty() { result.is_empty() }

  var missing = List<Record>(), doubts = List<Doubt>()
  for requirement in requirements {
    task = Task.named(requirement.task)
    marks = @schedule(task, start, end)
    var finder = GapFinder { interval: requirement.interval }
    for at in 1..marks.size {
      from = marks[at - 1]
      to = marks[at]

      if requirement.interval.usage is some(limit) and may_overrun(limit, from, to) {
        if is_next_day(from, to) {
          finder.start_over()
          continue
        }

        // A gap needs these too, or the services that fill it couldn't be shown to be in time.
        missing.append(missing_readings(from, to))
        doubts.push(Doubt { task, from, to, limit })
      }

      if finder.step(at, from, to) is some(first) {
        after = marks[first].date
        on_record = Positive.of(at - first - 1)
        missing.push(:service(MissingService {
          task: requirement.task,
          after,
          before: to.date,
          on_record,
        }))
      }
    }
  }

  if missing.all(record => record is :meter_reading(_)) and not could_all_be_in_time(doubts) {
    tasks = tasks_in_conflict(doubts).map(task => spelling_of(task, requirements))
    missing.push(:one_of_services(MissingOneOf { tasks, after: start.date, before: end.date }))
  }

  missing
}

// In a complete history, a service whose record is missing wasn't done. This returns the first.
pub fn first_lapse(missing: [Record]) -> Lapse? {
  claim (result is none) == missing.all(record => record is :meter_reading(_))

  for record in missing {
    match record {
      :meter_reading(_) => {}
      :service(gap) => return Lapse { tasks: [gap.task], after: gap.after, before: gap.before }
      :one_of_services(gap) => return Lapse {
        tasks: gap.tasks,
        after: gap.after,
        before: gap.before,
      }
    }
  }

  none
}

// Returns the two ends, with the task's services between them.
fn ServiceLog.schedule(self, task: Task, start: Mark, end: Mark) -> List<Mark> {
  services = @by_task.get(task) else return [start, end]
  [start] + services.filter(service => start.date < service.date < end.date) + [end]
}

// The meter can't show when in a day a service was done, so such an interval is always in time.
fn is_next_day(from: Mark, to: Mark) -> Bool { to.date.day_number() - from.date.day_number() == 1 }

// Unlike a limit of coverage, an interval includes its end: a service at exactly 500 hours is in
// time.
fn may_overrun(limit: Int, from: Mark, to: Mark) -> Bool {
  high = from.usage_until(to).high else return true
  high > limit
}

fn is_past_due(interval: Limits, from: Mark, to: Mark) -> Bool {
  interval.months is some(months) and months_after(from.date, months) is some(due) and to.date > due
}

// Walks along a schedule, and finds each shortest run of its marks that's sure to lack a service.
// Three intervals of 500 hours can't span 1,900, wherever the meter stood at the two services.
//
// A mark's lead is its usage, less one interval for each mark before it. A run lacks a service if
// the lead is sure to have grown along it.
type GapFinder {
  interval: Limits,
  starts: Deque<Start> = Deque(),  // A shortest run may begin at these. Their leads rise.
}

type Start { at: Int, most_lead: i128 }

// No run reaches back past this point.
fn GapFinder.start_over(edit self) { @starts.clear() }

// Steps to the mark at this position. If a gap ends there, it returns the position where it begins.
fn GapFinder.step(edit self, at: Int, from: Mark, to: Mark) -> Int? {
  if is_past_due(@interval, from, to) {
    @start_over()
    return at - 1
  }

  limit = i128(try @interval.usage)
  if from.meter.high is some(high) {
    most_lead = high - limit * (at - 1)
    while @starts.last() is some(last) and last.most_lead >= most_lead { @starts.pop_back() }
    @starts.push_back(Start { at: at - 1, most_lead })
  }

  least_lead = to.meter.low - limit * at
  var gap_start: Int? = none
  while @starts.first() is some(first) and first.most_lead < least_lead {
    gap_start = first.at
    @starts.pop_front()
  }

  gap_start
}

// An interval between services that the meter may have overrun.
data Doubt { task: Task, from: Mark, to: Mark, limit: Int }

// The most that the meter can have read by this day, if an interval that ends then was in time.
data Ceiling { until: Date, usage: i128 }

// Each task's record may be possible, and not all of them at once: one task's interval can hold the
// meter down in the spring, and another's in the fall. This runs the meter as high as they allow.
fn could_all_be_in_time(doubts: [Doubt]) -> Bool {
  claim if doubts.is_empty() { result }

  var ceilings = List<Ceiling>()
  for doubt in doubts.sorted_by(doubt => doubt.from.date) {
    // After the last reading, the meter needn't have moved at all.
    high = doubt.from.meter.high else break
    ceilings.retain(ceiling => ceiling.until >= doubt.from.date)
    var most = i128(high)
    for ceiling in ceilings { most = min(most, ceiling.usage) }

    usage = most + doubt.limit
    if usage < doubt.to.meter.low { return false }
    ceilings.push(Ceiling { until: doubt.to.date, usage })
  }

  true
}

// Of these doubts, which can't all have been in time, returns tasks that can't either, with none to
// spare. So the records of any one of them would settle that conflict.
fn tasks_in_conflict(take doubts: List<Doubt>) -> List<Task> {
  for task in tasks_of(doubts).reversed() {
    others = doubts.filter(doubt => doubt.task != task)
    if not could_all_be_in_time(others) { doubts = others }
  }

  tasks_of(doubts)
}

fn tasks_of(doubts: [Doubt]) -> List<Task> { Set.of(doubts.map(doubt => doubt.task)).keys() }

fn spelling_of(task: Task, requirements: [Requirement]) -> Text {
  first = requirements.first_where(requirement => Task.named(requirement.task) == task)
  first?.task else panic("a task is in doubt only if it's required")
}
