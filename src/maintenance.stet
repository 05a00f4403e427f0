// Finds the gaps in the record of the maintenance that a term requires.
import time { Date }
import unicode
import ./case { Requirement, Service }
import ./limits { Limits, Positive, missing_readings, months_after }
import ./meter { Mark, Meter }
import ./ruling { Lapse, MissingOneOf, MissingService, Record }

// A task, whatever its capitals and the white space around it. It's for comparing, and never shown.
type Task = distinct Text

fn Task.named(name: Str) -> Task { Task(unicode.name_key(name)) }

// Each task's services are in order of date, with one for each day.
pub type ServiceLog { by_task: Map<Task, List<Mark>> }

pub fn ServiceLog.new(services: [Service], meter: Meter) -> ServiceLog {
  var by_task = Map<Task, List<Mark>>()
  for service in services.sorted_by(service => service.date) {
    edit marks = by_task.get_or_insert(Task.named(service.task), [])
    if marks.last()?.date != service.date { marks.push(meter.on(service.date)) }
  }

  ServiceLog { by_task }
}

// Returns the records that it would take to show that the tasks were kept up from `start` to `end`.
pub fn ServiceLog.missing_records(
  self,
  requirements: [Requirement],
  start: Mark,
  end: Mark,
) -> List<Record> {
  claim if requirements.is_empty() { result.is_empty() }

  schedules = requirements.map(requirement => @schedule(requirement, start, end))
  var missing = List<Record>()
  for schedule in schedules { schedule.add_missing_records(edit missing) }

  if missing.all(record => record is :meter_reading(_)) and shared_gap(schedules) is some(tasks) {
    missing.push(:one_of_services(MissingOneOf { tasks, after: start.date, before: end.date }))
  }

  missing
}

// In a complete history, a service whose record is missing wasn't done. This returns the first.
pub fn first_lapse(missing: [Record]) -> Lapse? {
  claim (result is none) == missing.all(record => record is :meter_reading(_))

  for record in missing {
    match record {
      :meter_reading(_) => {}
      :service(gap) => return Lapse { tasks: [gap.task], after: gap.after, before: gap.before }
      :one_of_services(gap) => return Lapse {
        tasks: gap.tasks,
        after: gap.after,
        before: gap.before,
      }
    }
  }

  none
}

// ---- One task's schedule ----

// The time that a requirement applies to, divided into intervals by its task's services.
type Schedule {
  requirement: read Requirement,
  task: Task,
  marks: List<Mark>,     // These are its two ends, with the services between them.
  in_doubt: List<Bool>,  // For each interval, whether it may have overrun its usage.
}

type Interval { from: Mark, to: Mark, is_in_doubt: Bool }

fn ServiceLog.schedule(self, requirement: read Requirement, start: Mark, end: Mark) -> Schedule {
  task = Task.named(requirement.task)
  var marks: List<Mark> = [start]
  marks.extend(@services_between(task, start.date, end.date))
  marks.push(end)

  allowed = requirement.interval
  in_doubt = List.filled_by(marks.size - 1, at => is_in_doubt(allowed, marks[at], marks[at + 1]))
  Schedule { requirement, task, marks, in_doubt }
}

fn ServiceLog.services_between(self, task: Task, after: Date, before: Date) -> [Mark] {
  services = @by_task.get(task) else return []
  later = services[services.partition_point(service => service.date <= after)..]
  later[..later.partition_point(service => service.date < before)]
}

fn Schedule.interval(self, at: Int) -> Interval {
  Interval { from: @marks[at], to: @marks[at + 1], is_in_doubt: @in_doubt[at] }
}

// An interval in doubt needs its readings even if it's in a gap, or the services that fill the gap
// couldn't be shown to be in time.
fn Schedule.add_missing_records(self, edit missing: List<Record>) {
  var finder = GapFinder { allowed: @requirement.interval }
  for at in 0..@in_doubt.size {
    interval = @interval(at)
    if interval.is_in_doubt { missing.append(missing_readings(interval.from, interval.to)) }
    if finder.step(at, interval) is some(first) { missing.push(:service(@gap(first, at))) }
  }
}

// The service that's missing from the intervals at these positions, and those between them.
fn Schedule.gap(self, first: Int, last: Int) -> MissingService {
  MissingService {
    task: @requirement.task,
    after: @interval(first).from.date,
    before: @interval(last).to.date,
    on_record: Positive.of(last - first),
  }
}

// No interval of one day is in doubt. The days are counted last because that's slow, and an
// interval that can't have overrun is in time however long it is.
fn is_in_doubt(allowed: Limits, from: Mark, to: Mark) -> Bool {
  allowed.usage is some(limit) and may_overrun(limit, from, to) and not is_next_day(from, to)
}

// The meter can't show when in a day a service was done, so such an interval is always in time.
fn is_next_day(from: Mark, to: Mark) -> Bool { to.date.day_number() - from.date.day_number() == 1 }

// Unlike a limit of coverage, an interval includes its end: a service at exactly 500 hours is in
// time.
fn may_overrun(limit: Int, from: Mark, to: Mark) -> Bool {
  high = from.usage_until(to).high else return true
  high > limit
}

fn Interval.is_past_due(self, allowed: Limits) -> Bool {
  allowed.months is some(months)
    and months_after(@from.date, months) is some(due)
    and @to.date > due
}

// Walks along a schedule, and finds each shortest run of its intervals that's sure to lack a
// service. Three intervals of 500 hours can't span 1,900, wherever the meter stood at the two
// services.
//
// A mark's lead is its usage, less what's allowed for each interval before it. A run lacks a
// service if the lead is sure to have grown along it.
type GapFinder {
  allowed: Limits,
  starts: Deque<Start> = Deque(),  // A shortest run may begin at these. Their leads rise.
}

type Start { at: Int, most_lead: i128 }

// No run reaches back past this point.
fn GapFinder.start_over(edit self) { @starts.clear() }

// Steps over the interval at this position. If a gap ends with it, this returns the position of the
// gap's first interval.
fn GapFinder.step(edit self, at: Int, interval: Interval) -> Int? {
  if interval.is_past_due(@allowed) {
    @start_over()
    return at
  }

  // This one accounts for its own usage, so any service that's missing is on one side of it.
  if not interval.is_in_doubt {
    @start_over()
    return none
  }

  limit = i128(@allowed.usage else panic("only a usage can be in doubt"))
  if interval.from.meter.high is some(high) {
    most_lead = high - limit * at
    while @starts.last() is some(last) and last.most_lead >= most_lead { @starts.pop_back() }
    @starts.push_back(Start { at, most_lead })
  }

  least_lead = interval.to.meter.low - limit * (at + 1)
  var gap_start: Int? = none
  while @starts.first() is some(first) and first.most_lead < least_lead {
    gap_start = first.at
    @starts.pop_front()
  }

  gap_start
}

// ---- A gap that several tasks share ----

// If the schedules can't all have been kept, returns tasks of which one is sure to lack a service.
fn shared_gap(schedules: [Schedule]) -> List<Text>? {
  doubts = doubts_in(schedules)
  if could_all_be_in_time(doubts) { return none }

  tasks_in_conflict(doubts).map(task => spelling_of(task, schedules))
}

// An interval that's in doubt, with its task and the usage that it allows.
data Doubt { task: Task, from: Mark, to: Mark, limit: Int }

fn doubts_in(schedules: [Schedule]) -> List<Doubt> {
  var doubts = List<Doubt>()
  for schedule in schedules {
    limit = schedule.requirement.interval.usage else continue
    for at in 0..schedule.in_doubt.size {
      interval = schedule.interval(at)
      if not interval.is_in_doubt { continue }
      doubts.push(Doubt { task: schedule.task, from: interval.from, to: interval.to, limit })
    }
  }

  doubts
}

// The most that the meter can have read by this day, if an interval that ends then was in time.
data Ceiling { until: Date, usage: i128 }

// Each task's record may be possible, and not all of them at once: one task's interval can hold the
// meter down in the spring, and another's in the fall. This runs the meter as high as they allow.
fn could_all_be_in_time(doubts: [Doubt]) -> Bool {
  claim if doubts.is_empty() { result }

  var ceilings = List<Ceiling>()
  for doubt in doubts.sorted_by(doubt => doubt.from.date) {
    // After the last reading, the meter needn't have moved at all.
    high = doubt.from.meter.high else break
    ceilings.retain(ceiling => ceiling.until >= doubt.from.date)
    var most = i128(high)
    for ceiling in ceilings { most = min(most, ceiling.usage) }

    usage = most + doubt.limit
    if usage < doubt.to.meter.low { return false }
    ceilings.push(Ceiling { until: doubt.to.date, usage })
  }

  true
}

// Of these doubts, which can't all have been in time, returns tasks that can't either, with none to
// spare. So the records of any one of them would settle that conflict.
fn tasks_in_conflict(take doubts: List<Doubt>) -> List<Task> {
  // There may be several conflicts. Dropping the last tasks first leaves one among the tasks that
  // the term lists first.
  for task in tasks_of(doubts).reversed() {
    others = doubts.filter(doubt => doubt.task != task)
    if not could_all_be_in_time(others) { doubts = others }
  }

  tasks_of(doubts)
}

fn tasks_of(doubts: [Doubt]) -> List<Task> { Set.of(doubts.map(doubt => doubt.task)).keys() }

fn spelling_of(task: Task, schedules: [Schedule]) -> Text {
  first = schedules.first_where(schedule => schedule.task == task)
  first?.requirement.task else panic("a task is in doubt only if it's required")
}
