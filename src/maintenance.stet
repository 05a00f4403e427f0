// Finds the gaps in the record of the maintenance that a term requires.
import ./case { Requirement, Service }
import ./limits { Limits, missing_readings, months_after }
import ./meter { Mark, Meter }
import ./ruling { MissingService, Record }

// Each task's services are in order of date, with one for each day.
pub type ServiceLog { by_task: Map<Text, List<Mark>> }

pub fn ServiceLog.new(services: [Service], meter: Meter) -> ServiceLog {
  var by_task = Map<Text, List<Mark>>()
  for service in services.sorted_by(service => service.date) {
    edit marks = by_task.get_or_insert(service.task, [])
    if marks.last()?.date != service.date { marks.push(meter.on(service.date)) }
  }

  ServiceLog { by_task }
}

// Returns the records that it would take to show that the task was kept up from `start` to `end`.
pub fn ServiceLog.missing_records(
  self,
  requirement: Requirement,
  start: Mark,
  end: Mark,
) -> List<Record> {
  var missing = List<Record>(), previous = start
  if @by_task.get(requirement.task) is some(services) {
    for service in services {
      if not start.date < service.date < end.date { continue }
      missing.append(missing_between(requirement, previous, service))
      previous = service
    }
  }

  missing + missing_between(requirement, previous, end)
}

fn missing_between(requirement: Requirement, from: Mark, to: Mark) -> List<Record> {
  match timeliness(requirement.interval, from, to) {
    :in_time => []
    :unknown => missing_readings(from, to)
    :overdue => [
      :service(MissingService { task: requirement.task, after: from.date, before: to.date }),
    ]
  }
}

type Timeliness = in_time | unknown | overdue

// Unlike a limit of coverage, an interval includes its end: a service at exactly 500 hours is in
// time.
fn timeliness(interval: Limits, from: Mark, to: Mark) -> Timeliness {
  if interval.months is some(months)
      and months_after(from.date, months) is some(due)
      and to.date > due {
    return :overdue
  }

  limit = interval.usage else return :in_time
  used = from.usage_until(to)
  if used.low > limit {
    :overdue
  } else if used.high is some(high) and high <= limit {
    :in_time
  } else {
    :unknown
  }
}
