// Which spellings of a task are the same task.
import random
import ./case { Case, Kind, Plan, Requirement, Service, Term }
import ./coverage { decide }
import ./helpers {
  acme_pays, day, lapsed, missing, pump_excluded, reading, service, serviced, told,
  with_oil_and_air,
}
import ./limits { Limits }
import ./random_cases { any_mixed_case, any_spelling }
import ./ruling { MissingOneOf }

// The task is due every 5,000. One service is on record, at 4,000, and the pump failed at 6,000.
fn entered_as(entered: Str, required: Str = "oil") -> Case {
  var case = serviced(Limits { usage: 5000 }, [], task: required, failed: "2025-09-01")
  case.machine.readings = [reading("2025-05-01", 4000), reading("2025-09-01", 6000)]
  case.machine.services = [service(entered, "2025-05-01")]
  case.machine.services_complete = true
  case
}

test "a service counts whatever its capitals, and the white space around it" {
  var case = entered_as(each("Oil", " OIL ", "\toil\r\n", "\u{a0}oil\u{3000}"))
  case.machine.services_complete = each(false, true)
  expect told(case) == [acme_pays]
}

test "so it does in other alphabets, and however an accented letter was typed" {
  for (entered, required) in [
    ("ÖL", "öl"),
    ("O\u{308}l", "öl"),
    ("МАСЛО", "масло"),
    ("AUSSENFILTER", "Außenfilter"),
  ] {
    expect told(entered_as(entered, required)) == [acme_pays]
  }
}

test "the Turkish dotted and dotless letters are the exception" {
  expect told(entered_as("SILINDIR", "silindir")) == [acme_pays]
  expect told(entered_as(each("SİLİNDİR", "sılındır"), "silindir"))
    == [pump_excluded, lapsed("silindir", "2025-01-01", "2025-09-01")]
}

test "any other difference makes it another task" {
  expect told(entered_as(each("oil change", "o il", "oil.", "öil", "")))
    == [pump_excluded, lapsed("oil", "2025-01-01", "2025-09-01")]
  expect decide(entered_as("oil  change", "oil change")).outcomes[0].verdict == :excluded
}

test "an answer spells a task as the term does" {
  var case = entered_as("oil", "OIL")
  case.machine.readings[0].usage = 5001
  expect told(case) == [pump_excluded, lapsed("OIL", "2025-01-01", "2025-05-01")]

  case.machine.services_complete = false
  expect told(case).last() == "  a record of OIL between 2025-01-01 and 2025-05-01"
}

test "two terms that spell a task differently each name a record, and one service does for both" {
  var case = serviced(Limits { usage: 5000 }, [], failed: "2025-09-01")
  case.machine.readings = [reading("2025-09-01", 6000)]
  kind = Kind.extended(Plan { covers: ["loader"], bought: day("2025-01-01"), counts_from: :new })
  case.terms.push(Term { ..case.terms[0], id: "plan", payer: "Shield", kind })
  case.terms[1].maintenance[0].task = "OIL"
  expect decide(case).outcomes[0].verdict == :pending
  expect told(case).last_items(3) == [
    "Missing records:",
    "  a record of oil between 2025-01-01 and 2025-09-01",
    "  a record of OIL between 2025-01-01 and 2025-09-01",
  ]

  case.machine.services = [service("Oil", "2025-05-01")]
  case.machine.readings.push(reading("2025-05-01", 4000))
  expect told(case) == [acme_pays]
}

test "a task that a term spells in two ways is one task, in a gap that it shares" {
  var case = with_oil_and_air()
  case.machine.readings[0].usage = 1001
  case.terms[0].maintenance.push(Requirement {
    task: "Oil",
    part: "pump",
    interval: Limits { usage: 500 },
  })

  case.terms[0].maintenance[0].interval = Limits { usage: 1000 }
  gap = MissingOneOf { tasks: ["oil", "air"], after: day("2025-01-01"), before: day("2026-06-01") }
  expect missing(case).filter(record => record is not :meter_reading(_)) == [:one_of_services(gap)]
}

// This is the harm, whatever the rules are: the answer turns on how the desk typed a service.
test "how a service's task is typed never changes the answer, even if it's entered twice" {
  is_complete = each(false, true)
  for seed in 0..6000 {
    var rng = random.new(seed)
    var case = any_mixed_case(edit rng, seed)
    case.machine.services_complete = is_complete
    expected = decide(case)

    entered = case.machine.services + case.machine.services.filter(_ => rng.below(4) == 0)
    case.machine.services =
      entered.map(done => Service { ..done, task: any_spelling(edit rng, done.task) })
    expect (seed, decide(case)) == (seed, expected)
  }
}
