// Words a decision for the service desk.
import printf
import ./case { Charge }
import ./decision { Decision, Finding, Verdict }
import ./ruling { Exclusion, Record }

pub fn report(decision: Decision) -> Text {
  var out = ""
  if decision.outcomes.is_empty() { add_line(edit out, "Nothing is claimed.") }
  for outcome in decision.outcomes {
    add_line(edit out, "{outcome.part}, {outcome.charge}: {describe_verdict(outcome.verdict)}")
    for finding in outcome.passed_over {
      add_line(edit out, "  {finding.term} {describe_finding(finding, outcome.charge)}")
    }
  }

  if not decision.missing_records.is_empty() {
    out.add("\nMissing records:\n")
    for record in decision.missing_records { add_line(edit out, "  {describe_record(record)}") }
  }

  out
}

// Names come from the case, so a line break in one mustn't be able to forge a verdict.
fn add_line(edit out: Text, line: Str) { out.add("{printf.replace_control_chars(line)}\n") }

fn describe_verdict(verdict: Verdict) -> Text {
  match verdict {
    :covered(cover) => "covered by {cover.term}, and {cover.payer} pays"
    :pending => "pending, until records are supplied"
    :excluded => "excluded"
    :no_term => "not covered, since no term applies to this part"
  }
}

fn describe_finding(finding: Finding, charge: Charge) -> Text {
  match finding.ruling {
    :covers => "covers it"
    :needs(records) => "needs {records.map(describe_record).join(", and ")}"
    :excludes(exclusion) => describe_exclusion(exclusion, charge)
    :does_not_apply => "doesn't apply"
  }
}

fn describe_exclusion(exclusion: Exclusion, charge: Charge) -> Text {
  match exclusion {
    :part_excluded(part) => "excludes {part}"
    :aftermarket_part(id) => "doesn't cover the aftermarket part from {id}"
    :replaced_since(id) => "is for a part that {id} has since replaced"
    :fitted_after_failure => "is for a part that was fitted after this failure"
    :charge_not_covered => "doesn't pay for {charge}"
    :not_begun(begins) => "doesn't begin until {begins}"
    :never_begins => "was bought on the calendar's last day, so it never begins"
    :resold(date) => "didn't pass to the new owner on {date}"
    :age_limit(age) =>
      "reached its age limit of {age.months.with_noun("month", "months")} on {age.ended}"
    :usage_limit(usage) =>
      "reached its usage limit of {usage.limit} (at least {usage.used_at_least} used)"
    :cap_reached(cap) => "has paid out its cap of {money(cap.total)}"
    :cause_not_covered(:damage_from(part)) =>
      "doesn't cover the failure of {part}, which did this damage"
    :cause_not_covered(cause) => "doesn't cover {cause}"
    :damage_not_covered(part) => "doesn't extend to this damage from {part}"
    :maintenance_lapsed(lapse) => {
      tasks = lapse.tasks.join(" or ")
      "requires {tasks}, which wasn't done in time between {lapse.after} and {lapse.before}"
    }
  }
}

fn describe_record(record: Record) -> Text {
  match record {
    :meter_reading(reading) => "the meter reading for {reading.date}"
    :service(gap) => {
      besides = if gap.on_record is some(count) { ", besides the {count} on file" } else { "" }
      "a record of {gap.task} between {gap.after} and {gap.before}{besides}"
    }
    :one_of_services(gap) =>
      "a further record of {gap.tasks.join(" or ")} between {gap.after} and {gap.before}"
  }
}

fn money(cents: Int) -> Text { "{cents / 100}.{(cents % 100).zero_pad(2)}" }
