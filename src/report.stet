// Words a decision for the service desk.
import printf
import ./case { Charge }
import ./decision { Amounts, Bill, Decision, Finding, Sum, TermBill, Verdict }
import ./ruling { Exclusion, Record }

pub fn report(decision: Decision) -> Text {
  var out = ""
  if decision.outcomes.is_empty() { add_line(edit out, "Nothing is claimed.") }
  for outcome in decision.outcomes {
    verdict = describe_verdict(outcome.verdict)
    shares = outcome.amounts.map(amounts => describe_shares(outcome.verdict, amounts)) else ""
    add_line(edit out, "{outcome.part}, {outcome.charge}: {verdict}{shares}")
    if outcome.verdict is :covered(_)
        and outcome.amounts is some(amounts)
        and amounts.customer > 0 {
      add_line(edit out, "  the customer pays {money(amounts.customer)}")
    }

    for finding in outcome.passed_over {
      add_line(edit out, "  {finding.term} {describe_finding(finding, outcome.charge)}")
    }

    for term in outcome.may_also_cover { add_line(edit out, "  {term} may also cover it") }
  }

  if not decision.missing_records.is_empty() {
    out.add("\nMissing records:\n")
    for record in decision.missing_records { add_line(edit out, "  {describe_record(record)}") }
  }

  if decision.bill is some(bill) { add_bill_section(edit out, bill) }
  out
}

fn add_bill_section(edit out: Text, bill: Bill) {
  out.add(
    if bill.provisional {
      "\nProvisional bill, which may change once the missing records are supplied:\n"
    } else {
      "\nBill:\n"
    }
  )

  for owed in bill.payers {
    add_line(edit out, "  {owed.payer} pays {money(owed.pays)}")
    for line in bill.terms {
      if line.payer == owed.payer { add_line(edit out, "    {describe_line(line)}") }
    }
  }

  add_line(edit out, "  The customer pays {money(bill.customer)}")
  for line in bill.terms {
    add_customer_part(edit out, line.deductible, "deductible under {line.term}")
    add_customer_part(edit out, line.copay, "copay under {line.term}")
    add_customer_part(edit out, line.over_cap, "over the cap of {line.term}")
  }

  add_customer_part(edit out, bill.not_covered(), "for what no term covers")
  if bill.provisional { add_line(edit out, "  Undecided: {money(bill.undecided)}") }
  add_line(edit out, "  Total: {money(bill.total)}")
}

fn add_customer_part(edit out: Text, cents: Sum, reason: Str) {
  if cents > 0 { add_line(edit out, "    {money(cents)} {reason}") }
}

// Names come from the case, so a line break in one mustn't be able to forge a verdict.
fn add_line(edit out: Text, line: Str) { out.add("{printf.replace_control_chars(line)}\n") }

fn describe_verdict(verdict: Verdict) -> Text {
  match verdict {
    :covered(cover) => "covered by {cover.term}, and {cover.payer} pays"
    :pending => "pending, until records are supplied"
    :excluded => "excluded"
    :no_term => "not covered, since no term applies to this part"
  }
}

// Returns the words that follow the verdict's.
fn describe_shares(verdict: Verdict, amounts: Amounts) -> Text {
  match verdict {
    :covered(_) => " {money(amounts.payer)} of {money(amounts.price)}"
    :pending => ", so {money(amounts.undecided)} is undecided"
    :excluded | :no_term => ", so the customer pays {money(amounts.customer)}"
  }
}

fn describe_line(line: TermBill) -> Text {
  var figures = [
    "price {money(line.price)}",
    "deductible {money(line.deductible)}",
    "copay {money(line.copay)}",
    "over cap {money(line.over_cap)}",
  ].join(", ")

  if line.saved is some(cents) { figures.add(", saved {money(cents)}") }
  figures.add(", pays {money(line.pays)}")
  if line.cap_left is some(cents) { figures.add(", cap left {money(cents)}") }
  "{line.term}: {figures}"
}

fn describe_finding(finding: Finding, charge: Charge) -> Text {
  match finding.ruling {
    :covers => "covers it"
    :needs(records) => "needs {records.map(describe_record).join(", and ")}"
    :excludes(exclusion) => describe_exclusion(exclusion, charge)
    :does_not_apply => "doesn't apply"
  }
}

fn describe_exclusion(exclusion: Exclusion, charge: Charge) -> Text {
  match exclusion {
    :part_excluded(part) => "excludes {part}"
    :aftermarket_part(id) => "doesn't cover the aftermarket part from {id}"
    :replaced_since(id) => "is for a part that {id} has since replaced"
    :fitted_after_failure => "is for a part that was fitted after this failure"
    :charge_not_covered => "doesn't pay for {charge}"
    :not_begun(begins) => "doesn't begin until {begins}"
    :never_begins => "was bought on the calendar's last day, so it never begins"
    :resold(date) => "didn't pass to the new owner on {date}"
    :age_limit(age) =>
      "reached its age limit of {age.months.with_noun("month", "months")} on {age.ended}"
    :usage_limit(usage) =>
      "reached its usage limit of {usage.limit} (at least {usage.used_at_least} used)"
    :cap_reached(cap) => "has paid out its cap of {money(cap.total)}"
    :cause_not_covered(:damage_from(part)) =>
      "doesn't cover the failure of {part}, which did this damage"
    :cause_not_covered(cause) => "doesn't cover {cause}"
    :damage_not_covered(part) => "doesn't extend to this damage from {part}"
    :maintenance_lapsed(lapse) => {
      tasks = lapse.tasks.join(" or ")
      "requires {tasks}, which wasn't done in time between {lapse.after} and {lapse.before}"
    }
  }
}

fn describe_record(record: Record) -> Text {
  match record {
    :meter_reading(reading) => "the meter reading for {reading.date}"
    :service(gap) => {
      besides = if gap.on_record is some(count) { ", besides the {count} on file" } else { "" }
      "a record of {gap.task} between {gap.after} and {gap.before}{besides}"
    }
    :one_of_services(gap) =>
      "a further record of {gap.tasks.join(" or ")} between {gap.after} and {gap.before}"
  }
}

fn money(cents: Sum) -> Text { "{cents / 100}.{(cents % 100).zero_pad(2)}" }
