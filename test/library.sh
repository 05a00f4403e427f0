#!/bin/sh
# Adds the library to another program, as README.md says to, and calls it. It runs in an empty
# folder.
set -eu

library=$(cd "$(dirname "$0")/.." && pwd)
stet new caller tool empty > /dev/null
cd caller
stet add "$library" desk/warranty

cat > src/main.stet <<'END'
import json
import desk/warranty { Cap, Case, Failure, Limits, Prices, Term }

const source = `
  {
    "machine": {"in_service": "2025-01-01", "parts": [{"id": "pump"}]},
    "terms": [{"id": "factory", "payer": "Acme", "kind": {"factory": {"covers": ["pump"]}}}],
    "breakdown": {"date": "2026-06-01", "failures": [{"part": "pump", "cause": "defect"}]}
  }
  `

fn main() {
  var case = json.decode_strict<Case>(source)
  case.terms[0].parts = Limits { months: 24 }
  for outcome in warranty.decide(case).outcomes {
    if outcome.verdict is :covered(cover) {
      Console.print("bill {cover.payer} for {outcome.part} ({outcome.charge})")
    }
  }

  case.terms[0].percent = 80
  case.terms[0].cap = Cap { total: 5000, used: 1000 }
  case.breakdown.failures[0].prices = Prices { parts: 1000, labor: 300 }
  if warranty.decide(case).bill is some(bill) {
    for owed in bill.payers { Console.print("{owed.payer} owes {owed.pays}") }
    Console.print("the customer owes {bill.customer}, and no term covers {bill.not_covered()} of it")
  }

  case.terms[0].customer_max = 50
  if warranty.decide(case).bill is some(bill) and bill.terms[0].saved is some(saved) {
    Console.print("with a limit, the customer owes {bill.customer}, and saved {saved}")
  }

  case.terms.push(Term { ..case.terms[0], id: "dealer" })
  for outcome in warranty.decide(case).outcomes {
    for term in outcome.may_also_cover { Console.print("ask {term} about {outcome.charge} too") }
  }

  case.breakdown.failures.push(Failure { part: "wing", cause: :wear })
  _ = warranty.decide(case) catch problem { Console.print("{problem}") }
}
END

stet run src/main.stet > out
diff - out <<'END'
bill Acme for pump (parts)
Acme owes 800
the customer owes 500, and no term covers 300 of it
with a limit, the customer owes 350, and saved 150
ask dealer about parts too
'wing' isn't in the parts tree
END
