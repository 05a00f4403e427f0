#!/bin/sh
# Adds the library to another program, as README.md says to, and calls it. It runs in an empty
# folder.
set -eu

library=$(cd "$(dirname "$0")/.." && pwd)
stet new caller tool empty > /dev/null
cd caller
stet add "$library" desk/warranty

cat > src/main.stet <<'END'
import json
import desk/warranty { Case, Failure, Limits }

const source = `
  {
    "machine": {"in_service": "2025-01-01", "parts": [{"id": "pump"}]},
    "terms": [{"id": "factory", "payer": "Acme", "kind": {"factory": {"covers": ["pump"]}}}],
    "breakdown": {"date": "2026-06-01", "failures": [{"part": "pump", "cause": "defect"}]}
  }
  `

fn main() {
  var case = json.decode_strict<Case>(source)
  case.terms[0].parts = Limits { months: 24 }
  for outcome in warranty.decide(case).outcomes {
    if outcome.verdict is :covered(cover) {
      Console.print("bill {cover.payer} for {outcome.part} ({outcome.charge})")
    }
  }

  case.breakdown.failures.push(Failure { part: "wing", cause: :wear })
  _ = warranty.decide(case) catch problem { Console.print("{problem}") }
}
END

stet run src/main.stet > out
diff - out <<'END'
bill Acme for pump (parts)
'wing' isn't in the parts tree
END
