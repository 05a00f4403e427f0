// These tests run the real main on a simulated machine.
import tasks
import server/scenarios { CommandResult, run_command, start_command }

const small_case = `
  {
    "machine": {"in_service": "2025-01-01", "parts": [{"id": "pump"}]},
    "terms": [{
      "id": "factory", "payer": "Acme", "kind": {"factory": {"covers": ["pump"]}},
      "parts": {"months": 24}, "labor": {"usage": 2000}
    }],
    "breakdown": {"date": "2026-06-01", "failures": [{"part": "pump", "cause": "defect"}]}
  }
  `

fn with_tool(scene: fn()) {
  scenarios.run(main, autostart: false, files: [("case.json", small_case)], scene)
}

fn refused(message: Str) -> CommandResult {
  CommandResult { exit_code: 1, stderr: "warranty: {message}\n" }
}

fn run_edited(from: Str, to: Str) -> CommandResult {
  run_command("", input: small_case.replace(from, to))
}

test "the decision is printed as JSON" with scenarios {
  missing = `{"meter_reading":{"date":"2026-06-01"}}`
  expected = [
    `{"outcomes":[{"part":"pump","charge":"parts",`,
    `"verdict":{"covered":{"term":"factory","payer":"Acme"}},"passed_over":[]},`,
    `{"part":"pump","charge":"labor","verdict":"pending",`,
    `"passed_over":[{"term":"factory","payer":"Acme","ruling":{"needs":[`,
    missing,
    `]}}]}],"missing_records":[`,
    missing,
    `]}`,
  ].join("")

  with_tool(() => {
    expect run_command("case.json --json") == CommandResult { stdout: json.pretty(expected) + "\n" }
  })
}

test "the report is printed for a file, or for standard input" with scenarios {
  expected = """
    pump, parts: covered by factory, and Acme pays
    pump, labor: pending, until records are supplied
      factory needs the meter reading for 2026-06-01

    Missing records:
      the meter reading for 2026-06-01
    """

  with_tool(() => {
    expect run_command("case.json") == CommandResult { stdout: expected + "\n" }
    expect run_command("-", input: small_case) == run_command("case.json")
    expect run_command("", input: small_case) == run_command("case.json")
  })
}

const readme: [u8] = embed "../README.md"

// Returns what's in README.md's first block of this language.
fn shown_in_readme(language: Str) -> Text {
  text = readme.utf8_lossy()
  rest = text.cut_text("```{language}\n").1 else panic("README.md has such a block")
  rest.cut_text("```").0
}

const first_case: [u8] = embed "../examples/small.json"

test "the first case in README.md gets the answer that's shown there" with scenarios {
  expect shown_in_readme("json") == first_case.utf8_lossy()
  with_tool(() => {
    expect run_command("", input: first_case) == CommandResult { stdout: shown_in_readme("text") }
  })
}

const example_case: [u8] = embed "../examples/loader.json"
const example_report: [u8] = embed "../examples/loader.txt"

test "the example gets the report that's kept beside it" with scenarios {
  with_tool(() => {
    expect run_command("", input: example_case)
      == CommandResult { stdout: example_report.utf8_lossy() }
  })
}

const priced_case: [u8] = embed "../examples/priced.json"
const priced_report: [u8] = embed "../examples/priced.txt"

test "the priced example gets the report that's kept beside it" with scenarios {
  with_tool(() => {
    expect run_command("", input: priced_case)
      == CommandResult { stdout: priced_report.utf8_lossy() }
  })
}

test "a bad case is refused with 1, and the reason" with scenarios {
  with_tool(() => {
    expect run_edited(`"months"`, `"month"`)
      == refused(`"terms[0].parts": line 5: month isn't allowed here. Did you mean months?`)
    expect run_edited("2000", "0") == refused(`"terms[0].labor.usage": must be at least 1`)
    expect run_edited("2026-06-01", "2026-02-30")
      == refused(`"breakdown.date": must be a date, such as 2026-01-02`)
    expect run_edited(`"part": "pump"`, `"part": "wing"`)
      == refused("'wing' isn't in the parts tree")
  })
}

test "a term with a blank id or payer is refused with 1, and the field" with scenarios {
  with_tool(() => {
    for blank in [`""`, `"  "`] {
      expect run_edited(`"Acme"`, blank) == refused("the payer of the term 'factory' is blank")
      expect run_edited(`"id": "factory"`, `"id": ` + blank)
        == refused("the id of terms[0] is blank")
    }
  })
}

fn run_priced(prices: Str) -> CommandResult {
  run_edited(`"defect"`, `"defect", "prices": ` + prices)
}

test "a price that's missing, unclaimed or not whole cents in range is refused with 1"
    with scenarios {
  with_tool(() => {
    expect run_priced(`{"parts": 0, "labor": 100000000000}`).exit_code == 0
    expect run_priced(`{"parts": 1}`)
      == refused("'pump' needs a price for labor, since others have one")
    expect run_priced(`{"parts": 1, "labor": 1}, "charges": ["parts"]`)
      == refused("'pump' has a price for labor, which isn't claimed")

    expect run_priced(`{"parts": 1, "labor": 12.5}`)
      == refused(`"breakdown.failures[0].prices.labor": must be a whole number`)
    for price in ["-1", "100000000001"] {
      expect run_priced(`{"parts": 1, "labor": ` + price + "}")
        == refused(`"breakdown.failures[0].prices.labor": must be 0 to 100000000000`)
    }
  })
}

test "a percent that's out of range, or half of a cap, is refused with 1" with scenarios {
  with_tool(() => {
    for percent in ["0", "101"] {
      expect run_edited(`"Acme"`, `"Acme", "percent": ` + percent)
        == refused(`"terms[0].percent": must be 1 to 100`)
    }

    expect run_edited(`"Acme"`, `"Acme", "cap": {"total": 5}`)
      == refused(`"terms[0].cap.used": is needed`)
    expect run_edited(`"Acme"`, `"Acme", "cap": {"used": 5}`)
      == refused(`"terms[0].cap.total": is needed`)
  })
}

fn run_limited(customer_max: Str, options: Str = "") -> CommandResult {
  input = priced_case.replace(`"percent": 80`, `"percent": 80, "customer_max": ` + customer_max)
  run_command(options, input: input)
}

test "a customer_max that isn't whole cents in range is refused with 1" with scenarios {
  with_tool(() => {
    for most in ["0", "100000000000"] { expect run_limited(most).exit_code == 0 }
    expect run_limited("12.5") == refused(`"terms[1].customer_max": must be a whole number`)
    for most in ["-1", "100000000001"] {
      expect run_limited(most) == refused(`"terms[1].customer_max": must be 0 to 100000000000`)
    }
  })
}

test "a customer_max that's null, or has no prices to limit, changes nothing" with scenarios {
  with_tool(() => {
    for options in ["", "--json"] {
      expect run_limited("null", options) == run_command(options, input: priced_case)
      expect run_command(options, input: small_case.replace(`"Acme"`, `"Acme", "customer_max": 0`))
        == run_command(options, input: small_case)
    }
  })
}

test "a file that can't be read is reported with 2" with scenarios {
  with_tool(() => {
    expect run_command("x")
      == CommandResult { exit_code: 2, stderr: "warranty: \"x\": no such file or folder\n" }
    expect run_command("--help").stdout.contains("usage")
  })
}

test "a reader that goes away ends the tool with 141" with scenarios {
  with_tool(() => {
    process = start_command("case.json")
    process.close_output()
    expect process.wait_for_exit(1m) == 141
  })
}

// Changes one byte of a valid input, or truncates the input there.
test "damaged input doesn't hang or crash the program" (position: u16, new_byte: u8?) {
  var input = copy small_case.bytes
  index = Int(position) % input.size
  if new_byte is some(byte) { input[index] = byte } else { input.truncate(index) }
  _ = tasks.isolated(limits: tasks.Limits { cpu: :total(1s), memory: 1 << 28 }, () => {
    warranty.decide(json.decode_strict<Case>(input)).outcomes.size catch _ { 0 }
  })
}
