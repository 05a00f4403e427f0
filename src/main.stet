// The command that drives the library: it reads a case as JSON, and prints the decision.
import cli
import io
import json
import system
import warranty { Case }
import ./report { report }

// Decides which warranty covers each failed part of a machine.
data Options {
  file: cli.FileOrDash?,  // the case, as JSON (default: standard input)
  as_json: Bool,          // print the decision as JSON
}

Options is cli.Cli { file as "FILE", as_json as "--json" }

table Exit     | code: u8 {
  invalid_case | 1
  read_failed  | 2
  write_failed | 3
}

fn stop(exit: Exit, message: Str) -> u8 {
  io.report(exit.code, "warranty: {system.unquoted_line(message)}")
}

fn main() -> u8 {
  options = cli.read<Options>("warranty") catch e { return cli.report(e) }
  input = io.reader_or_stdin(options.file?.path()).read_all() catch e {
    return stop(:read_failed, "{e}")
  }

  // Reading is strict, since a misspelled limit that was skipped would mean no limit.
  case = json.decode_strict<Case>(input) catch e { return stop(:invalid_case, "{e}") }
  decision = warranty.decide(case) catch e { return stop(:invalid_case, "{e}") }

  output = if options.as_json {
    json.pretty(json.encode(decision)) + "\n"
  } else {
    report(decision)
  }

  io.with_stdout(add => add(output)) catch e {
    return stop(:write_failed, "the output is incomplete: {e}")
  }

  0
}
