// The command that drives the library: it reads a case as JSON, and prints the decision.
import cli
import io
import json
import system
import ./case { Case }
import ./coverage

// Decides which warranty covers each failed part of a machine.
data Options {
  file: cli.FileOrDash?,  // the case, as JSON (default: standard input)
}

Options is cli.Cli { file as "FILE" }

table Exit     | code: u8 {
  invalid_case | 1
  read_failed  | 2
  write_failed | 3
}

fn stop(exit: Exit, message: Str) -> u8 {
  io.report(exit.code, "warranty: {system.unquoted_line(message)}")
}

fn main() -> u8 {
  options = cli.read<Options>("warranty") catch e { return cli.report(e) }
  input = io.reader_or_stdin(options.file?.path()).read_all() catch e {
    return stop(:read_failed, "{e}")
  }

  // Reading is strict, since a misspelled limit that was skipped would mean no limit.
  case = json.decode_strict<Case>(input) catch e { return stop(:invalid_case, "{e}") }
  decision = coverage.decide(case) catch e { return stop(:invalid_case, "{e}") }

  output = json.pretty(json.encode(decision)) + "\n"
  io.with_stdout(add => add(output)) catch e {
    return stop(:write_failed, "the output is incomplete: {e}")
  }

  0
}
