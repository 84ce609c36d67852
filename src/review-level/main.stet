// review-level TABLES STUDY [--json]
import cli
import io
import json
import review_level
import system

// Recommends exempt, limited or full ethics review for a planned study.
data Options {
  tables: cli.File,  // the institution's tables, as JSON
  study: cli.File,   // the researchers' description, as JSON
  as_json: Bool,     // print the review as JSON
}

Options is cli.Cli { tables as "TABLES", study as "STUDY", as_json as "--json" }

type Failure { exit_code: u8, message: Text }

fn invalid(file: cli.File, reason: Str) -> Failure {
  Failure { exit_code: 1, message: "{file.text()}: {reason}" }
}

fn contents(file: cli.File) -> List<u8> {
  io.read(file.path()) catch e { fail Failure { exit_code: 2, message: "{e.unquoted()}" } }
}

fn run(options: Options) {
  tables_json = contents(options.tables)
  tables = review_level.read_tables(tables_json) catch e { fail invalid(options.tables, "{e}") }

  study_json = contents(options.study)
  study = review_level.read_study(study_json) catch e { fail invalid(options.study, "{e}") }
  found = review_level.review(tables, study) catch e { fail invalid(options.study, "{e}") }
  output = if options.as_json {
    json.pretty(json.encode(found)) + "\n"
  } else {
    review_level.report(found)
  }

  io.with_stdout(add => add(output)) catch e {
    fail Failure { exit_code: 3, message: "the output is incomplete: {e}" }
  }
}

fn main() -> u8 {
  options = cli.read<Options>("review-level") catch e { return cli.report(e) }
  run(options) catch failure {
    return io.report(failure.exit_code, "review-level: {system.unquoted_line(failure.message)}")
  }

  0
}
