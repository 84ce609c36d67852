// review-level TABLES STUDY [--json]
import cli
import io
import json { Json }
import review_level { Study, Tables }
import system

// Recommends exempt, limited or full ethics review for a planned study.
data Options {
  tables: cli.File,  // the institution's tables, as JSON
  study: cli.File,   // the researchers' description, as JSON
  as_json: Bool,     // print the review as JSON
}

Options is cli.Cli { tables as "TABLES", study as "STUDY", as_json as "--json" }

type Failure { exit_code: u8, message: Text }

fn invalid(file: cli.File, reason: Str) -> Failure {
  Failure { exit_code: 1, message: "{file.text()}: {reason}" }
}

fn load<T: Json + Owned>(file: cli.File) -> T {
  source = io.read(file.path()) catch e { fail Failure { exit_code: 2, message: "{e.unquoted()}" } }
  json.decode_strict<T>(source) catch e { fail invalid(file, json_mistake(e)) }
}

// The error's own text is meant for a log, and hides the names that a researcher needs to see.
fn json_mistake(error: json.Error) -> Text {
  if error.path.is_empty() { "{error.reason}" } else { "{error.path}: {error.reason}" }
}

fn run(options: Options) {
  // The review checks the tables too, but then the message would name the wrong file.
  tables = load<Tables>(options.tables)
  tables.check() catch e { fail invalid(options.tables, "{e}") }

  study = load<Study>(options.study)
  found = review_level.review(tables, study) catch e { fail invalid(options.study, "{e}") }
  output = if options.as_json {
    json.pretty(json.encode(found)) + "\n"
  } else {
    review_level.report(found)
  }

  io.with_stdout(add => add(output)) catch e {
    fail Failure { exit_code: 3, message: "the output is incomplete: {e}" }
  }
}

fn main() -> u8 {
  options = cli.read<Options>("review-level") catch e { return cli.report(e) }
  run(options) catch failure {
    return io.report(failure.exit_code, "review-level: {system.unquoted_line(failure.message)}")
  }

  0
}
