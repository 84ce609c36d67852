import ./names { NameError }
import ./samples

test "the examples are read whole" {
  expect read_tables(samples.tables_json) == samples.tables()
  expect read_study(samples.study_json) == samples.study()
}

test "the tables are checked as they're read" {
  expect read_tables(
    samples.tables_json.replace(`["children"]`, `["kids"]`)
  ) fails NameError.unknown(..)
}

// Returns the JSON once for each of its objects, with an unknown part at the start of that one.
fn with_stray_part(source: Str) -> List<Text> {
  var variants = List<Text>()
  for at, byte in source.bytes {
    if byte == '{' {
      variants.push(source[..at + 1] + `"stray": "full", ` + source[at + 1..])
    }
  }

  variants
}

test "an unknown part is refused wherever it is, and the error names it" {
  for source in with_stray_part(samples.tables_json) {
    expect (read_tables(source).forms.size.text() catch e { "{e}" }).contains("stray: ")
  }

  for source in with_stray_part(samples.study_json) {
    expect (read_study(source).title catch e { "{e}" }).contains("stray: ")
  }
}
