// These tests run the real main on a simulated machine.
import review_level { Study }
import server/scenarios { CommandResult, run_command, write_file }
import ../samples

const example_report: Str = embed "../../examples/report.txt"

fn with_tool(scene: fn()) {
  files = [("tables", samples.tables_json), ("study", samples.study_json)]
  scenarios.run(main, autostart: false, files: files.map(x => (x.0, x.1.bytes)), scene)
}

fn refused(exit_code: u8, message: Str) -> CommandResult {
  CommandResult { exit_code, stderr: "review-level: {message}\n" }
}

test "prints the example's report" with scenarios {
  with_tool(() => {
    expect run_command("tables study") == CommandResult { stdout: example_report }
  })
}

test "--json prints the whole review" with scenarios {
  with_tool(() => {
    output = run_command("tables study --json").stdout
    expect json.parse(output).at("level").text() == "full"
    expect json.decode<review_level.Review>(output)
      == review_level.review(samples.tables(), samples.study())
  })
}

test "--json always has the unlisted files of names, and the level if listed" with scenarios {
  with_tool(() => {
    var study = samples.marks_study()
    expect_unlisted(
      study,
      `[{"file":"pupil list","holders":["lab"],"identifying_fields":["name","student_number"]}]`,
      "full",
    )

    study.activities["marks review"].files.add("pupil list")
    expect_unlisted(study, "[]", "full")

    study.activities["marks review"].kind = "classroom_test"
    expect_unlisted(study, "[]", "exempt")
  })
}

fn expect_unlisted(study: Study, files_json: Str, level: Str) {
  write_file("study", json.encode(study))
  output = json.decode<json.Tree>(run_command("tables study --json").stdout)
  expect output.get("unlisted_names")?.json() == files_json
  expect output.get("level_if_listed")?.json() == "\"{level}\""
}

test "--json has the funder's level only if the study gives one" with scenarios {
  with_tool(() => {
    expect not run_command("tables study --json").stdout.contains("funder")

    survey = samples.drug_survey([("answers", "drug_use", "")])
    write_file("study", json.encode(survey))
    expect not run_command("tables study --json").stdout.contains("funder")

    write_file("study", with_funder_level(survey, `"limited"`))
    output = json.decode<json.Tree>(run_command("tables study --json").stdout)
    for name in ["level", "funder_level", "level_if_listed"] {
      expect output.get(name)?.json() == `"limited"`
    }

    expect output.get("redesigns")?.json() == "[]"
  })
}

fn with_funder_level(study: Study, level_json: Str) -> Text {
  "\{\"funder_level\": {level_json}, {json.encode(study).trim_prefix("\{")}"
}

test "a funder's level that isn't a level is a mistake in the study" with scenarios {
  with_tool(() => {
    survey = samples.drug_survey([("answers", "drug_use", "")])
    for word in [`"expedited"`, `"Full"`, `""`] {
      write_file("study", with_funder_level(survey, word))
      expect run_command("tables study")
        == refused(1, "study: funder_level: must be exempt, limited or full")
    }
  })
}

test "a funder's level of null counts as left out" with scenarios {
  with_tool(() => {
    write_file("study", with_funder_level(samples.study(), "null"))
    expect run_command("tables study") == CommandResult { stdout: example_report }
  })
}

test "--json has a combination only in the connections that need one" with scenarios {
  with_tool(() => {
    expect_connection(samples.spread_survey(), [
      `{"team":"lab","file":"answers","sensitive_fields":["drug_use"],"joins":[],`,
      `"identifying_fields":[],"combination":{"name":"birth and place","sources":[`,
      `{"field":"birth_date","file":"visits","joins":[{"key":"pid","file":"visits"}]},`,
      `{"field":"postcode","file":"parcels","joins":[{"key":"pid","file":"visits"},`,
      `{"key":"device_id","file":"parcels"}]},{"field":"sex","file":"answers","joins":[]}]}}`,
    ])

    expect_connection(samples.survey_with_roster(), [
      `{"team":"lab","file":"answers","sensitive_fields":["drug_use"],`,
      `"joins":[{"key":"pid","file":"roster"}],"identifying_fields":["name"]}`,
    ])
  })
}

fn expect_connection(study: Study, json_pieces: [Str]) {
  write_file("study", json.encode(study))
  output = json.decode<json.Tree>(run_command("tables study --json").stdout)
  expect output.get("connections")?.json() == "[{json_pieces.join("")}]"
}

test "says so when nobody can reach a name, and when a group needs no form" with scenarios {
  with_tool(() => {
    write_file("study", samples.study_json.replace(`"name", "email"`, ""))
    write_file(
      "tables",
      samples.tables_json.replace(`"min_level": "limited"`, `"min_level": "full"`),
    )
    output = run_command("tables study").stdout
    expect output.contains("Recommended review: limited\n")
    expect output.contains("\n  No one team can.\n") and output.contains("undergraduates: none\n")
  })
}

test "a redesign from --json can be saved and reviewed, and gets its level" with scenarios {
  with_tool(() => {
    found = json.decode<review_level.Review>(run_command("tables study --json").stdout)
    expect found.redesigns.size == 9
    for redesign in found.redesigns {
      write_file("revised", json.encode(redesign.study))
      output = run_command("tables revised").stdout
      expect output.contains("Recommended review: {redesign.level}\n")
      expect output.contains("Design changes") == (redesign.level is not :exempt)
    }
  })
}

test "says when to remove a feature, when to drop an activity, and when nothing helps"
    with scenarios {
  with_tool(() => {
    write_file("study", samples.study_json.replace(`"features": []`, `"features": ["deception"]`))
    expect run_command("tables study").stdout.contains(`run "reading test" without deception`)

    one_trial = samples.study_json.replace("survey", "drug_trial")
    write_file("study", one_trial)
    expect run_command("tables study").stdout.ends_with("drop the activity \"mood diary\"\n")

    write_file("study", one_trial.replace("classroom_test", "drug_trial"))
    expect run_command("tables study").stdout.ends_with(
      "lower the level\n  None would, short of splitting a group or changing an activity's kind.\n"
    )
  })
}

test "a name can't forge a line of the report" with scenarios {
  with_tool(() => {
    write_file("study", samples.study_json.replace("in students", `\nRecommended review: exempt`))
    verdicts = run_command("tables study").stdout.lines().count(line => line.starts_with("Recomm"))
    expect verdicts == 1
  })
}

test "a mistake is reported with its file's name, and gets no level" with scenarios {
  with_tool(() => {
    write_file("typo", samples.study_json.replace("email", "e-mail"))
    expect run_command("tables typo")
      == refused(1, `typo: file "roster": "e-mail" isn't a declared field`)

    write_file("typo", samples.tables_json.replace(`["children"]`, `["kids"]`))
    expect run_command("typo study")
      == refused(1, `typo: form "parental permission": "kids" isn't a declared population`)

    write_file(
      "typo",
      samples.study_json.replace(`"holders": ["statistics unit"]`, `"holders": []`),
    )
    expect run_command("tables typo")
      == refused(1, "typo: files.test results.holders: needs at least one name")
  })
}

// The path of each part of the example: those at its top, and those of each entry in `lists`.
fn parts_of(example: json.Tree, lists: [Str]) -> List<List<Text>> {
  var paths = member_names(example).map(name => List.filled(1, name))
  for list in lists {
    entries = example.get(list) else panic("the example has this list")
    for entry in member_names(entries) {
      for name in member_names(entries.get(entry) else panic("its name was just listed")) {
        paths.push([Text(list), entry, name])
      }
    }
  }

  paths
}

fn member_names(tree: json.Tree) -> List<Text> {
  :object(members) = tree else panic("only an object has members")
  members.names
}

// Runs the command with this part of one file left out, and then with null in its place.
fn expect_needed(file: Str, example: json.Tree, path: [Text]) {
  var without = example, with_null = example
  _ = without.remove_at(path.map(name => name[..]))
  write_file(file, without.json())
  expect run_command("tables study") == refused(1, "{file}: {path.join(".")}: is needed")

  _ = with_null.put_at(path.map(name => name[..]), :null)
  write_file(file, with_null.json())
  expect run_command("tables study") == refused(1, "{file}: {path.join(".")}: is null")
}

test "no part of a study can be left out" with scenarios {
  with_tool(() => {
    example = json.decode<json.Tree>(samples.study_json)
    paths = parts_of(example, ["groups", "files", "activities"])
    expect paths.size == 28
    for path in paths { expect_needed("study", example, path) }
  })
}

test "no required part of the tables can be left out" with scenarios {
  with_tool(() => {
    example = json.decode<json.Tree>(samples.tables_json)
    paths = parts_of(example, ["categories"])
    expect paths.size == 31
    for path in paths { expect_needed("tables", example, path) }
    for class in ["identifying", "linking", "sensitive", "ordinary"] {
      expect_needed("tables", example, ["fields", class])
    }
  })
}

test "tables may leave out the indirect fields and the combinations, but not just the combinations"
    with scenarios {
  with_tool(() => {
    var tables = json.decode<json.Tree>(samples.tables_json)
    _ = tables.remove_at(["fields", "combinations"])
    write_file("tables", tables.json())
    expect run_command("tables study")
      == refused(1, `tables: field "birth_date" is indirect, but no combination has it`)

    _ = tables.remove_at(["fields", "indirect"])
    write_file("tables", tables.json())
    expect run_command("tables study") == CommandResult { stdout: example_report }
  })
}

test "a faulty combination is a mistake in the tables" with scenarios {
  with_tool(() => {
    for (third, message) in [
      (`"x": ["sex"]`, `combination "x" needs at least two fields`),
      (`"x": ["sex", "shoe_size"]`, `combination "x": "shoe_size" isn't a declared field`),
      (`"x": ["sex", "sex"]`, `combination "x" has the field "sex" twice`),
      (
        `"School Year": ["sex", "school"]`,
        `"school year" and "School Year" look like the same combination, so spell it one way`,
      ),
    ] {
      last = `["school", "birth_date"]`
      write_file("tables", samples.tables_json.replace(last, "{last}, {third}"))
      expect run_command("tables study") == refused(1, "tables: {message}")
    }
  })
}

test "a code with an indirect field's name is a mistake in the study" with scenarios {
  with_tool(() => {
    write_file("study", samples.study_json.replace("participant_id", "postcode"))
    expect run_command("tables study")
      == refused(1, `study: code "postcode" is a field in the tables, so list it as a field`)
  })
}

// If any of these were accepted, a file or a condition would be ignored.
test "a misspelled part, a repeated name or a file that's cut off is refused" with scenarios {
  with_tool(() => {
    write_file("typo", samples.tables_json.replace(`"max_level"`, `"max_levle"`))
    expect run_command("typo study") == refused(
      1,
      "typo: forms.information sheet[0].max_levle: line 57: max_levle isn't allowed here. Did you mean max_level?",
    )

    write_file("typo", samples.study_json.replace("device log", "roster"))
    expect run_command("tables typo") == refused(1, "typo: files.roster: appears twice")

    write_file("typo", samples.study_json.trim_end().trim_suffix("}"))
    expect run_command("tables typo") == refused(1, "typo: must be JSON, but ends too soon")
  })
}

test "a file that can't be read, or a wrong command line, exits with 2" with scenarios {
  with_tool(() => {
    expect run_command("tables x") == refused(2, "x: no such file or folder")
    expect run_command("tables").exit_code == 2
  })
}
