import ./samples

// Returns why the example study is refused once `from` has been replaced by `to`.
fn refusal(from: Str, to: Str) -> Text {
  source = samples.study_json.replace(from, to)
  json.decode_strict<Study>(source).check(samples.tables()) catch e { return "{e}" }
  "accepted"
}

test "the example study is accepted" { samples.study().check(samples.tables()) }

test "a name that the tables don't have is refused" {
  expect refusal(`"email"`, `"e-mail"`) == `file "roster": "e-mail" isn't a declared field`
  expect refusal(`"children"`, `"kids"`) == `group "pupils": "kids" isn't a declared population`
  expect refusal(`"survey"`, `"poll"`)
    == `activity "mood diary": "poll" isn't a declared kind of activity`
  expect refusal(`"features": []`, `"features": ["lying"]`)
    == `activity "mood diary": "lying" isn't a declared feature`
}

test "a name that the study doesn't declare is refused" {
  expect refusal(`"codes": []`, `"codes": ["pid"]`)
    == `file "diary entries": "pid" isn't a declared code`
  expect refusal(`["sleep lab"]`, `["Sleep lab"]`)
    == `file "roster": "Sleep lab" isn't a declared team`
  expect refusal(`["pupils"]`, `["class"]`)
    == `activity "reading test": "class" isn't a declared group`
  expect refusal(`["diary entries"]`, `["diary"]`)
    == `activity "mood diary": "diary" isn't a declared file`
}

test "a team or a code can't be split in two by its spelling" {
  expect refusal(`"teams": [`, `"teams": ["Sleep Lab", `)
    == `"Sleep Lab" and "sleep lab" look like the same team, so spell it one way`
  expect refusal(`"participant_id"`, `"pid", "PID"`)
    == `"pid" and "PID" look like the same code, so spell it one way`
}

test "a pasted no-break space can't split the team that holds both the key and the answers" {
  var study = samples.study()
  study.teams.add("sleep\u{A0}lab")
  study.files["roster"].holders = Set.of(["sleep\u{A0}lab"])
  expect study.check(samples.tables()) fails names.NameError.look_alike(..)
}

test "an identifying field can't pass as a code" {
  expect refusal("participant_id", "Email")
    == `code "Email" is a field in the tables, so list it as a field`
}

test "an indirect field isn't an answer, so a file of them needn't be in an activity" {
  expect refusal(`"name", "email"`, `"birth_date", "postcode", "sex"`) == "accepted"
}

test "every group and every answer has to belong to an activity" {
  expect refusal(`["undergraduates", "pupils"]`, `["pupils"]`)
    == `group "undergraduates" takes part in no activity`
  expect refusal(`["diary entries"]`, `[]`)
    == `file "diary entries" has answers, but no activity lists it`
  expect refusal(`["test results"]`, `[]`)
    == `file "test results" has answers, but no activity lists it`
  expect refusal(`"email"`, `"genome"`) == `file "roster" has answers, but no activity lists it`
}

test "nothing can be left out" {
  expect Study { ..samples.study(), activities: Map() }.check(
    samples.tables()
  ) fails StudyError.no_activities
  expect refusal(`"features": [],`, "").contains("features")
  for list in [`["sleep lab"]`, `["pupils"]`, `["adults"]`] {
    expect refusal(list, "[]").contains("needs at least one name")
  }
}
