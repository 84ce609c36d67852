import ./samples { outcome, outcome_of_edit, review_of }

test "the example study is accepted" { samples.study().check(samples.tables()) }

test "a name that the tables don't have is refused" {
  expect outcome_of_edit(:study_file, `"email"`, `"e-mail"`)
    == `file "roster": "e-mail" isn't a declared field`
  expect outcome_of_edit(:study_file, `"children"`, `"kids"`)
    == `group "pupils": "kids" isn't a declared population`
  expect outcome_of_edit(:study_file, `"survey"`, `"poll"`)
    == `activity "mood diary": "poll" isn't a declared kind of activity`
  expect outcome_of_edit(:study_file, `"features": []`, `"features": ["lying"]`)
    == `activity "mood diary": "lying" isn't a declared feature`
}

test "a name that the study doesn't declare is refused" {
  expect outcome_of_edit(:study_file, `"codes": []`, `"codes": ["pid"]`)
    == `file "diary entries": "pid" isn't a declared code`
  expect outcome_of_edit(:study_file, `["sleep lab"]`, `["Sleep lab"]`)
    == `file "roster": "Sleep lab" isn't a declared team`
  expect outcome_of_edit(:study_file, `["pupils"]`, `["class"]`)
    == `activity "reading test": "class" isn't a declared group`
  expect outcome_of_edit(:study_file, `["diary entries"]`, `["diary"]`)
    == `activity "mood diary": "diary" isn't a declared file`
}

test "a team or a code can't be split in two by its spelling" {
  expect outcome_of_edit(:study_file, `"teams": [`, `"teams": ["Sleep Lab", `)
    == `"Sleep Lab" and "sleep lab" look like the same team, so spell it one way`
  expect outcome_of_edit(:study_file, `"participant_id"`, `"pid", "PID"`)
    == `"pid" and "PID" look like the same code, so spell it one way`
}

test "a pasted no-break space can't split the team that holds both the key and the answers" {
  var study = samples.study()
  study.teams.add("sleep\u{A0}lab")
  study.files["roster"].holders = Set.of(["sleep\u{A0}lab"])
  expect study.check(samples.tables()) fails names.NameError.look_alike(..)
}

// Renames the sleep lab to `first`, and gives the roster to another team.
fn with_roster_team(first: Str, second: Text) -> Study {
  var study = json.decode_strict<Study>(samples.study_json.replace("sleep lab", first))
  study.teams.add(second)
  study.files["roster"].holders = Set.of([second])
  study
}

test "the key can't be cut off from the answers by another spelling of its code" {
  code: Text = each("participant id", "ParticipantID", "participant_id\u{7F}")
  var study = samples.study()
  study.codes.add(code)
  study.files["roster"].codes = Set.of([code])
  expect outcome(study)
    == "\"participant_id\" and \"{code}\" look like the same code, so spell it one way"
}

test "the key can't be cut off from the answers by another spelling of its team" {
  (first, second) = each(
    ("sleep lab", "sleep-lab"),
    ("sleep lab", "sleep lab\u{1}"),
    ("sleep lab", "sleep lab\u{2800}"),
    ("I\u{15F}\u{131}k lab", "I\u{15E}IK LAB"),
    ("St Mary's", "St Mary\u{2019}s"),
  )
  expect outcome(with_roster_team(first, second))
    == "\"{first}\" and \"{second}\" look like the same team, so spell it one way"
}

test "a team needs a letter or a digit, and one more digit makes it another team" {
  expect outcome(with_roster_team("sleep lab", each("\u{2800}", "\u{1}", "--")))
    == "the name of one team is blank"
  expect outcome(with_roster_team("sleep lab", "sleep lab 2")) == "limited"
}

fn survey_with_code(code: Str) -> Study {
  json.decode_strict<Study>(
    json.encode(samples.drug_survey([("answers", "drug_use", "pid")])).replace("pid", code)
  )
}

test "a field can't pass as a code by its punctuation" {
  code = each("student number", "e-mail")
  expect outcome(survey_with_code(code))
    == "code \"{code}\" is a field in the tables, so list it as a field"
  expect outcome(survey_with_code("student code")) == "exempt"
}

test "punctuation tells two keys apart, and each can have its own custodian" {
  study = samples.drug_survey([
    ("answers", "drug_use", "pid"),
    ("HIV+", "name", "pid"),
    ("HIV-", "name", "pid"),
  ])
  expect outcome(study) == "limited"
  revised = review_of(study).redesigns[0].study
  expect revised.files["HIV+"].holders.keys() == ["a new custodian of HIV+"]
  expect revised.files["HIV-"].holders.keys() == ["a new custodian of HIV- (2)"]
  expect outcome(revised) == "exempt"
}

test "an identifying field can't pass as a code" {
  expect outcome_of_edit(:study_file, "participant_id", "Email")
    == `code "Email" is a field in the tables, so list it as a field`
}

test "an indirect field isn't an answer, so a file of them needn't be in an activity" {
  expect outcome_of_edit(:study_file, `"name", "email"`, `"birth_date", "postcode", "sex"`)
    == "full"
}

test "every group and every answer has to belong to an activity" {
  expect outcome_of_edit(:study_file, `["undergraduates", "pupils"]`, `["pupils"]`)
    == `group "undergraduates" takes part in no activity`
  expect outcome_of_edit(:study_file, `["diary entries"]`, `[]`)
    == `file "diary entries" has answers, but no activity lists it`
  expect outcome_of_edit(:study_file, `["test results"]`, `[]`)
    == `file "test results" has answers, but no activity lists it`
  expect outcome_of_edit(:study_file, `"email"`, `"genome"`)
    == `file "roster" has answers, but no activity lists it`
}

test "nothing can be left out" {
  expect Study { ..samples.study(), activities: Map() }.check(
    samples.tables()
  ) fails StudyError.no_activities
  expect outcome_of_edit(:study_file, `"features": [],`, "").contains("features")
  for list in [`["sleep lab"]`, `["pupils"]`, `["adults"]`] {
    expect outcome_of_edit(:study_file, list, "[]").contains("needs at least one name")
  }
}
