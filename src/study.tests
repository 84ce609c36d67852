// The tests of blank and twin names are in names.tests.
import ./samples { outcome_of_edit }

test "the example study is accepted" { samples.study().check(samples.tables()) }

test "a name that the tables don't have is refused" {
  expect outcome_of_edit(:study_file, `"email"`, `"e-mail"`)
    == `file "roster": "e-mail" isn't a declared field`
  expect outcome_of_edit(:study_file, `"children"`, `"kids"`)
    == `group "pupils": "kids" isn't a declared population`
  expect outcome_of_edit(:study_file, `"survey"`, `"poll"`)
    == `activity "mood diary": "poll" isn't a declared kind of activity`
  expect outcome_of_edit(:study_file, `"features": []`, `"features": ["lying"]`)
    == `activity "mood diary": "lying" isn't a declared feature`
}

test "a name that the study doesn't declare is refused" {
  expect outcome_of_edit(:study_file, `"codes": []`, `"codes": ["pid"]`)
    == `file "diary entries": "pid" isn't a declared code`
  expect outcome_of_edit(:study_file, `["sleep lab"]`, `["Sleep lab"]`)
    == `file "roster": "Sleep lab" isn't a declared team`
  expect outcome_of_edit(:study_file, `["pupils"]`, `["class"]`)
    == `activity "reading test": "class" isn't a declared group`
  expect outcome_of_edit(:study_file, `["diary entries"]`, `["diary"]`)
    == `activity "mood diary": "diary" isn't a declared file`
}

test "an indirect field isn't an answer, so a file of them needn't be in an activity" {
  expect outcome_of_edit(:study_file, `"name", "email"`, `"birth_date", "postcode", "sex"`)
    == "full"
}

test "every group and every answer has to belong to an activity" {
  expect outcome_of_edit(:study_file, `["undergraduates", "pupils"]`, `["pupils"]`)
    == `group "undergraduates" takes part in no activity`
  expect outcome_of_edit(:study_file, `["diary entries"]`, `[]`)
    == `file "diary entries" has answers, but no activity lists it`
  expect outcome_of_edit(:study_file, `["test results"]`, `[]`)
    == `file "test results" has answers, but no activity lists it`
  expect outcome_of_edit(:study_file, `"email"`, `"genome"`)
    == `file "roster" has answers, but no activity lists it`
}

test "nothing can be left out" {
  expect Study { ..samples.study(), activities: Map() }.check(
    samples.tables()
  ) fails StudyError.no_activities
  expect outcome_of_edit(:study_file, `"features": [],`, "").contains("features")
  for list in [`["sleep lab"]`, `["pupils"]`, `["adults"]`] {
    expect outcome_of_edit(:study_file, list, "[]").contains("needs at least one name")
  }
}
