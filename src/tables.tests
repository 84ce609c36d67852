// The tests of blank and twin names are in names.tests.
import ./samples { outcome_of_edit }

test "the example tables are accepted" { samples.tables().check() }

test "a category can only use declared names" {
  expect outcome_of_edit(:tables_file, `["classroom_test"]`, `["exam"]`)
    == `category "classroom research": "exam" isn't a declared kind of activity`
  expect outcome_of_edit(:tables_file, `["adults", "children"]`, `["adults", "kids"]`)
    == `category "classroom research": "kids" isn't a declared population`
  expect outcome_of_edit(:tables_file, `"features": []`, `"features": ["lying"]`)
    == `category "classroom research": "lying" isn't a declared feature`
}

test "a form can only use declared names" {
  expect outcome_of_edit(:tables_file, `["children"]`, `["kids"]`)
    == `form "parental permission": "kids" isn't a declared population`
  expect outcome_of_edit(:tables_file, `["deception"]`, `["lying"]`)
    == `form "debriefing": "lying" isn't a declared feature`
  expect outcome_of_edit(:tables_file, `["records_review"], "min`, `["records"], "min`)
    == `form "data authorization": "records" isn't a declared kind of activity`
}

test "a row that could never apply is refused" {
  expect outcome_of_edit(:tables_file, `"level": "limited"`, `"level": "full"`)
    .contains("has to be exempt or limited")
  expect outcome_of_edit(:tables_file, `["children"]`, `[]`).contains("needs at least one name")
  expect outcome_of_edit(:tables_file, `[{"max_level": "exempt"}]`, `[]`)
    .contains("needs at least one trigger")
  expect outcome_of_edit(:tables_file, `"max_level"`, `"min_level": "full", "max_level"`)
    .contains("is above max_level")
}

// Adds a third combination to the example tables.
fn outcome_with_combination(fields_json: Str) -> Text {
  last = `["school", "birth_date"]`
  outcome_of_edit(:tables_file, last, "{last}, \"third\": {fields_json}")
}

test "a combination needs two or more declared fields, with none repeated" {
  expect outcome_with_combination(each(`[]`, `["sex"]`))
    == `combination "third" needs at least two fields`
  expect outcome_with_combination(`["sex", "shoe_size"]`)
    == `combination "third": "shoe_size" isn't a declared field`
  expect outcome_with_combination(each(`["sex", "sex"]`, `["sex", "school", "sex"]`))
    == `combination "third" has the field "sex" twice`
}

test "a combination's fields can be of any class, or be those of another" {
  expect outcome_with_combination(`["name", "device_id", "income", "age_band", "sex"]`) == "full"
  expect outcome_with_combination(`["birth_date", "school"]`) == "full"
}

test "an indirect field has to be in a combination" {
  field = each("shoe_size", "age_band")
  expect outcome_of_edit(:tables_file, `"indirect": [`, "\"indirect\": [\"{field}\", ")
    == "field \"{field}\" is indirect, but no combination has it"
}
