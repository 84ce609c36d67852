import ./samples { outcome_of_edit }

test "the example tables are accepted" { samples.tables().check() }

test "a category can only use declared names" {
  expect outcome_of_edit(:tables_file, `["classroom_test"]`, `["exam"]`)
    == `category "classroom research": "exam" isn't a declared kind of activity`
  expect outcome_of_edit(:tables_file, `["adults", "children"]`, `["adults", "kids"]`)
    == `category "classroom research": "kids" isn't a declared population`
  expect outcome_of_edit(:tables_file, `"features": []`, `"features": ["lying"]`)
    == `category "classroom research": "lying" isn't a declared feature`
}

test "a form can only use declared names" {
  expect outcome_of_edit(:tables_file, `["children"]`, `["kids"]`)
    == `form "parental permission": "kids" isn't a declared population`
  expect outcome_of_edit(:tables_file, `["deception"]`, `["lying"]`)
    == `form "debriefing": "lying" isn't a declared feature`
  expect outcome_of_edit(:tables_file, `["records_review"], "min`, `["records"], "min`)
    == `form "data authorization": "records" isn't a declared kind of activity`
}

test "a name can't be blank, or have two spellings" {
  expect outcome_of_edit(:tables_file, `"debriefing"`, `" "`) == "the name of one form is blank"
  expect outcome_of_edit(:tables_file, `"debriefing"`, `"Assent "`)
    == `"assent" and "Assent " look like the same form, so spell it one way`
  expect outcome_of_edit(:tables_file, `"age_band"`, `"Email"`)
    == `"email" and "Email" look like the same field, so spell it one way`
  expect outcome_of_edit(:tables_file, `"debriefing"`, `"assent"`).contains("appears twice")
}

test "punctuation tells two questions apart" {
  expect outcome_of_edit(:tables_file, `"age_band"`, `"age_band", "q1_1", "q11"`) == "full"
}

test "a row that could never apply is refused" {
  expect outcome_of_edit(:tables_file, `"level": "limited"`, `"level": "full"`)
    .contains("has to be exempt or limited")
  expect outcome_of_edit(:tables_file, `["children"]`, `[]`).contains("needs at least one name")
  expect outcome_of_edit(:tables_file, `[{"max_level": "exempt"}]`, `[]`)
    .contains("needs at least one trigger")
  expect outcome_of_edit(:tables_file, `"max_level"`, `"min_level": "full", "max_level"`)
    .contains("is above max_level")
}

// Adds a third combination to the example tables.
fn outcome_with_combination(name: Str, fields_json: Str) -> Text {
  last = `["school", "birth_date"]`
  outcome_of_edit(:tables_file, last, "{last}, \"{name}\": {fields_json}")
}

test "a combination needs two or more declared fields, with none repeated" {
  expect outcome_with_combination("third", each(`[]`, `["sex"]`))
    == `combination "third" needs at least two fields`
  expect outcome_with_combination("third", `["sex", "shoe_size"]`)
    == `combination "third": "shoe_size" isn't a declared field`
  expect outcome_with_combination("third", each(`["sex", "sex"]`, `["sex", "school", "sex"]`))
    == `combination "third" has the field "sex" twice`
}

test "a combination's fields can be of any class, or be those of another" {
  expect outcome_with_combination("third", `["name", "device_id", "income", "age_band", "sex"]`)
    == "full"
  expect outcome_with_combination("third", `["birth_date", "school"]`) == "full"
}

test "a combination's name can't be blank, or have two spellings" {
  expect outcome_with_combination(" ", `["sex", "school"]`)
    == "the name of one combination is blank"
  expect outcome_with_combination("School Year", `["sex", "school"]`)
    == `"school year" and "School Year" look like the same combination, so spell it one way`
  expect outcome_with_combination("school year", `["sex", "school"]`).contains("appears twice")
}

test "an indirect field has to be in a combination, and follows the rules for a field's name" {
  field = each("shoe_size", "age_band")
  expect outcome_of_edit(:tables_file, `"indirect": [`, "\"indirect\": [\"{field}\", ")
    == "field \"{field}\" is indirect, but no combination has it"
  expect outcome_of_edit(:tables_file, `"sex"`, `" "`) == "the name of one field is blank"
  expect outcome_of_edit(:tables_file, `"sex"`, `"Email"`)
    == `"email" and "Email" look like the same field, so spell it one way`
}
