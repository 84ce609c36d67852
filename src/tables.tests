import ./samples

// Returns why the example tables are refused once `from` has been replaced by `to`.
fn refusal(from: Str, to: Str) -> Text {
  json.decode_strict<Tables>(samples.tables_json.replace(from, to)).check() catch e { return "{e}" }

  "accepted"
}

test "the example tables are accepted" { samples.tables().check() }

test "a category can only use declared names" {
  expect refusal(`["classroom_test"]`, `["exam"]`)
    == `category "classroom research": "exam" isn't a declared kind of activity`
  expect refusal(`["adults", "children"]`, `["adults", "kids"]`)
    == `category "classroom research": "kids" isn't a declared population`
  expect refusal(`"features": []`, `"features": ["lying"]`)
    == `category "classroom research": "lying" isn't a declared feature`
}

test "a form can only use declared names" {
  expect refusal(`["children"]`, `["kids"]`)
    == `form "parental permission": "kids" isn't a declared population`
  expect refusal(`["deception"]`, `["lying"]`)
    == `form "debriefing": "lying" isn't a declared feature`
  expect refusal(`["records_review"], "min`, `["records"], "min`)
    == `form "data authorization": "records" isn't a declared kind of activity`
}

test "a name can't be blank, or have two spellings" {
  expect refusal(`"debriefing"`, `" "`) == "the name of one form is blank"
  expect refusal(`"debriefing"`, `"Assent "`)
    == `"assent" and "Assent " look like the same form, so spell it one way`
  expect refusal(`"age_band"`, `"Email"`)
    == `"email" and "Email" look like the same field, so spell it one way`
  expect refusal(`"debriefing"`, `"assent"`).contains("appears twice")
}

test "punctuation tells two questions apart" {
  expect refusal(`"age_band"`, `"q1_1", "q11"`) == "accepted"
}

test "a row that could never apply is refused" {
  expect refusal(`"level": "limited"`, `"level": "full"`).contains("has to be exempt or limited")
  expect refusal(`["children"]`, `[]`).contains("needs at least one name")
  expect refusal(`[{"max_level": "exempt"}]`, `[]`).contains("needs at least one trigger")
  expect refusal(`"max_level"`, `"min_level": "full", "max_level"`).contains("is above max_level")
}

// Returns why the example tables are refused with this third combination.
fn refusal_with(name: Str, fields_json: Str) -> Text {
  last = `["school", "birth_date"]`
  refusal(last, "{last}, \"{name}\": {fields_json}")
}

test "a combination needs two or more declared fields, with none repeated" {
  expect refusal_with("third", each(`[]`, `["sex"]`))
    == `combination "third" needs at least two fields`
  expect refusal_with("third", `["sex", "shoe_size"]`)
    == `combination "third": "shoe_size" isn't a declared field`
  expect refusal_with("third", each(`["sex", "sex"]`, `["sex", "school", "sex"]`))
    == `combination "third" has the field "sex" twice`
}

test "a combination's fields can be of any class, or be those of another" {
  expect refusal_with("third", `["name", "device_id", "income", "age_band", "sex"]`) == "accepted"
  expect refusal_with("third", `["birth_date", "school"]`) == "accepted"
}

test "a combination's name can't be blank, or have two spellings" {
  expect refusal_with(" ", `["sex", "school"]`) == "the name of one combination is blank"
  expect refusal_with("School Year", `["sex", "school"]`)
    == `"school year" and "School Year" look like the same combination, so spell it one way`
  expect refusal_with("school year", `["sex", "school"]`).contains("appears twice")
}

test "an indirect field has to be in a combination, and follows the rules for a field's name" {
  field = each("shoe_size", "age_band")
  expect refusal(`"indirect": [`, "\"indirect\": [\"{field}\", ")
    == "field \"{field}\" is indirect, but no combination has it"
  expect refusal(`"sex"`, `" "`) == "the name of one field is blank"
  expect refusal(`"sex"`, `"Email"`)
    == `"email" and "Email" look like the same field, so spell it one way`
}
