import ./model
import ./review
import ./samples { review_of }
import ./study { StudyError }
import ./worlds { WorldSketch }

test "a list of names is shown until an activity lists it" {
  var study = samples.marks_study()
  found = review_of(study)
  expect found.level == :exempt
  expect found.unlisted_names == [
    UnlistedFile {
      file: "pupil list",
      holders: ["lab"],
      identifying_fields: ["name", "student_number"],
    },
  ]

  study.activities["marks review"].files.add("pupil list")
  listed = review_of(study)
  expect listed.level == :full and listed.unlisted_names.is_empty()
}

test "a file with two whole combinations has each of their fields once, in its own order" {
  expect review_of(samples.survey_with_enrolment()).unlisted_names == [
    UnlistedFile {
      file: "enrolment",
      holders: ["lab"],
      identifying_fields: ["school", "postcode", "birth_date", "sex"],
    },
  ]
}

test "a combination that's only whole across several unlisted files isn't shown" {
  study = samples.drug_survey([
    ("answers", "drug_use", ""),
    ("consents", "birth_date", "pid"),
    ("enrolment", "school", "pid"),
  ])

  found = review_of(study)
  expect found.unlisted_names.is_empty() and found.level_if_listed == :exempt
}

test "every file of names shows: in a connection if it's listed, or else once as unlisted" (
  sketch: WorldSketch,
) {
  (tables, study) = worlds.world(sketch, [:funder, :unlisted_names])
  found = review.review(tables, study)
  expect found.unlisted_names == model.unlisted_names(tables.fields, study)
  for name, file in study.files {
    if model.identifying_fields_of(tables.fields, file).is_empty() { continue }
    is_listed = study.activities.any((_, activity) => activity.files.has(name))
    expect found.connections.any(connection => connection.file == name) == is_listed
    expect found.unlisted_names.count(entry => entry.file == name) == if is_listed { 0 } else { 1 }
  }
}

test "the level if listed is the model's, with every activity listing every such file" (
  sketch: WorldSketch,
) {
  (tables, study) = worlds.world(sketch, [:funder, :unlisted_names])
  found = review.review(tables, study)
  expect found.level_if_listed == model.level_if_listed(tables, study)
  if found.level_if_listed != found.level { expect not found.unlisted_names.is_empty() }
}

test "no way of listing the files gives more than the level if listed" (
  sketch: WorldSketch,
  choices: List<(u8, u8)>,
) {
  (tables, study) = worlds.world(sketch, [:funder, :unlisted_names])
  found = review.review(tables, study)
  expect Int(found.level) <= Int(found.level_if_listed)
  if found.unlisted_names.is_empty() { return }

  var relisted = copy study
  for (activity, file) in choices.first_items(4) {
    name = study.activities.key_at(activity % study.activities.size)
    relisted.activities[name].files.add(found.unlisted_names[file % found.unlisted_names.size].file)
    expect Int(review.review(tables, relisted).level) <= Int(found.level_if_listed)
  }
}

// The level if listed relies on this, since it only tries the first file.
test "a file of names that has sensitive answers too can't go unlisted" {
  var study = samples.marks_study()
  study.files["pupil list"].fields.add(each("genome", "income"))
  expect review_of(study) fails StudyError.unreviewed_file("pupil list")
}
