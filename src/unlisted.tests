import ./model
import ./review
import ./samples
import ./worlds { WorldSketch }

test "a list of names is shown until an activity lists it" {
  var study = samples.marks_study()
  found = review.review(samples.tables(), study)
  expect found.level == :exempt
  expect found.unlisted_names == [
    UnlistedFile {
      file: "pupil list",
      holders: ["lab"],
      identifying_fields: ["name", "student_number"],
    },
  ]

  study.activities["marks review"].files.add("pupil list")
  listed = review.review(samples.tables(), study)
  expect listed.level == :full and listed.unlisted_names.is_empty()
}

test "every file of names shows: in a connection if it's listed, or else once as unlisted" (
  sketch: WorldSketch,
) {
  (tables, study) = worlds.world(sketch)
  found = review.review(tables, study)
  expect found.unlisted_names == model.unlisted_names(tables.fields, study)
  for name, file in study.files {
    if not file.fields.any(field => tables.fields.identifying.has(field)) { continue }
    is_listed = study.activities.any((_, activity) => activity.files.has(name))
    expect found.connections.any(connection => connection.file == name) == is_listed
    expect found.unlisted_names.count(entry => entry.file == name) == if is_listed { 0 } else { 1 }
  }
}
