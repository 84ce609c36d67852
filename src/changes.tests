import ./samples

// Applies the changes, and checks that what's left is a study that can be reviewed.
fn revised(changes: [Change], study: Study = samples.study()) -> Study {
  tables = samples.tables()
  after = apply(tables.fields, study, changes)
  after.check(tables)
  after
}

test "a field, a code or a feature is removed from just one place" {
  var study = samples.study(), expected = samples.study()
  study.activities["mood diary"].features.add("deception")
  expected.files["device log"].fields.clear()
  expected.files["roster"].codes.clear()
  changes: List<Change> = [
    :remove_field(InFile { file: "device log", name: "device_id" }),
    :remove_code(InFile { file: "roster", name: "participant_id" }),
    :remove_feature(InActivity { activity: "mood diary", name: "deception" }),
  ]

  expect revised(changes, study) == expected
}

test "a file stays with its other holders, or else goes to a custodian" {
  after = revised([
    :remove_holder(InFile { file: "diary entries", name: "sleep lab" }),
    :remove_holder(InFile { file: "roster", name: "sleep lab" }),
  ])

  expect after.files["diary entries"].holders.keys() == ["statistics unit"]
  expect after.files["roster"].holders.keys() == ["a new custodian of roster"]
}

test "a custodian is never a team that the study already has" {
  var study = samples.study()
  study.teams.add("A new custodian of Roster")
  after = revised([:remove_holder(InFile { file: "roster", name: "sleep lab" })], study)
  expect after.files["roster"].holders.keys() == ["a new custodian of roster (2)"]
}

test "a group leaves the study only with its last activity" {
  for (group, left) in [("pupils", 2), ("undergraduates", 1)] {
    after = revised([:exclude_group(InActivity { activity: "mood diary", name: group })])
    expect not after.activities["mood diary"].groups.has(group) and after.groups.size == left
  }
}

test "a dropped activity takes its own groups and answers with it, but leaves the keys" {
  var study = samples.study()
  study.activities["mood diary"].files.add("roster")
  after = revised([:drop_activity(WholeActivity { activity: "mood diary" })], study)
  expect after.activities.keys() == ["reading test"] and after.groups.keys() == ["pupils"]
  expect after.files.keys() == ["roster", "device log", "test results"]
}
