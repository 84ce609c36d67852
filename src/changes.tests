import ./model
import ./samples
import ./worlds { WorldSketch }

// Applies the changes, and checks that what's left is a study that can be reviewed.
fn revised(changes: [Change], study: Study = samples.study()) -> Study {
  tables = samples.tables()
  after = apply(tables.fields, study, changes)
  after.check(tables)
  after
}

test "a field, a code or a feature is removed from just one place" {
  var study = samples.study(), expected = samples.study()
  study.activities["mood diary"].features.add("deception")
  expected.files["device log"].fields.clear()
  expected.files["roster"].codes.clear()
  changes: List<Change> = [
    :remove_field(InFile { file: "device log", name: "device_id" }),
    :remove_code(InFile { file: "roster", name: "participant_id" }),
    :remove_feature(InActivity { activity: "mood diary", name: "deception" }),
  ]

  expect revised(changes, study) == expected
}

test "a file stays with its other holders, or else goes to a custodian" {
  after = revised([
    :remove_holder(InFile { file: "diary entries", name: "sleep lab" }),
    :remove_holder(InFile { file: "roster", name: "sleep lab" }),
  ])

  expect after.files["diary entries"].holders.keys() == ["statistics unit"]
  expect after.files["roster"].holders.keys() == ["a new custodian of roster"]
}

test "a custodian is never a team that the study already has" {
  var study = samples.study()
  study.teams.add("A new custodian of Roster")
  after = revised([:remove_holder(InFile { file: "roster", name: "sleep lab" })], study)
  expect after.files["roster"].holders.keys() == ["a new custodian of roster (2)"]
}

test "a group leaves the study only with its last activity" {
  for (group, left) in [("pupils", 2), ("undergraduates", 1)] {
    after = revised([:exclude_group(InActivity { activity: "mood diary", name: group })])
    expect not after.activities["mood diary"].groups.has(group) and after.groups.size == left
  }
}

test "a dropped activity takes its own groups and answers with it, but leaves the key files" {
  var study = samples.study()
  study.activities["mood diary"].files.add("roster")
  after = revised([:drop_activity(WholeActivity { activity: "mood diary" })], study)
  expect after.activities.keys() == ["reading test"] and after.groups.keys() == ["pupils"]
  expect after.files.keys() == study.files.keys()
  expect after.files["diary entries"].fields.keys() == ["device_id"]
}

const drop_trial = Change.drop_activity(WholeActivity { activity: "trial" })

// What's left of the trial's one file after these changes, as its fields and then its codes.
fn left_of(fields: Str, codes: Str, changes: [Change] = [drop_trial]) -> Text {
  study = samples.survey_and_trial([("answers", "drug_use", ""), ("log", fields, codes)], "log")
  file = revised(changes, study).files.get("log") else return "gone"
  (file.fields.keys() + file.codes.keys()).join(" ")
}

test "a dropped activity's file goes only if it had nothing but answers and at most one code" {
  expect left_of(each("income", "opinions genome face_video"), each("", "pid")) == "gone"
  expect left_of("income", "pid k2") == "pid k2"
  expect left_of("name genome device_id opinions sex", "") == "name device_id sex"
  expect left_of("", "pid") == "pid"
}

test "a dropped activity's file stays, even if other changes empty it" {
  no_name = Change.remove_field(InFile { file: "log", name: "name" })
  no_code = Change.remove_code(InFile { file: "log", name: "k2" })
  expect left_of("income name", "pid", [drop_trial, no_name]) == "pid"
  expect left_of("income", "pid k2", [drop_trial, no_code]) == "pid"
}

// Every change that leaves the study its first activity, and each activity its first group.
fn possible_changes(study: Study) -> List<Change> {
  var all = List<Change>()
  for file, contents in study.files {
    for name in contents.fields { all.push(:remove_field(InFile { file, name })) }
    for name in contents.codes { all.push(:remove_code(InFile { file, name })) }
    for name in contents.holders { all.push(:remove_holder(InFile { file, name })) }
  }

  for activity, parts in study.activities {
    for name in parts.features { all.push(:remove_feature(InActivity { activity, name })) }
    for name in parts.groups.keys()[1..] { all.push(:exclude_group(InActivity { activity, name })) }
  }

  for activity in study.activities.keys()[1..] {
    all.push(:drop_activity(WholeActivity { activity }))
  }

  all
}

test "changes do just what they say, leave a valid study, and never raise its level" (
  sketch: WorldSketch,
  chosen: [Bool; 16],
) {
  (tables, study) = worlds.world(sketch)
  var changes = List<Change>()
  for at, change in possible_changes(study) {
    if chosen[at % chosen.size] { changes.push(change) }
  }

  after = apply(tables.fields, study, changes)
  after.check(tables)
  expect Int(model.study_level(tables, after)) <= Int(model.study_level(tables, study))

  for activity, before in study.activities {
    is_dropped = changes.has(:drop_activity(WholeActivity { activity }))
    expect after.activities.has(activity) == not is_dropped
    kept = after.activities.get(activity) else continue
    expect kept.kind == before.kind and kept.files == before.files
    expect kept.groups == before.groups.filter(name => not changes.has(:exclude_group(InActivity {
      activity,
      name,
    })))

    expect kept.features
      == before.features.filter(name => not changes.has(:remove_feature(InActivity {
        activity,
        name,
      })))
  }

  for file, before in study.files {
    is_used = after.activities.any((_, activity) => activity.files.has(file))
    answers = tables.fields.sensitive.union(tables.fields.ordinary)
    left = before.fields.filter(name => is_used or not answers.has(name))
    is_gone = left != before.fields and left.is_empty() and before.codes.size < 2
    expect after.files.has(file) == not is_gone
    kept = after.files.get(file) else continue
    expect kept.fields == left.filter(name => not changes.has(:remove_field(InFile { file, name })))
    expect kept.codes
      == before.codes.filter(name => not changes.has(:remove_code(InFile { file, name })))
    holders =
      before.holders.keys().filter(name => not changes.has(:remove_holder(InFile { file, name })))
    expect kept.holders.keys()
      == if holders.is_empty() { ["a new custodian of {file}"] } else { holders }
  }
}
