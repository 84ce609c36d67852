import ./model
import ./samples
import ./worlds { WorldSketch }

fn findings_of(study: Study, tables: Tables = samples.tables()) -> List<Finding> {
  assess(tables, study, identity.find_reach(tables.fields, study.files))
}

test "one activity that fits no category puts the whole study under full review" {
  study = samples.study()
  findings = findings_of(study)
  expect findings.map(finding => (finding.level, finding.exposure))
    == [(Level.full, Exposure.sensitive_identifiable), (Level.exempt, Exposure.deidentified)]
  expect study_level(study, findings) == :full and study_level(study, findings.reversed()) == :full
}

test "each condition that isn't met is named" {
  var study = samples.study()
  study.activities["mood diary"].features.add("deception")
  expect findings_of(study)[0].tests[2].unmet
    == Unmet { activity_kind: true, populations: [], features: ["deception"], exposure: true }
  expect findings_of(study)[0].tests[3].unmet == Unmet {
    activity_kind: false,
    populations: ["children"],
    features: ["deception"],
    exposure: false,
  }
}

test "an activity that fits several categories gets the lowest level, in any order" {
  var study = samples.study(), tables = samples.tables()
  study.activities["mood diary"].groups = Set.of(["undergraduates"])
  expect findings_of(study)[0].level == :limited
  study.files["diary entries"].fields.swap_remove("mental_health")
  expect findings_of(study)[0].level == :exempt
  tables.categories = Map.of_pairs(tables.categories.into_list().reversed())
  expect findings_of(study, tables)[0].level == :exempt
}

test "names beside an unlinked sensitive file don't make its answers identifiable" {
  var study = samples.study()
  study.activities["mood diary"].files.add("roster")
  study.files.swap_remove("device log")
  expect findings_of(study)[0].exposure == :identifiable
}

test "with no categories, everything needs full review" {
  tables = Tables { ..samples.tables(), categories: Map() }
  expect findings_of(samples.study(), tables).all(finding => finding.level == :full)
}

test "verdicts and levels agree with the model" (sketch: WorldSketch) {
  (tables, study) = worlds.world(sketch, [:funder])
  tables.check()
  study.check(tables)
  findings = findings_of(study, tables)
  expect findings.map(finding => finding.activity) == study.activities.keys()
  for finding in findings {
    activity = study.activities[finding.activity]
    expect finding.exposure == model.exposure(tables, study, activity)
    expect finding.tests == model.verdicts(tables, study, activity)
    expect finding.level == model.activity_level(tables, study, activity)
  }

  expect study_level(study, findings) == model.study_level(tables, study)
}
