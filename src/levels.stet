// Tests each activity against the exemption categories, and gives it and its study a level.
import ./identity { Reach }
import ./study { Activity, File, Study }
import ./tables { Category, Exposure, Fields, Level, Tables }

// The conditions of one category that an activity doesn't meet.
pub data Unmet {
  activity_kind: Bool,
  populations: List<Text>,
  features: List<Text>,
  exposure: Bool,
}

pub data CategoryTest { category: Text, level: Level, unmet: Unmet? }

// What was found about one activity. There's a test for each category, in the tables' order.
pub data Finding { activity: Text, level: Level, exposure: Exposure, tests: List<CategoryTest> }

// The rule for a finding: its exposure is the activity's, it has the right verdict on every
// category, and its level is the lowest of those that it qualifies for, or full if there are none.
pub spec fn is_right(tables: Tables, study: Study, finding: Finding) -> Bool {
  activity = study.activities.get(finding.activity) else return false
  exposure = finding.exposure
  is_exposure_of(tables.fields, study.files, activity, exposure)
    and finding.tests.map(tested => tested.category) == tables.categories.keys()
    and (every tested in finding.tests { is_right_test(tables, study, activity, exposure, tested) })
    and (every _, category in tables.categories {
      if qualifies(study, activity, exposure, category) {
        finding.level.rank <= category.level.rank
      }
    })
    and (finding.level is :full or any _, category in tables.categories {
      qualifies(study, activity, exposure, category) and category.level == finding.level
    })
}

// The rule for a verdict: it says that the activity qualifies if it does, and otherwise names just
// the conditions that it misses.
pub spec fn is_right_test(
  tables: Tables,
  study: Study,
  activity: Activity,
  exposure: Exposure,
  tested: CategoryTest,
) -> Bool {
  opaque

  category = tables.categories.get(tested.category) else return false
  tested.level == category.level
    and (tested.unmet is none) == qualifies(study, activity, exposure, category)
    and if tested.unmet is some(unmet) {
      unmet.activity_kind == (not category.activity_kinds.has(activity.kind))
        and unmet.exposure == (exposure.rank > category.max_exposure.rank)
        and (every feature: Text {
          unmet.features.has(feature)
            == (activity.features.has(feature) and not category.features.has(feature))
        })
        and every population: Text {
          unmet.populations.has(population)
            == (not category.populations.has(population)
              and any group in activity.groups { study.group_has(group, population) })
        }
    }
}

pub spec fn is_exposure_of(
  fields: Fields,
  files: Map<Text, File>,
  activity: Activity,
  exposure: Exposure,
) -> Bool {
  (exposure is not :deidentified)
      == (any name in activity.files { is_identifiable(fields, files, name) })
    and (exposure is :sensitive_identifiable)
      == (any name in activity.files { is_sensitive_identifiable(fields, files, name) })
}

pub spec fn is_identifiable(fields: Fields, files: Map<Text, File>, name: Text) -> Bool {
  any team: Text { identity.can_identify(fields, files, team, name) }
}

pub spec fn is_sensitive_identifiable(fields: Fields, files: Map<Text, File>, name: Text) -> Bool {
  is_identifiable(fields, files, name)
    and files.get(name) is some(file)
    and any field in file.fields { fields.sensitive.has(field) }
}

pub spec fn qualifies(
  study: Study,
  activity: Activity,
  exposure: Exposure,
  category: Category,
) -> Bool {
  category.activity_kinds.has(activity.kind)
    and exposure.rank <= category.max_exposure.rank
    and (every feature in activity.features { category.features.has(feature) })
    and every group: Text, population: Text {
      if activity.groups.has(group) and study.group_has(group, population) {
        category.populations.has(population)
      }
    }
}

// There's a finding for each activity, in the study's order, and each is right.
pub spec fn is_assessed(tables: Tables, study: Study, findings: [Finding]) -> Bool {
  findings.map(finding => finding.activity) == study.activities.keys()
    and every finding in findings { is_right(tables, study, finding) }
}

// Gives a finding for each activity, in the study's order.
pub fn assess(tables: Tables, study: Study, reach: Reach) -> List<Finding> {
  proved require identity.is_exact(tables.fields, study.files, reach)

  claim is_assessed(tables, study, result)

  study.activities.keys().map(name => assess_activity(tables, study, reach, name))
}

// A funder can ask for more review than the activities need, but can't let one of them off.
pub fn study_level(study: Study, findings: [Finding]) -> Level {
  claim every finding in findings { finding.level.rank <= result.rank }
  claim if study.funder_level is some(asked) { asked.rank <= result.rank }
  claim result is :exempt
    or study.funder_level == result
    or any finding in findings { finding.level == result }

  needed = findings.max_by(finding => finding.level.rank)?.level else :exempt
  if study.funder_level is some(asked) and asked.rank > needed.rank { asked } else { needed }
}

// Assesses the study afresh, for a caller that only needs its level.
pub fn level_of(tables: Tables, study: Study) -> Level {
  reach = identity.find_reach(tables.fields, study.files)
  study_level(study, assess(tables, study, reach))
}

fn assess_activity(tables: Tables, study: Study, reach: Reach, name: Text) -> Finding {
  proved require identity.is_exact(tables.fields, study.files, reach)

  claim result.activity == name and is_right(tables, study, result)

  activity = study.activities[name]
  exposure = exposure_of(tables.fields, study.files, reach, activity)
  populations = study.populations_in(activity)
  var level = Level.full, tests = List<CategoryTest>()
  for category_name, category in tables.categories {
    invariant every tested in tests { is_right_test(tables, study, activity, exposure, tested) }
    invariant every done, other in tables.categories {
      if not _rest.has(done) and qualifies(study, activity, exposure, other) {
        level.rank <= other.level.rank
      }
    }

    invariant level is :full or any _, other in tables.categories {
      qualifies(study, activity, exposure, other) and other.level == level
    }

    unmet = unmet_conditions(category, activity, populations, exposure)
    prove (unmet is none) == qualifies(study, activity, exposure, category)
    if unmet is none and category.level.rank < level.rank { level = category.level }
    tests.push(CategoryTest { category: category_name, level: category.level, unmet })
  }

  Finding { activity: name, level, exposure, tests }
}

fn exposure_of(
  fields: Fields,
  files: Map<Text, File>,
  reach: Reach,
  activity: Activity,
) -> Exposure {
  proved require identity.is_exact(fields, files, reach)

  claim is_exposure_of(fields, files, activity, result)

  var exposure = Exposure.deidentified
  for name in activity.files {
    invariant exposure is not :sensitive_identifiable
    invariant (exposure is :identifiable)
      == any done in activity.files { not _rest.has(done) and is_identifiable(fields, files, done) }
    invariant every done in activity.files {
      _rest.has(done) or not is_sensitive_identifiable(fields, files, done)
    }

    file = files[name]
    is_exposed = reach.exposes(fields, name, file)
    prove is_exposed == is_identifiable(fields, files, name)
    if not is_exposed { continue }
    if file.is_sensitive(fields) { return :sensitive_identifiable }
    exposure = :identifiable
  }

  exposure
}

// Returns none if the activity meets all of the category's conditions.
fn unmet_conditions(
  category: Category,
  activity: Activity,
  populations: Set<Text>,
  exposure: Exposure,
) -> Unmet? {
  claim (result is none)
    == (category.activity_kinds.has(activity.kind)
      and exposure.rank <= category.max_exposure.rank
      and category.features.has_all(activity.features)
      and category.populations.has_all(populations))
  claim if result is some(unmet) {
    unmet.activity_kind == (not category.activity_kinds.has(activity.kind))
      and unmet.exposure == (exposure.rank > category.max_exposure.rank)
      and every name: Text {
        unmet.features.has(name)
            == (activity.features.has(name) and not category.features.has(name))
          and unmet.populations.has(name)
            == (populations.has(name) and not category.populations.has(name))
      }
  }

  unmet = Unmet {
    activity_kind: not category.activity_kinds.has(activity.kind),
    populations: populations.difference(category.populations).keys(),
    features: activity.features.difference(category.features).keys(),
    exposure: exposure.rank > category.max_exposure.rank,
  }

  is_met = not unmet.activity_kind
    and not unmet.exposure
    and unmet.populations.is_empty()
    and unmet.features.is_empty()
  if is_met { none } else { unmet }
}
