// Tests each activity against the exemption categories, and gives it and its study a level.
import ./linkage { Holding, Links }
import ./study { Activity, File, Study }
import ./tables { Category, Exposure, Fields, Level, Tables }

// The conditions of one category that an activity doesn't meet.
pub data Unmet {
  activity_kind: Bool,
  populations: List<Text>,
  features: List<Text>,
  exposure: Bool,
}

pub data CategoryTest { category: Text, level: Level, unmet: Unmet? }

// What was found about one activity. There's a test for each category, in the tables' order.
pub data Finding { activity: Text, level: Level, exposure: Exposure, tests: List<CategoryTest> }

// Gives a finding for each activity, in the study's order.
pub fn assess(tables: Tables, study: Study, links: Links) -> List<Finding> {
  study.activities.map((name, activity) => {
    exposure = exposure_of(tables.fields, study.files, links, activity)
    populations = study.populations_in(activity)
    tests = tables.categories.map((category_name, category) => CategoryTest {
      category: category_name,
      level: category.level,
      unmet: unmet_conditions(category, activity, populations, exposure),
    })

    Finding { activity: name, level: lowest_passed(tests), exposure, tests }
  })
}

pub fn study_level(findings: [Finding]) -> Level {
  findings.max_by(finding => finding.level.rank)?.level else :exempt
}

fn exposure_of(
  fields: Fields,
  files: Map<Text, File>,
  links: Links,
  activity: Activity,
) -> Exposure {
  var exposure = Exposure.deidentified
  for name in activity.files {
    file = files[name]
    if not file.holders.any(team => links.has(Holding { team, file: name })) { continue }
    if file.is_sensitive(fields) { return :sensitive_identifiable }
    exposure = :identifiable
  }

  exposure
}

// Returns none if the activity meets all of the category's conditions.
fn unmet_conditions(
  category: Category,
  activity: Activity,
  populations: Set<Text>,
  exposure: Exposure,
) -> Unmet? {
  unmet = Unmet {
    activity_kind: not category.activity_kinds.has(activity.kind),
    populations: populations.difference(category.populations).keys(),
    features: activity.features.difference(category.features).keys(),
    exposure: exposure.rank > category.max_exposure.rank,
  }

  is_met = not unmet.activity_kind
    and not unmet.exposure
    and unmet.populations.is_empty()
    and unmet.features.is_empty()
  if is_met { none } else { unmet }
}

fn lowest_passed(tests: [CategoryTest]) -> Level {
  var level = Level.full
  for each_test in tests {
    if each_test.unmet is none and each_test.level.rank < level.rank { level = each_test.level }
  }

  level
}
