// A slow, plain version of the rules, written from SPEC.md and the tickets. It calls none of the
// library's code.
import ./changes { Change }
import ./levels { CategoryTest, Unmet }
import ./linkage { Join }
import ./study { Activity, File, Study }
import ./tables { Exposure, Fields, Level, Tables }
import ./unlisted { UnlistedFile }

// Merges the team's files into the first one for as long as any can be, and returns its columns.
fn merged(fields: Fields, files: Map<Text, File>, team: Str, name: Str) -> Set<Text> {
  if not files[name].holders.has(team) { return Set() }
  var columns = files[name].fields.union(files[name].codes)
  for _ in 0..files.size {
    for _, other in files {
      is_joinable = other.codes.any(code => columns.has(code))
        or other.fields.any(field => fields.linking.has(field) and columns.has(field))
      if other.holders.has(team) and is_joinable {
        columns.add_all(other.fields.union(other.codes))
      }
    }
  }

  columns
}

pub fn can_name(fields: Fields, files: Map<Text, File>, team: Str, name: Str) -> Bool {
  merged(fields, files, team, name).any(column => fields.identifying.has(column))
}

// The combinations that the team can complete, in the tables' order.
pub fn completed(fields: Fields, files: Map<Text, File>, team: Str, name: Str) -> List<Text> {
  columns = merged(fields, files, team, name)
  fields.combinations.filter((_, combination) => columns.has_all(Set.of(combination))).keys()
}

pub fn can_identify(fields: Fields, files: Map<Text, File>, team: Str, name: Str) -> Bool {
  can_name(fields, files, team, name) or not completed(fields, files, team, name).is_empty()
}

fn has_key(fields: Fields, file: File, key: Str) -> Bool {
  file.codes.has(key) or (file.fields.has(key) and fields.linking.has(key))
}

// Returns the file with this field that the team can reach in the fewest joins, or on a tie the
// first in the study, and the number of joins.
pub fn nearest(
  fields: Fields,
  files: Map<Text, File>,
  team: Str,
  name: Str,
  field: Str,
) -> (Text, Int)? {
  held = files.filter((_, file) => file.holders.has(team))
  var reached = held.filter((other, _) => other == name)
  for joins in 0..held.size {
    for other, file in reached {
      if file.fields.has(field) { return (other, joins) }
    }

    keys = fields.linking.union(Set.of(reached.values().flat_map(file => file.codes.keys())))
      .filter(key => reached.any((_, file) => has_key(fields, file, key)))
    reached = held.filter(
      (other, file) => reached.has(other) or keys.any(key => has_key(fields, file, key))
    )
  }

  none
}

// Returns the file where the joins end, or none if the team can't make one of them.
pub fn end_of(
  fields: Fields,
  files: Map<Text, File>,
  team: Str,
  name: Str,
  joins: [Join],
) -> Text? {
  var at = Text(name)
  for join in joins {
    for end in [files[at], files[join.file]] {
      if not end.holders.has(team) or not has_key(fields, end, join.key) { return none }
    }

    at = join.file
  }

  at
}

pub fn exposure(tables: Tables, study: Study, activity: Activity) -> Exposure {
  named = activity.files.filter(file => {
    study.files[file].holders.any(team => can_identify(tables.fields, study.files, team, file))
  })

  if named.any(file => study.files[file].fields.any(field => tables.fields.sensitive.has(field))) {
    return :sensitive_identifiable
  }

  if named.is_empty() { :deidentified } else { :identifiable }
}

// Says how the activity fares against each category. Names are in the order that they first appear.
pub fn verdicts(tables: Tables, study: Study, activity: Activity) -> List<CategoryTest> {
  var populations = List<Text>()
  for group in activity.groups {
    for population in study.groups[group].populations { populations.push_unique(population) }
  }

  tables.categories.map((name, category) => {
    unmet = Unmet {
      activity_kind: not category.activity_kinds.has(activity.kind),
      populations: populations.filter(population => not category.populations.has(population)),
      features: activity.features.keys().filter(feature => not category.features.has(feature)),
      exposure: Int(exposure(tables, study, activity)) > Int(category.max_exposure),
    }

    nothing = Unmet { activity_kind: false, populations: [], features: [], exposure: false }
    CategoryTest {
      category: name,
      level: category.level,
      unmet: if unmet == nothing { none } else { unmet },
    }
  })
}

pub fn activity_level(tables: Tables, study: Study, activity: Activity) -> Level {
  for level in Level.all {
    for _, category in tables.categories {
      fits = category.activity_kinds.has(activity.kind)
        and category.features.has_all(activity.features)
        and activity.groups.all(
          name => category.populations.has_all(study.groups[name].populations)
        )
        and Int(exposure(tables, study, activity)) <= Int(category.max_exposure)
      if fits and category.level == level { return level }
    }
  }

  :full
}

pub fn study_level(tables: Tables, study: Study) -> Level {
  var levels = study.activities.map((_, activity) => activity_level(tables, study, activity))
  if study.funder_level is some(asked) { levels.push(asked) }
  if levels.has(:full) { :full } else if levels.has(:limited) { :limited } else { :exempt }
}

// The file's identifying fields, and those of each combination that it has whole.
pub fn identifying_fields_of(fields: Fields, file: File) -> List<Text> {
  var identifying = copy fields.identifying
  for _, combination in fields.combinations {
    if file.fields.has_all(Set.of(combination)) { identifying.extend(combination) }
  }

  file.fields.keys().filter(field => identifying.has(field))
}

pub fn unlisted_names(fields: Fields, study: Study) -> List<UnlistedFile> {
  var found = List<UnlistedFile>()
  for name, file in study.files {
    identifying_fields = identifying_fields_of(fields, file)
    if identifying_fields.is_empty() { continue }
    if study.activities.any((_, activity) => activity.files.has(name)) { continue }
    found.push(UnlistedFile { file: name, holders: file.holders.keys(), identifying_fields })
  }

  found
}

pub fn level_if_listed(tables: Tables, study: Study) -> Level {
  var listed = study
  for entry in unlisted_names(tables.fields, study) {
    for _, edit activity in listed.activities { activity.files.add(entry.file) }
  }

  study_level(tables, listed)
}

// Collects a form each time that anything calls for it, and then sorts them and drops the repeats.
pub fn sorted_forms(tables: Tables, study: Study, group: Str) -> List<Text> {
  level = Int(study_level(tables, study))
  var forms = List<Text>()
  for _, activity in study.activities {
    if not activity.groups.has(group) { continue }
    for form, triggers in tables.forms {
      for when in triggers {
        if level < Int(when.min_level) or level > Int(when.max_level) { continue }
        if Int(exposure(tables, study, activity)) < Int(when.min_exposure) { continue }
        if when.activity_kinds is some(kinds) and not kinds.has(activity.kind) { continue }
        if when.features is some(features) and not features.has_any(activity.features) { continue }
        if when.populations is some(these) and not these.has_any(study.groups[group].populations) {
          continue
        }

        forms.push(form)
      }
    }
  }

  forms.sort()
  forms.dedup()
  forms
}

pub fn has_answers(fields: Fields, file: File) -> Bool {
  file.fields.any(field => fields.sensitive.has(field) or fields.ordinary.has(field))
}

// The lowest level that any design could have. At best, just one activity is left, and the award is
// still the same.
pub fn lowest_possible_level(tables: Tables, study: Study) -> Level {
  levels = study.activities.map((_, activity) => lowest_activity_level(tables, study, activity))
  lowest = levels.min_by(level => Int(level)) else :full
  if study.funder_level is some(asked) and Int(asked) > Int(lowest) { asked } else { lowest }
}

// At best, an activity is left with one of its groups, no features and no data.
pub fn lowest_activity_level(tables: Tables, study: Study, activity: Activity) -> Level {
  var lowest = Level.full
  for group in activity.groups {
    bare = Activity { ..activity, groups: Set.of([group]), features: Set(), files: Set() }
    level = activity_level(tables, study, bare)
    if Int(level) < Int(lowest) { lowest = level }
  }

  lowest
}

// The study as it really is once a researcher has done what the changes say, and has deleted the
// answers that no activity lists any more. Every file is still there, however little it has.
pub fn as_carried_out(fields: Fields, study: Study, changes: [Change]) -> Study {
  var done = study
  for change in changes {
    match change {
      :drop_activity(whole) => _ = done.activities.swap_remove(whole.activity)
      :exclude_group(part) => _ = done.activities[part.activity].groups.swap_remove(part.name)
      :remove_feature(part) => _ = done.activities[part.activity].features.swap_remove(part.name)
      :remove_code(part) => _ = done.files[part.file].codes.swap_remove(part.name)
      :remove_field(part) => _ = done.files[part.file].fields.swap_remove(part.name)
      :remove_holder(part) => {
        edit file = done.files[part.file]
        if file.holders.size == 1 { file.holders.add("custodian of {part.file}") }
        file.holders.swap_remove(part.name)
      }
    }
  }

  for name, edit file in done.files {
    if done.activities.any((_, activity) => activity.files.has(name)) { continue }
    file.fields.remove_all(fields.sensitive.union(fields.ordinary))
  }

  done
}
