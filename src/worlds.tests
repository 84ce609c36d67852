// Small generated studies. They have few names, so that files often share teams and keys.
import ./samples
import ./study { Activity, File, Group, Study }
import ./tables { Category, Exposure, Level, SomeNames, Tables }

pub type Team = lab | clinic | registry
pub type Code = pid | sid | vid
pub type Field = name | email | genome | device_id | drug_use | opinions

pub data FileSketch { field: Field?, other_field: Field?, codes: List<Code>, holders: (Team, Team) }

pub fn some_names(names: [Str]) -> SomeNames { Set.of(names.map(name => Text(name))) }

// The files are named f0, f1 and so on.
pub fn files(sketches: [FileSketch]) -> Map<Text, File> {
  var files = Map<Text, File>()
  for at, sketch in sketches {
    fields = [sketch.field, sketch.other_field].filter_map(field => field)
    files["f{at}"] = File {
      fields: Set.of(fields.map(field => "{field}")),
      codes: Set.of(sketch.codes.first_items(2).map(code => "{code}")),
      holders: some_names([sketch.holders.0.name, sketch.holders.1.name]),
    }
  }

  files
}

pub type ActivityKind = survey | classroom_test | records_review | blood_draw | drug_trial
pub type Feature = recording | deception

pub table GroupName | population: Str | other_population: Str {
  staff             | "adults"        | "adults"
  parents           | "adults"        | "adults"
  pupils            | "children"      | "children"
  detained_youths   | "children"      | "prisoners"
}

pub data ActivitySketch {
  kind: ActivityKind,
  groups: (GroupName, GroupName?),
  feature: Feature?,
  files: List<FileSketch>,
  shares_first_file: Bool,
}

pub data StudySketch { first: ActivitySketch, others: List<ActivitySketch>, keys: List<FileSketch> }

// Builds a study that the example tables accept. The activities are named a0, a1 and so on.
pub fn study(sketch: StudySketch) -> Study {
  var activities = Map<Text, Activity>(), groups = Map<Text, Group>()
  var file_sketches = List<FileSketch>()
  for at, activity in [sketch.first] + sketch.others.first_items(2) {
    members = [activity.groups.0, activity.groups.1 else activity.groups.0]
    for group in members {
      groups[group.name] = Group {
        populations: some_names([group.population, group.other_population]),
      }
    }

    var own_files = Set<Text>()
    if activity.shares_first_file and not file_sketches.is_empty() { own_files.add("f0") }
    for file in activity.files.first_items(2) {
      own_files.add("f{file_sketches.size}")
      file_sketches.push(file)
    }

    activities["a{at}"] = Activity {
      kind: activity.kind.name,
      groups: some_names(members.map(group => group.name)),
      features: Set.of([activity.feature].filter_map(feature => "{try feature}")),
      files: own_files,
    }
  }

  // These belong to no activity, so they can't have answers.
  for key in sketch.keys.first_items(3) {
    field: Field? = if key.field is some(:name | :email | :device_id) { key.field } else { none }
    file_sketches.push(FileSketch { ..key, field, other_field: none })
  }

  Study {
    title: "generated",
    teams: Set.of(Team.all.map(team => "{team}")),
    codes: Set.of(Code.all.map(code => "{code}")),
    groups,
    files: files(file_sketches),
    activities,
  }
}

pub data CategorySketch {
  is_exempt: Bool,
  missing_kind: ActivityKind,
  allows_adults: Bool,
  allows_children: Bool,
  feature: Feature?,
  max_exposure: Exposure,
}

// Returns the example tables, with these categories in place of theirs.
pub fn tables(sketches: [CategorySketch]) -> Tables {
  var tables = samples.tables()
  tables.categories.clear()
  for at, sketch in sketches.first_items(4) {
    var populations = Set<Text>()
    if sketch.allows_adults { populations.add("adults") }
    if sketch.allows_children { populations.add("children") }
    tables.categories["c{at}"] = Category {
      level: if sketch.is_exempt { Level.exempt } else { Level.limited },
      activity_kinds: tables.activity_kinds.filter(kind => kind != sketch.missing_kind.name),
      populations,
      features: Set.of([sketch.feature].filter_map(feature => "{try feature}")),
      max_exposure: sketch.max_exposure,
    }
  }

  tables
}
