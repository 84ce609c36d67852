// Small generated studies and tables. With so few names, files often share teams and keys.
import ./samples
import ./study { Activity, File, Group, Study }
import ./tables { Category, Exposure, Fields, Level, SomeNames, Tables, Trigger }

pub type Team = lab | clinic | registry
pub type Code = pid | sid | vid
pub type Field = name | email | genome | device_id | drug_use | income | opinions

pub type Indirect = birth_date | postcode | sex | school

pub data FileSketch {
  fields: List<Field>,
  indirect: List<Indirect>,
  codes: List<Code>,
  holders: (Team, Team, Team?),
}

// The files are named f0, f1 and so on.
pub fn files(sketches: [FileSketch]) -> Map<Text, File> {
  var files = Map<Text, File>()
  for at, sketch in sketches {
    (first, second, third) = sketch.holders
    files["f{at}"] = File {
      fields: Set.of(
        sketch.fields.first_items(3).map(field => "{field}")
          + sketch.indirect.first_items(3).map(field => "{field}")
      ),
      codes: Set.of(sketch.codes.first_items(2).map(code => "{code}")),
      holders: Set.of([first.name, second.name, (third else first).name]),
    }
  }

  files
}

pub type ActivityKind = survey | classroom_test | records_review | blood_draw | drug_trial
pub type Population = adults | children | prisoners
pub type Feature = recording | deception

pub table GroupName | population: Str | other_population: Str {
  staff             | "adults"        | "adults"
  parents           | "adults"        | "adults"
  pupils            | "children"      | "children"
  detained_youths   | "children"      | "prisoners"
}

pub data ActivitySketch {
  kind: ActivityKind,
  groups: (GroupName, List<GroupName>),
  features: List<Feature>,
  files: List<FileSketch>,
  shares_first_file: Bool,
}

pub data StudySketch {
  first: ActivitySketch,
  others: List<ActivitySketch>,
  unlisted: List<FileSketch>,
}

// Builds a study that these tables accept. The activities are named a0, a1 and so on.
pub fn study(sketch: StudySketch, tables: Tables) -> Study {
  var activities = Map<Text, Activity>(), groups = Map<Text, Group>()
  var file_sketches = List<FileSketch>()
  for at, activity in [sketch.first] + sketch.others.first_items(2) {
    members = [activity.groups.0] + activity.groups.1.first_items(3)
    for group in members {
      groups[group.name] = Group { populations: Set.of([group.population, group.other_population]) }
    }

    var own_files = Set<Text>()
    if activity.shares_first_file and not file_sketches.is_empty() { own_files.add("f0") }
    for file in activity.files.first_items(2) {
      own_files.add("f{file_sketches.size}")
      file_sketches.push(file)
    }

    activities["a{at}"] = Activity {
      kind: activity.kind.name,
      groups: Set.of(members.map(group => group.name)),
      features: Set.of(activity.features.first_items(2).map(feature => "{feature}")),
      files: own_files,
    }
  }

  // These belong to no activity, so they can't have answers.
  answers = tables.fields.sensitive.union(tables.fields.ordinary)
  for file in sketch.unlisted.first_items(3) {
    fields = file.fields.filter(field => not answers.has(field.name))
    file_sketches.push(FileSketch { ..file, fields })
  }

  Study {
    title: "generated",
    teams: Set.of(Team.all.map(team => "{team}")),
    codes: Set.of(Code.all.map(code => "{code}")),
    groups,
    files: files(file_sketches),
    activities,
  }
}

pub type Class = identifying | linking | sensitive | ordinary

pub data FieldSketch { field: Field, classes: (Class, List<Class>) }

pub data CategorySketch {
  is_exempt: Bool,
  missing_kind: ActivityKind,
  missing_populations: List<Population>,
  features: List<Feature>,
  max_exposure: Exposure,
}

// A list that's empty is left out of the trigger.
pub data TriggerSketch {
  populations: List<Population>,
  activity_kinds: List<ActivityKind>,
  features: List<Feature>,
  min_exposure: Exposure,
  levels: (Level, Level),
}

// Each number picks one of the fields that a generated file can have.
pub data CombinationSketch { first: u8, second: u8, third: u8? }

pub fn combination(sketch: CombinationSketch) -> List<Text> {
  var left = Indirect.all.map(field => "{field}") + Field.all.map(field => "{field}")
  var picked = List<Text>()
  for pick in [some(sketch.first), some(sketch.second), sketch.third] {
    if pick is some(number) { picked.push(left.remove(number % left.size)) }
  }

  picked
}

pub data TablesSketch {
  reclassed: List<FieldSketch>,
  combinations: List<CombinationSketch>,
  categories: List<CategorySketch>,
  forms: List<(TriggerSketch, List<TriggerSketch>)>,
}

// Returns the example tables with some fields in other classes, with these combinations too, and
// with these categories and forms in place of theirs.
pub fn tables(sketch: TablesSketch) -> Tables {
  var tables = Tables { ..samples.tables(), categories: Map(), forms: Map() }
  tables.fields = fields(sketch.reclassed)
  for at, drawn in sketch.combinations.first_items(3) {
    tables.fields.combinations["combination {at}"] = combination(drawn)
  }

  for at, drawn in sketch.categories.first_items(4) {
    tables.categories["c{at}"] = category(drawn, tables)
  }

  for at, (first, others) in sketch.forms.first_items(3) {
    tables.forms["form {at}"] = ([first] + others.first_items(2)).map(drawn => trigger(drawn))
  }

  tables
}

// Returns the example's fields, with these ones moved to other classes.
pub fn fields(reclassed: [FieldSketch]) -> Fields {
  var fields = samples.tables().fields
  for sketch in reclassed.first_items(4) {
    classes = [sketch.classes.0] + sketch.classes.1.first_items(3)
    set_member(edit fields.identifying, sketch.field, classes.has(:identifying))
    set_member(edit fields.linking, sketch.field, classes.has(:linking))
    set_member(edit fields.sensitive, sketch.field, classes.has(:sensitive))
    set_member(edit fields.ordinary, sketch.field, classes.has(:ordinary))
  }

  fields
}

fn set_member(edit class: Set<Text>, field: Field, is_member: Bool) {
  if is_member { class.add(field.name) } else { class.swap_remove(field.name) }
}

fn category(sketch: CategorySketch, tables: Tables) -> Category {
  missing = Set.of(sketch.missing_populations.first_items(3).map(population => "{population}"))
  Category {
    level: if sketch.is_exempt { Level.exempt } else { Level.limited },
    activity_kinds: tables.activity_kinds.filter(kind => kind != sketch.missing_kind.name),
    populations: tables.populations.difference(missing),
    features: Set.of(sketch.features.first_items(2).map(feature => "{feature}")),
    max_exposure: sketch.max_exposure,
  }
}

fn trigger(sketch: TriggerSketch) -> Trigger {
  (one, other) = sketch.levels
  Trigger {
    populations: condition(sketch.populations.map(population => "{population}")),
    activity_kinds: condition(sketch.activity_kinds.map(kind => "{kind}")),
    features: condition(sketch.features.map(feature => "{feature}")),
    min_exposure: sketch.min_exposure,
    min_level: if one.rank < other.rank { one } else { other },
    max_level: if one.rank < other.rank { other } else { one },
  }
}

fn condition(names: [Text]) -> SomeNames? { SomeNames.of(Set.of(names.first_items(2))) }

pub data WorldSketch { study: StudySketch, tables: TablesSketch, funder_level: Level }

// Something that a drawn study seldom or never has by chance. A test should ask for just those that
// bear on what it checks, since each one takes runs that would have gone to new sketches.
pub type Twist =
  | funder          // For a test of the study's level, or of anything that goes by it.
  | drug_trial      // For a test of what a redesign does when it has to drop an activity.
  | unlisted_names  // For a test of the unlisted files of names, or of the level if listed.

// Returns tables and a study that they accept. Every test of whole generated studies starts here.
// It runs by the example tables and by drawn ones, with and without the identifying fields, and
// with and without each of the twists.
pub fn world(sketch: WorldSketch, twists: [Twist] = []) -> (Tables, Study) {
  chosen = each(samples.tables(), tables(sketch.tables))
  var drawn = study(sketch.study, chosen)

  // A combination seldom matters beside an identifying field.
  if each(false, true) {
    for _, edit file in drawn.files { file.fields.remove_all(chosen.fields.identifying) }
  }

  for twist in twists {
    if each(true, false) { continue }
    match twist {
      :funder => drawn.funder_level = sketch.funder_level
      :drug_trial => add_drug_trial(edit drawn)
      :unlisted_names => make_records_review(edit drawn, chosen.fields)
    }
  }

  (chosen, drawn)
}

// The trial lists the files that no other activity does, and each of them gains an answer.
fn add_drug_trial(edit drawn: Study) {
  unlisted = Set.of(drawn.files.keys()).difference(drawn.used_files())
  for name in unlisted { drawn.files[name].fields.add("age_band") }
  drawn.activities["trial"] = Activity {
    ..drawn.activities["a0"],
    kind: "drug_trial",
    files: unlisted,
  }
}

// Most drawn studies need full review or are identifiable already, so an unlisted file of names
// can't matter to them. This makes one a review of records that nobody can identify, beside a list
// of names or of a combination.
fn make_records_review(edit drawn: Study, classes: Fields) {
  for _, edit activity in drawn.activities {
    activity.features.clear()
    if activity.kind != "classroom_test" { activity.kind = "records_review" }
    for name in activity.files {
      edit file = drawn.files[name]
      file.fields.remove_all(classes.identifying.union(classes.linking))
      file.fields.remove_all(classes.combined())
      file.codes.clear()
    }
  }

  for _, edit group in drawn.groups { group.populations = Set.of([group.populations.keys()[0]]) }
  drawn.files["list"] = File {
    fields: each(Set.of(["phone"]), Set.of(["school", "birth_date"])),
    codes: Set(),
    holders: Set.of(["clinic"]),
  }
}
