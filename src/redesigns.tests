import ./model
import ./review
import ./samples
import ./study { Activity, Group }
import ./worlds { WorldSketch }

// Returns the changes of each redesign that gives this level, in a short form.
fn ways_to(level: Level, study: Study) -> List<Text> {
  found = suggest(samples.tables(), study).filter(redesign => redesign.level == level)
  found.map(redesign => redesign.changes.map(change => short(change)).join(", "))
}

fn short(change: Change) -> Text {
  match change {
    :drop_activity(whole) => "drop {whole.activity}"
    :exclude_group(part) | :remove_feature(part) => "{part.activity} -{part.name}"
    :remove_holder(part) | :remove_code(part) | :remove_field(part) => "{part.file} -{part.name}"
  }
}

test "each approach gives its own way to a lower level" {
  expect ways_to(:limited, samples.study()) == [
    "roster -sleep lab",
    "roster -participant_id",
    "roster -name, roster -email",
    "diary entries -mental_health",
    "mood diary -pupils",
  ]
  expect ways_to(:exempt, samples.study())[0] == "mood diary -pupils, roster -sleep lab"
}

test "every team that can reach the names has to lose its way to them" {
  var study = samples.study()
  for _, edit file in study.files { file.holders = Set.of(["sleep lab", "statistics unit"]) }

  expect ways_to(:limited, study)[0] == "roster -sleep lab, roster -statistics unit"
}

test "names in the same file as the answers can't be fixed by moving it" {
  var study = samples.study()
  study.files.retain((name, _) => name != "roster")
  study.files["diary entries"].fields.add("phone")
  expect ways_to(:limited, study)
    == ["diary entries -phone", "diary entries -mental_health", "mood diary -pupils"]
}

test "removing one of its fields breaks up a combination" {
  expect ways_to(:exempt, samples.one_file_survey()) == ["answers -sex", "answers -drug_use"]
}

test "separating files or cutting a link breaks up a combination that's spread over them" {
  expect ways_to(:exempt, samples.spread_survey())
    == ["visits -lab", "answers -pid", "answers -sex", "answers -drug_use"]
}

test "a team that has both names and a combination has to lose both" {
  expect ways_to(:exempt, samples.survey_with_roster()) == [
    "roster -lab, answers -sex",
    "answers -pid, answers -sex",
    "roster -name, answers -sex",
    "answers -drug_use",
  ]
}

test "a link is cut at a file with a combination or part of one, and not at each file of answers" {
  var study = samples.drug_survey([
    ("answers", "drug_use", "pid"),
    ("more answers", "income", "pid"),
    ("consents", "birth_date", "pid"),
    ("enrolment", "postcode sex", "pid"),
  ])

  study.activities["survey"].files.add("more answers")
  expect ways_to(:exempt, study)[1] == "consents -pid"
  study.files["enrolment"].fields.add("birth_date")
  expect ways_to(:exempt, study)[1] == "enrolment -pid"
}

test "two different linking fields join nothing, so only the code has to go" {
  study = samples.drug_survey([
    ("answers", "drug_use ip_address", "pid"),
    ("roster", "name device_id", "pid"),
  ])

  expect samples.outcome(study) == "limited" and ways_to(:exempt, study)[1] == "roster -pid"
}

test "a combination of nothing but answers can be broken up too" {
  var tables = samples.tables(), study = samples.marks_study()
  tables.fields.combinations["age and mark"] = ["age_band", "test_score"]
  study.files["marks"].fields.add("age_band")
  expect suggest(tables, study).map(redesign => redesign.changes.map(change => short(change)))
    == [["marks -test_score"]]
}

test "an activity that no category covers is dropped, unless it's the only one" {
  var study = samples.study()
  study.activities["mood diary"].kind = "drug_trial"
  expect ways_to(:exempt, study) == ["drop mood diary"] and ways_to(:limited, study).is_empty()
  study.activities["reading test"].kind = "drug_trial"
  expect suggest(samples.tables(), study).is_empty()
}

test "a dropped activity's file is still a key file, which the options for exempt review deal with" {
  study = samples.trial_with_key_file("name age_band")
  expect ways_to(:limited, study) == ["drop trial"]
  expect ways_to(:exempt, study) == [
    "drop trial, enrolment -lab",
    "drop trial, enrolment -pid",
    "drop trial, enrolment -name",
    "drop trial, answers -drug_use",
  ]

  found = suggest(samples.tables(), study)
  no_answers = samples.trial_with_key_file("name")
  expect found == suggest(samples.tables(), no_answers)
  expect found[0].study.files["enrolment"] == no_answers.files["enrolment"]
}

test "a dropped activity leaves the answers that another activity lists" {
  var study = samples.trial_with_key_file("name age_band")
  study.activities["trial"].files.add("answers")
  expect ways_to(:limited, study) == ["drop trial"]

  found = suggest(samples.tables(), study)
  expect found.map(redesign => redesign.level.name)
    == ["limited", "exempt", "exempt", "exempt", "exempt"]
  expect found[0].study.files["answers"].fields.keys() == ["drug_use"]
  expect found[0].study.files["enrolment"].fields.keys() == ["name"]
}

test "a drop is listed among the other changes to activities, in the study's order" {
  var study = samples.trial_with_key_file("name")
  study.activities["survey"].features.add("deception")
  study.activities["task"] = Activity { ..study.activities["survey"], files: Set() }
  expect ways_to(:exempt, study)[0]
    == "survey -deception, drop trial, task -deception, enrolment -lab"
}

test "a dropped activity's file still joins its two codes, though it has no fields left" {
  study = samples.survey_and_trial(
    [
      ("answers", "drug_use", "pid"),
      ("results", "test_score", "pid k2"),
      ("diary", "sleep_hours", "pid"),
      ("names", "name", "k2"),
    ],
    "results diary",
  )

  expect ways_to(:limited, study) == ["drop trial"]
  found = suggest(samples.tables(), study)
  expect found[0].study.files.keys() == ["answers", "results", "names"]
  expect found[0].study.files["results"] == File { ..study.files["results"], fields: Set() }
  expect found.size > 1
    and found[1..].all(redesign => redesign.level is :exempt and redesign.changes.size == 2)
}

test "ordinary answers stay with the study's teams, even if moving them would do" {
  var study = samples.study()
  study.activities["mood diary"].kind = "records_review"
  study.files["diary entries"].fields.swap_remove("mental_health")
  study.files["diary entries"].holders = Set.of(["sleep lab"])

  // The roster has answers now too, so the log is the only file that can go to a custodian.
  study.files["roster"].fields.add("age_band")
  study.activities["reading test"].files.add("roster")
  expect ways_to(:exempt, study)[0] == "device log -sleep lab"
}

test "an activity is kept if a category could take just one of its three groups" {
  var study = samples.study()
  study.groups["inmates"] = Group { populations: Set.of(["prisoners"]) }
  study.activities["mood diary"].groups.add("inmates")
  expect ways_to(:exempt, study)[0] == "mood diary -pupils, mood diary -inmates, roster -sleep lab"
}

test "a level has at most five redesigns, even if those meant for another level reach it" {
  var tables = samples.tables(), study = samples.study()
  study.activities["mood diary"].features = Set.of(["recording", "deception"])

  // Dropping the deception is the first way to limited review, and gets the study exempt too. But
  // the first way to be exempt is to drop the recording.
  surveys = tables.categories["minimal-risk procedures"]
  for (name, level, feature) in [
    ("minimal-risk procedures", Level.limited, "recording"),
    ("surveys with deception", Level.exempt, "deception"),
    ("recorded surveys", Level.exempt, "recording"),
  ] {
    tables.categories[name] = Category { ..surveys, level, features: Set.of([feature]) }
  }

  expect suggest(tables, study).count(redesign => redesign.level is :exempt) == 5
}

test "redesigns go down to the funder's level, and no lower" {
  study = samples.study()
  limited = Study { ..study, funder_level: :limited }
  expect ways_to(:limited, limited) == ways_to(:limited, study)
  expect ways_to(:exempt, limited).is_empty()
  expect ways_to(:exempt, Study { ..study, funder_level: :exempt }) == ways_to(:exempt, study)
  expect suggest(samples.tables(), Study { ..study, funder_level: :full }).is_empty()
}

test "a change that would make a study exempt promises only the funder's level" {
  var study = Study { ..samples.study(), funder_level: :limited }
  study.activities["mood diary"].kind = "drug_trial"
  expect ways_to(:limited, study) == ["drop mood diary"] and ways_to(:exempt, study).is_empty()
}

test "a redesign is a valid study, has its level, and needs all its changes" (sketch: WorldSketch) {
  (tables, study) = worlds.world(sketch, [:funder, :drug_trial])
  for redesign in suggest(tables, study) {
    redesign.study.check(tables)
    expect model.study_level(tables, redesign.study) == redesign.level
    expect redesign.level.rank < model.study_level(tables, study).rank
    for at in 0..redesign.changes.size {
      fewer = redesign.changes[..at] + redesign.changes[at + 1..]
      without_one = changes.apply(tables.fields, study, fewer)
      expect model.study_level(tables, without_one).rank > redesign.level.rank
    }
  }
}

test "a researcher who makes just the listed changes gets the promised level" (
  sketch: WorldSketch,
) {
  (tables, study) = worlds.world(sketch, [:funder, :drug_trial])
  for redesign in suggest(tables, study) {
    done = model.as_carried_out(tables.fields, study, redesign.changes)
    expect model.study_level(tables, done) == redesign.level
  }
}

test "the changes that are kept are those left by taking them back one at a time" (
  sketch: WorldSketch,
) {
  (tables, study) = worlds.world(sketch)
  reach = identity.find_reach(tables.fields, study.files)
  for approach in Approach.all {
    candidates = data_changes(tables.fields, study, reach, approach)
    target = model.study_level(tables, changes.apply(tables.fields, study, candidates))
    var kept = candidates
    for at in reverse 0..candidates.size {
      fewer = kept[..at] + kept[at + 1..]
      if model.study_level(tables, changes.apply(tables.fields, study, fewer)) == target {
        kept = fewer
      }
    }

    expect pruning.only_needed(tables, study, candidates, target) == kept
  }
}

test "the lowest level that any design could have is offered" (sketch: WorldSketch) {
  (tables, study) = worlds.world(sketch, [:funder])
  lowest = suggest(tables, study).last()?.level else model.study_level(tables, study)
  expect lowest == model.lowest_possible_level(tables, study)
}

test "redesigns are all different, and come nearest level first, at most five to a level" (
  sketch: WorldSketch,
) {
  (tables, study) = worlds.world(sketch, [:funder])
  found = suggest(tables, study)
  expect found.map(redesign => -Int(redesign.level)).is_sorted()
  for redesign in found {
    expect found.count(other => other.level == redesign.level) <= 5
    expect found.count(other => Set.of(other.changes) == Set.of(redesign.changes)) == 1
  }
}

test "a redesign keeps what it can of each activity, and gives no answers away" (
  sketch: WorldSketch,
) {
  (tables, study) = worlds.world(sketch, [:funder, :drug_trial])
  for redesign in suggest(tables, study) {
    revised = redesign.study
    expect revised.funder_level == study.funder_level
    for name, activity in study.activities {
      if revised.activities.get(name) is some(kept) {
        expect kept.kind == activity.kind and kept.files == activity.files
        expect kept.groups.all(group => revised.groups[group] == study.groups[group])
      } else {
        expect Int(model.lowest_activity_level(tables, study, activity)) > Int(redesign.level)
      }
    }

    for name, file in revised.files {
      is_listed = revised.activities.any((_, activity) => activity.files.has(name))
      if model.has_answers(tables.fields, if is_listed { study.files[name] } else { file }) {
        expect study.files[name].holders.has_all(file.holders)
      }
    }

    for custodian in revised.teams.difference(study.teams) {
      expect revised.files.count((_, file) => file.holders.has(custodian)) == 1
    }
  }
}

// The kinds of change that a study can need many of.
type Need =
  | drop_activity
  | exclude_group
  | remove_feature
  | remove_holder
  | remove_code
  | remove_field
  | break_combination

// Reviews a study that needs this many changes of one kind, and returns the size of its longest
// redesign. test/growth.sh counts the work that it takes.
fn most_changes(need: Need, count: Int) -> Int {
  var tables = samples.tables(), study = copy samples.study()
  for at in 0..count {
    name = "x{at}"
    match need {
      :drop_activity => study.activities[name] = Activity {
        ..study.activities["reading test"],
        kind: "drug_trial",
      }
      :exclude_group => {
        study.groups[name] = Group { populations: Set.of(["prisoners"]) }
        study.activities["reading test"].groups.add(name)
      }
      :remove_feature => {
        tables.features.add(name)
        study.activities["reading test"].features.add(name)
      }
      :remove_holder => {
        study.teams.add(name)
        for _, edit file in study.files { file.holders.add(name) }
      }
      :remove_code => {
        study.codes.add(name)
        for file in ["roster", "diary entries"] { study.files[file].codes.add(name) }
      }
      :remove_field => {
        tables.fields.identifying.add(name)
        study.files["roster"].fields.add(name)
      }
      :break_combination => study.files[name] = File {
        ..study.files["roster"],
        fields: Set.of(["school", "birth_date"]),
      }
    }
  }

  review.review(tables, study).redesigns.map(redesign => redesign.changes.size).max() else 0
}

test "a study can need many changes of any one kind" {
  expect most_changes(each(Need.all), 20) >= 20
}

// The classes that a questionnaire's questions are in.
type Questions =
  | sensitive
  | identifying
  | sensitive_and_identifying
  | ordinary_and_identifying
  | mixed

// Reviews a survey of children with this many questions in each of three files, and returns the
// size of its longest redesign. test/growth.sh counts the work that it takes.
fn most_removals(questions: Questions, count: Int) -> Int {
  var tables = samples.tables(), study = copy samples.study()
  for at in 0..count {
    name = "q{at}"
    classes = if questions is :mixed { Questions.all[at % 4] } else { questions }
    if classes is :sensitive | :sensitive_and_identifying { tables.fields.sensitive.add(name) }
    if classes is :ordinary_and_identifying { tables.fields.ordinary.add(name) }
    if classes is not :sensitive { tables.fields.identifying.add(name) }
    study.files["diary entries"].fields.add(name)
  }

  for wave in ["second wave", "third wave"] {
    study.files[wave] = study.files["diary entries"]
    study.activities["mood diary"].files.add(wave)
  }

  review.review(tables, study).redesigns.map(redesign => redesign.changes.size).max() else 0
}

test "a study can need many questions removed, whichever classes they're in" {
  expect most_removals(each(Questions.all), 20) >= 45
}
