import ./model
import ./samples
import ./worlds { WorldSketch }

// Returns the changes of each redesign that gives this level, in a short form.
fn ways_to(level: Level, study: Study) -> List<Text> {
  found = suggest(samples.tables(), study).filter(redesign => redesign.level == level)
  found.map(redesign => redesign.changes.map(change => short(change)).join(", "))
}

fn short(change: Change) -> Text {
  match change {
    :drop_activity(whole) => "drop {whole.activity}"
    :exclude_group(part) | :remove_feature(part) => "{part.activity} -{part.name}"
    :remove_holder(part) | :remove_code(part) | :remove_field(part) => "{part.file} -{part.name}"
  }
}

test "each approach gives its own way to a lower level" {
  expect ways_to(:limited, samples.study()) == [
    "roster -sleep lab",
    "roster -participant_id",
    "roster -name, roster -email",
    "diary entries -mental_health",
    "mood diary -pupils",
  ]
  expect ways_to(:exempt, samples.study())[0] == "mood diary -pupils, roster -sleep lab"
}

test "every team that can reach the names has to lose its way to them" {
  var study = samples.study()
  for _, edit file in study.files {
    file.holders = worlds.some_names(["sleep lab", "statistics unit"])
  }

  expect ways_to(:limited, study)[0] == "roster -sleep lab, roster -statistics unit"
}

test "names in the same file as the answers can't be fixed by moving it" {
  var study = samples.study()
  study.files.retain((name, _) => name != "roster")
  study.files["diary entries"].fields.add("phone")
  expect ways_to(:limited, study)
    == ["diary entries -phone", "diary entries -mental_health", "mood diary -pupils"]
}

test "an activity that no category covers is dropped, unless it's the only one" {
  var study = samples.study()
  study.activities["mood diary"].kind = "drug_trial"
  expect ways_to(:exempt, study) == ["drop mood diary"] and ways_to(:limited, study).is_empty()
  study.activities["reading test"].kind = "drug_trial"
  expect suggest(samples.tables(), study).is_empty()
}

test "a level has at most five redesigns, even if those meant for another level reach it" {
  var tables = samples.tables(), study = samples.study()
  study.activities["mood diary"].features = Set.of(["recording", "deception"])

  // Dropping the deception is the first way to limited review, and gets the study exempt too. But
  // the first way to be exempt is to drop the recording.
  surveys = tables.categories["minimal-risk procedures"]
  for (name, level, feature) in [
    ("minimal-risk procedures", Level.limited, "recording"),
    ("surveys with deception", Level.exempt, "deception"),
    ("recorded surveys", Level.exempt, "recording"),
  ] {
    tables.categories[name] = Category { ..surveys, level, features: Set.of([Text(feature)]) }
  }

  expect suggest(tables, study).count(redesign => redesign.level is :exempt) == 5
}

test "a redesign is a valid study, has its level, and needs all its changes" (sketch: WorldSketch) {
  (tables, study) = worlds.world(sketch)
  for redesign in suggest(tables, study) {
    redesign.study.check(tables)
    expect model.study_level(tables, redesign.study) == redesign.level
    expect redesign.level.rank < model.study_level(tables, study).rank
    for at in 0..redesign.changes.size {
      fewer = redesign.changes[..at] + redesign.changes[at + 1..]
      without_one = changes.apply(tables.fields, study, fewer)
      expect model.study_level(tables, without_one).rank > redesign.level.rank
    }
  }
}

test "the lowest level that any design could have is offered" (sketch: WorldSketch) {
  (tables, study) = worlds.world(sketch)
  lowest = suggest(tables, study).last()?.level else model.study_level(tables, study)
  expect lowest == model.lowest_possible_level(tables, study)
}
