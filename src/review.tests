import ./names { NameError }
import ./samples { outcome, review_of }
import ./study { Activity, File, StudyError }
import ./worlds { WorldSketch }

test "an activity's features and its files aren't checked against each other" {
  var study = samples.drug_survey([])
  interview = Activity { ..study.activities["survey"], kind: "interview", files: Set() }
  study.activities = Map.of_pairs([("interview", interview)])

  study.activities["interview"].features.add("recording")
  recorded = review_of(study)
  expect recorded.level == :exempt and recorded.activities[0].exposure == :deidentified
  expect recorded.consent[0].forms == ["information sheet", "recording release"]

  study.files["tapes"] = samples.lab_file("face_video", "")
  study.activities["interview"] = Activity { ..interview, files: Set.of(["tapes"]) }
  taped = review_of(study)
  expect taped.level == :exempt and taped.activities[0].exposure == :identifiable
  expect taped.consent[0].forms == ["information sheet"]
}

test "a funder can raise a study's level and its forms, but not lower them" {
  for (fields, asked, level, forms) in [
    ("drug_use", Level.exempt, Level.exempt, "information sheet"),
    ("drug_use", Level.limited, Level.limited, "signed consent"),
    ("drug_use", Level.full, Level.full, "signed consent"),
    ("drug_use name", Level.exempt, Level.limited, "signed consent, data authorization"),
    ("drug_use name", Level.limited, Level.limited, "signed consent, data authorization"),
    ("drug_use name", Level.full, Level.full, "signed consent, data authorization"),
  ] {
    study = Study { ..samples.drug_survey([("answers", fields, "")]), funder_level: asked }
    found = review_of(study)
    expect found.level == level and found.level_if_listed == level and found.funder_level == asked
    expect found.consent[0].forms.join(", ") == forms
  }
}

test "a funder changes no finding, and sets the level unless an activity needs more" (
  sketch: WorldSketch,
) {
  (tables, study) = worlds.world(sketch)
  asked = sketch.funder_level
  plain = review(tables, study)
  funded = review(tables, Study { ..study, funder_level: asked })
  expect plain.funder_level is none and funded.funder_level == asked
  expect funded.activities == plain.activities
  expect funded.connections == plain.connections and funded.unlisted_names == plain.unlisted_names
  if Int(asked) < Int(plain.level) {
    expect funded.level == plain.level and funded.consent == plain.consent
  } else {
    expect funded.level == asked and funded.redesigns.is_empty()
  }
}

test "a review checks both the tables and the study" {
  tables = samples.tables()
  study = samples.study()
  expect review(Tables { ..tables, features: Set() }, study) fails NameError.unknown(..)
  expect review(tables, Study { ..study, activities: Map() }) fails StudyError.no_activities
}

// A mistake that can be made in any study.
type Slip =
  | unknown_population
  | unknown_field
  | unknown_code
  | unknown_team
  | unknown_kind
  | unknown_feature
  | unknown_group
  | unknown_file
  | unused_group
  | unreviewed_file

// Makes the slip in one of the study's groups, files or activities, and returns the message that it
// should get. Returns none if it needs a file and the study has none.
fn make(slip: Slip, edit study: Study, place: u8) -> Text? {
  group = Text(study.groups.key_at(place % study.groups.size))
  activity = Text(study.activities.key_at(place % study.activities.size))
  file = study.files.keys().get(place % max(study.files.size, 1))
  match slip {
    :unknown_population => {
      study.groups[group].populations.add("x")
      undeclared("group", group, "population")
    }
    :unknown_field => {
      study.files[try file].fields.add("x")
      undeclared("file", try file, "field")
    }
    :unknown_code => {
      study.files[try file].codes.add("x")
      undeclared("file", try file, "code")
    }
    :unknown_team => {
      study.files[try file].holders.add("x")
      undeclared("file", try file, "team")
    }
    :unknown_kind => {
      study.activities[activity].kind = "x"
      undeclared("activity", activity, "kind of activity")
    }
    :unknown_feature => {
      study.activities[activity].features.add("x")
      undeclared("activity", activity, "feature")
    }
    :unknown_group => {
      study.activities[activity].groups.add("x")
      undeclared("activity", activity, "group")
    }
    :unknown_file => {
      study.activities[activity].files.add("x")
      undeclared("activity", activity, "file")
    }
    :unused_group => {
      study.groups["x"] = study.groups[group]
      `group "x" takes part in no activity`
    }
    :unreviewed_file => {
      study.files["x"] = File { ..study.files[try file], fields: Set.of(["test_score"]) }
      `file "x" has answers, but no activity lists it`
    }
  }
}

fn undeclared(user: Str, name: Str, noun: Str) -> Text {
  "{user} \"{name}\": \"x\" isn't a declared {noun}"
}

test "a slip anywhere in a study is refused, and the message says where" (
  sketch: WorldSketch,
  slip: Slip,
  place: u8,
) {
  (tables, valid) = worlds.world(sketch)
  var study = valid
  expected = make(slip, edit study, place) else return
  expect outcome(study, tables) == expected
}

test "a review loses nothing as JSON" (sketch: WorldSketch) {
  (tables, study) = worlds.world(sketch, [:funder])
  found = review(tables, study)
  expect json.decode_strict<Review>(json.encode(found)) == found
}
