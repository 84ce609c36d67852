import ./model
import ./names { NameError }
import ./samples { outcome, review_of }
import ./study { Activity, StudyError }
import ./worlds { WorldSketch }

test "a review says who can connect which answers to names, and how" {
  found = review_of(samples.study())
  expect found.level == :full
  expect found.connections == [
    Connection {
      team: "sleep lab",
      file: "diary entries",
      sensitive_fields: ["mental_health"],
      joins: [
        Join { key: "device_id", file: "device log" },
        Join { key: "participant_id", file: "roster" },
      ],
      identifying_fields: ["name", "email"],
    },
  ]
}

test "a field that is both sensitive and identifying needs no join" {
  var study = samples.study()
  study.files["test results"].fields.add("genome")
  expect review_of(study).connections[1] == Connection {
    team: "statistics unit",
    file: "test results",
    sensitive_fields: ["genome"],
    joins: [],
    identifying_fields: ["genome"],
  }
}

test "the first combination is given, with each field from the first of the nearest files" {
  found = review_of(samples.survey_with_enrolment())
  expect found.level == :limited and found.connections.size == 1
  expect found.connections[0].combination is some(shown)
    and shown.name == "birth and place"
    and shown.sources.map(source => "{source.field} in {source.file}")
      == ["birth_date in consents", "postcode in enrolment", "sex in answers"]
}

test "an earlier combination is given even if a later one is nearer" {
  var study = samples.spread_survey()
  study.files["answers"].fields.extend(["school", "birth_date"])
  expect review_of(study).connections[0].combination?.name == "birth and place"
  study.files["parcels"].fields.swap_remove("postcode")
  expect review_of(study).connections[0].combination?.name == "school year"
}

test "an activity's features and its files aren't checked against each other" {
  var study = samples.drug_survey([])
  interview = Activity { ..study.activities["survey"], kind: "interview", files: Set() }
  study.activities = Map.of_pairs([("interview", interview)])

  study.activities["interview"].features.add("recording")
  recorded = review_of(study)
  expect recorded.level == :exempt and recorded.activities[0].exposure == :deidentified
  expect recorded.consent[0].forms == ["information sheet", "recording release"]

  study.files["tapes"] = samples.lab_file("face_video", "")
  study.activities["interview"] = Activity { ..interview, files: Set.of(["tapes"]) }
  taped = review_of(study)
  expect taped.level == :exempt and taped.activities[0].exposure == :identifiable
  expect taped.consent[0].forms == ["information sheet"]
}

test "a funder can raise a study's level and its forms, but not lower them" {
  for (fields, asked, level, forms) in [
    ("drug_use", Level.exempt, Level.exempt, "information sheet"),
    ("drug_use", Level.limited, Level.limited, "signed consent"),
    ("drug_use", Level.full, Level.full, "signed consent"),
    ("drug_use name", Level.exempt, Level.limited, "signed consent, data authorization"),
    ("drug_use name", Level.limited, Level.limited, "signed consent, data authorization"),
    ("drug_use name", Level.full, Level.full, "signed consent, data authorization"),
  ] {
    study = Study { ..samples.drug_survey([("answers", fields, "")]), funder_level: asked }
    found = review_of(study)
    expect found.level == level and found.level_if_listed == level and found.funder_level == asked
    expect found.consent[0].forms.join(", ") == forms
  }
}

test "a funder changes no finding, and sets the level unless an activity needs more" (
  sketch: WorldSketch,
) {
  (tables, study) = worlds.world(sketch)
  asked = sketch.funder_level
  plain = review(tables, study)
  funded = review(tables, Study { ..study, funder_level: asked })
  expect plain.funder_level is none and funded.funder_level == asked
  expect funded.activities == plain.activities
  expect funded.connections == plain.connections and funded.unlisted_names == plain.unlisted_names
  if Int(asked) < Int(plain.level) {
    expect funded.level == plain.level and funded.consent == plain.consent
  } else {
    expect funded.level == asked and funded.redesigns.is_empty()
  }
}

test "a review checks both the tables and the study" {
  tables = samples.tables()
  study = samples.study()
  expect review(Tables { ..tables, features: Set() }, study) fails NameError.unknown(..)
  expect review(tables, Study { ..study, activities: Map() }) fails StudyError.no_activities
}

test "every connection is listed with its fields, and its team can really make its joins" (
  sketch: WorldSketch,
) {
  (tables, study) = worlds.world(sketch)
  listed = review(tables, study).connections
  for name, _ in study.files {
    is_used = study.activities.any((_, activity) => activity.files.has(name))
    for team in study.teams {
      is_expected = is_used and model.can_identify(tables.fields, study.files, team, name)
      expect listed.count(found => found.team == team and found.file == name)
        == if is_expected { 1 } else { 0 }
    }
  }

  for connection in listed {
    (team, start) = (connection.team, connection.file)
    end = model.end_of(tables.fields, study.files, team, start, connection.joins)
      else panic("the team can't make one of the joins")

    is_named = model.can_name(tables.fields, study.files, team, start)
    expect (connection.combination is none) == is_named
    expect connection.identifying_fields.is_empty() == not is_named
    expect connection.identifying_fields
      == study.files[end].fields.keys().filter(field => tables.fields.identifying.has(field))
    expect connection.sensitive_fields
      == study.files[start].fields.keys().filter(field => tables.fields.sensitive.has(field))
  }
}

test "each combination that's shown is the first, and has the nearest real source for each field" (
  sketch: WorldSketch,
) {
  (tables, study) = worlds.world(sketch)
  fields = tables.fields
  for connection in review(tables, study).connections {
    shown = connection.combination else continue
    (team, start) = (connection.team, connection.file)
    expect connection.joins.is_empty()
    expect model.completed(fields, study.files, team, start).first() == shown.name
    expect shown.sources.map(source => source.field) == fields.combinations[shown.name]
    for source in shown.sources {
      expect study.files[source.file].fields.has(source.field)
      expect model.end_of(fields, study.files, team, start, source.joins) == source.file
      expect model.nearest(fields, study.files, team, start, source.field)
        == (source.file, source.joins.size)
    }
  }
}

// A mistake that can be made in any study.
type Slip =
  | unknown_population
  | unknown_field
  | unknown_code
  | unknown_team
  | unknown_kind
  | unknown_feature
  | unknown_group
  | unknown_file
  | unused_group
  | unreviewed_file

// Makes the slip in one of the study's groups, files or activities, and returns the message that it
// should get. Returns none if it needs a file and the study has none.
fn make(slip: Slip, edit study: Study, place: u8) -> Text? {
  group = Text(study.groups.key_at(place % study.groups.size))
  activity = Text(study.activities.key_at(place % study.activities.size))
  file = study.files.keys().get(place % max(study.files.size, 1))
  match slip {
    :unknown_population => {
      study.groups[group].populations.add("x")
      undeclared("group", group, "population")
    }
    :unknown_field => {
      study.files[try file].fields.add("x")
      undeclared("file", try file, "field")
    }
    :unknown_code => {
      study.files[try file].codes.add("x")
      undeclared("file", try file, "code")
    }
    :unknown_team => {
      study.files[try file].holders.add("x")
      undeclared("file", try file, "team")
    }
    :unknown_kind => {
      study.activities[activity].kind = "x"
      undeclared("activity", activity, "kind of activity")
    }
    :unknown_feature => {
      study.activities[activity].features.add("x")
      undeclared("activity", activity, "feature")
    }
    :unknown_group => {
      study.activities[activity].groups.add("x")
      undeclared("activity", activity, "group")
    }
    :unknown_file => {
      study.activities[activity].files.add("x")
      undeclared("activity", activity, "file")
    }
    :unused_group => {
      study.groups["x"] = study.groups[group]
      `group "x" takes part in no activity`
    }
    :unreviewed_file => {
      study.files["x"] = File { ..study.files[try file], fields: Set.of(["test_score"]) }
      `file "x" has answers, but no activity lists it`
    }
  }
}

fn undeclared(user: Str, name: Str, noun: Str) -> Text {
  "{user} \"{name}\": \"x\" isn't a declared {noun}"
}

test "a slip anywhere in a study is refused, and the message says where" (
  sketch: WorldSketch,
  slip: Slip,
  place: u8,
) {
  (tables, valid) = worlds.world(sketch)
  var study = valid
  expected = make(slip, edit study, place) else return
  expect outcome(study, tables) == expected
}

test "a review loses nothing as JSON" (sketch: WorldSketch) {
  (tables, study) = worlds.world(sketch, [:funder])
  found = review(tables, study)
  expect json.decode_strict<Review>(json.encode(found)) == found
}
