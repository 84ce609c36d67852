import ./model
import ./review
import ./samples { review_of }
import ./worlds { WorldSketch }

test "a review says who can connect which answers to names, and how" {
  found = review_of(samples.study())
  expect found.level == :full
  expect found.connections == [
    Connection {
      team: "sleep lab",
      file: "diary entries",
      sensitive_fields: ["mental_health"],
      joins: [
        Join { key: "device_id", file: "device log" },
        Join { key: "participant_id", file: "roster" },
      ],
      identifying_fields: ["name", "email"],
    },
  ]
}

test "a field that is both sensitive and identifying needs no join" {
  var study = samples.study()
  study.files["test results"].fields.add("genome")
  expect review_of(study).connections[1] == Connection {
    team: "statistics unit",
    file: "test results",
    sensitive_fields: ["genome"],
    joins: [],
    identifying_fields: ["genome"],
  }
}

test "the first combination is given, with each field from the first of the nearest files" {
  found = review_of(samples.survey_with_enrolment())
  expect found.level == :limited and found.connections.size == 1
  expect found.connections[0].combination is some(shown)
    and shown.name == "birth and place"
    and shown.sources.map(source => "{source.field} in {source.file}")
      == ["birth_date in consents", "postcode in enrolment", "sex in answers"]
}

test "an earlier combination is given even if a later one is nearer" {
  var study = samples.spread_survey()
  study.files["answers"].fields.extend(["school", "birth_date"])
  expect review_of(study).connections[0].combination?.name == "birth and place"
  study.files["parcels"].fields.swap_remove("postcode")
  expect review_of(study).connections[0].combination?.name == "school year"
}

test "every connection is listed with its fields, and its team can really make its joins" (
  sketch: WorldSketch,
) {
  (tables, study) = worlds.world(sketch)
  listed = review.review(tables, study).connections
  for name, _ in study.files {
    is_used = study.activities.any((_, activity) => activity.files.has(name))
    for team in study.teams {
      is_expected = is_used and model.can_identify(tables.fields, study.files, team, name)
      expect listed.count(found => found.team == team and found.file == name)
        == if is_expected { 1 } else { 0 }
    }
  }

  for connection in listed {
    (team, start) = (connection.team, connection.file)
    end = model.end_of(tables.fields, study.files, team, start, connection.joins)
      else panic("the team can't make one of the joins")

    is_named = model.can_name(tables.fields, study.files, team, start)
    expect (connection.combination is none) == is_named
    expect connection.identifying_fields.is_empty() == not is_named
    expect connection.identifying_fields
      == study.files[end].fields.keys().filter(field => tables.fields.identifying.has(field))
    expect connection.sensitive_fields
      == study.files[start].fields.keys().filter(field => tables.fields.sensitive.has(field))
  }
}

test "each combination that's shown is the first, and has the nearest real source for each field" (
  sketch: WorldSketch,
) {
  (tables, study) = worlds.world(sketch)
  fields = tables.fields
  for connection in review.review(tables, study).connections {
    shown = connection.combination else continue
    (team, start) = (connection.team, connection.file)
    expect connection.joins.is_empty()
    expect model.completed(fields, study.files, team, start).first() == shown.name
    expect shown.sources.map(source => source.field) == fields.combinations[shown.name]
    for source in shown.sources {
      expect study.files[source.file].fields.has(source.field)
      expect model.end_of(fields, study.files, team, start, source.joins) == source.file
      expect model.nearest(fields, study.files, team, start, source.field)
        == (source.file, source.joins.size)
    }
  }
}
