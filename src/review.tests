import ./names { NameError }
import ./samples
import ./study { StudyError }

test "a review says who can connect which answers to names, and how" {
  found = review(samples.tables(), samples.study())
  expect found.level == :full
  expect found.connections == [
    Connection {
      team: "sleep lab",
      file: "diary entries",
      sensitive_fields: ["mental_health"],
      joins: [
        Join { key: "device_id", file: "device log" },
        Join { key: "participant_id", file: "roster" },
      ],
      identifying_fields: ["name", "email"],
    },
  ]
}

test "a field that is both sensitive and identifying needs no join" {
  var study = samples.study()
  study.files["test results"].fields.add("genome")
  expect review(samples.tables(), study).connections[1] == Connection {
    team: "statistics unit",
    file: "test results",
    sensitive_fields: ["genome"],
    joins: [],
    identifying_fields: ["genome"],
  }
}

test "a review checks both the tables and the study" {
  tables = samples.tables()
  study = samples.study()
  expect review(Tables { ..tables, features: Set() }, study) fails NameError.unknown(..)
  expect review(tables, Study { ..study, activities: Map() }) fails StudyError.no_activities
}
