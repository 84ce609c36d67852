// The example files, some smaller studies, and the ways to review one, for the tests of every
// module.
import json
import ./reading
import ./report
import ./review { Review }
import ./study { Activity, File, Group, Study }
import ./tables { Tables }

pub const tables_json: Str = embed "../examples/tables.json"
pub const study_json: Str = embed "../examples/study.json"

pub fn tables() -> Tables { json.decode_strict<Tables>(tables_json) }

pub fn study() -> Study { json.decode_strict<Study>(study_json) }

// Reviews a study by the example tables.
pub fn review_of(described: Study) -> Review { review.review(tables(), described) }

pub fn report_of(described: Study) -> Text { report.text(review_of(described)) }

// Gives the study's level if it's accepted, and otherwise the reason that it's refused.
pub fn outcome(described: Study, rules: Tables = tables()) -> Text {
  review.review(rules, described).level.name catch e { "{e}" }
}

pub type Example = tables_file | study_file

// The outcome of reading and reviewing the examples, once `from` has been replaced by `to` in one
// of them. It's "full" if the edit changes nothing that matters.
pub fn outcome_of_edit(example: Example, from: Str, to: Str) -> Text {
  (tables_source, study_source) = match example {
    :tables_file => (tables_json.replace(from, to), Text(study_json))
    :study_file => (Text(tables_json), study_json.replace(from, to))
  }

  outcome(reading.read_study(study_source), reading.read_tables(tables_source)) catch e { "{e}" }
}

// A review of children's marks. The lab also has a list of the children, which no activity lists.
pub fn marks_study() -> Study {
  json.decode_strict<Study>("""
    \{
      "title": "Marks",
      "teams": ["lab"],
      "codes": [],
      "groups": \{"pupils": \{"populations": ["children"]}},
      "files": \{
        "marks": \{"fields": ["test_score"], "codes": [], "holders": ["lab"]},
        "pupil list": \{"fields": ["name", "student_number"], "codes": [], "holders": ["lab"]}
      },
      "activities": \{
        "marks review": \{
          "kind": "records_review", "groups": ["pupils"], "features": [], "files": ["marks"]
        }
      }
    }
    """)
}

// A file that the lab alone holds. Its fields and its codes are separated by spaces.
pub fn lab_file(fields: Str, codes: Str) -> File {
  File {
    fields: Set.of(words_in(fields)),
    codes: Set.of(words_in(codes)),
    holders: Set.of(["lab"]),
  }
}

fn words_in(text: Str) -> List<Text> { text.words().map(word => Text(word)) }

// A survey of adults that lists only "answers". Each file is given by its name, and its fields and
// codes as for `lab_file`.
pub fn drug_survey(files: [(Str, Str, Str)]) -> Study {
  survey = Activity {
    kind: "survey",
    groups: Set.of(["students"]),
    features: Set(),
    files: Set.of(["answers"]),
  }

  Study {
    title: "Drug survey",
    teams: Set.of(["lab", "courier"]),
    codes: Set.of(["pid"]),
    groups: Map.of_pairs([("students", Group { populations: Set.of(["adults"]) })]),
    files: Map.of(files, ((name, fields, codes)) => (Text(name), lab_file(fields, codes))),
    activities: Map.of_pairs([("survey", survey)]),
  }
}

pub fn one_file_survey() -> Study {
  drug_survey([("answers", "drug_use sex postcode birth_date", "")])
}

// Each field of "birth and place" is in a different file.
pub fn spread_survey() -> Study {
  drug_survey([
    ("answers", "drug_use sex", "pid"),
    ("visits", "device_id birth_date", "pid"),
    ("parcels", "device_id postcode", ""),
  ])
}

// The lab has both the names and a whole combination.
pub fn survey_with_roster() -> Study {
  drug_survey([("answers", "drug_use sex postcode birth_date", "pid"), ("roster", "name", "pid")])
}

// Both combinations are whole in "enrolment", and "consents" has a birth date too.
pub fn survey_with_enrolment() -> Study {
  drug_survey([
    ("answers", "drug_use sex", "pid"),
    ("consents", "birth_date", "pid"),
    ("enrolment", "school postcode birth_date sex", "pid"),
  ])
}

// The drug survey, and a drug trial of the same students that lists these of its files.
pub fn survey_and_trial(files: [(Str, Str, Str)], listed: Str) -> Study {
  var both = drug_survey(files)
  both.codes.add("k2")
  both.activities["trial"] = Activity {
    ..both.activities["survey"],
    kind: "drug_trial",
    files: Set.of(words_in(listed)),
  }

  both
}

// The trial's only file is also the survey's key file.
pub fn trial_with_key_file(fields: Str) -> Study {
  survey_and_trial([("answers", "drug_use", "pid"), ("enrolment", fields, "pid")], "enrolment")
}
