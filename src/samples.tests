// The example files and some smaller studies, for the tests of every module.
import json
import ./study { Activity, File, Group, Study }
import ./tables { Tables }

pub const tables_json: Str = embed "../examples/tables.json"
pub const study_json: Str = embed "../examples/study.json"

pub fn tables() -> Tables { json.decode_strict<Tables>(tables_json) }

pub fn study() -> Study { json.decode_strict<Study>(study_json) }

// A review of children's marks. The lab also has a list of the children, which no activity lists.
pub fn marks_study() -> Study {
  json.decode_strict<Study>("""
    \{
      "title": "Marks",
      "teams": ["lab"],
      "codes": [],
      "groups": \{"pupils": \{"populations": ["children"]}},
      "files": \{
        "marks": \{"fields": ["test_score"], "codes": [], "holders": ["lab"]},
        "pupil list": \{"fields": ["name", "student_number"], "codes": [], "holders": ["lab"]}
      },
      "activities": \{
        "marks review": \{
          "kind": "records_review", "groups": ["pupils"], "features": [], "files": ["marks"]
        }
      }
    }
    """)
}

fn set_of(words: Str) -> Set<Text> { Set.of(words.words().map(word => Text(word))) }

// A survey of adults that lists only "answers". Each file is given by its name, fields and codes,
// and the lab alone holds it.
pub fn drug_survey(files: [(Str, Str, Str)]) -> Study {
  survey = Activity {
    kind: "survey",
    groups: set_of("students"),
    features: Set(),
    files: set_of("answers"),
  }

  Study {
    title: "Drug survey",
    teams: set_of("lab courier"),
    codes: set_of("pid"),
    groups: Map.of_pairs([("students", Group { populations: set_of("adults") })]),
    files: Map.of(
      files,
      ((name, fields, codes)) => (
        Text(name),
        File { fields: set_of(fields), codes: set_of(codes), holders: set_of("lab") },
      ),
    ),
    activities: Map.of_pairs([("survey", survey)]),
  }
}

pub fn one_file_survey() -> Study {
  drug_survey([("answers", "drug_use sex postcode birth_date", "")])
}

// Each field of "birth and place" is in a different file.
pub fn spread_survey() -> Study {
  drug_survey([
    ("answers", "drug_use sex", "pid"),
    ("visits", "device_id birth_date", "pid"),
    ("parcels", "device_id postcode", ""),
  ])
}

// The lab has both the names and a whole combination.
pub fn survey_with_roster() -> Study {
  drug_survey([("answers", "drug_use sex postcode birth_date", "pid"), ("roster", "name", "pid")])
}

// Both combinations are whole in "enrolment", and "consents" has a birth date too.
pub fn survey_with_enrolment() -> Study {
  drug_survey([
    ("answers", "drug_use sex", "pid"),
    ("consents", "birth_date", "pid"),
    ("enrolment", "school postcode birth_date sex", "pid"),
  ])
}

// The drug survey, and a drug trial of the same students that lists these of its files.
pub fn survey_and_trial(files: [(Str, Str, Str)], listed: Str) -> Study {
  var both = drug_survey(files)
  both.codes.add("k2")
  both.activities["trial"] = Activity {
    ..both.activities["survey"],
    kind: "drug_trial",
    files: set_of(listed),
  }

  both
}

// The trial's only file is also the survey's key to names.
pub fn trial_with_key(fields: Str) -> Study {
  survey_and_trial([("answers", "drug_use", "pid"), ("enrolment", fields, "pid")], "enrolment")
}
