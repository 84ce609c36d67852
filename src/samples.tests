// The example files and a smaller study, for the tests of every module.
import json
import ./study { Study }
import ./tables { Tables }

pub const tables_json: Str = embed "../examples/tables.json"
pub const study_json: Str = embed "../examples/study.json"

pub fn tables() -> Tables { json.decode_strict<Tables>(tables_json) }

pub fn study() -> Study { json.decode_strict<Study>(study_json) }

// A review of children's marks. The lab also has a list of the children, which no activity lists.
pub fn marks_study() -> Study {
  json.decode_strict<Study>("""
    \{
      "title": "Marks",
      "teams": ["lab"],
      "codes": [],
      "groups": \{"pupils": \{"populations": ["children"]}},
      "files": \{
        "marks": \{"fields": ["test_score"], "codes": [], "holders": ["lab"]},
        "pupil list": \{"fields": ["name", "student_number"], "codes": [], "holders": ["lab"]}
      },
      "activities": \{
        "marks review": \{
          "kind": "records_review", "groups": ["pupils"], "features": [], "files": ["marks"]
        }
      }
    }
    """)
}
