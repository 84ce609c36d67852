{
  "fields": {
    "identifying": ["name", "email", "phone", "student_number", "face_video", "genome"],
    "linking": ["device_id", "ip_address"],
    "sensitive": ["drug_use", "mental_health", "immigration_status", "income", "genome"],
    "ordinary": ["age_band", "face_video", "opinions", "sleep_hours", "test_score"],
    "indirect": ["birth_date", "postcode", "sex", "school"],
    "combinations": {
      "birth and place": ["birth_date", "postcode", "sex"],
      "school year": ["school", "birth_date"]
    }
  },
  "activity_kinds": [
    "survey", "interview", "classroom_test", "behavioral_task", "records_review", "blood_draw",
    "drug_trial"
  ],
  "populations": ["adults", "children", "prisoners", "impaired_adults"],
  "features": ["recording", "deception", "more_than_minimal_risk"],
  "categories": {
    "classroom research": {
      "level": "exempt",
      "activity_kinds": ["classroom_test"],
      "populations": ["adults", "children"],
      "features": [],
      "max_exposure": "identifiable"
    },
    "low-risk adult research": {
      "level": "exempt",
      "activity_kinds": ["survey", "interview", "behavioral_task"],
      "populations": ["adults"],
      "features": ["recording"],
      "max_exposure": "identifiable"
    },
    "de-identified records": {
      "level": "exempt",
      "activity_kinds": ["records_review"],
      "populations": ["adults", "children", "impaired_adults"],
      "features": [],
      "max_exposure": "deidentified"
    },
    "confidential adult research": {
      "level": "limited",
      "activity_kinds": ["survey", "interview", "behavioral_task", "records_review"],
      "populations": ["adults"],
      "features": ["recording"],
      "max_exposure": "sensitive_identifiable"
    },
    "minimal-risk procedures": {
      "level": "limited",
      "activity_kinds": ["survey", "interview", "behavioral_task", "blood_draw"],
      "populations": ["adults", "children"],
      "features": ["recording", "deception"],
      "max_exposure": "identifiable"
    }
  },
  "forms": {
    "information sheet": [{"max_level": "exempt"}],
    "signed consent": [{"populations": ["adults", "prisoners"], "min_level": "limited"}],
    "parental permission": [{"populations": ["children"]}],
    "representative's consent": [{"populations": ["impaired_adults"]}],
    "assent": [{"populations": ["children", "impaired_adults"]}],
    "prisoner's statement": [{"populations": ["prisoners"]}],
    "recording release": [{"features": ["recording"]}],
    "debriefing": [{"features": ["deception"]}],
    "data authorization": [
      {"min_exposure": "sensitive_identifiable"},
      {"activity_kinds": ["records_review"], "min_exposure": "identifiable"}
    ]
  }
}
