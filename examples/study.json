{
  "title": "Sleep and mood in students",
  "teams": ["sleep lab", "statistics unit"],
  "codes": ["participant_id"],
  "groups": {
    "undergraduates": {"populations": ["adults"]},
    "pupils": {"populations": ["children"]}
  },
  "files": {
    "roster": {
      "fields": ["name", "email"],
      "codes": ["participant_id"],
      "holders": ["sleep lab"]
    },
    "device log": {
      "fields": ["device_id"],
      "codes": ["participant_id"],
      "holders": ["sleep lab"]
    },
    "diary entries": {
      "fields": ["device_id", "sleep_hours", "mental_health"],
      "codes": [],
      "holders": ["sleep lab", "statistics unit"]
    },
    "test results": {
      "fields": ["age_band", "test_score"],
      "codes": [],
      "holders": ["statistics unit"]
    }
  },
  "activities": {
    "mood diary": {
      "kind": "survey",
      "groups": ["undergraduates", "pupils"],
      "features": [],
      "files": ["diary entries"]
    },
    "reading test": {
      "kind": "classroom_test",
      "groups": ["pupils"],
      "features": [],
      "files": ["test results"]
    }
  }
}
