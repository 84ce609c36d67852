// Why a review whose parts are right does none of the harms that `review` rules out.
part of review

// A sensitive file belongs to some activity, and that activity's finding has to account for it.
proof fn sensitive_files_are_noticed(tables: Tables, study: Study, findings: [Finding]) {
  require study.is_all_reviewed(tables.fields)
  require findings.map(finding => finding.activity) == study.activities.keys()
  require every finding in findings { levels.is_right(tables, study, finding) }

  claim every name: Text {
    if levels.is_sensitive_identifiable(tables.fields, study.files, name) {
      any finding in findings { finding.exposure is :sensitive_identifiable }
    }
  }
}

// A group takes part in some activity, and that activity escapes full review only by a category.
proof fn only_allowed_people_escape(tables: Tables, study: Study, findings: [Finding]) {
  require study.is_all_reviewed(tables.fields)
  require findings.map(finding => finding.activity) == study.activities.keys()
  require every finding in findings { levels.is_right(tables, study, finding) }

  claim every group: Text, population: Text {
    if study.group_has(group, population)
        and (every finding in findings { finding.level is not :full }) {
      any _, category in tables.categories { category.populations.has(population) }
    }
  }
}
