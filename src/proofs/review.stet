// Why a review whose parts are right does none of the harms that `review` rules out.
part of review

// A sensitive file belongs to some activity, and that activity's finding has to account for it.
proof fn sensitive_files_are_noticed(tables: Tables, study: Study, findings: [Finding]) {
  require study.is_all_reviewed(tables.fields)
  require levels.is_assessed(tables, study, findings)

  claim notices_sensitive_answers(tables.fields, study, findings)
}

// A group takes part in some activity, and that activity escapes full review only by a category.
proof fn only_allowed_people_escape(tables: Tables, study: Study, findings: [Finding]) {
  require study.is_all_reviewed(tables.fields)
  require levels.is_assessed(tables, study, findings)

  claim every group: Text, population: Text {
    if study.group_has(group, population)
        and (every finding in findings { finding.level is not :full }) {
      any _, category in tables.categories { category.populations.has(population) }
    }
  }
}

// A listed file of names has a connection for each holder, since each can identify it.
proof fn all_names_are_shown(
  fields: Fields,
  study: Study,
  listed: [Connection],
  entries: [UnlistedFile],
) {
  require connections.are_right(fields, study, listed)
    and unlisted.are_right(fields, study, entries)

  claim shows_all_names(fields, study, listed, entries)

  prove every name: Text, team: Text {
    if unlisted.is_file_of_names(fields, study.files, name)
        and linkage.holds(study.files, team, name) {
      if study.uses_file(name) {
        connections.times_listed(listed, team, name) == 1
      } else {
        entries.count(entry => entry.file == name) == 1
      }
    }
  } by {
    unlisted.holder_can_identify(fields, study.files, team, name)
  }
}

// A right verdict compares the ranks of the exposures, and those are in order of harm.
proof fn only_safe_data_qualifies(tables: Tables, study: Study, findings: [Finding]) {
  require levels.is_assessed(tables, study, findings)

  claim respects_max_exposure(tables, findings)
}
