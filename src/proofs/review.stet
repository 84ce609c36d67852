// Why a review whose parts are right does none of the harms that `review` rules out.
part of review

// A sensitive file belongs to some activity, and that activity's finding has to account for it.
proof fn sensitive_files_are_noticed(tables: Tables, study: Study, findings: [Finding]) {
  require study.is_all_reviewed(tables.fields)
  require findings.map(finding => finding.activity) == study.activities.keys()
  require every finding in findings { levels.is_right(tables, study, finding) }

  claim every name: Text {
    if levels.is_sensitive_identifiable(tables.fields, study.files, name) {
      any finding in findings { finding.exposure is :sensitive_identifiable }
    }
  }
}

// A group takes part in some activity, and that activity escapes full review only by a category.
proof fn only_allowed_people_escape(tables: Tables, study: Study, findings: [Finding]) {
  require study.is_all_reviewed(tables.fields)
  require findings.map(finding => finding.activity) == study.activities.keys()
  require every finding in findings { levels.is_right(tables, study, finding) }

  claim every group: Text, population: Text {
    if study.group_has(group, population)
        and (every finding in findings { finding.level is not :full }) {
      any _, category in tables.categories { category.populations.has(population) }
    }
  }
}

// A listed file of names has a connection for each holder, since each can identify it.
proof fn all_names_are_shown(
  fields: Fields,
  study: Study,
  listed: [Connection],
  entries: [UnlistedFile],
) {
  require connections.are_right(fields, study, listed)
    and unlisted.are_right(fields, study, entries)

  claim shows_all_names(fields, study, listed, entries)

  prove every name: Text, team: Text {
    if unlisted.is_file_of_names(fields, study.files, name)
        and linkage.holds(study.files, team, name) {
      if study.uses_file(name) {
        connections.times_listed(listed, team, name) == 1
      } else {
        entries.count(entry => entry.file == name) == 1
      }
    }
  } by {
    unlisted.holder_can_identify(fields, study.files, team, name)
  }
}

// More combinations only make more files identifiable, so an activity qualifies for no more.
proof fn combinations_only_raise(
  tables: Tables,
  more: Tables,
  study: Study,
  lows: [Finding],
  highs: [Finding],
) {
  require unlisted.is_assessed(tables, study, lows) and unlisted.is_assessed(more, study, highs)

  claim if adds_combinations(tables, more) { are_no_higher(lows, highs) }

  if adds_combinations(tables, more) {
    prove every name: Text {
      if levels.is_identifiable(tables.fields, study.files, name) {
        levels.is_identifiable(more.fields, study.files, name)
      }
    } by {
      prove every team: Text {
        if identity.can_identify(tables.fields, study.files, team, name) {
          identity.can_identify(more.fields, study.files, team, name)
        }
      } by {
        identity.combinations_only_identify(tables.fields, more.fields, study.files, team, name)
      }
    }
  }
}
