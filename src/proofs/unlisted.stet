// Why listing one unlisted file in every activity gives the level of listing them all, and why no
// other way of listing them gives more.
part of unlisted

spec fn has_identifiable(fields: Fields, files: Map<Text, File>, activity: Activity) -> Bool {
  any name in activity.files { levels.is_identifiable(fields, files, name) }
}

spec fn has_sensitive(fields: Fields, files: Map<Text, File>, activity: Activity) -> Bool {
  any name in activity.files { levels.is_sensitive_identifiable(fields, files, name) }
}

// Each activity of `low` is in `high` too, where it differs only in data that's at least as
// exposed.
spec fn is_no_more_exposed(fields: Fields, low: Study, high: Study) -> Bool {
  identical(low.files, high.files)
    and identical(low.groups, high.groups)
    and every name, a in low.activities {
      high.activities.get(name) is some(b)
        and identical(b, Activity { ..a, files: b.files })
        and (if has_identifiable(fields, low.files, a) { has_identifiable(fields, low.files, b) })
        and if has_sensitive(fields, low.files, a) { has_sensitive(fields, low.files, b) }
    }
}

// Every activity lists one of the unlisted files of names, if there are any.
spec fn each_lists_one(fields: Fields, study: Study, other: Study) -> Bool {
  lists_some(fields, study, other) and every file: Text {
    if is_unlisted(fields, study, file) {
      every _, activity in other.activities {
        any listed in activity.files { is_unlisted(fields, study, listed) }
      }
    }
  }
}

// A team that holds a file of names can identify it with no joins.
pub proof fn holder_can_identify(fields: Fields, files: Map<Text, File>, team: Text, name: Text) {
  claim if is_file_of_names(fields, files, name) and linkage.holds(files, team, name) {
    identity.can_identify(fields, files, team, name)
  }
}

proof fn unlisted_file_only_identifies(fields: Fields, study: Study, name: Text) {
  require study.is_all_reviewed(fields)

  claim if is_unlisted(fields, study, name) {
    levels.is_identifiable(fields, study.files, name)
      and not levels.is_sensitive_identifiable(fields, study.files, name)
  }

  if is_unlisted(fields, study, name) {
    team = study.files[name].holders.key_at(0)
    holder_can_identify(fields, study.files, team, name)
  }
}

proof fn one_exposes_as_much_as_any(fields: Fields, study: Study, low: Study, high: Study) {
  require study.is_all_reviewed(fields)
  require lists_some(fields, study, low) and each_lists_one(fields, study, high)

  claim is_no_more_exposed(fields, low, high)

  prove every name: Text {
    if is_unlisted(fields, study, name) {
      levels.is_identifiable(fields, study.files, name)
        and not levels.is_sensitive_identifiable(fields, study.files, name)
    }
  } by {
    unlisted_file_only_identifies(fields, study, name)
  }
}

proof fn level_rises(tables: Tables, low: Study, lows: [Finding], high: Study, highs: [Finding]) {
  require is_no_more_exposed(tables.fields, low, high) and low.funder_level == high.funder_level
  require levels.is_assessed(tables, low, lows) and levels.is_assessed(tables, high, highs)

  claim levels.study_level(low, lows).rank <= levels.study_level(high, highs).rank

  prove every a in lows {
    any b in highs { a.activity == b.activity }
  }

  prove every a in lows {
    every b in highs {
      if a.activity == b.activity { a.level.rank <= b.level.rank }
    }
  }
}

proof fn one_does_for_all(
  tables: Tables,
  study: Study,
  listed: Study,
  findings: [Finding],
  other: Study,
  others: [Finding],
) {
  require study.is_all_reviewed(tables.fields)
  require each_lists_one(tables.fields, study, listed)
    and levels.is_assessed(tables, listed, findings)

  claim is_level_for(tables, study, other, others, levels.study_level(listed, findings))

  if lists_some(tables.fields, study, other) and levels.is_assessed(tables, other, others) {
    // No listing exposes more than `listed` does.
    one_exposes_as_much_as_any(tables.fields, study, other, listed)
    level_rises(tables, other, others, listed, findings)
    if lists_all(tables.fields, study, other) {
      // Listing them all lists one too, so the same holds the other way round.
      one_exposes_as_much_as_any(tables.fields, study, listed, other)
    }
  }
}

proof fn gives_level_if_listed(tables: Tables, study: Study, listed: Study, findings: [Finding]) {
  require study.is_all_reviewed(tables.fields)
  require each_lists_one(tables.fields, study, listed)
    and levels.is_assessed(tables, listed, findings)

  claim is_level_if_listed(tables, study, levels.study_level(listed, findings))

  prove every other: Study, others: List<Finding> {
    is_level_for(tables, study, other, others, levels.study_level(listed, findings))
  } by {
    one_does_for_all(tables, study, listed, findings, other, others)
  }
}
