// Finds the files of names that no activity lists. They're ordinary, as key files and contact lists
// are, but leaving one out of an activity can decide a study's level.
import ./identity { Reach }
import ./levels { Finding }
import ./linkage
import ./study { Activity, File, Study }
import ./tables { Fields, Level, Tables }

part proofs/unlisted

// A file that has an identifying field or a whole combination, and that no activity lists.
pub data UnlistedFile { file: Text, holders: List<Text>, identifying_fields: List<Text> }

pub spec fn is_file_of_names(fields: Fields, files: Map<Text, File>, name: Text) -> Bool {
  linkage.has_goal(fields, files, :names, name)
    or (files.get(name) is some(file)
      and any _, combination in fields.combinations { is_whole_in(file, combination) })
}

pub spec fn is_whole_in(file: File, combination: [Text]) -> Bool {
  every field in combination { file.fields.has(field) }
}

pub spec fn is_identifying_in(fields: Fields, file: File, field: Text) -> Bool {
  opaque

  fields.identifying.has(field) or any _, combination in fields.combinations {
    combination.has(field) and is_whole_in(file, combination)
  }
}

pub spec fn is_unlisted(fields: Fields, study: Study, name: Text) -> Bool {
  is_file_of_names(fields, study.files, name) and not study.uses_file(name)
}

// The rule: each unlisted file of names has one entry, and no other file has any.
pub spec fn are_right(fields: Fields, study: Study, entries: [UnlistedFile]) -> Bool {
  (every entry in entries { is_right(fields, study.files, entry) }) and every name: Text {
    entries.count(entry => entry.file == name)
      == if is_unlisted(fields, study, name) { 1 } else { 0 }
  }
}

// An entry has all of its file's holders and identifying fields, and no others. The fields of a
// combination count if the file has the whole of it.
pub spec fn is_right(fields: Fields, files: Map<Text, File>, entry: UnlistedFile) -> Bool {
  file = files.get(entry.file) else return false
  entry.holders == file.holders.keys() and every field: Text {
    entry.identifying_fields.has(field)
      == (file.fields.has(field) and is_identifying_in(fields, file, field))
  }
}

// Whether `other` is the study with any of its activities listing any of its unlisted files of
// names.
pub spec fn lists_some(fields: Fields, study: Study, other: Study) -> Bool {
  identical(other, Study { ..study, activities: other.activities })
    and (every name: Text { other.activities.has(name) == study.activities.has(name) })
    and every name, before in study.activities {
      other.activities.get(name) is some(after)
        and identical(after, Activity { ..before, files: after.files })
        and after.files.has_all(before.files)
        and every file in after.files { before.files.has(file) or is_unlisted(fields, study, file) }
    }
}

// Whether `other` is the study with every activity listing all of them.
pub spec fn lists_all(fields: Fields, study: Study, other: Study) -> Bool {
  lists_some(fields, study, other) and every _, activity in other.activities {
    every file: Text {
      if is_unlisted(fields, study, file) { activity.files.has(file) }
    }
  }
}

// The rule for the level if listed: no way of listing the files gives a higher one, and listing
// them all gives just that.
pub spec fn is_level_if_listed(tables: Tables, study: Study, level: Level) -> Bool {
  opaque

  every other: Study, findings: List<Finding> {
    is_level_for(tables, study, other, findings, level)
  }
}

pub spec fn is_level_for(
  tables: Tables,
  study: Study,
  other: Study,
  findings: [Finding],
  level: Level,
) -> Bool {
  if lists_some(tables.fields, study, other) and levels.is_assessed(tables, other, findings) {
    levels.study_level(other, findings).rank <= level.rank
      and if lists_all(tables.fields, study, other) { levels.study_level(other, findings) == level }
  }
}

// Gives them in the order of the study's files.
pub fn files_of_names(fields: Fields, study: Study) -> List<UnlistedFile> {
  claim are_right(fields, study, result)

  used_files = study.used_files()
  var found = List<UnlistedFile>()
  for name, file in study.files {
    invariant every entry in found { is_right(fields, study.files, entry) }
    invariant every other: Text {
      found.count(entry => entry.file == other)
        == if is_unlisted(fields, study, other) and not _rest.has(other) { 1 } else { 0 }
    }

    if used_files.has(name) or not file.is_file_of_names(fields) { continue }
    found.push(UnlistedFile {
      file: name,
      holders: file.holders.keys(),
      identifying_fields: file.fields.keys().filter(field => helps_identify(fields, file, field)),
    })
  }

  found
}

fn helps_identify(fields: Fields, file: File, field: Text) -> Bool {
  claim result == is_identifying_in(fields, file, field)

  fields.identifying.has(field)
    or fields.combinations.any(
      (_, combination) => combination.has(field) and file.has_whole(combination)
    )
}

// The level that the study would have if every activity listed all of these files. `findings` are
// those of the study as it is.
pub fn level_if_listed(
  tables: Tables,
  study: Study,
  reach: Reach,
  findings: [Finding],
  files: [UnlistedFile],
) -> Level {
  proved require identity.is_exact(tables.fields, study.files, reach)
  proved require levels.is_assessed(tables, study, findings)
  proved require study.is_all_reviewed(tables.fields) and are_right(tables.fields, study, files)

  claim is_level_if_listed(tables, study, result)
  claim if study.funder_level is some(asked) { asked.rank <= result.rank }

  if files.is_empty() {
    proof gives_level_if_listed(tables, study, study, findings)
    return levels.study_level(study, findings)
  }

  // A file with answers has to be in an activity, so each of these is identifiable and not
  // sensitive. Listing one then does as much as listing them all, without the work for every pair.
  var listed = study
  for _, edit activity in listed.activities { activity.files.add(files[0].file) }

  listed_findings = levels.assess(tables, listed, reach)
  proof gives_level_if_listed(tables, study, listed, listed_findings)
  levels.study_level(listed, listed_findings)
}
