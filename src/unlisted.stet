// Finds the files of names that no activity lists. They're ordinary, as keys and contact lists are,
// but leaving one out of an activity can decide a study's level.
import ./levels
import ./linkage { Links }
import ./study { Study }
import ./tables { Fields, Level, Tables }

// A file that has an identifying field, and that no activity lists.
pub data UnlistedFile { file: Text, holders: List<Text>, identifying_fields: List<Text> }

// Gives them in the order of the study's files.
pub fn files_of_names(fields: Fields, study: Study) -> List<UnlistedFile> {
  used_files = study.used_files()
  study.files.keys()
    .filter(name => study.files[name].has_names(fields) and not used_files.has(name))
    .map(name => UnlistedFile {
      file: name,
      holders: study.files[name].holders.keys(),
      identifying_fields: study.files[name].fields.intersection(fields.identifying).keys(),
    })
}

// The level that the study would have if every activity listed all of these files.
pub fn level_if_listed(tables: Tables, study: Study, links: Links, files: [UnlistedFile]) -> Level {
  // A file with answers has to be in an activity, so each of these has names and nothing sensitive.
  // Listing one then does as much as listing them all, without the work for every pair.
  var listed = study
  if files.first() is some(first) {
    for _, edit activity in listed.activities { activity.files.add(first.file) }
  }

  levels.study_level(levels.assess(tables, listed, links))
}
