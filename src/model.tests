// A slow, plain version of the rules, written from SPEC.md. It calls none of the library's code.
import ./study { File }
import ./tables { Fields }

// Merges the team's files into the first one for as long as any can be, and looks for a name.
pub fn can_name(fields: Fields, files: Map<Text, File>, team: Str, name: Str) -> Bool {
  if not files[name].holders.has(team) { return false }
  var columns = files[name].fields.union(files[name].codes)
  for _ in 0..files.size {
    for _, other in files {
      is_joinable = other.codes.any(code => columns.has(code))
        or other.fields.any(field => fields.linking.has(field) and columns.has(field))
      if other.holders.has(team) and is_joinable {
        columns.add_all(other.fields.union(other.codes))
      }
    }
  }

  columns.any(column => fields.identifying.has(column))
}
