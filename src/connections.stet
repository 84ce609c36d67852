// Says which teams can connect the activities' files to names, and how.
import ./identity { Combination, Reach }
import ./linkage { Holding, Join }
import ./study { File, Study }
import ./tables { Fields }

// A file of some activity that a team can identify. One that's identified by a combination has no
// joins or identifying fields of its own.
pub data Connection {
  team: Text,
  file: Text,
  sensitive_fields: List<Text>,
  joins: List<Join>,                 // These are empty if it has an identifying field itself.
  identifying_fields: List<Text>,    // These are in the file where the joins end.
  combination: Combination? = none,  // This is only given if the team can't reach names.
}

// The rule: each team that can identify an activity's file is listed once with that file, and
// no other is.
pub spec fn are_right(fields: Fields, study: Study, listed: [Connection]) -> Bool {
  opaque

  (every connection in listed { is_right(fields, study.files, connection) })
    and every team: Text, file: Text {
      times_listed(listed, team, file)
        == if study.uses_file(file) and identity.can_identify(fields, study.files, team, file) {
          1
        } else {
          0
        }
    }
}

pub spec fn times_listed(listed: [Connection], team: Text, file: Text) -> Int {
  listed.count(connection => connection.team == team and connection.file == file)
}

// A connection has every sensitive field where it starts, and no other. If the team can reach
// names, it has a real route to them and just the identifying fields where that ends. Otherwise it
// has a real combination.
pub spec fn is_right(fields: Fields, files: Map<Text, File>, connection: Connection) -> Bool {
  opaque

  joins = connection.joins
  holding = Holding { team: connection.team, file: connection.file }
  start = files.get(connection.file) else return false
  end = files.get(linkage.file_after(connection.file, joins, joins.size)) else return false
  (every field: Text {
    connection.sensitive_fields.has(field)
      == (start.fields.has(field) and fields.sensitive.has(field))
  })
    and if connection.combination is some(shown) {
      identity.is_right_combination(fields, files, holding, shown)
        and not linkage.can_join(fields, files, :names, holding.team, holding.file)
        and joins.is_empty()
        and connection.identifying_fields.is_empty()
    } else {
      linkage.is_route(fields, files, :names, holding, joins) and every field: Text {
        connection.identifying_fields.has(field)
          == (end.fields.has(field) and fields.identifying.has(field))
      }
    }
}

// Lists them in the order of the study's files, and of each file's holders.
pub fn find_all(fields: Fields, study: Study, reach: Reach) -> List<Connection> {
  proved require identity.is_exact(fields, study.files, reach)

  claim are_right(fields, study, result)

  used_files = study.used_files()
  var found = List<Connection>()
  for name, file in study.files {
    invariant every listed in found { is_right(fields, study.files, listed) }
    invariant every t: Text, f: Text {
      times_listed(found, t, f)
        == if used_files.has(f)
            and identity.can_identify(fields, study.files, t, f)
            and not _rest.has(f) {
              1
            } else {
              0
            }
    }

    if not used_files.has(name) { continue }
    spec before = found
    for team in file.holders {
      invariant every listed in found { is_right(fields, study.files, listed) }
      invariant every t: Text, f: Text {
        times_listed(found, t, f)
          == times_listed(before, t, f)
            + if f == name
                and identity.can_identify(fields, study.files, t, f)
                and not _rest.has(t) {
                  1
                } else {
                  0
                }
      }

      holding = Holding { team, file: name }
      found.push(find(fields, study.files, reach, holding) else continue)
    }
  }

  found
}

// Returns none if the team can't identify the file.
fn find(fields: Fields, files: Map<Text, File>, reach: Reach, start: Holding) -> Connection? {
  proved require identity.is_exact(fields, files, reach)
  proved require linkage.holds(files, start.team, start.file)

  claim (result is not none) == identity.can_identify(fields, files, start.team, start.file)
  claim if result is some(found) {
    found.team == start.team and found.file == start.file and is_right(fields, files, found)
  }

  var joins = List<Join>(), identifying_fields = List<Text>(), combination: Combination? = none
  if linkage.route(reach.to_names, start) is some(route) {
    named_file = files[route.last()?.file else start.file]
    identifying_fields = named_file.fields.intersection(fields.identifying).keys()
    joins = route
  } else {
    combination = try reach.first_combination(fields, start)
  }

  Connection {
    team: start.team,
    file: start.file,
    sensitive_fields: files[start.file].fields.intersection(fields.sensitive).keys(),
    joins,
    identifying_fields,
    combination,
  }
}
