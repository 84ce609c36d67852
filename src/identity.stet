// Works out which teams can identify which files: by names, or by every field of one combination.
import ./linkage { Holding, Links }
import ./study { File }
import ./tables { Fields }

// The rule: a team can identify a file if it can join it to names, or complete a combination.
pub spec fn can_identify(fields: Fields, files: Map<Text, File>, team: Text, name: Text) -> Bool {
  linkage.can_join(fields, files, :names, team, name) or any _, combination in fields.combinations {
    can_complete(fields, files, combination, team, name)
  }
}

// The team holds the file, and can join it to each of the fields, each by a route of its own.
pub spec fn can_complete(
  fields: Fields,
  files: Map<Text, File>,
  combination: [Text],
  team: Text,
  name: Text,
) -> Bool {
  linkage.holds(files, team, name)
    and every field in combination { linkage.can_join(fields, files, :field(field), team, name) }
}

// What the teams can join their files to.
pub data Reach { to_names: Links, to_fields: Map<Text, Links> }

pub spec fn is_exact(fields: Fields, files: Map<Text, File>, reach: Reach) -> Bool {
  linkage.is_exact(fields, files, :names, reach.to_names)
    and linkage.has_real_steps(fields, files, :names, reach.to_names)
    and (every field, links in reach.to_fields {
      linkage.is_exact(fields, files, :field(field), links)
        and linkage.has_real_steps(fields, files, :field(field), links)
    })
    and every _, combination in fields.combinations {
      if every field in combination { is_collected(files, field) } {
        every field in combination { reach.to_fields.has(field) }
      }
    }
}

pub spec fn is_collected(files: Map<Text, File>, field: Text) -> Bool {
  any _, file in files { file.fields.has(field) }
}

// Searches once for names, and once for each field of a combination that the study has all of.
pub fn find_reach(fields: Fields, files: Map<Text, File>) -> Reach {
  claim is_exact(fields, files, result)

  var to_fields = Map<Text, Links>()
  for field in fields_to_trace(fields, files) {
    to_fields[field] = linkage.trace_links(fields, files, :field(field))
  }

  Reach { to_names: linkage.trace_links(fields, files, :names), to_fields }
}

fn fields_to_trace(fields: Fields, files: Map<Text, File>) -> Set<Text> {
  claim every _, combination in fields.combinations {
    if every field in combination { is_collected(files, field) } {
      every field in combination { result.has(field) }
    }
  }

  var wanted = Set<Text>()
  for _, combination in fields.combinations {
    if combination.all(field => files.any((_, file) => file.fields.has(field))) {
      wanted.extend(combination)
    }
  }

  wanted
}

// Whether a team can identify a file that it holds.
pub fn Reach.identifies(self, fields: Fields, holding: Holding) -> Bool {
  claim every files: Map<Text, File> {
    if is_exact(fields, files, self) and linkage.holds(files, holding.team, holding.file) {
      result == can_identify(fields, files, holding.team, holding.file)
    }
  }

  @to_names.has(holding)
    or fields.combinations.any((_, combination) => @completes(combination, holding))
}

fn Reach.completes(self, combination: [Text], holding: Holding) -> Bool {
  combination.all(field => @to_fields.get(field) is some(links) and links.has(holding))
}

// Whether any team that holds the file can identify it.
pub fn Reach.exposes(self, fields: Fields, name: Text, file: File) -> Bool {
  file.holders.any(team => @identifies(fields, Holding { team, file: name }))
}
