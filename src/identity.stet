// Works out which teams can identify which files: by names, or by every field of one combination.
import ./linkage { Holding, Join, Links }
import ./study { File }
import ./tables { Fields }

part proofs/identity

// The rule: a team can identify a file if it can join it to names, or complete a combination.
pub spec fn can_identify(fields: Fields, files: Map<Text, File>, team: Text, name: Text) -> Bool {
  linkage.can_join(fields, files, :names, team, name) or any _, combination in fields.combinations {
    can_complete(fields, files, combination, team, name)
  }
}

// The team holds the file, and can join it to each of the fields, each by a route of its own.
pub spec fn can_complete(
  fields: Fields,
  files: Map<Text, File>,
  combination: [Text],
  team: Text,
  name: Text,
) -> Bool {
  linkage.holds(files, team, name)
    and every field in combination { linkage.can_join(fields, files, :field(field), team, name) }
}

// What the teams can join their files to.
pub data Reach { to_names: Links, to_fields: Map<Text, Links> }

pub spec fn is_exact(fields: Fields, files: Map<Text, File>, reach: Reach) -> Bool {
  linkage.is_exact(fields, files, :names, reach.to_names)
    and linkage.has_real_steps(fields, files, :names, reach.to_names)
    and (every field, links in reach.to_fields {
      linkage.is_exact(fields, files, :field(field), links)
        and linkage.has_real_steps(fields, files, :field(field), links)
    })
    and every _, combination in fields.combinations {
      if every field in combination { is_collected(files, field) } {
        every field in combination { reach.to_fields.has(field) }
      }
    }
}

pub spec fn is_collected(files: Map<Text, File>, field: Text) -> Bool {
  any _, file in files { file.fields.has(field) }
}

// Searches once for names, and once for each field of a combination that the study has all of.
pub fn find_reach(fields: Fields, files: Map<Text, File>) -> Reach {
  claim is_exact(fields, files, result)

  var to_fields = Map<Text, Links>()
  for field in fields_to_trace(fields, files) {
    to_fields[field] = linkage.trace_links(fields, files, :field(field))
  }

  Reach { to_names: linkage.trace_links(fields, files, :names), to_fields }
}

fn fields_to_trace(fields: Fields, files: Map<Text, File>) -> Set<Text> {
  claim every _, combination in fields.combinations {
    if every field in combination { is_collected(files, field) } {
      every field in combination { result.has(field) }
    }
  }

  var missing = fields.combined(), wanted = Set<Text>()
  for _, file in files {
    invariant every name, done in files {
      _rest.has(name) or every field in missing { not done.fields.has(field) }
    }

    spec before = missing
    for field in file.fields {
      invariant every other in missing {
        before.has(other) and (_rest.has(other) or not file.fields.has(other))
      }

      missing.swap_remove(field)
    }
  }

  prove every field in missing { not is_collected(files, field) }
  for _, combination in fields.combinations {
    invariant every name, done in fields.combinations {
      if not _rest.has(name) and (every field in done { not missing.has(field) }) {
        every field in done { wanted.has(field) }
      }
    }

    if not combination.any(field => missing.has(field)) { wanted.extend(combination) }
  }

  wanted
}

// Whether a team can identify a file that it holds.
pub fn Reach.identifies(self, fields: Fields, holding: Holding) -> Bool {
  claim every files: Map<Text, File> {
    if is_exact(fields, files, self) and linkage.holds(files, holding.team, holding.file) {
      result == can_identify(fields, files, holding.team, holding.file)
    }
  }

  @to_names.has(holding)
    or fields.combinations.any((_, combination) => @completes(combination, holding))
}

fn Reach.completes(self, combination: [Text], holding: Holding) -> Bool {
  claim every fields: Fields, files: Map<Text, File> {
    if is_exact(fields, files, self)
        and linkage.holds(files, holding.team, holding.file)
        and (any _, listed in fields.combinations { listed == combination }) {
      result == can_complete(fields, files, combination, holding.team, holding.file)
    }
  } by {
    untraced_field_is_out_of_reach(fields, files, holding)
  }

  combination.all(field => @to_fields.get(field) is some(links) and links.has(holding))
}

// Whether any team that holds the file can identify it.
pub fn Reach.exposes(self, fields: Fields, name: Text, file: File) -> Bool {
  claim result == any team in file.holders { @identifies(fields, Holding { team, file: name }) }

  file.holders.any(team => @identifies(fields, Holding { team, file: name }))
}

// Where a team gets one field of a combination. There are no joins if the file is the one that it
// starts from.
pub data Source { field: Text, file: Text, joins: List<Join> }

// How a team completes a combination. There's a source for each field, in the combination's order.
pub data Combination { name: Text, sources: List<Source> }

// The rule for a combination that's shown: it has a real source for each of its fields, and the
// team can't complete one that comes earlier in the tables.
pub spec fn is_right_combination(
  fields: Fields,
  files: Map<Text, File>,
  start: Holding,
  shown: Combination,
) -> Bool {
  opaque

  at = fields.combinations.position(shown.name) else return false
  shown.sources.map(source => source.field) == fields.combinations.value_at(at)
    and (every source in shown.sources { is_real_source(fields, files, start, source) })
    and every earlier in 0..at {
      not can_complete(fields, files, fields.combinations.value_at(earlier), start.team, start.file)
    }
}

// The team can make the joins, they end at the file that's given, and that file has the field.
pub spec fn is_real_source(
  fields: Fields,
  files: Map<Text, File>,
  start: Holding,
  source: Source,
) -> Bool {
  linkage.is_route(fields, files, :field(source.field), start, source.joins)
    and source.file == linkage.file_after(start.file, source.joins, source.joins.size)
}

// Returns the first combination that a team can complete from a file that it holds.
pub fn Reach.first_combination(self, fields: Fields, start: Holding) -> Combination? {
  claim every files: Map<Text, File> {
    if is_exact(fields, files, self) and linkage.holds(files, start.team, start.file) {
      if result is some(shown) { is_right_combination(fields, files, start, shown) }
    }
  }

  claim (@to_names.has(start) or result is not none) == @identifies(fields, start)

  for name, combination in fields.combinations {
    if @completes(combination, start) {
      return Combination { name, sources: combination.map(field => @source(field, start)) }
    }
  }

  none
}

fn Reach.source(self, field: Text, start: Holding) -> Source {
  joins = linkage.route(@to_fields[field], start) else panic("the team can reach each field")
  Source { field, file: joins.last()?.file else start.file, joins }
}
