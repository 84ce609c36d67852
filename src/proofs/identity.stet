// Why it's enough to search for the fields of the combinations that a study has all of, and why
// more combinations never hide a file.
part of identity

proof fn reached_field_is_collected(
  fields: Fields,
  files: Map<Text, File>,
  field: Text,
  team: Text,
  name: Text,
  joins: Int,
) {
  decreases max(joins, 0)

  claim if linkage.joins_within(fields, files, :field(field), team, name, joins) {
    is_collected(files, field)
  }

  if joins > 0 {
    prove every other: Text {
      if linkage.joins_within(fields, files, :field(field), team, other, joins - 1) {
        is_collected(files, field)
      }
    } by {
      reached_field_is_collected(fields, files, field, team, other, joins - 1)
    }
  }
}

proof fn untraced_field_is_out_of_reach(fields: Fields, files: Map<Text, File>, start: Holding) {
  claim every field: Text {
    if linkage.can_join(fields, files, :field(field), start.team, start.file) {
      is_collected(files, field)
    }
  } by {
    prove every limit: linkage.JoinLimit {
      if linkage.joins_within(fields, files, :field(field), start.team, start.file, limit.joins) {
        is_collected(files, field)
      }
    } by {
      reached_field_is_collected(fields, files, field, start.team, start.file, limit.joins)
    }
  }
}

proof fn joins_ignore_combinations(
  fields: Fields,
  more: Fields,
  files: Map<Text, File>,
  goal: linkage.Goal,
  start: Holding,
  joins: Int,
) {
  require identical(fields.identifying, more.identifying)
    and identical(fields.linking, more.linking)
  decreases max(joins, 0)

  claim if linkage.joins_within(fields, files, goal, start.team, start.file, joins) {
    linkage.joins_within(more, files, goal, start.team, start.file, joins)
  }

  if joins > 0 {
    prove every other: Text {
      if linkage.joins_within(fields, files, goal, start.team, other, joins - 1) {
        linkage.joins_within(more, files, goal, start.team, other, joins - 1)
      }
    } by {
      joins_ignore_combinations(
        fields,
        more,
        files,
        goal,
        Holding { ..start, file: other },
        joins - 1,
      )
    }
  }
}

pub proof fn combinations_only_identify(
  fields: Fields,
  more: Fields,
  files: Map<Text, File>,
  team: Text,
  name: Text,
) {
  require identical(fields.identifying, more.identifying)
    and identical(fields.linking, more.linking)
  require every label, combination in fields.combinations {
    more.combinations.get(label) == combination
  }

  claim if can_identify(fields, files, team, name) { can_identify(more, files, team, name) }

  prove every goal: linkage.Goal {
    if linkage.can_join(fields, files, goal, team, name) {
      linkage.can_join(more, files, goal, team, name)
    }
  } by {
    prove every limit: linkage.JoinLimit {
      if linkage.joins_within(fields, files, goal, team, name, limit.joins) {
        linkage.joins_within(more, files, goal, team, name, limit.joins)
      }
    } by {
      joins_ignore_combinations(
        fields,
        more,
        files,
        goal,
        Holding { team, file: name },
        limit.joins,
      )
    }
  }
}
