// Why it's enough to search for the fields of the combinations that a study has all of.
part of identity

proof fn reached_field_is_collected(
  fields: Fields,
  files: Map<Text, File>,
  field: Text,
  team: Text,
  name: Text,
  joins: Int,
) {
  decreases max(joins, 0)

  claim if linkage.joins_within(fields, files, :field(field), team, name, joins) {
    is_collected(files, field)
  }

  if joins > 0 {
    prove every other: Text {
      if linkage.joins_within(fields, files, :field(field), team, other, joins - 1) {
        is_collected(files, field)
      }
    } by {
      reached_field_is_collected(fields, files, field, team, other, joins - 1)
    }
  }
}

proof fn untraced_field_is_out_of_reach(fields: Fields, files: Map<Text, File>, start: Holding) {
  claim every field: Text {
    if linkage.can_join(fields, files, :field(field), start.team, start.file) {
      is_collected(files, field)
    }
  } by {
    prove every limit: linkage.JoinLimit {
      if linkage.joins_within(fields, files, :field(field), start.team, start.file, limit.joins) {
        is_collected(files, field)
      }
    } by {
      reached_field_is_collected(fields, files, field, start.team, start.file, limit.joins)
    }
  }
}
