// Why the search finds exactly the holdings that can be joined to the goal.
part of linkage

spec fn has_goal_files(fields: Fields, files: Map<Text, File>, goal: Goal, links: Links) -> Bool {
  every holding: Holding {
    if holds(files, holding.team, holding.file) and has_goal(fields, files, goal, holding.file) {
      links.has(holding)
    }
  }
}

spec fn is_sound(fields: Fields, files: Map<Text, File>, goal: Goal, links: Links) -> Bool {
  has_real_steps(fields, files, goal, links) and every holding, link in links {
    joins_within(fields, files, goal, holding.team, holding.file, link.joins())
  }
}

// A file that shares a key with one of its team's linked files is linked too.
spec fn is_closed(fields: Fields, files: Map<Text, File>, links: Links) -> Bool {
  every from: Holding, key: Text, name: Text {
    if links.has(from)
        and has_key(fields, files, from.file, key)
        and holds(files, from.team, name)
        and has_key(fields, files, name, key) {
      links.has(Holding { team: from.team, file: name })
    }
  }
}

spec fn extends(links: Links, earlier: Links) -> Bool {
  links.size >= earlier.size
    and (every at in 0..earlier.size { links.key_at(at) == earlier.key_at(at) })
    and every holding: Holding {
      if earlier.has(holding) { links.has(holding) }
    }
}

spec fn lists(index: KeyIndex, team: Text, key: Text, name: Text) -> Bool {
  index.get((team, key)) is some(names) and names.has(name)
}

spec fn lists_only_keyed_files(fields: Fields, files: Map<Text, File>, index: KeyIndex) -> Bool {
  every team: Text, key: Text, name: Text {
    if lists(index, team, key, name) {
      holds(files, team, name) and has_key(fields, files, name, key)
    }
  }
}

// A file only leaves the index by being linked.
spec fn misses_no_keyed_file(
  fields: Fields,
  files: Map<Text, File>,
  index: KeyIndex,
  links: Links,
) -> Bool {
  every team: Text, key: Text, name: Text {
    if holds(files, team, name) and has_key(fields, files, name, key) {
      lists(index, team, key, name) or links.has(Holding { team, file: name })
    }
  }
}

spec fn is_followed(
  fields: Fields,
  files: Map<Text, File>,
  index: KeyIndex,
  from: Holding,
) -> Bool {
  every key: Text {
    if has_key(fields, files, from.file, key) { not index.has((from.team, key)) }
  }
}

proof fn closed_when_all_are_followed(
  fields: Fields,
  files: Map<Text, File>,
  index: KeyIndex,
  links: Links,
) {
  require misses_no_keyed_file(fields, files, index, links)
  require every at in 0..links.size { is_followed(fields, files, index, links.key_at(at)) }

  claim is_closed(fields, files, links)
}

proof fn closed_links_miss_nothing(
  fields: Fields,
  files: Map<Text, File>,
  goal: Goal,
  links: Links,
  holding: Holding,
  joins: Int,
) {
  require has_goal_files(fields, files, goal, links) and is_closed(fields, files, links)
  decreases max(joins, 0)

  claim if joins_within(fields, files, goal, holding.team, holding.file, joins) {
    links.has(holding)
  }

  if joins > 0 {
    prove every other: Text {
      if joins_within(fields, files, goal, holding.team, other, joins - 1) {
        links.has(Holding { team: holding.team, file: other })
      }
    } by {
      closed_links_miss_nothing(
        fields,
        files,
        goal,
        links,
        Holding { team: holding.team, file: other },
        joins - 1,
      )
    }
  }
}

proof fn exact_when_closed_and_sound(
  fields: Fields,
  files: Map<Text, File>,
  goal: Goal,
  links: Links,
) {
  require has_goal_files(fields, files, goal, links) and is_closed(fields, files, links)
  require is_sound(fields, files, goal, links)

  claim every holding: Holding {
    links.has(holding) == can_join(fields, files, goal, holding.team, holding.file)
  } by {
    prove every limit: JoinLimit {
      if joins_within(fields, files, goal, holding.team, holding.file, limit.joins) {
        links.has(holding)
      }
    } by {
      closed_links_miss_nothing(fields, files, goal, links, holding, limit.joins)
    }
  }
}
