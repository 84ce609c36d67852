// Works out which teams can join which files to names, or to some other field. A key is
// what joins two files: a code or a linking field that they both have.
import ./study { File }
import ./tables { Fields }

part proofs/linkage

// One team's copy of one file.
pub data Holding { team: Text, file: Text }

// What a search looks for: any identifying field, or one given field.
pub type Goal = names | field(Text)

// How a team gets from a file to the goal: the file has it, or shares a key with one that's fewer
// joins away from it.
pub type Link = arrived | joined(key: Text, nearer: Text, joins: Size)

// The holdings that their teams can join to the goal.
pub type Links = Map<Holding, Link>

// The rule: a team can join a file to the goal if some number of joins gets it there.
pub spec fn can_join(
  fields: Fields,
  files: Map<Text, File>,
  goal: Goal,
  team: Text,
  name: Text,
) -> Bool {
  any limit: JoinLimit { joins_within(fields, files, goal, team, name, limit.joins) }
}

pub spec data JoinLimit { joins: Int }

pub spec fn joins_within(
  fields: Fields,
  files: Map<Text, File>,
  goal: Goal,
  team: Text,
  name: Text,
  joins: Int,
) -> Bool {
  decreases max(joins, 0)

  if not holds(files, team, name) { return false }
  if has_goal(fields, files, goal, name) { return true }
  joins > 0 and any other: Text {
    any key: Text {
      has_key(fields, files, name, key)
        and has_key(fields, files, other, key)
        and joins_within(fields, files, goal, team, other, joins - 1)
    }
  }
}

pub spec fn holds(files: Map<Text, File>, team: Text, name: Text) -> Bool {
  files.get(name) is some(file) and file.holders.has(team)
}

pub spec fn has_goal(fields: Fields, files: Map<Text, File>, goal: Goal, name: Text) -> Bool {
  files.get(name) is some(file) and match goal {
    :names => any field in file.fields { fields.identifying.has(field) }
    :field(field) => file.fields.has(field)
  }
}

pub spec fn has_key(fields: Fields, files: Map<Text, File>, name: Text, key: Text) -> Bool {
  files.get(name) is some(file)
    and (file.codes.has(key) or (file.fields.has(key) and fields.linking.has(key)))
}

pub spec fn is_exact(fields: Fields, files: Map<Text, File>, goal: Goal, links: Links) -> Bool {
  every holding: Holding {
    links.has(holding) == can_join(fields, files, goal, holding.team, holding.file)
  }
}

// Each link is a real step toward the goal, and the file that it leads to has a link of its own.
pub spec fn has_real_steps(
  fields: Fields,
  files: Map<Text, File>,
  goal: Goal,
  links: Links,
) -> Bool {
  every holding, link in links {
    holds(files, holding.team, holding.file) and match link {
      :arrived => has_goal(fields, files, goal, holding.file)
      :joined(key, nearer, _) => has_key(fields, files, holding.file, key)
        and has_key(fields, files, nearer, key)
        and links.has(Holding { team: holding.team, file: nearer })
    }
  }
}

// Searches outward from the files that have the goal, so each link leads to one by the fewest
// joins. They're queued in the study's order, so on a tie it leads to the first.
pub fn trace_links(fields: Fields, files: Map<Text, File>, goal: Goal) -> Links {
  claim is_exact(fields, files, goal, result) and has_real_steps(fields, files, goal, result)

  var links = links_of_goal_files(fields, files, goal)
  var unfollowed = files_by_key(fields, files), next = 0

  // The links are kept in the order that they were found, so they serve as the search's queue.
  while next < links.size {
    // Every link found is real.
    invariant has_goal_files(fields, files, goal, links) and is_sound(fields, files, goal, links)

    // Each one before `next` has had all of its keys followed, so in the end none is missed.
    invariant every at in 0..next { is_followed(fields, files, unfollowed, links.key_at(at)) }

    holding = copy links.key_at(next)
    follow_keys(fields, files, goal, holding, edit unfollowed, edit links)
    next += 1
  }

  proof closed_when_all_are_followed(fields, files, unfollowed, links)
  proof exact_when_closed_and_sound(fields, files, goal, links)
  links
}

fn links_of_goal_files(fields: Fields, files: Map<Text, File>, goal: Goal) -> Links {
  claim has_goal_files(fields, files, goal, result) and is_sound(fields, files, goal, result)

  var links = Links()
  for name, file in files {
    invariant is_sound(fields, files, goal, links)
    invariant every holding: Holding {
      if holds(files, holding.team, holding.file) and has_goal(fields, files, goal, holding.file) {
        _rest.has(holding.file) or links.has(holding)
      }
    }

    if not goal.is_in(fields, file) { continue }
    spec before = links
    for team in file.holders {
      invariant is_sound(fields, files, goal, links)
      invariant every holding: Holding {
        if before.has(holding) { links.has(holding) }
      }

      invariant every holder in file.holders {
        _rest.has(holder) or links.has(Holding { team: holder, file: name })
      }

      links[Holding { team, file: name }] = :arrived
    }
  }

  links
}

fn Goal.is_in(self, fields: Fields, file: File) -> Bool {
  match self {
    :names => file.has_identifying_field(fields)
    :field(field) => file.fields.has(field)
  }
}

// For each team and key, the files that the team holds with that key.
type KeyIndex = Map<(Text, Text), Set<Text>>

fn files_by_key(fields: Fields, files: Map<Text, File>) -> KeyIndex {
  claim lists_only_keyed_files(fields, files, result)
  claim every team: Text, key: Text, name: Text {
    if holds(files, team, name) and has_key(fields, files, name, key) {
      lists(result, team, key, name)
    }
  }

  var index = KeyIndex()
  for name, file in files {
    invariant every team: Text, key: Text, other: Text {
      lists(index, team, key, other)
        == (holds(files, team, other)
          and has_key(fields, files, other, key)
          and not _rest.has(other))
    }

    add_to_index(edit index, name, file.holders, keys(fields, file))
  }

  index
}

fn add_to_index(edit index: KeyIndex, name: Text, teams: Set<Text>, file_keys: Set<Text>) {
  claim every t: Text, k: Text, n: Text {
    lists(index, t, k, n)
      == (lists(old index, t, k, n) or (n == name and teams.has(t) and file_keys.has(k)))
  }

  for team in teams {
    invariant every t: Text, k: Text, n: Text {
      lists(index, t, k, n)
        == (lists(old index, t, k, n)
          or (n == name and teams.has(t) and not _rest.has(t) and file_keys.has(k)))
    }

    spec before = index
    for key in file_keys {
      invariant every t: Text, k: Text, n: Text {
        lists(index, t, k, n)
          == (lists(before, t, k, n)
            or (n == name and t == team and file_keys.has(k) and not _rest.has(k)))
      }

      index.get_or_insert((team, key), Set()).add(name)
    }
  }
}

// Links each file that shares a key with a linked holding. A key is taken out of the index as it's
// followed, so a code that many files share is followed only once.
fn follow_keys(
  fields: Fields,
  files: Map<Text, File>,
  goal: Goal,
  from: Holding,
  edit unfollowed: KeyIndex,
  edit links: Links,
) {
  proved require links.has(from) and is_sound(fields, files, goal, links)
  proved require lists_only_keyed_files(fields, files, unfollowed)
  proved require misses_no_keyed_file(fields, files, unfollowed, links)

  claim is_sound(fields, files, goal, links) and extends(links, old links)
  claim lists_only_keyed_files(fields, files, unfollowed)
  claim misses_no_keyed_file(fields, files, unfollowed, links)
  claim is_followed(fields, files, unfollowed, from)
  claim every pair: (Text, Text) {
    if unfollowed.has(pair) { (old unfollowed).has(pair) }
  }

  joins = links[from].joins() + 1
  file_keys = keys(fields, files[from.file])
  for key in file_keys {
    invariant is_sound(fields, files, goal, links) and extends(links, old links)
    invariant lists_only_keyed_files(fields, files, unfollowed)
    invariant misses_no_keyed_file(fields, files, unfollowed, links)
    invariant every pair: (Text, Text) {
      if unfollowed.has(pair) { (old unfollowed).has(pair) }
    }

    invariant every other: Text {
      if has_key(fields, files, from.file, other) {
        _rest.has(other) or not unfollowed.has((from.team, other))
      }
    }

    prove joins_within(fields, files, goal, from.team, from.file, joins - 1)
    prove every name: Text {
      if lists(unfollowed, from.team, key, name) {
        joins_within(fields, files, goal, from.team, name, joins)
      }
    }

    names = unfollowed.swap_remove((from.team, key)) else continue
    link_new(edit links, from.team, names, :joined(key, from.file, joins))
  }
}

// Gives the link to each of the team's files that doesn't have one yet.
fn link_new(edit links: Links, team: Text, names: Set<Text>, link: Link) {
  claim extends(links, old links)
  claim every holding: Holding {
    if (old links).has(holding) or holding.team != team or not names.has(holding.file) {
      links.get(holding) == (old links).get(holding)
    } else {
      links.get(holding) == link
    }
  }

  for name in names {
    invariant every other: Holding {
      if (old links).has(other)
          or other.team != team
          or not names.has(other.file)
          or _rest.has(other.file) {
        links.get(other) == (old links).get(other)
      } else {
        links.get(other) == link
      }
    }

    holding = Holding { team, file: name }
    if not links.has(holding) { links[holding] = link }
  }
}

fn Link.joins(self) -> Size {
  if self is :joined(_, _, joins) { joins } else { 0 }
}

// What a file can be joined by. Identifying fields aren't needed, as a file with one needs no join.
fn keys(fields: Fields, file: File) -> Set<Text> {
  claim every key: Text {
    result.has(key) == (file.codes.has(key) or (file.fields.has(key) and fields.linking.has(key)))
  }

  file.codes.union(file.fields.intersection(fields.linking))
}

// One join on the way to the goal: by this key, to this file.
pub data Join { key: Text, file: Text }

// The rule for a route: the team holds every file on it, each join is by a key that both of its
// files have, and the last file has the goal.
pub spec fn is_route(
  fields: Fields,
  files: Map<Text, File>,
  goal: Goal,
  start: Holding,
  joins: [Join],
) -> Bool {
  holds(files, start.team, start.file)
    and has_goal(fields, files, goal, file_after(start.file, joins, joins.size))
    and every at, join in joins {
      holds(files, start.team, join.file)
        and has_key(fields, files, file_after(start.file, joins, at), join.key)
        and has_key(fields, files, join.file, join.key)
    }
}

// The file that a route has reached after this many of its joins.
pub spec fn file_after(start: Text, joins: [Join], count: Int) -> Text {
  if 0 < count <= joins.size { joins[count - 1].file } else { start }
}

// Returns the joins that lead from the holding to a file with the goal, or none if its team has no
// way.
pub fn route(links: Links, holding: Holding) -> List<Join>? {
  claim (result is not none) == links.has(holding)
  claim every fields: Fields, files: Map<Text, File>, goal: Goal {
    if has_real_steps(fields, files, goal, links) and result is some(joins) {
      is_route(fields, files, goal, holding, joins)
    }
  }

  var link = try links.get(holding), joins = List<Join>()
  while link is :joined(key, nearer, _) {
    invariant links.get(Holding {
      team: holding.team,
      file: file_after(holding.file, joins, joins.size),
    }) == link

    invariant every at, join in joins {
      links.has(Holding { team: holding.team, file: join.file })
        and links.get(Holding { team: holding.team, file: file_after(holding.file, joins, at) })
          is some(:joined(by_key, to_file, _))
        and by_key == join.key
        and to_file == join.file
    }

    joins.push(Join { key, file: nearer })
    link = links[Holding { team: holding.team, file: nearer }]
  }

  joins
}
