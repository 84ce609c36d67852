// Works out which teams can join which files to names.
import ./study { File }
import ./tables { Fields }

// One team's copy of one file.
pub data Holding { team: Text, file: Text }

// How a team gets from a file to names: the file has them, or it shares a key with one that's fewer
// joins away from them.
pub type Link = has_names | joined(key: Text, nearer: Text, joins: Size)

// The holdings that their teams can join to names.
pub type Links = Map<Holding, Link>

// Searches outward from the files that have names, so each link leads to them by the fewest joins.
pub fn trace_links(fields: Fields, files: Map<Text, File>) -> Links {
  var links = Links(), queue = List<Holding>()
  for name, file in files {
    if not file.has_names(fields) { continue }
    for team in file.holders {
      links[Holding { team, file: name }] = :has_names
      queue.push(Holding { team, file: name })
    }
  }

  // A key is taken out once it's been followed, so a code that many files share is followed once.
  var unfollowed = files_by_key(fields, files), next = 0
  while next < queue.size {
    Holding { team, file: nearer } = copy queue[next]
    joins = links[queue[next]].joins() + 1
    for key in keys(fields, files[nearer]) {
      for name in unfollowed.swap_remove((team, key)) else [] {
        holding = Holding { team, file: name }
        if links.has(holding) { continue }
        links[holding] = :joined(key, nearer, joins)
        queue.push(holding)
      }
    }

    next += 1
  }

  links
}

fn Link.joins(self) -> Size {
  if self is :joined(_, _, joins) { joins } else { 0 }
}

// What a file can be joined by. Identifying fields aren't needed, as a file with one has names.
fn keys(fields: Fields, file: File) -> Set<Text> {
  file.codes.union(file.fields.intersection(fields.linking))
}

// Lists the files that each team holds with each key.
fn files_by_key(fields: Fields, files: Map<Text, File>) -> Map<(Text, Text), List<Text>> {
  var index = Map<(Text, Text), List<Text>>()
  for name, file in files {
    for key in keys(fields, file) {
      for team in file.holders { index.get_or_insert((team, key), []).push(name) }
    }
  }

  index
}

// One join on the way to names: by this key, to this file.
pub data Join { key: Text, file: Text }

// Returns the joins that lead from the holding to a file with names, or none if its team has no
// way.
pub fn route(links: Links, holding: Holding) -> List<Join>? {
  var link = try links.get(holding), joins = List<Join>()
  while link is :joined(key, nearer, _) {
    joins.push(Join { key, file: nearer })
    link = links[Holding { team: holding.team, file: nearer }]
  }

  joins
}
