// Finds sets of design changes that would lower a study's level. One change is often not enough, as
// when a file has both a name and an e-mail address, so each redesign is a whole set.
//
// For each lower level, the search drops the activities that can't reach it. Each approach then
// proposes more than enough changes to the study that remains, and only the needed ones are kept.
import ./changes { Change, InActivity, InFile, WholeActivity }
import ./identity { Reach }
import ./levels { Finding }
import ./linkage { Holding }
import ./pruning
import ./study { File, Study }
import ./tables { Category, Fields, Level, Tables }

part proofs/redesigns

const most_per_level = 5

// `study` is the study after the changes, and `level` is what it would need.
pub data Redesign { level: Level, changes: List<Change>, study: Study }

// What a redesign tries first. Each falls back on removing the identifying fields and then those of
// the combinations, which always leaves the data de-identified.
type Approach =
  | separate_files
  | cut_links
  | remove_names
  | remove_sensitive_fields
  | narrow_activities

// The rule for a redesign: it's the study with its changes applied. Its level is lower, and is
// worked out just as a review's is. It drops no activity that it could keep, and gives no answers
// away.
pub spec fn is_right(tables: Tables, study: Study, redesign: Redesign) -> Bool {
  identical(redesign.study, changes.apply(tables.fields, study, redesign.changes))
    and redesign.level == levels.level_of(tables, redesign.study)
    and redesign.level.rank < levels.level_of(tables, study).rank
    and redesign.study.funder_level == study.funder_level
    and (if study.funder_level is some(asked) { asked.rank <= redesign.level.rank })
    and drops_only_what_it_must(tables, study, redesign.level, redesign.study)
    and keeps_answers_with_their_teams(tables.fields, study, redesign.study)
}

pub spec fn are_few(found: [Redesign]) -> Bool {
  every level: Level { found.count(redesign => redesign.level == level) <= 5 }
}

pub spec fn drops_only_what_it_must(
  tables: Tables,
  study: Study,
  level: Level,
  revised: Study,
) -> Bool {
  not revised.activities.is_empty() and every name: Text {
    if could_keep(tables, study, name, level) { revised.activities.has(name) }
  }
}

// Whether some category at this level or below could take the activity with one of its groups.
pub spec fn could_keep(tables: Tables, study: Study, activity: Text, level: Level) -> Bool {
  any _, category in tables.categories {
    category.level.rank <= level.rank and could_take(study, activity, category)
  }
}

pub spec fn could_take(study: Study, name: Text, category: Category) -> Bool {
  activity = study.activities.get(name) else return false
  category.activity_kinds.has(activity.kind) and any group in activity.groups {
    every population: Text {
      if study.group_has(group, population) { category.populations.has(population) }
    }
  }
}

// Nobody gets answers that they didn't already hold. A file of answers can only change hands once
// no activity lists it and it has none left.
pub spec fn keeps_answers_with_their_teams(fields: Fields, study: Study, revised: Study) -> Bool {
  every name, after in revised.files {
    study.files.get(name) is some(before)
      and if after.has_answers(fields) or (before.has_answers(fields) and revised.uses_file(name)) {
        before.holders.has_all(after.holders)
      }
  }
}

// Gives a few redesigns for each lower level that can be reached, the nearest level first. No
// change of design alters an award, so none goes below the funder's level.
pub fn suggest(tables: Tables, study: Study) -> List<Redesign> {
  claim every redesign in result { is_right(tables, study, redesign) }
  claim are_few(result)

  findings = levels.assess(tables, study, identity.find_reach(tables.fields, study.files))
  current = levels.study_level(study, findings)

  var found = List<Redesign>()
  for target in reverse Level.all {
    invariant every redesign in found { is_right(tables, study, redesign) }
    invariant are_few(found)

    if target.rank >= current.rank or not study.funder_allows(target) { continue }
    for listed in ways_to_reach(tables, study, findings, target) {
      invariant every redesign in found { is_right(tables, study, redesign) }
      invariant are_few(found)

      if found.any(earlier => Set.of(earlier.changes) == Set.of(listed)) { continue }
      redesign = carry_out(tables, study, listed, target)

      // Changes that were chosen for one level can reach a lower one, and take up its places.
      places_taken = found.count(earlier => earlier.level == redesign.level)
      if places_taken < most_per_level { found.push(redesign) }
    }
  }

  found.sorted_by(redesign => -redesign.level.rank)
}

// Gives each approach's changes for reaching the target, or nothing if no activity could remain.
fn ways_to_reach(
  tables: Tables,
  study: Study,
  findings: [Finding],
  target: Level,
) -> List<List<Change>> {
  proved require target is not :full
  proved require every finding in findings { levels.is_right(tables, study, finding) }

  claim every listed in result { is_fair(tables, study, target, listed) }

  drops = drops_for(tables, study, findings, target)
  if drops.size == findings.size { return [] }

  // A file whose answers go with a dropped activity is then a key file like any other.
  remaining = changes.apply(tables.fields, study, drops)
  reach = identity.find_reach(tables.fields, remaining.files)
  var ways = List<List<Change>>()
  for approach in Approach.all {
    invariant every listed in ways { is_fair(tables, study, target, listed) }

    proposed = activity_changes(tables, study, findings, target, approach)
      + data_changes(tables.fields, remaining, reach, approach)
    needed = pruning.only_needed(tables, remaining, proposed, target)
    listed = in_listed_order(study, drops, needed)
    proof chosen_changes_are_fair(tables, study, target, Set.of(drops), remaining, reach, listed)
    ways.push(listed)
  }

  ways
}

fn carry_out(tables: Tables, study: Study, listed: [Change], target: Level) -> Redesign {
  proved require is_fair(tables, study, target, listed)

  claim if target.rank < levels.level_of(tables, study).rank { is_right(tables, study, result) }

  revised = changes.apply(tables.fields, study, listed)
  level = levels.level_of(tables, revised)
  if level.rank > target.rank { panic("the changes were chosen to reach the target") }
  Redesign { level, changes: listed, study: revised }
}

// The changes to activities come first, in the study's order. The rest stay as they were proposed.
fn in_listed_order(study: Study, drops: [Change], needed: [Change]) -> List<Change> {
  claim every change: Change {
    result.has(change) == (drops.has(change) or needed.has(change))
  }

  (drops + needed).sorted_by(change => match change {
    :drop_activity(whole) => place_of(study, whole.activity)
    :exclude_group(part) | :remove_feature(part) => place_of(study, part.activity)
    :remove_holder(_) | :remove_code(_) | :remove_field(_) => study.activities.size
  })
}

fn place_of(study: Study, activity: Text) -> Int {
  study.activities.position(activity) else panic("a change names one of the study's activities")
}

// Drops each activity that no category at the target or below could take.
fn drops_for(tables: Tables, study: Study, findings: [Finding], target: Level) -> List<Change> {
  proved require target is not :full
  proved require every finding in findings { levels.is_right(tables, study, finding) }

  claim (result.size != findings.size)
    == any finding in findings { could_keep(tables, study, finding.activity, target) }
  claim every change in result {
    change is :drop_activity(whole) and not could_keep(tables, study, whole.activity, target)
  }

  var drops = List<Change>()
  for at, finding in findings {
    invariant drops.size <= at
      and (drops.size < at)
        == any done in findings[..at] { could_keep(tables, study, done.activity, target) }
    invariant every change in drops {
      change is :drop_activity(whole) and not could_keep(tables, study, whole.activity, target)
    }

    if finding.level.rank > target.rank and fits_for(tables, study, finding, target).is_empty() {
      drops.push(:drop_activity(WholeActivity { activity: finding.activity }))
    }
  }

  drops
}

// Fits each activity that's above the target to a category, apart from its data. One that fits none
// has been dropped.
fn activity_changes(
  tables: Tables,
  study: Study,
  findings: [Finding],
  target: Level,
  approach: Approach,
) -> List<Change> {
  claim every change in result { change is :exclude_group(_) | :remove_feature(_) }

  var proposed = List<Change>()
  for finding in findings {
    if finding.level.rank <= target.rank { continue }

    // Leaving people out costs a study the most, unless the approach is to leave the data alone.
    fits = fits_for(tables, study, finding, target)
    best = fits.min_by(option => {
      changes_data = approach is :narrow_activities and option.needs_data_changes
      (changes_data, option.excluded.size, option.removed.size, option.needs_data_changes)
    })

    if best is some(option) { proposed.extend(option.removed + option.excluded) }
  }

  proposed
}

// What it would take for an activity to qualify for a category.
type Fit { excluded: List<Change>, removed: List<Change>, needs_data_changes: Bool }

// Gives a fit for each category at the target or below that could take the activity.
fn fits_for(tables: Tables, study: Study, finding: Finding, target: Level) -> List<Fit> {
  claim result.is_empty() == not could_keep(tables, study, finding.activity, target)

  tables.categories.filter_map((_, category) => {
    if category.level.rank > target.rank { return none }
    fit(study, finding, category)
  })
}

// Returns none if the category isn't for this kind of activity, or allows none of its groups.
fn fit(study: Study, finding: Finding, category: Category) -> Fit? {
  claim (result is not none) == could_take(study, finding.activity, category)
  claim if result is some(found) {
    (every change in found.excluded { change is :exclude_group(_) })
      and every change in found.removed { change is :remove_feature(_) }
  }

  name = finding.activity
  activity = study.activities[name]
  groups = activity.groups.filter(
    group => not category.populations.has_all(study.groups[group].populations)
  )
  if not category.activity_kinds.has(activity.kind) or groups.size == activity.groups.size {
    return none
  }

  features = activity.features.difference(category.features)
  Fit {
    excluded: groups.map(group => Change.exclude_group(InActivity { activity: name, name: group })),
    removed: features.map(feature => Change.remove_feature(InActivity {
      activity: name,
      name: feature,
    })),
    needs_data_changes: finding.exposure.rank > category.max_exposure.rank,
  }
}

// Lists more than enough changes to de-identify all the data, with the most wanted first.
fn data_changes(fields: Fields, study: Study, reach: Reach, approach: Approach) -> List<Change> {
  claim every change in result {
    is_fair_to_answers(fields, study, reach, change) and change is not :drop_activity(_)
  }

  // One change to a file of names often protects all the files that are joined to it. Next best
  // is a file with part of a combination.
  combined = fields.combined()
  linked = study.files.keys()
    .filter(name => reach.exposes(fields, name, study.files[name]))
    .sorted_by(name => {
      file = study.files[name]
      (not file.is_file_of_names(fields), not file.fields.has_any(combined))
    })

  preferred = linked.flat_map(name => {
    file = study.files[name]
    match approach {
      :separate_files => separations(fields, name, file, reach)
      :cut_links => file.codes.map(code => Change.remove_code(InFile { file: name, name: code }))
        + field_removals(name, file, fields.linking)
      :remove_sensitive_fields => field_removals(name, file, fields.sensitive)
      :remove_names | :narrow_activities => List<Change>()
    }
  })

  preferred
    + linked.flat_map(name => field_removals(name, study.files[name], fields.identifying))
    + linked.flat_map(name => field_removals(name, study.files[name], combined))
}

// Takes the file from the teams that can identify it. Only a key file can go to a custodian, since
// answers are no use unless one of the study's own teams keeps them.
fn separations(fields: Fields, name: Text, file: File, reach: Reach) -> List<Change> {
  claim every change in result {
    change is :remove_holder(team)
      and team.file == name
      and may_take(fields, name, file, reach, team.name)
  }

  teams = file.holders.filter(team => reach.identifies(fields, Holding { team, file: name }))
  if file.has_answers(fields) and teams.size == file.holders.size { return [] }
  teams.map(team => Change.remove_holder(InFile { file: name, name: team }))
}

fn field_removals(name: Text, file: File, class: Set<Text>) -> List<Change> {
  claim every change in result { change is :remove_field(_) }

  file.fields.intersection(class)
    .map(field => Change.remove_field(InFile { file: name, name: field }))
}
