// The changes that can be made to a study's design.
import json { Json }
import ./names
import ./study { Activity, File, Study }
import ./tables { Fields, SomeNames }

pub data InFile { file: Text, name: Text }
pub data InActivity { activity: Text, name: Text }
pub data WholeActivity { activity: Text }

// None of these can raise a study's level.
pub type Change =
  | drop_activity(WholeActivity)
  | exclude_group(InActivity)
  | remove_feature(InActivity)
  | remove_holder(InFile)
  | remove_code(InFile)
  | remove_field(InFile)

pub Change is Json { tag = :member("change") }

// The rule for a revised study: the listed changes are made, and nothing else leaves it but the
// answers and the groups that no activity has any more, and the files that were just those answers.
pub spec fn are_made(fields: Fields, study: Study, changes: Set<Change>, revised: Study) -> Bool {
  opaque

  revised.title == study.title
    and revised.codes == study.codes
    and revised.teams.has_all(study.teams)
    and are_changed_activities(study.activities, changes, revised.activities)
    and (every name: Text {
      revised.groups.get(name)
        == if revised.uses_group(name) { study.groups.get(name) } else { none }
    })
    and (every name, before in study.files {
      revised.files.has(name) == (revised.uses_file(name) or not is_just_answers(fields, before))
    })
    and every name, after in revised.files {
      study.files.get(name) is some(before)
        and are_changed_contents(fields, changes, name, revised.uses_file(name), before, after)
        and are_changed_holders(study.teams, changes, name, before.holders, after.holders)
    }
}

pub spec fn are_changed_activities(
  activities: Map<Text, Activity>,
  changes: Set<Change>,
  revised: Map<Text, Activity>,
) -> Bool {
  opaque

  (every activity: Text {
    revised.has(activity)
      == (activities.has(activity) and not changes.has(:drop_activity(WholeActivity { activity })))
  })
    and every name, after in revised {
      activities.get(name) is some(before) and is_changed_activity(changes, name, before, after)
    }
}

pub spec fn is_changed_activity(
  changes: Set<Change>,
  activity: Text,
  before: Activity,
  after: Activity,
) -> Bool {
  opaque

  after.kind == before.kind and after.files == before.files and every name: Text {
    part = InActivity { activity, name }
    after.groups.has(name) == (before.groups.has(name) and not changes.has(:exclude_group(part)))
      and after.features.has(name)
        == (before.features.has(name) and not changes.has(:remove_feature(part)))
  }
}

pub spec fn are_changed_contents(
  fields: Fields,
  changes: Set<Change>,
  file: Text,
  is_listed: Bool,
  before: File,
  after: File,
) -> Bool {
  opaque

  every name: Text {
    part = InFile { file, name }
    after.fields.has(name)
        == (before.fields.has(name)
          and not changes.has(:remove_field(part))
          and (is_listed or not (fields.sensitive.has(name) or fields.ordinary.has(name))))
      and after.codes.has(name) == (before.codes.has(name) and not changes.has(:remove_code(part)))
  }
}

// If the changes leave a file with one of its holders, it keeps that one and gains no other.
// Failing that, it's with none of the study's teams.
pub spec fn are_changed_holders(
  teams: Set<Text>,
  changes: Set<Change>,
  file: Text,
  before: Set<Text>,
  after: Set<Text>,
) -> Bool {
  opaque

  every name: Text {
    if before.has(name) and not changes.has(:remove_holder(InFile { file, name })) {
      after.has(name) and before.has_all(after)
    } else {
      not (after.has(name) and teams.has(name))
    }
  }
}

// Without its answers, the file could neither identify anyone nor join one code to another.
pub spec fn is_just_answers(fields: Fields, file: File) -> Bool {
  not file.fields.is_empty()
    and (every field in file.fields { fields.sensitive.has(field) or fields.ordinary.has(field) })
    and file.codes.size < 2
}

// Returns the study as it would be after the changes. An activity has to keep at least one group.
// The search for redesigns calls this for every change, so it goes through each part only once.
pub fn apply(fields: Fields, study: Study, changes: [Change]) -> Study {
  claim are_made(fields, study, Set.of(changes), result)
  claim result.funder_level == study.funder_level

  asked = Set.of(changes)
  var revised = Study { ..study, files: Map() }
  change_activities(edit revised.activities, asked)

  used_groups = revised.used_groups()
  revised.groups.retain((name, _) => used_groups.has(name))

  revised.files =
    changed_files(fields, study.files, revised.used_files(), asked, edit revised.teams)
  revised
}

fn change_activities(edit activities: Map<Text, Activity>, asked: Set<Change>) {
  claim are_changed_activities(old activities, asked, activities)

  activities.retain((activity, _) => not asked.has(:drop_activity(WholeActivity { activity })))
  for activity, edit parts in activities { change_activity(activity, edit parts, asked) }
}

fn change_activity(activity: Text, edit parts: Activity, asked: Set<Change>) {
  claim is_changed_activity(asked, activity, old parts, parts)

  groups = parts.groups.filter(name => not asked.has(:exclude_group(InActivity { activity, name })))
  parts.groups = SomeNames.of(groups) else panic("an activity has to keep a group")
  parts.features.retain(name => not asked.has(:remove_feature(InActivity { activity, name })))
}

// `listed` has the files that the remaining activities list. Any custodians are added to
// `team_names`.
fn changed_files(
  fields: Fields,
  files: Map<Text, File>,
  listed: Set<Text>,
  asked: Set<Change>,
  edit team_names: Set<Text>,
) -> Map<Text, File> {
  claim team_names.has_all(old team_names)
  claim every name, before in files {
    result.has(name) == (listed.has(name) or not is_just_answers(fields, before))
  }

  claim every name, after in result {
    files.get(name) is some(before)
      and are_changed_contents(fields, asked, name, listed.has(name), before, after)
      and are_changed_holders(old team_names, asked, name, before.holders, after.holders)
  }

  var changed = Map<Text, File>(), teams = Teams.new(team_names)
  for name, file in files {
    invariant teams.has_looks_of(team_names) and teams.all.has_all(team_names)
    invariant every other, before in files {
      changed.has(other)
        == (not _rest.has(other) and (listed.has(other) or not is_just_answers(fields, before)))
    }

    is_listed = listed.has(name)
    if not is_listed and goes_with_its_answers(fields, file) { continue }
    changed[name] = changed_file(fields, name, file, is_listed, asked, edit teams)
  }

  team_names = teams.all
  changed
}

fn goes_with_its_answers(fields: Fields, file: File) -> Bool {
  claim result == is_just_answers(fields, file)

  file.has_answers(fields)
    and file.fields.all(field => fields.is_answer(field))
    and file.codes.size < 2
}

// Answers go with the last activity that lists them, but the rest of their file may be a key file.
fn changed_file(
  fields: Fields,
  file: Text,
  parts: File,
  is_listed: Bool,
  asked: Set<Change>,
  edit teams: Teams,
) -> File {
  claim teams.looks.has_all(old teams.looks) and teams.all.has_all(old teams.all)
  claim are_changed_contents(fields, asked, file, is_listed, parts, result)
  claim every declared: Set<Text> {
    if (old teams).has_looks_of(declared) {
      are_changed_holders(declared, asked, file, parts.holders, result.holders)
    }
  }

  var holders = parts.holders.filter(name => not asked.has(:remove_holder(InFile { file, name })))
  if holders.is_empty() { holders.add(teams.add_custodian(file)) }

  File {
    fields: parts.fields.filter(name => {
      (is_listed or not fields.is_answer(name))
        and not asked.has(:remove_field(InFile { file, name }))
    }),
    codes: parts.codes.filter(name => not asked.has(:remove_code(InFile { file, name }))),
    holders,
  }
}

// The study's teams, and the custodians that have joined them.
type Teams { all: Set<Text>, looks: Set<Text> }

spec fn Teams.has_looks_of(self, some_teams: Set<Text>) -> Bool {
  every team in some_teams { @looks.has(names.look_of(:team, team)) }
}

fn Teams.new(take all: Set<Text>) -> Teams {
  Teams { looks: Set.of(all.map(team => names.look_of(:team, team))), all }
}

// Each file that loses its last holder gets a custodian of its own, since one custodian for several
// files might be able to join them. Its name never looks like another team's.
fn Teams.add_custodian(edit self, file: Str) -> Text {
  claim not (old @looks).has(names.look_of(:team, result))
  claim @looks.has_all(old @looks) and @all.has_all(old @all)

  wanted = "a new custodian of {file}"
  var name = wanted, number = 1
  while not @looks.add(names.look_of(:team, name)) {
    number += 1
    name = "{wanted} ({number})"
  }

  @all.add(name)
  name
}
