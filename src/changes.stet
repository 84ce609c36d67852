// The changes that can be made to a study's design.
import json { Json }
import ./names
import ./study { Activity, File, Study }
import ./tables { Fields, SomeNames }

pub data InFile { file: Text, name: Text }
pub data InActivity { activity: Text, name: Text }
pub data WholeActivity { activity: Text }

// None of these can raise a study's level.
pub type Change =
  | drop_activity(WholeActivity)
  | exclude_group(InActivity)
  | remove_feature(InActivity)
  | remove_holder(InFile)
  | remove_code(InFile)
  | remove_field(InFile)

pub Change is Json { tag = :member("change") }

// The rule for a revised study: the listed changes are made, and nothing else leaves it but the
// answers and the groups that no activity has any more, and the files that were just those answers.
pub spec fn are_made(fields: Fields, study: Study, changes: Set<Change>, revised: Study) -> Bool {
  opaque

  revised.title == study.title
    and revised.codes == study.codes
    and revised.teams.has_all(study.teams)
    and are_changed_activities(study.activities, changes, revised.activities)
    and (every name: Text {
      revised.groups.get(name)
        == if revised.uses_group(name) { study.groups.get(name) } else { none }
    })
    and (every name, before in study.files {
      revised.files.has(name) == (revised.uses_file(name) or not is_just_answers(fields, before))
    })
    and every name, after in revised.files {
      study.files.get(name) is some(before)
        and are_changed_contents(fields, changes, name, revised.uses_file(name), before, after)
        and are_changed_holders(study.teams, changes, name, before.holders, after.holders)
    }
}

pub spec fn are_changed_activities(
  activities: Map<Text, Activity>,
  changes: Set<Change>,
  revised: Map<Text, Activity>,
) -> Bool {
  opaque

  (every activity: Text {
    revised.has(activity)
      == (activities.has(activity) and not changes.has(:drop_activity(WholeActivity { activity })))
  })
    and every name, after in revised {
      activities.get(name) is some(before) and is_changed_activity(changes, name, before, after)
    }
}

pub spec fn is_changed_activity(
  changes: Set<Change>,
  activity: Text,
  before: Activity,
  after: Activity,
) -> Bool {
  opaque

  after.kind == before.kind and after.files == before.files and every name: Text {
    part = InActivity { activity, name }
    after.groups.has(name) == (before.groups.has(name) and not changes.has(:exclude_group(part)))
      and after.features.has(name)
        == (before.features.has(name) and not changes.has(:remove_feature(part)))
  }
}

pub spec fn are_changed_contents(
  fields: Fields,
  changes: Set<Change>,
  file: Text,
  is_listed: Bool,
  before: File,
  after: File,
) -> Bool {
  opaque

  every name: Text {
    part = InFile { file, name }
    after.fields.has(name)
        == (before.fields.has(name)
          and not changes.has(:remove_field(part))
          and (is_listed or not (fields.sensitive.has(name) or fields.ordinary.has(name))))
      and after.codes.has(name) == (before.codes.has(name) and not changes.has(:remove_code(part)))
  }
}

// If the changes leave a file with one of its holders, it keeps that one and gains no other.
// Failing that, it's with none of the study's teams.
pub spec fn are_changed_holders(
  teams: Set<Text>,
  changes: Set<Change>,
  file: Text,
  before: Set<Text>,
  after: Set<Text>,
) -> Bool {
  opaque

  every name: Text {
    if before.has(name) and not changes.has(:remove_holder(InFile { file, name })) {
      after.has(name) and before.has_all(after)
    } else {
      not (after.has(name) and teams.has(name))
    }
  }
}

// Without its answers, the file could neither identify anyone nor join one code to another.
pub spec fn is_just_answers(fields: Fields, file: File) -> Bool {
  not file.fields.is_empty()
    and (every field in file.fields { fields.sensitive.has(field) or fields.ordinary.has(field) })
    and file.codes.size < 2
}

// Returns the study as it would be after the changes. An activity has to keep at least one group.
// The search for redesigns calls this for every change, so it goes through each part only once.
pub fn apply(fields: Fields, study: Study, changes: [Change]) -> Study {
  claim are_made(fields, study, Set.of(changes), result)
  claim result.funder_level == study.funder_level

  asked = Set.of(changes)
  var revised = Study { ..study, files: Map() }
  change_activities(edit revised.activities, asked)

  used_groups = revised.used_groups()
  revised.groups.retain((name, _) => used_groups.has(name))

  used_files = revised.used_files()
  var team_keys = Set.of(study.teams.map(team => names.look_of(:team, team)))
  for file, parts in study.files {
    invariant revised.teams.has_all(study.teams)
    invariant every team in study.teams { team_keys.has(names.look_of(:team, team)) }
    invariant every name, before in study.files {
      revised.files.has(name)
        == (not _rest.has(name) and (used_files.has(name) or not is_just_answers(fields, before)))
    }

    invariant every name, after in revised.files {
      study.files.get(name) is some(before)
        and are_changed_contents(fields, asked, name, used_files.has(name), before, after)
        and are_changed_holders(study.teams, asked, name, before.holders, after.holders)
    }

    // Answers go with the last activity that lists them, but the rest of their file may be a key.
    is_listed = used_files.has(file)
    if not is_listed and goes_with_its_answers(fields, parts) { continue }

    var holders = parts.holders.filter(name => not asked.has(:remove_holder(InFile { file, name })))

    // A file that loses its last holder goes to a custodian of its own. One custodian for several
    // files might be able to join them.
    if holders.is_empty() {
      custodian = take_unused_name(edit team_keys, "a new custodian of {file}")
      revised.teams.add(custodian)
      holders.add(custodian)
    }

    changed = File {
      fields: parts.fields.filter(name => {
        (is_listed or not fields.is_answer(name))
          and not asked.has(:remove_field(InFile { file, name }))
      }),
      codes: parts.codes.filter(name => not asked.has(:remove_code(InFile { file, name }))),
      holders,
    }

    prove are_changed_contents(fields, asked, file, is_listed, parts, changed)
    prove are_changed_holders(study.teams, asked, file, parts.holders, changed.holders)
    revised.files[file] = changed
  }

  revised
}

fn goes_with_its_answers(fields: Fields, file: File) -> Bool {
  claim result == is_just_answers(fields, file)

  file.has_answers(fields)
    and file.fields.all(field => fields.is_answer(field))
    and file.codes.size < 2
}

fn change_activities(edit activities: Map<Text, Activity>, asked: Set<Change>) {
  claim are_changed_activities(old activities, asked, activities)

  activities.retain((activity, _) => not asked.has(:drop_activity(WholeActivity { activity })))
  for activity, edit parts in activities { change_activity(activity, edit parts, asked) }
}

fn change_activity(activity: Text, edit parts: Activity, asked: Set<Change>) {
  claim is_changed_activity(asked, activity, old parts, parts)

  groups = parts.groups.filter(name => not asked.has(:exclude_group(InActivity { activity, name })))
  parts.groups = SomeNames.of(groups) else panic("an activity has to keep a group")
  parts.features.retain(name => not asked.has(:remove_feature(InActivity { activity, name })))
}

fn take_unused_name(edit taken_keys: Set<Text>, wanted: Str) -> Text {
  claim not (old taken_keys).has(names.look_of(:team, result))
  claim taken_keys.has_all(old taken_keys)

  var name = Text(wanted), number = 1
  while not taken_keys.add(names.look_of(:team, name)) {
    number += 1
    name = "{wanted} ({number})"
  }

  name
}
