// The changes that can be made to a study's design.
import json { Json }
import ./names
import ./study { Activity, File, Study }
import ./tables { Fields, SomeNames }

pub data InFile { file: Text, name: Text }
pub data InActivity { activity: Text, name: Text }
pub data WholeActivity { activity: Text }

// None of these can raise a study's level.
pub type Change =
  | drop_activity(WholeActivity)
  | exclude_group(InActivity)
  | remove_feature(InActivity)
  | remove_holder(InFile)
  | remove_code(InFile)
  | remove_field(InFile)

pub Change is Json { tag = :member("change") }

pub spec fn drops(changes: [Change], activity: Text) -> Bool {
  any change in changes {
    change is :drop_activity(whole) and whole.activity == activity
  }
}

pub spec fn takes_from(changes: [Change], team: Text, file: Text) -> Bool {
  any change in changes {
    change is :remove_holder(holder) and holder.name == team and holder.file == file
  }
}

// If the changes leave a file with one of its holders, it keeps that one and gains no other.
pub spec fn gains_no_holder(study: Study, changes: [Change], revised: Study) -> Bool {
  every name: Text, team: Text {
    if study.files.get(name) is some(before)
        and revised.files.get(name) is some(after)
        and before.holders.has(team)
        and not takes_from(changes, team, name) {
      after.holders.has(team) and before.holders.has_all(after.holders)
    }
  }
}

// The rule for a revised study: the listed changes are made, and nothing else leaves it but the
// answers and the groups that no activity has any more, and the files that only mattered for those
// answers.
pub spec fn are_made(fields: Fields, study: Study, changes: [Change], revised: Study) -> Bool {
  opaque

  revised.title == study.title
    and revised.codes == study.codes
    and revised.teams.has_all(study.teams)
    and (every name, after in revised.activities {
      study.activities.get(name) is some(before)
        and is_changed_activity(changes, name, before, after)
    })
    and (every name: Text {
      revised.groups.get(name)
        == if revised.uses_group(name) { study.groups.get(name) } else { none }
    })
    and (every name: Text {
      revised.files.has(name)
        == (study.files.get(name) is some(before)
          and (revised.uses_file(name) or not is_just_answers(fields, before)))
    })
    and every name, after in revised.files {
      study.files.get(name) is some(before)
        and is_changed_file(fields, study, changes, name, revised.uses_file(name), before, after)
    }
}

pub spec fn is_changed_activity(
  changes: [Change],
  activity: Text,
  before: Activity,
  after: Activity,
) -> Bool {
  after.kind == before.kind and after.files == before.files and every name: Text {
    part = InActivity { activity, name }
    after.groups.has(name) == (before.groups.has(name) and not changes.has(:exclude_group(part)))
      and after.features.has(name)
        == (before.features.has(name) and not changes.has(:remove_feature(part)))
  }
}

pub spec fn is_changed_file(
  fields: Fields,
  study: Study,
  changes: [Change],
  file: Text,
  is_listed: Bool,
  before: File,
  after: File,
) -> Bool {
  every name: Text {
    part = InFile { file, name }
    after.fields.has(name)
        == (before.fields.has(name)
          and not changes.has(:remove_field(part))
          and (is_listed or not (fields.sensitive.has(name) or fields.ordinary.has(name))))
      and after.codes.has(name) == (before.codes.has(name) and not changes.has(:remove_code(part)))
      and if study.teams.has(name) {
        after.holders.has(name)
          == (before.holders.has(name) and not changes.has(:remove_holder(part)))
      }
  }
}

// Without its answers, the file could neither identify anyone nor join one code to another.
pub spec fn is_just_answers(fields: Fields, file: File) -> Bool {
  not file.fields.is_empty()
    and (every field in file.fields { fields.sensitive.has(field) or fields.ordinary.has(field) })
    and file.codes.size < 2
}

// Returns the study as it would be after the changes. An activity has to keep at least one group.
// The search for redesigns calls this for every change, so it goes through each part only once.
pub fn apply(fields: Fields, study: Study, changes: [Change]) -> Study {
  claim every name: Text {
    result.activities.has(name) == (study.activities.has(name) and not drops(changes, name))
  }

  claim are_made(fields, study, changes, result)
  claim gains_no_holder(study, changes, result)
  claim result.funder_level == study.funder_level

  asked = Set.of(changes)
  var revised = Study { ..study, files: Map() }
  revised.activities.retain((activity, _) => not asked.has(:drop_activity(WholeActivity {
    activity,
  })))

  for activity, edit parts in revised.activities { change_activity(activity, edit parts, asked) }

  used_groups = revised.used_groups()
  revised.groups.retain((name, _) => used_groups.has(name))

  used_files = revised.used_files()
  var team_keys = Set.of(study.teams.map(team => names.look_of(:team, team)))
  for file, parts in study.files {
    invariant gains_no_holder(study, changes, revised)

    // Answers go with the last activity that lists them, but the rest of their file may be a key.
    is_listed = used_files.has(file)
    if not is_listed and goes_with_its_answers(fields, parts) { continue }

    var holders = parts.holders.filter(name => not asked.has(:remove_holder(InFile { file, name })))

    // A file that loses its last holder goes to a custodian of its own. One custodian for several
    // files might be able to join them.
    if holders.is_empty() {
      custodian = take_unused_name(edit team_keys, "a new custodian of {file}")
      revised.teams.add(custodian)
      holders.add(custodian)
    }

    revised.files[file] = File {
      fields: parts.fields.filter(name => {
        (is_listed or not fields.is_answer(name))
          and not asked.has(:remove_field(InFile { file, name }))
      }),
      codes: parts.codes.filter(name => not asked.has(:remove_code(InFile { file, name }))),
      holders,
    }
  }

  revised
}

fn goes_with_its_answers(fields: Fields, file: File) -> Bool {
  file.has_answers(fields)
    and file.fields.all(field => fields.is_answer(field))
    and file.codes.size < 2
}

fn change_activity(activity: Text, edit parts: Activity, asked: Set<Change>) {
  groups = parts.groups.filter(name => not asked.has(:exclude_group(InActivity { activity, name })))
  parts.groups = SomeNames.of(groups) else panic("an activity has to keep a group")
  parts.features.retain(name => not asked.has(:remove_feature(InActivity { activity, name })))
}

fn take_unused_name(edit taken_keys: Set<Text>, wanted: Str) -> Text {
  var name = Text(wanted), number = 1
  while not taken_keys.add(names.look_of(:team, name)) {
    number += 1
    name = "{wanted} ({number})"
  }

  name
}
