// The changes that can be made to a study's design.
import json { Json }
import ./names
import ./study { Study }
import ./tables { Fields, SomeNames }

pub data InFile { file: Text, name: Text }
pub data InActivity { activity: Text, name: Text }
pub data WholeActivity { activity: Text }

// None of these can raise a study's level.
pub type Change =
  | drop_activity(WholeActivity)
  | exclude_group(InActivity)
  | remove_feature(InActivity)
  | remove_holder(InFile)
  | remove_code(InFile)
  | remove_field(InFile)

pub Change is Json { tag = :member("change") }

pub spec fn drops(changes: [Change], activity: Text) -> Bool {
  any change in changes {
    change is :drop_activity(whole) and whole.activity == activity
  }
}

pub spec fn takes_from(changes: [Change], team: Text, file: Text) -> Bool {
  any change in changes {
    change is :remove_holder(holder) and holder.name == team and holder.file == file
  }
}

// If the changes leave a file with one of its holders, it keeps that one and gains no other.
pub spec fn gains_no_holder(study: Study, changes: [Change], revised: Study) -> Bool {
  every name: Text, team: Text {
    if study.files.get(name) is some(before)
        and revised.files.get(name) is some(after)
        and before.holders.has(team)
        and not takes_from(changes, team, name) {
      after.holders.has(team) and before.holders.has_all(after.holders)
    }
  }
}

// Returns the study as it would be after the changes. Each has to name a file or an activity that's
// still there, and an activity has to keep at least one group.
pub fn apply(fields: Fields, study: Study, changes: [Change]) -> Study {
  claim every name: Text {
    result.activities.has(name) == (study.activities.has(name) and not drops(changes, name))
  }

  claim gains_no_holder(study, changes, result)

  var revised = study
  var team_keys = Set.of(study.teams.map(team => names.look_of(team)))
  for at, change in changes {
    invariant every name: Text {
      revised.activities.has(name)
        == (study.activities.has(name) and not drops(changes[..at], name))
    }

    invariant gains_no_holder(study, changes, revised)

    match change {
      :drop_activity(whole) => revised.activities.retain((name, _) => name != whole.activity)
      :exclude_group(group) => {
        edit activity = revised.activities[group.activity]
        activity.groups = SomeNames.of(without(activity.groups, group.name))
          else panic("an activity has to keep a group")
      }
      :remove_feature(feature) =>
        revised.activities[feature.activity].features.retain(name => name != feature.name)
      :remove_holder(team) => remove_holder(edit revised, edit team_keys, team.file, team.name)
      :remove_code(code) => revised.files[code.file].codes.retain(name => name != code.name)
      :remove_field(field) => revised.files[field.file].fields.retain(name => name != field.name)
    }
  }

  // Groups and answers that no activity uses any more go too, but keys stay.
  used_groups = revised.used_groups()
  used_files = revised.used_files()
  revised.groups.retain((name, _) => used_groups.has(name))
  revised.files.retain(
    (name, _) => used_files.has(name) or not study.files[name].has_answers(fields)
  )
  revised
}

// A file that loses its last holder goes to a custodian of its own. One custodian for several files
// might be able to join them.
fn remove_holder(edit study: Study, edit team_keys: Set<Text>, file: Text, team: Text) {
  var holders = without(study.files[file].holders, team)
  if holders.is_empty() {
    custodian = take_unused_name(edit team_keys, "a new custodian of {file}")
    study.teams.add(custodian)
    holders.add(custodian)
  }

  study.files[file].holders = holders
}

fn take_unused_name(edit taken_keys: Set<Text>, wanted: Str) -> Text {
  var name = Text(wanted), number = 1
  while not taken_keys.add(names.look_of(name)) {
    number += 1
    name = "{wanted} ({number})"
  }

  name
}

fn without(all: Set<Text>, unwanted: Text) -> Set<Text> { all.filter(name => name != unwanted) }
