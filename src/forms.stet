// Works out which consent forms each participant group needs.
import ./levels { Finding }
import ./study { Study }
import ./tables { Level, SomeNames, Tables, Trigger }

pub data GroupForms { group: Text, forms: List<Text> }

// The rule: a group needs a form if an activity that it takes part in sets off one of its triggers.
pub spec fn is_required(
  tables: Tables,
  study: Study,
  findings: [Finding],
  level: Level,
  group: Text,
  form: Text,
) -> Bool {
  tables.forms.get(form) is some(triggers) and any trigger in triggers {
    any finding in findings { sets_off(trigger, study, finding, level, group) }
  }
}

pub spec fn sets_off(
  trigger: Trigger,
  study: Study,
  finding: Finding,
  level: Level,
  group: Text,
) -> Bool {
  activity = study.activities.get(finding.activity) else return false
  activity.groups.has(group)
    and trigger.min_level.rank <= level.rank
    and level.rank <= trigger.max_level.rank
    and trigger.min_exposure.rank <= finding.exposure.rank
    and (if trigger.activity_kinds is some(kinds) { kinds.has(activity.kind) })
    and (if trigger.features is some(features) {
      any name in features { activity.features.has(name) }
    })
    and (if trigger.populations is some(populations) {
      any name in populations { study.group_has(group, name) }
    })
}

// Each required form is listed exactly once, and no other is listed.
pub spec fn is_right(
  tables: Tables,
  study: Study,
  findings: [Finding],
  level: Level,
  entry: GroupForms,
) -> Bool {
  every form: Text {
    entry.forms.count_of(form)
      == if is_required(tables, study, findings, level, entry.group, form) { 1 } else { 0 }
  }
}

// Every group is listed, with just the forms that it needs.
pub spec fn are_right(
  tables: Tables,
  study: Study,
  findings: [Finding],
  level: Level,
  entries: [GroupForms],
) -> Bool {
  entries.map(entry => entry.group) == study.groups.keys()
    and every entry in entries { is_right(tables, study, findings, level, entry) }
}

// Lists the groups in the study's order, and each group's forms in the tables' order. `level` is
// that of the whole study.
pub fn required(
  tables: Tables,
  study: Study,
  findings: [Finding],
  level: Level,
) -> List<GroupForms> {
  claim are_right(tables, study, findings, level, result)

  study.groups.keys().map(group => forms_for(tables, study, findings, level, group))
}

// Asks once about each form, so it can't be listed twice however many activities call for it.
fn forms_for(
  tables: Tables,
  study: Study,
  findings: [Finding],
  level: Level,
  group: Text,
) -> GroupForms {
  claim result.group == group and is_right(tables, study, findings, level, result)

  var forms = List<Text>()
  for form, triggers in tables.forms {
    invariant every other: Text {
      forms.count_of(other)
        == if not _rest.has(other) and is_required(tables, study, findings, level, group, other) {
          1
        } else {
          0
        }
    }

    if triggers.any(trigger => is_set_off(trigger, study, findings, level, group)) {
      forms.push(form)
    }
  }

  GroupForms { group, forms }
}

fn is_set_off(
  trigger: Trigger,
  study: Study,
  findings: [Finding],
  level: Level,
  group: Text,
) -> Bool {
  claim result == any finding in findings { sets_off(trigger, study, finding, level, group) }

  if not trigger.min_level.rank <= level.rank <= trigger.max_level.rank { return false }
  populations = study.groups[group].populations
  if not is_met(trigger.populations, name => populations.has(name)) { return false }

  for at, finding in findings {
    invariant every earlier in findings[..at] {
      not sets_off(trigger, study, earlier, level, group)
    }

    activity = study.activities[finding.activity]
    applies = activity.groups.has(group)
      and finding.exposure.rank >= trigger.min_exposure.rank
      and is_met(trigger.activity_kinds, kind => kind == activity.kind)
      and is_met(trigger.features, feature => activity.features.has(feature))
    if applies { return true }
  }

  false
}

// A condition that's left out is always met.
fn is_met(condition: SomeNames?, is_present: fn(Text) -> Bool) -> Bool {
  names = condition else return true
  names.any(name => is_present(name))
}
