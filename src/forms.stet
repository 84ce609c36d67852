// Works out which consent forms each participant group needs.
import ./levels { Finding }
import ./study { Activity, Group, Study }
import ./tables { Exposure, Level, SomeNames, Tables, Trigger }

pub data GroupForms { group: Text, forms: List<Text> }

// Lists the groups in the study's order, and each group's forms in the tables' order. `level` is
// that of the whole study.
pub fn required(
  tables: Tables,
  study: Study,
  findings: [Finding],
  level: Level,
) -> List<GroupForms> {
  study.groups.keys()
    .map(group => GroupForms { group, forms: forms_for(tables, study, findings, level, group) })
}

// Asks once about each form, so it can't be listed twice however many activities call for it.
fn forms_for(
  tables: Tables,
  study: Study,
  findings: [Finding],
  level: Level,
  group: Text,
) -> List<Text> {
  taken_part_in = findings.filter(finding => study.activities[finding.activity].groups.has(group))
  tables.forms.keys().filter(form => {
    tables.forms[form].any(trigger => {
      taken_part_in.any(finding => {
        activity = study.activities[finding.activity]
        applies(trigger, study.groups[group], activity, finding.exposure, level)
      })
    })
  })
}

fn applies(
  trigger: Trigger,
  group: Group,
  activity: Activity,
  exposure: Exposure,
  level: Level,
) -> Bool {
  trigger.min_level.rank <= level.rank <= trigger.max_level.rank
    and exposure.rank >= trigger.min_exposure.rank
    and is_met(trigger.populations, population => group.populations.has(population))
    and is_met(trigger.activity_kinds, kind => kind == activity.kind)
    and is_met(trigger.features, feature => activity.features.has(feature))
}

// A condition that's left out is always met.
fn is_met(condition: SomeNames?, is_present: fn(Text) -> Bool) -> Bool {
  names = condition else return true
  names.any(name => is_present(name))
}
