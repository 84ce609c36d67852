// Why a redesign drops no activity that it could keep, and gives no answers away. Each proposed
// change is fair by itself, so it doesn't matter which of them turn out to be needed.
part of redesigns

spec fn is_fair_to_activities(tables: Tables, study: Study, target: Level, change: Change) -> Bool {
  if change is :drop_activity(whole) { not could_keep(tables, study, whole.activity, target) }
}

spec fn is_fair_to_answers(fields: Fields, study: Study, reach: Reach, change: Change) -> Bool {
  if change is :remove_holder(team) and study.files.get(team.file) is some(file) {
    may_take(fields, team.file, file, reach, team.name)
  }
}

// Answers are only taken from teams that can identify them, and only if another holder can't.
spec fn may_take(fields: Fields, name: Text, file: File, reach: Reach, team: Text) -> Bool {
  if file.has_answers(fields) {
    reach.identifies(fields, Holding { team, file: name }) and any other in file.holders {
      not reach.identifies(fields, Holding { team: other, file: name })
    }
  }
}

proof fn fair_changes_keep_the_rules(
  tables: Tables,
  study: Study,
  reach: Reach,
  target: Level,
  redesign: Redesign,
) {
  require redesign.level.rank <= target.rank
  require any name: Text { could_keep(tables, study, name, target) }
  require every change in redesign.changes {
    is_fair_to_activities(tables, study, target, change)
      and is_fair_to_answers(tables.fields, study, reach, change)
  }

  require every name: Text {
    redesign.study.activities.has(name)
      == (study.activities.has(name) and not changes.drops(redesign.changes, name))
  }

  require changes.gains_no_holder(study, redesign.changes, redesign.study)

  claim drops_only_what_it_must(tables, study, redesign)
  claim keeps_answers_with_their_teams(tables.fields, study, redesign.study)
}
