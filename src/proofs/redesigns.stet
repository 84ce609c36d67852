// Why a redesign drops no activity that it could keep, and gives no answers away. Each proposed
// change is fair by itself, so it doesn't matter which of them turn out to be needed.
part of redesigns

spec fn is_fair_to_activities(tables: Tables, study: Study, target: Level, change: Change) -> Bool {
  if change is :drop_activity(whole) { not could_keep(tables, study, whole.activity, target) }
}

spec fn is_fair_to_answers(fields: Fields, study: Study, reach: Reach, change: Change) -> Bool {
  if change is :remove_holder(team) and study.files.get(team.file) is some(file) {
    may_take(fields, team.file, file, reach, team.name)
  }
}

// Answers are only taken from teams that can identify them, and only if another holder can't.
spec fn may_take(fields: Fields, name: Text, file: File, reach: Reach, team: Text) -> Bool {
  if file.has_answers(fields) {
    reach.identifies(fields, Holding { team, file: name }) and any other in file.holders {
      not reach.identifies(fields, Holding { team: other, file: name })
    }
  }
}

proof fn fair_changes_keep_activities(
  tables: Tables,
  study: Study,
  target: Level,
  redesign: Redesign,
) {
  require redesign.level.rank <= target.rank
  require any name: Text { could_keep(tables, study, name, target) }
  require every change in redesign.changes { is_fair_to_activities(tables, study, target, change) }
  require changes.are_made(tables.fields, study, Set.of(redesign.changes), redesign.study)

  claim drops_only_what_it_must(tables, study, redesign)
}

// The changes were chosen for `left`, which is the study after the drops. The redesign makes all of
// those drops, so any file that it still lists had its answers in `left` too.
proof fn fair_changes_keep_answers(
  fields: Fields,
  study: Study,
  drops: [Change],
  left: Study,
  reach: Reach,
  redesign: Redesign,
) {
  require every change in drops { change is :drop_activity(_) and redesign.changes.has(change) }
  require every change in redesign.changes { is_fair_to_answers(fields, left, reach, change) }
  require changes.are_made(fields, study, Set.of(drops), left)
  require changes.are_made(fields, study, Set.of(redesign.changes), redesign.study)

  claim keeps_answers_with_their_teams(fields, study, redesign.study)

  (revised, made) = (redesign.study, Set.of(redesign.changes))
  more_drops_list_no_more(study, Set.of(drops), left, made, revised)
  prove every name, after in revised.files {
    if after.has_answers(fields) {
      revised.uses_file(name) and study.files[name].has_answers(fields)
    }
  } by {
    answers_stay_only_if_listed(
      fields,
      made,
      name,
      revised.uses_file(name),
      study.files[name],
      after,
    )
  }

  prove every name, before in study.files {
    if before.has_answers(fields) and revised.uses_file(name) {
      before.holders.has_all(revised.files[name].holders)
    }
  } by {
    if before.has_answers(fields) and revised.uses_file(name) {
      answers_keep_a_holder(
        fields,
        study.teams,
        Set.of(drops),
        made,
        reach,
        name,
        before,
        left.files[name],
        revised.files[name],
      )
    }
  }
}

proof fn more_drops_list_no_more(
  study: Study,
  drops: Set<Change>,
  left: Study,
  made: Set<Change>,
  revised: Study,
) {
  require made.has_all(drops)
  require changes.are_changed_activities(study.activities, drops, left.activities)
  require changes.are_changed_activities(study.activities, made, revised.activities)

  claim every name: Text {
    if revised.uses_file(name) { left.uses_file(name) }
  }

  prove every name, after in revised.activities {
    left.activities.get(name) is some(kept) and kept.files.has_all(after.files)
  }
}

proof fn answers_stay_only_if_listed(
  fields: Fields,
  made: Set<Change>,
  file: Text,
  is_listed: Bool,
  before: File,
  after: File,
) {
  require changes.are_changed_contents(fields, made, file, is_listed, before, after)

  claim if after.has_answers(fields) { is_listed and before.has_answers(fields) }
}

// The drops leave a listed file as it was, and a fair change can't take it from all its holders.
proof fn answers_keep_a_holder(
  fields: Fields,
  teams: Set<Text>,
  drops: Set<Change>,
  made: Set<Change>,
  reach: Reach,
  file: Text,
  before: File,
  left: File,
  after: File,
) {
  require before.has_answers(fields)
  require every change in drops { change is :drop_activity(_) }
  require changes.are_changed_contents(fields, drops, file, true, before, left)
  require changes.are_changed_holders(teams, drops, file, before.holders, left.holders)
  require changes.are_changed_holders(teams, made, file, before.holders, after.holders)
  require every name: Text {
    if made.has(:remove_holder(InFile { file, name })) { may_take(fields, file, left, reach, name) }
  }

  claim before.holders.has_all(after.holders)

  // The drops leave it at least one holder, so they give it no other.
  first = before.holders.keys()[0]
  prove not drops.has(:remove_holder(InFile { file, name: first }))
}
