// Why a redesign drops no activity that it could keep, and gives no answers away. Each proposed
// change is fair by itself, so it doesn't matter which of them turn out to be needed.
part of redesigns

// Whatever study these changes give, it has all the activities that it could, and nobody in it
// gains answers.
spec fn is_fair(tables: Tables, study: Study, target: Level, listed: [Change]) -> Bool {
  opaque

  every made: Set<Change>, revised: Study {
    if has_just(made, listed) and changes.are_made(tables.fields, study, made, revised) {
      drops_only_what_it_must(tables, study, target, revised)
        and keeps_answers_with_their_teams(tables.fields, study, revised)
    }
  }
}

spec fn has_just(made: Set<Change>, listed: [Change]) -> Bool {
  every change: Change { made.has(change) == listed.has(change) }
}

spec fn is_fair_to_activities(tables: Tables, study: Study, target: Level, change: Change) -> Bool {
  if change is :drop_activity(whole) { not could_keep(tables, study, whole.activity, target) }
}

spec fn is_fair_to_answers(fields: Fields, study: Study, reach: Reach, change: Change) -> Bool {
  if change is :remove_holder(team) and study.files.get(team.file) is some(file) {
    may_take(fields, team.file, file, reach, team.name)
  }
}

// Answers are only taken from teams that can identify them, and only if another holder can't.
spec fn may_take(fields: Fields, name: Text, file: File, reach: Reach, team: Text) -> Bool {
  if file.has_answers(fields) {
    reach.identifies(fields, Holding { team, file: name }) and any other in file.holders {
      not reach.identifies(fields, Holding { team: other, file: name })
    }
  }
}

proof fn chosen_changes_are_fair(
  tables: Tables,
  study: Study,
  target: Level,
  drops: Set<Change>,
  remaining: Study,
  reach: Reach,
  listed: [Change],
) {
  require any name: Text { could_keep(tables, study, name, target) }
  require every change in drops { change is :drop_activity(_) and listed.has(change) }
  require every change in listed { is_fair_to_activities(tables, study, target, change) }
  require every change in listed { is_fair_to_answers(tables.fields, remaining, reach, change) }
  require changes.are_made(tables.fields, study, drops, remaining)

  claim is_fair(tables, study, target, listed)

  prove every made: Set<Change>, revised: Study {
    if has_just(made, listed) and changes.are_made(tables.fields, study, made, revised) {
      drops_only_what_it_must(tables, study, target, revised)
        and keeps_answers_with_their_teams(tables.fields, study, revised)
    }
  } by {
    if has_just(made, listed) and changes.are_made(tables.fields, study, made, revised) {
      fair_changes_keep_activities(tables, study, target, made, revised)
      fair_changes_keep_answers(tables.fields, study, drops, remaining, reach, made, revised)
    }
  }
}

proof fn fair_changes_keep_activities(
  tables: Tables,
  study: Study,
  target: Level,
  made: Set<Change>,
  revised: Study,
) {
  require any name: Text { could_keep(tables, study, name, target) }
  require every change in made { is_fair_to_activities(tables, study, target, change) }
  require changes.are_made(tables.fields, study, made, revised)

  claim drops_only_what_it_must(tables, study, target, revised)
}

// The changes were chosen for the study that remains after the drops. The redesign makes all of
// those drops, so any file that it still lists had its answers there too.
proof fn fair_changes_keep_answers(
  fields: Fields,
  study: Study,
  drops: Set<Change>,
  remaining: Study,
  reach: Reach,
  made: Set<Change>,
  revised: Study,
) {
  require every change in drops { change is :drop_activity(_) and made.has(change) }
  require every change in made { is_fair_to_answers(fields, remaining, reach, change) }
  require changes.are_made(fields, study, drops, remaining)
  require changes.are_made(fields, study, made, revised)

  claim keeps_answers_with_their_teams(fields, study, revised)

  more_drops_list_no_more(study, drops, remaining, made, revised)
  prove every name, after in revised.files {
    if after.has_answers(fields) {
      revised.uses_file(name) and study.files[name].has_answers(fields)
    }
  } by {
    answers_stay_only_if_listed(
      fields,
      made,
      name,
      revised.uses_file(name),
      study.files[name],
      after,
    )
  }

  prove every name, before in study.files {
    if before.has_answers(fields) and revised.uses_file(name) {
      before.holders.has_all(revised.files[name].holders)
    }
  } by {
    if before.has_answers(fields) and revised.uses_file(name) {
      answers_keep_a_holder(
        fields,
        study.teams,
        drops,
        made,
        reach,
        name,
        before,
        remaining.files[name],
        revised.files[name],
      )
    }
  }
}

proof fn more_drops_list_no_more(
  study: Study,
  drops: Set<Change>,
  remaining: Study,
  made: Set<Change>,
  revised: Study,
) {
  require made.has_all(drops)
  require changes.are_changed_activities(study.activities, drops, remaining.activities)
  require changes.are_changed_activities(study.activities, made, revised.activities)

  claim every name: Text {
    if revised.uses_file(name) { remaining.uses_file(name) }
  }

  prove every name, after in revised.activities {
    remaining.activities.get(name) is some(kept) and kept.files.has_all(after.files)
  }
}

proof fn answers_stay_only_if_listed(
  fields: Fields,
  made: Set<Change>,
  file: Text,
  is_listed: Bool,
  before: File,
  after: File,
) {
  require changes.are_changed_contents(fields, made, file, is_listed, before, after)

  claim if after.has_answers(fields) { is_listed and before.has_answers(fields) }
}

// The drops leave a listed file as it was, and a fair change can't take it from all its holders.
proof fn answers_keep_a_holder(
  fields: Fields,
  teams: Set<Text>,
  drops: Set<Change>,
  made: Set<Change>,
  reach: Reach,
  file: Text,
  before: File,
  remaining: File,
  after: File,
) {
  require before.has_answers(fields)
  require every change in drops { change is :drop_activity(_) }
  require changes.are_changed_contents(fields, drops, file, true, before, remaining)
  require changes.are_changed_holders(teams, drops, file, before.holders, remaining.holders)
  require changes.are_changed_holders(teams, made, file, before.holders, after.holders)
  require every name: Text {
    if made.has(:remove_holder(InFile { file, name })) {
      may_take(fields, file, remaining, reach, name)
    }
  }

  claim before.holders.has_all(after.holders)

  // The drops leave it at least one holder, so they give it no other.
  first = before.holders.keys()[0]
  prove not drops.has(:remove_holder(InFile { file, name: first }))
}
