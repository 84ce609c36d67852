// A planned study, as its researchers describe it. Only the funder's level is optional, since
// leaving out any other part could lower the level unnoticed.
import json { Json }
import ./names { Kind }
import ./tables { Fields, Level, SomeNames, Tables }

pub data Group { populations: SomeNames }

pub data File {
  fields: Set<Text>,
  codes: Set<Text>,    // Two files that have the same code can be joined, row by row.
  holders: SomeNames,  // The teams that can read it.
}

pub data Activity {
  kind: Text,
  groups: SomeNames,
  features: Set<Text>,
  files: Set<Text>,  // Every file that has data from this activity.
}

pub data Study {
  title: Text,
  teams: Set<Text>,
  codes: Set<Text>,
  groups: Map<Text, Group>,
  files: Map<Text, File>,
  activities: Map<Text, Activity>,
  funder_level: Level? = none,  // The review that the award asks for, if it names one.
}

pub Study is Json

pub type StudyError =
  | no_activities
  | code_is_a_field(Text)
  | unused_group(Text)
  | unreviewed_file(Text)

pub StudyError is Shown {
  fn text(self) -> Text {
    match self {
      :no_activities => "the study has no activities"
      :code_is_a_field(code) => "code \"{code}\" is a field in the tables, so list it as a field"
      :unused_group(group) => "group \"{group}\" takes part in no activity"
      :unreviewed_file(file) => "file \"{file}\" has answers, but no activity lists it"
    }
  }
}

internal fn File.has_identifying_field(self, fields: Fields) -> Bool {
  @fields.has_any(fields.identifying)
}

// A file of names has an identifying field or a whole combination, so that anyone who holds it can
// identify it.
internal fn File.is_file_of_names(self, fields: Fields) -> Bool {
  @has_identifying_field(fields)
    or fields.combinations.any((_, combination) => @has_whole(combination))
}

internal fn File.has_whole(self, combination: [Text]) -> Bool {
  combination.all(field => @fields.has(field))
}

internal fn File.is_sensitive(self, fields: Fields) -> Bool { @fields.has_any(fields.sensitive) }

// A file with no answers only has names, indirect fields and codes, as a contact list does, or a
// key file, which ties codes to names.
internal fn File.has_answers(self, fields: Fields) -> Bool {
  claim result == any field in @fields { fields.sensitive.has(field) or fields.ordinary.has(field) }

  @is_sensitive(fields) or @fields.has_any(fields.ordinary)
}

// Whether this is at least as much review as the funder asks for, if it asks for any.
internal fn Study.funder_allows(self, level: Level) -> Bool {
  asked = @funder_level else return true
  asked.rank <= level.rank
}

pub spec fn Study.uses_group(self, name: Text) -> Bool {
  any _, activity in @activities { activity.groups.has(name) }
}

pub spec fn Study.uses_file(self, name: Text) -> Bool {
  any _, activity in @activities { activity.files.has(name) }
}

// The rule for a description that can be given a level.
pub spec fn Study.is_valid(self, tables: Tables) -> Bool {
  not @activities.is_empty()
    and @has_distinct_names(tables.fields)
    and @uses_declared_names(tables)
    and @is_all_reviewed(tables.fields)
}

pub spec fn Study.has_distinct_names(self, fields: Fields) -> Bool {
  opaque

  names.are_distinct(:team, @teams.keys())
    and names.are_distinct(:code, @codes.keys())
    and names.are_distinct(:group, @groups.keys())
    and names.are_distinct(:file, @files.keys())
    and names.are_distinct(:activity, @activities.keys())
    and every code in @codes {
      every field in fields.all() { names.look_of(:code, code) != names.look_of(:code, field) }
    }
}

pub spec fn Study.uses_declared_names(self, tables: Tables) -> Bool {
  opaque

  (every _, group in @groups { tables.populations.has_all(group.populations) })
    and (every _, file in @files { file.uses_declared_names(self, tables) })
    and every _, activity in @activities { activity.uses_declared_names(self, tables) }
}

pub spec fn File.uses_declared_names(self, study: Study, tables: Tables) -> Bool {
  (every field in @fields { tables.fields.has(field) })
    and study.codes.has_all(@codes)
    and study.teams.has_all(@holders)
}

pub spec fn Activity.uses_declared_names(self, study: Study, tables: Tables) -> Bool {
  tables.activity_kinds.has(@kind)
    and tables.features.has_all(@features)
    and (every group in @groups { study.groups.has(group) })
    and every file in @files { study.files.has(file) }
}

pub spec fn Study.is_all_reviewed(self, fields: Fields) -> Bool {
  (every name, _ in @groups { @uses_group(name) }) and every name, file in @files {
    if file.has_answers(fields) { @uses_file(name) }
  }
}

// Refuses a description that could be given too low a level because of a slip in it.
internal fn Study.check(self, tables: Tables) {
  claim succeeds == @is_valid(tables)

  if @activities.is_empty() { fail StudyError.no_activities }
  @check_declarations(tables)
  @check_references(tables)
  @check_all_are_reviewed(tables.fields)
}

fn Study.check_declarations(self, tables: Tables) {
  claim succeeds == @has_distinct_names(tables.fields)

  names.check_declared(:team, @teams.keys())
  names.check_declared(:code, @codes.keys())
  names.check_declared(:group, @groups.keys())
  names.check_declared(:file, @files.keys())
  names.check_declared(:activity, @activities.keys())

  // A code such as "email" would hide that a file names people.
  field_looks = Set.of(tables.fields.all().map(field => names.look_of(:code, field)))
  for code in @codes {
    if field_looks.has(names.look_of(:code, code)) { fail StudyError.code_is_a_field(code) }
  }
}

fn Study.check_references(self, tables: Tables) {
  claim succeeds == @uses_declared_names(tables)

  for name, group in @groups {
    invariant every done, other in @groups {
      _rest.has(done) or tables.populations.has_all(other.populations)
    }

    tables.check_populations(group.populations, Kind.group.label(name))
  }

  for name, file in @files {
    invariant every done, other in @files {
      _rest.has(done) or other.uses_declared_names(self, tables)
    }

    user = Kind.file.label(name)
    names.check_used(:field, file.fields, user, field => tables.fields.has(field))
    names.check_used(:code, file.codes, user, code => @codes.has(code))
    names.check_used(:team, file.holders, user, team => @teams.has(team))
  }

  for name, activity in @activities {
    invariant every done, other in @activities {
      _rest.has(done) or other.uses_declared_names(self, tables)
    }

    user = Kind.activity.label(name)
    tables.check_kinds(Set.of([activity.kind]), user)
    tables.check_features(activity.features, user)
    names.check_used(:group, activity.groups, user, group => @groups.has(group))
    names.check_used(:file, activity.files, user, file => @files.has(file))
  }
}

// Only activities are given a level, so people or answers that belong to none would escape review.
fn Study.check_all_are_reviewed(self, fields: Fields) {
  claim succeeds == @is_all_reviewed(fields)

  used_groups = @used_groups()
  for name, _ in @groups {
    if not used_groups.has(name) { fail StudyError.unused_group(name) }
  }

  used_files = @used_files()
  for name, file in @files {
    if file.has_answers(fields) and not used_files.has(name) {
      fail StudyError.unreviewed_file(name)
    }
  }
}

internal fn Study.used_groups(self) -> Set<Text> {
  claim every name: Text { result.has(name) == @uses_group(name) }

  var used = Set<Text>()
  for _, activity in @activities { used.add_all(activity.groups) }
  used
}

internal fn Study.used_files(self) -> Set<Text> {
  claim every name: Text { result.has(name) == @uses_file(name) }

  var used = Set<Text>()
  for _, activity in @activities { used.add_all(activity.files) }
  used
}

pub spec fn Study.group_has(self, name: Text, population: Text) -> Bool {
  @groups.get(name) is some(group) and group.populations.has(population)
}

internal fn Study.populations_in(self, activity: Activity) -> Set<Text> {
  claim every population: Text {
    result.has(population) == any name in activity.groups { @group_has(name, population) }
  }

  var populations = Set<Text>()
  for name in activity.groups {
    invariant every population: Text {
      populations.has(population)
        == any done in activity.groups { not _rest.has(done) and @group_has(done, population) }
    }

    populations.add_all(@groups[name].populations)
  }

  populations
}
