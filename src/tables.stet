// The institution's tables: the words that a study may use, the exemption categories, and when each
// consent form is required.
import json { Json }
import ./names { Kind }

// How much review is needed. A higher rank is more.
pub table Level | rank: Int {
  exempt        | 0
  limited       | 1
  full          | 2
}

// The most that any one team can learn about a named person. A higher rank is more.
pub table Exposure       | rank: Int | description: Str {
  deidentified           | 0         | "de-identified"
  identifiable           | 1         | "identifiable"
  sensitive_identifiable | 2         | "sensitive and identifiable"
}

pub type SomeNames = Set<Text> where not it.is_empty(), "needs at least one name"

// A field can be in several classes, and each of them applies.
pub data Fields {
  identifying: Set<Text>,  // Names a person, as a name or an e-mail address does.
  linking: Set<Text>,      // Joins files as a code does, such as a device's id.
  sensitive: Set<Text>,    // Could harm someone if it were tied to their name.
  ordinary: Set<Text>,
  indirect: Set<Text> = Set(),  // Matters only in combination, as a postcode does.

  // Each is a list of fields, of any class, that identify a person together.
  combinations: Map<Text, List<Text>> = Map(),
}

// An activity that meets all of a category's conditions needs only that category's level. The lists
// say what's allowed, so a population or a feature that's added later isn't let off by accident.
pub data Category {
  level: Level,
  activity_kinds: Set<Text>,
  populations: Set<Text>,
  features: Set<Text>,
  max_exposure: Exposure,
} where level is not :full, "a category's level has to be exempt or limited"

// One situation that calls for a form. All of its conditions have to hold, and a list is met by any
// one of its names. An empty list would switch the form off, so it's refused.
pub data Trigger {
  populations: SomeNames? = none,
  activity_kinds: SomeNames? = none,
  features: SomeNames? = none,
  min_exposure: Exposure = :deidentified,
  min_level: Level = :exempt,
  max_level: Level = :full,
} where min_level.rank <= max_level.rank, "min_level is above max_level"

pub type Triggers = List<Trigger> where not it.is_empty(), "needs at least one trigger"

pub data Tables {
  fields: Fields,
  activity_kinds: Set<Text>,
  populations: Set<Text>,
  features: Set<Text>,
  categories: Map<Text, Category>,
  forms: Map<Text, Triggers>,
}

pub Tables is Json

pub type TablesError =
  | short_combination(Text)
  | repeated_field(combination: Text, field: Text)
  | uncombined_field(Text)

pub TablesError is Shown {
  fn text(self) -> Text {
    match self {
      :short_combination(name) => "combination \"{name}\" needs at least two fields"
      :repeated_field(name, field) => "combination \"{name}\" has the field \"{field}\" twice"
      :uncombined_field(field) => "field \"{field}\" is indirect, but no combination has it"
    }
  }
}

internal fn Fields.has(self, field: Str) -> Bool {
  claim result == @all().has(field)

  @identifying.has(field)
    or @linking.has(field)
    or @sensitive.has(field)
    or @ordinary.has(field)
    or @indirect.has(field)
}

internal fn Fields.all(self) -> Set<Text> {
  claim every field: Text {
    result.has(field)
      == (@identifying.has(field)
        or @linking.has(field)
        or @sensitive.has(field)
        or @ordinary.has(field)
        or @indirect.has(field))
  }

  @identifying.union(@linking).union(@sensitive).union(@ordinary).union(@indirect)
}

internal fn Fields.is_answer(self, field: Str) -> Bool {
  @sensitive.has(field) or @ordinary.has(field)
}

// The fields that are in any combination.
internal fn Fields.combined(self) -> Set<Text> {
  claim every field: Text {
    result.has(field) == any _, combination in @combinations { combination.has(field) }
  }

  var combined = Set<Text>()
  for _, combination in @combinations { combined.extend(combination) }
  combined
}

// No name is blank or is declared in two spellings, every name that's used is declared, and the
// combinations are well formed.
pub spec fn Tables.is_valid(self) -> Bool {
  opaque

  names.are_distinct(:field, @fields.all().keys())
    and @fields.has_valid_combinations()
    and names.are_distinct(:activity_kind, @activity_kinds.keys())
    and names.are_distinct(:population, @populations.keys())
    and names.are_distinct(:feature, @features.keys())
    and names.are_distinct(:category, @categories.keys())
    and names.are_distinct(:form, @forms.keys())
    and (every _, category in @categories {
      @activity_kinds.has_all(category.activity_kinds)
        and @populations.has_all(category.populations)
        and @features.has_all(category.features)
    })
    and every _, triggers in @forms {
      every trigger in triggers { @declares_names_in(trigger) }
    }
}

pub spec fn Tables.declares_names_in(self, trigger: Trigger) -> Bool {
  (if trigger.activity_kinds is some(kinds) { @activity_kinds.has_all(kinds) })
    and (if trigger.populations is some(populations) { @populations.has_all(populations) })
    and (if trigger.features is some(features) { @features.has_all(features) })
}

pub spec fn Fields.has_valid_combinations(self) -> Bool {
  opaque

  names.are_distinct(:combination, @combinations.keys())
    and (every _, combination in @combinations { @is_valid_combination(combination) })
    and every field in @indirect {
      any _, combination in @combinations { combination.has(field) }
    }
}

// It has two or more fields, each of which is declared and isn't repeated.
pub spec fn Fields.is_valid_combination(self, combination: [Text]) -> Bool {
  combination.size >= 2
    and every at, field in combination { @has(field) and not combination[..at].has(field) }
}

pub fn Tables.check(self) fails names.NameError | TablesError {
  claim succeeds == @is_valid()

  names.check_declared(:field, @fields.all().keys())
  @fields.check_combinations()
  names.check_declared(:activity_kind, @activity_kinds.keys())
  names.check_declared(:population, @populations.keys())
  names.check_declared(:feature, @features.keys())
  names.check_declared(:category, @categories.keys())
  names.check_declared(:form, @forms.keys())

  for name, category in @categories {
    user = Kind.category.label(name)
    @check_kinds(category.activity_kinds, user)
    @check_populations(category.populations, user)
    @check_features(category.features, user)
  }

  for name, triggers in @forms {
    user = Kind.form.label(name)
    for trigger in triggers {
      if trigger.activity_kinds is some(kinds) { @check_kinds(kinds, user) }
      if trigger.populations is some(populations) { @check_populations(populations, user) }
      if trigger.features is some(features) { @check_features(features, user) }
    }
  }
}

fn Fields.check_combinations(self) {
  claim succeeds == @has_valid_combinations()

  names.check_declared(:combination, @combinations.keys())
  for name, combination in @combinations { @check_combination(name, combination) }

  // A field that's indirect but in no combination would never count against a study.
  combined = @combined()
  for field in @indirect {
    if not combined.has(field) { fail TablesError.uncombined_field(field) }
  }
}

fn Fields.check_combination(self, name: Str, combination: [Text]) {
  claim succeeds == @is_valid_combination(combination)

  if combination.size < 2 { fail TablesError.short_combination(name) }
  var seen = Set<Text>()
  for at, field in combination {
    invariant every other: Text { seen.has(other) == combination[..at].has(other) }

    if not seen.add(field) { fail TablesError.repeated_field(name, field) }
  }

  names.check_used(:field, seen, Kind.combination.label(name), field => @has(field))
}

internal fn Tables.check_kinds(self, used: Set<Text>, used_by: Str) {
  claim succeeds == @activity_kinds.has_all(used)

  names.check_used(:activity_kind, used, used_by, name => @activity_kinds.has(name))
}

internal fn Tables.check_populations(self, used: Set<Text>, used_by: Str) {
  claim succeeds == @populations.has_all(used)

  names.check_used(:population, used, used_by, name => @populations.has(name))
}

internal fn Tables.check_features(self, used: Set<Text>, used_by: Str) {
  claim succeeds == @features.has_all(used)

  names.check_used(:feature, used, used_by, name => @features.has(name))
}
