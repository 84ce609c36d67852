import ./changes { InFile }
import ./review
import ./samples
import ./study { Study, StudyError }
import ./tables { Tables }

// Ways to spell a name that a reader would take for the same name. Each number picks a character.
data Disguise { is_upper: Bool, space: (u16, List<u16>), invisible: List<(u8, u16)> }

// Picks one of the characters that have this Unicode property.
fn char_with(property: Str, pick: u16) -> Char {
  ranges = unicode.property_ranges(property) else panic("Unicode has this property")
  at = pick % (ranges.size / 2) * 2
  code = ranges[at] + pick / 32 % (ranges[at + 1] - ranges[at] + 1)
  Char.of(u32(code)) else panic("the ranges are of characters")
}

fn disguised(name: Str, disguise: Disguise) -> Text {
  picks = [disguise.space.0] + disguise.space.1.first_items(2)
  space = Text.from_chars(picks.map(pick => char_with("White_Space", pick)))
  cased = if disguise.is_upper { unicode.upper(name) } else { Text(name) }
  var chars = "{cased} ".replace(" ", space).char_list()
  for (place, pick) in disguise.invisible.first_items(3) {
    chars.insert(place % (chars.size + 1), char_with("Default_Ignorable_Code_Point", pick))
  }

  Text.from_chars(chars)
}

// Declares one more name, for a copy of something that the examples have.
fn declare(kind: Kind, name: Text, edit tables: Tables, edit study: Study) {
  match kind {
    :field => _ = tables.fields.ordinary.add(name)
    :combination => tables.fields.combinations[name] = ["postcode", "school"]
    :activity_kind => _ = tables.activity_kinds.add(name)
    :population => _ = tables.populations.add(name)
    :feature => _ = tables.features.add(name)
    :category => tables.categories[name] = tables.categories["classroom research"]
    :form => tables.forms[name] = tables.forms["assent"]
    :team => _ = study.teams.add(name)
    :code => _ = study.codes.add(name)
    :group => {
      study.groups[name] = study.groups["pupils"]
      study.activities["reading test"].groups.add(name)
    }
    :file => study.files[name] = study.files["roster"]
    :activity => study.activities[name] = study.activities["reading test"]
  }
}

// Reviews the example study with these names added to it or to its tables.
fn level_with(added: [(Kind, Text)]) -> Text {
  var tables = samples.tables(), study = samples.study()
  for (kind, name) in added { declare(kind, name, edit tables, edit study) }
  review.review(tables, study).level.name
}

test "two names that read the same are refused, whatever they name" (kind: Kind, way: Disguise) {
  twin = disguised("école du soir", way)
  expect level_with([(kind, "école du soir"), (kind, twin)]) fails NameError.look_alike(..)
}

test "names that read differently are accepted, however they're spelled" (
  kind: Kind,
  way: Disguise,
) {
  other = each("ecole du soir", "écoledu soir", "école du soir 2")
  expect level_with([(kind, "école du soir"), (kind, disguised(other, way))]) == "full"
}

test "a name with nothing to see is blank" (kind: Kind, way: Disguise) {
  expect level_with([(kind, disguised("", way))]) fails NameError.blank(_)
}

test "a code can't read like a field" (way: Disguise) {
  expect level_with([(Kind.code, disguised("email", way))]) fails StudyError.code_is_a_field(_)
}

test "a custodian never reads like one of the study's teams" (way: Disguise) {
  var study = samples.study()
  study.teams.add(disguised("a new custodian of roster", way))
  change = changes.Change.remove_holder(InFile { file: "roster", name: "sleep lab" })
  revised = changes.apply(samples.tables().fields, study, [change])
  expect revised.files["roster"].holders.keys() == ["a new custodian of roster (2)"]
}
