// Tests which names count as blank or as twins, in the tables and in a study. The examples come
// first, and then generated spellings.
import json
import ./changes { InFile }
import ./samples { outcome, outcome_of_edit, review_of }
import ./study { Study }
import ./tables { Tables }

fn refused_as_twins(kind: Kind, first: Str, second: Str) -> Text {
  "\"{first}\" and \"{second}\" look like the same {kind.noun}, so spell it one way"
}

fn refused_as_field(code: Str) -> Text {
  "code \"{code}\" is a field in the tables, so list it as a field"
}

test "a name in the tables can't be blank, or have two spellings" {
  expect outcome_of_edit(:tables_file, `"debriefing"`, `" "`) == "the name of one form is blank"
  expect outcome_of_edit(:tables_file, `"debriefing"`, `"Assent "`)
    == `"assent" and "Assent " look like the same form, so spell it one way`
  expect outcome_of_edit(:tables_file, `"age_band"`, `"Email"`)
    == `"email" and "Email" look like the same field, so spell it one way`
  expect outcome_of_edit(:tables_file, `"debriefing"`, `"assent"`).contains("appears twice")
}

test "punctuation tells two questions apart" {
  expect outcome_of_edit(:tables_file, `"age_band"`, `"age_band", "q1_1", "q11"`) == "full"
}

test "a combination's name can't be blank, or have two spellings" {
  last = `["school", "birth_date"]`
  expect outcome_of_edit(:tables_file, last, last + `, " ": ["sex", "school"]`)
    == "the name of one combination is blank"
  expect outcome_of_edit(:tables_file, last, last + `, "School Year": ["sex", "school"]`)
    == `"school year" and "School Year" look like the same combination, so spell it one way`
  expect outcome_of_edit(:tables_file, last, last + `, "school year": ["sex", "school"]`)
    .contains("appears twice")
}

test "an indirect field follows the rules for a field's name" {
  expect outcome_of_edit(:tables_file, `"sex"`, `" "`) == "the name of one field is blank"
  expect outcome_of_edit(:tables_file, `"sex"`, `"Email"`)
    == `"email" and "Email" look like the same field, so spell it one way`
}

test "a team or a code can't be split in two by its spelling" {
  expect outcome_of_edit(:study_file, `"teams": [`, `"teams": ["Sleep Lab", `)
    == `"Sleep Lab" and "sleep lab" look like the same team, so spell it one way`
  expect outcome_of_edit(:study_file, `"participant_id"`, `"pid", "PID"`)
    == `"pid" and "PID" look like the same code, so spell it one way`
}

test "a pasted no-break space can't split the team that holds the key file and the answers" {
  var study = samples.study()
  study.teams.add("sleep\u{A0}lab")
  study.files["roster"].holders = Set.of(["sleep\u{A0}lab"])
  expect study.check(samples.tables()) fails NameError.look_alike(..)
}

// Renames the sleep lab to `first`, and gives the roster to another team.
fn with_roster_team(first: Str, second: Text) -> Study {
  var study = json.decode_strict<Study>(samples.study_json.replace("sleep lab", first))
  study.teams.add(second)
  study.files["roster"].holders = Set.of([second])
  study
}

test "the key file can't be cut off from the answers by another spelling of its code" {
  code: Text = each("participant id", "ParticipantID", "participant_id\u{7F}")
  var study = samples.study()
  study.codes.add(code)
  study.files["roster"].codes = Set.of([code])
  expect outcome(study) == refused_as_twins(:code, "participant_id", code)
}

test "the key file can't be cut off from the answers by another spelling of its team" {
  (first, second) = each(
    ("sleep lab", "sleep-lab"),
    ("sleep lab", "sleep lab\u{1}"),
    ("sleep lab", "sleep lab\u{2800}"),
    ("I\u{15F}\u{131}k lab", "I\u{15E}IK LAB"),
    ("St Mary's", "St Mary\u{2019}s"),
  )
  expect outcome(with_roster_team(first, second)) == refused_as_twins(:team, first, second)
}

test "a team needs a letter or a digit, and one more digit makes it another team" {
  expect outcome(with_roster_team("sleep lab", each("\u{2800}", "\u{1}", "--")))
    == "the name of one team is blank"
  expect outcome(with_roster_team("sleep lab", "sleep lab 2")) == "limited"
}

test "a digit is 0 to 9 in any script, and a superscript isn't one" {
  for (team, expected) in [
    ("lab\u{B2}", refused_as_twins(:team, "lab", "lab\u{B2}")),
    ("lab \u{662}", Text("exempt")),
  ] {
    var study = samples.drug_survey([("answers", "drug_use", "pid"), ("key", "name", "pid")])
    study.teams.add(team)
    study.files["key"].holders = Set.of([team])
    expect outcome(study) == expected
  }
}

fn survey_with_code(code: Str) -> Study {
  json.decode_strict<Study>(
    json.encode(samples.drug_survey([("answers", "drug_use", "pid")])).replace("pid", code)
  )
}

test "a field can't pass as a code by its punctuation" {
  code = each("student number", "e-mail")
  expect outcome(survey_with_code(code)) == refused_as_field(code)
  expect outcome(survey_with_code("student code")) == "exempt"
}

test "punctuation tells two key files apart, and each can have its own custodian" {
  study = samples.drug_survey([
    ("answers", "drug_use", "pid"),
    ("HIV+", "name", "pid"),
    ("HIV-", "name", "pid"),
  ])
  expect outcome(study) == "limited"
  revised = review_of(study).redesigns[0].study
  expect revised.files["HIV+"].holders.keys() == ["a new custodian of HIV+"]
  expect revised.files["HIV-"].holders.keys() == ["a new custodian of HIV- (2)"]
  expect outcome(revised) == "exempt"
}

test "an identifying field can't pass as a code" {
  expect outcome_of_edit(:study_file, "participant_id", "Email")
    == `code "Email" is a field in the tables, so list it as a field`
}

// Ways to spell a name that a reader would take for the same name. Each number picks a character.
data Disguise {
  is_upper: Bool,
  is_decomposed: Bool,
  letter_i: LetterI,
  space: (u16, List<u16>),
  invisible: List<(u8, Invisible)>,
  separators: List<(u8, Separator, u16)>,  // These only disguise a team or a code.
}

table LetterI    | spelling: Str {
  small          | "i"
  capital        | "I"
  dotless        | "\u{131}"
  dotted_capital | "\u{130}"
}

type Invisible = ignorable(u16) | control(u16) | blank_braille

table Separator | property: Str {
  space         | "White_Space"
  punctuation   | "P"
  symbol        | "S"
}

// Picks one of the characters that have this Unicode property.
fn char_with(property: Str, pick: u16) -> Char {
  ranges = unicode.property_ranges(property) else panic("Unicode has this property")
  at = pick % (ranges.size / 2) * 2
  code = ranges[at] + pick / 32 % (ranges[at + 1] - ranges[at] + 1)
  Char.of(u32(code)) else panic("the ranges are of characters")
}

fn Invisible.char(self) -> Char {
  match self {
    :ignorable(pick) => char_with("Default_Ignorable_Code_Point", pick)
    :control(pick) => {
      control = char_with("Cc", pick)
      if control.is_space() { '\u{0}' } else { control }
    }
    :blank_braille => '\u{2800}'
  }
}

fn disguised(kind: Kind, name: Str, disguise: Disguise) -> Text {
  picks = [disguise.space.0] + disguise.space.1.first_items(2)
  space = Text.from_chars(picks.map(pick => char_with("White_Space", pick)))
  lettered = name.replace("i", disguise.letter_i.spelling)
  cased = if disguise.is_upper { unicode.upper(lettered) } else { lettered }
  var chars = "{cased} ".replace(" ", space).char_list()
  if kind is :team | :code {
    for (place, separator, pick) in disguise.separators.first_items(3) {
      chars.insert(place % (chars.size + 1), char_with(separator.property, pick))
    }
  }

  if disguise.is_decomposed { chars = unicode.nfd(Text.from_chars(chars)).char_list() }
  for (place, invisible) in disguise.invisible.first_items(3) {
    chars.insert(place % (chars.size + 1), invisible.char())
  }

  Text.from_chars(chars)
}

// Declares one more name, for a copy of something that the examples have.
fn declare(kind: Kind, name: Text, edit tables: Tables, edit study: Study) {
  match kind {
    :field => _ = tables.fields.ordinary.add(name)
    :combination => tables.fields.combinations[name] = ["postcode", "school"]
    :activity_kind => _ = tables.activity_kinds.add(name)
    :population => _ = tables.populations.add(name)
    :feature => _ = tables.features.add(name)
    :category => tables.categories[name] = tables.categories["classroom research"]
    :form => tables.forms[name] = tables.forms["assent"]
    :team => _ = study.teams.add(name)
    :code => _ = study.codes.add(name)
    :group => {
      study.groups[name] = study.groups["pupils"]
      study.activities["reading test"].groups.add(name)
    }
    :file => study.files[name] = study.files["roster"]
    :activity => study.activities[name] = study.activities["reading test"]
  }
}

// The outcome of the example study, with these names added to it or to its tables.
fn outcome_with_names(kind: Kind, added: [Text]) -> Text {
  var tables = samples.tables(), study = samples.study()
  for name in added { declare(kind, name, edit tables, edit study) }
  outcome(study, tables)
}

test "two names that read the same are refused, whatever they name" (way: Disguise) {
  kind = each(Kind.all)
  twin = disguised(kind, "école du soir", way)
  expect outcome_with_names(kind, ["école du soir", twin])
    == refused_as_twins(kind, "école du soir", twin)
}

test "names that read differently are accepted, however they're spelled" (
  kind: Kind,
  way: Disguise,
) {
  other = each("ecole du soir", "école du soïr", "école du soir 2", "du soir école")
  expect outcome_with_names(kind, ["école du soir", disguised(kind, other, way)]) == "full"
}

test "spaces and punctuation tell names apart, unless they're of teams or codes" {
  kind = each(Kind.all)
  other = each("écoledu soir", "école-du-soir", "école du soir+")
  expect outcome_with_names(kind, ["école du soir", other])
    == if kind is :team | :code { refused_as_twins(kind, "école du soir", other) } else { "full" }
}

test "an accent counts on a letter of a team or a code, and nowhere else" {
  kind = each(Kind.team, Kind.code)
  expect look_of(kind, "\u{915}\u{93F}") != look_of(kind, "\u{915}\u{940}")
  expect look_of(kind, "z\u{307}") != look_of(kind, "z")
  expect look_of(kind, "\u{301}lab-\u{301} \u{2260} 2\u{FE0F}\u{20E3}") == look_of(kind, "lab 2")
  expect look_of(kind, "\u{301}").is_empty()
}

test "the four letters i count as one under any accent" {
  kind = each(Kind.all)
  accent = each("\u{301}", "\u{323}", "\u{307}")
  expect look_of(kind, each(LetterI.all).spelling + accent) == look_of(kind, "i" + accent)
}

test "a name with nothing to see is blank, as is a team or a code with no letter or digit" (
  way: Disguise,
) {
  kind = each(Kind.all)
  expect outcome_with_names(kind, [disguised(kind, "", way)])
    == "the name of one {kind.noun} is blank"
}

test "a code can't read like a field" (way: Disguise) {
  code = disguised(:code, each("email", "student_number", "student number", "deviceid"), way)
  expect outcome_with_names(:code, [code]) == refused_as_field(code)
}

test "a custodian never reads like one of the study's teams" (way: Disguise) {
  var study = samples.study()
  study.teams.add(disguised(:team, "a new custodian of roster", way))
  change = changes.Change.remove_holder(InFile { file: "roster", name: "sleep lab" })
  revised = changes.apply(samples.tables().fields, study, [change])
  expect revised.files["roster"].holders.keys() == ["a new custodian of roster (2)"]
}

test "a revised study is accepted, however alike its custodians' files are" (
  ways: (Disguise, Disguise),
) {
  file_names = [
    disguised(:team, "key", ways.0) + "+",
    disguised(:team, "key", ways.1) + "-",
    Text("key 2"),
  ]
  var study = samples.drug_survey([("answers", "drug_use", "pid"), ("key", "name", "pid")])
  for name in file_names { study.files[name] = study.files["key"] }
  redesigns = review_of(study).redesigns
  expect redesigns[0].study.teams.size == study.teams.size + 4
  for redesign in redesigns { expect review_of(redesign.study).level == redesign.level }
}
