// Reads a printed report back, as the grants office would, to see that it says all that the review
// does.
import json
import ./changes { InActivity, InFile, WholeActivity }
import ./forms { GroupForms }
import ./identity { Combination, Source }
import ./levels { CategoryTest }
import ./model
import ./samples { report_of, review_of }
import ./study { Activity, File, Group }
import ./tables { Exposure, Level, Tables }
import ./worlds { WorldSketch }

// A line of a section, and the lines that are indented under it.
data Entry { line: Text, details: List<Text> }

// Returns the entries under a heading, or none if the report has no such section.
fn section(printed: Str, heading: Str) -> List<Entry>? {
  body = try printed.cut_text("\n\n{heading}\n").1
  var entries = List<Entry>()
  for line in body.cut_text("\n\n").0.lines() {
    if line.strip_prefix("    ") is some(detail) {
      entries[entries.size - 1].details.push(detail)
    } else {
      entries.push(Entry { line: try line.strip_prefix("  "), details: [] })
    }
  }

  entries
}

// Returns what the line has in place of each # of the pattern, or none if it doesn't fit.
fn read_as(line: Str, pattern: Str) -> List<Text>? {
  pieces = pattern.split('#').list()
  var rest = try line.strip_prefix(pieces[0]), found = List<Text>()
  rest = try rest.strip_suffix(pieces[pieces.size - 1])
  for piece in pieces[1..pieces.size - 1] {
    (before, after) = rest.cut_text(piece)
    found.push(before)
    rest = try after
  }

  found + [Text(rest)]
}

fn names_in(list: Str) -> List<Text> { list.split_text(", ").map(name => Text(name)) }

fn read_connection(entry: Entry) -> Connection? {
  some([team, file]) = read_as(entry.line, `# can identify "#"`) else return none
  var found = Connection { team, file, sensitive_fields: [], joins: [], identifying_fields: [] }
  for at, detail in entry.details {
    if detail.strip_prefix("sensitive fields: ") is some(list) {
      found.sensitive_fields.extend(names_in(list))
    } else if read_as(detail, `joined by # to "#"`) is some([key, nearer]) {
      found.joins.push(Join { key, file: nearer })
    } else if detail.strip_prefix("identified by the combination: ") is some(name) {
      found.combination = Combination { name, sources: try read_sources(entry.details[at + 1..]) }
      break
    } else {
      found.identifying_fields.extend(names_in(try detail.strip_prefix("identified by: ")))
    }
  }

  found
}

fn read_sources(lines: [Text]) -> List<Source>? {
  var sources = List<Source>()
  for line in lines {
    if read_as(line, `    joined by # to "#"`) is some([key, file]) {
      sources[sources.size - 1].joins.push(Join { key, file })
    } else {
      some([field, file]) = read_as(line, `  # in "#"`) else return none
      sources.push(Source { field, file, joins: [] })
    }
  }

  sources
}

fn read_unlisted(entry: Entry) -> UnlistedFile? {
  some([file, holders]) = read_as(entry.line, `"#", held by #`) else return none
  [detail] = entry.details else return none
  fields = try detail.strip_prefix("identified by: ")
  UnlistedFile { file, holders: names_in(holders), identifying_fields: names_in(fields) }
}

const other_kind = Unmet { activity_kind: true, populations: [], features: [], exposure: false }

fn read_finding(entry: Entry, tables: Tables) -> Finding? {
  some([activity, level, described]) = read_as(entry.line, "#: #, with # data") else return none
  exposure = try Exposure.all.first_where(exposure => exposure.description == described)
  var tests = List<CategoryTest>()
  for detail in entry.details {
    some([category, its_level, verdict]) = read_as(detail, "# (#): #") else return none
    var tested = CategoryTest { category, level: try Level.from_name(its_level), unmet: none }
    if verdict == "isn't for this kind of activity" {
      tested.unmet = other_kind
    } else if verdict != "qualifies" {
      refused = names_in(try verdict.strip_prefix("doesn't allow "))
      data_name = "{described} data"
      tested.unmet = Unmet {
        activity_kind: false,
        populations: refused.filter(name => tables.populations.has(name)),
        features: refused.filter(name => not tables.populations.has(name) and name != data_name),
        exposure: refused.has(data_name),
      }
    }

    tests.push(tested)
  }

  Finding { activity, level: try Level.from_name(level), exposure, tests }
}

// The report leaves out the other unmet conditions of a category for another kind of activity.
fn as_reported(finding: Finding) -> Finding {
  var reported = finding
  for edit tested in reported.tests {
    if tested.unmet is some(unmet) and unmet.activity_kind { tested.unmet = other_kind }
  }

  reported
}

fn read_forms(entry: Entry) -> GroupForms? {
  some([group, list]) = read_as(entry.line, "#: #") else return none
  GroupForms { group, forms: if list == "none" { [] } else { names_in(list) } }
}

// Returns none for a line that misstates who is left with a file.
fn read_change(line: Str, revised: Study) -> Change? {
  if read_as(line, `drop the activity "#"`) is some([activity]) {
    return :drop_activity(WholeActivity { activity })
  }

  if read_as(line, `leave # out of "#"`) is some([name, activity]) {
    return :exclude_group(InActivity { activity, name })
  }

  if read_as(line, `run "#" without #`) is some([activity, name]) {
    return :remove_feature(InActivity { activity, name })
  }

  if read_as(line, `remove the code # from "#"`) is some([name, file]) {
    return :remove_code(InFile { file, name })
  }

  if read_as(line, `remove the field # from "#"`) is some([name, file]) {
    return :remove_field(InFile { file, name })
  }

  some([file, name, left]) = read_as(line, `keep "#" from #, and leave it with #`) else return none
  if names_in(left) != revised.files[file].holders.keys() { return none }
  :remove_holder(InFile { file, name })
}

// Returns the recommended level and the funder's, from the lines before the first section.
fn read_levels(printed: Str) -> (Level, Level?)? {
  top = try printed.cut_text("\n\n").0.strip_prefix("Study: generated\nRecommended review: ")
  if top.strip_suffix(" (set by the funder)") is some(name) {
    level = try Level.from_name(name)
    return (level, some(level))
  }

  too_little = "#\nThe funder asks for # review, but the activities need more."
  some([needed, asked]) = read_as(top, too_little) else return (try Level.from_name(top), none)
  (try Level.from_name(needed), some(try Level.from_name(asked)))
}

const design_changes = "Design changes that would lower the level"
const no_redesigns = "None would, short of splitting a group or changing an activity's kind."

fn expect_redesigns(options: [Entry], redesigns: [Redesign]) {
  if redesigns.is_empty() {
    expect options == [Entry { line: no_redesigns, details: [] }]
    return
  }

  expect options.size == redesigns.size
  for at, redesign in redesigns {
    expect options[at].line == "Option {at + 1}, for {redesign.level} review"
    expect options[at].details.map(line => read_change(line, redesign.study))
      == redesign.changes.map(change => some(change))
  }
}

test "the report says all that the review does, and nothing else" (sketch: WorldSketch) {
  (tables, study) = worlds.world(sketch, [:funder, :unlisted_names])
  found = review.review(tables, study)
  printed = text(found)
  is_set_by_funder = study.funder_level is some(asked)
    and found.activities.all(finding => Int(finding.level) <= Int(asked))
  expect read_levels(printed) == (found.level, study.funder_level)
  expect printed.contains("(set by the funder)") == is_set_by_funder
  has_options = found.level is not :exempt and not is_set_by_funder
  optional_sections = [not found.unlisted_names.is_empty(), has_options]
  expect printed.count("\n\n") == 3 + optional_sections.count(is_there => is_there)

  connections = section(printed, "Who can connect data to names") else []
  if found.connections.is_empty() {
    expect connections == [Entry { line: "No one team can.", details: [] }]
  } else {
    expect connections.map(entry => read_connection(entry))
      == found.connections.map(connection => some(connection))
  }

  names = section(printed, "Names that no activity lists")
  expect (names is none) == found.unlisted_names.is_empty()
  var files: List<Entry> = names else []
  if Int(found.level_if_listed) > Int(found.level) {
    line =
      "If an activity listed one of these, the study could need {found.level_if_listed} review."
    expect files.pop() == Entry { line, details: [] }
  }

  expect files.map(entry => read_unlisted(entry)) == found.unlisted_names.map(entry => some(entry))

  expect (section(printed, "Activities") else []).map(entry => read_finding(entry, tables))
    == found.activities.map(finding => some(as_reported(finding)))
  expect (section(printed, "Consent forms") else []).map(entry => read_forms(entry))
    == found.consent.map(entry => some(entry))

  options = section(printed, design_changes)
  expect (options is not none) == has_options
  if options is some(listed) { expect_redesigns(listed, found.redesigns) }
}

test "a control character in any name is shown as U+FFFD" {
  name = each(
    "sleep lab",
    "participant_id",
    "pupils",
    "roster",
    "mood diary",
    "mental_health",
    "minimal-risk procedures",
    "assent",
  )
  odd = name + each(`\n`, `\r`, `\u001b`) + "x"
  tables = json.decode_strict<Tables>(samples.tables_json.replace(name, odd))
  study = json.decode_strict<Study>(samples.study_json.replace(name, odd))
  plain = report_of(samples.study())
  expect text(review.review(tables, study)) == plain.replace(name, "{name}\u{FFFD}x")
}

test "a control character in a combination is shown as U+FFFD" {
  name = each("birth and place", "postcode", "parcels", "device_id")
  study_json = json.encode(samples.spread_survey())
  tables = json.decode_strict<Tables>(samples.tables_json.replace(name, name + `\nx`))
  study = json.decode_strict<Study>(study_json.replace(name, name + `\nx`))
  plain = report_of(samples.spread_survey())
  expect text(review.review(tables, study)) == plain.replace(name, "{name}\u{FFFD}x")
}

// Expects the study's report to have this level, and just these sections before the activities.
fn expect_opening(study: Study, level: Level, sections: Str) {
  expect report_of(study).cut_text("\n\nActivities\n").0
    == "Study: {study.title}\nRecommended review: {level}\n\n{sections}"
}

test "a combination in one file is shown field by field" {
  expect_opening(samples.one_file_survey(), :limited, """
    Who can connect data to names
      lab can identify "answers"
        sensitive fields: drug_use
        identified by the combination: birth and place
          birth_date in "answers"
          postcode in "answers"
          sex in "answers"
    """)
}

test "a combination that's spread over files is shown with the route to each" {
  expect_opening(samples.spread_survey(), :limited, """
    Who can connect data to names
      lab can identify "answers"
        sensitive fields: drug_use
        identified by the combination: birth and place
          birth_date in "visits"
            joined by pid to "visits"
          postcode in "parcels"
            joined by pid to "visits"
            joined by device_id to "parcels"
          sex in "answers"
    """)
}

test "names are shown in place of a combination, even a nearer one" {
  expect_opening(samples.survey_with_roster(), :limited, """
    Who can connect data to names
      lab can identify "answers"
        sensitive fields: drug_use
        joined by pid to "roster"
        identified by: name

    Names that no activity lists
      "roster", held by lab
        identified by: name
    """)
}

test "a file that two teams lose goes to one custodian" {
  var study = samples.drug_survey([("answers", "drug_use", "pid"), ("key", "name", "pid")])
  study.teams.add("clinic")
  for _, edit file in study.files { file.holders.add("clinic") }
  printed = report_of(study)
  expect printed.contains("Recommended review: limited\n")
  expect section(printed, design_changes) is some([first, ..])
    and first == Entry {
      line: "Option 1, for exempt review",
      details: [
        `keep "key" from lab, and leave it with a new custodian of key`,
        `keep "key" from clinic, and leave it with a new custodian of key`,
      ],
    }
}

test "a researcher isn't told that nothing would help, when leaving out prisoners would" {
  // Prisoners who are a group of their own can be left out by a redesign.
  var apart = samples.drug_survey([("answers", "drug_use", "")])
  apart.groups["inmates"] = Group { populations: Set.of(["prisoners"]) }
  apart.activities["survey"].groups.add("inmates")
  expect section(report_of(apart), design_changes)
    == [Entry { line: "Option 1, for exempt review", details: [`leave inmates out of "survey"`] }]

  // If they're in every group, it takes a split, which the report has to mention.
  var mixed = samples.study()
  for _, edit group in mixed.groups { group.populations.add("prisoners") }
  expect review_of(samples.study()).redesigns.last()?.level == :exempt
  expect section(report_of(mixed), design_changes) is some([advice])
    and advice.line.contains("short of splitting a group")
}

test "a report with no redesigns names each other change that would do" (sketch: WorldSketch) {
  (tables, study) = worlds.world(sketch)
  found = review.review(tables, study)
  if found.level is :exempt or not found.redesigns.is_empty() { return }
  advice = text(found).cut_text("would lower the level\n").1 else panic("it has that section")

  // At best, a design keeps one population of one group, in one activity with no features or data.
  for _, activity in study.activities {
    for group in activity.groups {
      for population in study.groups[group].populations {
        var split = copy study
        split.groups[group].populations = Set.of([population])
        alone = Activity { ..activity, groups: Set.of([group]) }
        if is_lower(tables, split, alone, found.level) { expect advice.contains("split") }
        for kind in tables.activity_kinds {
          if is_lower(tables, split, Activity { ..alone, kind }, found.level) {
            expect advice.contains("split") and advice.contains("kind")
          }
        }
      }
    }
  }
}

fn is_lower(tables: Tables, study: Study, activity: Activity, level: Level) -> Bool {
  Int(model.lowest_activity_level(tables, study, activity)) < Int(level)
}

const no_connections = "Who can connect data to names\n  No one team can.\n\n"
const only_pupil_list = no_connections + """
  Names that no activity lists
    "pupil list", held by lab
      identified by: name, student_number
  """
const could_need_full = "\n  If an activity listed one of these, the study could need full review."

test "the office sees a list of children that would need full review if it were listed" {
  var study = samples.marks_study()
  expect_opening(study, :exempt, only_pupil_list + could_need_full)

  study.activities["marks review"].files.add("pupil list")
  printed = report_of(study)
  expect printed.contains("Recommended review: full\n")
  expect not printed.contains("Names that") and not printed.contains("If an activity")
}

test "a redesign's level if listed shows once its revised study is reviewed" {
  var study = samples.marks_study()
  study.codes.add("pid")
  study.files = Map.of_pairs([
    ("marks", samples.lab_file("test_score", "pid")),
    ("list", samples.lab_file("name", "pid")),
  ])

  printed = report_of(study)
  expect printed.contains("Recommended review: full\n") and not printed.contains("If an activity")
  expect section(printed, design_changes) is some([first, ..])
    and first == Entry {
      line: "Option 1, for exempt review",
      details: [`keep "list" from lab, and leave it with a new custodian of list`],
    }

  revised = report_of(review_of(study).redesigns[0].study)
  expect revised.contains("Recommended review: exempt\n")
  expect revised.contains("{could_need_full}\n")
}

test "a list of adults would need limited review" {
  var study = samples.marks_study()
  study.groups["pupils"].populations = Set.of(["adults"])
  expect_opening(
    study,
    :exempt,
    "{only_pupil_list}\n  If an activity listed one of these, the study could need limited review.",
  )
}

test "the level if listed is given only if it's higher, and any activity can raise it" {
  var study = samples.marks_study()
  study.activities["marks review"].kind = "classroom_test"
  expect_opening(study, :exempt, only_pupil_list)
  expect review_of(study).level_if_listed == :exempt

  study.activities["second review"] = Activity {
    ..study.activities["marks review"],
    kind: "records_review",
    files: Set(),
  }

  expect_opening(study, :exempt, only_pupil_list + could_need_full)
}

test "unlisted files, their holders and their identifying fields keep the study's order" {
  var study = samples.marks_study()
  study.teams.add("school office")
  study.files["contacts"] = File {
    fields: Set.of(["phone", "device_id", "email"]),
    codes: Set(),
    holders: Set.of(["school office", "lab"]),
  }

  expect_opening(
    study,
    :exempt,
    no_connections + """
      Names that no activity lists
        "pupil list", held by lab
          identified by: name, student_number
        "contacts", held by school office, lab
          identified by: phone, email
        If an activity listed one of these, the study could need full review.
      """,
  )
}

test "a list with a whole combination is a file of names, identified by just that combination" {
  var study = samples.marks_study()
  study.files["pupil list"].fields = Set.of(["postcode", "school", "birth_date"])
  expect_opening(
    study,
    :exempt,
    no_connections + """
      Names that no activity lists
        "pupil list", held by lab
          identified by: school, birth_date
        If an activity listed one of these, the study could need full review.
      """,
  )
}

fn report_for(study: Study, funder_level: Level?) -> Text {
  report_of(Study { ..study, funder_level })
}

test "an exempt survey whose funder asks for limited review needs signed consent" {
  expect report_for(samples.drug_survey([("answers", "drug_use", "")]), :limited) == """
    Study: Drug survey
    Recommended review: limited (set by the funder)

    Who can connect data to names
      No one team can.

    Activities
      survey: exempt, with de-identified data
        classroom research (exempt): isn't for this kind of activity
        low-risk adult research (exempt): qualifies
        de-identified records (exempt): isn't for this kind of activity
        confidential adult research (limited): qualifies
        minimal-risk procedures (limited): qualifies

    Consent forms
      students: signed consent

    """
}

test "a funder that asks for just what the activities need still sets the level" {
  survey = samples.drug_survey([("answers", "drug_use", "")])
  plain = report_for(survey, none)
  expect plain.lines()[1] == "Recommended review: exempt"
  expect plain.ends_with("\nConsent forms\n  students: information sheet\n")
  expect report_for(survey, :exempt)
    == plain.replace("review: exempt", "review: exempt (set by the funder)")
}

test "an activity keeps its own level and its connection under a funder's full review" {
  printed = report_for(samples.drug_survey([("answers", "drug_use name", "")]), :full)
  expect printed.starts_with("""
    Study: Drug survey
    Recommended review: full (set by the funder)

    Who can connect data to names
      lab can identify "answers"
        sensitive fields: drug_use
        identified by: name

    Activities
      survey: limited, with sensitive and identifiable data

    """)
  expect printed.ends_with("\nConsent forms\n  students: signed consent, data authorization\n")
}

test "the report has no design changes where the funder sets the level" {
  up_to_forms = report_for(samples.study(), none).cut_text("\nDesign changes").0
  expect up_to_forms.ends_with("  pupils: parental permission, assent, data authorization\n")
  expect report_for(samples.study(), :full)
    == up_to_forms.replace("review: full", "review: full (set by the funder)")
}

test "a funder that asks for less than an activity needs gets the third line, and no more" {
  survey = samples.drug_survey([("answers", "drug_use name", "")])
  expect report_for(survey, :exempt) == """
    Study: Drug survey
    Recommended review: limited
    The funder asks for exempt review, but the activities need more.

    {report_for(survey, none).cut_text("\n\n").1 else ""}
    """
}

test "the options stop at the level of a funder that asks for too little, and the report says why" {
  line = "The funder asks for limited review, but the activities need more.\n"
  plain = report_for(samples.study(), none)
  with_line = plain.replace("review: full\n", "review: full\n{line}")
  expect report_for(samples.study(), :limited) == with_line.cut_text("  Option 6, for exempt").0
  expect report_for(samples.study(), :exempt)
    == with_line.replace("asks for limited", "asks for exempt")
  expect not plain.contains("funder")
    and not report_for(samples.study(), :full).contains("asks for")
}

test "dropping a trial is the only option, if that reaches the funder's level" {
  printed = report_for(samples.trial_with_key_file("name age_band"), :limited)
  expect printed.lines()[1..3] == [
    "Recommended review: full",
    "The funder asks for limited review, but the activities need more.",
  ]
  expect section(printed, design_changes)
    == [Entry { line: "Option 1, for limited review", details: [`drop the activity "trial"`] }]
}

test "the level if listed is given only if it's higher than the funder's" {
  var study = samples.marks_study()
  study.files["pupil list"].fields.swap_remove("student_number")
  expect report_for(study, :limited).contains("identified by: name{could_need_full}\n")

  printed = report_for(study, :full)
  expect section(printed, "Names that no activity lists")
    == [Entry { line: `"pupil list", held by lab`, details: ["identified by: name"] }]
  expect printed.ends_with("\nConsent forms\n  pupils: parental permission, assent\n")
  expect review_of(Study { ..study, funder_level: :full }).level_if_listed == :full
}
