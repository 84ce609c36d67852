import ./identity
import ./model
import ./samples
import ./worlds { WorldSketch }

fn forms_of(study: Study, tables: Tables = samples.tables()) -> List<GroupForms> {
  findings = levels.assess(tables, study, identity.find_reach(tables.fields, study.files))
  required(tables, study, findings, levels.study_level(study, findings))
}

test "a group in two activities gets each form once" {
  expect forms_of(samples.study()) == [
    GroupForms { group: "undergraduates", forms: ["signed consent", "data authorization"] },
    GroupForms { group: "pupils", forms: ["parental permission", "assent", "data authorization"] },
  ]
}

test "a form that two triggers and two populations call for is listed once" {
  var study = samples.study()
  study.activities["mood diary"].kind = "records_review"
  study.groups["pupils"].populations = Set.of(["children", "impaired_adults"])
  expect forms_of(study)[1].forms
    == ["parental permission", "representative's consent", "assent", "data authorization"]
}

test "a group gets no form for an activity that it isn't in" {
  var study = samples.study()
  study.activities["reading test"].features.add("recording")
  expect forms_of(study).map(entry => entry.forms.has("recording release")) == [false, true]
}

test "a group in an exempt activity gets the forms for the whole study's level" {
  var study = samples.study()
  study.activities["mood diary"].groups = Set.of(["pupils"])
  study.activities["reading test"].groups = Set.of(["undergraduates"])
  expect forms_of(study)[0].forms == ["signed consent"]
}

test "forms agree with the model" (sketch: WorldSketch) {
  (tables, study) = worlds.world(sketch, [:funder])
  listed = forms_of(study, tables)
  expect listed.map(entry => entry.group) == study.groups.keys()
  for entry in listed {
    expect entry.forms.sorted() == model.sorted_forms(tables, study, entry.group)
  }
}
