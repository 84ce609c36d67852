import ./model
import ./review
import ./samples { review_of }
import ./study { Study }
import ./worlds { CombinationSketch, WorldSketch }

fn expect_deidentified(study: Study) {
  found = review_of(study)
  expect found.level == :exempt and found.activities[0].exposure == :deidentified
  expect found.connections.is_empty()
}

test "a combination counts as names do, in one file or spread over several" {
  found = review_of(each(samples.one_file_survey(), samples.spread_survey()))
  expect found.level == :limited and found.activities[0].exposure == :sensitive_identifiable
  expect found.consent[0].forms == ["signed consent", "data authorization"]
}

test "part of a combination identifies nobody, even beside part of another" {
  fields = each("drug_use sex birth_date", "drug_use sex postcode school")
  expect_deidentified(samples.drug_survey([("answers", fields, "")]))
}

test "two teams don't pool their parts of a combination" {
  var study = samples.spread_survey()
  study.files["parcels"].holders = Set.of(["courier"])
  expect_deidentified(study)

  // Each team can now join the visits to two of the three fields.
  study.files["visits"].holders.add("courier")
  expect_deidentified(study)
}

test "files that share part of a combination aren't joined by it" {
  var study = samples.spread_survey()
  study.files["parcels"].fields = Set.of(["postcode", "sex"])
  expect_deidentified(study)
}

test "a roster that shares a whole combination with the answers isn't joined to them by it" {
  found = review_of(samples.drug_survey([
    ("answers", "drug_use school birth_date", ""),
    ("roster", "name school birth_date", ""),
  ]))

  expect found.level == :limited and found.connections.size == 1
  expect found.connections[0].joins.is_empty()
  expect found.connections[0].combination == Combination {
    name: "school year",
    sources: [
      Source { field: "school", file: "answers", joins: [] },
      Source { field: "birth_date", file: "answers", joins: [] },
    ],
  }
}

test "a roster that shares two indirect fields with the answers doesn't identify them" {
  expect_deidentified(samples.drug_survey([
    ("answers", "drug_use postcode birth_date", ""),
    ("roster", "name postcode birth_date", ""),
  ]))
}

test "an indirect field joins files if it's a linking field too" {
  var tables = samples.tables(), study = samples.spread_survey()
  study.files["parcels"].fields = Set.of(["postcode", "sex"])
  tables.fields.linking.add("sex")
  expect review.review(tables, study).level == :limited
}

test "a combination's fields can lie in different directions" {
  study = samples.drug_survey([
    ("visits", "birth_date", "pid"),
    ("answers", "drug_use sex device_id", "pid"),
    ("parcels", "device_id postcode", ""),
  ])

  expect review_of(study).level == :limited
}

test "who can identify what agrees with merging each team's files" (sketch: WorldSketch) {
  (tables, study) = worlds.world(sketch)
  reach = find_reach(tables.fields, study.files)
  for name, file in study.files {
    for team in file.holders {
      expect reach.identifies(tables.fields, Holding { team, file: name })
        == model.can_identify(tables.fields, study.files, team, name)
    }
  }
}

test "adding a combination never lowers a level" (sketch: WorldSketch, added: CombinationSketch) {
  (tables, study) = worlds.world(sketch)
  var more = copy tables
  more.fields.combinations = Map.of_pairs(
    [(Text("added"), worlds.combination(added))] + tables.fields.combinations.into_list()
  )

  before = review.review(tables, study)
  after = review.review(more, study)
  expect Int(before.level) <= Int(after.level)
  for at, finding in before.activities {
    expect Int(finding.level) <= Int(after.activities[at].level)
  }
}
