import ./model
import ./samples
import ./worlds { FieldSketch, FileSketch, Indirect, Team }

fn route_in(files: Map<Text, File>, team: Str, file: Str) -> List<Join>? {
  route(trace_links(samples.tables().fields, files, :names), Holding { team, file })
}

test "a team reaches names through a linking field and then a code" {
  expect route_in(samples.study().files, "sleep lab", "diary entries") is some(joins)
    and joins == [
      Join { key: "device_id", file: "device log" },
      Join { key: "participant_id", file: "roster" },
    ]
}

test "a file with an identifying field needs no join" {
  expect route_in(samples.study().files, "sleep lab", "roster") is some([])
}

test "a team can't use a file that it doesn't hold" {
  var files = samples.study().files
  expect route_in(files, "statistics unit", "diary entries") is none
  files["device log"].holders = Set.of(["statistics unit"])
  expect route_in(files, each("sleep lab", "statistics unit"), "diary entries") is none
}

test "an ordinary field that two files share doesn't join them" {
  var files = samples.study().files
  files["roster"].fields.add("age_band")
  files["roster"].holders = Set.of(["statistics unit"])
  expect route_in(files, "statistics unit", "test results") is none
}

test "a long chain is followed, even if it's declared from the far end" {
  var files = Map<Text, File>()
  for at in reverse 0..=1000 {
    files["f{at}"] = samples.lab_file(if at == 0 { "name" } else { "opinions" }, "c{at} c{at + 1}")
  }

  expect route_in(files, "lab", "f1000")?.size == 1000
}

test "agrees with merging each team's files" (
  sketches: List<FileSketch>,
  reclassed: List<FieldSketch>,
) {
  fields = each(samples.tables().fields, worlds.fields(reclassed))
  files = worlds.files(sketches.first_items(8))
  links = trace_links(fields, files, :names)
  for team in Team.all {
    for file, _ in files {
      is_linked = route(links, Holding { team: team.name, file }) is not none
      expect is_linked == model.can_name(fields, files, team.name, file)
    }
  }
}

test "of two files that are as near, the route is to the first, whichever key comes first" {
  var files = Map<Text, File>()
  for (name, field, codes) in [
    ("far", "sex", "e"),
    ("first", "sex", "d e"),
    ("second", "sex", "c"),
    ("toward second", "opinions", "a c"),
    ("toward first", "opinions", "b d"),
    ("answers", "opinions", "a b"),
  ] {
    files[name] = samples.lab_file(field, codes)
  }

  links = trace_links(samples.tables().fields, files, :field("sex"))
  expect route(links, Holding { team: "lab", file: "answers" }) is some(joins)
    and joins == [Join { key: "b", file: "toward first" }, Join { key: "d", file: "first" }]
}

test "a route to a field is a shortest one, to the first of the nearest files" (
  sketches: List<FileSketch>,
  reclassed: List<FieldSketch>,
  field: Indirect,
) {
  fields = each(samples.tables().fields, worlds.fields(reclassed))
  files = worlds.files(sketches.first_items(8))
  links = trace_links(fields, files, :field(field.name))
  for team in Team.all {
    for file, _ in files {
      expected = model.nearest(fields, files, team.name, file, field.name)
      if route(links, Holding { team: team.name, file }) is some(joins) {
        expect model.end_of(fields, files, team.name, file, joins) is some(end)
          and expected == (end, joins.size)
      } else {
        expect expected is none
      }
    }
  }
}
