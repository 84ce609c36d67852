// Small generated studies. They have few names, so that files often share teams and keys.
import ./study { File }
import ./tables { SomeNames }

pub type Team = lab | clinic | registry
pub type Code = pid | sid | vid
pub type Field = name | email | genome | device_id | drug_use | opinions

pub data FileSketch { field: Field?, other_field: Field?, codes: List<Code>, holders: (Team, Team) }

pub fn some_names(names: [Str]) -> SomeNames { Set.of(names.map(name => Text(name))) }

// The files are named f0, f1 and so on.
pub fn files(sketches: [FileSketch]) -> Map<Text, File> {
  var files = Map<Text, File>()
  for at, sketch in sketches {
    fields = [sketch.field, sketch.other_field].filter_map(field => field)
    files["f{at}"] = File {
      fields: Set.of(fields.map(field => "{field}")),
      codes: Set.of(sketch.codes.first_items(2).map(code => "{code}")),
      holders: some_names([sketch.holders.0.name, sketch.holders.1.name]),
    }
  }

  files
}
