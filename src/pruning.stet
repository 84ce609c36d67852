// Finds which of the proposed changes a redesign needs.
//
// The rule is to go through them from the least wanted to the most, and take back each one that the
// target can be reached without. Two shortcuts give the same answer with far fewer tries: a file's
// alike fields share one stand-in, and a run of changes is taken back at once.
import ./changes { Change, InFile }
import ./levels
import ./study { Study }
import ./tables { Fields, Level, Tables }

// The most wanted changes come first in `proposed`, and the needed ones keep that order.
pub fn only_needed(
  tables: Tables,
  study: Study,
  proposed: [Change],
  target: Level,
) -> List<Change> {
  claim every change in result { proposed.has(change) }

  ranked = without_repeats(proposed)
  stand_ins = StandIns.new(tables.fields)
  simplified = stand_ins.in_study(study)

  // A stand-in is tried in the turn of the least wanted of its fields.
  to_try = without_repeats(ranked.reversed().map(change => stand_ins.in_change(change)))
  needed = Set.of(take_back(to_try, fewer => reaches(tables, simplified, fewer, target)))
  ranked.filter(change => needed.has(stand_ins.in_change(change)))
}

fn reaches(tables: Tables, study: Study, made: [Change], target: Level) -> Bool {
  levels.level_of(tables, changes.apply(tables.fields, study, made)).rank <= target.rank
}

// Keeps the first of each.
fn without_repeats(listed: [Change]) -> List<Change> { Set.of(listed).into_list() }

// Takes back each change in turn if the rest are enough, and returns those that are left. Since no
// change raises the level, a whole run can go whenever the rest are enough without it. The run
// doubles after it goes, and halves when it can't, until it's a single change that's needed.
fn take_back(take to_try: List<Change>, is_enough: fn([Change]) -> Bool) -> List<Change> {
  var kept = to_try, start = 0, run = 1
  while start < kept.size {
    end = min(start + run, kept.size)
    fewer = kept[..start] + kept[end..]
    if is_enough(fewer) {
      kept = fewer
      run = 2 * (end - start)
    } else if end - start > 1 {
      run = (end - start) / 2
    } else {
      run = 1
      start = end
    }
  }

  kept
}

// Fields are alike if they're in the same classes, and then any one of them does to a level just
// what they all do. So a file has to lose all of them or none, and one can stand in for the rest.
// That keeps a long questionnaire from slowing the search down.
type StandIns { by_field: Map<Text, Text> }

// A field that joins files or is in a combination is like no other, and stands for itself.
fn StandIns.new(fields: Fields) -> StandIns {
  unlike = fields.combined().union(fields.linking)
  var firsts = Map<(Bool, Bool, Bool), Text>(), by_field = Map<Text, Text>()
  for field in fields.all() {
    classes =
      (fields.identifying.has(field), fields.sensitive.has(field), fields.ordinary.has(field))
    by_field[field] = if unlike.has(field) { field } else { firsts.get_or_insert(classes, field) }
  }

  StandIns { by_field }
}

fn StandIns.in_study(self, study: Study) -> Study {
  var simplified = study
  for _, edit file in simplified.files {
    file.fields = Set.of(file.fields.map(field => @by_field[field]))
  }

  simplified
}

fn StandIns.in_change(self, change: Change) -> Change {
  :remove_field(field) = change else return change
  :remove_field(InFile { ..field, name: @by_field[field.name] })
}
