// Reads the tables and a study from JSON. A part that isn't known is refused, since skipping a
// misspelled one could lose a funder's level or a trigger's condition.
import json { Json }
import ./study { Study }
import ./tables { Tables }

// `path` says where the mistake is, and is empty if it's about the whole text.
pub data JsonError { path: Text, reason: Text }

pub JsonError is Shown {
  fn text(self) -> Text {
    if @path.is_empty() { @reason } else { "{@path}: {@reason}" }
  }
}

// The tables can be checked by themselves, so a mistake in them is never blamed on a study.
pub fn read_tables(source: [u8]) -> Tables {
  found = decode<Tables>(source)
  found.check()
  found
}

pub fn read_study(source: [u8]) -> Study { decode<Study>(source) }

// A json.Error's own text is meant for a log, and hides the names that a researcher needs to see.
fn decode<T: Json + Owned>(source: [u8]) -> T {
  json.decode_strict<T>(source) catch e { fail JsonError { path: e.path, reason: "{e.reason}" } }
}
