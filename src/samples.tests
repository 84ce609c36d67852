// The example files, for the tests of every module.
import json
import ./study { Study }
import ./tables { Tables }

pub const tables_json: Str = embed "../examples/tables.json"
pub const study_json: Str = embed "../examples/study.json"

pub fn tables() -> Tables { json.decode_strict<Tables>(tables_json) }

pub fn study() -> Study { json.decode_strict<Study>(study_json) }
