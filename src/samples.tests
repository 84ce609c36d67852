// The example files, for the tests of every module.
import json
import ./tables { Tables }

pub const tables_json: Str = embed "../examples/tables.json"

pub fn tables() -> Tables { json.decode_strict<Tables>(tables_json) }
