// The example tables that come with the server, for other tests to use.
import json
import ./tables { Tables }
import ./tables_file { Listing }

pub const file: Str = embed "../tables.json"

pub fn load() -> Tables {
  json.decode<Listing>(file).check() catch _ { panic("tables.json is valid") }
}
