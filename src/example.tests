// The example tables that come with the server, for other tests to use.
import json
import ./tables { Tables }

pub const file: Str = embed "../tables.json"

pub fn load() -> Tables {
  json.try_decode<Tables>(file) else panic("tables.json is valid")
}
