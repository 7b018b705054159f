// The example tables that come with the server, for other tests to use.
import json
import ./tables { Tables }
import ./tables_draft { Draft, DraftRow }
import ./tables_file { Listing }

pub const file: Str = embed "../tables.json"

pub fn load() -> Tables {
  json.decode<Listing>(file).check() catch _ { panic("tables.json is valid") }
}

pub fn draft() -> Draft {
  Draft.parse(file) catch _ { panic("tables.json is valid") }
}

// The file with other plans in one row. They're written as `DraftRow.new` says.
pub fn file_with(table: Str, up_to: Int, plans: Str) -> Text {
  var changed = draft()
  changed.replace_row(table, up_to, DraftRow(up_to, plans))
  changed.file()
}
