// Writes files of tables for other tests. A draft may break any of the rules for such a file.
import json { Json }

pub data DraftItem { table: Text, cartons_per_pallet: Int }
pub DraftItem is Json

// `text` is the whole row, as one line of JSON.
pub data DraftRow { up_to: Int, text: Text }

// The plans are for reduced, normal and tightened inspection, in that order. Each is sample/accept
// or sample/accept/accept_total, as in "20/1/3 50/1/5 80/1".
pub fn DraftRow.new(up_to: Int, plans: Str) -> DraftRow {
  var members = "\"up_to\": {up_to}"
  for column, plan in plans.words().list() {
    var fields = List<Text>()
    for at, value in plan.split('/').list() {
      name = ["sample", "accept", "accept_total"][at]
      fields.push("\"{name}\": {value}")
    }

    level = ["reduced", "normal", "tightened"][column]
    members.add(", \"{level}\": \{{fields.join(", ")}}")
  }

  DraftRow { up_to, text: "\{{members}}" }
}

pub data Draft { items: Map<Text, DraftItem> = Map(), tables: Map<Text, List<DraftRow>> = Map() }

pub fn Draft.parse(file: Str) -> Draft {
  document = json.parse(file)
  var draft = Draft { items: document.at("items").decode<Map<Text, DraftItem>>() }
  for entry in document.at("tables").entries() {
    draft.tables[entry.name] =
      entry.value.items().map(row => DraftRow { up_to: row.at("up_to").int(), text: row.json() })
  }

  draft
}

pub fn Draft.replace_row(edit self, table: Str, up_to: Int, take replacement: DraftRow) {
  edit rows = @tables.get(table) else panic("there's no such table")
  at = rows.find_where(row => row.up_to == up_to) else panic("there's no such row")
  rows[at] = replacement
}

// Each row has a line to itself, so a message that gives a line can only mean one row.
pub fn Draft.file(self) -> Text {
  tables = @tables.map((name, rows) => "\"{name}\": [\n{rows.map(row => row.text).join(",\n")}\n]")
  "\{\n\"items\": {json.encode(@items)},\n\"tables\": \{\n{tables.join(",\n")}\n}\n}\n"
}
