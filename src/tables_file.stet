// Reads the quality department's sampling tables from its JSON file.
import json { Json }
import settings
import ./plans { Plan }
import ./tables { Item, Row, Table, Tables, fault_in_row }
import ./units { Cartons, Code, Defects, SampleSize }

data ListedPlan { sample: SampleSize, accept: Defects, accept_total: Defects? }

// Its plans are optional and have no `where`, so that `check_rows` is what refuses them. The JSON
// reader would give the line that it had reached, which may be past the row.
data ListedRow { up_to: Cartons, reduced: ListedPlan?, normal: ListedPlan?, tightened: ListedPlan? }

type ListedTable = List<ListedRow>
  where not it.is_empty() and every i in 1..it.size { it[i - 1].up_to < it[i].up_to },
    "must have rows, in rising order of up_to"

// The file as it's written, before its rows' plans are checked.
pub type Listing { items: Map<Code, Item>, tables: Map<Text, ListedTable> }
  where items.all((_, item) => tables.has(item.table)), "each item must name one of the tables"

pub Listing is Json

pub data BadRow { table: Text, up_to: Cartons, fault: Literal }

pub BadRow is Shown {
  fn text(self) -> LogLine { "table {@table}, up_to {@up_to}: {@fault}" }
}

pub fn read(file: Path) -> Tables {
  listing = settings.json_file<Listing>(file)
  listing.check() catch bad_row { fail settings.invalid("--tables", bad_row.text()) }
}

pub fn Listing.check(self) -> Tables fails BadRow {
  var checked = Map<Text, Table>()
  for name, listed in @tables { checked[name] = check_rows(name, listed) }
  Tables { items: @items, tables: checked }
}

fn check_rows(table: Str, listed: ListedTable) -> Table fails BadRow {
  var rows = List<Row>()
  for at, row in listed {
    up_to = row.up_to
    reduced = row.reduced else fail BadRow { table, up_to, fault: "reduced is needed" }
    normal = row.normal else fail BadRow { table, up_to, fault: "normal is needed" }
    tightened = row.tightened else fail BadRow { table, up_to, fault: "tightened is needed" }
    rows.push(Row {
      up_to,
      reduced: check_plan(table, up_to, reduced),
      normal: check_plan(table, up_to, normal),
      tightened: check_plan(table, up_to, tightened),
    })

    if fault_in_row(rows, at) is some(fault) { fail BadRow { table, up_to, fault } }
  }

  rows
}

fn check_plan(table: Str, up_to: Cartons, listed: ListedPlan) -> Plan fails BadRow {
  accept_total = listed.accept_total else listed.accept
  if accept_total < listed.accept {
    fail BadRow { table, up_to, fault: "a plan's accept_total can't be less than its accept" }
  }

  Plan { sample: listed.sample, accept: listed.accept, accept_total }
}
