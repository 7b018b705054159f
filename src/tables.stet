// The quality department's sampling tables, as they're read from its JSON file.
import json { Json }
import ./plans { Level, Plan }
import ./refusal { Refusal }
import ./units { Cartons, Code }

// The plans for lots of up to `up_to` cartons that no earlier row covers.
pub data Row { up_to: Cartons, reduced: Plan, normal: Plan, tightened: Plan }
  where not tightened.is_easier_than(normal) and not normal.is_easier_than(reduced),
    "tightened can't be easier than normal, nor normal easier than reduced"

pub type Table = List<Row>
  where not it.is_empty() and every i in 1..it.size { it[i - 1].up_to < it[i].up_to },
    "must have rows, in rising order of up_to"

pub data Item { table: Text, cartons_per_pallet: Cartons }

pub data Tables is Json { items: Map<Code, Item>, tables: Map<Text, Table> }
  where items.all((_, item) => tables.has(item.table)), "each item must name one of the tables"

fn Row.plan(self, level: Level) -> Plan {
  match level {
    :reduced => @reduced
    :normal => @normal
    :tightened => @tightened
  }
}

pub fn Tables.item(self, code: Code) -> Item fails Refusal {
  @items.get(code) else fail :unknown_item
}

pub fn Tables.plan(self, item: Code, cartons: Cartons, level: Level) -> Plan fails Refusal {
  rows = @tables.get(@item(item).table) else panic("each item names one of the tables")
  row = rows.first_where(row => cartons <= row.up_to) else fail :lot_too_large
  row.plan(level).for_lot(cartons)
}
