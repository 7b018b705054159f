// The quality department's sampling tables, as they're read from its JSON file.
import json { Json }
import ./plans { Level, Plan }
import ./refusal { Refusal }
import ./units { Cartons, Code }

// The plans for lots of up to `up_to` cartons that no earlier row covers.
pub data Row { up_to: Cartons, reduced: Plan, normal: Plan, tightened: Plan }
  where not tightened.is_easier_than(normal) and not normal.is_easier_than(reduced),
    "tightened can't be easier than normal, nor normal easier than reduced"

pub type Table = List<Row>
  where not it.is_empty() and every i in 1..it.size { it[i - 1].up_to < it[i].up_to },
    "must have rows, in rising order of up_to"

pub data Item { table: Text, cartons_per_pallet: Cartons }

pub data Tables is Json { items: Map<Code, Item>, tables: Map<Text, Table> }
  where items.all((_, item) => tables.has(item.table)), "each item must name one of the tables"

fn Row.plan(self, level: Level) -> Plan {
  match level {
    :reduced => @reduced
    :normal => @normal
    :tightened => @tightened
  }
}

pub fn Tables.item(self, code: Code) -> Item fails Refusal {
  @items.get(code) else fail :unknown_item
}

// The rows of the item's own table. An item that isn't listed has none.
spec fn Tables.rows_for(self, code: Code) -> [Row] {
  item = @items.get(code) else return []
  rows = @tables.get(item.table) else return []
  rows
}

pub spec fn Tables.covers(self, item: Code, cartons: Int) -> Bool {
  any row in @rows_for(item) { cartons <= row.up_to }
}

// Whether `plan` is in this level's column, in the row whose range of sizes holds `cartons`. It
// calls none of the code that chooses a plan, so that one slip can't change both.
pub spec fn Tables.prescribes(self, item: Code, cartons: Int, level: Level, plan: Plan) -> Bool {
  rows = @rows_for(item)
  any i, row in rows {
    listed = match level {
      :reduced => row.reduced
      :normal => row.normal
      :tightened => row.tightened
    }

    (i == 0 or rows[i - 1].up_to < cartons)
      and cartons <= row.up_to
      and plan.sample == min(listed.sample, cartons)
      and plan.accept == listed.accept
  }
}

pub fn Tables.plan(self, item: Code, cartons: Cartons, level: Level) -> Plan fails Refusal {
  claim succeeds == @covers(item, cartons)
  claim if succeeds { @prescribes(item, cartons, level, result) }
  claim if fails {
    if @items.has(item) { fails :lot_too_large } else { fails :unknown_item }
  }

  rows = @tables.get(@item(item).table) else panic("each item names one of the tables")
  row = rows.first_where(row => cartons <= row.up_to) else fail :lot_too_large
  row.plan(level).for_lot(cartons)
}
