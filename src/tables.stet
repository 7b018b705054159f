// The quality department's sampling tables, and the plan that they give a lot.
import ./plans { Counts, Level, Plan }
import ./refusal { Refusal }
import ./units { Cartons, Code }

// The plans for lots of up to `up_to` cartons that no earlier row covers.
pub data Row { up_to: Cartons, reduced: Plan, normal: Plan, tightened: Plan }

pub type Table = List<Row>
  where not it.is_empty() and every i in 1..it.size { it[i - 1].up_to < it[i].up_to },
    every i in 0..it.size { fault_in_row(it, i) is none }

pub data Item { table: Text, cartons_per_pallet: Cartons }

pub data Tables { items: Map<Code, Item>, tables: Map<Text, Table> }
  where items.all((_, item) => tables.has(item.table))

// Why this row's plans are refused, or none if they're sound.
pub fn fault_in_row(rows: [Row], at: Int) -> Literal? {
  require 0 <= at < rows.size

  smallest = smallest_lot(rows, at)
  rows[at].fault(smallest)?.about_accept() else rows[at].by_totals().fault(smallest)?.about_total()
}

type Fault = out_of_order | out_of_order_for_smallest | tightened_above_normal | passes_whole_sample

fn Row.fault(self, smallest: Cartons) -> Fault? {
  if @tightened.is_easier_than(@normal) or @normal.is_easier_than(@reduced) {
    :out_of_order
  } else if not @has_levels_in_order(smallest) {
    :out_of_order_for_smallest
  } else if @tightened.accept > @normal.accept {
    :tightened_above_normal
  } else if Level.all.any(level => @plan(level).accept >= @plan(level).sample) {
    // This can't be a `where` on Plan, since a small lot's plan or a saved one may break it.
    :passes_whole_sample
  } else {
    none
  }
}

fn Fault.about_accept(self) -> Literal {
  match self {
    :out_of_order => "tightened can't be easier than normal, nor normal easier than reduced"
    :out_of_order_for_smallest =>
      "a stricter level can't be easier for a row's smallest lot, which may be inspected in full"
    :tightened_above_normal => "tightened can't have a larger accept than normal"
    :passes_whole_sample => "each plan's accept must be less than its sample"
  }
}

fn Fault.about_total(self) -> Literal {
  match self {
    :out_of_order => "a stricter level can't take more defects per carton to exceed accept_total"
    :out_of_order_for_smallest =>
      "a stricter level's accept_total can't be easier for a row's smallest lot"
    :tightened_above_normal => "tightened can't have a larger accept_total than normal"
    :passes_whole_sample => "each plan's accept_total must be less than its sample"
  }
}

fn Row.by_totals(self) -> Row {
  Row {
    up_to: @up_to,
    reduced: @reduced.by_total(),
    normal: @normal.by_total(),
    tightened: @tightened.by_total(),
  }
}

fn Row.plan(self, level: Level) -> Plan {
  match level {
    :reduced => @reduced
    :normal => @normal
    :tightened => @tightened
  }
}

// Cutting a sample down to the lot's size leaves its `accept` alone, so plans that are in order as
// they're listed can be out of order for a small lot.
fn Row.has_levels_in_order(self, cartons: Cartons) -> Bool {
  not @tightened.for_lot(cartons).is_easier_than(@normal.for_lot(cartons))
    and not @normal.for_lot(cartons).is_easier_than(@reduced.for_lot(cartons))
}

fn smallest_lot(rows: [Row], at: Int) -> Cartons {
  require 0 <= at < rows.size

  if at == 0 { 1 } else { min(rows[at - 1].up_to + 1, rows[at].up_to) }
}

pub fn Tables.item(self, code: Code) -> Item fails Refusal {
  @items.get(code) else fail :unknown_item
}

// The rows of the item's own table. An item that isn't listed has none.
spec fn Tables.rows_for(self, code: Code) -> [Row] {
  item = @items.get(code) else return []
  rows = @tables.get(item.table) else return []
  rows
}

pub spec fn Tables.covers(self, item: Code, cartons: Int) -> Bool {
  any row in @rows_for(item) { cartons <= row.up_to }
}

// Whether `plan` is in this level's column, in the row whose range of sizes holds `cartons`. It
// calls none of the code that chooses a plan, so that one slip can't change both.
pub spec fn Tables.prescribes(self, item: Code, cartons: Int, level: Level, plan: Plan) -> Bool {
  rows = @rows_for(item)
  any i, row in rows {
    listed = match level {
      :reduced => row.reduced
      :normal => row.normal
      :tightened => row.tightened
    }

    (i == 0 or rows[i - 1].up_to < cartons)
      and cartons <= row.up_to
      and plan.sample == min(listed.sample, cartons)
      and plan.accept == listed.accept
      and plan.accept_total == listed.accept_total
  }
}

pub fn Tables.plan(self, item: Code, cartons: Cartons, level: Level) -> Plan fails Refusal {
  claim succeeds == @covers(item, cartons)
  claim if succeeds { @prescribes(item, cartons, level, result) }
  claim if fails {
    if @items.has(item) { fails :lot_too_large } else { fails :unknown_item }
  }

  rows = @tables.get(@item(item).table) else panic("each item names one of the tables")
  row = rows.first_where(row => cartons <= row.up_to) else fail :lot_too_large
  row.plan(level).for_lot(cartons)
}

// ## Proofs that a supplier never gains by a worse record

// It opens at least as many cartons as `other`, and takes no more defects per carton to fail.
spec fn is_as_strict(plan: Plan, other: Plan) -> Bool {
  plan.sample >= other.sample
    and (plan.accept + 1) * other.sample <= (other.accept + 1) * plan.sample
}

pub proof fn stricter_is_never_easier(
  tables: Tables,
  item: Code,
  cartons: Cartons,
  lower: Level,
  higher: Level,
  lax: Plan,
  strict: Plan,
) {
  require lower.strictness < higher.strictness
  require tables.prescribes(item, cartons, lower, lax)
  require tables.prescribes(item, cartons, higher, strict)

  claim is_as_strict(strict, lax)
  claim (strict.accept_total + 1) * lax.sample <= (lax.accept_total + 1) * strict.sample

  spec rows = tables.rows_for(item)
  if rows.find_where(row => cartons <= row.up_to) is some(at) {
    spec row = rows[at]
    spec smallest = smallest_lot(rows, at)
    prove lax == row.plan(lower).for_lot(cartons)
    prove strict == row.plan(higher).for_lot(cartons)
    levels_stay_in_order(row, smallest, cartons)
    levels_stay_in_order(row.by_totals(), smallest, cartons)
  }
}

pub proof fn tightened_catches_all_that_normal_does(
  tables: Tables,
  item: Code,
  cartons: Cartons,
  normal: Plan,
  tightened: Plan,
  counts: Counts,
) {
  require tables.prescribes(item, cartons, :normal, normal)
  require tables.prescribes(item, cartons, :tightened, tightened)

  claim tightened.sample >= normal.sample
  claim if normal.verdict(counts) is :rejected(_) { tightened.verdict(counts) is :rejected(_) }

  spec rows = tables.rows_for(item)
  if rows.find_where(row => cartons <= row.up_to) is some(at) {
    prove normal == rows[at].normal.for_lot(cartons)
    prove tightened == rows[at].tightened.for_lot(cartons)
    prove rows[at].fault(smallest_lot(rows, at)) is none
  }

  prove tightened.accept <= normal.accept and tightened.accept_total <= normal.accept_total
}

proof fn levels_stay_in_order(row: Row, smallest: Cartons, cartons: Cartons) {
  require smallest <= cartons and row.fault(smallest) is none

  spec reduced = row.reduced.for_lot(cartons)
  spec normal = row.normal.for_lot(cartons)
  spec tightened = row.tightened.for_lot(cartons)
  claim is_as_strict(tightened, normal) and is_as_strict(normal, reduced)
  claim is_as_strict(tightened, reduced)

  // Each level is as strict as the one below it.
  order_holds_for_larger_lots(row.tightened, row.normal, smallest, cartons)
  order_holds_for_larger_lots(row.normal, row.reduced, smallest, cartons)

  // So tightened is as strict as reduced.
  order_is_transitive(tightened, normal, reduced)
}

proof fn order_holds_for_larger_lots(strict: Plan, lax: Plan, smallest: Cartons, cartons: Cartons) {
  require smallest <= cartons and is_as_strict(strict, lax)
  require is_as_strict(strict.for_lot(smallest), lax.for_lot(smallest))

  claim is_as_strict(strict.for_lot(cartons), lax.for_lot(cartons))
}

proof fn order_is_transitive(strict: Plan, middle: Plan, lax: Plan) {
  require is_as_strict(strict, middle) and is_as_strict(middle, lax)

  claim is_as_strict(strict, lax)
}

// ## Proof that no plan passes a lot with a defect in every carton of its listed sample

pub proof fn wholly_bad_sample_fails(tables: Tables, item: Code, level: Level, counts: Counts) {
  spec defects = counts.critical + counts.major + counts.minor
  claim every row in tables.rows_for(item) {
    listed = row.plan(level)
    if defects >= listed.sample { listed.verdict(counts) is :rejected(_) }
  }
}
