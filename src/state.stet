// The saved data, and the rules that every change to it has to follow.
import server/saved_state
import server/store
import ./lots { Delivery, Lot }
import ./refusal { Refusal }
import ./tables { Tables }
import ./units { Code }

// Lots are never removed, so they're kept on disk.
pub type State { lots: store.Table<Code, Lot, store.OnDisk> = store.Table() }

pub State is store.Tables

pub const database = saved_state.Database<State>.new()

pub State is saved_state.Stored {
  fn rules(before: State, after: State, edit tx: saved_state.Tx) {
    tx.guard_rule("a lot keeps its first plan", after.lots.all_old_rows(before.lots, _ => false))
  }
}

pub fn State.lot(self, code: Code) -> Lot fails Refusal { @lots.get(code) else fail :unknown_lot }

// Gives a new lot its plan and picks, or returns the ones that it already has.
pub fn State.plan_lot(edit self, code: Code, delivery: Delivery, tables: Tables, seed: u64) -> Lot
    fails Refusal {
  if @lots.get(code) is some(known) {
    if not known.matches(delivery) { fail :different_delivery }
    return known
  }

  lot = Lot(delivery, :normal, tables, seed)
  @lots.insert(code, lot)
  lot
}
