// The saved data, and the rules that every change to it has to follow.
import server/saved_state
import server/store
import ./lots { Delivery, Lot }
import ./plans { Verdict }
import ./refusal { Refusal }
import ./suppliers { Outcome, Record }
import ./tables { Tables }
import ./units { Code, Defects }

pub type State {
  lots: store.Table<Code, Lot, store.OnDisk> = store.Table(),  // on disk, since none is removed
  suppliers: store.Table<Code, Record> = store.Table(),
}

pub State is store.Tables

pub const database = saved_state.Database<State>.new()

pub State is saved_state.Stored {
  fn rules(before: State, after: State, edit tx: saved_state.Tx) {
    lots_are_kept =
      after.lots.all_changes(before.lots, (_, earlier, later) => is_kept(earlier, later))
    tx.guard_rule("a lot keeps its first plan, picks and result", lots_are_kept)
  }
}

// All that can happen to a saved lot is that it gets its one result.
fn is_kept(before: Lot?, after: Lot?) -> Bool {
  earlier = before else return true
  later = after else return false
  earlier.defects is none and later.defects is some(found) and later == earlier.with_result(found)
}

pub fn State.lot(self, code: Code) -> Lot fails Refusal { @lots.get(code) else fail :unknown_lot }

// A supplier has a blank record until its first result.
pub fn State.record(self, supplier: Code) -> Record { @suppliers.get(supplier) else Record {} }

// Gives a new lot its plan and picks, or returns the ones that it already has.
pub fn State.plan_lot(edit self, code: Code, delivery: Delivery, tables: Tables, seed: u64) -> Lot
    fails Refusal {
  if @lots.get(code) is some(known) {
    if not known.matches(delivery) { fail :different_delivery }
    return known
  }

  lot = Lot(delivery, @record(delivery.supplier).standing.level, tables, seed)
  @lots.insert(code, lot)
  lot
}

// Judges a lot by its own plan, and adds it to its supplier's record. A repeat gets the same
// verdict, and changes nothing.
pub fn State.report(edit self, code: Code, defects: Defects) -> Verdict fails Refusal {
  lot = @lot(code)
  verdict = lot.plan.verdict(defects)
  if lot.defects is some(reported) {
    if reported != defects { fail :different_result }
    return verdict
  }

  @lots.put(code, lot.with_result(defects))
  @suppliers.put(lot.supplier, @record(lot.supplier).after(Outcome { level: lot.level, verdict }))
  verdict
}
