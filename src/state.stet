// The saved data, and the three changes that requests make to it. state_rules.stet has the rules
// that every change has to follow, and state_specs.stet defines the terms in the claims.
part state_rules, state_specs

import server/saved_state
import server/store
import ./lots { Delivery, Lot }
import ./plans { Counts, Plan, Verdict }
import ./refusal { Refusal }
import ./suppliers { Outcome, Record, Standing }
import ./tables { Tables }
import ./units { Code }

pub type State {
  lots: store.Table<Code, Lot, store.OnDisk> = store.Table(),  // on disk, since none is removed
  suppliers: store.Table<Code, Record> = store.Table(),
  notices: store.Table<(Code, Code), Entered, store.OnDisk> = store.Table(),  // by supplier, number
}

// All that's kept of a change notice is that it was entered.
data Entered {}

pub State is store.Tables

pub const database = saved_state.Database<State>.new()

// ## Lookups

pub fn State.lot(self, code: Code) -> Lot fails Refusal {
  claim if @lots.row(code) is some(saved) { succeeds and result == saved } else { fails }

  @lots.get(code) else fail :unknown_lot
}

pub fn State.record(self, supplier: Code) -> Record {
  claim result == @saved_record(supplier)

  @suppliers.get(supplier) else Record {}
}

// ## The three changes

// Gives a new lot its plan and picks, or returns the ones that it already has.
pub fn State.plan_lot(edit self, code: Code, delivery: Delivery, tables: Tables, seed: u64) -> Lot
    fails Refusal {
  // Asking again, whatever the tables and the seed, gives the same lot or a refusal.
  claim if (old @lots).row(code) is some(first) {
    identical(self, old self)
      and if first.is_same_delivery(delivery) { succeeds and result == first } else { fails }
  }

  // A new lot is only refused if the tables don't cover it, and is planned at its supplier's level.
  spec is_new = (old @lots).row(code) is none
  claim if is_new { succeeds == tables.covers(delivery.item, delivery.cartons) }
  claim if is_new and succeeds {
    standing = (old self).saved_record(delivery.supplier).standing
    result.level == standing.level
      and result.setbacks == standing.setbacks
      and result.is_planned_for(delivery, tables)
  }

  // The lot that's returned is the one that's saved, and nothing else changes.
  claim if succeeds { @lots.row(code) == result } else { identical(self, old self) }
  claim @has_same_lots_except(old self, code) and @has_same_notices(old self)
  claim identical(@suppliers, old @suppliers)

  if @lots.get(code) is some(known) {
    if not known.matches(delivery) { fail :different_delivery }
    return known
  }

  lot = Lot(delivery, @record(delivery.supplier).standing, tables, seed)
  @lots.insert(code, lot)
  lot
}

// Judges a lot by its own plan, and adds it to its supplier's record. A repeat gets the same
// verdict, and changes nothing.
pub fn State.report(edit self, code: Code, counts: Counts) -> Verdict fails Refusal {
  spec planned = (old @lots).row(code)

  claim succeeds == (planned is some(first) and (first.counts is none or first.counts == counts))
  claim if succeeds and planned is some(first) {
    verdict_by(first.plan, counts) == result and @lots.row(code)?.counts == counts
  }

  claim @has_same_lots_except(old self, code) and @has_same_notices(old self)

  // Only a lot's first result is counted, and only for that lot's supplier.
  claim if succeeds and planned is some(first) and first.counts is none {
    earlier = (old self).saved_record(first.supplier)
    outcome = Outcome { level: first.level, setbacks: first.setbacks, verdict: result }
    @saved_record(first.supplier).follows(earlier, outcome)
      and @suppliers.differs_only_at(old @suppliers, first.supplier)
  } else {
    identical(self, old self)
  }

  // The first report of a critical defect tightens the lot's supplier, however old the lot is.
  claim if planned is some(first) and first.counts is none and counts.critical > 0 {
    standing = @saved_record(first.supplier).standing
    standing.level is :tightened and standing.run == 0
  }

  // A lot that waited through a setback eases no one's inspection, and lengthens no run. Passing it
  // doesn't move a standing at all, so it can't keep two rejections apart either.
  claim if (old self).setbacks_since_plan(code) > 0 {
    every supplier: Code {
      was = (old self).saved_record(supplier).standing
      now = @saved_record(supplier).standing
      now.level.strictness >= was.level.strictness
        and now.run <= was.run
        and if succeeds and result is :accepted { now == was }
    }
  }

  lot = @lot(code)
  verdict = lot.plan.verdict(counts)
  if lot.counts is some(reported) {
    if reported != counts { fail :different_result }
    return verdict
  }

  @lots.put(code, lot.with_result(counts))
  record =
    @record(lot.supplier).after(Outcome { level: lot.level, setbacks: lot.setbacks, verdict })
  @suppliers.put(lot.supplier, record)
  verdict
}

// Starts a supplier over, unless it has had this notice before, and returns its present record.
pub fn State.enter_notice(edit self, supplier: Code, notice: Code) -> Record {
  spec was = (old self).saved_record(supplier)

  // The notice is saved, and so is the record that's returned.
  claim @notices.row((supplier, notice)) is not none and result == @saved_record(supplier)

  // Only its first entry counts, and only for its own supplier.
  claim if (old @notices).row((supplier, notice)) is none {
    result.standing == was.standing.after_notice()
      and result.standing.run == 0
      and result.standing.level
        == (if was.standing.level is :tightened { :tightened } else { :normal })
      and @suppliers.differs_only_at(old @suppliers, supplier)
      and @has_same_notices_except(old self, supplier, notice)
  } else {
    identical(self, old self)
  }

  // It never eases inspection, and changes no lot and no totals.
  claim result.standing.level.strictness >= was.standing.level.strictness
  claim identical(@lots, old @lots)
  claim result.accepted == was.accepted and result.rejected == was.rejected

  earlier = @record(supplier)
  if @notices.has((supplier, notice)) { return earlier }

  record = Record { ..earlier, standing: earlier.standing.after_notice() }
  @notices.insert((supplier, notice), Entered {})
  @suppliers.put(supplier, record)
  record
}
