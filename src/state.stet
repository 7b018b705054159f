// The saved data, and the rules that every change to it has to follow.
import server/saved_state
import server/store
import ./lots { Delivery, Lot }
import ./plans { Counts, Plan, Verdict }
import ./refusal { Refusal }
import ./suppliers { Outcome, Record, Standing }
import ./tables { Tables }
import ./units { Code }

pub type State {
  lots: store.Table<Code, Lot, store.OnDisk> = store.Table(),  // on disk, since none is removed
  suppliers: store.Table<Code, Record> = store.Table(),
  notices: store.Table<(Code, Code), Entered, store.OnDisk> = store.Table(),  // by supplier, number
}

// All that's kept of a change notice is that it was entered.
data Entered {}

pub State is store.Tables

pub const database = saved_state.Database<State>.new()

pub State is saved_state.Stored {
  fn rules(before: State, after: State, edit tx: saved_state.Tx) {
    lots_are_kept =
      after.lots.all_changes(before.lots, (_, earlier, later) => is_kept(earlier, later))
    keeps_lots = tx.keeps_rule("a lot keeps its first plan, picks and result", lots_are_kept)
    proved require keeps_lots

    keeps_levels = tx.keeps_rule(
      "a lot starts open, at its supplier's level and setbacks",
      new_lots_are_fair(before, after),
    )
    proved require keeps_levels

    keeps_totals =
      tx.keeps_rule("a supplier's totals count its verdicts", totals_add_up(before, after))
    proved require keeps_totals

    keeps_standings = tx.keeps_rule(
      "a standing follows the results and notices",
      standings_follow_events(before, after),
    )
    proved require keeps_standings

    notices_are_kept = after.notices.all_changes(before.notices, (_, earlier, _) => earlier is none)
    keeps_notices = tx.keeps_rule("a notice is never forgotten", notices_are_kept)
    proved require keeps_notices

    // These are only proved, since a check would count each pallet's picks, or read every lot.
    if not tx.skips_proof {
      proved require every code: Code {
        if before.lots.row(code) is none and after.lots.row(code) is some(lot) {
          lot.has_whole_sample()
        }
      }

      proved require every code: Code { ages_with_its_supplier(code, before, after) }
    }
  }
}

// All that can happen to a saved lot is that it gets its one result.
fn is_kept(before: Lot?, after: Lot?) -> Bool {
  earlier = before else return true
  later = after else return false
  earlier.counts is none
    and later.supplier == earlier.supplier
    and later.item == earlier.item
    and later.layout == earlier.layout
    and later.level == earlier.level
    and later.setbacks == earlier.setbacks
    and later.plan == earlier.plan
    and later.picks == earlier.picks
}

fn new_lots_are_fair(before: State, after: State) -> Bool {
  after.lots.all_changes(before.lots, (_, earlier, later) => {
    (none, some(lot)) = (earlier, later) else return true
    standing = before.record(lot.supplier).standing
    lot.counts is none and lot.level == standing.level and lot.setbacks == standing.setbacks
  })
}

fn totals_add_up(before: State, after: State) -> Bool {
  after.lots.totals_match(
    before.lots,
    key: lot => lot.supplier,
    amount: lot => if verdict_of(lot) == :accepted { 1 } else { 0 },
    totals: after.suppliers,
    totals_before: before.suppliers,
    total: record => record.accepted,
  )
    and after.lots.totals_match(
      before.lots,
      key: lot => lot.supplier,
      amount: lot => if verdict_of(lot) is some(:rejected(_)) { 1 } else { 0 },
      totals: after.suppliers,
      totals_before: before.suppliers,
      total: record => record.rejected,
    )
}

// Each result moves its supplier's standing by the switching rule, each new notice starts it over,
// and nothing else moves one.
fn standings_follow_events(before: State, after: State) -> Bool {
  results_move_standings = after.lots.all_changes(before.lots, (_, _, later) => {
    lot = later else return true
    verdict = verdict_of(lot) else return true
    outcome = Outcome { level: lot.level, setbacks: lot.setbacks, verdict }
    after.record(lot.supplier).standing == before.record(lot.supplier).standing.after(outcome)
  })

  notices_move_standings = after.notices.all_changes(before.notices, ((supplier, _), _, later) => {
    later is none
      or after.record(supplier).standing == before.record(supplier).standing.after_notice()
  })

  moves_have_causes = after.suppliers.all_changes(before.suppliers, (supplier, _, _) => {
    earlier = before.record(supplier)
    later = after.record(supplier)
    later.accepted != earlier.accepted
      or later.rejected != earlier.rejected
      or enters_notice_for(supplier, before, after)
  })

  results_move_standings and notices_move_standings and moves_have_causes
}

fn enters_notice_for(supplier: Code, before: State, after: State) -> Bool {
  not after.notices.all_changes(before.notices, ((sender, _), _, later) => {
    sender != supplier or later is none
  })
}

fn verdict_of(lot: Lot) -> Verdict? { verdict_by(lot.plan, try lot.counts) }

// The rules and claims work this out for themselves, so that a slip in `Plan.verdict` breaks them.
fn verdict_by(plan: Plan, counts: Counts) -> Verdict {
  Counts { critical, major, minor } = counts
  if critical != 0 { return :rejected(:critical) }
  if major > plan.accept { return :rejected(:major) }
  if minor <= plan.accept_total - major { :accepted } else { :rejected(:total) }
}

pub fn State.lot(self, code: Code) -> Lot fails Refusal {
  claim if @lots.row(code) is some(saved) { succeeds and result == saved } else { fails }

  @lots.get(code) else fail :unknown_lot
}

pub fn State.record(self, supplier: Code) -> Record {
  claim result == @saved_record(supplier)

  @suppliers.get(supplier) else Record {}
}

// A supplier has a blank record, on normal inspection, until its first result or notice.
spec fn State.saved_record(self, supplier: Code) -> Record {
  standing = Standing { level: :normal, run: 0, follows_rejection: false, setbacks: 0 }
  @suppliers.row(supplier) else Record { standing, accepted: 0, rejected: 0 }
}

// How many setbacks its supplier has had since a lot was planned, or 0 for a code with no lot yet.
spec fn State.setbacks_since_plan(self, code: Code) -> Int {
  lot = @lots.row(code) else return 0
  @saved_record(lot.supplier).standing.setbacks - lot.setbacks
}

// Each setback ages all of its supplier's lots. Nothing else makes a lot older or newer.
spec fn ages_with_its_supplier(code: Code, before: State, after: State) -> Bool {
  sees_setback = before.lots.row(code) is some(lot) and sets_back(lot.supplier, before, after)
  setbacks = if sees_setback { 1 } else { 0 }
  after.setbacks_since_plan(code) == before.setbacks_since_plan(code) + setbacks
}

// A critical defect or a new notice is a setback even if it leaves the level as it was.
spec fn sets_back(supplier: Code, before: State, after: State) -> Bool {
  was = before.saved_record(supplier).standing.level
  now = after.saved_record(supplier).standing.level
  now.strictness > was.strictness
    or finds_critical(supplier, before, after)
    or has_new_notice(supplier, before, after)
}

spec fn finds_critical(supplier: Code, before: State, after: State) -> Bool {
  any code: Code {
    before.lots.row(code)?.counts is none
      and after.lots.row(code) is some(lot)
      and lot.supplier == supplier
      and lot.counts is some(counts)
      and counts.critical > 0
  }
}

spec fn has_new_notice(supplier: Code, before: State, after: State) -> Bool {
  any notice: Code {
    before.notices.row((supplier, notice)) is none
      and after.notices.row((supplier, notice)) is not none
  }
}

spec fn State.keeps_other_lots(self, before: State, code: Code) -> Bool {
  every other: Code {
    other == code or identical(@lots.row(other), before.lots.row(other))
  }
}

pub spec fn State.keeps_notices(self, before: State) -> Bool { identical(@notices, before.notices) }

pub spec fn State.keeps_other_notices(self, before: State, supplier: Code, notice: Code) -> Bool {
  @notices.differs_only_at(before.notices, (supplier, notice))
}

// Gives a new lot its plan and picks, or returns the ones that it already has.
pub fn State.plan_lot(edit self, code: Code, delivery: Delivery, tables: Tables, seed: u64) -> Lot
    fails Refusal {
  // Asking again, whatever the tables and the seed, gives the same lot or a refusal.
  claim if (old @lots).row(code) is some(first) {
    identical(self, old self)
      and if first.is_same_delivery(delivery) { succeeds and result == first } else { fails }
  }

  // A new lot is only refused if the tables don't cover it, and is planned at its supplier's level.
  spec is_new = (old @lots).row(code) is none
  claim if is_new { succeeds == tables.covers(delivery.item, delivery.cartons) }
  claim if is_new and succeeds {
    standing = (old self).saved_record(delivery.supplier).standing
    result.level == standing.level
      and result.setbacks == standing.setbacks
      and result.is_planned_for(delivery, tables)
  }

  // The lot that's returned is the one that's saved, and nothing else changes.
  claim if succeeds { @lots.row(code) == result } else { identical(self, old self) }
  claim @keeps_other_lots(old self, code) and identical(@suppliers, old @suppliers)

  if @lots.get(code) is some(known) {
    if not known.matches(delivery) { fail :different_delivery }
    return known
  }

  lot = Lot(delivery, @record(delivery.supplier).standing, tables, seed)
  @lots.insert(code, lot)
  lot
}

// Judges a lot by its own plan, and adds it to its supplier's record. A repeat gets the same
// verdict, and changes nothing.
pub fn State.report(edit self, code: Code, counts: Counts) -> Verdict fails Refusal {
  spec planned = (old @lots).row(code)

  claim succeeds == (planned is some(first) and (first.counts is none or first.counts == counts))
  claim if succeeds and planned is some(first) {
    verdict_by(first.plan, counts) == result and @lots.row(code)?.counts == counts
  }

  claim @keeps_other_lots(old self, code)

  // Only a lot's first result is counted, and only for that lot's supplier.
  claim if succeeds and planned is some(first) and first.counts is none {
    earlier = (old self).saved_record(first.supplier)
    outcome = Outcome { level: first.level, setbacks: first.setbacks, verdict: result }
    @saved_record(first.supplier).follows(earlier, outcome)
      and @suppliers.differs_only_at(old @suppliers, first.supplier)
  } else {
    identical(self, old self)
  }

  // The first report of a critical defect tightens the lot's supplier, however old the lot is.
  claim if planned is some(first) and first.counts is none and counts.critical > 0 {
    standing = @saved_record(first.supplier).standing
    standing.level is :tightened and standing.run == 0
  }

  // A lot that waited through a setback eases no one's inspection, and lengthens no run. Passing it
  // doesn't move a standing at all, so it can't keep two rejections apart either.
  claim if (old self).setbacks_since_plan(code) > 0 {
    every supplier: Code {
      was = (old self).saved_record(supplier).standing
      now = @saved_record(supplier).standing
      now.level.strictness >= was.level.strictness
        and now.run <= was.run
        and if succeeds and result is :accepted { now == was }
    }
  }

  lot = @lot(code)
  verdict = lot.plan.verdict(counts)
  if lot.counts is some(reported) {
    if reported != counts { fail :different_result }
    return verdict
  }

  @lots.put(code, lot.with_result(counts))
  record =
    @record(lot.supplier).after(Outcome { level: lot.level, setbacks: lot.setbacks, verdict })
  @suppliers.put(lot.supplier, record)
  verdict
}

// Starts a supplier over, unless it has had this notice before, and returns its present record.
pub fn State.enter_notice(edit self, supplier: Code, notice: Code) -> Record {
  spec was = (old self).saved_record(supplier)

  // The notice is saved, and so is the record that's returned.
  claim @notices.row((supplier, notice)) is not none and result == @saved_record(supplier)

  // Only its first entry counts, and only for its own supplier.
  claim if (old @notices).row((supplier, notice)) is none {
    result.standing == was.standing.after_notice()
      and result.standing.run == 0
      and result.standing.level
        == (if was.standing.level is :tightened { :tightened } else { :normal })
      and @suppliers.differs_only_at(old @suppliers, supplier)
      and @notices.differs_only_at(old @notices, (supplier, notice))
  } else {
    identical(self, old self)
  }

  // It never eases inspection, and changes no lot and no totals.
  claim result.standing.level.strictness >= was.standing.level.strictness
  claim identical(@lots, old @lots)
  claim result.accepted == was.accepted and result.rejected == was.rejected

  earlier = @record(supplier)
  if @notices.has((supplier, notice)) { return earlier }

  record = Record { ..earlier, standing: earlier.standing.after_notice() }
  @notices.insert((supplier, notice), Entered {})
  @suppliers.put(supplier, record)
  record
}
