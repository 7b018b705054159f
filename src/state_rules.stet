// The rules that every change to the saved data has to follow. They're proved of each change in the
// program, and the store also checks the named ones before it saves.
part of state

pub State is saved_state.Stored {
  fn rules(before: State, after: State, edit tx: saved_state.Tx) {
    lots_are_kept =
      after.lots.all_changes(before.lots, (_, earlier, later) => is_kept(earlier, later))
    keeps_lots = tx.keeps_rule("a lot keeps its first plan, picks and result", lots_are_kept)
    proved require keeps_lots

    keeps_levels = tx.keeps_rule(
      "a lot starts open, at its supplier's level and setbacks",
      new_lots_are_fair(before, after),
    )
    proved require keeps_levels

    keeps_totals =
      tx.keeps_rule("a supplier's totals count its verdicts", totals_add_up(before, after))
    proved require keeps_totals

    keeps_standings = tx.keeps_rule(
      "a standing follows the results and notices",
      standings_follow_events(before, after),
    )
    proved require keeps_standings

    none_is_forgotten =
      after.notices.all_changes(before.notices, (_, earlier, _) => earlier is none)
    remembers_notices = tx.keeps_rule("a notice is never forgotten", none_is_forgotten)
    proved require remembers_notices

    // These are only proved, since a check would count each pallet's picks, or read every lot.
    if not tx.skips_proof {
      proved require every code: Code {
        if before.lots.row(code) is none and after.lots.row(code) is some(lot) {
          lot.has_whole_sample()
        }
      }

      proved require every code: Code { ages_with_its_supplier(code, before, after) }
    }
  }
}

// All that can happen to a saved lot is that it gets its one result.
fn is_kept(before: Lot?, after: Lot?) -> Bool {
  earlier = before else return true
  later = after else return false
  earlier.counts is none
    and later.supplier == earlier.supplier
    and later.item == earlier.item
    and later.layout == earlier.layout
    and later.level == earlier.level
    and later.setbacks == earlier.setbacks
    and later.plan == earlier.plan
    and later.picks == earlier.picks
}

fn new_lots_are_fair(before: State, after: State) -> Bool {
  after.lots.all_changes(before.lots, (_, earlier, later) => {
    (none, some(lot)) = (earlier, later) else return true
    standing = before.record(lot.supplier).standing
    lot.counts is none and lot.level == standing.level and lot.setbacks == standing.setbacks
  })
}

fn totals_add_up(before: State, after: State) -> Bool {
  after.lots.totals_match(
    before.lots,
    key: lot => lot.supplier,
    amount: lot => if verdict_of(lot) == :accepted { 1 } else { 0 },
    totals: after.suppliers,
    totals_before: before.suppliers,
    total: record => record.accepted,
  )
    and after.lots.totals_match(
      before.lots,
      key: lot => lot.supplier,
      amount: lot => if verdict_of(lot) is some(:rejected(_)) { 1 } else { 0 },
      totals: after.suppliers,
      totals_before: before.suppliers,
      total: record => record.rejected,
    )
}

// Each result moves its supplier's standing by the switching rule, each new notice starts it over,
// and nothing else moves one.
fn standings_follow_events(before: State, after: State) -> Bool {
  results_move_standings = after.lots.all_changes(before.lots, (_, _, later) => {
    lot = later else return true
    verdict = verdict_of(lot) else return true
    outcome = Outcome { level: lot.level, setbacks: lot.setbacks, verdict }
    after.record(lot.supplier).standing == before.record(lot.supplier).standing.after(outcome)
  })

  notices_move_standings = after.notices.all_changes(before.notices, ((supplier, _), _, later) => {
    later is none
      or after.record(supplier).standing == before.record(supplier).standing.after_notice()
  })

  moves_have_causes = after.suppliers.all_changes(before.suppliers, (supplier, _, _) => {
    earlier = before.record(supplier)
    later = after.record(supplier)
    later.accepted != earlier.accepted
      or later.rejected != earlier.rejected
      or enters_notice_for(supplier, before, after)
  })

  results_move_standings and notices_move_standings and moves_have_causes
}

// Whether any of the notices that this change enters is the supplier's. A table can only be asked
// about all of its changes, so this asks the opposite question.
fn enters_notice_for(supplier: Code, before: State, after: State) -> Bool {
  all_are_from_others = after.notices.all_changes(before.notices, ((sender, _), _, later) => {
    sender != supplier or later is none
  })

  not all_are_from_others
}

fn verdict_of(lot: Lot) -> Verdict? { verdict_by(lot.plan, try lot.counts) }
